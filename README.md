# leveling
This package evens out whole units across a network in which only linked nodes can exchange them,
such as storage nodes or neighboring depots. You give each node's load and relative capacity, and
what each link carries in a round. You get rounds of transfers that make the network *level*, which
means that every node is less than one unit from its share of its connected group's load.

## Making a plan
Add the package to a Stet program with `stet add DIR you/leveling`, where DIR is this folder. Then
put this in the program's src/main.stet, and run it with `stet run`.

```stet
import you/leveling { Link, Node }

fn main() {
  nodes = [Node { load: 12 }, Node { load: 0 }, Node { load: 0, capacity: 2 }]
  links = [Link { a: 0, b: 1, limit: 5 }, Link { a: 1, b: 2, limit: 5 }]

  rounds = leveling.plan(nodes, links)
  Console.print("targets: {rounds.targets}")
  for round in rounds {
    Console.print(round.map(each => "{each.amount} from {each.from} to {each.to}").join(", "))
  }
}
```
```text
targets: [3, 3, 6]
5 from 0 to 1
4 from 0 to 1, 5 from 1 to 2
1 from 1 to 2
```
Make a round's transfers in any order, or all at once, but finish them before you start the next
round. For a longer example, run `stet run demo/main.stet` in this folder.

That is the *ordinary plan*. It has as few *crossings* as it can, however long that takes, where a
crossing is one unit passing over one link. So it makes no detour around a slow link.

## Meeting a deadline
If you have a window to keep, ask how soon the network can be level, and for the plan with the
fewest crossings that fits.

```stet
import you/leveling { Link, Node }

fn main() {
  nodes = [Node { load: 100 }, Node { load: 0 }, Node { load: 50 }]
  links = [(0, 1, 1), (0, 2, 50), (2, 1, 50)].map(((a, b, limit)) => Link { a, b, limit })

  fewest = leveling.fewest_rounds(nodes, links)
  Console.print("ordinary: {leveling.plan(nodes, links).count()} rounds, fewest: {fewest}")
  for round in leveling.plan_by(nodes, links, fewest) {
    Console.print(round.map(each => "{each.amount} from {each.from} to {each.to}").join(", "))
  }
}
```
```text
ordinary: 50 rounds, fewest: 1
1 from 0 to 1, 49 from 0 to 2, 49 from 2 to 1
```
A deadline is a number of rounds, from 0 to 1,000. To meet it, a plan may make detours, round the
shares differently, hold units back, or have a node lend units that it gets back later.

## Keeping reserves
A node that relays for others can be stripped bare until its next delivery. To prevent that, give it
a reserve, as in `Node { load: 10, reserve: 6 }`. A node *keeps* the least of its reserve, its
starting load and its target.

**A reserve above its node's target gives way from the first round.** The node may drop to its
target at once, even if it's refilled later and relays more. So you can retire a node without
editing its reserve, but a relay with no capacity keeps nothing.

**The order of the nodes can matter.** A deadline may only round a share down into a reserve where
the ordinary plan does, and that plan may break a tie either way. So another order can change the
fewest rounds, and which deadlines are refused.

## The interface
Nodes and links are numbered by their places in your lists.

| Name | What it means |
|-|-|
| `Node { load, capacity, reserve }` | The capacity is 1 and the reserve is 0 unless you give them. A node with no capacity is emptied, but can still relay. |
| `Link { a, b, limit }` | A link carries up to `limit` units in a round, in either direction. Two nodes may have several links. One with a limit of 0 connects nothing. |
| `plan(nodes, links)` | This returns the ordinary plan's `Rounds`. They're worked out as you ask for them, since there may be more than fit in memory. |
| `plan_by(nodes, links, deadline)` | This returns the `Rounds` of a plan to a deadline. |
| `fewest_rounds(nodes, links)` | This returns the smallest deadline that can be met. |
| `Rounds` | This is an iterator over lists of transfers. Its `targets` are where the nodes end up, its `loads` are where they are after the rounds so far, and its `reserves` are what they keep. |
| `Transfer { link, from, to, amount }` | This says to send `amount` units over that link. |

Each call fails with a `Problem`, which you can print, if it's given:
- a negative load, capacity, reserve or limit, or a link to a node that doesn't exist
- loads or capacities whose total doesn't fit in an Int
- a group that has a load but no capacity

`plan_by` can also fail with `:deadline_out_of_range`, or with `:too_soon(node, deadline)`, which
names the lowest node in any group that can't be level in time. `fewest_rounds` fails with
`:too_soon` if 1,000 rounds are too few.

## Time and memory
These rough times come from the scripts in test/ and slow/, on a busy machine with four cores. Other
runs have taken twice as long.

The ordinary plan took under half a second for 10,000 nodes. For 100,000, it took up to 3 seconds
for a chain or a ring, 5 for a ladder, 9 for a random mesh, 15 for a long band a few nodes wide, and
16 for a square grid. After that, a round takes time in proportion to its transfers.

A deadline that the ordinary plan meets costs little more than going through that plan. A group that
it would level too late is *unrolled*, with a copy of its nodes for each round, so the work grows
with its links times its rounds. With three links for each node, either call took:

| Nodes | Rounds | Usually | At worst |
|-|-|-|-|
| 100 | 100 | 0.04 s | 0.2 s |
| 1,000 | 100 | 0.8 s | 14 s |
| 100 | 1,000 | 1.2 s | 11 s |

The slowest kind that's known is a fast chain with slow shortcuts and very uneven loads. One with
1,000 nodes took 73 seconds to plan for 274 rounds. Loads that add up to nearly the largest Int can
double a time.

**A large late group can run out of memory,** since none is refused for its size. It takes about 270
to 430 bytes for each link in each round, even if only one link is slow. **A tighter deadline saves
that memory.** A grid of 10,000 nodes with one slow link took 5.4 GB for a deadline of 1,000, and
22 MB for its fewest rounds, which is 2.

A deadline is *plainly hopeless* for a group, which is then refused without being unrolled, if:
- its links couldn't carry enough in that many rounds, even if no relay had to wait, or
- a node is a whole unit or more below its share, and no other node within that many links holds
  anything.

That took about 0.1 seconds and 75 MB for a chain of 100,000 nodes. To find the node to name,
though, each late group that's listed earlier is unrolled for about its own fewest rounds. Any other
refusal may cost as much as a plan.

## What's proved
These hold for every network, as long as memory doesn't run out. The claims are in proved.stet and
leveling.stet.

**In every plan:**
- After the last round, the network is level. One that's already level gets no rounds.
- A node only sends from what it held above what it keeps when the round began.
- Every transfer is over a link between its two nodes, and no link carries more than its limit.
- No round is empty, and a link has at most one transfer in each.
- The total load is the same after every round.
- The same input always gives the same targets and rounds.

**In the ordinary plan:**
- Every valid network gets one, and each group's targets add up to its load.
- No other transfers could level the network with fewer crossings.
- Units never go both ways between two nodes, or from a node to itself.
- No transfer is put off. In every earlier round, its link was full or its node sent all that it
  could.

**For a deadline,** the plans that count are those that keep to the links' limits and the reserves,
and leave no node with less than it keeps in the ordinary plan. That includes every plan that keeps
the reserves in full.
- For a valid network and deadline, `plan_by` returns such a plan exactly when one could level the
  network in time. It meets the deadline, and no other that does has fewer crossings.
- The deadline that `fewest_rounds` returns can be met, and one fewer can't. It only refuses a valid
  network if 1,000 rounds are too few.

No call can panic or loop forever, and the rounds come to an end. A call only fails for the reasons
above. A problem with the network is true of the node or link that it names, which is the first one
at fault, and is reported before any problem with the deadline.

The proofs rely on what Stet's standard library claims, such as for its sorts. They don't limit how
many rounds an ordinary plan has. One rule is checked on every call: `plan_by` learns that its
rounds end in time by going through them, and plans any late group again.

`stet add` counts a few guards and loops as unproved, since it doesn't run the claims that cover
them, as `stet prove deps` does. So a file that calls `plan` can say `must only panic explicitly`,
but not `must not panic`.

## What's only tested
- Each group gets the same targets and transfers as if it were alone, and starts in the first round.
- A group whose ordinary plan meets a deadline gets exactly that plan.
- Among the shortest routings to a group's targets, the ordinary plan takes one whose busiest link
  needs the fewest rounds. A node that's short of units serves long chains of relays and slow links
  first, which isn't always quickest.
- Reserves change neither the ordinary plan's targets nor its total over any link.
- Only tests check which node `:too_soon` names, the wording of each `Problem`, how long planning
  takes, and that a plainly hopeless deadline is refused cheaply.

## Reading the code
1. Start with network.stet, for what a caller gives, and leveling.stet, for the three calls.
2. For the ordinary plan, split.stet takes the groups apart, routing.stet decides what crosses each
   link, and rounds.stet turns that into rounds.
3. For a deadline, hopeless.stet makes the quick refusal, deadlines.stet finds the late groups, and
   unrolled.stet plans each of them. Both kinds of plan rest on the maximum flow in pipes.stet.

`stet doc FILE --code` prints a file without its proofs. NOTES.md has the rules that a change has to
keep. Check one with `stet prove --thorough` and `stet test --thorough --scripts`. If it could
affect speed, also build and run each script in slow/.

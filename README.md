# leveling
Evens out whole units across a network in which only linked nodes can exchange them, such as storage
nodes or neighboring depots. You give each node's load and relative capacity, and what each link
carries in a round. You get rounds of transfers that bring every node to its share.

Add it to a Stet program with `stet add DIR you/leveling`, where DIR is this folder.

```stet
import you/leveling { Link, Node }

fn main() {
  nodes = [Node { load: 12 }, Node { load: 0 }, Node { load: 0, capacity: 2 }]
  links = [Link { a: 0, b: 1, limit: 5 }, Link { a: 1, b: 2, limit: 5 }]

  rounds = leveling.plan(nodes, links)
  Console.print("targets: {rounds.targets}")
  for round in rounds {
    Console.print(round.map(each => "{each.amount} from {each.from} to {each.to}").join(", "))
  }
}
```
```text
targets: [3, 3, 6]
5 from 0 to 1
4 from 0 to 1, 5 from 1 to 2
1 from 1 to 2
```
demo/main.stet is a longer example.

## Deadlines
That's the ordinary plan, which moves as little as it can, however long that takes. If you have a
window to keep, ask how soon the network can be level, and for the cheapest plan that fits.

```stet
import you/leveling { Link, Node }

fn main() {
  nodes = [Node { load: 100 }, Node { load: 0 }, Node { load: 50 }]
  links = [
    Link { a: 0, b: 1, limit: 1 },
    Link { a: 0, b: 2, limit: 50 },
    Link { a: 2, b: 1, limit: 50 },
  ]

  fewest = leveling.fewest_rounds(nodes, links)
  Console.print("ordinary: {leveling.plan(nodes, links).count()} rounds, fewest: {fewest}")
  for round in leveling.plan_by(nodes, links, fewest) {
    Console.print(round.map(each => "{each.amount} from {each.from} to {each.to}").join(", "))
  }

  _ = leveling.plan_by(nodes, links, 0) catch :too_soon(node, deadline) {
    Console.print("node {node} needs more than {deadline} rounds")
  }
}
```
```text
ordinary: 50 rounds, fewest: 1
1 from 0 to 1, 49 from 0 to 2, 49 from 2 to 1
node 0 needs more than 0 rounds
```
A deadline is a number of rounds, from 0 to 1,000. To meet it, a plan may make detours, round the
shares differently, hold units back, or have a node lend units that it gets back later. A group
whose ordinary plan is in time gets exactly that.

## Reserves
A node that relays for others can be stripped bare until its next delivery. Give it a reserve, and
in each round it only sends from what it held above that when the round began.

```stet
import you/leveling { Link, Node }

fn main() {
  nodes = [Node { load: 20 }, Node { load: 10, reserve: 6 }, Node { load: 0 }]
  links = [Link { a: 0, b: 1, limit: 10 }, Link { a: 1, b: 2, limit: 10 }]

  for round in leveling.plan(nodes, links) {
    Console.print(round.map(each => "{each.amount} from {each.from} to {each.to}").join(", "))
  }
}
```
```text
4 from 1 to 2, 10 from 0 to 1
6 from 1 to 2
```
Reserves change no node's share, and `targets` and `loads` count reserved units too. In the ordinary
plan, they only change when units move. A deadline, its crossings and the fewest rounds are all
judged among the plans that keep the reserves.

A node keeps less than its reserve in two cases, and the plan's `reserves` shows how much:
- **It starts with less.** Its starting load then counts as its reserve throughout.
- **Its target is less.** Ending level comes first, so its target counts as its reserve from the
  first round, and you can retire a node without editing its reserve. A deadline never makes a
  reserve give way further than the ordinary plan does.

## The interface
| Name | What it is |
|-|-|
| `Node { load, capacity, reserve }` | Nodes are numbered by their places in your list. Capacity is relative, and is 1 unless you say. A node with 0 is emptied, but can still relay. The reserve is 0 unless you say. |
| `Link { a, b, limit }` | Carries up to `limit` units in a round, in either direction. Two nodes may have several links. One with a limit of 0 doesn't connect its nodes. |
| `plan(nodes, links)` | Returns `Rounds`, or fails with a `Problem` that names the node or link at fault. |
| `plan_by(nodes, links, deadline)` | Returns the `Rounds` with the fewest crossings, among those that level the network in at most `deadline` rounds. A crossing is one unit passing over one link. |
| `fewest_rounds(nodes, links)` | Returns the smallest deadline that can be met, which is 0 for a level network. |
| `Rounds` | An iterator whose items are lists of transfers. Loop over it, or call `next()`, `list()` or `count()`. `targets` is where the nodes end up, and `loads` is where they are after the rounds that `next()` has returned. `reserves` is what each node keeps throughout. |
| `Transfer { link, from, to, amount }` | `link` is the link's place in your list. |

Make a round's transfers in any order, or all at once, but finish them before you start the next
round. An ordinary plan's rounds are worked out as you ask for them, since a large load on a slow
link can need more than would fit in memory.

`plan` refuses a negative load, capacity, reserve or limit, a link to a node that doesn't exist,
loads or capacities whose total doesn't fit in an Int, and a group of connected nodes that has a
load but no capacity.

`plan_by` and `fewest_rounds` refuse those first, and then these:

| `Problem` | Its text |
|-|-|
| `:deadline_out_of_range` | "the deadline must be from 0 to 1000 rounds" |
| `:too_soon(node, deadline)` | "the group of node 5 can't be level by round 4". That's the lowest node in any group that can't meet the deadline. `fewest_rounds` gives it with 1000, if that many are too few. |

## How it plans
Each connected group is planned by itself, and gets the same targets and transfers as if it were
alone. All groups start in the first round, and share one list of rounds. For the ordinary plan:
1. Each node's target is its share of its group's load, rounded up or down. A whole share is met
   exactly. The others are rounded in whichever way lets units cross the fewest links in all.
2. Surpluses are routed with just that many crossings, which also cancels opposing flows. Among
   routings to those targets that are as short, each group takes one whose busiest link needs the
   fewest rounds. It doesn't make a detour around a slow link.
3. In each round, every node sends as much of what's routed through it as it holds above its
   reserve and its links allow. One that's short serves long chains of relays and slow links first.
   This isn't always the fewest rounds possible.

`plan_by` first looks for a group that's plainly hopeless, and then goes through the ordinary plan,
up to the deadline. If that's in time, it adds nothing more, on a network of any size. A group
that's late is unrolled, with a copy of its nodes for each round, and its rounds are the cheapest
flow through those copies. They're all worked out at once. `fewest_rounds` unrolls each group for
the rounds that it plainly needs, and searches up from there. The work grows with a group's links
times its rounds, not with its loads. If rounding a share down would cut into a reserve,
`fewest_rounds` first finds the ordinary targets too.

## Time and memory
These times were measured with three of the machine's four cores busy, mostly by the scripts in
test/ and slow/.

**The ordinary plan** took under half a second for each network of 10,000 nodes that was tried. For
100,000, it took up to about 3 seconds for a chain or a ring, 5 for a ladder, 9 for a mesh, 15 for a
long band a few nodes wide, and 16 for a grid. The two bands in test/bands.stet whose odd nodes hold
rising loads took 4 and 3 seconds. After planning, a round takes time in proportion to its
transfers.

**Deadlines.** These times are for either call, on chains, bands, grids, meshes and racks, with and
without reserves, and with loads counted in bytes.

| Nodes | Links | Rounds | Median | Slowest |
|-|-|-|-|-|
| 100 | 300 | 100 | 0.04 s | 0.2 s |
| 1,000 | 3,000 | 100 | 0.8 s | 4 s |
| 100 | 300 | 1,000 | 1.2 s | 11 s |

A fast chain with slow shortcuts and uneven loads is slower, as the last four rows here show. Those
are from slow/racks.stet, and have 1,000 nodes and about 3,000 links.

| Network | Fewest rounds | `fewest_rounds` | `plan_by`, for that many |
|-|-|-|-|
| A chain of 1,000 with any loads | 90 | 0.6 s | 1 s, and the same for 100 |
| A half-full grid of 100, with reserves | 901 | 6 to 9 s | 3 s |
| Stocked racks, with reserves | 91 | 12 s | 11 s, and 2 s to refuse 90 |
| Random racks | 38 to 85 | up to 14 s | up to 11 s, and 14 s for 100 |
| Bare racks | 132 | 9 s | 20 s |
| A widening chain | 274 | 30 s | 73 s |

Loads that add up to nearly the largest Int can take longer: `plan_by` then took 20 seconds on the
stocked racks.

**Memory.** A late group takes about 270 to 430 bytes for each link in each round, even if only one
link is slow. No group is refused for its size, so a late one that's very large can run out of
memory. **A tighter deadline saves that memory.** A grid of 10,000 nodes with one slow link took
5.4 GB for a deadline of 1,000, and 22 MB for its fewest rounds, which is 2.

**Quick refusals.** A deadline is plainly hopeless, and is refused without unrolling that group, if:
- the group's links couldn't carry enough in that many rounds, even if no relay had to wait, or
- a node is a whole unit or more below its share, and no other node within that many links holds
  anything.

A chain of 100,000 nodes with all its load at one end was refused by either call in about 0.1
seconds and 75 MB. The group may be listed anywhere. But the refusal names the lowest node that
can't meet the deadline, so each earlier group whose ordinary plan is late is unrolled for about its
own fewest rounds. After that grid, a hopeless group was refused in 0.02 seconds. Any other refusal
may cost as much as a plan.

## What's proved
These hold for every network, as long as memory doesn't run out. proved.stet states them for a whole
plan, apart from those about refusals, `targets`, `reserves` and `fewest_rounds`, which are in
leveling.stet.

**Reserves.** A node *keeps* the least of its reserve, its starting load and its load after the last
round.
- In both kinds of plan, a node only sends from what it held above what it keeps when the round
  began. So a node that starts and ends with at least its reserve never dips into it.
- No node ends a plan to a deadline with less than it keeps in the ordinary plan.

A node whose target is below its reserve is only sure to keep that target. It may drop to it in the
first round, even if it's refilled later and relays more.

**The ordinary plan.**
- Every valid network gets a plan, and its rounds come to an end. Neither planning nor `next()` can
  panic or loop forever.
- `plan` fails for the reasons above, and for no others. The problem is true of the node or link
  that it names. That's the first node at fault, or else the first link, or else the first node
  whose load has no capacity to go to.
- No node sends more in a round than it held when the round began.
- Every transfer is over a link between its two nodes, and no link carries more than its limit. No
  round is empty, and a link has at most one transfer in each.
- The total load is the same after every round.
- Each connected group's `targets` add up to its load.
- After the last round, every node is less than one unit from its proportional share of its
  connected group's load.
- Units never go both ways between two nodes, or from a node to itself.
- No other transfers could bring every node to less than one unit from its share with fewer
  crossings.
- A network that's already level gets no rounds.
- The same input always gives the same targets and rounds.
- No transfer is put off: in every earlier round, its link was full or its node sent all that it
  held above what it keeps.

**Deadlines.** Here "a plan" is any rounds of transfers that stay within the links' limits and follow
the two rules under **Reserves** above. Every plan that keeps the reserves in full counts, so
reserves of 0 rule nothing out.
- For a valid network and a deadline from 0 to 1,000, `plan_by` succeeds exactly when some plan
  could level the network in that many rounds.
- It gives at most that many rounds, after which every node is less than one unit from its share.
- No node sends more in a round than it held when the round began. Every transfer is over a link
  between its two nodes, and no link carries more than its limit. No round is empty, and a link has
  at most one transfer in each.
- The total load is the same after every round.
- No plan that meets the same deadline has fewer crossings. A level network gets no rounds.
- The deadline that `fewest_rounds` returns can be met, and one fewer can't. It only refuses a valid
  network if no plan could level it in 1,000 rounds.
- Both report the network's own problem first, as `plan` does, then a deadline that's out of range,
  and then `:too_soon` with the deadline.
- Neither can panic or loop forever, and the same input always gives the same rounds.

If rounding a share down would cut into a reserve, a plan to a deadline may only do so where the
ordinary plan does. The ordinary plan may break a tie either way, so listing the same nodes in
another order can then change the fewest rounds, and which deadlines are refused.

**Where the proofs stop.** They rely on what Stet's standard library claims, such as for its sorts.
They don't limit how long planning takes, or how many rounds an ordinary plan has. One rule is
checked on every call: `plan_by` learns that its rounds end in time by going through them. That
check can't make it panic or give up, since a group that it finds late is just planned again.

`stet add` still counts a few guards and loops as unproved, since it doesn't run the claims that
cover them. `stet prove deps` does. For the same reason, a file that says `must not panic` can't
call `plan`. Have it say `must only panic explicitly`.

**Only tested.**
- That in the ordinary plan each group's busiest link is as little busy as its targets allow,
  against the graph library's flows. Where several roundings are equally short, another might have
  allowed fewer rounds.
- That a group gets the same targets and transfers as if it were alone. So the rule that a slow
  group never holds up another is tested, and not proved.
- That in a plan to a deadline, each group is also planned as if it were alone, and starts in the
  first round. A group whose ordinary plan is in time gets exactly that plan.
- That reserves change neither the ordinary plan's targets nor its total over any link.
- Which node `:too_soon` names.
- Which link a node serves first when it's short.
- The wording of each `Problem`.
- How long planning takes, by the scripts in test/ and slow/.
- That every plainly hopeless deadline is refused in little time and memory. What's proved is that
  no such refusal is wrong.

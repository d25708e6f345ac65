# leveling
Evens out whole units across a network in which only linked nodes can exchange them, such as storage
nodes or neighboring depots. You give each node's load and relative capacity, and what each link
carries in a round. You get rounds of transfers that bring every node to its share.

Add it to a Stet program with `stet add DIR you/leveling`, where DIR is this folder.

```stet
import you/leveling { Link, Node }

fn main() {
  nodes = [Node { load: 12 }, Node { load: 0 }, Node { load: 0, capacity: 2 }]
  links = [Link { a: 0, b: 1, limit: 5 }, Link { a: 1, b: 2, limit: 5 }]

  rounds = leveling.plan(nodes, links)
  Console.print("targets: {rounds.targets}")
  for round in rounds {
    Console.print(round.map(each => "{each.amount} from {each.from} to {each.to}").join(", "))
  }
}
```
```text
targets: [3, 3, 6]
5 from 0 to 1
4 from 0 to 1, 5 from 1 to 2
1 from 1 to 2
```
demo/main.stet is a longer example.

## The interface
| Name | What it is |
|-|-|
| `Node { load, capacity }` | Nodes are numbered by their places in your list. Capacity is relative, and is 1 unless you say. A node with 0 is emptied, but can still relay. |
| `Link { a, b, limit }` | Carries up to `limit` units in a round, in either direction. Two nodes may have several links. One with a limit of 0 doesn't connect its nodes. |
| `plan(nodes, links)` | Returns `Rounds`, or fails with a `Problem` that names the node or link at fault. |
| `Rounds` | An iterator whose items are lists of transfers. Loop over it, or call `next()`, `list()` or `count()`. `targets` is where the nodes end up, and `loads` is where they are after the rounds that `next()` has returned. |
| `Transfer { link, from, to, amount }` | `link` is the link's place in your list. |

Make a round's transfers in any order, or all at once, but finish them before you start the next
round. Rounds are worked out as you ask for them, since a large load on a slow link can need more
than would fit in memory.

`plan` refuses a negative number, a link to a node that doesn't exist, loads or capacities whose
total doesn't fit in an Int, and a group of connected nodes that has a load but no capacity.

## How it plans
Each connected group is planned by itself, and gets the same targets and transfers as if it were
alone. All groups start in the first round, and share one list of rounds.
1. Each node's target is its share of its group's load, rounded up or down. A whole share is met
   exactly. The others are rounded in whichever way lets units cross the fewest links in all.
2. Surpluses are routed with just that many crossings, which also cancels opposing flows. Among
   routings to those targets that are as short, each group takes one whose busiest link needs the
   fewest rounds. It doesn't make a detour around a slow link.
3. In each round, every node sends as much of what's routed through it as it holds and its links
   allow. One that's short serves long chains of relays and slow links first. This isn't always the
   fewest rounds possible.

Planning took under a second for each network of 10,000 nodes that was tried. For 100,000, it took
up to about 5 seconds for a chain or a ring, 9 for a ladder, 15 for a mesh, and 35 for a grid or a
long band a few nodes wide. Those were on a busy machine, and a quiet one took half as long. After
planning, a round takes time in proportion to its transfers.

## What's proved
These hold for every network, as long as memory doesn't run out. proved.stet states them for a whole
plan, apart from the two that name `plan` and `targets`, which are in leveling.stet.
- Every valid network gets a plan, and its rounds come to an end. Neither planning nor `next()` can
  panic or loop forever.
- `plan` fails for the reasons above, and for no others. The problem is true of the node or link
  that it names. That's the first node at fault, or else the first link, or else the first node
  whose load has no capacity to go to.
- No node sends more in a round than it held when the round began.
- Every transfer is over a link between its two nodes, and no link carries more than its limit. No
  round is empty, and a link has at most one transfer in each.
- The total load is the same after every round.
- Each connected group's `targets` add up to its load.
- After the last round, every node is less than one unit from its proportional share of its
  connected group's load.
- Units never go both ways between two nodes, or from a node to itself.
- No other transfers could bring every node to less than one unit from its share with fewer
  crossings. A crossing is one unit passing over one link.
- A network that's already level gets no rounds.
- The same input always gives the same targets and rounds.
- No transfer is put off: in every earlier round, its link was full or its node sent all that it
  held.

**Where the proofs stop.** They rely on what Stet's standard library claims, such as for its sorts.
They don't limit how long planning takes, or how many rounds there are. No rule rests on a check at
run time.

`stet add` still counts a few guards and loops as unproved, since it doesn't run the claims that
cover them. `stet prove deps` does. For the same reason, a file that says `must not panic` can't
call `plan`. Have it say `must only panic explicitly`.

**Only tested.**
- That each group's busiest link is as little busy as its targets allow, against the graph library's
  flows. Where several roundings are equally short, another might have allowed fewer rounds.
- That a group gets the same targets and transfers as if it were alone. So the rule that a slow
  group never holds up another is tested, and not proved.
- Which link a node serves first when it's short.
- The wording of each `Problem`.
- How long planning takes, by test/long.stet and slow/full_size.stet.

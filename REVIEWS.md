# Reviews

## 2027-01-08, after reserves
I found no wrong plan, wrong refusal or panic, and one case that's slower than NOTES.md allows.

### What I tried
All of it went through a built caller that isn't committed.
- About 110,000 random networks of up to 8 nodes, against another library's flows over every way of
  rounding the shares. They had several groups, ties, parallel, closed and self links, capacities of
  0, loads up to 2^59, and limits and reserves up to 2^63 − 1. I compared the crossings, the busiest
  link, the fewest rounds, the node that `:too_soon` names, each group against itself alone, and the
  ordinary plan with and without reserves. All agreed.
- No nodes, the largest Int, deadlines at and past each end of the range, and several faults at once.
- The ordinary plan's time on 16 shapes, with many patterns of loads and limits, in order and
  shuffled. The slowest of 3,072 networks of 10,000 nodes took 1 s, and of 165 of 100,000, 31 s.
- Deadlines on those shapes, with and without reserves. The slowest of about 7,000 networks with 100
  nodes and 100 rounds took 1.8 s. With 1,000 rounds it was 50 s. For 1,000 nodes, see below.

### Bug: `fewest_rounds` can take well over a minute for 1,000 nodes
**Input.** Racks on a fast chain, with 1,000 nodes and 2,988 links.
- Node i has a capacity of 2^(2i² mod 991 mod 30), and a load of 2^(i² mod 997 mod 44) plus 11,398
  times its capacity. Even nodes have a reserve of 2^63 − 1, so keep all that they can.
- First come the links (i − 1, i), for i from 1 to 999, each with a limit of 2^40.
- Then each i from 1 to 999 has the link (i − 10, i) if i ≥ 10, followed by (i − i mod 10, i), or by
  (0, i) if i is a multiple of 10. The kth of these, counting from 0, has a limit of 2^(7k mod 30).

**Right answer.** NOTES.md allows "about a minute at most" for 1,000 nodes, 3,000 links and 100
rounds, however large the loads are, and slow/deadlines.stet holds its networks to 60 s.

**What it did.** `fewest_rounds` returned 91 after 79 s on an idle machine, and after 95 s on a busy
one. `plan_by` with 91 took 35 s. A random network of the same kind took 81 s, idle, to return 89.

It gets much worse a little past 100 rounds. Give the chain a limit of 2^38, and node i a capacity of
2^(i² mod 991 mod 30) and a load of just 2^(i² mod 997 mod 44). It then took 188 s, idle, to return
132. A random one took 246 s, busy, to return 138. README.md's slowest time for 1,000 nodes is 38 s.

### For the owner to decide
These follow NOTES.md or README.md, so I don't count them as bugs. Capacities are 1 unless given.
1. **A reserve above the target gives way from the first round, even at a relay that's refilled
   later.** Take a chain with loads 20, 10, 20, 0, capacities 1, 1, 1, 2, reserves 0, 10, 15, 0, and
   limits of 10. In the ordinary plan, node 2 holds 20, then 10, 10, 20 and 10. So it's below its 15
   for two rounds, and then gets those units back, though the ticket says that no node dips into its
   reserve to relay. Should it keep 15 until its last delivery is in? Likewise, a relay with no
   capacity has a target of 0, so its reserve does nothing: with a load and a reserve of 10, it's
   emptied in the first round. Only the plan's `reserves` tells the caller.
2. **A tie can cut into a reserve that could have been kept for nothing.** Take loads 11, 11, 9, with
   nodes 0 and 1 each linked to node 2, and a reserve of 11 at node 0. Both kinds of plan take the
   one unit from node 0, though taking it from node 1 is as short and as quick. The ticket forces
   that on the ordinary plan, whose targets mustn't depend on reserves.
3. **With reserves, whether a deadline can be met may depend on how the nodes are numbered.** Take
   loads 0, 5, 5, with a limit of 1 on link 0–1 and of 2 on link 0–2, and a reserve of 5 at node 2.
   The fewest rounds is 2, and a deadline of 1 is refused. List the same nodes in reverse, and one
   round is enough. The ordinary plan breaks a tie between targets of 4 and 3 for that node, and a
   deadline is held to its choice.
4. **Refusing a long network can take a lot of memory.** Take a chain of 5,000 nodes with 5,000,000
   units at one end, and limits of 10^9. The far end is plainly more than 1,000 links away, but
   `plan_by` with 1,000 took 3 s and 1.7 GB to refuse it, and `fewest_rounds` took 19 s. That memory
   grows with the length, so a chain of 100,000, which `plan` handles, would need over 30 GB.

## 2027-01-08, a second look
I found no wrong plan, wrong refusal or panic, and one more case that's slower than NOTES.md allows.
This one is in the ordinary plan.

### What I tried
All of it went through built callers that took the package by `stet add`, and aren't committed.
- 1,667 networks of three groups, each of 10 to 119 nodes, with their nodes and links interleaved. I
  refereed every round, and checked the busiest link against another library's flows. I also compared
  each group with itself alone, a group that's in time with its ordinary plan, the ordinary plan with
  and without reserves, and the node that `:too_soon` names. All agreed.
- Those networks with every reserve at 0, against a build of 398ab7d, from before reserves. All three
  calls gave the very same answers.
- Copying a `Rounds` partway, `count()` and `list()` on the copies, and `next()` after the end.
- 100,000 late groups in one call, 100,000 parallel links and a star of 100,000 nodes, in all three
  calls, and the ordinary plan for 1,000 nodes that are all linked. The slowest was `fewest_rounds`
  on the star, at 20 s.
- A search that kept changing its slowest network, over regular patterns of loads, capacities and
  limits. It made about 4,800 ordinary plans and 1,700 with deadlines, and I ran the slowest again
  at full size.

### Bug: `plan` can take two minutes or more on a band of 100,000 nodes
**Input.** A band five nodes wide, with 100,000 nodes, 179,995 links and no reserves.
- Node i has a load of 1,000,000 × i if i is odd, and of 0 if it's even. Its capacity is 2 if i is a
  multiple of 1,000, and 1 otherwise.
- Each i from 1 to 99,999 has the link (i − 1, i) unless i is a multiple of 5, followed by
  (i − 5, i) if i ≥ 5. Every limit is 10^9.

**Right answer.** NOTES.md allows "about a minute at most for 100,000" on the shapes that README.md
names. "A long band a few nodes wide" is one, for which README.md gives 35 s on a busy machine and
half that on a quiet one.

**What it did.** `plan` took 89 s and 124 s to return, in two runs with nothing else going on, and
171 s with all four cores busy. The same band took 2.6 s for 25,000 nodes, and 22 s for 50,000. With
every capacity at 1, it took 30 s for 100,000.

The slowest that I saw gives node i a capacity of 262,143 + ⌊p / 49⌋, where p is the largest power
of 2 that divides i + 1. That took 111 s idle, and 220 s busy.

### More on the last review's bug
`fewest_rounds` can take minutes with no reserves too. This case needs more than the 100 rounds that
NOTES.md gives a time for, so I don't count it apart, but a cure should be tried on it.
- There are 1,000 nodes. Node i has a capacity of 511 + ⌊1,024i / 1,000⌋. Its load is 83,820,061
  times 65,599 if i < 204, and times 63 otherwise.
- Each i from 999 down has the links (i − 31, i) and (i − 2, i), where those nodes exist. Their limit
  is 3u if i is even, and u × (3 + ⌊2^25 × i / 1,000⌋) if it's odd, where u is 47,453,132.
- Then each i from 999 down to 1 has the link (i − 1, i), with a limit of u × ⌊2^(17i / 1,000)⌋.

It took 393 s, idle, to return 274. I stopped `plan_by` with that deadline after 120 s.

### For the owner to decide
These follow NOTES.md or README.md, so I don't count them as bugs. Capacities are 1 unless given.
1. **A generous deadline can cost gigabytes where a tight one costs nothing.** Take a grid of 100 by
   100, numbered row by row, with loads of 2,000 and limits of 1,000. Give node 0 a load of 4,000,
   node 1 none, and their link a limit of 1. A deadline of 2 took 0.04 s and 19 MB. A deadline of
   1,000 took 20 s and 5 GB, though only that corner is off its share. README.md warns that a large
   late group can run out of memory. Should one slow link be enough for that?
2. **A plainly hopeless deadline may only be refused after all that work.** Add two linked nodes to
   that grid, as a group of their own, with loads 1,000,000 and 0 and a limit of 1. If they're
   listed first, a deadline of 1,000 is refused in 0.01 s. If they're last, it takes 18 s and 5 GB.
3. **The order of the links can turn an ordinary plan of 1 round into one of 51.** Join a node with
   20 to one with 0 by two chains of 50 relays each, with limits of 10. One chain's relays have no
   load or capacity, and the other's hold 10 each. The ordinary plan takes 51 rounds if the empty
   chain's links are listed first, and 1 if they're last, with 510 crossings either way. A deadline
   of 1 gets the quick plan from both. Should the ordinary plan prefer relays that have stock?

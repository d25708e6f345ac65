# Notes
README.md explains the terms that are used here.

## Rules that must always hold
1. No node is asked to send more in a round than it held when that round began, less what it keeps.
   That's the least of its reserve, its starting load and its target. So a relay can't pass on units
   in the round in which they arrive.
2. Units only travel over my links, and no link carries more in a round than its limit.
3. No unit is ever lost or made up.
4. After the last round, every node is less than one unit from its proportional share of its
   connected group's load.
5. Every valid network gets an ordinary plan, and its rounds come to an end.
6. The ordinary plan wastes no effort: units don't travel both ways over a link, and no other
   transfers could level the network with fewer crossings.
7. In the ordinary plan, a slow group never makes another group's busiest link busier than its
   targets need.
8. A plan to a deadline leaves every node level by that round.
9. I'm never told that a deadline can't be met when some plan that keeps the reserves could meet it.
   The fewest rounds can be met by such a plan, and one fewer can't.
10. No plan that keeps the reserves and meets the same deadline has fewer crossings.
11. A plainly hopeless deadline gets a refusal that I can catch, however long its group is.

## Other rules
- Only the crossings, and any deadline with the reserves that it keeps, decide which shares are
  rounded up. A node that holds or reserves more than its share may be rounded down, and a small
  fraction may be rounded up ahead of a large one. Any of several equally short choices will do.
- Shares, targets and loads count reserved units too.
- The ordinary plan needn't prefer relays that have stock.
- In a plan to a deadline, units may cross a link both ways, in different rounds.
- A group with no load and no capacity is left alone.
- A link from a node to itself is accepted, and never used.
- If there are several problems, the nodes are reported first, then the links, then a group with no
  capacity, then a deadline that's out of range, and last one that can't be met. At any one node, a
  negative load comes first, then a negative capacity, then a negative reserve, and then a total
  that's too large.
- On the shapes that README.md names, the ordinary plan should take a few seconds at most for 10,000
  nodes, and about a minute at most for 100,000, also when most shares have fractions.
- A plan to a deadline, or the fewest rounds, should take a few seconds at most for 100 nodes, 300
  links and 100 rounds, and about a minute at most for ten times the network or the rounds, however
  large the loads are.
- Refusing a plainly hopeless deadline should cost little more than ordinary planning and, for any
  late group that's listed earlier, asking for the fewest rounds.

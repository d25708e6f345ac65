# Notes

## Open questions about the spec
None.

## Rules that must always hold
1. No node is asked to send more in a round than it held when that round began. So a relay can't
   pass on units in the round in which they arrive.
2. Units only travel over my links, and no link carries more in a round than its limit.
3. No unit is ever lost or made up.
4. After the last round, every node is less than one unit from its proportional share of its
   connected group's load.
5. Every valid network gets a plan, and its rounds come to an end.
6. No effort is wasted: units don't travel both ways over a link, and no other transfers could bring
   every node to less than one unit from its share with fewer crossings. A crossing is one unit
   passing over one link.
7. A slow group never makes another group's busiest link busier than its targets need.

## Other rules
- Each target is the node's share, rounded up or down, and a group's targets add up to its load. A
  whole share is met exactly, so a node with no capacity ends empty.
- Only the crossings decide which shares are rounded up. A node that holds more than its share may
  be rounded down, and a small fraction may be rounded up ahead of a large one. Where several
  choices are equally short, any of them will do.
- A network that's already level gets no rounds.
- Among the shortest routings to a group's targets, it gets one whose busiest link needs the fewest
  rounds. All groups start in the first round, and share one list of rounds.
- "Nearby" is counted in links. A plan makes no detour around a slow link, however many rounds that
  would save.
- A link with a limit of 0 connects nothing.
- A group with a load and no capacity is refused. One with neither is left alone.
- No network is refused for its size. On the shapes that README.md names, planning should take a few
  seconds at most for 10,000 nodes, and about a minute at most for 100,000, also when most shares
  have fractions.
- A link from a node to itself is accepted, and never used.
- A link has at most one transfer in a round.
- The same input always gives the same targets and rounds. The order of transfers within a round
  means nothing.
- If there are several problems, the nodes are reported first, then the links, and then a group
  with no capacity. Among nodes, or among links, the first in the list that's at fault is named.

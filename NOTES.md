# Notes

## Rules that must always hold
1. No node is asked to send more in a round than it held when that round began. So a relay can't
   pass on units in the round in which they arrive.
2. Units only travel over my links, and no link carries more in a round than its limit.
3. No unit is ever lost or made up.
4. After the last round, every node is less than one unit from its proportional share of its
   connected group's load.
5. Every valid network gets an ordinary plan, which is one with no deadline, and its rounds come to
   an end.
6. The ordinary plan wastes no effort: units don't travel both ways over a link, and no other
   transfers could bring every node to less than one unit from its share with fewer crossings. A
   crossing is one unit passing over one link.
7. In the ordinary plan, a slow group never makes another group's busiest link busier than its
   targets need.
8. A plan to a deadline leaves every node level by that round.
9. I'm never told that a deadline can't be met when some plan that keeps the reserves could meet it.
   The fewest rounds can be met by such a plan, and one fewer can't.
10. No plan that keeps the reserves and meets the same deadline has fewer crossings.
11. In any plan, a node only sends from what it held above the least of its reserve, its starting
    load and its target.
12. With every reserve at 0, every answer is as it was before there were reserves, except that a tie
    between plans may fall another way.
13. A plainly hopeless deadline gets a refusal that I can catch, however long its group is.

## Other rules
- Each target is the node's share, rounded up or down, and a group's targets add up to its load. A
  whole share is met exactly, so a node with no capacity ends empty.
- Only the crossings, and any deadline with the reserves that it keeps, decide which shares are
  rounded up. A node that holds more than its share may be rounded down, and a small fraction may be
  rounded up ahead of a large one. Where several choices are equally short, any of them will do.
- A reserve is 0 unless I give one. In a round, a node sends only from what it held above its
  reserve when that round began. If it starts or ends with less than its reserve, the smaller of
  those two loads counts as its reserve throughout.
- A reserve above its node's target isn't refused, so I can retire a node without editing its
  reserve. The target counts as the reserve from the first round, even at a relay that's refilled
  later or has no capacity.
- That goes too for a reserve that's the share rounded up. Reserves don't break the ordinary plan's
  ties, so with reserves, the fewest rounds may depend on the nodes' order.
- No plan to a deadline leaves a node further below its reserve than the ordinary plan would, unless
  it started at least that far below.
- Reserves change no share, and targets and loads count reserved units too. The ordinary plan has
  the same targets, and the same total over each link, as it would without them. In each of its
  rounds, a node sends all that it may.
- A network that's already level gets no rounds, so its fewest rounds is 0. No round is empty.
- Each group is planned as if it were alone. All groups start in the first round, and share one list
  of rounds.
- Among the shortest routings to a group's targets, the ordinary plan takes one whose busiest link
  needs the fewest rounds.
- "Nearby" is counted in links. The ordinary plan makes no detour around a slow link, however many
  rounds that would save.
- The ordinary plan needn't prefer relays that have stock.
- A plan to a deadline may make detours, hold units back, and have a node lend units that it gets
  back later. So units may cross a link both ways, in different rounds.
- A group whose ordinary plan meets the deadline gets exactly those targets and transfers, in the
  same rounds.
- A deadline runs from 0 to 1,000 rounds. One that can't be met is refused with the lowest node in
  any group that can't meet it. Asking for the fewest rounds, where 1,000 are too few, gets the
  refusal that a deadline of 1,000 would.
- A deadline is plainly hopeless for a group if its links couldn't carry enough in that many rounds,
  or if a node is a whole unit or more below its share, and no other node within that many links
  holds anything. Refusing it should cost little more than ordinary planning and, for any late group
  that's listed earlier, asking for the fewest rounds.
- A link with a limit of 0 connects nothing.
- A group with a load and no capacity is refused. One with neither is left alone.
- No network is refused for its size. On the shapes that README.md names, the ordinary plan should
  take a few seconds at most for 10,000 nodes, and about a minute at most for 100,000, also when
  most shares have fractions.
- A plan to a deadline, or the fewest rounds, should take a few seconds at most for 100 nodes, 300
  links and 100 rounds, and about a minute at most for ten times the network or the rounds, however
  large the loads are. A deadline that the ordinary plan meets should cost little more than going
  through that plan, on any network.
- A large late group may need memory in proportion to its links times the deadline, even if only one
  link is slow.
- A link from a node to itself is accepted, and never used.
- A link has at most one transfer in a round.
- The same input always gives the same targets and rounds. The order of transfers within a round
  means nothing.
- If there are several problems, the nodes are reported first, then the links, and then a group
  with no capacity. Among nodes, or among links, the first in the list that's at fault is named.
  After those comes a deadline that's out of range, and last one that can't be met.
- At any one node, a negative load is reported first, then a negative capacity, then a negative
  reserve, and then a total that's too large.

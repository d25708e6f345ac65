# Notes

## Open questions about the spec
- **Should a nearby deficit win even when its link is slow?** The spec says "nearby", and doesn't
  ask for the fewest rounds. So distance is counted in links, and a slow direct link is used in
  preference to a fast detour, however many rounds that takes. A million units take a million rounds
  over a direct link with a limit of 1, though two wide links beside it could carry them in 2.
- **Should a spare unit go to a nearby node?** The spec sets targets before it routes, so we round
  the shares without looking at distance. On a chain of 1,000 equal nodes with limits of 1, where
  every fourth holds 2, that sends the spare units to the lowest-numbered nodes: 82,835 crossings in
  332 rounds. Letting the routing choose who rounds up would need 250 crossings in 1 round.
- **Should each group finish as soon as it can?** The spec only speaks of the last round, so we only
  keep the whole network's busiest link as little busy as we can. Two nodes that hold 67 and 0, with
  links of 1, 10 and 10, are level in 2 rounds alone, but took 33 beside an unrelated slow group.
  The alternative is to spread each group's flows by themselves.
- **How large can a network be?** The spec gives no size. We take under a minute for 100,000 nodes
  as enough. A long, narrow band is the weak shape (slow/rising_ladder.stet), and speeding that up
  would probably need another method for maximum flow.
- **Does a link with a limit of 0 connect its ends?** It can never carry anything, so we say no.
- **What is a node's share when its whole group has no capacity?** There is none, so the call is
  refused if that group holds any load. If it holds none, it's left alone.
- **Can a relay pass on units in the round in which they arrive?** We say no, which is safe under
  either reading: a node only sends what it held when the round began.

## Rules that must always hold
1. No node is asked to send more in a round than it held when that round began.
2. Units only travel over my links, and no link carries more in a round than its limit.
3. No unit is ever lost or made up.
4. After the last round, every node is less than one unit from its proportional share of its
   connected group's load.
5. Every valid network gets a plan, and its rounds come to an end.
6. No effort is wasted: units don't travel both ways over a link, or further than the targets need.

## Other rules
- When shares have fractions, the spare units go first to nodes that already hold more than their
  share, so a level network gets no rounds. Then they go to the largest fractions, and then to the
  lowest-numbered nodes. Distance plays no part in that choice.
- A share that's a whole number is met exactly.
- A link from a node to itself is accepted, and never used.
- A link has at most one transfer in a round.
- The same input always gives the same rounds. The order of transfers within a round means nothing.
- If there are several problems, the nodes are reported first, then the links, and then a group
  with no capacity. Among nodes, or among links, the first in the list that's at fault is named.

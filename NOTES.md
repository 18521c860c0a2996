# Notes

## Rules that must always hold
1. After every stop, no van and no station holds fewer than zero bikes or more than its capacity,
   even when several vans visit the same station. The planner's routes keep to that however early
   or late each van runs.
2. No bike ever appears or vanishes.
3. Every route can be driven, from the van's base and back, within the van's shift, counting the
   time at each stop and for handling its bikes.
4. The ledger tells the truth, whoever wrote the plan. It has each of the plan's stops once, in the
   order that they happen, with the load and the stock that they really leave. Each of its minutes
   counts the handling at all of that van's earlier stops.
5. The check passes every plan that keeps rules 1 to 4 at the ledger's minutes, and no other,
   whoever wrote it.
6. Targets and ranges are only aims: missing one neither stops the planner nor fails the check.
   Every station that ends off its target or outside its range is named, and no other, whoever
   wrote the plan.
7. However early or late each van runs, no pick of the planner's leaves a station below its range,
   and no drop leaves one above it. The planner never moves a station that has no range away from
   its target, or past it. If no station starts outside its range, that goes for every station.
8. No command succeeds on a problem that has no stations. One station is enough, even with no vans,
   no roads or nothing to move.
9. The search runs with the effort and the seed that it's given, or else with effort 100 and seed 1.
10. Asking for ranges never gives a worse plan than leaving them out, with the same effort and seed.
    Worse is by the five aims in their order, once the plan without them is replayed with them.
11. However long the routes, planning with ranges takes at most about three times as long as
    without, with the one exception that README.md gives. Routes are never cut short to meet this.

## Other rules that a user would notice
- Once some station starts outside its range, a station with a range may lend for the sake of
  targets too. So one van may borrow bikes that another brings back.
- A van may come back loaded, and so may fix a surplus by keeping the bikes on board. They're
  counted in the report, but not as off target.
- Which plan a seed gives isn't promised, only that seeds can differ and that each repeats its own.
- A van that arrives at a station where it's already standing, or at its own base, drives 0 minutes,
  but still spends the time for a stop.
- Handling is rounded up even for each of two stops in a row at the same station. A pick or a drop
  at a station that's the van's base is handled like any other.
- A plan that's edited by hand may move any station away from its target. Vans can't wait, but
  `pick 0` is a stop. `drop 0` is the same stop, and a ledger always writes it as `pick 0`.
- A `range` whose ends are the wrong way round is refused as one that leaves out its target.
- The check reports only the first fault. It looks at each van's roads and shift first, then at the
  stops in the order that they happen, and then at the file's ledger.
- A plan file with neither a route nor a ledger is refused, so that an empty file can't pass.
- Names are compared exactly, including their case. A van may have the same name as a place.
- The first draft gives a van at most 10,000 stops. The search may add more, up to 16,777,216, but
  in practice adds only a few.

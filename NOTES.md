# Notes

## Open questions about the spec
1. Is rule 16 meant for every effort and every size of plan? I took it to be about the search at
   ordinary efforts. Where there's little to do without ranges, and lending makes tens of thousands
   of stops or more, or the effort is near 0, drafting and printing the routes alone can take over
   three times as long. Cutting those routes short would leave stations out of range, so they're
   kept.

## Rules that must always hold
1. After every stop, no van and no station holds fewer than zero bikes or more than its capacity,
   even when several vans visit the same station.
2. No bike ever appears or vanishes.
3. Every route can be driven, from the van's base and back, within the van's shift.
4. The ledger tells the truth: it has each of the plan's stops once, in the order that they happen,
   with the load and the stock that they really leave.
5. The check passes every plan that keeps these rules, and no other, whoever wrote it.
6. I get a plan even when the targets can't all be met, and it names each station that's left off
   its target.
7. The planner never moves a station that has no range away from its target, or past it. If no
   station starts outside its range, that goes for every station.
8. No command succeeds on a problem that has no stations. One station is enough, even with no vans,
   no roads or nothing to move.
9. The search runs with the effort and the seed that I gave, or else with the defaults, which are
   effort 100 and seed 1.
10. No pick of the planner's leaves a station below its range, and no drop leaves one above it,
    however early or late each van runs.
11. In any such timing, the planner's routes keep every van and station within capacity.
12. Every station that ends outside its range is named, and no other, whoever wrote the plan. A
    range is only an aim: missing one neither stops the planner nor fails the check.
13. Every minute in a ledger counts the handling at all of that van's earlier stops, whoever wrote
    the plan. So does the minute that it's back, which has to be within its shift.
14. `handling 0 seconds` gives the same plan as no `handling` line.
15. Asking for ranges never gives a worse plan than leaving them out, with the same effort and seed.
    Worse is by the five aims in their order, once the plan without them is replayed with them.
16. However long the routes, planning with ranges takes at most about three times as long as
    without.
17. No fix for an unusual town makes ordinary cities' plans worse, or much slower where no station
    starts outside its range.

## Other rules that a user would notice
- Ranges come first and targets second, at any cost in driving that fits the shifts. One bike out
  of range outweighs any number off target.
- Once some station starts outside its range, a station with a range may lend for the sake of
  targets too. So one van may borrow bikes that another brings back.
- A plan's distance from the targets is the sum of each station's bikes off target. So one station
  that's 6 short counts the same as three that are 2 short.
- A van is back at its base within its shift, and may come back loaded.
- A time that the file gives is used as it is, even where a chain of other roads is quicker. It may
  be a measured time, and a plan that undercut it could overrun a shift.
- Which plan a seed gives isn't promised, only that seeds can differ and that each repeats its own.
- A van that arrives at a station where it's already standing, or at its own base, drives 0 minutes,
  but still spends the time for a stop.
- Handling is rounded up at each stop, even for two stops in a row at the same station. A pick or
  a drop at a station that's the van's base is handled like any other.
- A van may fix a surplus by keeping the bikes on board. They're counted in the report, but not as
  off target.
- The planner may refill a station that lends, but no pick counts on a drop having been made, nor a
  drop on a pick. A plan that's edited by hand may count on that, and may move any station away from
  its target. Vans can't wait, but `pick 0` is a stop.
- Bikes out of range are summed too, so one station that's 2 below its range counts the same as two
  that are 1 below, even if the first is empty.
- A `range` whose ends are the wrong way round is refused as one that leaves out its target.
- `drop 0` is the same stop as `pick 0`, and a ledger always writes it as `pick 0`.
- The check reports only the first fault. It looks at each van's roads and shift first, then at the
  stops in the order that they happen, and then at the file's ledger.
- A plan file with neither a route nor a ledger is refused, so that an empty file can't pass.
- Names are compared exactly, including their case. A van may have the same name as a place.
- The first draft gives a van at most 10,000 stops. The search may add more, up to 16,777,216, but
  in practice adds only a few.

# Notes

## Open questions about the spec
- **How much driving is a bike worth?** The spec asks for stations "close to their targets with
  little driving". The planner puts balance first: it drives as far as a shift allows to fix one
  more bike, and only then saves minutes.
- **What is "close"?** Here it's the sum of each station's distance from its target, in bikes. So a
  shortage isn't shared out fairly: one station that's 6 short counts the same as three that are 2
  short.
- **Where does a shift end?** Here each van has a base, and has to be back there within its shift.
  It may come back with bikes on board.
- **May a van take a detour that's quicker than the time that was given?** Here it may not. With
  `road Yard Far 100`, the planner counts 100 minutes even if two other roads get there in 2, and
  may leave Far unbalanced. A plan by hand can go round with a `pick 0` on the way. The alternative
  is always to take the quickest chain, which suits a file of streets, but overrules a table of
  measured times.
- **Is a problem with no stations a mistake?** Here it gets an empty plan, with 0 bikes off target
  and exit code 0, so a file that was emptied by accident looks like a balanced town. The
  alternative is to refuse it, as an empty plan file is.

## Rules that must always hold
1. After every stop, no van and no station holds fewer than zero bikes or more than its capacity,
   even when several vans visit the same station.
2. No bike ever appears or vanishes.
3. Every route can be driven, from the van's base and back, within the van's shift.
4. The ledger tells the truth: it has each of the plan's stops once, in the order that they happen,
   with the load and the stock that they really leave.
5. The check passes every plan that keeps these rules, and no other, whoever wrote it.
6. I get a plan even when the targets can't all be met, and it names each station that's left off
   its target.
7. The planner never moves a station away from its target, or past it.

## Other rules that a user would notice
- A van that arrives at a station where it's already standing, or at its own base, drives 0 minutes,
  but still spends the time for a stop.
- A van may fix a surplus by keeping the bikes on board. They're counted in the report, but not as
  off target.
- Among plans with the same balance and the same driving, the planner prefers fewer stops.
- The planner never hands bikes from one van to another through a station. A plan that's edited by
  hand may, and may move a station away from its target. Vans can't wait, but `pick 0` is a stop.
- `drop 0` is the same stop as `pick 0`, and a ledger always writes it as `pick 0`.
- The check reports only the first fault. It looks at each van's roads and shift first, then at the
  stops in the order that they happen, and then at the file's ledger.
- A plan file with neither a route nor a ledger is refused, so that an empty file can't pass.
- Names are compared exactly, including their case. A van may have the same name as a place.
- The first draft gives a van at most 10,000 stops. The search may add more, up to 16,777,216, but
  in practice adds only a few.

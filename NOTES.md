# Notes

## Open questions about the spec
- **How much driving is a bike worth?** The spec asks for stations "close to their targets with
  little driving". The planner puts balance first: it drives as far as a shift allows to fix one
  more bike, and only then saves minutes.
- **What is "close"?** Here it's the sum of each station's distance from its target, in bikes. So a
  shortage isn't shared out fairly: one station that's 6 short counts the same as three that are 2
  short.
- **Where does a shift end?** Here each van has a base, and has to be back there within its shift.
  It may come back with bikes on board.

## Rules that must always hold
1. After every stop, no van and no station holds fewer than zero bikes or more than its capacity,
   even when several vans visit the same station.
2. No bike ever appears or vanishes.
3. Every route can be driven, from the van's base and back, within the van's shift.
4. The ledger tells the truth: it has each of the plan's stops once, in the order that they happen,
   with the load and the stock that they really leave.
5. The check passes every plan that keeps these rules, and no other, whoever wrote it.
6. I get a plan even when the targets can't all be met, and it names each station that's left off
   its target.
7. The planner never moves a station away from its target, or past it.

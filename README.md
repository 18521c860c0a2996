# rebalance

Shared bikes pile up at some docking stations and run out at others. `rebalance` plans the routes of
the vans that even them out. You tell it about the stations, the roads and the vans, and it finds
pickups and drops that bring the stations close to their targets with little driving. Each plan
comes with a stop-by-stop ledger, and a separate command checks any plan, including one that you've
edited by hand.

## A first plan
This problem is in [examples/harbor.txt](examples/harbor.txt). Each station has a stock of bikes and
a target, and each van has to be back at its base when its shift ends. All times are in minutes.

    # After the morning rush, the bikes have rolled downhill.
    depot Garage

    station Harbor   capacity 24  stock 22  target 10
    station Market   capacity 16  stock 14  target 8
    station Hilltop  capacity 20  stock 0   target 14
    station College  capacity 15  stock 3   target 9
    station Airfield capacity 10  stock 1   target 4

    van Red   capacity 10  load 0  shift 45  base Garage
    van Blue  capacity 8   load 2  shift 40  base Garage

    stop 3  # minutes at each stop

    road Garage  Harbor   4
    road Garage  Market   5
    road Harbor  Market   3
    road Market  College  6
    road College Hilltop  4
    road Garage  Airfield 25
    oneway Harbor  Hilltop 11
    oneway Hilltop Harbor  7

Build the program and plan the day, from the top of this folder:

    stet build -o out/rebalance
    out/rebalance plan examples/harbor.txt

It prints each van's route, then the ledger, and then what's left undone:

    route Red
      pick 10 Harbor
      drop 10 Hilltop
      pick 2 Harbor

    route Blue
      pick 6 Market
      drop 6 College
      drop 2 Hilltop

    ledger
    minute  van   move     station  van load        station stock
         4  Red   pick 10  Harbor    0 -> 10 of 10  22 -> 12 of 24
         5  Blue  pick 6   Market    2 ->  8 of 8   14 ->  8 of 16
        14  Blue  drop 6   College   8 ->  2 of 8    3 ->  9 of 15
        18  Red   drop 10  Hilltop  10 ->  0 of 10   0 -> 10 of 20
        21  Blue  drop 2   Hilltop   2 ->  0 of 8   10 -> 12 of 20
        28  Red   pick 2   Harbor    0 ->  2 of 10  12 -> 10 of 24

    van Red   3 stops  drives 26 min  back at minute 35 of 45  with 2 bikes
    van Blue  3 stops  drives 26 min  back at minute 35 of 40  with 0 bikes

    unbalanced Hilltop   has 12  wants 14  2 short
    unbalanced Airfield  has 1   wants 4   3 short

    bikes before: 40 docked + 2 in vans = 42
    bikes after:  40 docked + 2 in vans = 42
    off target:   41 bikes before, 5 after
    driving:      52 min

The vans leave 5 bikes off target, where there were 41. Both of them serve Hilltop, and Airfield is
too far for either. To check a plan, save it and give it back with its problem:

    out/rebalance plan examples/harbor.txt > /tmp/plan.txt
    out/rebalance check examples/harbor.txt /tmp/plan.txt

The answer begins `The plan keeps every rule. Its ledger is right.`

## What's proved, and what's tested
The compiler proves these for any input, as long as memory lasts:
- **The replay is right.** All three commands replay the routes stop by stop. The replay never
  crashes, and passes routes if, and only if, each van can be back within its shift, and every van
  and station holds between zero bikes and its capacity after every stop, at the ledger's minutes.
  No bike appears or vanishes.
- **The printed plan is true.** Its stops, minutes, counts and totals are right, and it names just
  the stations that end off target or out of range. It reads back as the same routes, and passes
  `check`. When `plan` or `replay` succeeds, that plan is all that it has printed.
- **The verdicts are right.** `replay` passes a plan file if, and only if, it's well formed and its
  routes pass the replay. `check` does the same, but any ledger has to be right too, word for word.
- **The planner's routes are safe.** Once a problem is read, the planner finishes without crashing,
  and its routes pass the replay. However early or late each van makes its stops, they keep within
  capacity and to the [limits on lending](#ranges), though a late van may overrun its shift.
- **Ranges never make a plan worse,** by the [five aims](#the-search), than the same effort and seed
  give for the problem without them.
- **A problem that's accepted is read as written,** with the right time between any two places. One
  with no stations is refused, and then no plan is read or printed.
- **The planner is given your effort and seed,** or else 100 and 1.

These are only tested:
- **How good a plan is, and how long it takes.** Routes with no stops would meet every proof. Small
  towns are compared with an exhaustive search on all five aims, large cities with the greedy
  routes, and towns of several districts with a plan for each district.
- **That the planner uses its effort and seed,** and that a seed repeats its plan.
- **That a good problem file is accepted, and a bad one refused.**
- **That deleting the `keep` and `range` lines changes nothing else in a problem,** and that
  `handling 0 seconds` gives the same plan as no `handling` line.
- **The command line, the exit codes and the messages,** along with getting a file's text, lining up
  the columns, and what `check` prints about a plan that passes.
- **That nothing crashes outside the planner and the replay.**
- **That the proofs mean what this page says.** On small towns, the whole tool is compared with an
  auditor that shares no code with the program or its proofs.

## The commands
| Command | What it does |
|-|-|
| `plan PROBLEM` | Prints routes, their ledger, and the stations that are left unbalanced |
| `check PROBLEM PLAN` | Replays the routes. If the plan has a ledger, it has to match the replay |
| `replay PROBLEM PLAN` | Replays the routes, and prints the plan again with a new ledger |

PLAN may be `-`, for standard input. The exit code is 0 for a good plan, even if targets or ranges
are missed, 1 if a plan breaks a rule or its ledger is wrong, 2 for input that can't be read, and 3
if the output couldn't be written. A closed pipe, as after `| head`, ends it quietly with 141. Both
files are UTF-8 text, whose lines may end in LF, CR LF or CR.

## The problem file
Lines may come in any order. A name is one word, and a word that begins with `#` starts a comment.
Numbers are whole, from 0 to 4,294,967,295.

| Line | Meaning |
|-|-|
| `station Harbor capacity 24 stock 22 target 10` | A docking station |
| `depot Garage` | A place with no docks |
| `van Red capacity 10 load 0 shift 45 base Garage` | It leaves its base, a depot or a station, at minute 0, and has to be back by minute 45 |
| `road Garage Harbor 4` | The minutes between two places, both ways |
| `oneway Hilltop Harbor 7` | The minutes from the first place to the second |
| `stop 3` | The minutes that each stop takes, apart from handling. It's 0 if you leave this out |
| `handling 30 seconds` | The [time for each bike](#handling-time) that's picked or dropped. It's 0 if you leave this out |
| `range Harbor 4 to 20` | Harbor should end with 4 to 20 bikes, inclusive. It's optional |
| `keep bikes 3 docks 2` | Each station with no `range` line should end with at least 3 bikes and 2 free docks. It's optional |

A time that you give is used as it is. For any other pair of places, a van takes the quickest chain
of the roads that you gave.

A problem needs at least one `station` line, though it may have no vans, no roads or nothing to
move. Without one, all three commands refuse it before they look at any plan file. They print
nothing on standard output, exit with 2, and write this on standard error, unless there's a mistake
on one of the lines to report instead:

    rebalance: FILE:1: the problem has no stations

## The plan file
A plan is laid out as [above](#a-first-plan). It has a `route VAN` line for each van, followed by
its stops, which are `pick N STATION` or `drop N STATION`. The ledger comes last, and is optional.

Bikes change hands in the minute that a van arrives. Vans that arrive in the same minute take turns,
in the order that the problem file lists them. The check takes it that every van keeps to the
ledger's minutes, so a plan that's edited by hand may pass, and yet not work if a van is late or
still unloading.

To edit a plan, change the routes above `ledger`. A van may have only one route, and one that's
left out stays at its base. Then `replay` writes the new ledger, or says which line breaks which
rule. Save its output under a new name, since `>` empties a file before it's read.

    $ sed 's/pick 6 Market/pick 7 Market/' /tmp/plan.txt | out/rebalance replay examples/harbor.txt -
    rebalance: -:7: at minute 5, Blue can't pick 7 at Market: the van has room for 6 bikes

## Ranges
An empty station turns riders away, and a full one strands them. A range says what a station needs to
stay usable, and the planner puts that ahead of the targets.

A station may have one `range` line, which has to include its target and can't go above its
capacity. A file may have one `keep` line, for all the other stations. Its ends stretch to include
each target, so `keep bikes 3 docks 2` gives the range 1 to 8 to a station with capacity 10 and
target 1. A station that neither line covers has no range, and is never outside one.

If any station starts outside its range, then each station with a range may lend bikes, or take in
spare ones, as far as the ends of its range, even if that takes it away from its target or past it.
Several vans may share a lender, or refill it. Lending has two limits:
- No pick of the planner's leaves a station below its range, and no drop leaves one above it.
- A station with no range only ever moves toward its target, and never past it. If no station starts
  outside its range, that goes for every station.

This is [examples/lending.txt](examples/lending.txt):

    # Hill is empty, and no station has a bike above its target.
    keep bikes 3 docks 2
    range Hill 5 to 13

    station Park capacity 20 stock 7 target 7
    station Hill capacity 15 stock 0 target 8

    van Red capacity 10 load 0 shift 30 base Park
    road Park Hill 5

Park lends the 4 bikes that it can spare, and the plan ends like this:

    unbalanced Park  has 3  wants 7  4 short
    unbalanced Hill  has 4  wants 8  4 short

    outside Hill  has 4  range 5 to 13  1 short

    bikes before: 7 docked + 0 in vans = 7
    bikes after:  7 docked + 0 in vans = 7
    out of range: 5 bikes before, 1 after
    off target:   8 bikes before, 8 after
    driving:      10 min

When any station has a range, all three commands print an `outside` line for each station that ends
outside its own, and `out of range`, which sums how far each is below or above it. Both are part of
the ledger that `check` compares. A range is an aim, like a target, so a plan that's edited by hand
may break one and still pass.

## Handling time
A crew lifts bikes one by one. With a `handling` line, a stop takes the `stop` minutes plus its
bikes' handling, which is rounded up to a whole minute at each stop. A file may have one such line,
and its last word is always `seconds`. With `stop 2` and `handling 30 seconds`, moving 7 bikes takes
6 minutes, moving 1 or 2 takes 3, and `pick 0` takes 2.

All three commands count it. Bikes still change hands in the minute that a van arrives, and the van
then leaves later. The bikes that it starts with or brings home take no time. Handling counts toward
the shift, but isn't driving.

If a shift is too short to handle all the bikes that would help, the planner moves some of them, and
those that ranges need come first. In [examples/handling.txt](examples/handling.txt), Hill is 5
minutes from Park and 7 bikes short, but Red has time for only 6:

    minute  van  move    station  van load        station stock
         0  Red  pick 6  Park      0 ->  6 of 10  17 -> 11 of 20
        10  Red  drop 6  Hill      6 ->  0 of 10   1 ->  7 of 15

    van Red  2 stops  drives 10 min  back at minute 20 of 20  with 0 bikes

## The search
The planner aims, in this order, for:
1. the fewest bikes out of range;
2. the fewest bikes off target;
3. the least driving;
4. the fewest stops;
5. the fewest bikes picked and dropped.

Each aim outweighs all those after it, so one bike out of range counts for more than any number off
target, and one off target for more than any driving that fits the shifts. Bikes are summed over
the stations, so one station that's 6 short counts the same as three that are 2 short, even if it's
empty.

It builds greedy routes and improves them by simulated annealing. Then it tries sending vans to the
places that are left unserved, in case a far district repays the drive. No pick counts on a drop
having been made at that station, nor a drop on a pick, so the counts stay within capacity even if
the vans run early or late.

Asking for ranges never gives a worse plan than leaving them out, with the same effort and seed. The
planner first plans the problem without its `keep` and `range` lines, and keeps that plan unless it
finds a better one.

A plan is good, but not always the best. Another seed or more effort may find what it can still miss:
- A far district that's only a little better than the near work, or that pays only if the van begins
  at one particular station, or if three or more vans change their routes at once.
- A far district that deserves a small part of a route with hundreds of stops.
- When handling fills a shift, a route that gains a bike or two only with both other stops and other
  counts. That's rare in a town of a few stations.
- In a large city, some of the driving that could be saved, and some bikes if the shifts are full.

It never makes a `pick 0` stop to take a quicker way than a time that you gave.

`--effort N` sets how long it searches: 100 is the default, and 0 gives the greedy routes. `--seed N`
tries other random choices: 1 is the default, and the same seed gives the same plan. On four cores,
the default effort takes about 1 s for 100 stations, 25 s for 2,000 and a little over a minute for
5,000, and cities that large gain from more. It keeps a time for every pair of places, which is
200 MB for 5,000. When handling fills the shifts, it takes about twice as long, and longer still for
a van with a thousand stops.

If a station starts outside its range, planning takes up to about three times as long as without
ranges, however long the routes. The exception is where lending makes so much new work that just
drafting the routes outlasts the search. That takes an effort near 0, or a plan with at least tens
of thousands of stops.

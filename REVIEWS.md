# Reviews
Bugs 1 to 3 are fixed. The owner settled questions 1 to 5 as the program stands, and question 6 by
rule 15 in NOTES.md.

## 2027-01-07, at b45a6f0
There are two bugs, both in how well the planner serves ranges. No ledger or verdict was wrong, and
nothing crashed.

### What was tried
- 34,000 random towns of up to 5 stations, with ranges, handling and one-way roads. A separate model
  agreed with every ledger, and with `replay` on two random edits of each plan.
- An exhaustive search on all but 46 of those towns. The planner matched it on all five aims in all
  but 137, and 25 of those were misses on ranges.
- Towns built from a known plan, towns with a far district, 100 towns in one file, and cities with
  up to 5,000 stations or 2,000 vans.
- No `handling` line, and `handling 0 seconds`, against the build from before there was such a line.
  The output was the same on 600 small towns. So it was on a city of 400 with no line, and as fast.
- Bad `handling` lines, keywords and other scripts as names, a plan cut short at every byte, a plan
  given twice, links, pipes, and the options' limits.

### Bug 1: a far district is left empty and full, for stations that are one bike out of range
This writes the problem. Twelve stations by the yard are each 1 bike out of range. Twelve more, half
an hour away, are each empty or full, which is 3 out of range.

    {
      printf 'keep bikes 3 docks 3\nstop 2\ndepot Yard\nroad Yard Far1 30\n'
      echo 'van Red capacity 20 load 0 shift 100 base Yard'
      for i in $(seq 12); do
        echo "station Near$i capacity 20 stock $((i % 2 ? 18 : 2)) target 10"
        echo "station Far$i capacity 20 stock $((i % 2 ? 20 : 0)) target 10"
        echo "road Yard Near$i 2"
        [ $i = 1 ] || echo "road Far$((i - 1)) Far$i 1"
      done
    } > town

**The right answer** leaves at most 18 bikes out of range. `replay` passes the route `pick 10 Far1`,
`drop 10 Far2`, and so on to `drop 10 Far10`. It's back at minute 98, with 18 out of range and 116
off target, so it's better on both of the first two aims. NOTES.md says that ranges come first "at
any cost in driving that fits the shifts".

**The program** serves only the near stations, and is back at minute 72 of 100. It leaves 36 out of
range and 120 off target, with all twelve far stations empty or full. Seeds 1 to 20 all give those
counts, and so does `--effort 10000`. README.md allows a plan that isn't the best, but this one does
12 bikes' good where 30 can be done, and no option helps.

With `shift 106`, it leaves 36 where 12 is possible. There, asking for ranges makes them worse: the
plan that's made without the `keep` line leaves just 12 when it's replayed with that line. The same
happened in a town of 50 scattered stations whose ranges were just their targets, with 104 bikes
left against 37. The build from before `handling` also leaves 36 with `shift 106`.

### Bug 2: a short shift's handling time goes to targets, while ranges still need it

    station Quay capacity 30 stock 30 target 15
    station Hill capacity 24 stock 0 target 12
    depot Yard
    keep bikes 10 docks 7
    van Red capacity 20 load 0 shift 22 base Yard
    road Yard Quay 4
    road Quay Hill 6
    road Hill Yard 3
    stop 3
    handling 20 seconds

**The right answer** is `pick 6 Quay`, `drop 3 Hill`. `replay` passes it, back at minute 22 with 8
bikes out of range. README.md says that when a shift is too short for all the bikes, "those that
ranges need come first", and NOTES.md that one bike out of range outweighs any number off target.

**The program** gives just `pick 15 Quay`, of which only 7 are for a range. Hill stays empty, and 10
bikes are out of range. Seeds 1 to 50 all give those counts, and so does `--effort 20000`.

Of 10,000 towns with one van, a short shift and 2 or 3 stations, 21 missed on ranges and 50 more on
targets, each by 1 to 3 bikes. Sometimes the stops are right and only the counts are wrong:

    station Quay capacity 24 stock 24 target 12
    station Hill capacity 30 stock 0 target 15
    depot Yard
    keep bikes 4 docks 9
    van Red capacity 12 load 0 shift 26 base Yard
    road Yard Quay 6
    road Quay Hill 6
    road Hill Yard 4
    stop 2
    handling 30 seconds

It gives `pick 9 Quay`, `drop 2 Hill`, which leaves 2 out of range and 16 off target. In the same
time, `pick 8 Quay`, `drop 4 Hill` leaves 1 and 15.

### For the owner to decide
Each of these follows README.md or NOTES.md, but could hurt a user.
1. **Should `check` warn about a plan that depends on timing?** A plan that's edited by hand passes
   if it works at the ledger's minutes. With `handling 60 seconds`, one van may drop 10 bikes at an
   empty station at minute 0, and another pick all 10 in that same minute, before they're unloaded.
   The planner's own plans never depend on timing.
2. **Should `check` pass a plan with no ledger?** A printed plan that's cut short at the end of one
   of its route lines passes with exit 0, without its later stops. It does say "It has no ledger",
   but a script that reads only the exit code can't tell.
3. **May the planner use `pick 0` to take a quicker way?** Say that Yard to Hill is given as 20
   minutes, and each is 5 from Mid, which is on its target. A loaded van with a shift of 30 stays at
   Yard, though `pick 0 Mid`, `drop 5 Hill`, `pick 0 Mid` passes and meets every target.
4. **Should an empty station count for more?** With two empty stations that each need 4 bikes, a van
   with 4 drops them all at its base and leaves the other empty, though it's a minute away.
5. **Will anyone list street corners as depots?** The table of times covers them too, so 69 stations
   among 20,000 places took 3.2 GB. It grows with the square of the places.

## 2027-01-07, a second review, at d8daaa2
There's one more bug, in how long the planner takes when stations lend. Nothing crashed. Bugs 1 and
2 weren't tried again, since the code hasn't changed.

### What was tried
The first review mostly took tiny towns. This one took middling towns, fleets and long routes.
- 684 towns of 6 to 20 stations and up to 4 vans, each planned again in another order, with bigger
  vans, longer shifts, one more van, an unreachable station, and `keep` added or removed. Each plan
  was replayed on its twin. None lost on ranges, and 8 towns lost on targets, by at most 3 bikes.
  Some drove up to a quarter more.
- 387 towns with ten times the bikes, and 387 with far districts and no ranges. The worst of the
  latter missed by 4 bikes, so nothing like bug 1 turned up without ranges.
- Up to 10 linked towns with a van each, against planning each town alone. With full shifts, driving
  was within 3%. With no minute to spare, at most 3 bikes were left off target.
- Cities of up to 5,000 stations, such as those with one half full and the other empty, with and
  without `keep`. Also tiny vans, 60 vans that are off duty, and a full table of 2,000 stations.
- Shaving or moving bikes between nearby stops, in 18 plans. That never gave a better plan.
- 6,000 damaged problems and plans, each run again with a byte order mark and mixed line endings.
  The output, messages and line numbers were the same. Also invisible characters in names, a full
  disk, closed input and output, swapped files, and one core against four.

### Bug 3: with a long route, one `keep` line makes planning take minutes instead of seconds
Half of this city's 400 stations are full and half are empty. Its one van has a shift that's long
enough for the whole job, as a dispatcher might give to see how much work there is.

    {
      echo 'van Red capacity 10 load 0 shift 10000 base S1'
      echo 'stop 2'
      for i in $(seq 400); do
        echo "station S$i capacity 30 stock $((i <= 200 ? 30 : 0)) target 15"
        [ $((i % 20)) = 1 ] || echo "road S$i S$((i - 1)) 1"
        [ $i -le 20 ] || echo "road S$i S$((i - 20)) 1"
      done
    } > city
    { cat city; echo 'keep bikes 2 docks 2'; } > ranged

**The right answer** comes in about 5 s. `plan city` takes 3 s, and README.md says that "when
stations lend, it takes up to about half as long again". Its warning about a van with a thousand
stops is for handling, and there's none here.

**The program** takes about 90 s for `plan ranged`, on four cores, and prints nothing until it ends.
The wait buys little: it drives 7,118 minutes, where `--effort 0` gives 7,136 at once. The plan for
`city` meets every range and target too, in 6,512. The build from before `handling` is as slow.

It's worst for long routes, but shows on a day's shift too. These are all the same kind of city:

| Stations | Vans | Without `keep` | With it |
|-|-|-|-|
| 1,000 | 1, with capacity 20 and shift 100000 | 6 s | 327 s |
| 400 | 1, with capacity 10 and shift 10000 | 3 s | 90 s |
| 400 | 4, with capacity 10 and shift 2400 | 3 s | 12 s |
| 100 | 1, with capacity 10 and shift 1440 | 0.6 s | 6 s |
| 100 | 1, with capacity 4 and shift 480, and no `stop` line | 0.7 s | 3 s |

Vans of capacity 20 or more, with shifts of 480 and `stop 3`, stayed near README.md's figure.

### For the owner to decide
6. **Should asking for ranges ever cost targets, where both can be met in full?** Give bug 3's city
   `shift 8200`. The plan that's made without `keep` meets every range and every target. The one made
   with it leaves 430 to 446 bikes off target, for seeds 1 to 3. With capacity 20 and `shift 4800` it
   leaves 120, and `--effort 1000` mends that, in 164 s. On shifts of 480 the loss seen was only in
   driving, up to 13%. README.md allows a plan that isn't the best, so this isn't counted as a bug.

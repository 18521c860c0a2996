// A small town, its plan, and other helpers that several modules' tests share.
import ./problem { Change, Stop }

pub fn pick(bikes: Change, station: Size) -> Stop { Stop { station, change: bikes } }
pub fn drop(bikes: Change, station: Size) -> Stop { Stop { station, change: -bikes } }

// Two vans share Quay, and there aren't enough bikes for Park.
pub const town: Str = """
  station Hill capacity 20 stock 18 target 10
  station Quay capacity 12 stock 0 target 9
  station Park capacity 6 stock 1 target 5
  depot Yard
  van Red  capacity 8 load 0 shift 30 base Yard
  van Blue capacity 4 load 3 shift 12 base Park
  road Yard Hill 6
  road Hill Quay 4
  road Quay Park 3
  stop 2

  """

pub const town_routes: Str = """
  route Red
    pick 8 Hill
    drop 7 Quay

  route Blue
    drop 1 Park
    drop 2 Quay


  """

pub const town_outcome: Str = """
  unbalanced Park  has 2  wants 5  3 short

  bikes before: 19 docked + 3 in vans = 22
  bikes after:  21 docked + 1 in vans = 22
  off target:   21 bikes before, 3 after
  driving:      26 min

  """

pub const town_ledger: Text = """
  ledger
  minute  van   move    station  van load       station stock
       0  Blue  drop 1  Park      3 ->  2 of 4   1 ->  2 of 6
       5  Blue  drop 2  Quay      2 ->  0 of 4   0 ->  2 of 12
       6  Red   pick 8  Hill      0 ->  8 of 8  18 -> 10 of 20
      12  Red   drop 7  Quay      8 ->  1 of 8   2 ->  9 of 12

  van Red   2 stops  drives 20 min  back at minute 24 of 30  with 1 bike
  van Blue  2 stops  drives 6 min   back at minute 10 of 12  with 0 bikes

  {town_outcome}
  """

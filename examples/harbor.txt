# After the morning rush, the bikes have rolled downhill.
depot Garage

station Harbor   capacity 24  stock 22  target 10
station Market   capacity 16  stock 14  target 8
station Hilltop  capacity 20  stock 0   target 14
station College  capacity 15  stock 3   target 9
station Airfield capacity 10  stock 1   target 4

van Red   capacity 10  load 0  shift 45  base Garage
van Blue  capacity 8   load 2  shift 40  base Garage

stop 3  # minutes at each stop

road Garage  Harbor   4
road Garage  Market   5
road Harbor  Market   3
road Market  College  6
road College Hilltop  4
road Garage  Airfield 25
oneway Harbor  Hilltop 11
oneway Hilltop Harbor  7

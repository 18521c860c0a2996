# Hill is empty, and no station has a bike above its target.
keep bikes 3 docks 2
range Hill 5 to 13

station Park capacity 20 stock 7 target 7
station Hill capacity 15 stock 0 target 8

van Red capacity 10 load 0 shift 30 base Park
road Park Hill 5

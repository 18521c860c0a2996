# Red hasn't time to handle all 7 of the bikes that Hill is short of.
stop 2
handling 30 seconds

station Park capacity 20 stock 17 target 10
station Hill capacity 15 stock 1 target 8

van Red capacity 10 load 0 shift 20 base Park
road Park Hill 5

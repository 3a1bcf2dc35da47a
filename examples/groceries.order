# Each step's own hours
step pick     06:00 to 10:00
step pack     07:00 to 12:00
step chill    06:00 to 14:00
step truck    09:00 to 18:00
step deliver  08:00 to 20:00

# The permitted gaps
picking:    pack 20m to 45m after pick
packing:    chill 10m to 20m after pack
cooling:    truck 30m to 3h after chill
driving:    deliver 1h30m to 2h30m after truck
freshness:  deliver at most 5h after pick

departure:  truck at 11:00
promise:    deliver by 13:00

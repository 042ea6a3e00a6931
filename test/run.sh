#!/bin/sh
# Tries the built program, $PROGRAM, in an empty folder.
set -eu

printf 'name,x,y\na,0,0\nb,1,0\nc,9,0\n' > seats.csv
printf 'name,x,y,aim,spread,range\nspot,0,0,0,360,2\n' > transmitters.csv
"$PROGRAM" survey seats.csv transmitters.csv --out out > summary
grep -qx "Can't be told from another seat: 2 seats" summary
grep -qx 'none,1,c,,' out/groups.csv

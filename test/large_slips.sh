#!/bin/sh
# Looks for slips in a million cells.
set -eu

. "$(dirname "$0")/large_year.sh"

# Half the cells are a river that's too narrow to bridge, and the later year leaves out two of them.
make_year earlier 0
sed -i 's/,0,$/,0,river/' earlier/grid.csv
sed -i 's/"river": 200/"river": 50/' earlier/settings.json
cp -R earlier later
sed -i '2,3d' later/grid.csv

"$PROGRAM" totals earlier > out 2> err
test "$(grep -c 'permits 50 m of "river"' err)" = 1

if "$PROGRAM" compare earlier later > out 2> err; then exit 1; fi
grep -q 'leaves out the cell at (99800, 99900)' err

# The village whose id comes last loses all its cells.
awk -F, '!($1 >= 98000 && $2 >= 38000 && $2 < 40000)' earlier/grid.csv > later/grid.csv
if "$PROGRAM" classify later > out 2> err; then exit 1; fi
grep -q 'village 999 (V) lies on no listed cell' err

#!/bin/sh
# Runs each command on a million cells and 2,500 villages, listed backward. The only center is in a
# corner, and the settlement winds through every other row, so the longest chain has 500,000 links.
set -eu

. "$(dirname "$0")/large_year.sh"

make_year earlier 0
make_year later 100

"$PROGRAM" classify earlier > out
test "$(grep -c ',fringe,partly_connected,' out)" = 2499

"$PROGRAM" totals earlier > out
grep -qx 'urban,1,2798' out
grep -qx 'all,2500,2001998' out

"$PROGRAM" explain earlier 2499 > out
test "$(wc -l < out)" -gt 490000

"$PROGRAM" compare earlier later > out
grep -qx '0,V,urban,urban,,2798,0,40,2838' out

# The earlier boundaries run along cell edges, so sharing by area changes nothing there. The later
# ones now cut 49,000 cells, and each side of one gets one of its two residents.
"$PROGRAM" classify earlier > by_midpoint
make_year cut 30
for year in earlier cut; do
  sed 's/"cell_size"/"cut_cells": "area", &/' later/settings.json > "$year/settings.json"
done

"$PROGRAM" classify earlier | cmp - by_midpoint

"$PROGRAM" cuts cut > out
test "$(wc -l < out)" = 98001
grep -qx '2000,0,2,0,V,30,1' out

"$PROGRAM" compare earlier cut > out
grep -qx '0,V,urban,urban,,2798,0,20,2818' out

# With 20 residents in a cell, a shift of 20 m would move four of them, but that share is a sliver.
make_year sliver 20
sed 's/,2,/,20,/' earlier/grid.csv > sliver/grid.csv
sed 's/"cell_size"/"least_share_percent": 25, &/' cut/settings.json > sliver/settings.json

"$PROGRAM" cuts sliver > out
test "$(grep -c ',V,20,0$' out)" = 49000
test "$(grep -c ',V,80,20$' out)" = 49000

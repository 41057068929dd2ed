#!/bin/sh
# Runs each command on a million cells and 2,500 villages, listed backward. The only center is in a
# corner, and the settlement winds through every other row, so the longest chain has 500,000 links.
set -eu

# The second argument moves the villages' eastern boundaries by that many meters.
make_year() {
  mkdir "$1"
  cp "$(dirname "$0")/../sample/2025/settings.json" "$1"
  awk 'BEGIN {
    print "x,y,population,built_up_percent,gap"
    for (row = 999; row >= 0; row--) for (column = 999; column >= 0; column--) {
      is_built = row % 2 == 0 || column == (row % 4 == 1 ? 999 : 0)
      printf "%d,%d,%d,%d,\n", column * 100, row * 100, row + column ? 2 : 2000, is_built ? 80 : 0
    }
  }' > "$1/grid.csv"
  awk -v shift="$2" -v shares="$1/farm_shares.csv" 'BEGIN {
    print "id,farm_percent" > shares
    print "{\"features\": ["
    for (id = 2499; id >= 0; id--) {
      west = id % 50 ? id % 50 * 2000 + shift : 0
      east = (id % 50 + 1) * 2000 + shift
      south = int(id / 50) * 2000
      print id ",20" > shares
      printf "{\"properties\": {\"id\": %d, \"name\": \"V\"}, \"geometry\": ", id
      printf "{\"type\": \"Polygon\", \"coordinates\": [["
      for (y = south; y < south + 2000; y += 10) printf "[%d,%d],", east, y
      printf "[%d,%d],[%d,%d],[%d,%d]]]}}", east, y, west, y, west, south
      print id ? "," : "]}"
    }
  }' > "$1/boundaries.geojson"
}

make_year earlier 0
make_year later 100

"$PROGRAM" classify earlier > out
test "$(grep -c ',fringe,partly_connected,' out)" = 2499

"$PROGRAM" totals earlier > out
grep -qx 'urban,1,2798' out
grep -qx 'all,2500,2001998' out

"$PROGRAM" explain earlier 2499 > out
test "$(wc -l < out)" -gt 490000

"$PROGRAM" compare earlier later > out
grep -qx '0,V,urban,urban,,2798,0,40,2838' out

# The earlier boundaries run along cell edges, so sharing by area changes nothing there. The later
# ones now cut 49,000 cells, and each side of one gets one of its two residents.
"$PROGRAM" classify earlier > by_midpoint
make_year cut 30
for year in earlier cut; do
  sed 's/"cell_size"/"cut_cells": "area", &/' later/settings.json > "$year/settings.json"
done

"$PROGRAM" classify earlier | cmp - by_midpoint

"$PROGRAM" cuts cut > out
test "$(wc -l < out)" = 98001
grep -qx '2000,0,2,0,V,30,1' out

"$PROGRAM" compare earlier cut > out
grep -qx '0,V,urban,urban,,2798,0,20,2818' out

# With 20 residents in a cell, a shift of 20 m would move four of them, but that share is a sliver.
make_year sliver 20
sed 's/,2,/,20,/' earlier/grid.csv > sliver/grid.csv
sed 's/"cell_size"/"least_share_percent": 25, &/' cut/settings.json > sliver/settings.json

"$PROGRAM" cuts sliver > out
test "$(grep -c ',V,20,0$' out)" = 49000
test "$(grep -c ',V,80,20$' out)" = 49000

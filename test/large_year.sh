# Writes a year of a million cells and 2,500 villages, for the scripts that run at full size.
# The second argument moves the villages' eastern boundaries by that many meters.
make_year() {
  mkdir "$1"
  cp "$(dirname "$0")/../sample/2025/settings.json" "$1"
  awk 'BEGIN {
    print "x,y,population,built_up_percent,gap"
    for (row = 999; row >= 0; row--) for (column = 999; column >= 0; column--) {
      is_built = row % 2 == 0 || column == (row % 4 == 1 ? 999 : 0)
      printf "%d,%d,%d,%d,\n", column * 100, row * 100, row + column ? 2 : 2000, is_built ? 80 : 0
    }
  }' > "$1/grid.csv"
  awk -v shift="$2" -v shares="$1/farm_shares.csv" 'BEGIN {
    print "id,farm_percent" > shares
    print "{\"features\": ["
    for (id = 2499; id >= 0; id--) {
      west = id % 50 ? id % 50 * 2000 + shift : 0
      east = (id % 50 + 1) * 2000 + shift
      south = int(id / 50) * 2000
      print id ",20" > shares
      printf "{\"properties\": {\"id\": %d, \"name\": \"V\"}, \"geometry\": ", id
      printf "{\"type\": \"Polygon\", \"coordinates\": [["
      for (y = south; y < south + 2000; y += 10) printf "[%d,%d],", east, y
      printf "[%d,%d],[%d,%d],[%d,%d]]]}}", east, y, west, y, west, south
      print id ? "," : "]}"
    }
  }' > "$1/boundaries.geojson"
}

#!/bin/sh
# Adds this project to a new one, as a user of the library would. There it runs the example in
# README.md, and each of the programs in callers/.
set -eu

project=$(cd "$(dirname "$0")/.." && pwd)
stet new caller tool empty > /dev/null
cd caller
stet add "$project" census/urban_rural
cp -R "$project/sample" sample

# Those files end in .txt, since their import of the library works only in another project.
cp "$project/test/callers/township.stet.txt" src/township.stet
run_caller() {
  cp "$project/test/callers/$1.stet.txt" src/main.stet
  stet run src/main.stet
}

awk '/^```/ { is_code = $0 == "```stet"; next } is_code' "$project/README.md" > src/main.stet
stet run src/main.stet > out
printf 'Elm is urban\n  0 links from a center\n' | diff - out

run_caller sample > out
grep -qx '2810 urban residents' out
grep -qx 'Chain: Market Town (101) > Eastbank (102) > Willow Ford (103)' out
grep -qx '103: growth' out
grep -qx '105: boundaries' out
test "$(grep -c '^warning' out)" = 1
grep -q '^warning: settings.json: gap_meters permits 50 m of "river"' out
grep -q 'leaves out the cell at (500300, 3400000), which the earlier grid marks as "river"' out
grep -q 'village 107 (Reed Marsh) lies on no listed cell' out

run_caller cut_cells > out
diff - out <<'END'
Elm has 50% of (100, 0), and gets 40
Elm has 20% of (100, 0), and gets 0
Oak has 80% of (100, 0), and gets 40
END

run_caller every_case

if run_caller sliver_by_midpoint > out 2>&1; then exit 1; fi
grep -q 'least_share_percent must be 0' out

#!/bin/sh
# Adds this project to a new one, as a user of the library would. From there it labels the sample,
# tries it with slips, and runs the example in README.md, as it is, by area and with a sliver.
set -eu

project=$(cd "$(dirname "$0")/.." && pwd)
stet new caller tool empty > /dev/null
cd caller
stet add "$project" census/urban_rural
cp -R "$project/sample" sample
cat > src/main.stet <<'END'
import census/urban_rural { Census, Texts }

const earlier_files = embed "../sample/2025/"
const later_files = embed "../sample/2026/"

fn text_of(files: [(Str, [u8])], wanted: Str) -> Text {
  (_, bytes) = files.first_where(((name, _)) => name == wanted) else panic("a sample has each file")
  bytes.utf8_lossy()
}

fn texts_of(files: [(Str, [u8])]) -> Texts {
  Texts {
    settings: text_of(files, "settings.json"),
    grid: text_of(files, "grid.csv"),
    boundaries: text_of(files, "boundaries.geojson"),
    farm_shares: text_of(files, "farm_shares.csv"),
  }
}

fn classify_year(texts: Texts) -> Census { urban_rural.classify(urban_rural.parse(texts)) }

fn without_rows(texts: Texts, part: Str) -> Texts {
  Texts { ..texts, grid: texts.grid.lines().filter(row => not row.contains(part)).join("\n") }
}

fn try_slips(texts: Texts) {
  sound = classify_year(texts)
  narrow = classify_year(Texts { ..texts, settings: texts.settings.replace(": 200", ": 50") })
  for warning in urban_rural.warnings(sound) + urban_rural.warnings(narrow) {
    Console.print("warning: {warning.file.file_name}: {warning.message}")
  }

  dry = classify_year(without_rows(texts, "river"))
  _ = urban_rural.compare(sound, dry) catch e {
    Console.print(urban_rural.explain_refusal(e, sound, dry))
  }

  _ = urban_rural.parse(without_rows(texts, "500700,3400000")) catch e { Console.print(e.message) }
}

fn main() {
  try_slips(texts_of(earlier_files))
  earlier = classify_year(texts_of(earlier_files))
  Console.print("{earlier.totals().urban.residents} urban residents")
  Console.print(urban_rural.explain(earlier, 2))
  for history in urban_rural.compare(earlier, classify_year(texts_of(later_files))) {
    Console.print("{history.id}: {history.causes().map(cause => cause.name).join("+")}")
  }
}
END

stet run src/main.stet > out
grep -qx '2810 urban residents' out
grep -qx 'Chain: Market Town (101) > Eastbank (102) > Willow Ford (103)' out
grep -qx '103: growth' out
grep -qx '105: boundaries' out
test "$(grep -c '^warning' out)" = 1
grep -q '^warning: settings.json: gap_meters permits 50 m of "river"' out
grep -q 'leaves out the cell at (500300, 3400000), which the earlier grid marks as "river"' out
grep -q 'village 107 (Reed Marsh) lies on no listed cell' out

awk '/^```/ { is_code = $0 == "```stet"; next } is_code' "$project/README.md" > src/main.stet
stet run src/main.stet > out
printf 'Elm is urban\n  0 links from a center\n' | diff - out

# Elm gives up half of its second cell, and still gets everyone there by area.
sed -e 's/Grid.new(100, cells)/Grid.new(100, cells, :area)/' -e 's/(200,/(150,/g' -e '$d' \
  src/main.stet > example
cat example - > src/main.stet <<'END'
  for cut in urban_rural.cuts(classified) {
    Console.print("{cut.corner} {cut.area_percent == 50} {cut.residents}")
  }
}

// A caller from before cut_cells may list every field of a survey, and every case of a failure.
pub fn cell_count(survey: Survey) -> Int {
  Survey { grid, villages: _, thresholds: _ } = survey
  grid.cells.size
}

pub fn is_overlap(failure: urban_rural.Incomparable) -> Bool {
  match failure {
    :earlier_overlap(:overlap(_, _, _)) => true
    :earlier_overlap(:repeated(_) | :empty_boundary(_)) | :different_cells | :new_gap(_) => false
  }
}
END

stet run src/main.stet > out
grep -qx '(100, 0) true 40' out

# Elm keeps a fifth of its second cell, and Oak takes the rest. At 25, that fifth is a sliver.
oak='Village { ..elm, id: "2", boundary: [Polygon { rings: [outline.map(shifted)] }] }'
sed -e 's/:area)/:area, 25)/' -e 's/(150,/(120,/g' -e "s/\[elm\]/[elm, $oak]/" src/main.stet > example
cat example - > src/main.stet <<'END'

fn shifted(point: Point) -> Point { Point { ..point, x: point.x + 120_000 } }
END

stet run src/main.stet > out
printf '(100, 0) false 0\n(100, 0) false 40\n' > expected
tail -n 2 out | diff expected -

# By midpoint, the setting is refused by name.
sed 's/:area, 25/:midpoint, 25/' src/main.stet > example
mv example src/main.stet
if stet run src/main.stet > out 2>&1; then exit 1; fi
grep -q 'least_share_percent must be 0' out

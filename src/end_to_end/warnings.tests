// The input that looks like a slip, and is accepted with a warning.
import random { Rng }
import server/scenarios { CommandResult, run_command }
import /urban_rural
import ../census
import ../changes
import ../drafts { Draft, drawn }
import ../explanation
import ../riverside { banks, market_town, river }
import ../shapes { rectangle }
import ../tables
import ../thresholds { Thresholds }
import ../units { Percent }
import ./commands { complains, on_machine, prints, run_on, run_on_both, unlisted_gap_refusal }

with scenarios

fn fractions_warning(file: Str, values: Str) -> Text {
  "villages: warning: {file}: the {values} values look like fractions, since none is above 1. "
    + "Write 90 for 90%\n"
}

fn width_warning(year: Str, kind: Str, width: Int, cell_size: Int) -> Text {
  "villages: warning: {year}/settings.json: gap_meters permits {width} m of \"{kind}\", but "
    + "cell_size is {cell_size}. Gaps are measured in whole cells, so that bridges nothing\n"
}

// About half of these groups have no value above 1, and most of the rest have just one.
fn random_percents(edit rng: Rng, count: Size) -> List<Percent> {
  choices: List<Percent> = [0, 0.000001, 0.9, 1, 1.000001, 90]
  small = rng.between(1, 4)
  List.filled_by(count, _ => {
    choices[if rng.below(2 * count) == 0 { rng.between(4, 5) } else { rng.below(small) }]
  })
}

// Draws a year that may well have slips, and returns it with the warnings that it should get.
fn doubtful_year(folder: Str, edit rng: Rng) -> (Draft, Text) {
  built_up = random_percents(edit rng, 4)
  farms = random_percents(edit rng, 2)
  limits = random_percents(edit rng, 5)
  kinds: List<Text> = ["Road", "canal", "river"]
  widths = Map.of(kinds, kind => (kind, [0, 1, 99, 100, 101][rng.below(5)]))
  gaps = List.filled_by(4, _ => kinds.get(rng.below(5)) else "")
  var permitted = widths.map((kind, width) => (kind, u32(width)))
  rng.shuffle(edit permitted)
  rows = List.filled_by(4, at => "{at * 100},0,{rng.below(2) * 1000},{built_up[at]},{gaps[at]}")
  var year = market_town(rows).with_farm_shares(farms)
  year.thresholds = Thresholds {
    ..year.thresholds,
    gap_meters: Map.of_pairs(permitted),
    urban_percent: max(limits[0], limits[1]),
    fringe_percent: min(limits[0], limits[1]),
    built_up_percent: limits[2],
    urban_farm_percent: limits[3],
    standalone_farm_percent: limits[4],
  }

  var expected = ""
  for (file, name, values) in [
    ("grid.csv", "built_up_percent", built_up),
    ("farm_shares.csv", "farm_percent", farms),
    ("settings.json", "percentage thresholds'", limits),
  ] {
    if values.any(value => value > 0) and values.all(value => value <= 1) {
      expected.add(fractions_warning("{folder}/{file}", name))
    }
  }

  for kind, width in widths {
    if gaps.has(kind) and width is 1 | 99 { expected.add(width_warning(folder, kind, width, 100)) }
  }

  (year, expected)
}

test "built-up shares that look like fractions get a warning" {
  year = market_town(["0,0,1000,1,", "100,0,1000,0.9,", "200,0,0,0,river", "300,0,150,0.6,"])
  table = prints("""
    id,name,label,reason,residents,connected,farm_percent
    1,Market Town,rural,not_connected,2000,0,5
    2,Eastbank,rural,not_connected,150,0,20
    """)
  expect run_on(year, "classify year")
    == CommandResult { ..table, stderr: fractions_warning("year/grid.csv", "built_up_percent") }
}

test "farm shares that look like fractions get a warning" {
  year = market_town(banks + river).with_farm_shares([0.05, 0.42])
  table = prints("""
    id,name,label,reason,residents,connected,farm_percent
    1,Market Town,urban,connected,2000,2000,0.05
    2,Eastbank,urban,connected,150,150,0.42
    """)
  stderr = fractions_warning("year/farm_shares.csv", "farm_percent")
  expect run_on(year, "classify year") == CommandResult { ..table, stderr }
}

test "a permitted width that is below cell_size gets a warning" {
  year = Draft {
    ..riverside.year(),
    cell_size: 500,
    rows: ["0,0,9000,90,", "500,0,0,0,river", "1000,0,400,60,"],
    villages: [
      drawn(1, "Market Town", 5, rectangle(0, 0, 500, 500)),
      drawn(2, "Eastbank", 20, rectangle(500, 0, 1500, 500)),
    ],
  }

  table = prints("""
    id,name,label,reason,residents,connected,farm_percent
    1,Market Town,urban,connected,9000,9000,5
    2,Eastbank,rural,not_connected,400,0,20
    """)
  expect run_on(year, "classify year")
    == CommandResult { ..table, stderr: width_warning("year", "river", 200, 500) }
}

test "a warning is one line, even if its kind of gap has a line break" {
  expect run_on(riverside.year("0,0,\"wide\nriver\"", [("wide\nriver", 50)]), "totals year").stderr
    == width_warning("year", "wide\u{FFFD}river", 50, 100)
}

test "a command that is refused prints no warning" {
  earlier = market_town(banks + river).with_farm_shares([0.05, 0.42])
  later = market_town(banks).with_farm_shares([0.05, 0.42])
  (command, refusal) = each(
    ("explain earlier 3", complains(1, "there's no village 3")),
    ("compare earlier later", unlisted_gap_refusal("(200, 0)", "river")),
  )
  expect run_on_both(earlier, later, command) == refusal
}

test "every command warns of just its years' slips, and prints the same table" (seed: u64) {
  var rng = random.new(seed)
  (earlier_draft, first) = doubtful_year("earlier", edit rng)
  (later_draft, second) = doubtful_year("later", edit rng)
  earlier = census.classify(urban_rural.parse(earlier_draft.texts()))
  later = census.classify(urban_rural.parse(later_draft.texts()))
  histories = changes.compare(earlier, later)
  on_machine([("earlier", earlier_draft.texts()), ("later", later_draft.texts())], () => {
    for (command, stdout, stderr) in [
      ("classify earlier", tables.village_labels(earlier), first),
      ("totals later", tables.class_totals(later), second),
      ("explain earlier 2", explanation.explain(earlier, 1), first),
      ("cuts later", tables.cut_cells(later), second),
      ("compare earlier later", tables.village_changes(histories), first + second),
      ("compare earlier later --totals", tables.class_changes(histories), first + second),
    ] {
      expect run_command(command) == CommandResult { stdout, stderr }
    }
  })
}

// These tests run the real main on a simulated machine.
import random { Rng }
import server/scenarios { CommandResult, start_command }
import ./commands { complains, on_machine, prints, run_in, run_on, run_on_both }
import ./cut_years { millbrook_hole, with_millbrook, with_stray_boundary }
import ./drafts { Draft, drawn }
import ./riverside { banks, market_town, river, with_reed_marsh }
import ./sample
import ./shapes { across, in_millimeters, polygon, rectangle, with_hole }
import ./thresholds { Thresholds }
import ./units { Percent }

with scenarios

fn run_on_sample(command: Str) -> CommandResult {
  run_in([("2025", sample.texts()), ("2026", sample.later_texts())], command)
}

// What `classify` prints for the riverside township, given Eastbank's columns from the label on.
fn eastbank_is(columns: Str) -> CommandResult {
  prints("""
    id,name,label,reason,residents,connected,farm_percent
    1,Town,urban,connected,2000,2000,5
    2,Eastbank,{columns}
    """)
}

test "classify lists each village" {
  expect run_on_sample("classify 2025") == prints("""
    id,name,label,reason,residents,connected,farm_percent
    101,Market Town,urban,connected,1860,1840,4
    102,Eastbank,urban,connected,200,180,18.5
    103,Willow Ford,fringe,partly_connected,200,60,25
    104,Millbrook,fringe,connected_but_farming,80,60,42
    105,Stone Ridge,rural,not_connected,80,0,71
    106,Kiln Works,urban,standalone,750,0,6
    107,Reed Marsh,rural,not_connected,20,0,45
    """)
}

test "totals adds up each class" {
  expect run_on_sample("totals 2025") == prints("""
    label,villages,residents
    urban,3,2810
    fringe,2,280
    rural,2,100
    all,7,3190
    """)
}

test "explain shows the measures and the chain" {
  expect run_on_sample("explain 2025 103") == prints("""
    Willow Ford (103) is fringe: enough residents are connected to be fringe, but not urban.

                has       urban   urban by itself  fringe
    residents   200               >= 700
    connected   60 (30%)  >= 60%                   >= 20%
    farm share  25%       <= 30%  <= 10%

    Center: 1600 residents around (500000, 3400100), in Market Town (101)
    Chain: Market Town (101) > Eastbank (102) > Willow Ford (103)
      (500100, 3400100)  Market Town (101)  in the center
      (500200, 3400100)  Market Town (101)
      (500500, 3400100)  Eastbank (102)     across 200 m of river
      (500600, 3400100)  Eastbank (102)
      (500800, 3400100)  Willow Ford (103)  across 100 m of railway
    """)
  expect run_on_sample("explain 2025 999") == complains(1, "there's no village 999")
}

// The writer quotes a row that has a minus sign, as part of keeping formulas out of spreadsheets.
test "compare gives the causes for each village, or for each class" {
  expect run_on_sample("compare 2025 2026") == prints("""
    id,name,earlier_label,later_label,causes,earlier_residents,by_growth,by_boundaries,later_residents
    101,Market Town,urban,urban,,1860,0,0,1860
    102,Eastbank,urban,urban,,200,0,0,200
    "103","Willow Ford","fringe","urban","growth: fringe > urban","200","80","-100","180"
    104,Millbrook,fringe,urban,work: fringe > urban,80,0,20,100
    105,Stone Ridge,rural,fringe,boundaries: rural > fringe,80,0,100,180
    106,Kiln Works,urban,urban,,750,0,0,750
    "107","Reed Marsh","rural","none","boundaries: rural > none","20","0","-20","0"
    """)
  expect run_on_sample("compare 2025 2026 --totals") == prints("""
    label,earlier_residents,by_growth,by_boundaries,by_work,by_thresholds,later_residents
    "urban","2810","280","-100","100","0","3090"
    "fringe","280","-200","200","-100","0","180"
    "rural","100","0","-100","0","0","0"
    """)
}

test "compare refuses years whose cells differ" {
  var later = sample.later_texts()
  later.settings = later.settings.replace(`"cell_size": 100`, `"cell_size": 50`)
  later.grid.add("500050,3400000,0,0,\n")
  expect run_in([("2025", sample.texts()), ("2026", later)], "compare 2025 2026")
    == complains(1, "the two grids' cells differ in size, or don't line up")
}

test "a name can't run as a formula in a spreadsheet" {
  var year = sample.texts()
  year.boundaries = year.boundaries.replace("Eastbank", "=A1")
  expect run_in([("2025", year)], "classify 2025").stdout.contains(`"102","'=A1","urban"`)
}

test "bad input exits with 1, and a missing file with 2" {
  expect run_on_sample("classify 1999")
    == complains(2, "1999/settings.json: no such file or folder")

  var year = sample.texts()
  year.grid.add("0,0,1,0,\n")
  expect run_in([("2025", year)], "totals 2025")
    == complains(1, "2025: the cell at (0, 0) has residents, but is outside every village")

  year.farm_shares = "id,farm_percent\n"
  expect run_in([("2025", year)], "totals 2025")
    == complains(1, "2025/farm_shares.csv: village 101 is missing")
}

test "a reader that goes away ends the tool with 141" {
  on_machine([("2025", sample.texts())], () => {
    process = start_command("classify 2025")
    process.close_output()
    expect process.wait_for_exit(1m) == 141
  })
}

test "a cell_size that is too small is refused, with the size that fits" {
  for cell_size in [50, 30] {
    expect run_on(Draft { ..riverside.year(), cell_size }, "classify year") == complains(
      1,
      "year/settings.json: cell_size is {cell_size}, but the grid's cells all line up at 100. "
        + "If {cell_size} is right, list an empty cell beside another",
    )
  }
}

test "a grid in which no cells touch is accepted, if no larger size fits it" {
  var year = Draft { ..riverside.year(), rows: ["0,0,2000,90,", "200,0,100,60,", "400,300,50,60,"] }

  year.villages[1].boundary = [rectangle(200, 0, 500, 400)]
  expect run_on(year, "classify year") == eastbank_is("rural,not_connected,150,0,20")
}

test "a sparse grid that is right is accepted once it lists an empty cell beside another" {
  var year = Draft { ..riverside.year(), rows: ["0,0,2000,90,", "400,0,50,60,"] }
  expect run_on(year, "totals year").stderr.contains("all line up at 400.")
  year.rows.push("100,0,0,0,")
  expect run_on(year, "totals year").stdout.ends_with("all,2,2050\n")
}

test "a forbidden motorway isn't crossed, however paved, unless someone lives on it" {
  expect run_on(riverside.year("0,80,motorway", [("motorway", 0)]), "classify year")
    == eastbank_is("rural,not_connected,150,0,20")
  expect run_on(riverside.year("1,80,motorway", [("motorway", 0)]), "classify year")
    == eastbank_is("urban,connected,151,151,20")
}

test "a paved motorway that is permitted is bridged, and shown in the chain" {
  expect run_on(riverside.year("0,80,motorway", [("motorway", 100)]), "explain year 2")
    == prints("""
      Eastbank (2) is urban: enough residents are connected, and few enough farm.

                  has         urban   urban by itself  fringe
      residents   150                 >= 5000
      connected   150 (100%)  >= 60%                   >= 20%
      farm share  20%         <= 30%  <= 10%

      Center: 2000 residents around (0, 0), in Town (1)
      Chain: Town (1) > Eastbank (2)
        (100, 0)  Town (1)      in the center
        (300, 0)  Eastbank (2)  across 100 m of motorway
      """)
}

// Northfield is reached through residents with no building, and then a little building with none.
test "at a built_up_percent of 0, bare land connects nobody, listed or not" {
  var year = riverside.year("0,0,")
  year.thresholds.built_up_percent = 0
  year.rows.extend(["0,100,10,0,", "0,200,0,0.5,", "0,300,30,0,"])
  year.villages.push(drawn(3, "Northfield", 20, rectangle(0, 100, 200, 400)))
  for rows in [year.rows, year.rows.filter(row => row != "200,0,0,0,")] {
    expect run_on(Draft { ..year, rows }, "classify year") == prints("""
      id,name,label,reason,residents,connected,farm_percent
      1,Town,urban,connected,2000,2000,5
      2,Eastbank,rural,not_connected,150,0,20
      3,Northfield,urban,connected,40,40,20
      """)
  }
}

test "compare refuses a renamed gap, until the earlier settings name it too" {
  var earlier = riverside.year()
  var later = riverside.year("0,0,canal", [("canal", 200)])
  expect run_on_both(earlier, later, "compare earlier later{each("", " --totals")}") == complains(
    1,
    `the later grid uses the gap "canal", which only the later settings name. `
      + "Add it to gap_meters in the earlier settings, with 0 if it wasn't permitted then",
  )

  // The later grid has no railway, so the earlier settings needn't name that.
  earlier = riverside.year(gap_meters: [("river", 200), ("canal", 200)])
  later = riverside.year("0,0,canal", [("canal", 200), ("railway", 100)])
  expect run_on_both(earlier, later, "compare earlier later") == prints("""
    id,name,earlier_label,later_label,causes,earlier_residents,by_growth,by_boundaries,later_residents
    1,Town,urban,urban,,2000,0,0,2000
    2,Eastbank,urban,urban,,150,0,0,150
    """)
}

test "by area, a village that is smaller than a cell gets its part" {
  expect run_on(cut_years.with_mill_yard(), "classify year") == prints("""
    id,name,label,reason,residents,connected,farm_percent
    1,Market Town,urban,connected,1140,1140,5
    2,Eastbank,fringe,partly_connected,135,60,20
    3,Mill Yard,rural,not_connected,5,0,20
    4,Reed Marsh,rural,no_residents,0,0,60
    """)
}

test "by area, an overlap of more than a tenth of a cell is refused" {
  expect run_on(cut_years.with_wide_overlap(), "totals year")
    == complains(1, "year: villages 1 and 2 both cover the cell at (700, 0)")
}

test "by area, a chain goes by the largest shares, and ends in the village" {
  rows: List<Text> = ["0,0,1000,90,", "100,0,200,80,", "200,0,100,60,", "300,0,50,10,"]
  year = cut_years.year(:area, rows, [
    drawn(1, "Market Town", 5, across(0, 130)),
    drawn(2, "Eastbank", 20, across(130, 270)),
    drawn(3, "Willow Ford", 25, across(270, 400)),
  ])
  expect run_on(year, "explain year 3") == prints("""
    Willow Ford (3) is fringe: enough residents are connected to be fringe, but not urban.

                has         urban   urban by itself  fringe
    residents   80                  >= 5000
    connected   30 (37.5%)  >= 60%                   >= 20%
    farm share  25%         <= 30%  <= 10%

    Center: 1000 residents around (0, 0), in Market Town (1)
    Chain: Market Town (1) > Eastbank (2) > Willow Ford (3)
      (0, 0)    Market Town (1)  in the center
      (100, 0)  Eastbank (2)
      (200, 0)  Willow Ford (3)
    """)
}

test "by area, compare tells growth from shares that moved and land that was gained" {
  before: List<Text> = [
    "0,0,1000,90,", "100,0,200,80,", "200,0,50,10,", "300,0,30,10,", "0,100,20,10,",
  ]
  town = polygon([(0, 0), (170, 0), (170, 100), (100, 100), (100, 140), (0, 140)])
  earlier = cut_years.year(:area, before, [
    drawn(1, "Market Town", 5, town),
    drawn(2, "Eastbank", 20, across(170, 330)),
  ])

  after: List<Text> = [
    "0,0,1000,90,", "100,0,280,80,", "200,0,50,10,", "300,0,80,10,", "0,100,26,10,",
    "100,100,150,10,",
  ]
  later = cut_years.year(:area, after, [
    drawn(1, "Market Town", 5, rectangle(0, 0, 130, 150)),
    drawn(2, "Eastbank", 20, across(130, 380)),
  ])

  expect run_on_both(earlier, later, "compare earlier later") == prints("""
    id,name,earlier_label,later_label,causes,earlier_residents,by_growth,by_boundaries,later_residents
    1,Market Town,urban,urban,,1160,62,38,1260
    2,Eastbank,fringe,urban,boundaries: fringe > urban,140,24,162,326
    """)
}

test "compare refuses years whose cut_cells differ" {
  earlier = cut_years.with_diagonal(none)
  var later = cut_years.with_diagonal(:area)
  expect run_on_both(earlier, later, "compare earlier later")
    == complains(1, `cut_cells is "midpoint" in the earlier year, but "area" in the later one`)

  later = cut_years.with_diagonal(:midpoint)
  expect run_on_both(earlier, later, "compare earlier later").exit_code == 0
}

test "cuts lists each share, unless one village has the whole cell alone" {
  expect run_on(cut_years.with_mill_yard(), "cuts year") == prints("""
    x,y,population,id,name,area_percent,residents
    0,0,1000,1,Market Town,100,1000
    0,0,1000,4,Reed Marsh,0.04,0
    100,0,200,1,Market Town,70,140
    100,0,200,2,Eastbank,30,60
    200,0,50,2,Eastbank,90,45
    200,0,50,3,Mill Yard,10,5
    300,0,30,2,Eastbank,30,30
    """)
}

test "by midpoint, cuts shows the shares, and all the residents in one village" {
  expect run_on(cut_years.with_diagonal(none), "cuts year") == prints("""
    x,y,population,id,name,area_percent,residents
    100,0,200,1,Market Town,49.5,0
    100,0,200,2,Eastbank,50.5,200
    """)
}

test "cuts goes by rows and then by ids as text, and leaves out empty cells" {
  elm = polygon([
    (45, 0),
    (100, 0),
    (100, 100),
    (96, 100),
    (96, 200),
    (48, 200),
    (48, 100),
    (45, 100),
  ])
  ash = polygon([(0, 0), (55, 0), (55, 100), (46, 100), (46, 200), (0, 200)])
  oak = rectangle(96, 100, 150, 200)
  year = cut_years.year(
    :area,
    ["0,100,10,10,", "100,100,0,0,", "0,0,7,10,"],
    [drawn(9, "Elm", 40, elm), drawn(10, "Ash", 40, ash), drawn(11, "Oak", 40, oak)],
  )
  expect run_on(year, "cuts year") == prints("""
    x,y,population,id,name,area_percent,residents
    0,0,7,10,Ash,55,4
    0,0,7,9,Elm,55,3
    0,100,10,10,Ash,46,5
    0,100,10,11,Oak,4,0
    0,100,10,9,Elm,48,5
    """)
}

test "cuts shows a village that gets a cell by its midpoint, with no share" {
  lane = in_millimeters([(49_900, 0), (50_100, 0), (50_100, 100_000), (49_900, 100_000)])
  year = cut_years.year(
    :midpoint,
    ["0,0,7,10,"],
    [drawn(1, "Lane", 40, lane), drawn(2, "Elm", 40, with_hole(across(0, 100), lane))],
  )
  expect run_on(year, "cuts year") == prints("""
    x,y,population,id,name,area_percent,residents
    0,0,7,1,Lane,0,7
    0,0,7,2,Elm,100,0
    """)
}

test "cuts refuses just what classify refuses" {
  var year = cut_years.with_wide_overlap()
  expect run_on(year, "cuts year")
    == complains(1, "year: villages 1 and 2 both cover the cell at (700, 0)")

  year.cut_cells = :midpoint
  expect run_on(year, "cuts year") == prints("""
    x,y,population,id,name,area_percent,residents
    700,0,1000,1,Market Town,31,0
    700,0,1000,2,Eastbank,80,1000
    """)

  expect run_on(Draft { ..cut_years.with_mill_yard(), cut_cells: :midpoint }, "cuts year")
    == complains(1, "year: the cell at (300, 0) has residents, but is outside every village")
}

test "a sliver of a town's cell doesn't make an empty village urban" {
  year = cut_years.year(
    :area,
    ["0,0,1000,90,", "100,0,0,0,"],
    [drawn(1, "Market Town", 5, across(0, 98)), drawn(2, "Reed Marsh", 20, across(98, 200))],
  )
  expect run_on(year.with_least_share("5"), "classify year") == prints("""
    id,name,label,reason,residents,connected,farm_percent
    1,Market Town,urban,connected,1000,1000,5
    2,Reed Marsh,rural,no_residents,0,0,20
    """)
  expect run_on(each(year, year.with_least_share("0")), "classify year") == prints("""
    id,name,label,reason,residents,connected,farm_percent
    1,Market Town,urban,connected,980,980,5
    2,Reed Marsh,urban,connected,20,20,20
    """)
}

test "cuts lists a sliver with no residents" {
  var elm = drawn(2, "Elm", 20, across(60, 96))
  elm.boundary.push(across(195, 200))
  year = cut_years.year(
    :area,
    ["0,0,101,90,", "100,0,200,90,"],
    [drawn(1, "Ash", 5, across(0, 60)), elm, drawn(3, "Oak", 20, across(96, 195))],
  )
  expect run_on(year.with_least_share("5"), "cuts year") == prints("""
    x,y,population,id,name,area_percent,residents
    0,0,101,1,Ash,60,63
    0,0,101,2,Elm,36,38
    0,0,101,3,Oak,4,0
    100,0,200,2,Elm,5,10
    100,0,200,3,Oak,95,190
    """)
}

test "one square can make a share a sliver" {
  year = cut_years.year(
    :area,
    ["0,0,400,90,"],
    [
      drawn(1, "Ash", 5, rectangle(0, 0, 100, 90)),
      drawn(2, "Elm", 20, rectangle(0, 90, 50, 95)),
      drawn(3, "Oak", 20, rectangle(0, 97, 83, 100)),
    ],
  )
  expect run_on(year.with_least_share("2.5"), "cuts year") == prints("""
    x,y,population,id,name,area_percent,residents
    0,0,400,1,Ash,90,389
    0,0,400,2,Elm,2.5,11
    0,0,400,3,Oak,2.49,0
    """)
}

test "a sliver gives no chain" {
  expect run_on(with_stray_boundary(:area).with_least_share("5"), "explain year 2") == prints("""
    Eastbank (2) is rural: no residents are connected, and it isn't urban by itself.

                has     urban   urban by itself  fringe
    residents   40              >= 5000
    connected   0 (0%)  >= 60%                   >= 20%
    farm share  20%     <= 30%  <= 10%

    No chain leads from a qualifying center to any of its residents.
    """)
}

test "compare gives a sliver nobody at any step" {
  earlier = with_stray_boundary(:area).with_least_share("5")
  later = with_stray_boundary(:area, 96, 1100).with_least_share("5")
  expect run_on_both(earlier, later, "compare earlier later") == prints("""
    id,name,earlier_label,later_label,causes,earlier_residents,by_growth,by_boundaries,later_residents
    1,Market Town,urban,urban,,1000,100,0,1100
    2,Eastbank,rural,rural,,40,0,0,40
    """)
}

test "compare refuses years whose least_share_percent differ" {
  var earlier = with_stray_boundary(:area)
  var later = with_stray_boundary(:area, 96, 1100).with_least_share("0.0")
  expect run_on_both(earlier, later, "compare earlier later").exit_code == 0

  later = later.with_least_share("5")
  refusal = "least_share_percent is 0 in the earlier year, but 5 in the later one"
  expect run_on_both(earlier, later, "compare earlier later") == complains(1, refusal)

  earlier = with_stray_boundary(none)
  expect run_on_both(earlier, later, "compare earlier later") == complains(
    1,
    `cut_cells is "midpoint" in the earlier year, but "area" in the later one, and ` + refusal,
  )
}

test "least_share_percent is refused in a year that goes by midpoint" {
  expect run_on(with_stray_boundary(:midpoint).with_least_share("5"), "totals year")
    == complains(1, `year/settings.json: least_share_percent must be 0 unless cut_cells is "area"`)
}

test "slivers count toward an overlap" {
  year = cut_years.year(
    :area,
    ["0,0,0,0,", "100,0,100,90,"],
    [
      drawn(1, "Ash", 5, across(0, 200)),
      drawn(2, "Elm", 20, across(194, 300)),
      drawn(3, "Oak", 20, rectangle(100, 94, 190, 200)),
    ],
  )
  expect run_on(year.with_least_share("10"), "totals year")
    == complains(1, "year: villages 1 and 3 both cover the cell at (100, 0)")
}

fn unlisted_gap_refusal(corner: Str, kind: Str) -> CommandResult {
  complains(
    1,
    "the later grid leaves out the cell at {corner}, which the earlier grid marks as \"{kind}\". "
      + "List it, with a blank gap if the gap is gone",
  )
}

test "compare refuses a later grid that leaves out a river" {
  earlier = market_town(banks + river)
  later = market_town(banks)
  expect run_on_both(earlier, later, "compare earlier later{each("", " --totals")}")
    == unlisted_gap_refusal("(200, 0)", "river")
}

test "a gap that is gone is listed as blank, and one that is given up may be left out" {
  earlier = market_town(banks + river + ["400,0,0,0,river"], 500)
  later = market_town(banks + ["200,0,0,0,"])
  expect run_on_both(earlier, later, "compare earlier later") == prints("""
    id,name,earlier_label,later_label,causes,earlier_residents,by_growth,by_boundaries,later_residents
    1,Market Town,urban,urban,,2000,0,0,2000
    2,Eastbank,urban,rural,growth: urban > rural,150,0,0,150
    """)
}

fn fractions_warning(file: Str, values: Str) -> Text {
  "villages: warning: {file}: the {values} values look like fractions, since none is above 1. "
    + "Write 90 for 90%\n"
}

test "built-up shares that look like fractions get a warning" {
  year = market_town(["0,0,1000,1,", "100,0,1000,0.9,", "200,0,0,0,river", "300,0,150,0.6,"])
  table = prints("""
    id,name,label,reason,residents,connected,farm_percent
    1,Market Town,rural,not_connected,2000,0,5
    2,Eastbank,rural,not_connected,150,0,20
    """)
  expect run_on(year, "classify year")
    == CommandResult { ..table, stderr: fractions_warning("year/grid.csv", "built_up_percent") }
}

test "farm shares that look like fractions get a warning" {
  year = market_town(banks + river).with_farm_shares([0.05, 0.42])
  table = prints("""
    id,name,label,reason,residents,connected,farm_percent
    1,Market Town,urban,connected,2000,2000,0.05
    2,Eastbank,urban,connected,150,150,0.42
    """)
  stderr = fractions_warning("year/farm_shares.csv", "farm_percent")
  expect run_on(year, "classify year") == CommandResult { ..table, stderr }
}

// About half of these groups have no value above 1, and most of the rest have just one.
fn random_percents(edit rng: Rng, count: Size) -> List<Percent> {
  choices: List<Percent> = [0, 0.000001, 0.9, 1, 1.000001, 90]
  small = rng.between(1, 4)
  List.filled_by(count, _ => {
    choices[if rng.below(2 * count) == 0 { rng.between(4, 5) } else { rng.below(small) }]
  })
}

// Draws a year that may well have slips, and returns it with the warnings that it should get.
fn doubtful_year(folder: Str, edit rng: Rng) -> (Draft, Text) {
  built_up = random_percents(edit rng, 4)
  farms = random_percents(edit rng, 2)
  limits = random_percents(edit rng, 5)
  kinds: List<Text> = ["Road", "canal", "river"]
  widths = Map.of(kinds, kind => (kind, [0, 1, 99, 100, 101][rng.below(5)]))
  gaps = List.filled_by(4, _ => kinds.get(rng.below(5)) else "")
  var permitted = widths.map((kind, width) => (kind, u32(width)))
  rng.shuffle(edit permitted)
  rows = List.filled_by(4, at => "{at * 100},0,{rng.below(2) * 1000},{built_up[at]},{gaps[at]}")
  var year = market_town(rows).with_farm_shares(farms)
  year.thresholds = Thresholds {
    ..year.thresholds,
    gap_meters: Map.of_pairs(permitted),
    urban_percent: max(limits[0], limits[1]),
    fringe_percent: min(limits[0], limits[1]),
    built_up_percent: limits[2],
    urban_farm_percent: limits[3],
    standalone_farm_percent: limits[4],
  }

  var expected = ""
  for (file, name, values) in [
    ("grid.csv", "built_up_percent", built_up),
    ("farm_shares.csv", "farm_percent", farms),
    ("settings.json", "percentage thresholds'", limits),
  ] {
    if values.any(value => value > 0) and values.all(value => value <= 1) {
      expected.add(fractions_warning("{folder}/{file}", name))
    }
  }

  for kind, width in widths {
    if gaps.has(kind) and width is 1 | 99 { expected.add(width_warning(folder, kind, width, 100)) }
  }

  (year, expected)
}

test "every command warns of just its years' slips, and prints the same table" (seed: u64) {
  var rng = random.new(seed)
  (earlier_draft, first) = doubtful_year("earlier", edit rng)
  (later_draft, second) = doubtful_year("later", edit rng)
  earlier = census.classify(input.parse(earlier_draft.texts()))
  later = census.classify(input.parse(later_draft.texts()))
  histories = changes.compare(earlier, later)
  for (command, stdout, stderr) in [
    ("classify earlier", tables.village_labels(earlier), first),
    ("totals later", tables.class_totals(later), second),
    ("explain earlier 2", explanation.explain(earlier, 1), first),
    ("cuts later", tables.cut_cells(later), second),
    ("compare earlier later", tables.village_changes(histories), first + second),
    ("compare earlier later --totals", tables.class_changes(histories), first + second),
  ] {
    expect run_on_both(earlier_draft, later_draft, command) == CommandResult { stdout, stderr }
  }
}

test "a command that is refused prints no warning" {
  earlier = market_town(banks + river).with_farm_shares([0.05, 0.42])
  later = market_town(banks).with_farm_shares([0.05, 0.42])
  expect run_on_both(earlier, later, "explain earlier 3") == complains(1, "there's no village 3")
  expect run_on_both(earlier, later, "compare earlier later")
    == unlisted_gap_refusal("(200, 0)", "river")
}

fn off_grid_refusal(year: Str, village: Str) -> CommandResult {
  complains(
    1,
    "{year}/boundaries.geojson: village {village} lies on no listed cell. "
      + "Check its boundary, or list one of its cells if it's really empty",
  )
}

const in_degrees =
  in_millimeters([(116_100, 30_100), (116_103, 30_100), (116_103, 30_103), (116_100, 30_103)])

test "a village whose shape is broken is refused" {
  expect run_on(with_millbrook(millbrook_hole), "classify year").stdout
    .ends_with("2,Millbrook,urban,connected,360,360,20\n")

  bent_line = polygon([(100, 100), (400, 150), (350, 400), (400, 150)])
  listed_twice = with_hole(millbrook_hole, millbrook_hole)
  for shape in [in_degrees, listed_twice, bent_line] {
    expect run_on(with_millbrook(shape), "classify year")
      == off_grid_refusal("year", "2 (Millbrook)")
  }
}

test "an empty village is accepted once one of its cells is listed" {
  expect run_on(with_reed_marsh(banks + river), "classify year")
    == off_grid_refusal("year", "3 (Reed Marsh)")
  expect run_on(with_reed_marsh(banks + river + ["0,100,0,0,"]), "classify year") == prints("""
    id,name,label,reason,residents,connected,farm_percent
    1,Market Town,urban,connected,2000,2000,5
    2,Eastbank,urban,connected,150,150,20
    3,Reed Marsh,rural,no_residents,0,0,60
    """)
}

test "a sliver is enough to lie on a cell, and so is a midpoint with no share" {
  on_one_square = rectangle(102, 102, 103, 103)
  on_the_midpoint = rectangle(249, 249, 251, 251)
  for shape in [on_one_square, on_the_midpoint] {
    expect run_on(with_millbrook(shape).with_least_share("5"), "classify year").stdout
      .ends_with("2,Millbrook,rural,no_residents,0,0,20\n")
  }
}

test "every command refuses a village that lies on no cell, and prints no warning" {
  good = with_millbrook(millbrook_hole).with_farm_shares([0.05, 0.42]).texts()
  bad = with_millbrook(in_degrees).with_farm_shares([0.05, 0.42]).texts()
  for command in [
    "classify bad",
    "totals bad",
    "explain bad 1",
    "cuts bad",
    "compare good bad",
    "compare bad good --totals",
  ] {
    expect run_in([("good", good), ("bad", bad)], command)
      == off_grid_refusal("bad", "2 (Millbrook)")
  }
}

test "every older refusal goes before that of a village that lies on no cell" {
  year = with_millbrook(in_degrees)
  expect run_on(year, "explain year 3") == complains(1, "there's no village 3")
  expect run_on(year, "compare year later")
    == complains(2, "later/settings.json: no such file or folder")
  expect run_on_both(year, year.with_least_share("5"), "compare earlier later")
    == complains(1, "least_share_percent is 0 in the earlier year, but 5 in the later one")

  for command in ["classify later", "compare earlier later"] {
    expect run_on_both(year, Draft { ..year, cut_cells: :midpoint }, command)
      == complains(1, "later: the cell at (0, 0) has residents, but is outside every village")
  }
}

test "a village may lie on no cell in a comparison's inner steps" {
  earlier = with_reed_marsh(banks + river + ["0,100,0,0,"])
  later = market_town(banks + river)
  expect run_on_both(earlier, later, "compare earlier later").stdout
    .contains("boundaries: rural > none")
}

test "a cell's largest share is never a sliver, and nor is one that ties with it" {
  var town = drawn(1, "Market Town", 5, across(0, 120))
  town.boundary.push(rectangle(0, 100, 10, 200))
  var marsh = drawn(2, "Reed Marsh", 20, across(198, 400))
  marsh.boundary.push(rectangle(20, 100, 23, 200))
  year = cut_years.year(
    :area,
    ["0,0,1500,90,", "100,0,200,60,", "0,100,101,60,"],
    [town, marsh, drawn(3, "Eastbank", 20, rectangle(10, 100, 20, 200))],
  ).with_least_share("25")
  expect run_on(year, "cuts year") == prints("""
    x,y,population,id,name,area_percent,residents
    100,0,200,1,Market Town,20,200
    100,0,200,2,Reed Marsh,2,0
    0,100,101,1,Market Town,10,51
    0,100,101,2,Reed Marsh,3,0
    0,100,101,3,Eastbank,10,50
    """)
  expect run_on(year, "classify year").stdout.contains("2,Reed Marsh,rural,no_residents,0,0,20")
}

fn width_warning(year: Str, kind: Str, width: Int, cell_size: Int) -> Text {
  "villages: warning: {year}/settings.json: gap_meters permits {width} m of \"{kind}\", but "
    + "cell_size is {cell_size}. Gaps are measured in whole cells, so that bridges nothing\n"
}

test "a permitted width that is below cell_size gets a warning" {
  year = Draft {
    ..riverside.year(),
    cell_size: 500,
    rows: ["0,0,9000,90,", "500,0,0,0,river", "1000,0,400,60,"],
    villages: [
      drawn(1, "Market Town", 5, rectangle(0, 0, 500, 500)),
      drawn(2, "Eastbank", 20, rectangle(500, 0, 1500, 500)),
    ],
  }

  table = prints("""
    id,name,label,reason,residents,connected,farm_percent
    1,Market Town,urban,connected,9000,9000,5
    2,Eastbank,rural,not_connected,400,0,20
    """)
  expect run_on(year, "classify year")
    == CommandResult { ..table, stderr: width_warning("year", "river", 200, 500) }
}

test "a warning is one line, even if its kind of gap has a line break" {
  expect run_on(riverside.year("0,0,\"wide\nriver\"", [("wide\nriver", 50)]), "totals year").stderr
    == width_warning("year", "wide\u{FFFD}river", 50, 100)
}

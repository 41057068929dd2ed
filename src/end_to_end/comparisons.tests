// The causes that `compare` reports, and the years that it refuses.
import server/scenarios
import ../cut_years { with_diagonal, with_stray_boundary }
import ../drafts { Draft, drawn }
import ../riverside { banks, market_town, river, with_reed_marsh }
import ../sample
import ../shapes { across, polygon, rectangle }
import ./commands { complains, prints, run_in, run_on_both, unlisted_gap_refusal }

with scenarios

test "by area, compare tells growth from shares that moved and land that was gained" {
  before: List<Text> = [
    "0,0,1000,90,", "100,0,200,80,", "200,0,50,10,", "300,0,30,10,", "0,100,20,10,",
  ]
  town = polygon([(0, 0), (170, 0), (170, 100), (100, 100), (100, 140), (0, 140)])
  earlier = cut_years.year(:area, before, [
    drawn(1, "Market Town", 5, town),
    drawn(2, "Eastbank", 20, across(170, 330)),
  ])

  after: List<Text> = [
    "0,0,1000,90,", "100,0,280,80,", "200,0,50,10,", "300,0,80,10,", "0,100,26,10,",
    "100,100,150,10,",
  ]
  later = cut_years.year(:area, after, [
    drawn(1, "Market Town", 5, rectangle(0, 0, 130, 150)),
    drawn(2, "Eastbank", 20, across(130, 380)),
  ])

  expect run_on_both(earlier, later, "compare earlier later") == prints("""
    id,name,earlier_label,later_label,causes,earlier_residents,by_growth,by_boundaries,later_residents
    1,Market Town,urban,urban,,1160,62,38,1260
    2,Eastbank,fringe,urban,boundaries: fringe > urban,140,24,162,326
    """)
}

test "by area, a cell whose halves change hands keeps its share, so its new residents are growth" {
  town = drawn(1, "Market Town", 5, across(0, 100))
  earlier = Draft {
    cut_cells: :area,
    rows: ["0,0,1500,90,", "100,0,0,60,"],
    villages: [town, drawn(2, "Eastbank", 20, rectangle(100, 0, 200, 50))],
  }

  later = Draft {
    cut_cells: :area,
    rows: ["0,0,1500,90,", "100,0,100,60,"],
    villages: [town, drawn(2, "Eastbank", 20, rectangle(100, 50, 200, 100))],
  }

  expect run_on_both(earlier, later, "compare earlier later") == prints("""
    id,name,earlier_label,later_label,causes,earlier_residents,by_growth,by_boundaries,later_residents
    1,Market Town,urban,urban,,1500,0,0,1500
    2,Eastbank,rural,urban,growth: rural > urban,0,100,0,100
    """)
}

test "a gap that is gone is listed as blank, and one that is given up may be left out" {
  earlier = market_town(banks + river + ["400,0,0,0,river"], 500)
  later = market_town(banks + ["200,0,0,0,"])
  expect run_on_both(earlier, later, "compare earlier later") == prints("""
    id,name,earlier_label,later_label,causes,earlier_residents,by_growth,by_boundaries,later_residents
    1,Market Town,urban,urban,,2000,0,0,2000
    2,Eastbank,urban,rural,growth: urban > rural,150,0,0,150
    """)
}

test "a village may lie on no cell in a comparison's inner steps" {
  earlier = with_reed_marsh(banks + river + ["0,100,0,0,"])
  later = market_town(banks + river)
  expect run_on_both(earlier, later, "compare earlier later").stdout
    .contains("boundaries: rural > none")
}

test "compare refuses years whose cut_cells differ" {
  expect run_on_both(with_diagonal(none), with_diagonal(:area), "compare earlier later")
    == complains(1, `cut_cells is "midpoint" in the earlier year, but "area" in the later one`)
}

test "compare takes a setting that is left out for its default" {
  (earlier, later) = each(
    (with_diagonal(none), with_diagonal(:midpoint)),
    (with_stray_boundary(:area), with_stray_boundary(:area, 96, 1100).with_least_share("0.0")),
  )
  expect run_on_both(earlier, later, "compare earlier later").exit_code == 0
}

test "compare refuses years whose least_share_percent differ" {
  later = with_stray_boundary(:area, 96, 1100).with_least_share("5")
  expect run_on_both(with_stray_boundary(:area), later, "compare earlier later")
    == complains(1, "least_share_percent is 0 in the earlier year, but 5 in the later one")
}

test "compare names both settings if both differ" {
  later = with_stray_boundary(:area, 96, 1100).with_least_share("5")
  expect run_on_both(with_stray_boundary(none), later, "compare earlier later") == complains(
    1,
    `cut_cells is "midpoint" in the earlier year, but "area" in the later one, and `
      + "least_share_percent is 0 in the earlier year, but 5 in the later one",
  )
}

test "compare refuses years whose cells differ" {
  var later = sample.later_texts()
  later.settings = later.settings.replace(`"cell_size": 100`, `"cell_size": 50`)
  later.grid.add("500050,3400000,0,0,\n")
  expect run_in([("2025", sample.texts()), ("2026", later)], "compare 2025 2026")
    == complains(1, "the two grids' cells differ in size, or don't line up")
}

test "compare refuses a renamed gap that only the later settings name" {
  earlier = riverside.year()
  later = riverside.year("0,0,canal", [("canal", 200)])
  expect run_on_both(earlier, later, "compare earlier later{each("", " --totals")}") == complains(
    1,
    `the later grid uses the gap "canal", which only the later settings name. `
      + "Add it to gap_meters in the earlier settings, with 0 if it wasn't permitted then",
  )
}

test "compare accepts a renamed gap once the earlier settings name it too" {
  // The later grid has no railway, so the earlier settings needn't name that.
  earlier = riverside.year(gap_meters: [("river", 200), ("canal", 200)])
  later = riverside.year("0,0,canal", [("canal", 200), ("railway", 100)])
  expect run_on_both(earlier, later, "compare earlier later") == prints("""
    id,name,earlier_label,later_label,causes,earlier_residents,by_growth,by_boundaries,later_residents
    1,Town,urban,urban,,2000,0,0,2000
    2,Eastbank,urban,urban,,150,0,0,150
    """)
}

test "compare refuses a later grid that leaves out a river" {
  earlier = market_town(banks + river)
  later = market_town(banks)
  expect run_on_both(earlier, later, "compare earlier later{each("", " --totals")}")
    == unlisted_gap_refusal("(200, 0)", "river")
}

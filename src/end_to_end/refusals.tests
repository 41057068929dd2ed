// The years that every command refuses, and which of several refusals is given.
import server/scenarios
import ../cut_years { millbrook_hole, with_millbrook }
import ../drafts { Draft }
import ../riverside { banks, river, with_reed_marsh }
import ../shapes { in_millimeters, polygon, rectangle, with_hole }
import ./commands { complains, off_grid_refusal, prints, run_in, run_on, run_on_both }

with scenarios

const in_degrees =
  in_millimeters([(116_100, 30_100), (116_103, 30_100), (116_103, 30_103), (116_100, 30_103)])

test "a cell_size that is too small is refused, with the size that fits" {
  cell_size = each(50, 30)
  expect run_on(Draft { ..riverside.year(), cell_size }, "classify year") == complains(
    1,
    "year/settings.json: cell_size is {cell_size}, but the grid's cells all line up at 100. "
      + "If {cell_size} is right, list an empty cell beside another",
  )
}

test "a sparse grid is refused, even if its cell_size is right" {
  year = Draft { ..riverside.year(), rows: ["0,0,2000,90,", "400,0,50,60,"] }
  expect run_on(year, "totals year").stderr.contains("all line up at 400.")
}

test "a sparse grid is accepted once it lists an empty cell beside another" {
  year = Draft { ..riverside.year(), rows: ["0,0,2000,90,", "400,0,50,60,", "100,0,0,0,"] }
  expect run_on(year, "totals year").stdout.ends_with("all,2,2050\n")
}

test "a village that fills a hole in another is accepted" {
  expect run_on(with_millbrook(millbrook_hole), "classify year").stdout
    .ends_with("2,Millbrook,urban,connected,360,360,20\n")
}

test "a village whose shape is broken is refused" {
  bent_line = polygon([(100, 100), (400, 150), (350, 400), (400, 150)])
  listed_twice = with_hole(millbrook_hole, millbrook_hole)
  expect run_on(with_millbrook(each(in_degrees, listed_twice, bent_line)), "classify year")
    == off_grid_refusal("year", "2 (Millbrook)")
}

test "an empty village is refused if none of its cells is listed" {
  expect run_on(with_reed_marsh(banks + river), "classify year")
    == off_grid_refusal("year", "3 (Reed Marsh)")
}

test "an empty village is accepted once one of its cells is listed" {
  expect run_on(with_reed_marsh(banks + river + ["0,100,0,0,"]), "classify year") == prints("""
    id,name,label,reason,residents,connected,farm_percent
    1,Market Town,urban,connected,2000,2000,5
    2,Eastbank,urban,connected,150,150,20
    3,Reed Marsh,rural,no_residents,0,0,60
    """)
}

test "a sliver is enough to lie on a cell, and so is a midpoint with no share" {
  on_one_square = rectangle(102, 102, 103, 103)
  on_the_midpoint = rectangle(249, 249, 251, 251)
  year = with_millbrook(each(on_one_square, on_the_midpoint)).with_least_share("5")
  expect run_on(year, "classify year").stdout.ends_with("2,Millbrook,rural,no_residents,0,0,20\n")
}

test "every command refuses a village that lies on no cell, and prints no warning" {
  good = with_millbrook(millbrook_hole).with_farm_shares([0.05, 0.42]).texts()
  bad = with_millbrook(in_degrees).with_farm_shares([0.05, 0.42]).texts()
  command = each(
    "classify bad",
    "totals bad",
    "explain bad 1",
    "cuts bad",
    "compare good bad",
    "compare bad good --totals",
  )
  expect run_in([("good", good), ("bad", bad)], command) == off_grid_refusal("bad", "2 (Millbrook)")
}

test "an unknown id is refused before a village on no cell" {
  expect run_on(with_millbrook(in_degrees), "explain year 3")
    == complains(1, "there's no village 3")
}

test "the later year's missing file is refused before the earlier year's village on no cell" {
  expect run_on(with_millbrook(in_degrees), "compare year later")
    == complains(2, "later/settings.json: no such file or folder")
}

test "settings that differ are refused before a village on no cell" {
  year = with_millbrook(in_degrees)
  expect run_on_both(year, year.with_least_share("5"), "compare earlier later")
    == complains(1, "least_share_percent is 0 in the earlier year, but 5 in the later one")
}

test "residents in no village are refused before a village on no cell, in either year" {
  earlier = with_millbrook(in_degrees)
  later = Draft { ..earlier, cut_cells: :midpoint }
  expect run_on_both(earlier, later, each("classify later", "compare earlier later"))
    == complains(1, "later: the cell at (0, 0) has residents, but is outside every village")
}

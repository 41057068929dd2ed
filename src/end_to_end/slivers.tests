// The shares that `least_share_percent` leaves with no residents.
import server/scenarios { run_command }
import ../cut_years { with_stray_boundary }
import ../drafts { Draft, drawn }
import ../shapes { across, rectangle }
import ./commands { complains, on_machine, prints, run_on, run_on_both }

with scenarios

// Reed Marsh has no houses, and strays into Market Town's cell by 2%.
fn with_stray_marsh() -> Draft {
  cut_years.year(
    :area,
    ["0,0,1000,90,", "100,0,0,0,"],
    [drawn(1, "Market Town", 5, across(0, 98)), drawn(2, "Reed Marsh", 20, across(98, 200))],
  )
}

test "a sliver of a town's cell doesn't make an empty village urban" {
  expect run_on(with_stray_marsh().with_least_share("5"), "classify year") == prints("""
    id,name,label,reason,residents,connected,farm_percent
    1,Market Town,urban,connected,1000,1000,5
    2,Reed Marsh,rural,no_residents,0,0,20
    """)
}

test "with least_share_percent at 0 or left out, no share is a sliver" {
  year = with_stray_marsh()
  expect run_on(each(year, year.with_least_share("0")), "classify year") == prints("""
    id,name,label,reason,residents,connected,farm_percent
    1,Market Town,urban,connected,980,980,5
    2,Reed Marsh,urban,connected,20,20,20
    """)
}

test "a sliver gives no chain" {
  expect run_on(with_stray_boundary(:area).with_least_share("5"), "explain year 2") == prints("""
    Eastbank (2) is rural: no residents are connected, and it isn't urban by itself.

                has     urban   urban by itself  fringe
    residents   40              >= 5000
    connected   0 (0%)  >= 60%                   >= 20%
    farm share  20%     <= 30%  <= 10%

    No chain leads from a qualifying center to any of its residents.
    """)
}

test "cuts lists a sliver with no residents" {
  var elm = drawn(2, "Elm", 20, across(60, 96))
  elm.boundary.push(across(195, 200))
  year = cut_years.year(
    :area,
    ["0,0,101,90,", "100,0,200,90,"],
    [drawn(1, "Ash", 5, across(0, 60)), elm, drawn(3, "Oak", 20, across(96, 195))],
  )
  expect run_on(year.with_least_share("5"), "cuts year") == prints("""
    x,y,population,id,name,area_percent,residents
    0,0,101,1,Ash,60,63
    0,0,101,2,Elm,36,38
    0,0,101,3,Oak,4,0
    100,0,200,2,Elm,5,10
    100,0,200,3,Oak,95,190
    """)
}

test "one square can make a share a sliver" {
  year = cut_years.year(
    :area,
    ["0,0,400,90,"],
    [
      drawn(1, "Ash", 5, rectangle(0, 0, 100, 90)),
      drawn(2, "Elm", 20, rectangle(0, 90, 50, 95)),
      drawn(3, "Oak", 20, rectangle(0, 97, 83, 100)),
    ],
  )
  expect run_on(year.with_least_share("2.5"), "cuts year") == prints("""
    x,y,population,id,name,area_percent,residents
    0,0,400,1,Ash,90,389
    0,0,400,2,Elm,2.5,11
    0,0,400,3,Oak,2.49,0
    """)
}

test "a cell's largest share is never a sliver, and nor is one that ties with it" {
  var town = drawn(1, "Market Town", 5, across(0, 120))
  town.boundary.push(rectangle(0, 100, 10, 200))
  var marsh = drawn(2, "Reed Marsh", 20, across(198, 400))
  marsh.boundary.push(rectangle(20, 100, 23, 200))
  year = cut_years.year(
    :area,
    ["0,0,1500,90,", "100,0,200,60,", "0,100,101,60,"],
    [town, marsh, drawn(3, "Eastbank", 20, rectangle(10, 100, 20, 200))],
  ).with_least_share("25")
  on_machine([("year", year.texts())], () => {
    expect run_command("cuts year") == prints("""
      x,y,population,id,name,area_percent,residents
      100,0,200,1,Market Town,20,200
      100,0,200,2,Reed Marsh,2,0
      0,100,101,1,Market Town,10,51
      0,100,101,2,Reed Marsh,3,0
      0,100,101,3,Eastbank,10,50
      """)
    expect run_command("classify year").stdout.contains("2,Reed Marsh,rural,no_residents,0,0,20")
  })
}

test "slivers count toward an overlap" {
  year = cut_years.year(
    :area,
    ["0,0,0,0,", "100,0,100,90,"],
    [
      drawn(1, "Ash", 5, across(0, 200)),
      drawn(2, "Elm", 20, across(194, 300)),
      drawn(3, "Oak", 20, rectangle(100, 94, 190, 200)),
    ],
  )
  expect run_on(year.with_least_share("10"), "totals year")
    == complains(1, "year: villages 1 and 3 both cover the cell at (100, 0)")
}

test "compare gives a sliver nobody at any step" {
  earlier = with_stray_boundary(:area).with_least_share("5")
  later = with_stray_boundary(:area, 96, 1100).with_least_share("5")
  expect run_on_both(earlier, later, "compare earlier later") == prints("""
    id,name,earlier_label,later_label,causes,earlier_residents,by_growth,by_boundaries,later_residents
    1,Market Town,urban,urban,,1000,100,0,1100
    2,Eastbank,rural,rural,,40,0,0,40
    """)
}

test "least_share_percent is refused in a year that goes by midpoint" {
  expect run_on(with_stray_boundary(:midpoint).with_least_share("5"), "totals year")
    == complains(1, `year/settings.json: least_share_percent must be 0 unless cut_cells is "area"`)
}

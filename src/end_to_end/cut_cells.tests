// Cells that boundaries cut, and the table of them that `cuts` prints.
import server/scenarios
import ../cut_years
import ../drafts { Draft, drawn }
import ../shapes { across, in_millimeters, polygon, rectangle, with_hole }
import ./commands { complains, prints, run_on }

with scenarios

test "by area, a village that is smaller than a cell gets its part" {
  expect run_on(cut_years.with_mill_yard(), "classify year") == prints("""
    id,name,label,reason,residents,connected,farm_percent
    1,Market Town,urban,connected,1140,1140,5
    2,Eastbank,fringe,partly_connected,135,60,20
    3,Mill Yard,rural,not_connected,5,0,20
    4,Reed Marsh,rural,no_residents,0,0,60
    """)
}

test "by area, a chain goes by the largest shares, and ends in the village" {
  rows: List<Text> = ["0,0,1000,90,", "100,0,200,80,", "200,0,100,60,", "300,0,50,10,"]
  year = cut_years.year(:area, rows, [
    drawn(1, "Market Town", 5, across(0, 130)),
    drawn(2, "Eastbank", 20, across(130, 270)),
    drawn(3, "Willow Ford", 25, across(270, 400)),
  ])
  expect run_on(year, "explain year 3") == prints("""
    Willow Ford (3) is fringe: enough residents are connected to be fringe, but not urban.

                has         urban   urban by itself  fringe
    residents   80                  >= 5000
    connected   30 (37.5%)  >= 60%                   >= 20%
    farm share  25%         <= 30%  <= 10%

    Center: 1000 residents around (0, 0), in Market Town (1)
    Chain: Market Town (1) > Eastbank (2) > Willow Ford (3)
      (0, 0)    Market Town (1)  in the center
      (100, 0)  Eastbank (2)
      (200, 0)  Willow Ford (3)
    """)
}

test "by area, an overlap of more than a tenth of a cell is refused" {
  expect run_on(cut_years.with_wide_overlap(), "totals year")
    == complains(1, "year: villages 1 and 2 both cover the cell at (700, 0)")
}

test "cuts lists each share, unless one village has the whole cell alone" {
  expect run_on(cut_years.with_mill_yard(), "cuts year") == prints("""
    x,y,population,id,name,area_percent,residents
    0,0,1000,1,Market Town,100,1000
    0,0,1000,4,Reed Marsh,0.04,0
    100,0,200,1,Market Town,70,140
    100,0,200,2,Eastbank,30,60
    200,0,50,2,Eastbank,90,45
    200,0,50,3,Mill Yard,10,5
    300,0,30,2,Eastbank,30,30
    """)
}

test "by midpoint, cuts shows the shares, and all the residents in one village" {
  expect run_on(cut_years.with_diagonal(none), "cuts year") == prints("""
    x,y,population,id,name,area_percent,residents
    100,0,200,1,Market Town,49.5,0
    100,0,200,2,Eastbank,50.5,200
    """)
}

test "cuts goes by rows and then by ids as text, and leaves out empty cells" {
  elm = polygon([
    (45, 0),
    (100, 0),
    (100, 100),
    (96, 100),
    (96, 200),
    (48, 200),
    (48, 100),
    (45, 100),
  ])
  ash = polygon([(0, 0), (55, 0), (55, 100), (46, 100), (46, 200), (0, 200)])
  oak = rectangle(96, 100, 150, 200)
  year = cut_years.year(
    :area,
    ["0,100,10,10,", "100,100,0,0,", "0,0,7,10,"],
    [drawn(9, "Elm", 40, elm), drawn(10, "Ash", 40, ash), drawn(11, "Oak", 40, oak)],
  )
  expect run_on(year, "cuts year") == prints("""
    x,y,population,id,name,area_percent,residents
    0,0,7,10,Ash,55,4
    0,0,7,9,Elm,55,3
    0,100,10,10,Ash,46,5
    0,100,10,11,Oak,4,0
    0,100,10,9,Elm,48,5
    """)
}

test "cuts shows a village that gets a cell by its midpoint, with no share" {
  lane = in_millimeters([(49_900, 0), (50_100, 0), (50_100, 100_000), (49_900, 100_000)])
  year = cut_years.year(
    :midpoint,
    ["0,0,7,10,"],
    [drawn(1, "Lane", 40, lane), drawn(2, "Elm", 40, with_hole(across(0, 100), lane))],
  )
  expect run_on(year, "cuts year") == prints("""
    x,y,population,id,name,area_percent,residents
    0,0,7,1,Lane,0,7
    0,0,7,2,Elm,100,0
    """)
}

test "by area, cuts refuses a wide overlap too" {
  expect run_on(cut_years.with_wide_overlap(), "cuts year")
    == complains(1, "year: villages 1 and 2 both cover the cell at (700, 0)")
}

test "by midpoint, cuts lists a wide overlap that holds no cell's midpoint" {
  var year = cut_years.with_wide_overlap()
  year.cut_cells = :midpoint
  expect run_on(year, "cuts year") == prints("""
    x,y,population,id,name,area_percent,residents
    700,0,1000,1,Market Town,31,0
    700,0,1000,2,Eastbank,80,1000
    """)
}

test "cuts refuses residents who are in no village" {
  expect run_on(Draft { ..cut_years.with_mill_yard(), cut_cells: :midpoint }, "cuts year")
    == complains(1, "year: the cell at (300, 0) has residents, but is outside every village")
}

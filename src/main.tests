// Each command on the sample, and the exit codes. end_to_end/ has the other tests that run main.
import server/scenarios { CommandResult, start_command }
import ./end_to_end/commands { complains, on_machine, prints, run_in }
import ./sample

with scenarios

fn run_on_sample(command: Str) -> CommandResult {
  run_in([("2025", sample.texts()), ("2026", sample.later_texts())], command)
}

test "classify lists each village" {
  expect run_on_sample("classify 2025") == prints("""
    id,name,label,reason,residents,connected,farm_percent
    101,Market Town,urban,connected,1860,1840,4
    102,Eastbank,urban,connected,200,180,18.5
    103,Willow Ford,fringe,partly_connected,200,60,25
    104,Millbrook,fringe,connected_but_farming,80,60,42
    105,Stone Ridge,rural,not_connected,80,0,71
    106,Kiln Works,urban,standalone,750,0,6
    107,Reed Marsh,rural,not_connected,20,0,45
    """)
}

test "totals adds up each class" {
  expect run_on_sample("totals 2025") == prints("""
    label,villages,residents
    urban,3,2810
    fringe,2,280
    rural,2,100
    all,7,3190
    """)
}

test "explain shows the measures and the chain" {
  expect run_on_sample("explain 2025 103") == prints("""
    Willow Ford (103) is fringe: enough residents are connected to be fringe, but not urban.

                has       urban   urban by itself  fringe
    residents   200               >= 700
    connected   60 (30%)  >= 60%                   >= 20%
    farm share  25%       <= 30%  <= 10%

    Center: 1600 residents around (500000, 3400100), in Market Town (101)
    Chain: Market Town (101) > Eastbank (102) > Willow Ford (103)
      (500100, 3400100)  Market Town (101)  in the center
      (500200, 3400100)  Market Town (101)
      (500500, 3400100)  Eastbank (102)     across 200 m of river
      (500600, 3400100)  Eastbank (102)
      (500800, 3400100)  Willow Ford (103)  across 100 m of railway
    """)
}

test "explain refuses an id that no village has" {
  expect run_on_sample("explain 2025 999") == complains(1, "there's no village 999")
}

// The writer quotes a row that has a minus sign, as part of keeping formulas out of spreadsheets.
test "compare gives the causes for each village" {
  expect run_on_sample("compare 2025 2026") == prints("""
    id,name,earlier_label,later_label,causes,earlier_residents,by_growth,by_boundaries,later_residents
    101,Market Town,urban,urban,,1860,0,0,1860
    102,Eastbank,urban,urban,,200,0,0,200
    "103","Willow Ford","fringe","urban","growth: fringe > urban","200","80","-100","180"
    104,Millbrook,fringe,urban,work: fringe > urban,80,0,20,100
    105,Stone Ridge,rural,fringe,boundaries: rural > fringe,80,0,100,180
    106,Kiln Works,urban,urban,,750,0,0,750
    "107","Reed Marsh","rural","none","boundaries: rural > none","20","0","-20","0"
    """)
}

test "compare --totals gives the causes for each class" {
  expect run_on_sample("compare 2025 2026 --totals") == prints("""
    label,earlier_residents,by_growth,by_boundaries,by_work,by_thresholds,later_residents
    "urban","2810","280","-100","100","0","3090"
    "fringe","280","-200","200","-100","0","180"
    "rural","100","0","-100","0","0","0"
    """)
}

test "a name can't run as a formula in a spreadsheet" {
  var year = sample.texts()
  year.boundaries = year.boundaries.replace("Eastbank", "=A1")
  expect run_in([("2025", year)], "classify 2025").stdout.contains(`"102","'=A1","urban"`)
}

test "a missing file exits with 2" {
  expect run_on_sample("classify 1999")
    == complains(2, "1999/settings.json: no such file or folder")
}

test "a year that can't be classified exits with 1" {
  var year = sample.texts()
  year.grid.add("0,0,1,0,\n")
  expect run_in([("2025", year)], "totals 2025")
    == complains(1, "2025: the cell at (0, 0) has residents, but is outside every village")
}

test "a mistake in a file exits with 1, and is named before a resident in no village" {
  var year = sample.texts()
  year.grid.add("0,0,1,0,\n")
  year.farm_shares = "id,farm_percent\n"
  expect run_in([("2025", year)], "totals 2025")
    == complains(1, "2025/farm_shares.csv: village 101 is missing")
}

test "a reader that goes away ends the tool with 141" {
  on_machine([("2025", sample.texts())], () => {
    process = start_command("classify 2025")
    process.close_output()
    expect process.wait_for_exit(1m) == 141
  })
}

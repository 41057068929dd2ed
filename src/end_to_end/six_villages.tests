// One township with a village for most reasons, and a later year with a change for each cause.
import server/scenarios
import ../drafts { Draft, drawn }
import ../shapes { across, rectangle }
import ./commands { complains, prints, run_on, run_on_both, unlisted_gap_refusal }

with scenarios

// Eastbank lies beyond a river and a railway, and Cornerfield touches the center only at a corner.
// Eastbank's and Kiln Works's farm shares are exactly on their thresholds.
fn six_villages() -> Draft {
  var year = Draft {
    rows: [
      "0,0,1000,90,", "100,0,1000,90,", "200,0,0,0,river", "300,0,0,0,railway", "400,0,100,60,",
      "500,0,50,10,", "0,100,80,60,", "0,200,19,60,", "0,300,81,10,", "200,100,100,90,",
      "900,0,700,80,",
    ],
    villages: [
      drawn(1, "Market Town", 5, across(0, 200)),
      drawn(2, "Eastbank", 30, across(200, 600)),
      drawn(3, "Millbrook", 42, rectangle(0, 100, 100, 200)),
      drawn(4, "Stone Ridge", 20, rectangle(0, 200, 100, 400)),
      drawn(5, "Cornerfield", 20, rectangle(200, 100, 300, 200)),
      drawn(6, "Kiln Works", 10, across(900, 1000)),
    ],
  }

  year.thresholds.gap_meters = Map.of_pairs([("river", 200), ("railway", 100)])
  year.thresholds.standalone_population = 700
  year
}

// A new street reaches Cornerfield, Eastbank takes in Kiln Works, fewer people farm in Millbrook,
// and a lower threshold lets Stone Ridge be fringe.
fn a_year_later() -> Draft {
  var year = six_villages()
  year.rows.push("100,100,0,70,")
  year.villages.retain(village => village.name != "Kiln Works")
  year.villages[1].boundary = [across(200, 1000)]
  year.villages[2].farm_percent = 25
  year.thresholds.fringe_percent = 19
  year
}

test "a value on a threshold meets it, and a corner links nothing" {
  expect run_on(six_villages(), "classify year") == prints("""
    id,name,label,reason,residents,connected,farm_percent
    1,Market Town,urban,connected,2000,2000,5
    2,Eastbank,urban,connected,150,100,30
    3,Millbrook,fringe,connected_but_farming,80,80,42
    4,Stone Ridge,rural,barely_connected,100,19,20
    5,Cornerfield,rural,not_connected,100,0,20
    6,Kiln Works,urban,standalone,700,0,10
    """)
}

test "a class has all its villages' residents, connected or not" {
  expect run_on(six_villages(), "totals year") == prints("""
    label,villages,residents
    urban,3,2850
    fringe,1,80
    rural,2,200
    all,6,3130
    """)
}

test "one link can cross two kinds of gap" {
  expect run_on(six_villages(), "explain year 2") == prints("""
    Eastbank (2) is urban: enough residents are connected, and few enough farm.

                has           urban   urban by itself  fringe
    residents   150                   >= 700
    connected   100 (66.66%)  >= 60%                   >= 20%
    farm share  30%           <= 30%  <= 10%

    Center: 2000 residents around (0, 0), in Market Town (1)
    Chain: Market Town (1) > Eastbank (2)
      (100, 0)  Market Town (1)  in the center
      (400, 0)  Eastbank (2)     across 100 m of river and 100 m of railway
    """)
}

test "all four causes are told apart in one year" {
  expect run_on_both(six_villages(), a_year_later(), "compare earlier later") == prints("""
    id,name,earlier_label,later_label,causes,earlier_residents,by_growth,by_boundaries,later_residents
    1,Market Town,urban,urban,,2000,0,0,2000
    2,Eastbank,urban,rural,boundaries: urban > rural,150,0,700,850
    3,Millbrook,fringe,urban,work: fringe > urban,80,0,0,80
    4,Stone Ridge,rural,fringe,thresholds: rural > fringe,100,0,0,100
    5,Cornerfield,rural,urban,growth: rural > urban,100,0,0,100
    "6","Kiln Works","urban","none","boundaries: urban > none","700","0","-700","0"
    """)
}

test "all four causes move residents between the classes" {
  expect run_on_both(six_villages(), a_year_later(), "compare earlier later --totals") == prints("""
    label,earlier_residents,by_growth,by_boundaries,by_work,by_thresholds,later_residents
    "urban","2850","100","-850","80","0","2180"
    "fringe","80","0","0","-80","100","100"
    "rural","200","-100","850","0","-100","850"
    """)
}

test "a gap that is left out is refused before the earlier year's village on no cell" {
  var earlier = six_villages(), later = six_villages()
  earlier.villages.push(drawn(7, "Reed Marsh", 60, across(2000, 2100)))
  later.rows.retain(row => not row.ends_with("railway"))
  expect run_on_both(earlier, later, "compare earlier later")
    == unlisted_gap_refusal("(300, 0)", "railway")
}

test "residents in no village are refused before the village that strayed from them" {
  var year = six_villages()
  year.villages[5].boundary = [across(2000, 2100)]
  expect run_on(year, "classify year")
    == complains(1, "year: the cell at (900, 0) has residents, but is outside every village")
}

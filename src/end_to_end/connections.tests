// Which land connects a village to a center.
import server/scenarios { CommandResult }
import ../drafts { Draft, drawn }
import ../riverside
import ../shapes { rectangle }
import ./commands { prints, run_on }

with scenarios

// What `classify` prints for the riverside township, given Eastbank's columns from the label on.
fn eastbank_is(columns: Str) -> CommandResult {
  prints("""
    id,name,label,reason,residents,connected,farm_percent
    1,Town,urban,connected,2000,2000,5
    2,Eastbank,{columns}
    """)
}

test "a grid in which no cells touch is accepted, if no larger size fits it" {
  var year = Draft { ..riverside.year(), rows: ["0,0,2000,90,", "200,0,100,60,", "400,300,50,60,"] }
  year.villages[1].boundary = [rectangle(200, 0, 500, 400)]
  expect run_on(year, "classify year") == eastbank_is("rural,not_connected,150,0,20")
}

test "a forbidden motorway isn't crossed, however paved" {
  expect run_on(riverside.year("0,80,motorway", [("motorway", 0)]), "classify year")
    == eastbank_is("rural,not_connected,150,0,20")
}

test "one resident opens a way over a forbidden motorway" {
  expect run_on(riverside.year("1,80,motorway", [("motorway", 0)]), "classify year")
    == eastbank_is("urban,connected,151,151,20")
}

test "a paved motorway that is permitted is bridged, and shown in the chain" {
  expect run_on(riverside.year("0,80,motorway", [("motorway", 100)]), "explain year 2")
    == prints("""
      Eastbank (2) is urban: enough residents are connected, and few enough farm.

                  has         urban   urban by itself  fringe
      residents   150                 >= 5000
      connected   150 (100%)  >= 60%                   >= 20%
      farm share  20%         <= 30%  <= 10%

      Center: 2000 residents around (0, 0), in Town (1)
      Chain: Town (1) > Eastbank (2)
        (100, 0)  Town (1)      in the center
        (300, 0)  Eastbank (2)  across 100 m of motorway
      """)
}

// Northfield is reached through residents with no building, and then a little building with none.
test "at a built_up_percent of 0, bare land connects nobody, listed or not" {
  var year = riverside.year("0,0,")
  year.thresholds.built_up_percent = 0
  year.rows.extend(["0,100,10,0,", "0,200,0,0.5,", "0,300,30,0,"])
  year.villages.push(drawn(3, "Northfield", 20, rectangle(0, 100, 200, 400)))
  if each(true, false) { year.rows.retain(row => row != "200,0,0,0,") }
  expect run_on(year, "classify year") == prints("""
    id,name,label,reason,residents,connected,farm_percent
    1,Town,urban,connected,2000,2000,5
    2,Eastbank,rural,not_connected,150,0,20
    3,Northfield,urban,connected,40,40,20
    """)
}

// Small townships on either side of a river, with boundaries that run along the edges of cells.
import ./drafts { Draft, drawn }
import ./shapes { across, rectangle }

// Five cells in a row. Town is a center on the first two, and Eastbank has the rest. Its residents
// live on the last two, so the middle cell decides its label. `middle` is that cell's population,
// built-up share and gap.
pub fn year(middle: Str = "0,0,river", gap_meters: [(Text, u32)] = [("river", 200)]) -> Draft {
  var draft = Draft {
    rows: ["0,0,1000,90,", "100,0,1000,90,", "200,0,{middle}", "300,0,100,60,", "400,0,50,60,"],
    villages: [drawn(1, "Town", 5, across(0, 200)), drawn(2, "Eastbank", 20, across(200, 500))],
  }

  draft.thresholds.gap_meters = Map.of_pairs(gap_meters)
  draft
}

// Rows for `market_town`.
pub const banks: List<Text> = ["0,0,1000,90,", "100,0,1000,90,", "300,0,150,60,"]
pub const river: List<Text> = ["200,0,0,0,river"]

// Market Town has the first two cells of a row, and Eastbank reaches as far as `east`.
pub fn market_town(rows: [Text], east: Int = 400) -> Draft {
  town = drawn(1, "Market Town", 5, across(0, 200))
  Draft { ..year(), rows, villages: [town, drawn(2, "Eastbank", 20, across(200, east))] }
}

// Reed Marsh has a corner of the empty cell to the north of Market Town, and not its midpoint.
pub fn with_reed_marsh(rows: [Text]) -> Draft {
  var draft = market_town(rows)
  draft.villages.push(drawn(3, "Reed Marsh", 60, rectangle(0, 100, 30, 130)))
  draft
}

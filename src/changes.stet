// Tells apart the causes of change between two years. It starts from the earlier year, brings in
// the later year's inputs one at a time, and labels every village again after each.
part attribution

import ./census { Census, Survey }
import ./division { Part, Unclaimed }
import ./grid { Cell, Grid }
import ./growth { differ_only_by_transfers, grown_grid, has_no_growth, has_same_land }
import ./history { History, Standing }
import ./labels
import ./transfers { changes_hands, cover_alike }
import ./units { Position }
import ./villages { Village, VillageError, Villages }

// `different_cells` covers `cut_cells`, `least_share_percent` and a gap that's left out too, since
// a new case would break a caller's `match`. `explain_refusal` says which it was.
pub type Incomparable = different_cells | new_gap(Text) | earlier_overlap(VillageError)

pub Incomparable is Shown {
  fn text(self) -> Text {
    match self {
      :different_cells =>
        "the two grids' cells differ in size, or don't line up, or the years' cut_cells differ, "
          + "or their least_share_percent does, or the later grid leaves out a gap"
      :new_gap(kind) =>
        "the later grid uses the gap \"{kind}\", which only the later settings name. "
          + "Add it to gap_meters in the earlier settings, with 0 if it wasn't permitted then"
      :earlier_overlap(overlap) => "on the earlier boundaries, {overlap}"
    }
  }
}

// Says why `compare` refused these years, and names the setting or the cell to mend.
pub fn explain_refusal(failure: Incomparable, earlier: Census, later: Census) -> Text {
  if failure is not :different_cells { return "{failure}" }
  if earlier.settlements.grid.mismatch(later.settlements.grid) is some(reason) { return reason }
  (corner, kind) = first_lost_gap(earlier, later) else return "{failure}"
  "the later grid leaves out the cell at {corner}, which the earlier grid marks as \"{kind}\". "
    + "List it, with a blank gap if the gap is gone"
}

// Returns a history for each village of either year, in the order of their ids.
pub fn compare(earlier: Census, later: Census) -> List<History> {
  // No village is left out, and each history runs from one year's answer to the other's.
  claim if succeeds {
    every village in earlier.villages.all + later.villages.all {
      any history in result { history.id == village.id }
    }
  }

  claim if succeeds {
    every history in result {
      history.earlier() == standing(earlier, history.id)
        and history.later() == standing(later, history.id)
    }
  }

  // Growth is measured by the earlier thresholds, so they know each gap that the later year does.
  claim if succeeds {
    every cell in later.settlements.grid.cells {
      if cell.gap is some(kind) and later.settlements.thresholds.gap_meters.has(kind) {
        earlier.settlements.thresholds.gap_meters.has(kind)
      }
    }
  }

  // No gap vanishes just because the later grid doesn't list it.
  claim if succeeds {
    every at in 0..earlier.settlements.grid.cells.size { not is_lost_gap(earlier, later, at) }
  }

  // A change of method would be blamed on something else.
  claim if succeeds {
    earlier.settlements.grid.cut_cells == later.settlements.grid.cut_cells
      and earlier.settlements.grid.least_share_percent == later.settlements.grid.least_share_percent
  }

  if earlier.settlements.grid.mismatch(later.settlements.grid) is not none {
    fail Incomparable.different_cells
  }

  if first_new_gap(earlier, later) is some(kind) { fail Incomparable.new_gap(kind) }

  thresholds = earlier.settlements.thresholds
  grown =
    reclassify(Survey { grid: grown_grid(earlier, later), villages: earlier.villages, thresholds })
  redrawn =
    reclassify(Survey { grid: later.settlements.grid, villages: later.villages, thresholds })

  // This comes last, since each of the other refusals goes before it.
  if first_lost_gap(earlier, later) is not none { fail Incomparable.different_cells }

  // A village that is in both years goes by its later name.
  names = Map.of(earlier.villages.all + later.villages.all, village => (village.id, village.name))
  names.entry_list().sorted_by(entry => entry.key[..]).map(entry => {
    id = entry.key
    stages = [
      standing(earlier, id),
      standing(grown, id),
      standing_with_earlier_work(redrawn, earlier, id),
      standing(redrawn, id),
      standing(later, id),
    ]
    History { id, name: entry.value, stages }
  })
}

// Returns the first kind of gap, in the order of text, that the later grid uses and only the later
// thresholds name. The earlier ones wouldn't bridge it, so a renamed river would read as decline.
fn first_new_gap(earlier: Census, later: Census) -> Text? {
  before = earlier.settlements.thresholds.gap_meters
  after = later.settlements.thresholds.gap_meters
  later.settlements.grid.cells
    .filter_map(cell => {
      if cell.gap is some(kind) and after.has(kind) and not before.has(kind) { kind } else { none }
    })
    .min()
}

// Returns the corner and the kind of the first gap, in the grid's order, that the later grid leaves
// out and the township doesn't give up. Unlisted land is never bridged, so it would read as
// decline.
fn first_lost_gap(earlier: Census, later: Census) -> (Position, Text)? {
  claim (result is none)
    == every at in 0..earlier.settlements.grid.cells.size { not is_lost_gap(earlier, later, at) }

  before = earlier.settlements.grid
  after = later.settlements.grid

  // Measuring the township is slow, and most years leave no gap out.
  if not before.cells.any(cell => is_unlisted_gap(cell, after)) { return none }

  land = transfers.of_earlier_cells(earlier, later)
  for at, cell in before.cells {
    if cell.gap is some(kind) and is_unlisted_gap(cell, after) and land[at] != :given_up {
      return (cell.corner, kind)
    }
  }

  none
}

fn is_unlisted_gap(cell: Cell, other: Grid) -> Bool {
  cell.gap is not none and other.find(cell.corner.x, cell.corner.y) is none
}

// The earlier boundaries may overlap on a cell that only the later grid lists.
fn reclassify(take survey: Survey) -> Census {
  census.classify(survey) catch e {
    match e {
      VillageError(overlap) => fail Incomparable.earlier_overlap(overlap)
      Unclaimed(_) => panic("each inhabited cell is on land that its survey's villages cover")
    }
  }
}

fn standing(stage: Census, id: Str) -> Standing? {
  claim (result is not none) == stage.villages.all.any(found => found.id == id)
  claim every at, found in stage.villages.all {
    if found.id == id {
      result == Standing { label: stage.label(at), residents: stage.count(at).residents }
    }
  }

  village = try stage.villages.find(id)
  Standing { label: stage.label(village), residents: stage.count(village).residents }
}

// A new village has no earlier farm share, so it keeps its own.
fn standing_with_earlier_work(stage: Census, earlier: Census, id: Str) -> Standing? {
  count = stage.count(try stage.villages.find(id))
  village = earlier.villages.find(id) else return standing(stage, id)
  farm_percent = earlier.villages.all[village].farm_percent
  reason = labels.decide(count, farm_percent, stage.settlements.thresholds)
  Standing { label: reason.label, residents: count.residents }
}

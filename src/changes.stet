// Tells apart the causes of change between two years. It starts from the earlier year, brings in
// the later year's inputs one at a time, and labels every village again after each.
part attribution

import ./census { Census, Survey }
import ./comparability { Refusal, is_lost_gap }
import ./division { Part, Unclaimed }
import ./grid { Grid }
import ./growth { differ_only_by_transfers, grown_grid, has_no_growth, has_same_land }
import ./history { History, Standing }
import ./labels
import ./transfers { cover_alike }
import ./villages { Village, VillageError, Villages }

// Returns a history for each village of either year, in the order of their ids.
pub fn compare(earlier: Census, later: Census) -> List<History> fails Refusal {
  // No village is left out, and each history runs from one year's answer to the other's.
  claim if succeeds {
    every village in earlier.villages.all + later.villages.all {
      any history in result { history.id == village.id }
    }
  }

  claim if succeeds {
    every history in result {
      history.earlier() == standing(earlier, history.id)
        and history.later() == standing(later, history.id)
    }
  }

  // Growth is measured by the earlier thresholds, so they know each gap that the later year does.
  claim if succeeds {
    every cell in later.settlements.grid.cells {
      if cell.gap is some(kind) and later.settlements.thresholds.gap_meters.has(kind) {
        earlier.settlements.thresholds.gap_meters.has(kind)
      }
    }
  }

  // No gap vanishes just because the later grid doesn't list it.
  claim if succeeds {
    every at in 0..earlier.settlements.grid.cells.size { not is_lost_gap(earlier, later, at) }
  }

  // A change of method would be blamed on something else.
  claim if succeeds {
    earlier.settlements.grid.cut_cells == later.settlements.grid.cut_cells
      and earlier.settlements.grid.least_share_percent == later.settlements.grid.least_share_percent
  }

  if comparability.grid_mismatch(earlier, later) is some(refusal) { fail refusal }
  if comparability.first_new_gap(earlier, later) is some(refusal) { fail refusal }

  thresholds = earlier.settlements.thresholds
  grown =
    reclassify(Survey { grid: grown_grid(earlier, later), villages: earlier.villages, thresholds })

  // An overlap is refused before a lost gap, and it only shows when the grown grid is classified.
  if comparability.first_lost_gap(earlier, later) is some(refusal) { fail refusal }

  redrawn =
    reclassify(Survey { grid: later.settlements.grid, villages: later.villages, thresholds })

  // A village that is in both years goes by its later name.
  names = Map.of(earlier.villages.all + later.villages.all, village => (village.id, village.name))
  names.entry_list().sorted_by(entry => entry.key[..]).map(entry => {
    id = entry.key
    stages = [
      standing(earlier, id),
      standing(grown, id),
      standing_with_earlier_work(redrawn, earlier, id),
      standing(redrawn, id),
      standing(later, id),
    ]
    History { id, name: entry.value, stages }
  })
}

// The earlier boundaries may overlap on a cell that only the later grid lists.
fn reclassify(take survey: Survey) -> Census {
  census.classify(survey) catch e {
    match e {
      VillageError(overlap) => fail Refusal.earlier_overlap(overlap)
      Unclaimed(_) => panic("each inhabited cell is on land that its survey's villages cover")
    }
  }
}

fn standing(stage: Census, id: Str) -> Standing? {
  claim (result is not none) == stage.villages.all.any(found => found.id == id)
  claim every at, found in stage.villages.all {
    if found.id == id {
      result == Standing { label: stage.label(at), residents: stage.count(at).residents }
    }
  }

  village = try stage.villages.find(id)
  Standing { label: stage.label(village), residents: stage.count(village).residents }
}

// A new village has no earlier farm share, so it keeps its own.
fn standing_with_earlier_work(stage: Census, earlier: Census, id: Str) -> Standing? {
  count = stage.count(try stage.villages.find(id))
  village = earlier.villages.find(id) else return standing(stage, id)
  farm_percent = earlier.villages.all[village].farm_percent
  reason = labels.decide(count, farm_percent, stage.settlements.thresholds)
  Standing { label: reason.label, residents: count.residents }
}

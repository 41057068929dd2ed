// Finds why two years can't be compared, and says so.
import ./census { Census }
import ./grid { Cell, Grid }
import ./transfers { changes_hands, township_share }
import ./units { Position }
import ./villages { VillageError }

// `changes.compare` fails with the first of these that applies.
pub type Refusal =
  | changed_settings(List<ChangedSetting>)
  | misaligned_cells
  | new_gap(Text)
  | earlier_overlap(VillageError)
  | lost_gap(Position, Text)

pub data ChangedSetting { name: Text, before: Text, after: Text }

pub Refusal is Shown {
  fn text(self) -> Text {
    match self {
      :changed_settings(changed) => changed.map(setting => setting.describe()).join(", and ")
      :misaligned_cells => "the two grids' cells differ in size, or don't line up"
      :new_gap(kind) =>
        "the later grid uses the gap \"{kind}\", which only the later settings name. "
          + "Add it to gap_meters in the earlier settings, with 0 if it wasn't permitted then"
      :earlier_overlap(overlap) => "on the earlier boundaries, {overlap}"
      :lost_gap(corner, kind) =>
        "the later grid leaves out the cell at {corner}, which the earlier grid marks as "
          + "\"{kind}\". List it, with a blank gap if the gap is gone"
    }
  }
}

fn ChangedSetting.describe(self) -> Text {
  "{@name} is {@before} in the earlier year, but {@after} in the later one"
}

// Returns a refusal unless the two grids have the same cells, and cut them in the same way.
pub fn grid_mismatch(earlier: Census, later: Census) -> Refusal? {
  before = earlier.settlements.grid
  after = later.settlements.grid
  var changed = List<ChangedSetting>()
  if before.cut_cells != after.cut_cells {
    changed.push(ChangedSetting {
      name: "cut_cells",
      before: "\"{before.cut_cells.name}\"",
      after: "\"{after.cut_cells.name}\"",
    })
  }

  if before.least_share_percent != after.least_share_percent {
    changed.push(ChangedSetting {
      name: "least_share_percent",
      before: before.least_share_percent.text().without_trailing_zeros(),
      after: after.least_share_percent.text().without_trailing_zeros(),
    })
  }

  if not changed.is_empty() { return :changed_settings(changed) }
  if before.lines_up_with(after) { none } else { :misaligned_cells }
}

// Finds the first kind of gap, in the order of text, that the later grid uses and only the later
// thresholds name. The earlier ones wouldn't bridge it, so a renamed river would read as decline.
pub fn first_new_gap(earlier: Census, later: Census) -> Refusal? {
  before = earlier.settlements.thresholds.gap_meters
  after = later.settlements.thresholds.gap_meters
  new_kinds = later.settlements.grid.cells.filter_map(cell => {
    if cell.gap is some(kind) and after.has(kind) and not before.has(kind) { kind } else { none }
  })

  :new_gap(try new_kinds.min())
}

// Finds the first gap, in the grid's order, that the later grid leaves out and the township doesn't
// give up. Unlisted land is never bridged, so it would read as decline.
pub fn first_lost_gap(earlier: Census, later: Census) -> Refusal? {
  // On grids that don't line up, every gap would seem to be left out.
  proved require grid_mismatch(earlier, later) is none
  claim (result is none)
    == every at in 0..earlier.settlements.grid.cells.size { not is_lost_gap(earlier, later, at) }

  before = earlier.settlements.grid
  after = later.settlements.grid

  // Measuring the township is slow, and most years leave no gap out.
  if not before.cells.any(cell => is_unlisted_gap(cell, after)) { return none }

  land = transfers.of_earlier_cells(earlier, later)
  for at, cell in before.cells {
    if cell.gap is some(kind) and is_unlisted_gap(cell, after) and land[at] != :given_up {
      return :lost_gap(cell.corner, kind)
    }
  }

  none
}

fn is_unlisted_gap(cell: Cell, other: Grid) -> Bool {
  cell.gap is not none and other.find(cell.corner.x, cell.corner.y) is none
}

// Whether the earlier grid's cell `at` is a gap that the later grid leaves out, though the township
// doesn't give it up.
pub spec fn is_lost_gap(earlier: Census, later: Census, at: Int) -> Bool {
  before = earlier.settlements.grid
  cell = before.cells.get(at) else return false
  (a, b) = (earlier.villages.all, later.villages.all)
  is_given_up = changes_hands(a, b, before, at)
    and township_share(b, before, at) < township_share(a, before, at)
  cell.gap is not none
    and not is_given_up
    and not any listed in later.settlements.grid.cells { listed.corner == cell.corner }
}

// A Refusal as the library reports it. `different_cells` stands for three of them and holds
// nothing, since a new case or a new value in one would break a caller's `match`.
pub type Incomparable = different_cells | new_gap(Text) | earlier_overlap(VillageError)

pub fn Refusal.for_library(self) -> Incomparable {
  match self {
    :changed_settings(_) | :misaligned_cells | :lost_gap(_, _) => :different_cells
    :new_gap(kind) => :new_gap(kind)
    :earlier_overlap(overlap) => :earlier_overlap(overlap)
  }
}

pub Incomparable is Shown {
  fn text(self) -> Text {
    match self {
      :different_cells => "{Refusal.misaligned_cells}, or the years' cut_cells differ, "
        + "or their least_share_percent does, or the later grid leaves out a gap"
      :new_gap(kind) => "{Refusal.new_gap(kind)}"
      :earlier_overlap(overlap) => "{Refusal.earlier_overlap(overlap)}"
    }
  }
}

// Recovers the Refusal that `different_cells` stood for. Comparing the years again would find it
// too, but would classify a whole grid first.
pub fn explain(failure: Incomparable, earlier: Census, later: Census) -> Text {
  if failure is not :different_cells { return "{failure}" }
  refusal = grid_mismatch(earlier, later) else first_lost_gap(earlier, later)
  refusal.map(found => "{found}") else "{failure}"
}

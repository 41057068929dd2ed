// Finds the cells that the township gained or gave up between two years, from its share of each.
import ./census { Census }
import ./grid { Grid }
import ./shares { Squares, whole_cell }
import ./villages { Village, Villages, covers }

pub type Transfer = gained | given_up

// A shift of the township's edge by up to this many squares is taken to have moved no homes.
const ignored_shift = whole_cell / 10

// The township's share of each cell of one year's grid, by that year's own boundaries and by the
// other year's.
data TownshipShares { own: List<Squares>, other: List<Squares> }

// Returns what became of each cell that the earlier grid lists.
pub fn of_earlier_cells(earlier: Census, later: Census) -> List<Transfer?> {
  TownshipShares { own, other } = township_shares(earlier, later.villages)
  List.filled_by(own.size, at => transfer(before: own[at], after: other[at]))
}

// Returns what became of each cell that the later grid lists.
pub fn of_later_cells(earlier: Census, later: Census) -> List<Transfer?> {
  TownshipShares { own, other } = township_shares(later, earlier.villages)
  List.filled_by(own.size, at => transfer(before: other[at], after: own[at]))
}

fn transfer(before: Squares, after: Squares) -> Transfer? {
  if before == after { return none }
  if before > 0 and after > 0 and (after - before).abs() <= ignored_shift { return none }
  if after > before { :gained } else { :given_up }
}

fn township_shares(year: Census, other: Villages) -> TownshipShares {
  claim result.own.size == year.settlements.grid.cells.size
  claim every at, share in result.own {
    share == township_share(year.villages.all, year.settlements.grid, at)
  }

  claim result.other.size == year.settlements.grid.cells.size
  claim every at, share in result.other {
    share == township_share(other.all, year.settlements.grid, at)
  }

  land = year.settlements.grid
  match land.cut_cells {
    // The year's owners already say which midpoints its own villages cover.
    :midpoint => TownshipShares {
      own: year.owners.map(owner => if owner is none { 0 } else { whole_cell }),
      other: other.coverage(land).map(is_covered => if is_covered { whole_cell } else { 0 }),
    }
    :area => TownshipShares {
      own: squares_in_any(year.villages.all, land),
      other: squares_in_any(other.all, land),
    }
  }
}

fn squares_in_any(all: [Village], grid: Grid) -> List<Squares> {
  shares.measure_together(all.map(village => village.boundary), grid)
}

// The township's share of a cell, by the grid's setting. By midpoint, it's all or nothing.
pub spec fn township_share(all: [Village], grid: Grid, at: Int) -> Int {
  match grid.cut_cells {
    :midpoint => if covers(all, grid, at) { whole_cell } else { 0 }
    :area => squares_in_any(all, grid).get(at) else 0
  }
}

// Whether the township has a share of the cell in just one of the years, or its shares differ by
// more than 10% of the cell. By midpoint, that's when the cell is inside in just one of the years.
pub spec fn changes_hands(a: [Village], b: [Village], grid: Grid, at: Int) -> Bool {
  before = township_share(a, grid, at)
  after = township_share(b, grid, at)
  (before == 0) != (after == 0) or (after - before).abs() * 100 > 10 * (100 * 100)
}

pub spec fn cover_alike(a: [Village], b: [Village], grid: Grid) -> Bool {
  every at in 0..grid.cells.size { not changes_hands(a, b, grid, at) }
}

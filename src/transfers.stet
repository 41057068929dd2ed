// Finds the cells that the township gained or gave up between two years.
import ./grid { Grid }
import ./shares { Squares }
import ./villages { Village }

pub type Transfer = gained | given_up

// Returns what became of each cell, given the township's share of it in each year.
pub fn transfers(before: [Squares], after: [Squares]) -> List<Transfer?> {
  List.filled_by(before.size, at => transfer(before[at], after[at]))
}

// A small shift of the township's edge is taken to have moved no homes.
fn transfer(before: Squares, after: Squares) -> Transfer? {
  if before == after { return none }
  if before > 0 and after > 0 and (after - before).abs() <= shares.tolerance { return none }
  if after > before { :gained } else { :given_up }
}

pub spec fn cover_alike(a: [Village], b: [Village], grid: Grid) -> Bool {
  every at in 0..grid.cells.size { not changes_hands(a, b, grid, at) }
}

// Whether the township has a share of the cell in just one of the years, or its shares differ by
// more than 10% of the cell. By midpoint, that's when the cell is inside in just one of the years.
pub spec fn changes_hands(a: [Village], b: [Village], grid: Grid, at: Int) -> Bool {
  before = villages.township_share(a, grid, at)
  after = villages.township_share(b, grid, at)
  (before == 0) != (after == 0) or (after - before).abs() * 100 > 10 * (100 * 100)
}

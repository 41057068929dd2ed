// Makes the grid on which a comparison measures growth.
import ./census { Census }
import ./grid { Cell, Grid }
import ./transfers { changes_hands, cover_alike }
import ./villages { Village }

// Returns the later land, as a survey on the earlier boundaries would have found it. That's the
// later grid, except on land that the township gained or gave up. A survey counts nobody outside
// the township, so there the residents stay as they were, or those who were handed to another
// township would seem to have moved away. A survey needn't list land outside the township either,
// and if it didn't, nothing is known to have changed there. By area, such a cell is taken to be
// outside in the year of the township's smaller share.
pub fn grown_grid(earlier: Census, later: Census) -> Grid {
  proved require earlier.settlements.grid.cell_size == later.settlements.grid.cell_size
  proved require earlier.settlements.grid.cut_cells == later.settlements.grid.cut_cells
  proved require earlier.settlements.grid.least_share_percent
    == later.settlements.grid.least_share_percent
  claim if has_no_growth(earlier, later) { identical(result, earlier.settlements.grid) }
  claim if has_same_land(earlier, later) { identical(result, later.settlements.grid) }
  claim every at in 0..later.settlements.grid.cells.size {
    has_growth_at(result.cells, earlier, later, at)
  }

  before = earlier.settlements.grid
  after = later.settlements.grid
  var cells = List<Cell>()
  later_land = transfers.of_later_cells(earlier, later)
  for at, cell in after.cells {
    invariant if has_no_growth(earlier, later) { identical(cells, before.cells[..at]) }
    invariant if has_same_land(earlier, later) { identical(cells, after.cells[..at]) }
    invariant every done in 0..at { has_growth_at(cells, earlier, later, done) }

    if later_land[at] is none {
      cells.push(cell)
    } else if before.find(cell.corner.x, cell.corner.y) is some(same) {
      cells.push(Cell { ..cell, population: before.cells[same].population })
    } else if later_land[at] == :given_up {
      cells.push(Cell { ..cell, population: 0 })
    }
  }

  earlier_land = transfers.of_earlier_cells(earlier, later)
  for at, cell in before.cells {
    invariant if has_no_growth(earlier, later) { identical(cells, before.cells) }
    invariant if has_same_land(earlier, later) { identical(cells, after.cells) }
    invariant every done in 0..after.cells.size { has_growth_at(cells, earlier, later, done) }

    moved = earlier_land[at] else continue
    if after.find(cell.corner.x, cell.corner.y) is not none { continue }
    if moved is :given_up {
      cells.push(cell)
    } else if cell.population > 0 {
      // Gained land that's no longer listed was cleared, but its residents go with the boundaries.
      cells.push(Cell { corner: cell.corner, population: cell.population, built_up: 0 })
    }
  }

  Grid.new(before.cell_size, cells, before.cut_cells, before.least_share_percent) catch _ {
    panic("the grids line up, and each place is taken from only one of them")
  }
}

// Whether the township gained and gave up none of the cells that either year lists.
pub spec fn has_same_land(earlier: Census, later: Census) -> Bool {
  cover_alike(earlier.villages.all, later.villages.all, earlier.settlements.grid)
    and cover_alike(earlier.villages.all, later.villages.all, later.settlements.grid)
}

pub spec fn has_no_growth(earlier: Census, later: Census) -> Bool {
  differ_only_by_transfers(
    earlier.settlements.grid, later.settlements.grid, earlier.villages.all, later.villages.all,
  )
}

// Whether the two grids are the same, apart from the residents of land that changes hands.
pub spec fn differ_only_by_transfers(
  before: Grid,
  after: Grid,
  a: [Village],
  b: [Village],
) -> Bool {
  before.cells.size == after.cells.size and every at, cell in after.cells {
    was = before.cells[at]
    identical(was, Cell { ..cell, population: was.population })
      and (was.population == cell.population or changes_hands(a, b, after, at))
  }
}

// If both years list the later grid's cell `at`, whether `cells` has it as it's later built. Its
// residents are the later ones, unless it changes hands.
pub spec fn has_growth_at(cells: [Cell], earlier: Census, later: Census, at: Int) -> Bool {
  opaque

  after = later.settlements.grid
  cell = after.cells.get(at) else return true
  is_transferred = changes_hands(earlier.villages.all, later.villages.all, after, at)
  every was in earlier.settlements.grid.cells {
    if was.corner == cell.corner {
      cells.has(if is_transferred { Cell { ..cell, population: was.population } } else { cell })
    }
  }
}

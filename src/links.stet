// Which built-up cells are neighbors: those that share a side, and those that face each other along
// a row or a column across a permitted gap. Corners don't count, or a settlement would leak through
// a river that runs diagonally.
import ./grid { Cell, Grid }
import ./thresholds { Thresholds }

pub table Direction | dx: Int | dy: Int {
  south             | 0       | -1
  west              | -1      | 0
  east              | 1       | 0
  north             | 0       | 1
}

// The numbers are indexes of the grid's cells. `gap` has the cells between the two ends, in order.
pub data Link { from: Size, direction: Direction, gap: List<Size>, to: Size }

// What the land at the end of a link, or in a center, has to be.
pub spec fn is_built_up_land(cell: Cell, thresholds: Thresholds) -> Bool {
  if cell.population == 0 and cell.gap is not none { return false }
  if cell.population == 0 and cell.built_up == 0 { return false }
  cell.built_up >= thresholds.built_up_percent
}

// What a link has to be. It runs straight, a cell at a time, and ends on built-up land. Each cell
// on the way is a permitted kind of gap, and no kind is wider than its limit.
pub spec fn is_sound(link: Link, grid: Grid, thresholds: Thresholds) -> Bool {
  is_along(grid, link.from, link.direction, link.gap.size + 1, link.to)
    and is_built_up_land(grid.cells[link.to], thresholds)
    and (every step, at in link.gap {
      is_along(grid, link.from, link.direction, step + 1, at)
        and grid.cells[at].gap is some(kind)
        and thresholds.gap_meters.has(kind)
    })
    and (every kind, limit in thresholds.gap_meters {
      link.gap.count(at => at < grid.cells.size and grid.cells[at].gap == kind) * grid.cell_size
        <= limit
    })
}

pub spec fn are_linked(from: Int, to: Int, grid: Grid, thresholds: Thresholds) -> Bool {
  any link: Link {
    link.from == from and link.to == to and is_sound(link, grid, thresholds)
  }
}

// Whether the cell `to` is that many cells from the cell `from`, in that direction.
pub spec fn is_along(grid: Grid, from: Int, direction: Direction, steps: Int, to: Int) -> Bool {
  0 <= from < grid.cells.size
    and 0 <= to < grid.cells.size
    and grid.cells[to].corner.x == grid.cells[from].corner.x + direction.dx * steps * grid.cell_size
    and grid.cells[to].corner.y == grid.cells[from].corner.y + direction.dy * steps * grid.cell_size
}

// Whether the link stops at the first built-up cell that it comes to.
pub spec fn is_direct(link: Link, grid: Grid, thresholds: Thresholds) -> Bool {
  opaque

  is_sound(link, grid, thresholds)
    and every at in link.gap { not is_built_up_land(grid.cells[at], thresholds) }
}

// Returns the link from a built-up cell to its neighbor in one direction, if it has one.
pub fn follow(grid: Grid, thresholds: Thresholds, from: Size, direction: Direction) -> Link? {
  require from < grid.cells.size
  claim if result is some(link) { link.from == from and is_sound(link, grid, thresholds) }

  // No link is missed.
  claim every link: Link {
    if link.from == from and link.direction == direction and is_direct(link, grid, thresholds) {
      result == link
    }
  }

  var gap = List<Size>()
  prove every link: Link {
    if link.from == from and link.direction == direction and is_direct(link, grid, thresholds) {
      link.cell_after(0) < grid.cells.size
        and is_along(grid, from, direction, 1, link.cell_after(0))
    }
  }

  var to = try next_cell(grid, from, direction)
  while thresholds.is_permitted_gap(grid.cells[to]) {
    invariant is_along(grid, from, direction, gap.size + 1, to)
    invariant every step, at in gap {
      is_along(grid, from, direction, step + 1, at)
        and grid.cells[at].gap is some(kind)
        and thresholds.gap_meters.has(kind)
    }

    invariant every link: Link {
      if link.from == from and link.direction == direction and is_direct(link, grid, thresholds) {
        gap.size <= link.gap.size
          and link.gap[..gap.size] == gap
          and to == link.cell_after(gap.size)
      }
    }

    prove every link: Link {
      if link.from == from and link.direction == direction and is_direct(link, grid, thresholds) {
        gap.size < link.gap.size
          and link.cell_after(gap.size + 1) < grid.cells.size
          and is_along(grid, to, direction, 1, link.cell_after(gap.size + 1))
      }
    } by {
      steps_one_cell(link, gap.size, grid, thresholds)
    }

    gap.push(to)
    to = try next_cell(grid, to, direction)
  }

  prove every link: Link {
    if link.from == from and link.direction == direction and is_direct(link, grid, thresholds) {
      link.gap == gap and link.to == to
    }
  }

  if not thresholds.is_built_up(grid.cells[to]) { return none }
  if thresholds.gap_meters.any((kind, limit) => width(grid, gap, kind) > limit) { return none }
  Link { from, direction, gap, to }
}

spec fn Link.cell_after(self, steps: Int) -> Int {
  if 0 <= steps < @gap.size { @gap[steps] } else { @to }
}

proof fn steps_one_cell(link: Link, steps: Int, grid: Grid, thresholds: Thresholds) {
  claim if is_sound(link, grid, thresholds) and 0 <= steps < link.gap.size {
    is_along(grid, link.cell_after(steps), link.direction, 1, link.cell_after(steps + 1))
  }
}

fn next_cell(grid: Grid, from: Size, direction: Direction) -> Size? {
  claim if result is some(to) { is_along(grid, from, direction, 1, to) }
  claim every to in 0..grid.cells.size {
    if is_along(grid, from, direction, 1, to) { result == to }
  }

  corner = grid.cells[from].corner
  grid.find(corner.x + direction.dx * grid.cell_size, corner.y + direction.dy * grid.cell_size)
}

// Returns how many meters of a gap are of one kind.
pub fn width(grid: Grid, gap: [Size], kind: Str) -> Int {
  gap.count(at => grid.cells[at].gap == kind) * grid.cell_size
}

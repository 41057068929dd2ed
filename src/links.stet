// Which built-up cells are neighbors: those that share a side, and those that face each other along
// a row or a column across a permitted gap. Corners don't count, or a settlement would leak through
// a river that runs diagonally.
import ./grid { Grid }
import ./thresholds { Thresholds }

pub table Direction | dx: Int | dy: Int {
  south             | 0       | -1
  west              | -1      | 0
  east              | 1       | 0
  north             | 0       | 1
}

// The numbers are indexes of the grid's cells. `gap` has the cells between the two ends, in order.
pub data Link { from: Size, direction: Direction, gap: List<Size>, to: Size }

// Returns the link from a built-up cell to its neighbor in one direction, if it has one.
pub fn follow(grid: Grid, thresholds: Thresholds, from: Size, direction: Direction) -> Link? {
  require from < grid.cells.size

  var gap = List<Size>()
  var to = try next_cell(grid, from, direction)
  while thresholds.is_permitted_gap(grid.cells[to]) {
    gap.push(to)
    to = try next_cell(grid, to, direction)
  }

  if not thresholds.is_built_up(grid.cells[to]) { return none }
  if thresholds.gap_meters.any((kind, limit) => width(grid, gap, kind) > limit) { return none }
  Link { from, direction, gap, to }
}

fn next_cell(grid: Grid, from: Size, direction: Direction) -> Size? {
  corner = grid.cells[from].corner
  grid.find(corner.x + direction.dx * grid.cell_size, corner.y + direction.dy * grid.cell_size)
}

// Returns how many meters of a gap are of one kind.
pub fn width(grid: Grid, gap: [Size], kind: Str) -> Int {
  gap.count(at => grid.cells[at].gap == kind) * grid.cell_size
}

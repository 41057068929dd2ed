// Measures how much of each cell each village holds. A cell is 100 by 100 small squares, and a
// village holds those whose midpoints are in it. They're counted in runs, along lines from west to
// east, since a large grid has too many to visit.
import ./grid { Cell, CellSize, Grid }
import ./polygons { Polygon, millimeters_per_meter }
import ./units { Percent, SixPlaces }

const squares_per_side = 100
pub const whole_cell = squares_per_side * squares_per_side

// By area, up to this many of a cell's squares may be in several villages.
pub const allowed_overlap = whole_cell / 10

pub type Squares = Int where 0 <= it <= whole_cell

pub data Share { village: Size, squares: Squares } where squares > 0

// This is exact, since a square is 0.01% of its cell.
pub fn Share.percent(self) -> Percent {
  claim result.units == @squares * 10_000

  SixPlaces.from_ratio(@squares * 100, whole_cell, :down) else panic("a share is at most 100%")
}

// Too much of a cell is in several villages, and these two are among those that overlap there.
pub data Overlap { cell: Size, first: Size, second: Size }

// One of the polygons of a village's boundary.
data Piece { village: Size, polygon: read Polygon }

// The squares of one line, from the column `west` up to, but not including, the column `east`.
data Run { west: Int, east: Int }

// A run that a village holds, and one that two of them hold.
data Held { village: Size, run: Run }
data Disputed { first: Size, second: Size, run: Run }

// A row of the grid. `x` and `y` are its first cell's corner, and `step` is the side of a square,
// all in millimeters. `columns` has the first column of squares in each of its cells.
data Row { x: Int, y: Int, step: Int, columns: List<Int> }

// Returns each cell's shares, in the order of the villages, which are indexes of `boundaries`. It
// stops at the first cell where more than `max_overlap` squares are in several villages.
pub fn measure(boundaries: [List<Polygon>], grid: Grid, max_overlap: Squares) -> List<List<Share>>
    fails Overlap {
  claim if succeeds { result.size == grid.cells.size }

  rows = grid.cells.chunks_by(cell => cell.corner.y)
  var shares = List.filled(grid.cells.size, List<Share>()), start = 0
  for at, pieces in pieces_by_row(boundaries, rows, grid.cell_size) {
    row = Row.new(rows[at], grid.cell_size)
    lines = row.add_shares(pieces, edit shares[start..start + row.columns.size])
    if row.first_overlap(lines, max_overlap) is some(overlap) {
      fail Overlap { ..overlap, cell: start + overlap.cell }
    }

    start += row.columns.size
  }

  shares
}

// Returns how many of each cell's squares are in any of the villages.
pub fn measure_together(boundaries: [List<Polygon>], grid: Grid) -> List<Squares> {
  claim result.size == grid.cells.size

  held = measure([boundaries.flat_map(boundary => boundary)], grid, 0) catch _ {
    panic("a single village overlaps no other")
  }

  held.map(shares => shares.first()?.squares else 0)
}

// Returns, for each boundary, whether it has a share of any cell. That's much quicker than
// measuring them all, since a boundary is dropped after the first row in which it has one.
pub fn have_shares(boundaries: [List<Polygon>], grid: Grid) -> List<Bool> {
  rows = grid.cells.chunks_by(cell => cell.corner.y)
  var has_share = List.filled(boundaries.size, false)
  for at, pieces in pieces_by_row(boundaries, rows, grid.cell_size) {
    unknown = pieces.filter(piece => not has_share[piece.village])
    if unknown.is_empty() { continue }

    var found = List.filled(rows[at].size, List<Share>())
    _ = Row.new(rows[at], grid.cell_size).add_shares(unknown, edit found)
    for share in found.flat_map(held => held) { has_share[share.village] = true }
  }

  has_share
}

// Returns the pieces that reach each row, in the order of their villages.
fn pieces_by_row(
  boundaries: [List<Polygon>],
  rows: [[Cell]],
  cell_size: CellSize,
) -> List<List<Piece>> {
  var found = List.filled(rows.size, List<Piece>())
  for village, boundary in boundaries {
    for polygon in boundary {
      (bottom, top) = polygon.bottom_and_top() else continue
      first =
        rows.partition_point(row => (row[0].corner.y + cell_size) * millimeters_per_meter <= bottom)
      end = rows.partition_point(row => row[0].corner.y * millimeters_per_meter < top)
      for at in first..end { found[at].push(Piece { village, polygon }) }
    }
  }

  found
}

fn Row.new(cells: [Cell], cell_size: CellSize) -> Row {
  first = cells[0].corner
  Row {
    x: first.x * millimeters_per_meter,
    y: first.y * millimeters_per_meter,
    step: cell_size * (millimeters_per_meter / squares_per_side),
    columns: cells.map(cell => (cell.corner.x - first.x) / cell_size * squares_per_side),
  }
}

// Adds each village's share to the cells of the row, and returns the runs on each line.
fn Row.add_shares(self, pieces: [Piece], edit shares: [List<Share>]) -> List<List<Held>> {
  var lines = List.filled(squares_per_side, List<Held>())
  for own in pieces.chunks_by(piece => piece.village) {
    village = own[0].village
    outlines = own.map(piece => piece.polygon.trimmed(@y, @y + squares_per_side * @step))
    var runs = List<Run>()
    for line in 0..squares_per_side {
      for run in @runs_inside(outlines, line) {
        runs.push(run)
        lines[line].push(Held { village, run })
      }
    }

    @count(runs, (cell, squares) => shares[cell].push(Share { village, squares }))
  }

  lines
}

// Returns the runs of a line that are in any of the outlines. No square is in two runs.
fn Row.runs_inside(self, outlines: [Polygon], line: Int) -> List<Run> {
  var runs = List<Run>()
  for outline in outlines {
    for span in outline.crossings(@y + line * @step + @step / 2).chunks(2) {
      [west, east] = span else panic("a line that enters a closed ring leaves it again")
      runs.push(Run { west: @first_column(west), east: @first_column(east) })
    }
  }

  runs.sort_by(run => run.west)
  var reach = Int.min_value()
  for edit run in runs {
    run.west = max(run.west, reach)
    reach = max(run.east, reach)
  }

  runs.retain(run => run.west < run.east)
  runs
}

// Returns the first column of squares whose midpoints are at `edge` or beyond it.
fn Row.first_column(self, edge: Int) -> Int { (edge - @x - @step / 2).ceil_div(@step) }

// Calls `found` with each cell that the runs pass through, and its number of squares in them.
fn Row.count(self, runs: [Run], found: fn(Size, Int)) {
  westmost = runs.min_by(run => run.west) else return
  eastmost = runs.max_by(run => run.east) else return
  first = @columns.partition_point(column => column + squares_per_side <= westmost.west)
  near = @columns[first..@columns.partition_point(column => column < eastmost.east)]
  var counts = List.filled(near.size, 0)
  for run in runs {
    var at = near.partition_point(column => column + squares_per_side <= run.west)
    while at < near.size and near[at] < run.east {
      counts[at] += run.squares_in(near[at])
      at += 1
    }
  }

  for at, squares in counts {
    if squares > 0 { found(first + at, squares) }
  }
}

// Returns how many of the run's squares are in the cell that begins at this column.
fn Run.squares_in(self, column: Int) -> Int {
  max(min(@east, column + squares_per_side) - max(@west, column), 0)
}

// The overlap's cell is counted from the start of the row. Its villages are those of the longest
// disputed run there, so that a harmless overlap isn't named for another pair's mistake.
fn Row.first_overlap(self, take lines: List<List<Held>>, max_overlap: Squares) -> Overlap? {
  var disputes = List<Disputed>(), cells = List<Size>()
  for edit line in lines { add_disputes(edit line, edit disputes) }
  @count(disputes.map(dispute => dispute.run), (cell, squares) => {
    if squares > max_overlap { cells.push(cell) }
  })

  cell = try cells.first()
  Disputed { first, second, .. } = disputes.max_by(
    dispute => dispute.run.squares_in(@columns[cell])
  ) else panic("a cell with an overlap has a disputed run")
  Overlap { cell, first: min(first, second), second: max(first, second) }
}

// Adds the runs of a line that several villages hold. No square is in two of them.
fn add_disputes(edit line: [Held], edit disputes: List<Disputed>) {
  line.sort_by(held => held.run.west)
  var farthest = line.first() else return
  var reach = Int.min_value()
  for held in line[1..] {
    run = Run { west: max(held.run.west, reach), east: min(held.run.east, farthest.run.east) }
    if run.west < run.east {
      disputes.push(Disputed { first: farthest.village, second: held.village, run })
      reach = run.east
    }

    if held.run.east > farthest.run.east { farthest = held }
  }
}

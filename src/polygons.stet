// Finds where a polygon crosses a line from west to east. That gives the cells whose midpoints it
// holds, and shares.stet uses it for the midpoints of a cell's small squares. A midpoint that is
// exactly on a boundary goes to the polygon on its east, or on its north if the boundary runs from
// west to east. The arithmetic is exact, so polygons that share an edge never both get a midpoint,
// or both miss one.
import ./grid { Grid }

pub const millimeters_per_meter = 1000

pub type Millimeters = Int where -1_000_000_000_000 <= it <= 1_000_000_000_000
pub data Point { x: Millimeters, y: Millimeters }

// The rings are the outline and any holes. Each is closed by an edge from its last point to its
// first, and may run either way around.
pub data Polygon { rings: List<List<Point>> }

// Whether there's no ring that could enclose land, because each is at most a point or a line.
pub fn Polygon.is_empty(self) -> Bool { @rings.all(ring => is_straight(ring)) }

fn is_straight(ring: [Point]) -> Bool {
  a = ring.first() else return true
  b = ring.first_where(point => point != a) else return true
  ring.all(c => i128(b.x - a.x) * (c.y - a.y) == i128(b.y - a.y) * (c.x - a.x))
}

// Returns the indexes of the cells that are inside, in the grid's order.
pub fn Polygon.cells(self, grid: Grid) -> List<Size> {
  (bottom, top) = @bottom_and_top() else return []

  var inside = List<Size>()
  var row_start = grid.seek(Int.min_value(), first_corner(grid, bottom))
  while row_start < grid.cells.size and grid.cells[row_start].corner.y < first_corner(grid, top) {
    y = grid.cells[row_start].corner.y
    for span in @crossings(y * millimeters_per_meter + half_cell(grid)).chunks(2) {
      [west, east] = span else panic("a line that enters a closed ring leaves it again")
      start = grid.seek(first_corner(grid, west), y)
      for at in start..grid.seek(first_corner(grid, east), y) { inside.push(at) }
    }

    row_start = grid.seek(Int.min_value(), y + 1)
  }

  inside
}

pub fn Polygon.bottom_and_top(self) -> (Int, Int)? {
  heights = @rings.flat_map(ring => ring.map(point => Int(point.y)))
  (try heights.min(), try heights.max())
}

// Returns a polygon that has the same crossings from `bottom` to `top`. It leaves out each point
// that lies beyond one of those lines along with both its neighbors.
pub fn Polygon.trimmed(self, bottom: Int, top: Int) -> Polygon {
  var rings = List<List<Point>>()
  for ring in @rings {
    var kept = List<Point>(), before = ring.last() else continue
    for at, point in ring {
      after = ring[if at + 1 < ring.size { at + 1 } else { 0 }]
      highest = max(before.y, max(point.y, after.y))
      lowest = min(before.y, min(point.y, after.y))
      if highest >= bottom and lowest <= top { kept.push(point) }
      before = point
    }

    if not kept.is_empty() { rings.push(kept) }
  }

  Polygon { rings }
}

// Returns each x, from west to east, at which the rings cross the line at `y`. Rounding up keeps
// the comparison with a midpoint exact, since that is a whole number of millimeters.
pub fn Polygon.crossings(self, y: Int) -> List<Int> {
  var found = List<Int>()
  for ring in @rings {
    var a = ring.last() else continue
    for b in ring {
      if (a.y <= y) != (b.y <= y) {
        run = (b.x - a.x).mul_div(y - a.y, b.y - a.y, :ceiling)
          else panic("a crossing lies between the ends of its edge")
        found.push(a.x + run)
      }

      a = b
    }
  }

  found.sort()
  found
}

// Returns the least coordinate that a cell's corner can have if its midpoint is at `edge` or
// beyond it.
fn first_corner(grid: Grid, edge: Int) -> Int {
  (edge - half_cell(grid)).ceil_div(millimeters_per_meter)
}

fn half_cell(grid: Grid) -> Int { grid.cell_size * (millimeters_per_meter / 2) }

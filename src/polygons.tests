import ./shapes { ring }
import ./sketches { sketch }

// The cells are numbered 0 to 2 in the southern row, and 6 to 8 in the northern one.
fn covered(take rings: List<List<Point>>) -> List<Size> {
  Polygon { rings }.cells(sketch(["...", "...", "..."]))
}

test "a cell is inside if its midpoint is" {
  expect covered([ring([(40, 40), (160, 40), (160, 140), (40, 140), (40, 40)])]) == [0, 1]
  expect covered([ring([(60, 60), (140, 60), (140, 140), (60, 140)])]) == []
  expect covered([]) == [] and covered([ring([])]) == []
}

test "a hole is outside" {
  outline = ring([(0, 0), (300, 0), (300, 300), (0, 300)])
  hole = ring([(100, 100), (200, 100), (200, 200), (100, 200)])
  expect covered([outline, hole]) == [0, 1, 2, 3, 5, 6, 7, 8]
}

test "a midpoint on a boundary goes to the east, or else to the north" {
  expect covered([ring([(50, 50), (250, 50), (250, 250), (50, 250)])]) == [0, 1, 3, 4]
  expect covered([ring([(0, 0), (300, 0), (300, 300)])]) == [0, 1, 2, 4, 5, 8]
  expect covered([ring([(0, 0), (0, 300), (300, 300)])]) == [3, 6, 7]
}

test "a millimeter decides, even on the longest edge" {
  far = 1_000_000_000_000
  corners = [Point { x: 1 - far, y: -far }, Point { x: far, y: -far }, Point { x: far, y: far }]
  expect covered([copy corners[..]]) == [1, 2, 5]
}

// Steps of 50 meters often put a vertex or an edge right on a midpoint.
type Step = Int where -1 <= it <= 7

test "two polygons that share a jagged edge get each cell exactly once" (edge: List<(Step, Step)>) {
  line = ring([(150, -100)]) + ring(edge.map(((x, y)) => (x * 50, y * 50))) + ring([(150, 400)])
  west = covered([line + ring([(-100, 400), (-100, -100)])])
  east = covered([line.reversed() + ring([(400, -100), (400, 400)])])
  expect (west + east).sorted() == [0, 1, 2, 3, 4, 5, 6, 7, 8]
}

import ./polygons { Point }
import ./shapes { across }
import ./sketches { sketch, strip }

test "each cell goes to the village that covers it" {
  villages = Villages.new([strip("b", 0, 1), strip("a", 1, 3)])
  expect villages.find("a") == 0 and villages.find("b") == 1
  expect villages.find(each("", "ab", "c")) is none
  expect villages.owners(sketch(["...."])) == [1, 0, 0, none]
}

test "a village may have several parts, which may overlap each other" {
  boundary: List<Polygon> = [across(0, 100), across(200, 400), across(300, 400)]
  parts = Village { ..strip("a", 0, 0), boundary }
  expect Villages.new([parts, strip("b", 1, 2)]).owners(sketch(["...."])) == [0, 1, 0, 0]
}

test "villages that overlap are refused" {
  expect Villages.new([strip("b", 0, 2), strip("a", 1, 3)]).owners(sketch(["..."])) fails :overlap(
    "a",
    "b",
    Position { x: 100, y: 0 },
  )
}

test "an id that is used twice is refused" {
  expect Villages.new([strip("a", 0, 1), strip("b", 1, 2), strip("a", 2, 3)]) fails :repeated("a")
}

type Small = Int where -9 <= it <= 9
type Span = Int where 1 <= it <= 100_000_000_000

// The three corners are on one line exactly when `lift` is 0, however long or slanted it is.
test "a boundary is refused if it's only points and lines, and accepted if it's any wider" (
  run: Span,
  rise: Small,
  lines: List<List<Small>>,
  lift: Small,
) {
  flat = lines.map(steps => Polygon {
    rings: [steps.map(step => Point { x: step * run, y: step * rise })],
  })

  corners = [Point { x: 0, y: 0 }, Point { x: run, y: rise }, Point { x: -run, y: lift - rise }]
  village = strip("a", 0, 1)
  expect Villages.new([Village { ..village, boundary: flat }]) fails :empty_boundary("a")
  with_sliver = Village { ..village, boundary: flat + [Polygon { rings: [copy corners[..]] }] }
  if lift == 0 {
    expect Villages.new([with_sliver]) fails :empty_boundary("a")
  } else {
    expect Villages.new([with_sliver]).all == [with_sliver]
  }
}

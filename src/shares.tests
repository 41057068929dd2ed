import random { Rng }
import ./polygons { Point }
import ./shapes { across, polygon }
import ./sketches { sketch }
import ./units { Position }

// A row of a sketch has cells of 100 m, so a square is a meter across.
fn measured(boundaries: [List<Polygon>], row: Str) -> List<List<(Size, Int)>> {
  measure(boundaries, sketch([row]), allowed_overlap)
    .map(shares => shares.map(share => (share.village, Int(share.squares))))
}

test "each village has the squares on its side of a boundary" {
  expect measured([[across(170, 430)], [across(-50, 170)]], ".. ...")
    == [[(1, 10_000)], [(0, 3000), (1, 7000)], [(0, 10_000)], [(0, 3000)], []]
  expect measured([], ".") == [[]] and measured([[across(0, 100)]], "") == []
}

test "a square whose midpoint is on a boundary goes to the east" {
  west = polygon([(0, 0), (100, 100), (0, 100)])
  east = polygon([(0, 0), (100, 0), (100, 100)])
  expect measured([[west], [east]], ".") == [[(0, 4950), (1, 5050)]]
}

test "a square counts once for a village whose own parts overlap" {
  expect measured([[across(0, 60), across(10, 20), across(30, 80)]], ".") == [[(0, 8000)]]
}

test "a tenth of a cell may be in several villages, and counts for each" {
  expect measured([[across(0, 55)], [across(45, 100)], [across(45, 55)]], ".")
    == [[(0, 5500), (1, 5500), (2, 1000)]]

  one_more = polygon([(0, 0), (1, 0), (1, 1), (0, 1)])
  expect measured([[across(0, 55)], [across(45, 100), one_more]], ".") fails Overlap { .. }
}

test "the overlaps of different pairs add up, and the widest is named" {
  boundaries: List<List<Polygon>> = [[across(0, 132)], [across(160, 200)], [across(130, 169)]]
  expect measured(boundaries, "..") fails Overlap { cell: 1, first: 1, second: 2 }
}

// Whether an odd number of edges cross the line to the west of the point, or at it.
fn holds(shape: Polygon, x: Int, y: Int) -> Bool {
  var is_inside = false
  for ring in shape.rings {
    for at, a in ring {
      b = ring[(at + 1) % ring.size]
      (low, high) = if a.y < b.y { (a, b) } else { (b, a) }
      if low.y <= y < high.y
          and i128(high.x - low.x) * (y - low.y) <= i128(x - low.x) * (high.y - low.y) {
        is_inside = not is_inside
      }
    }
  }

  is_inside
}

// Returns the villages that hold each of the cell's squares, as a bit for each.
fn holders(boundaries: [List<Polygon>], corner: Position, cell_size: Int) -> List<Int> {
  List.filled_by(10_000, square => {
    x = corner.x * 1000 + (square % 100 * 2 + 1) * cell_size * 5
    y = corner.y * 1000 + (square / 100 * 2 + 1) * cell_size * 5
    var bits = 0
    for village, boundary in boundaries {
      if boundary.any(shape => holds(shape, x, y)) { bits += 1 << village }
    }

    bits
  })
}

// The rings may cross themselves and each other. Their points are often on a square's midpoint, or
// a millimeter from it.
fn random_polygon(edit rng: Rng, origin: Int, cell_size: Int) -> Polygon {
  rings = List.filled_by(rng.between(1, 2), _ => List.filled_by(rng.between(3, 6), _ => {
    [x, y] = [600, 400].map(extent => {
      origin * 1000 + rng.between(-4, extent / 25 + 4) * 125 * cell_size + rng.between(-1, 1)
    }) else panic("there are two extents")

    Point { x, y }
  }))

  Polygon { rings }
}

test "shares and overlaps match a visit to every square" (seed: u64) {
  var rng = random.new(seed)
  cell_size = [1, 7, 500, 100_000_000][rng.below(4)]
  origin = [0, -cell_size - 3, -900_000_001][rng.below(3)]
  cells = List.filled_by(6, at => at).filter(_ => rng.chance(0.5)).map(at => Cell {
    corner: Position { x: origin + at % 3 * cell_size, y: origin + at / 3 * cell_size },
    population: 0,
    built_up: 0,
  })

  land = Grid.new(cell_size, cells)
  boundaries = List.filled_by(rng.between(1, 3), _ => {
    List.filled_by(rng.between(1, 2), _ => random_polygon(edit rng, origin, cell_size))
  })

  squares = cells.map(cell => holders(boundaries, cell.corner, cell_size))
  expect measure(boundaries, land, whole_cell) == squares.map(held => {
    List.filled_by(boundaries.size, village => village).filter_map(village => {
      count = held.count(bits => (bits & (1 << village)) != 0)
      if count > 0 { Share { village, squares: count } } else { none }
    })
  })

  expect measure_together(boundaries, land).map(count => Int(count))
    == squares.map(held => held.count(bits => bits != 0))

  expect have_shares(boundaries, land) == List.filled_by(boundaries.size, village => {
    squares.any(held => held.any(bits => (bits & (1 << village)) != 0))
  })

  // A cell passes at its own overlap, and is refused at one square less.
  overlaps = squares.map(held => held.count(bits => u64(bits).count_ones() > 1))
  for limit in overlaps.flat_map(overlap => [overlap, max(overlap - 1, 0)]) {
    first_refused = overlaps.find_where(overlap => overlap > limit)
    _ = measure(boundaries, land, limit) catch Overlap { cell, first, second } {
      both = (1 << first) | (1 << second)
      expect cell == first_refused and first < second
      expect squares[cell].any(bits => (bits & both) == both)
      continue
    }

    expect first_refused is none
  }
}

// Random village boundaries. The land is cut into triangles, and each village gets some of them, so
// a model can find a cell's village without reading the outlines that the library is given.
import random { Rng }

// The land is this many cells wide and high.
pub const side = 7

// The map has this many patches along each side. Each is two cells wide, and is cut in two.
const patches = 4

// The unit is a quarter of a cell, so that corners and edges often fall right on a midpoint.
pub data Spot { x: Int, y: Int }

// The corners run counterclockwise. `owner` is a village's id, or none outside the township.
pub data Parcel { corners: [Spot; 3], owner: Text? }

// Gives the land to the first owner, and then a block and a stray parcel to each of the others.
// That leaves enclaves, villages in several parts, and now and then a village with no land.
pub fn random_map(edit rng: Rng, owners: [Text?]) -> List<Parcel> {
  var parcels = random_parcels(edit rng, owners[0])
  for owner in owners[1..] {
    west = rng.below(patches)
    south = rng.below(patches)
    east = min(west + rng.between(1, 2), patches)
    for row in south..min(south + rng.between(1, 3), patches) {
      for at in (row * patches + west) * 2..(row * patches + east) * 2 { parcels[at].owner = owner }
    }

    parcels[rng.below(parcels.size)].owner = owner
  }

  parcels
}

// The inner corners either lie on the cells' corners, or are scattered around their midpoints.
fn random_parcels(edit rng: Rng, owner: Text?) -> List<Parcel> {
  is_square = rng.chance(0.2)
  lattice = List.filled_by(patches + 1, row => List.filled_by(patches + 1, column => {
    Spot { x: lattice_line(edit rng, column, is_square), y: lattice_line(edit rng, row, is_square) }
  }))

  var parcels = List<Parcel>()
  for row in 0..patches {
    for column in 0..patches {
      (a, b) = (lattice[row][column], lattice[row][column + 1])
      (d, c) = (lattice[row + 1][column], lattice[row + 1][column + 1])
      halves = if rng.chance(0.5) { [[a, b, c], [a, c, d]] } else { [[a, b, d], [b, c, d]] }
      for corners in halves { parcels.push(Parcel { corners, owner }) }
    }
  }

  parcels
}

// A corner moves by at most half a cell, which can't turn a triangle over.
fn lattice_line(edit rng: Rng, index: Int, is_square: Bool) -> Int {
  middle = index * 8 - 2
  if index == 0 or index == patches { return middle }
  middle + if is_square { 2 } else { rng.between(-2, 2) }
}

// Redraws a map so that each cell is wholly in the village that holds its midpoint.
pub fn along_cell_edges(parcels: [Parcel]) -> List<Parcel> {
  List.filled_by(side * side, at => (at % side, at / side)).flat_map(((column, row)) => {
    (x, y) = (column * 4, row * 4)
    (a, b) = (Spot { x, y }, Spot { x: x + 4, y })
    (d, c) = (Spot { x, y: y + 4 }, Spot { x: x + 4, y: y + 4 })
    [[a, b, c], [a, c, d]].map(corners => Parcel { corners, owner: owner_at(parcels, column, row) })
  })
}

// Returns the id of the village that holds the cell's midpoint.
pub fn owner_at(parcels: [Parcel], column: Int, row: Int) -> Text? {
  midpoint = Spot { x: column * 4 + 2, y: row * 4 + 2 }
  parcel = parcels.first_where(found => is_inside(midpoint, found.corners))
    else panic("the parcels cover the land")
  parcel.owner
}

// Returns how many of the cell's 100 by 100 squares each village holds, in the order of their ids.
pub fn squares_at(parcels: [Parcel], column: Int, row: Int) -> List<(Text, Int)> {
  var found = Map<Text, Int>()
  for parcel in parcels {
    id = parcel.owner else continue

    // Here the unit is half of a square, and the cell begins at 0.
    var corners = parcel.corners
    for edit spot in corners {
      spot = Spot { x: (spot.x - column * 4) * 50, y: (spot.y - row * 4) * 50 }
    }

    squares = squares_inside(corners, Spot { x: 1, y: 1 }, Spot { x: 199, y: 199 })
    if squares > 0 { found.get_or_insert(id, 0) += squares }
  }

  found.map((id, squares) => (id, squares)).sorted()
}

// Counts the midpoints in a block, from the south-west one to the north-east one. It's halved until
// it's all inside the triangle, or all outside one edge.
fn squares_inside(triangle: [Spot; 3], low: Spot, high: Spot) -> Int {
  block = [low, Spot { x: high.x, y: low.y }, high, Spot { x: low.x, y: high.y }]
  (width, height) = ((high.x - low.x) / 2 + 1, (high.y - low.y) / 2 + 1)
  if block.all(spot => is_inside(spot, triangle)) { return width * height }
  for at, from in triangle {
    if not block.any(spot => is_left_of(spot, from, triangle[(at + 1) % 3])) { return 0 }
  }

  if width > height {
    x = low.x + width / 2 * 2
    squares_inside(triangle, low, Spot { ..high, x: x - 2 })
      + squares_inside(triangle, Spot { ..low, x }, high)
  } else {
    y = low.y + height / 2 * 2
    squares_inside(triangle, low, Spot { ..high, y: y - 2 })
      + squares_inside(triangle, Spot { ..low, y }, high)
  }
}

fn is_inside(spot: Spot, triangle: [Spot; 3]) -> Bool {
  [a, b, c] = triangle
  is_left_of(spot, a, b) and is_left_of(spot, b, c) and is_left_of(spot, c, a)
}

// A spot that is on the line is nudged to the east, and if it's still on it, to the north.
fn is_left_of(spot: Spot, from: Spot, to: Spot) -> Bool {
  area = (to.x - from.x) * (spot.y - from.y) - (to.y - from.y) * (spot.x - from.x)
  (area, from.y - to.y, to.x - from.x) > (0, 0, 0)
}

// Returns the rings around some parcels and their holes, without the edges that two of them share.
pub fn outline(parcels: [Parcel]) -> List<List<Spot>> {
  all = parcels.flat_map(parcel => {
    List.filled_by(3, at => (parcel.corners[at], parcel.corners[(at + 1) % 3]))
  })

  var edges = all.filter(((from, to)) => not all.has((to, from))), rings = List<List<Spot>>()
  while edges.pop() is some((start, second)) {
    var ring: List<Spot> = [start], here = second
    while here != start {
      ring.push(here)
      next = edges.find_where(((from, _)) => from == here) else panic("each ring is closed")
      here = edges.remove(next).1
    }

    rings.push(ring)
  }

  rings
}

// A ring that runs clockwise is a hole.
fn is_hole(ring: [Spot]) -> Bool {
  turns = List.filled_by(ring.size, at => (ring[at], ring[(at + 1) % ring.size]))
  turns.sum(((a, b)) => a.x * b.y - b.x * a.y) < 0
}

test "the random maps have holes, separate parts, and corners on midpoints" {
  var rng = random.new(1)
  villages = List.filled_by(50, _ => {
    outline(random_map(edit rng, ["a", "b", "c"]).filter(parcel => parcel.owner == "a"))
  })

  expect villages.count(rings => rings.any(is_hole)) >= 5
  expect villages.count(rings => rings.count(ring => not is_hole(ring)) > 1) >= 5
  expect villages.count(rings => {
    rings.any(
      ring => ring.any(
        spot => spot.x % 4 == 2 and spot.y % 4 == 2 and max(spot.x, spot.y) < side * 4
      )
    )
  }) >= 5
}

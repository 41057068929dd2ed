// The grid of population and built-up land. Land that it doesn't list is empty.
import ./units { Percent, Position, SixPlaces }

// The length of a cell's side, in meters.
pub type CellSize = Int where 1 <= it <= 1_000_000_000

// Who gets the residents of a cell that a boundary cuts: the village that holds its midpoint, or
// all that have a share of its area.
pub type CutCells = midpoint | area

// By area, a village's share of a cell is a sliver if it's below this percentage of the cell, and
// another village has more.
pub type LeastShare = SixPlaces where 0 <= it <= 25

pub data Cell {
  corner: Position,  // The south-west corner.
  population: u32,
  built_up: Percent,
  gap: Text? = none,  // What interrupts the built-up land here, such as "river".
}

pub type GridError = repeated(Position) | misaligned(Position, Position)

pub GridError is Shown {
  fn text(self) -> Text {
    match self {
      :repeated(corner) => "the cell at {corner} is listed twice"
      :misaligned(a, b) => "the cells at {a} and {b} aren't a whole number of cells apart"
    }
  }
}

// The cells are kept in rows from south to north, each from west to east, so nothing that reads a
// Grid can depend on the order of the input. Other modules refer to a cell by its index here.
//
// `cut_cells` and `least_share_percent` are here, and not in Survey, since the library's callers
// may list every field of a Survey, while `Grid.new` can give them defaults. They aren't thresholds
// either: two years may have different thresholds, but must cut their cells alike.
pub type Grid {
  pub readonly cell_size: CellSize,
  pub readonly cut_cells: CutCells,
  pub readonly least_share_percent: LeastShare,
  pub readonly cells: List<Cell>,
}
  claim is_in_order(@cells)

pub fn Grid.new(
  cell_size: CellSize,
  take cells: List<Cell>,
  cut_cells: CutCells = :midpoint,
  least_share_percent: LeastShare = 0,
) -> Grid fails GridError {
  // No cell is lost, changed or made up.
  claim if succeeds {
    result.cell_size == cell_size
      and result.cut_cells == cut_cells
      and result.least_share_percent == least_share_percent
      and is_permutation(result.cells, old cells)
  }

  // A grid's own cells make that grid again.
  claim if succeeds and is_in_order(old cells) { identical(result.cells, old cells) }

  // A new case of GridError would break a caller's `match`, and a `require` wouldn't say why.
  if cut_cells is :midpoint and least_share_percent > 0 {
    panic("least_share_percent must be 0 unless cut_cells is :area")
  }

  cells.sort_with(comes_before)
  for at in 1..cells.size {
    corner = cells[at].corner
    if not comes_before(cells[at - 1], cells[at]) { fail GridError.repeated(corner) }
    if not are_aligned(cells[0].corner, corner, cell_size) {
      fail GridError.misaligned(cells[0].corner, corner)
    }
  }

  Grid { cell_size, cut_cells, least_share_percent, cells }
}

// The same cells in another order make the same Grid.
pub fn order_is_ignored(
  cell_size: CellSize,
  cut_cells: CutCells,
  least_share_percent: LeastShare,
  a: [Cell],
  b: [Cell],
) -> ProofOnly<Bool> {
  proved require is_permutation(a, b)
  claim if succeeds { result }

  first = Grid.new(cell_size, a, cut_cells, least_share_percent)
  second = Grid.new(cell_size, b, cut_cells, least_share_percent)
  proof permutation_sorted(first.cells, second.cells, comes_before)
  proof_only(identical(first, second))
}

pub spec fn is_in_order(cells: [Cell]) -> Bool {
  every at in 1..cells.size { comes_before(cells[at - 1], cells[at]) }
}

fn comes_before(a: Cell, b: Cell) -> Bool { a.is_before(b.corner.x, b.corner.y) }

fn Cell.is_before(self, x: Int, y: Int) -> Bool {
  @corner.y < y or (@corner.y == y and @corner.x < x)
}

fn are_aligned(a: Position, b: Position, cell_size: CellSize) -> Bool {
  (a.x - b.x) % cell_size == 0 and (a.y - b.y) % cell_size == 0
}

// Whether every distance between the cells' corners is a multiple of the size.
pub spec fn line_up_at(cells: [Cell], size: Int) -> Bool {
  size > 0 and every a in cells {
    every b in cells {
      (a.corner.x - b.corner.x) % size == 0 and (a.corner.y - b.corner.y) % size == 0
    }
  }
}

// Returns the largest size at which the cells line up, or none if they have fewer than two corners.
pub fn largest_fit(cells: [Cell]) -> Int? {
  claim every size: Int {
    if line_up_at(cells, size) and result is some(largest) { size <= largest }
  }

  claim if result is none {
    every cell in cells { cell.corner == cells[0].corner }
  }

  first = (try cells.first()).corner
  var largest = 0
  for cell in cells {
    invariant every size: Int {
      if line_up_at(cells, size) { largest % size == 0 }
    }

    largest = largest.gcd(cell.corner.x - first.x).gcd(cell.corner.y - first.y)
  }

  if largest > 0 { largest } else { none }
}

// Returns the index of the first cell that is at this corner or comes after it in the grid's order.
pub fn Grid.seek(self, x: Int, y: Int) -> Size {
  @cells.partition_point(cell => cell.is_before(x, y))
}

// Returns the index of the cell that has this corner.
pub fn Grid.find(self, x: Int, y: Int) -> Size? {
  claim if result is some(found) {
    found < @cells.size and @cells[found].corner.x == x and @cells[found].corner.y == y
  }

  claim every at, cell in @cells {
    if cell.corner.x == x and cell.corner.y == y { result == at }
  }

  at = @seek(x, y)
  corner = (try @cells.get(at)).corner
  if corner.x == x and corner.y == y { at } else { none }
}

pub fn Grid.population(self) -> Int { @cells.sum(cell => Int(cell.population)) }

// Whether the two grids divide the land into the same cells.
pub fn Grid.lines_up_with(self, other: Grid) -> Bool {
  if @cell_size != other.cell_size { return false }
  (some(a), some(b)) = (@cells.first(), other.cells.first()) else return true
  are_aligned(a.corner, b.corner, @cell_size)
}

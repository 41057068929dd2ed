// The villages, and what each has of the grid: the cells whose midpoints it holds, and its shares
// of cells by area. division.stet turns either of those into residents.
import ./grid { Grid }
import ./polygons { Polygon }
import ./shares { Share, Squares }
import ./units { Percent, Position }

pub data Village {
  id: Text,  // This identifies the village from year to year.
  name: Text,
  farm_percent: Percent,  // The share of its workers who farm.
  boundary: List<Polygon>,
}

fn Village.has_boundary(self) -> Bool { @boundary.any(part => not part.is_empty()) }

fn Village.cells(self, grid: Grid) -> List<Size> { @boundary.flat_map(part => part.cells(grid)) }

pub type VillageError = repeated(Text) | empty_boundary(Text) | overlap(Text, Text, Position)

pub VillageError is Shown {
  fn text(self) -> Text {
    match self {
      :repeated(id) => "village {id} is listed twice"
      :empty_boundary(id) => "village {id} has an empty boundary"
      :overlap(a, b, corner) => "villages {a} and {b} both cover the cell at {corner}"
    }
  }
}

// The villages are kept in the order of their ids, so nothing that reads them can depend on the
// order of the input. Other modules refer to a village by its index here.
pub type Villages { pub readonly all: List<Village> }
  claim every at in 1..@all.size { comes_before(@all[at - 1], @all[at]) }

  // A village whose shape was lost would pass for a rural one where nobody lives.
  claim every village in @all { village.has_boundary() }

pub fn Villages.new(take all: List<Village>) -> Villages fails VillageError {
  // No village is lost, changed or made up.
  claim if succeeds { is_permutation(result.all, old all) }

  all.sort_with(comes_before)
  for at in 1..all.size {
    if not comes_before(all[at - 1], all[at]) { fail VillageError.repeated(all[at].id) }
  }

  for village in all {
    if not village.has_boundary() { fail VillageError.empty_boundary(village.id) }
  }

  Villages { all }
}

// The same villages in another order make the same Villages.
pub fn order_is_ignored(a: [Village], b: [Village]) -> ProofOnly<Bool> {
  proved require is_permutation(a, b)
  claim if succeeds { result }

  first = Villages.new(a)
  second = Villages.new(b)
  proof permutation_sorted(first.all, second.all, comes_before)
  proof_only(identical(first, second))
}

fn comes_before(a: Village, b: Village) -> Bool { a.id < b.id }

pub fn Villages.find(self, id: Str) -> Size? {
  claim if result is some(found) { found < @all.size and @all[found].id == id }
  claim every at, village in @all {
    if village.id == id { result == at }
  }

  at = @all.partition_point(village => village.id < id)
  if @all.get(at)?.id == id { at } else { none }
}

// Returns the village that holds each cell's midpoint, or none if it's outside them all. An overlap
// is refused, since any choice between the two villages would be a guess.
pub fn Villages.owners(self, grid: Grid) -> List<Size?> fails VillageError {
  claim if succeeds { result.size == grid.cells.size }

  claim if succeeds {
    every at, owner in result { (owner is not none) == covers(@all, grid, at) }
  }

  // A cell's owner is the one village that covers it.
  claim if succeeds {
    every at, owner in result {
      if owner is some(index) { index < @all.size and @all[index].cells(grid).has(at) }
    }
  }

  claim if succeeds {
    every index, village in @all {
      every at in village.cells(grid) { result.get(at) is some(owner) and owner == index }
    }
  }

  var owners = List<Size?>.filled(grid.cells.size, none)
  for index, village in @all {
    for at in village.cells(grid) {
      if owners[at] is some(other) and other != index {
        fail VillageError.overlap(@all[other].id, village.id, grid.cells[at].corner)
      }

      owners[at] = index
    }
  }

  owners
}

// Returns each cell's shares, in the order of the villages. A cell is refused if more than
// `max_overlap` of its squares are in several of them.
internal fn Villages.shares(self, grid: Grid, max_overlap: Squares) -> List<List<Share>>
    fails VillageError {
  shares.measure(@all.map(village => village.boundary), grid, max_overlap) catch overlap {
    corner = grid.cells[overlap.cell].corner
    fail VillageError.overlap(@all[overlap.first].id, @all[overlap.second].id, corner)
  }
}

// Returns the first village that has neither the midpoint nor a share of any cell.
internal fn Villages.first_off_grid(self, grid: Grid) -> Village? {
  has_share = shares.have_shares(@all.map(village => village.boundary), grid)
  for index, village in @all {
    if not has_share[index] and village.cells(grid).is_empty() { return village }
  }

  none
}

pub spec fn covers(all: [Village], grid: Grid, at: Int) -> Bool {
  any index in 0..all.size { all[index].cells(grid).has(at) }
}

// Returns, for each cell, whether any village covers its midpoint.
pub fn Villages.coverage(self, grid: Grid) -> List<Bool> {
  claim result.size == grid.cells.size
  claim every at, is_covered in result { is_covered == covers(@all, grid, at) }

  var is_covered = List.filled(grid.cells.size, false)
  for village in @all {
    spec so_far = is_covered
    cells = village.cells(grid)
    for step, at in cells {
      invariant every other, found in is_covered {
        found == (so_far[other] or cells[..step].has(other))
      }

      is_covered[at] = true
    }
  }

  is_covered
}

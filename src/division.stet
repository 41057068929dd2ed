// Divides each cell's residents among the villages.
import ./grid { Cell, Grid, LeastShare }
import ./shares { Share }
import ./units { Position }
import ./villages { Villages }

// A cell has residents, but no village covers it.
pub data Unclaimed { corner: Position }

pub Unclaimed is Shown {
  fn text(self) -> Text {
    "the cell at {@corner} has residents, but is outside every village"
  }
}

// The residents that a village gets of a cell. A village that gets none has no part.
pub data Part { cell: Size, village: Size, residents: u32 } where residents > 0

// `owners` has the village that each cell is named for. `parts` is in the order of the cells, and
// then of the villages.
pub data Division { owners: List<Size?>, parts: List<Part> }

type People = Decimal(0)

pub spec fn everyone(cells: [Cell]) -> Int { cells.sum(cell => cell.population) }

// Whether each cell's parts add up to its population, and together they have everyone.
pub spec fn add_up(parts: [Part], cells: [Cell]) -> Bool {
  (every part in parts { part.cell < cells.size })
    and (every at, cell in cells {
      parts.sum(part => if part.cell == at { part.residents } else { 0 }) == cell.population
    })
    and parts.sum(part => part.residents) == everyone(cells)
}

// Whether each part is a whole cell, and goes to its owner.
spec fn go_to_owners(parts: [Part], cells: [Cell], owners: [Size?]) -> Bool {
  every part in parts {
    part.cell < cells.size
      and part.residents == cells[part.cell].population
      and owners.get(part.cell) is some(owner)
      and owner == part.village
  }
}

// A square is a hundredth of a percent of its cell, and `units` are millionths of a percent.
spec fn is_sliver(share: Share, held: [Share], least: LeastShare) -> Bool {
  share.squares * 10_000 < least.units and any other in held { other.squares > share.squares }
}

// The shares among which a cell's exact proportions are taken.
spec fn counted(held: [Share], least: LeastShare) -> [Share] {
  held.filter(share => not is_sliver(share, held, least))
}

// Whether each part is in proportion to its village's counted share, and each counted share has
// such a part, unless it's due less than one resident. `held` has each cell's shares.
spec fn follow_shares(
  parts: [Part],
  cells: [Cell],
  held: [List<Share>],
  least: LeastShare,
) -> Bool {
  held.size == cells.size
    and (every part in parts {
      part.cell < cells.size
        and has_share(part, cells[part.cell].population, counted(held[part.cell], least))
    })
    and every at, cell in cells {
      are_served(counted(held[at], least), at, cell.population, parts)
    }
}

spec fn has_share(part: Part, population: Int, held: [Share]) -> Bool {
  any share in held {
    share.village == part.village and is_fair(part.residents, population, share, held)
  }
}

spec fn are_served(held: [Share], cell: Int, population: Int, parts: [Part]) -> Bool {
  every share in held {
    is_fair(0, population, share, held) or any part in parts {
      part.cell == cell
        and part.village == share.village
        and is_fair(part.residents, population, share, held)
    }
  }
}

// Whether that many residents are less than one from the share's exact proportion.
spec fn is_fair(residents: Int, population: Int, share: Share, held: [Share]) -> Bool {
  total = held.sum(other => other.squares)
  (residents - 1) * total < population * share.squares < (residents + 1) * total
}

pub fn divide(township: Villages, grid: Grid) -> Division {
  claim if succeeds {
    result.owners.size == grid.cells.size and add_up(result.parts, grid.cells)
  }

  claim if succeeds and grid.cut_cells is :midpoint {
    result.owners == township.owners(grid) and go_to_owners(result.parts, grid.cells, result.owners)
  }

  claim if succeeds and grid.cut_cells is :area {
    township.shares(grid, shares.allowed_overlap) returns held
      and follow_shares(result.parts, grid.cells, held, grid.least_share_percent)
  }

  match grid.cut_cells {
    :midpoint => by_midpoint(grid, township.owners(grid))
    :area => by_area(grid, township.shares(grid, shares.allowed_overlap))
  }
}

fn by_midpoint(grid: Grid, take owners: List<Size?>) -> Division {
  claim if succeeds {
    identical(result.owners, old owners)
      and add_up(result.parts, grid.cells)
      and go_to_owners(result.parts, grid.cells, result.owners)
  }

  var parts = List<Part>()
  for at, cell in grid.cells {
    if cell.population == 0 { continue }
    village = owners[at] else fail Unclaimed { corner: cell.corner }
    parts.push(Part { cell: at, village, residents: cell.population })
  }

  Division { owners, parts }
}

fn by_area(grid: Grid, held: [List<Share>]) -> Division {
  proved require held.size == grid.cells.size
  claim if succeeds {
    result.owners.size == grid.cells.size
      and add_up(result.parts, grid.cells)
      and follow_shares(result.parts, grid.cells, held, grid.least_share_percent)
  }

  // A cell that has no sliver is split among all its shares, in a way that can't see the setting.
  claim if succeeds {
    every at, cell in grid.cells {
      if cell.population > 0
          and not held[at].any(share => is_sliver(share, held[at], grid.least_share_percent)) {
        result.parts.filter(part => part.cell == at) == split(at, cell.population, held[at])
      }
    }
  }

  var parts = List<Part>()
  for at, cell in grid.cells {
    invariant add_up(parts, grid.cells[..at])
    invariant follow_shares(parts, grid.cells[..at], held[..at], grid.least_share_percent)

    if cell.population == 0 { continue }
    if held[at].is_empty() { fail Unclaimed { corner: cell.corner } }
    parts.append(split(at, cell.population, receiving(held[at], grid.least_share_percent)))
  }

  // The shares are in the order of the ids, so a tie goes to the first.
  owners = held.map(found => found.max_by(share => share.squares)?.village)
  Division { owners, parts }
}

// Returns the shares that split a cell's residents, which are those that aren't slivers. The
// largest never is one, so every resident is counted somewhere.
fn receiving(held: [Share], least: LeastShare) -> List<Share> {
  claim result == counted(held, least)

  // Nothing is left out if there's no sliver, and at 0 there never is.
  claim if least == 0 or not held.any(share => is_sliver(share, held, least)) { result == held }

  largest = held.max_by(share => share.squares) else return []
  held.filter(share => share.percent() >= least or share.squares == largest.squares)
}

// Each part is rounded down, and those left over go to the largest fractions, ties to the first.
fn split(cell: Size, population: u32, held: [Share]) -> List<Part> {
  claim result.sum(part => part.residents) == population
  claim every part in result { part.cell == cell and has_share(part, population, held) }
  claim are_served(held, cell, population, result)

  amounts = People.units(population).split_by_weights(held.map(share => Int(share.squares)))
    else panic("the cell has a share")
  var parts = List<Part>()
  for at, share in held {
    residents = u32(amounts[at].units)
    if residents > 0 { parts.push(Part { cell, village: share.village, residents }) }
  }

  parts
}

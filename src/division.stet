// Divides each cell's residents among the villages.
import ./grid { Cell, Grid }
import ./shares { Share }
import ./units { Position }
import ./villages { Villages }

// A cell has residents, but no village covers it.
pub data Unclaimed { corner: Position }

pub Unclaimed is Shown {
  fn text(self) -> Text {
    "the cell at {@corner} has residents, but is outside every village"
  }
}

// The residents that a village gets of a cell. A village that gets none has no part.
pub data Part { cell: Size, village: Size, residents: u32 } where residents > 0

// `owners` has the village that each cell is named for. `parts` is in the order of the cells, and
// then of the villages.
pub data Division { owners: List<Size?>, parts: List<Part> }

type People = Decimal(0)

pub spec fn everyone(cells: [Cell]) -> Int { cells.sum(cell => cell.population) }

// Whether each cell's parts add up to its population, and together they have everyone.
pub spec fn add_up(parts: [Part], cells: [Cell]) -> Bool {
  (every part in parts { part.cell < cells.size })
    and (every at, cell in cells {
      parts.sum(part => if part.cell == at { part.residents } else { 0 }) == cell.population
    })
    and parts.sum(part => part.residents) == everyone(cells)
}

pub fn divide(township: Villages, grid: Grid) -> Division {
  claim if succeeds {
    result.owners.size == grid.cells.size and add_up(result.parts, grid.cells)
  }

  match grid.cut_cells {
    :midpoint => by_midpoint(grid, township.owners(grid))
    :area => by_area(grid, township.shares(grid, shares.tolerance))
  }
}

fn by_midpoint(grid: Grid, take owners: List<Size?>) -> Division {
  // A cell's owner gets all of its residents.
  claim if succeeds {
    every part in result.parts {
      part.cell < grid.cells.size
        and result.owners.get(part.cell) is some(owner)
        and owner == part.village
        and part.residents == grid.cells[part.cell].population
    }
  }

  var parts = List<Part>()
  for at, cell in grid.cells {
    if cell.population == 0 { continue }
    village = owners[at] else fail Unclaimed { corner: cell.corner }
    parts.push(Part { cell: at, village, residents: cell.population })
  }

  Division { owners, parts }
}

fn by_area(grid: Grid, held: [List<Share>]) -> Division {
  var parts = List<Part>()
  for at, cell in grid.cells {
    if cell.population == 0 { continue }
    if held[at].is_empty() { fail Unclaimed { corner: cell.corner } }
    parts.append(split(at, cell.population, held[at]))
  }

  // The shares are in the order of the ids, so a tie goes to the first.
  owners = held.map(found => found.max_by(share => share.squares)?.village)
  Division { owners, parts }
}

// Each part is rounded down, and those left over go to the largest fractions, ties to the first.
fn split(cell: Size, population: u32, held: [Share]) -> List<Part> {
  amounts = People.units(population).split_by_weights(held.map(share => Int(share.squares)))
    else panic("the cell has a share")
  var parts = List<Part>()
  for at, share in held {
    residents = u32(amounts[at].units)
    if residents > 0 { parts.push(Part { cell, village: share.village, residents }) }
  }

  parts
}

// A qualifying center is a group of linked dense cells that has enough residents.
import ./grid { Grid }
import ./links { Direction }
import ./thresholds { Thresholds }

// `cells` are indexes of the grid's cells.
pub data Center { cells: List<Size>, population: Int }

// Returns the qualifying centers, in the order of their first cells in the grid.
pub fn find_all(grid: Grid, thresholds: Thresholds) -> List<Center> {
  var centers = List<Center>(), is_taken = List.filled(grid.cells.size, false)
  for seed, cell in grid.cells {
    if is_taken[seed] or not thresholds.is_dense(cell, grid.cell_size) { continue }
    cells = take_group(grid, thresholds, seed, edit is_taken)
    population = cells.sum(at => Int(grid.cells[at].population))
    if population >= thresholds.center_population { centers.push(Center { cells, population }) }
  }

  centers
}

// Returns the dense cells that can be reached from `seed` through other dense cells.
fn take_group(grid: Grid, thresholds: Thresholds, seed: Size, edit is_taken: [Bool]) -> List<Size> {
  var group: List<Size> = [seed], next = 0
  is_taken[seed] = true
  while next < group.size {
    for direction in Direction.all {
      link = links.follow(grid, thresholds, group[next], direction) else continue
      if not is_taken[link.to] and thresholds.is_dense(grid.cells[link.to], grid.cell_size) {
        is_taken[link.to] = true
        group.push(link.to)
      }
    }

    next += 1
  }

  group
}

// Returns the center's most populous cell, by which a report names it.
pub fn Center.heart(self, grid: Grid) -> Size {
  @cells.min_by(at => (-Int(grid.cells[at].population), at)) else panic("a center has a cell")
}

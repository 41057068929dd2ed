// A qualifying center is a group of linked dense cells that has enough residents.
import ./grid { Grid }
import ./links { Direction }
import ./thresholds { Thresholds }

// `cells` are indexes of the grid's cells.
pub data Center { cells: List<Size>, population: Int }

// What a center has to be.
pub spec fn qualifies(center: Center, grid: Grid, thresholds: Thresholds) -> Bool {
  is_dense_group(center.cells, grid, thresholds)
    and center.population == center.cells.sum(at => residents_at(grid, at))
    and center.population >= thresholds.center_population
}

// Each cell is dense and built-up, is listed once, and is linked to one that's listed before it.
pub spec fn is_dense_group(cells: [Size], grid: Grid, thresholds: Thresholds) -> Bool {
  cells.size > 0
    and (every at in cells {
      at < grid.cells.size
        and links.is_built_up_land(grid.cells[at], thresholds)
        and residents_at(grid, at) * 1000 * 1000
          >= thresholds.center_density * grid.cell_size * grid.cell_size
    })
    and (every i in 0..cells.size {
      every j in 0..i { cells[j] != cells[i] }
    })
    and (every i in 1..cells.size {
      any j in 0..i { links.are_linked(cells[j], cells[i], grid, thresholds) }
    })
}

pub spec fn residents_at(grid: Grid, at: Int) -> Int {
  if 0 <= at < grid.cells.size { grid.cells[at].population } else { 0 }
}

// Returns the qualifying centers, in the order of their first cells in the grid.
pub fn find_all(grid: Grid, thresholds: Thresholds) -> List<Center> {
  claim every center in result { qualifies(center, grid, thresholds) }

  var centers = List<Center>(), is_taken = List.filled(grid.cells.size, false)
  for seed, cell in grid.cells {
    if is_taken[seed] or not thresholds.is_dense(cell, grid.cell_size) { continue }
    cells = take_group(grid, thresholds, seed, edit is_taken)
    population = cells.sum(at => Int(grid.cells[at].population))
    if population >= thresholds.center_population { centers.push(Center { cells, population }) }
  }

  centers
}

// Returns the dense cells that can be reached from `seed` through other dense cells.
fn take_group(grid: Grid, thresholds: Thresholds, seed: Size, edit is_taken: [Bool]) -> List<Size> {
  proved require seed < grid.cells.size and thresholds.is_dense(grid.cells[seed], grid.cell_size)
  claim is_dense_group(result, grid, thresholds)

  var group: List<Size> = [seed], next = 0
  is_taken[seed] = true
  while next < group.size {
    invariant is_dense_group(group, grid, thresholds)
    invariant every at in group { at < is_taken.size and is_taken[at] }

    for direction in Direction.all {
      link = links.follow(grid, thresholds, group[next], direction) else continue
      if not is_taken[link.to] and thresholds.is_dense(grid.cells[link.to], grid.cell_size) {
        is_taken[link.to] = true
        group.push(link.to)
      }
    }

    next += 1
  }

  group
}

// Returns the center's most populous cell, by which a report names it.
pub fn Center.heart(self, grid: Grid) -> Size {
  @cells.min_by(at => (-Int(grid.cells[at].population), at)) else panic("a center has a cell")
}

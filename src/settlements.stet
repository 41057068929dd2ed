// Grows settlements outward from the qualifying centers, and remembers how each cell was reached.
import ./centers { Center }
import ./grid { Grid }
import ./links { Direction, Link }
import ./thresholds { Thresholds }

// How a cell is reached from its nearest center. A center's own cells have no last link.
type Route { center: Size, link_count: Size, last_link: Link? }

// `routes` has an item for each cell of the grid, which is none outside the settlements.
pub type Settlements {
  pub readonly grid: Grid,
  pub readonly thresholds: Thresholds,
  pub readonly centers: List<Center>,
  routes: List<Route?>,
}

// The links lead from `start`, which is a cell of the center, to the cell that was asked about.
// `center` is an index of `Settlements.centers`.
pub data Chain { center: Size, start: Size, links: List<Link> }

// The search is breadth-first, so each chain has the fewest links that it can.
pub fn grow(take grid: Grid, take thresholds: Thresholds) -> Settlements {
  claim identical(result.grid, old grid) and identical(result.thresholds, old thresholds)

  found = centers.find_all(grid, thresholds)
  var routes = List<Route?>.filled(grid.cells.size, none), queue = List<Size>()
  for center, each_center in found {
    for at in each_center.cells {
      routes[at] = Route { center, link_count: 0, last_link: none }
      queue.push(at)
    }
  }

  var next = 0
  while next < queue.size {
    from = queue[next]
    Route { center, link_count, .. } = routes[from] else panic("a cell in the queue has a route")
    for direction in Direction.all {
      link = links.follow(grid, thresholds, from, direction) else continue
      to = link.to
      if routes[to] is none {
        routes[to] = Route { center, link_count: link_count + 1, last_link: link }
        queue.push(to)
      }
    }

    next += 1
  }

  Settlements { grid, thresholds, centers: found, routes }
}

// Returns the number of links between a cell and its nearest center, or none if the cell isn't
// inside a settlement.
pub fn Settlements.distance(self, cell: Size) -> Size? {
  require cell < @grid.cells.size

  @routes[cell]?.link_count
}

// Returns the chain from the nearest center, or none if the cell isn't inside a settlement.
pub fn Settlements.chain_to(self, cell: Size) -> Chain? {
  require cell < @grid.cells.size

  center = try @routes[cell]?.center
  var start = cell, path = List<Link>()
  while @routes[start] is some(route) and route.last_link is some(link) {
    path.push(link)
    start = link.from
  }

  Chain { center, start, links: path.reversed() }
}

// Grows settlements outward from the qualifying centers, and remembers how each cell was reached.
import ./centers { Center }
import ./grid { Grid }
import ./links { Direction, Link }
import ./thresholds { Thresholds }

// How a cell is reached from its nearest center. A center's own cells have no last link.
type Route { center: Size, link_count: Size, last_link: Link? }

// `routes` has an item for each cell of the grid, which is none outside the settlements.
pub type Settlements {
  pub readonly grid: Grid,
  pub readonly thresholds: Thresholds,
  pub readonly centers: List<Center>,
  routes: List<Route?>,
}
  claim every center in @centers { centers.qualifies(center, @grid, @thresholds) }
  claim are_sound(@routes, @centers, @grid, @thresholds)

  // A settlement holds all of its center, and doesn't stop short of any link.
  claim holds_centers(@routes, @centers)
  claim every at in 0..@routes.size {
    if is_reached(@routes, at) { is_spread_from(at, @routes, @grid, @thresholds) }
  }

spec fn is_reached(routes: [Route?], at: Int) -> Bool {
  0 <= at < routes.size and routes[at] is not none
}

spec fn holds_centers(routes: [Route?], found: [Center]) -> Bool {
  every center in found {
    every at in center.cells { is_reached(routes, at) }
  }
}

spec fn is_spread_from(at: Int, routes: [Route?], grid: Grid, thresholds: Thresholds) -> Bool {
  every link: Link {
    if link.from == at and links.is_direct(link, grid, thresholds) { is_reached(routes, link.to) }
  }
}

// Each route either starts in its center, or adds one link to a shorter route from that center.
spec fn are_sound(routes: [Route?], found: [Center], grid: Grid, thresholds: Thresholds) -> Bool {
  routes.size == grid.cells.size and every at in 0..routes.size {
    if routes[at] is some(route) {
      route.center < found.size
        and if route.last_link is some(link) {
          link.to == at
            and links.is_sound(link, grid, thresholds)
            and routes[link.from] is some(previous)
            and previous.center == route.center
            and previous.link_count + 1 == route.link_count
        } else {
          found[route.center].cells.has(at)
        }
    }
  }
}

// The links lead from `start`, which is a cell of the center, to the cell that was asked about.
// `center` is an index of `Settlements.centers`.
pub data Chain { center: Size, start: Size, links: List<Link> }

// Whether the chain leads without a break from a qualifying center to the cell.
pub spec fn Settlements.is_chain_to(self, chain: Chain, cell: Int) -> Bool {
  chain.center < @centers.size
    and centers.qualifies(@centers[chain.center], @grid, @thresholds)
    and @centers[chain.center].cells.has(chain.start)
    and (every at, link in chain.links {
      links.is_sound(link, @grid, @thresholds) and link.from == chain.reached_after(at)
    })
    and chain.reached_after(chain.links.size) == cell
}

pub spec fn Chain.reached_after(self, link_count: Int) -> Int {
  if 0 < link_count <= @links.size { @links[link_count - 1].to } else { @start }
}

// The search is breadth-first, so each chain has the fewest links that it can.
pub fn grow(take grid: Grid, take thresholds: Thresholds) -> Settlements {
  claim identical(result.grid, old grid) and identical(result.thresholds, old thresholds)

  found = centers.find_all(grid, thresholds)
  var routes = List<Route?>.filled(grid.cells.size, none), queue = List<Size>()
  for center, each_center in found {
    invariant holds_centers(routes, found[..center]) and is_queued(routes, queue)

    for step, at in each_center.cells {
      invariant holds_centers(routes, found[..center]) and is_queued(routes, queue)
      invariant every cell in each_center.cells[..step] { is_reached(routes, cell) }

      routes[at] = Route { center, link_count: 0, last_link: none }
      queue.push(at)
    }
  }

  var next = 0
  while next < queue.size {
    invariant are_sound(routes, found, grid, thresholds)
    invariant holds_centers(routes, found) and is_queued(routes, queue)
    invariant every done in 0..next { is_spread_from(queue[done], routes, grid, thresholds) }

    spread(queue[next], edit routes, edit queue, found, grid, thresholds)
    next += 1
  }

  Settlements { grid, thresholds, centers: found, routes }
}

// Gives a route to each neighbor of `from` that has none, and adds it to the queue.
fn spread(
  from: Size,
  edit routes: [Route?],
  edit queue: List<Size>,
  found: [Center],
  grid: Grid,
  thresholds: Thresholds,
) {
  proved require are_sound(routes, found, grid, thresholds) and is_queued(routes, queue)
  claim are_sound(routes, found, grid, thresholds) and is_queued(routes, queue)
  claim keeps_reach(routes, old routes) and (old queue).is_prefix_of(queue)
  claim is_spread_from(from, routes, grid, thresholds)

  Route { center, link_count, .. } = routes[from] else panic("a cell in the queue has a route")
  for turn, direction in Direction.all {
    // A route is never replaced, so the routes that build on it stay sound.
    invariant are_sound(routes, found, grid, thresholds) and is_queued(routes, queue)
    invariant routes[from] is some(route)
      and route.center == center
      and route.link_count == link_count
    invariant every link: Link {
      is_tried = link.from == from and Int(link.direction) < turn
      if is_tried and links.is_direct(link, grid, thresholds) { is_reached(routes, link.to) }
    }

    link = links.follow(grid, thresholds, from, direction) else continue
    to = link.to
    if routes[to] is none {
      routes[to] = Route { center, link_count: link_count + 1, last_link: link }
      queue.push(to)
    }
  }
}

spec fn is_queued(routes: [Route?], queue: [Size]) -> Bool {
  every at in 0..routes.size {
    if is_reached(routes, at) { queue.has(at) }
  }
}

spec fn keeps_reach(routes: [Route?], before: [Route?]) -> Bool {
  every at in 0..before.size {
    if is_reached(before, at) { is_reached(routes, at) }
  }
}

// Returns the number of links between a cell and its nearest center, or none if the cell isn't
// inside a settlement.
pub fn Settlements.distance(self, cell: Size) -> Size? {
  require cell < @grid.cells.size
  claim (result is not none) == is_reached(@routes, cell)

  @routes[cell]?.link_count
}

// Returns the chain from the nearest center, or none if the cell isn't inside a settlement.
pub fn Settlements.chain_to(self, cell: Size) -> Chain? {
  require cell < @grid.cells.size
  claim (result is none) == (@distance(cell) is none)
  claim if result is some(chain) { @is_chain_to(chain, cell) }
  claim terminates

  center = try @routes[cell]?.center
  var start = cell, path = List<Link>()
  while @routes[start] is some(route) and route.last_link is some(link) {
    invariant start < @routes.size and @routes[start] is some(here) and here.center == center
    invariant every at, step in path {
      links.is_sound(step, @grid, @thresholds)
        and step.to == if at == 0 { cell } else { path[at - 1].from }
    }

    invariant start == if path.size == 0 { cell } else { path[path.size - 1].from }
    decreases @distance(start) else 0

    path.push(link)
    start = link.from
  }

  Chain { center, start, links: path.reversed() }
}

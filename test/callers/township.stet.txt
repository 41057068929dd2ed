// The township of README.md's example, with a choice of grid and villages.
import census/urban_rural {
  Cell, Grid, Point, Polygon, Position, Survey, Thresholds, Village, Villages,
}

// The village runs from `west` to `east`, in meters.
pub fn village(id: Str, name: Str, west: Int, east: Int) -> Village {
  outline = [(west, 0), (east, 0), (east, 100), (west, 100)][..]
    .map(((x, y)) => Point { x: x * 1000, y: y * 1000 })
  Village { id, name, farm_percent: 12, boundary: [Polygon { rings: [outline] }] }
}

pub const cells: List<Cell> = [
  Cell { corner: Position { x: 0, y: 0 }, population: 1500, built_up: 90 },
  Cell { corner: Position { x: 100, y: 0 }, population: 40, built_up: 60 },
]

pub fn survey(grid: Grid, villages: [Village]) -> Survey {
  thresholds = Thresholds {
    built_up_percent: 50,
    gap_meters: Map.of_pairs([("river", 200)]),
    center_density: 30_000,
    center_population: 1500,
    urban_percent: 60,
    urban_farm_percent: 30,
    fringe_percent: 20,
    standalone_population: 700,
    standalone_farm_percent: 10,
  }

  Survey { grid, villages: Villages.new(villages), thresholds }
}

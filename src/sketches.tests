// Helpers that let a test draw its input.
import ./census { Survey }
import ./grid { Cell, Grid, LeastShare }
import ./shapes { rectangle }
import ./thresholds { Thresholds }
import ./units { Percent, Position }
import ./villages { Village, Villages }

pub fn usual_thresholds() -> Thresholds {
  Thresholds {
    built_up_percent: 50,
    gap_meters: Map.of_pairs([("river", 200), ("railway", 100)]),
    center_density: 10_000,
    center_population: 200,
    urban_percent: 50,
    urban_farm_percent: 30,
    fringe_percent: 20,
    standalone_population: 300,
    standalone_farm_percent: 10,
  }
}

// Each character is a cell of 100 meters, and the last row begins at (0, 0).
//
//     C  dense, with 100 residents        ~  river
//     #  built-up, with 10 residents      =  railway
//     _  built-up, with no residents      ^  ridge, which may not be bridged
//     .  farmland, with 10 residents      -  bare, with no residents
//
// A space isn't listed.
pub fn sketch_cells(rows: [Str]) -> List<Cell> {
  var cells = List<Cell>()
  for row_number, row in rows {
    for column, symbol in row.bytes {
      corner = Position { x: column * 100, y: (rows.size - 1 - row_number) * 100 }
      cells.push(match symbol {
        'C' => Cell { corner, population: 100, built_up: 90 }
        '#' => Cell { corner, population: 10, built_up: 50 }
        '_' => Cell { corner, population: 0, built_up: 70 }
        '.' => Cell { corner, population: 10, built_up: 49.999999 }
        '-' => Cell { corner, population: 0, built_up: 0 }
        '~' => Cell { corner, population: 0, built_up: 0, gap: "river" }
        '=' => Cell { corner, population: 0, built_up: 0, gap: "railway" }
        '^' => Cell { corner, population: 0, built_up: 0, gap: "ridge" }
        ' ' => continue
        else => panic("that symbol has no meaning")
      })
    }
  }

  cells
}

pub fn sketch(rows: [Str]) -> Grid { Grid.new(100, sketch_cells(rows)) }

// A village from `west` to `east` in meters, which needn't be on the edges of cells.
pub fn band(id: Str, west: Int, east: Int, farm_percent: Percent = 20) -> Village {
  Village { id, name: id.upper_ascii(), farm_percent, boundary: [rectangle(west, 0, east, 10_000)] }
}

// A village that covers a sketch's columns from `west` up to, but not including, `east`.
pub fn strip(id: Str, west: Int, east: Int, farm_percent: Percent = 20) -> Village {
  band(id, west * 100, east * 100, farm_percent)
}

pub fn survey_by_area(rows: [Str], take villages: List<Village>, least: LeastShare = 0) -> Survey {
  Survey { ..survey([], villages), grid: Grid.new(100, sketch_cells(rows), :area, least) }
}

pub fn survey(rows: [Str], take villages: List<Village>) -> Survey {
  Survey { grid: sketch(rows), villages: Villages.new(villages), thresholds: usual_thresholds() }
}

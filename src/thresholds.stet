// The official thresholds. A value that is exactly on a threshold meets it.
import json { Json }
import ./grid { Cell, CellSize }
import ./units { Percent }

const square_meters_per_km2 = 1_000_000

pub data Thresholds {
  built_up_percent: Percent,  // The least share of a cell that makes it built-up.
  gap_meters: Map<Text, u32>,  // The greatest width of each kind of gap that may be bridged.
  center_density: u32,  // The fewest residents per square kilometer in each cell of a center.
  center_population: u32,  // The fewest residents of a whole center.
  urban_percent: Percent,  // The least share of an urban village's residents in a settlement.
  urban_farm_percent: Percent,  // The greatest farm share of such a village.
  fringe_percent: Percent,  // The least share of a fringe village's residents in a settlement.
  standalone_population: u32,  // The fewest residents of a village that is urban by itself.
  standalone_farm_percent: Percent,  // The greatest farm share of such a village.
} where fringe_percent <= urban_percent, "fringe_percent is above urban_percent"

pub Thresholds is Json

// Where nobody lives, a gap stays a gap however much of it is paved, and bare land is like land
// that isn't listed, even at a threshold of 0.
pub fn Thresholds.is_built_up(self, cell: Cell) -> Bool {
  cell.built_up >= @built_up_percent
    and (cell.population > 0 or (cell.gap is none and cell.built_up > 0))
}

// Whether the cell can be part of a center.
pub fn Thresholds.is_dense(self, cell: Cell, cell_size: CellSize) -> Bool {
  area = i128(cell_size) * cell_size
  @is_built_up(cell) and i128(cell.population) * square_meters_per_km2 >= area * @center_density
}

// Whether the cell can be part of a gap that's bridged, if the gap isn't too wide.
pub fn Thresholds.is_permitted_gap(self, cell: Cell) -> Bool {
  not @is_built_up(cell) and cell.gap is some(kind) and @gap_meters.has(kind)
}

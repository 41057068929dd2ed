// Builds a Survey from the text of one year's four files. years.stet makes the remaining checks.
import csv
import json { Json }
import ./census { Survey }
import ./geojson { Feature }
import ./grid { Cell, CellSize, CutCells, Grid, LeastShare }
import ./thresholds { Thresholds }
import ./units { Meters, Percent, Position }
import ./villages { Village, Villages }

pub table File | file_name: Str {
  settings     | "settings.json"
  grid         | "grid.csv"
  boundaries   | "boundaries.geojson"
  farm_shares  | "farm_shares.csv"
}

pub data Texts { settings: Text, grid: Text, boundaries: Text, farm_shares: Text }
pub data InputError { file: File, message: Text }

data Settings {
  cell_size: CellSize,
  cut_cells: CutCells = :midpoint,
  least_share_percent: LeastShare = 0,
  thresholds: Thresholds,
}
  where cut_cells is :area or least_share_percent == 0,
    "least_share_percent must be 0 unless cut_cells is \"area\""

data GridRow { x: Meters, y: Meters, population: u32, built_up_percent: Percent, gap: Text? }
data FarmRow { id: Text, farm_percent: Percent }

Settings is Json
GridRow is csv.Csv
FarmRow is csv.Csv

const trimmed = csv.RecordOptions { trim_cells: true }

pub spec fn is_at_true_size(land: Grid) -> Bool {
  land.cells.size < 2 or every size: Int {
    if grid.line_up_at(land.cells, size) { size <= land.cell_size }
  }
}

pub fn decode(texts: Texts) -> Survey {
  claim if succeeds { is_at_true_size(result.grid) }

  settings = in_file(:settings, () => json.decode_strict<Settings>(texts.settings))
  cells = in_file(:grid, () => csv.decode<GridRow>(texts.grid, ',', trimmed))
    .map(row => row.cell(settings.thresholds))
  features = in_file(:boundaries, () => geojson.parse(texts.boundaries))
  farm_rows = in_file(:farm_shares, () => csv.decode<FarmRow>(texts.farm_shares, ',', trimmed))
  Survey {
    grid: build_grid(settings, cells),
    villages: join(features, farm_rows),
    thresholds: settings.thresholds,
  }
}

fn in_file<T, E: Shown>(file: File, read: fn() -> T fails E) -> T {
  read() catch e { fail InputError { file, message: "{e}" } }
}

// A kind of gap that the settings don't name is refused, since a misspelled river would otherwise
// cut villages off without a word.
fn GridRow.cell(self, thresholds: Thresholds) -> Cell {
  corner = Position { x: @x, y: @y }
  if @gap is some(kind) and not thresholds.gap_meters.has(kind) {
    message = "gap_meters doesn't list \"{kind}\", the gap at {corner}. Give it 0 to forbid it"
    fail InputError { file: :settings, message }
  }

  Cell { corner, population: @population, built_up: @built_up_percent, gap: @gap }
}

// With too small a size, no cells would touch, and every village would be cut off without a word.
fn build_grid(settings: Settings, take cells: List<Cell>) -> Grid {
  claim if succeeds { is_at_true_size(result) }

  Settings { cell_size, cut_cells, least_share_percent, .. } = settings
  if grid.largest_fit(cells) is some(largest) and largest > cell_size {
    message = "cell_size is {cell_size}, but the grid's cells all line up at {largest}. "
      + "If {cell_size} is right, list an empty cell beside another"
    fail InputError { file: :settings, message }
  }

  Grid.new(cell_size, cells, cut_cells, least_share_percent) catch e {
    fail InputError { file: :grid, message: "{e}" }
  }
}

// Each village must have exactly one boundary and one farm share.
fn join(features: [Feature], farm_rows: [FarmRow]) -> Villages {
  var shares = Map<Text, Percent>()
  for row in farm_rows {
    if shares.has(row.id) {
      fail InputError { file: :farm_shares, message: "village {row.id} is listed twice" }
    }

    shares[row.id] = row.farm_percent
  }

  all = features.map(feature => {
    farm_percent = shares.get(feature.id)
      else fail InputError { file: :farm_shares, message: "village {feature.id} is missing" }
    Village { id: feature.id, name: feature.name, farm_percent, boundary: feature.boundary }
  })

  joined = in_file(:boundaries, () => Villages.new(all))
  if farm_rows.first_where(row => joined.find(row.id) is none) is some(row) {
    fail InputError { file: :boundaries, message: "village {row.id} is missing" }
  }

  joined
}

// Finds what looks like a slip in a year's input, but may be true, and so isn't refused.
import ./census { Census }
import ./grid { Grid }
import ./input { File }
import ./thresholds { Thresholds }
import ./units { Percent }

// `file` is the one to check.
pub data Warning { file: File, message: Text }

pub fn list(year: Census) -> List<Warning> {
  limits = year.settlements.thresholds
  built_up = year.settlements.grid.cells.map(cell => cell.built_up)
  farms = year.villages.all.map(village => village.farm_percent)
  percentages = [
    limits.built_up_percent,
    limits.urban_percent,
    limits.urban_farm_percent,
    limits.fringe_percent,
    limits.standalone_farm_percent,
  ]

  fractions(:grid, "built_up_percent", built_up)
    + fractions(:farm_shares, "farm_percent", farms)
    + fractions(:settings, "percentage thresholds'", percentages)
    + narrow_widths(year.settlements.grid, limits)
}

// Returns one warning if the values look like fractions, or else none.
fn fractions(file: File, group: Str, values: [Percent]) -> List<Warning> {
  largest = values.max() else return []
  if largest == 0 or largest > 1 { return [] }
  message = "the {group} values look like fractions, since none is above 1. Write 90 for 90%"
  [Warning { file, message }]
}

// Returns a warning for each kind of gap that the grid uses, and that is permitted but can never be
// bridged, in the order of text.
fn narrow_widths(land: Grid, limits: Thresholds) -> List<Warning> {
  kinds = Set.of(land.cells.filter_map(cell => cell.gap))
  kinds.keys().sorted().filter_map(kind => {
    width = try limits.gap_meters.get(kind)
    if width == 0 or width >= land.cell_size { return none }
    message = "gap_meters permits {width} m of \"{kind}\", but cell_size is {land.cell_size}. "
      + "Gaps are measured in whole cells, so that bridges nothing"
    Warning { file: :settings, message }
  })
}

// Labels a township's villages as urban, fringe or rural. This is all that another project sees.
// Get a Survey from `parse`, pass it to `classify`, and pass two years' results to `compare`.
pub module

import ./src/census
import ./src/centers
import ./src/changes
import ./src/comparability
import ./src/cuts as cut_list
import ./src/division
import ./src/explanation
import ./src/grid
import ./src/history
import ./src/input
import ./src/labels
import ./src/links
import ./src/polygons
import ./src/settlements
import ./src/thresholds
import ./src/units
import ./src/villages
import ./src/warnings as warning_list
import ./src/years

// A survey, and its parts.
pub type Survey = census.Survey
pub type Texts = input.Texts
pub type Grid = grid.Grid
pub type CutCells = grid.CutCells
pub type Cell = grid.Cell
pub type Villages = villages.Villages
pub type Village = villages.Village
pub type Polygon = polygons.Polygon
pub type Point = polygons.Point
pub type Thresholds = thresholds.Thresholds

// Their quantities.
pub type Position = units.Position
pub type Meters = units.Meters
pub type Millimeters = polygons.Millimeters
pub type CellSize = grid.CellSize
pub type LeastShare = grid.LeastShare
pub type Percent = units.Percent
pub type SixPlaces = units.SixPlaces

// One year's answers.
pub type Census = census.Census
pub type Part = division.Part
pub type Cut = cut_list.Cut
pub type Warning = warning_list.Warning
pub type Label = labels.Label
pub type Reason = labels.Reason
pub type Headcount = labels.Headcount
pub type Totals = census.Totals
pub type Total = census.Total
pub type Settlements = settlements.Settlements
pub type Center = centers.Center
pub type Chain = settlements.Chain
pub type Link = links.Link
pub type Direction = links.Direction

// The changes between two years.
pub type History = history.History
pub type Standing = history.Standing
pub type Cause = history.Cause

// Why input is refused.
pub type InputError = input.InputError
pub type File = input.File
pub type GridError = grid.GridError
pub type VillageError = villages.VillageError
pub type Unclaimed = division.Unclaimed
pub type Incomparable = comparability.Incomparable

// Builds a Survey from the text of one year's four files. It refuses a village that lies on no
// listed cell, unless `classify` will refuse the survey for another reason.
pub fn parse(texts: Texts) -> Survey fails InputError { years.decode_then_check(texts) }

// Labels every village. The result's methods take a village's index in `villages.all`.
pub fn classify(take survey: Survey) -> Census fails Unclaimed | VillageError {
  census.classify(survey)
}

// Lists what looks like a slip in the year's input, but may be true.
pub fn warnings(classified: Census) -> List<Warning> { warning_list.list(classified) }

// Explains one village's label in words, with the chain of neighbors behind it.
pub fn explain(classified: Census, village: Size) -> Text {
  require village < classified.villages.all.size

  explanation.explain(classified, village)
}

// Lists each village's share and residents in the inhabited cells that boundaries cut.
pub fn cuts(classified: Census) -> List<Cut> { cut_list.list(classified) }

// Returns a history for each village of either year, in the order of their ids.
pub fn compare(earlier: Census, later: Census) -> List<History> fails Incomparable {
  changes.compare(earlier, later) catch refusal { fail refusal.for_library() }
}

// Says why `compare` refused these years, and names the setting or the cell to mend.
pub fn explain_refusal(failure: Incomparable, earlier: Census, later: Census) -> Text {
  comparability.explain(failure, earlier, later)
}

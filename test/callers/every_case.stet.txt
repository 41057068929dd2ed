// A caller may list every field of a survey, and every case of a failure. So this stops compiling
// if the library adds one.
import census/urban_rural { Incomparable, Survey }

pub fn cell_count(survey: Survey) -> Int {
  Survey { grid, villages: _, thresholds: _ } = survey
  grid.cells.size
}

pub fn is_overlap(failure: Incomparable) -> Bool {
  match failure {
    :earlier_overlap(:overlap(_, _, _)) => true
    :earlier_overlap(:repeated(_) | :empty_boundary(_)) | :different_cells | :new_gap(_) => false
  }
}

fn main() {}

// What a comparison reports: each village's standing as the causes of change are brought in.
import ./labels { Label }

// The causes, in the order in which they're brought in. Growth is any change in the grid, and
// comes first so that it's measured on the earlier boundaries. The farm shares describe the later
// boundaries, so they follow those.
pub type Cause = growth | boundaries | work | thresholds

pub data Standing { label: Label, residents: Size }

// A village's standing in the earlier year, and then after each cause. It's none while the village
// doesn't exist.
pub data History { id: Text, name: Text, stages: [Standing?; 5] }

pub fn History.earlier(self) -> Standing? { @stages[0] }
pub fn History.later(self) -> Standing? { @stages[4] }
pub fn History.before(self, cause: Cause) -> Standing? { @stages[Int(cause)] }
pub fn History.after(self, cause: Cause) -> Standing? { @stages[Int(cause) + 1] }

// Returns the causes that moved the label. A later one may have moved it back.
pub fn History.causes(self) -> List<Cause> {
  Cause.all.filter(cause => @before(cause)?.label != @after(cause)?.label)
}

pub fn History.residents_gained(self, cause: Cause) -> Int {
  (@after(cause)?.residents else 0) - (@before(cause)?.residents else 0)
}

// Returns the residents of one class at one stage, such as `history => history.after(:growth)`.
pub fn class_residents(histories: [History], label: Label, stage: fn(History) -> Standing?) -> Int {
  histories.sum(history => {
    if stage(history) is some(found) and found.label == label { Int(found.residents) } else { 0 }
  })
}

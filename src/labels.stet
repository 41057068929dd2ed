// The rule that labels one village, from its counts and its work.
import ./thresholds { Thresholds }
import ./units { Percent }

pub type Label = urban | fringe | rural

// The first row that applies decides.
pub table Reason        | label: Label {
  no_residents          | :rural
  connected             | :urban
  standalone            | :urban
  connected_but_farming | :fringe
  partly_connected      | :fringe
  barely_connected      | :rural
  not_connected         | :rural
}

// `connected` is how many of the residents live inside a settlement.
pub data Headcount { residents: Size = 0, connected: Size = 0 }

pub fn decide(count: Headcount, farm_percent: Percent, thresholds: Thresholds) -> Reason {
  // Whatever the thresholds, a village isn't urban or fringe with nobody there to make it so.
  claim if count.residents == 0 { result.label is :rural }
  claim if count.connected == 0 { result.label is :rural or result is :standalone }

  if count.residents == 0 { return :no_residents }

  is_well_connected = count.has_connected_share(thresholds.urban_percent)
  if is_well_connected and farm_percent <= thresholds.urban_farm_percent { return :connected }

  is_large = count.residents >= thresholds.standalone_population
  if is_large and farm_percent <= thresholds.standalone_farm_percent { return :standalone }

  if is_well_connected { return :connected_but_farming }
  if count.has_connected_share(thresholds.fringe_percent) { return :partly_connected }
  if count.connected > 0 { :barely_connected } else { :not_connected }
}

// Connecting more of its residents, or having fewer of them farm, never lowers a village's label.
pub proof fn progress_never_demotes(
  before: Headcount,
  after: Headcount,
  farm_before: Percent,
  farm_after: Percent,
  thresholds: Thresholds,
) {
  require after.residents == before.residents and after.connected >= before.connected
  require farm_after <= farm_before

  claim Int(decide(after, farm_after, thresholds).label)
    <= Int(decide(before, farm_before, thresholds).label)
}

// Even a threshold of 0% takes one connected resident, or there would be no chain to show.
fn Headcount.has_connected_share(self, least: Percent) -> Bool {
  whole: Percent = 100
  @connected > 0 and i128(@connected) * whole.units >= i128(@residents) * least.units
}

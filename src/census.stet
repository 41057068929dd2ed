// The library's main call: `classify` labels every village in one year's survey.
import ./division { Division, Part, everyone }
import ./grid { Grid }
import ./labels { Headcount, Label, Reason }
import ./settlements { Chain, Settlements }
import ./thresholds { Thresholds }
import ./villages { Villages }

pub data Survey { grid: Grid, villages: Villages, thresholds: Thresholds }

// `nearest` is the village's home that is the fewest links from a center.
type Tally { count: Headcount = Headcount {}, nearest: Size? = none }

// `owners` has the village that each cell of the grid is named for, and `parts` says where its
// residents are counted. `tallies` has an item for each village. The methods take a village's index
// in `villages.all`.
//
// The survey's grid and thresholds are reached through `settlements`, which has to own them, since
// its claims are about them. Keeping them here too would copy the whole grid.
pub type Census {
  pub readonly settlements: Settlements,
  pub readonly villages: Villages,
  pub readonly owners: List<Size?>,
  pub readonly parts: List<Part>,
  tallies: List<Tally>,
}
  claim @owners.size == @settlements.grid.cells.size and @tallies.size == @villages.all.size
  claim if @settlements.grid.cut_cells is :midpoint {
    every at, owner in @owners {
      (owner is not none) == villages.covers(@villages.all, @settlements.grid, at)
    }
  }

  // Each village has the residents of its own parts, and together they have everyone.
  claim division.add_up(@parts, @settlements.grid.cells)
  claim every village, tally in @tallies { tally.count.residents == residents_of(village, @parts) }
  claim @tallies.sum(tally => tally.count.residents) == everyone(@settlements.grid.cells)
  claim every village, tally in @tallies {
    tally.count.connected == connected_of(village, @settlements, @parts)
  }
  claim every village, tally in @tallies { tally.is_traceable(village, @settlements, @parts) }

// `nearest` is a home of some of the village's connected residents, or none if it has none.
spec fn Tally.is_traceable(self, village: Int, grown: Settlements, parts: [Part]) -> Bool {
  cell = @nearest else return @count.connected == 0
  @count.connected > 0 and is_home(cell, village, parts) and is_settled(cell, grown)
}

// Whether the village gets some of the cell's residents.
pub spec fn is_home(cell: Int, village: Int, parts: [Part]) -> Bool {
  any part in parts {
    part.cell == cell and part.village == village and part.residents > 0
  }
}

pub spec fn is_settled(cell: Int, grown: Settlements) -> Bool {
  0 <= cell < grown.grid.cells.size and grown.distance(cell) is not none
}

pub spec fn residents_of(village: Int, parts: [Part]) -> Int {
  parts.sum(part => if part.village == village { part.residents } else { 0 })
}

// Those of them who live inside a settlement.
pub spec fn connected_of(village: Int, grown: Settlements, parts: [Part]) -> Int {
  claim 0 <= result <= residents_of(village, parts)

  parts.sum(part => {
    if part.village == village and is_settled(part.cell, grown) { part.residents } else { 0 }
  })
}

pub fn classify(take survey: Survey) -> Census {
  claim if succeeds {
    identical(result.settlements.grid, old survey.grid)
      and identical(result.settlements.thresholds, old survey.thresholds)
      and identical(result.villages, old survey.villages)
      and division.divide(result.villages, result.settlements.grid) returns divided
      and identical(result.owners, divided.owners)
      and identical(result.parts, divided.parts)
  }

  Survey { grid, villages, thresholds } = take survey
  Division { owners, parts } = division.divide(villages, grid)
  grown = settlements.grow(grid, thresholds)
  tallies = count_residents(grown, parts, villages.all.size)
  Census { settlements: grown, villages, owners, parts, tallies }
}

// Whether `classify` will accept the survey. It's quicker, since no settlement is grown.
pub fn can_classify(survey: Survey) -> Bool {
  claim if classify(survey) returns _ { result }
  claim if classify(survey) fails _ { not result }

  _ = division.divide(survey.villages, survey.grid) catch _ { return false }
  true
}

fn count_residents(grown: Settlements, parts: [Part], village_count: Size) -> List<Tally> {
  claim result.size == village_count
    and result.sum(tally => tally.count.residents) == parts.sum(part => part.residents)
  claim every village, tally in result {
    tally.count.residents == residents_of(village, parts)
      and tally.count.connected == connected_of(village, grown, parts)
      and tally.is_traceable(village, grown, parts)
  }

  var tallies = List.filled(village_count, Tally {})
  for part in parts { tallies[part.village].add(grown, part) }
  tallies
}

fn Tally.add(edit self, grown: Settlements, part: Part) {
  @count.residents += part.residents
  distance = grown.distance(part.cell) else return
  @count.connected += part.residents
  if @nearest is some(best) and grown.distance(best) is some(least) and least <= distance { return }
  @nearest = part.cell
}

pub fn Census.count(self, village: Size) -> Headcount {
  require village < @villages.all.size
  claim result.residents == residents_of(village, @parts)
  claim result.connected == connected_of(village, @settlements, @parts)
  claim result.connected <= result.residents

  @tallies[village].count
}

pub fn Census.reason(self, village: Size) -> Reason {
  require village < @villages.all.size

  labels.decide(@count(village), @villages.all[village].farm_percent, @settlements.thresholds)
}

pub fn Census.label(self, village: Size) -> Label { @reason(village).label }

// Returns the shortest chain from a center to a cell in which the village has residents, or none if
// none of them live inside a settlement.
pub fn Census.chain(self, village: Size) -> Chain? {
  require village < @villages.all.size

  // A village that owes its label to a connection has a chain, which ends at one of its homes.
  claim if @reason(village) is :connected or @label(village) is :fringe { result is not none }
  claim (result is not none) == (@count(village).connected > 0)
  claim if result is some(chain) {
    end = chain.reached_after(chain.links.size)
    @settlements.is_chain_to(chain, end) and is_home(end, village, @parts)
  }

  // Where nobody lives, it never sets foot on bare land or on a gap. So it can only pass a gap by a
  // sound link.
  claim if result is some(chain) {
    every link_count in 0..=chain.links.size {
      cell = @settlements.grid.cells[chain.reached_after(link_count)]
      cell.population > 0 or (cell.gap is none and cell.built_up > 0)
    }
  }

  @settlements.chain_to(try @tallies[village].nearest)
}

pub data Total { villages: Size = 0, residents: Size = 0 }
pub data Totals { urban: Total = Total {}, fringe: Total = Total {}, rural: Total = Total {} }

pub fn Totals.of(self, label: Label) -> edit Total {
  match label {
    :urban => @urban
    :fringe => @fringe
    :rural => @rural
  }
}

// Whether the total is that of the villages with this label, among the first ones up to `end`.
pub spec fn Census.is_total_of(self, total: Total, label: Label, end: Int) -> Bool {
  total.villages == range_list(0, end).count(village => @has_label(village, label))
    and total.residents == range_list(0, end).sum(village => {
      if @has_label(village, label) { @count(village).residents } else { 0 }
    })
}

pub spec fn Census.has_label(self, village: Int, label: Label) -> Bool {
  0 <= village < @villages.all.size and @label(village) == label
}

// All of a village's residents count toward its class.
pub fn Census.totals(self) -> Totals {
  claim @is_total_of(result.urban, :urban, @villages.all.size)
  claim @is_total_of(result.fringe, :fringe, @villages.all.size)
  claim @is_total_of(result.rural, :rural, @villages.all.size)
  claim result.urban.residents + result.fringe.residents + result.rural.residents
    == everyone(@settlements.grid.cells)
  claim result.urban.villages + result.fringe.villages + result.rural.villages == @villages.all.size

  var totals = Totals {}
  for village, tally in @tallies {
    invariant totals.urban.residents + totals.fringe.residents + totals.rural.residents
      == @tallies[..village].sum(done => done.count.residents)
    invariant @is_total_of(totals.urban, :urban, village)
    invariant @is_total_of(totals.fringe, :fringe, village)
    invariant @is_total_of(totals.rural, :rural, village)

    edit total = totals.of(@label(village))
    total.villages += 1
    total.residents += tally.count.residents
  }

  totals
}

// The library's main call: `classify` labels every village in one year's survey.
import ./grid { Cell, Grid }
import ./labels { Headcount, Label, Reason }
import ./settlements { Chain, Settlements }
import ./thresholds { Thresholds }
import ./units { Position }
import ./villages { Villages }

pub data Survey { grid: Grid, villages: Villages, thresholds: Thresholds }

// A cell has residents, but no village covers it.
pub data Unclaimed { corner: Position }

pub Unclaimed is Shown {
  fn text(self) -> Text {
    "the cell at {@corner} has residents, but is outside every village"
  }
}

// `nearest` is the village's inhabited cell that is the fewest links from a center.
type Tally { count: Headcount = Headcount {}, nearest: Size? = none }

// `owners` has an item for each cell of the grid, and `tallies` has one for each village. The
// methods take a village's index in `villages.all`.
pub type Census {
  pub readonly settlements: Settlements,
  pub readonly villages: Villages,
  pub readonly owners: List<Size?>,
  tallies: List<Tally>,
}
  claim @owners.size == @settlements.grid.cells.size and @tallies.size == @villages.all.size
  claim every at, owner in @owners {
    (owner is not none) == villages.covers(@villages.all, @settlements.grid, at)
  }

  // Each village has the residents of its own cells, and together they have everyone.
  claim every village, tally in @tallies {
    tally.count.residents == residents_of(village, @settlements.grid, @owners, @owners.size)
  }
  claim @tallies.sum(tally => tally.count.residents) == everyone(@settlements.grid.cells)
  claim every village, tally in @tallies {
    tally.count.connected == connected_of(village, @settlements, @owners, @owners.size)
  }
  claim every village, tally in @tallies { tally.is_traceable(village, @settlements, @owners) }

// `nearest` is a home of some of the village's connected residents, or none if it has none.
spec fn Tally.is_traceable(self, village: Int, grown: Settlements, owners: [Size?]) -> Bool {
  cell = @nearest else return @count.connected == 0
  @count.connected > 0
    and is_home(cell, village, grown.grid, owners)
    and grown.distance(cell) is not none
}

// Whether the cell is in the village, and has residents.
pub spec fn is_home(cell: Int, village: Int, grid: Grid, owners: [Size?]) -> Bool {
  0 <= cell < grid.cells.size
    and grid.cells[cell].population > 0
    and cell < owners.size
    and owners[cell] is some(owner)
    and owner == village
}

spec fn everyone(cells: [Cell]) -> Int { cells.sum(cell => cell.population) }

// The residents that a village has in the grid's first cells, up to `end`.
pub spec fn residents_of(village: Int, grid: Grid, owners: [Size?], end: Int) -> Int {
  if not (0 < end <= owners.size and end <= grid.cells.size) { return 0 }
  here = if owners[end - 1] is some(owner) and owner == village {
    grid.cells[end - 1].population
  } else {
    0
  }

  residents_of(village, grid, owners, end - 1) + here
}

// Those of them who live inside a settlement.
pub spec fn connected_of(village: Int, grown: Settlements, owners: [Size?], end: Int) -> Int {
  claim 0 <= result <= residents_of(village, grown.grid, owners, end)

  if not (0 < end <= owners.size and end <= grown.grid.cells.size) { return 0 }
  cell = end - 1
  is_counted = is_home(cell, village, grown.grid, owners) and grown.distance(cell) is not none
  here = if is_counted { grown.grid.cells[cell].population } else { 0 }
  connected_of(village, grown, owners, cell) + here
}

pub fn classify(take survey: Survey) -> Census {
  claim if succeeds {
    identical(result.settlements.grid, old survey.grid)
      and identical(result.settlements.thresholds, old survey.thresholds)
      and identical(result.villages, old survey.villages)
      and result.owners == result.villages.owners(result.settlements.grid)
  }

  Survey { grid, villages, thresholds } = take survey
  owners = villages.owners(grid)
  grown = settlements.grow(grid, thresholds)
  tallies = count_residents(grown, owners, villages.all.size)
  Census { settlements: grown, villages, owners, tallies }
}

fn count_residents(grown: Settlements, owners: [Size?], village_count: Size) -> List<Tally> {
  proved require owners.size == grown.grid.cells.size
  claim if succeeds {
    result.size == village_count
      and result.sum(tally => tally.count.residents) == everyone(grown.grid.cells)
  }

  claim if succeeds {
    every village, tally in result {
      tally.count.residents == residents_of(village, grown.grid, owners, owners.size)
        and tally.count.connected == connected_of(village, grown, owners, owners.size)
        and tally.is_traceable(village, grown, owners)
    }
  }

  var tallies = List.filled(village_count, Tally {})
  for at, cell in grown.grid.cells {
    if cell.population == 0 { continue }
    village = owners[at] else fail Unclaimed { corner: cell.corner }
    tallies[village].add(grown, at)
  }

  tallies
}

fn Tally.add(edit self, grown: Settlements, cell: Size) {
  population = grown.grid.cells[cell].population
  @count.residents += population
  distance = grown.distance(cell) else return
  @count.connected += population
  if @nearest is some(best) and grown.distance(best) is some(least) and least <= distance { return }
  @nearest = cell
}

pub fn Census.count(self, village: Size) -> Headcount {
  require village < @villages.all.size
  claim result.residents == residents_of(village, @settlements.grid, @owners, @owners.size)
  claim result.connected == connected_of(village, @settlements, @owners, @owners.size)
  claim result.connected <= result.residents

  @tallies[village].count
}

pub fn Census.reason(self, village: Size) -> Reason {
  require village < @villages.all.size

  labels.decide(@count(village), @villages.all[village].farm_percent, @settlements.thresholds)
}

pub fn Census.label(self, village: Size) -> Label { @reason(village).label }

// Returns the shortest chain from a center to a cell in which the village has residents, or none if
// none of them live inside a settlement.
pub fn Census.chain(self, village: Size) -> Chain? {
  require village < @villages.all.size

  // A village that owes its label to a connection has a chain, which ends at one of its homes.
  claim if @reason(village) is :connected or @label(village) is :fringe { result is not none }
  claim (result is not none) == (@count(village).connected > 0)
  claim if result is some(chain) {
    end = chain.reached_after(chain.links.size)
    @settlements.is_chain_to(chain, end) and is_home(end, village, @settlements.grid, @owners)
  }

  // Where nobody lives, it never sets foot on bare land or on a gap. So it can only pass a gap by a
  // sound link.
  claim if result is some(chain) {
    every link_count in 0..=chain.links.size {
      cell = @settlements.grid.cells[chain.reached_after(link_count)]
      cell.population > 0 or (cell.gap is none and cell.built_up > 0)
    }
  }

  @settlements.chain_to(try @tallies[village].nearest)
}

pub data Total { villages: Size = 0, residents: Size = 0 }
pub data Totals { urban: Total = Total {}, fringe: Total = Total {}, rural: Total = Total {} }

pub fn Totals.of(self, label: Label) -> edit Total {
  match label {
    :urban => @urban
    :fringe => @fringe
    :rural => @rural
  }
}

// Whether the total is that of the villages with this label, among the first ones up to `end`.
pub spec fn Census.is_total_of(self, total: Total, label: Label, end: Int) -> Bool {
  total.villages == range_list(0, end).count(village => @has_label(village, label))
    and total.residents == range_list(0, end).sum(village => {
      if @has_label(village, label) { @count(village).residents } else { 0 }
    })
}

pub spec fn Census.has_label(self, village: Int, label: Label) -> Bool {
  0 <= village < @villages.all.size and @label(village) == label
}

// All of a village's residents count toward its class.
pub fn Census.totals(self) -> Totals {
  claim @is_total_of(result.urban, :urban, @villages.all.size)
  claim @is_total_of(result.fringe, :fringe, @villages.all.size)
  claim @is_total_of(result.rural, :rural, @villages.all.size)
  claim result.urban.residents + result.fringe.residents + result.rural.residents
    == everyone(@settlements.grid.cells)
  claim result.urban.villages + result.fringe.villages + result.rural.villages == @villages.all.size

  var totals = Totals {}
  for village, tally in @tallies {
    invariant totals.urban.residents + totals.fringe.residents + totals.rural.residents
      == @tallies[..village].sum(done => done.count.residents)
    invariant @is_total_of(totals.urban, :urban, village)
    invariant @is_total_of(totals.fringe, :fringe, village)
    invariant @is_total_of(totals.rural, :rural, village)

    edit total = totals.of(@label(village))
    total.villages += 1
    total.residents += tally.count.residents
  }

  totals
}

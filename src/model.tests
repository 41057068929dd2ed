// Compares the library with a slow, plain model of the rules, which calls none of its code.
import random { Rng }
import ./census
import ./explanation
import ./grid { CutCells }
import ./labels
import ./maps { owner_at, side, squares_at }
import ./tables
import ./thresholds { Thresholds }
import ./townships { Plot, Township, random_township, random_township_with_margin }
import ./units { Percent }

fn is_built_up(township: Township, plot: Plot) -> Bool {
  if plot.people == 0 and (plot.gap != "" or plot.built_up == 0) { return false }
  plot.built_up >= township.rules.built_up_percent
}

fn is_dense(township: Township, plot: Plot) -> Bool {
  per_km2 = plot.people * 1_000_000 / township.cell_size / township.cell_size
  is_built_up(township, plot) and per_km2 >= township.rules.center_density
}

pub fn are_neighbors(township: Township, a: Plot, b: Plot) -> Bool {
  if (a.row == b.row) == (a.column == b.column) { return false }
  if not is_built_up(township, a) or not is_built_up(township, b) { return false }

  between = plots_between(township, a, b)
  rivers = between.count(plot => not is_built_up(township, plot) and plot.gap == "river")
  railways = between.count(plot => not is_built_up(township, plot) and plot.gap == "railway")
  rivers + railways == steps(a, b) - 1
    and rivers * township.cell_size <= township.rules.gap_meters["river"]
    and railways * township.cell_size <= township.rules.gap_meters["railway"]
}

// They're in the order in which a walk from `a` to `b` would cross them.
pub fn plots_between(township: Township, a: Plot, b: Plot) -> List<Plot> {
  township.plots
    .filter(plot => plot != a and plot != b and steps(a, plot) + steps(plot, b) == steps(a, b))
    .sorted_by(plot => steps(a, plot))
}

fn steps(a: Plot, b: Plot) -> Int { (a.row - b.row).abs() + (a.column - b.column).abs() }

// Returns the starting plots, then those that are one link away, and so on.
fn layers(township: Township, starts: [Plot], allowed: [Plot]) -> List<List<Plot>> {
  var found = List<List<Plot>>(), layer = copy starts
  while not layer.is_empty() {
    found.push(layer)
    next = allowed.filter(plot => {
      not found.any(done => done.has(plot))
        and layer.any(near => are_neighbors(township, near, plot))
    })

    layer = next
  }

  found
}

// Returns the dense plots that are linked with this one, in the order of the township's plots.
pub fn dense_group(township: Township, start: Plot) -> List<Plot> {
  dense = township.plots.filter(plot => is_dense(township, plot))
  found = layers(township, [start], dense)
  dense.filter(plot => found.any(layer => layer.has(plot)))
}

// Returns the centers' plots, then those that are one link from a center, and so on.
pub fn settled_layers(township: Township) -> List<List<Plot>> {
  centers = township.plots.filter(plot => {
    is_dense(township, plot)
      and people(dense_group(township, plot)) >= township.rules.center_population
  })

  layers(township, centers, township.plots)
}

pub fn people(plots: [Plot]) -> Int { plots.sum(plot => plot.people) }

// A square is a hundredth of a percent of its cell.
fn is_small(township: Township, squares: Int) -> Bool {
  squares * 10_000 < township.least_share.units
}

fn is_sliver(township: Township, squares: Int, held: [(Text, Int)]) -> Bool {
  is_small(township, squares) and held.any(other => other.1 > squares)
}

// Returns the residents that each village gets of an inhabited plot.
pub fn parts(township: Township, plot: Plot) -> Map<Text, Int> {
  if township.cut_cells is :midpoint {
    owner = township.owner(plot) else panic("each resident is in a village")
    return Map.of_pairs([(owner, plot.people)])
  }

  all = squares_at(township.parcels, plot.column, plot.row)
  held = all.filter(share => not is_sliver(township, share.1, all))
  total = held.sum(share => share.1)
  var found = Map.of(held, ((id, squares)) => (id, plot.people * squares / total))
  by_fraction = held.map(((id, squares)) => (-(plot.people * squares % total), id)).sorted()
  for (_, id) in by_fraction[..plot.people - found.values().sum()] { found[id] += 1 }
  found
}

// Returns the plots in which each village has residents, and how many.
fn residents_by_village(township: Township) -> Map<Text, Map<Plot, Int>> {
  var found = Map.of(township.farms.keys(), id => (id, Map<Plot, Int>()))
  for plot in township.plots.filter(plot => plot.people > 0) {
    for id, residents in parts(township, plot) {
      if residents > 0 { found[id][plot] = residents }
    }
  }

  found
}

pub fn homes_by_village(township: Township) -> Map<Text, List<Plot>> {
  Map.of_pairs(residents_by_village(township).map((id, homes) => (id, homes.keys())))
}

// Returns the villages that have neither a share nor the midpoint of any plot, in the order of ids.
pub fn off_grid(township: Township) -> List<Text> {
  township.farms.keys().filter(id => not township.plots.any(plot => {
    owner_at(township.parcels, plot.column, plot.row) == id
      or squares_at(township.parcels, plot.column, plot.row).any(share => share.0 == id)
  }))
}

// Returns the label and the reason, as the table in README.md has them.
fn verdict(rules: Thresholds, farm: Percent, residents: Int, connected: Int) -> (Str, Str) {
  is_urban_share =
    connected > 0 and connected * 100_000_000 >= residents * rules.urban_percent.units
  is_fringe_share =
    connected > 0 and connected * 100_000_000 >= residents * rules.fringe_percent.units
  is_standalone = residents >= rules.standalone_population and farm <= rules.standalone_farm_percent
  rows = [
    (residents == 0, ("rural", "no_residents")),
    (is_urban_share and farm <= rules.urban_farm_percent, ("urban", "connected")),
    (is_standalone, ("urban", "standalone")),
    (is_urban_share, ("fringe", "connected_but_farming")),
    (is_fringe_share, ("fringe", "partly_connected")),
    (connected > 0, ("rural", "barely_connected")),
    (connected == 0, ("rural", "not_connected")),
  ]
  (rows.first_where(row => row.0) else panic("one of the last two rows applies")).1
}

pub data Outcome { label: Text, reason: Text, residents: Int, connected: Int }

// Returns each village's outcome, in the order of their ids.
pub fn outcomes(township: Township) -> Map<Text, Outcome> {
  settled = settled_layers(township)
  all_homes = residents_by_village(township)
  Map.of(township.farms.keys(), id => {
    homes = all_homes[id]
    residents = homes.values().sum()
    connected =
      homes.keys().filter(plot => settled.any(layer => layer.has(plot))).sum(plot => homes[plot])
    (label, reason) = verdict(township.rules, township.farms[id], residents, connected)
    (id, Outcome { label, reason, residents, connected })
  })
}

// Returns the township in the earlier year, and then after each cause, as README.md describes them.
pub fn stages(earlier: Township, later: Township) -> List<Township> {
  plots = List
    .filled_by(side * side, at => at)
    .filter_map(at => grown_plot(earlier, later, at % side, at / side))
  earlier_work = Map.of(later.farms.keys(), id => (id, earlier.farms.get(id) else later.farms[id]))
  [
    earlier,
    Township { ..earlier, plots },
    Township { ..later, farms: earlier_work, rules: earlier.rules },
    Township { ..later, rules: earlier.rules },
    later,
  ]
}

fn grown_plot(earlier: Township, later: Township, column: Int, row: Int) -> Plot? {
  (before, after) = (earlier.plot_at(column, row), later.plot_at(column, row))
  is_given_up = earlier.gains_from(later, column, row)
  if not is_given_up and not later.gains_from(earlier, column, row) { return after }
  while_outside = if is_given_up { after } else { before }
  if while_outside is none { return before }

  residents = before?.people else 0
  if after is none and residents == 0 { return none }
  Plot { ..after else Plot { column, row, people: 0, built_up: 0, gap: "" }, people: residents }
}

test "counts, labels, reasons and chains match the model" (seed: u64, has_margin: Bool) {
  var rng = random.new(seed)
  cut_cells = each(CutCells.all)
  township = if has_margin {
    random_township_with_margin(edit rng, cut_cells)
  } else {
    random_township(edit rng, cut_cells)
  }

  classified = census.classify(township.survey(edit rng))
  ids = township.farms.keys()
  expect classified.owners.map(owner => owner.map(village => ids[village]))
    == township.plots.map(plot => township.owner(plot))

  settled = settled_layers(township)
  all_homes = homes_by_village(township)
  expected = outcomes(township)
  for village, id in ids {
    homes = all_homes.get(id) else []
    reached = settled.map(layer => layer.filter(plot => homes.has(plot)))
    Outcome { label, reason, residents, connected } = expected[id]
    expect classified.count(village) == labels.Headcount { residents, connected }
    expect classified.label(village).name == label and classified.reason(village).name == reason

    // The plots were made in the grid's order, so a cell's index is its plot's.
    chain = classified.chain(village)
    expect chain.map(found => found.links.size) == reached.find_where(layer => not layer.is_empty())
    if chain is some(found) {
      var plot = township.plots[found.start]
      expect settled[0].has(plot)
      for link in found.links {
        expect are_neighbors(township, plot, township.plots[link.to])
        plot = township.plots[link.to]
      }

      expect homes.has(plot)
    }
  }
}

test "the order of the input changes no label, and no word of an explanation" (seed: u64) {
  var rng = random.new(seed)
  township = random_township(edit rng, each(CutCells.all))
  first = census.classify(township.survey(edit rng))
  second = census.classify(township.survey(edit rng))
  expect tables.village_labels(first) == tables.village_labels(second)
  for village in 0..township.farms.size {
    expect explanation.explain(first, village) == explanation.explain(second, village)
  }
}

fn explanations(township: Township, edit rng: Rng) -> List<Text> {
  classified = census.classify(township.survey(edit rng))
  List.filled_by(township.farms.size, village => explanation.explain(classified, village))
}

test "the paving of gaps where nobody lives changes no word of an explanation" (seed: u64) {
  var rng = random.new(seed)
  township = random_township(edit rng)
  plots = township.plots.map(plot => {
    if plot.people == 0 and plot.gap != "" { Plot { ..plot, built_up: 0 } } else { plot }
  })

  expect explanations(township, edit rng) == explanations(Township { ..township, plots }, edit rng)
}

test "listing or leaving out empty land changes no word of an explanation" (seed: u64) {
  var rng = random.new(seed)
  township = random_township_with_margin(edit rng, each(CutCells.all))
  plots = township.plots.filter(plot => plot.people > 0 or plot.built_up > 0 or plot.gap != "")
  expected = explanations(Township { ..township, plots }, edit rng)
  expect explanations(township, edit rng) == expected
  expect explanations(township.fully_listed(), edit rng) == expected
}

test "the random townships reach every reason" {
  var rng = random.new(1), seen = Set<Text>()
  for _ in 0..100 {
    township = random_township(edit rng)
    classified = census.classify(township.survey(edit rng))
    for village in 0..classified.villages.all.size { seen.add(classified.reason(village).name) }
  }

  expect seen.size == labels.Reason.all.size
}

test "least_share_percent changes only the cells that have a sliver, and no name" (seed: u64) {
  var rng = random.new(seed)
  township = random_township_with_margin(edit rng, :area)
  with_setting = census.classify(township.survey(edit rng))
  without = census.classify(Township { ..township, least_share: 0 }.survey(edit rng))
  expect with_setting.owners == without.owners
  for at, plot in township.plots {
    held = squares_at(township.parcels, plot.column, plot.row)
    if held.any(share => is_sliver(township, share.1, held)) { continue }
    expect with_setting.parts.filter(part => part.cell == at)
      == without.parts.filter(part => part.cell == at)
  }
}

test "the random townships have slivers, cells of only small shares, and shares right on the setting" {
  var rng = random.new(1), mixed = 0, only_small = 0, on_setting = 0
  for _ in 0..50 {
    township = random_township_with_margin(edit rng, :area)
    for plot in township.plots.filter(plot => plot.people > 0) {
      held = squares_at(township.parcels, plot.column, plot.row)
      small = held.count(share => is_small(township, share.1))
      if small == held.size { only_small += 1 } else if small > 0 { mixed += 1 }
      on_setting += held.count(share => share.1 * 10_000 == township.least_share.units)
    }
  }

  expect mixed >= 5 and only_small >= 5 and on_setting >= 5
}

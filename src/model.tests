// Compares the library with a slow, plain model of the rules, which calls none of its code.
import random
import ./census
import ./explanation
import ./labels
import ./tables
import ./townships { Block, Plot, Township, random_township }

fn is_built_up(plot: Plot) -> Bool { plot.built_up >= 50 }
fn is_dense(plot: Plot) -> Bool { is_built_up(plot) and plot.people >= 100 }

fn are_neighbors(township: Township, a: Plot, b: Plot) -> Bool {
  if not is_built_up(a) or not is_built_up(b) or (a.row == b.row) == (a.column == b.column) {
    return false
  }

  between = township.plots.filter(plot => {
    plot != a and plot != b and steps(a, plot) + steps(plot, b) == steps(a, b)
  })

  rivers = between.count(plot => not is_built_up(plot) and plot.gap == "river")
  railways = between.count(plot => not is_built_up(plot) and plot.gap == "railway")
  rivers + railways == steps(a, b) - 1
    and rivers * 100 <= township.rules.river
    and railways * 100 <= township.rules.railway
}

fn steps(a: Plot, b: Plot) -> Int { (a.row - b.row).abs() + (a.column - b.column).abs() }

// Returns the starting plots, then those that are one link away, and so on.
fn layers(township: Township, starts: [Plot], allowed: [Plot]) -> List<List<Plot>> {
  var found = List<List<Plot>>(), layer = copy starts
  while not layer.is_empty() {
    found.push(layer)
    next = allowed.filter(plot => {
      not found.any(done => done.has(plot))
        and layer.any(near => are_neighbors(township, near, plot))
    })

    layer = next
  }

  found
}

fn center_plots(township: Township) -> List<Plot> {
  dense = township.plots.filter(is_dense)
  dense.filter(plot => {
    layers(township, [plot], dense).sum(layer => people(layer)) >= township.rules.center_people
  })
}

fn people(plots: [Plot]) -> Int { plots.sum(plot => plot.people) }

fn is_home_in(block: Block, plot: Plot) -> Bool {
  plot.people > 0
    and block.west <= plot.column < block.east
    and block.south <= plot.row < block.north
}

fn label(township: Township, block: Block, residents: Int, connected: Int) -> Str {
  rules = township.rules
  if connected > 0 and connected * 100 >= residents * rules.urban and block.farm <= 30 {
    return "urban"
  }

  if residents > 0 and residents >= rules.standalone_people and block.farm <= 10 { return "urban" }
  if connected > 0 and connected * 100 >= residents * rules.fringe { "fringe" } else { "rural" }
}

test "counts, labels and chains match the model" (seed: u64) {
  var rng = random.new(seed)
  township = random_township(edit rng)
  classified = census.classify(township.survey(edit rng))
  settled = layers(township, center_plots(township), township.plots)
  for village, block in township.blocks {
    residents = people(township.plots.filter(plot => is_home_in(block, plot)))
    homes = settled.map(layer => layer.filter(plot => is_home_in(block, plot)))
    connected = homes.sum(layer => people(layer))
    expect classified.count(village) == labels.Headcount { residents, connected }
    expect classified.label(village).name == label(township, block, residents, connected)

    // The plots were made in the grid's order, so a cell's index is its plot's.
    chain = classified.chain(village)
    expect chain.map(found => found.links.size) == homes.find_where(layer => not layer.is_empty())
    if chain is some(found) {
      var plot = township.plots[found.start]
      expect settled[0].has(plot)
      for link in found.links {
        expect are_neighbors(township, plot, township.plots[link.to])
        plot = township.plots[link.to]
      }

      expect is_home_in(block, plot)
    }
  }
}

test "the order of the input changes no label, and no word of an explanation" (seed: u64) {
  var rng = random.new(seed)
  township = random_township(edit rng)
  first = census.classify(township.survey(edit rng))
  second = census.classify(township.survey(edit rng))
  expect tables.village_labels(first) == tables.village_labels(second)
  for village in 0..township.blocks.size {
    expect explanation.explain(first, village) == explanation.explain(second, village)
  }
}

test "the random townships reach every reason" {
  var rng = random.new(1), seen = Set<Text>()
  for _ in 0..100 {
    township = random_township(edit rng)
    classified = census.classify(township.survey(edit rng))
    for village in 0..classified.villages.all.size { seen.add(classified.reason(village).name) }
  }

  expect seen.size == labels.Reason.all.size
}

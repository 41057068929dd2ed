// Random townships, in plain numbers that a model can read without the library's help.
import random { Rng }
import ./census { Survey }
import ./grid { Cell, Grid }
import ./polygons { Point, Polygon }
import ./thresholds { Thresholds }
import ./units { Percent, Position }
import ./villages { Village, Villages }

const side = 7

// A cell of 100 meters. `gap` is "" if there's none.
pub data Plot { column: Int, row: Int, people: Int, built_up: Int, gap: Text }

// A rectangular village, which stops just short of `east` and `north`.
pub data Block { id: Text, west: Int, east: Int, south: Int, north: Int, farm: Int }

pub data Rules {
  river: Int,
  railway: Int,
  center_people: Int,
  urban: Int,
  fringe: Int,
  standalone_people: Int,
}

pub data Township { plots: List<Plot>, blocks: List<Block>, rules: Rules }

fn pick<T: Copy>(edit rng: Rng, choices: [T]) -> T { choices[rng.below(choices.size)] }

pub fn random_township(edit rng: Rng) -> Township {
  Township {
    plots: random_plots(edit rng),
    blocks: random_blocks(edit rng),
    rules: random_rules(edit rng),
  }
}

pub fn random_plots(edit rng: Rng) -> List<Plot> {
  var plots = List<Plot>()
  for index in 0..side * side {
    if rng.chance(0.05) { continue }
    plots.push(Plot {
      column: index % side,
      row: index / side,
      people: pick(edit rng, [0, 0, 10, 10, 20, 99, 100, 100]),
      built_up: pick(edit rng, [0, 49, 50, 100]),
      gap: pick(edit rng, ["", "", "river", "river", "railway", "ridge"]),
    })
  }

  plots
}

// Cuts the land into three bands, and each band in two. Some of the blocks may be empty.
pub fn random_blocks(edit rng: Rng) -> List<Block> {
  cuts = [0, rng.between(0, 3), rng.between(3, side), side]
  var blocks = List<Block>()
  for band in 0..3 {
    middle = rng.between(0, side)
    for (west, east) in [(0, middle), (middle, side)] {
      farm = pick(edit rng, [10, 11, 30, 31])
      blocks.push(Block {
        id: "v{blocks.size}",
        west,
        east,
        south: cuts[band],
        north: cuts[band + 1],
        farm,
      })
    }
  }

  blocks
}

fn random_rules(edit rng: Rng) -> Rules {
  urban = pick(edit rng, [0, 25, 50, 100])
  Rules {
    river: pick(edit rng, [0, 100, 199, 200]),
    railway: pick(edit rng, [0, 100]),
    center_people: pick(edit rng, [0, 100, 200, 300]),
    urban,
    fringe: pick(edit rng, [0, urban / 2, urban]),
    standalone_people: pick(edit rng, [0, 300, 600]),
  }
}

// The township lies across the origin, so that some coordinates are negative.
fn meters(cells: Int) -> Int { cells * 100 - 330 }

// `rng` chooses the order of everything that has one.
pub fn Township.survey(self, edit rng: Rng) -> Survey {
  var cells = @plots.map(plot => Cell {
    corner: Position { x: meters(plot.column), y: meters(plot.row) },
    population: u32(plot.people),
    built_up: Percent(plot.built_up),
    gap: if plot.gap == "" { none } else { plot.gap },
  })

  var all = @blocks.map(block => block.village(edit rng))
  var gaps: List<(Text, u32)> = [("river", u32(@rules.river)), ("railway", u32(@rules.railway))]
  rng.shuffle(edit cells)
  rng.shuffle(edit all)
  rng.shuffle(edit gaps)
  thresholds = Thresholds {
    built_up_percent: 50,
    gap_meters: Map.of_pairs(gaps),
    center_density: 10_000,
    center_population: u32(@rules.center_people),
    urban_percent: Percent(@rules.urban),
    urban_farm_percent: 30,
    fringe_percent: Percent(@rules.fringe),
    standalone_population: u32(@rules.standalone_people),
    standalone_farm_percent: 10,
  }

  Survey { grid: Grid.new(100, cells), villages: Villages.new(all), thresholds }
}

fn Block.village(self, edit rng: Rng) -> Village {
  corners = [(@west, @south), (@east, @south), (@east, @north), (@west, @north)].map(
    ((x, y)) => Point { x: meters(x) * 1000, y: meters(y) * 1000 }
  )
  first = rng.below(4)
  var ring = corners[first..] + corners[..first]
  if rng.chance(0.5) { ring.reverse() }
  Village {
    id: @id,
    name: @id,
    farm_percent: Percent(@farm),
    boundary: [Polygon { rings: [ring] }],
  }
}

// Random townships, in plain numbers that a model can read without the library's help.
import random { Rng }
import ./census { Survey }
import ./grid { Cell, CellSize, CutCells, Grid, LeastShare }
import ./maps { Parcel, Spot, outline, owner_at, random_map, side, squares_at }
import ./polygons { Point, Polygon }
import ./thresholds { Thresholds }
import ./units { Percent, Position }
import ./villages { Village, Villages }

// One cell. `gap` is "" if there's none.
pub data Plot { column: Int, row: Int, people: Int, built_up: Percent, gap: Text }

fn Plot.index(self) -> Int { @row * side + @column }

// `origin` is the corner of column 0 and row 0. `farms` has each village's farm share, in the order
// of their ids.
pub data Township {
  cell_size: CellSize,
  cut_cells: CutCells,
  least_share: LeastShare,
  origin: Position,
  plots: List<Plot>,
  farms: Map<Text, Percent>,
  parcels: List<Parcel>,
  rules: Thresholds,
}

fn pick<T: Copy>(edit rng: Rng, choices: [T]) -> T { choices[rng.below(choices.size)] }

// A township may lie across the origin, or far from it.
pub fn random_township(edit rng: Rng, cut_cells: CutCells = :midpoint) -> Township {
  cell_size = pick<CellSize>(edit rng, [1, 25, 100, 333, 2000])
  corners: List<Int> = [0, -3 * cell_size - 30, 38_500_007, -999_000_000]
  farms = Map.of_pairs(List.filled_by(6, at => ("v{at}", random_farm_share(edit rng))))
  Township {
    cell_size,
    cut_cells,
    least_share: if cut_cells is :area { random_least_share(edit rng) } else { 0 },
    origin: Position { x: pick(edit rng, corners), y: pick(edit rng, corners) },
    plots: random_plots(edit rng),
    parcels: random_map(edit rng, farms.keys().map(id => some(id))),
    farms,
    rules: random_rules(edit rng, cell_size),
  }
}

// Some of the land is outside the township, and may still be built-up.
pub fn random_township_with_margin(edit rng: Rng, cut_cells: CutCells = :midpoint) -> Township {
  township = random_township(edit rng, cut_cells)
  owners = township.farms.keys().map(id => some(id)) + [none]
  Township { ..township, parcels: random_map(edit rng, owners) }.without_outsiders()
}

// Draws the township afresh. Villages may end or begin, and land may be gained or given up. Those
// that remain keep their farm shares, and the plots are left as they are.
pub fn Township.redrawn(self, edit rng: Rng) -> Township {
  var farms = copy @farms
  farms.retain((_, _) => rng.chance(0.7))
  for at in 0..rng.below(3) { farms["w{at}"] = random_farm_share(edit rng) }
  owners = farms.keys().map(id => some(id)) + [none]
  Township { ..self, farms, parcels: random_map(edit rng, owners) }
}

// Builds on, clears or leaves out about a third of the land, inside the township or outside it.
pub fn Township.rebuilt(self, edit rng: Rng) -> Township {
  is_changed = List.filled_by(side * side, _ => rng.chance(0.3))
  kept = @plots.filter(plot => not is_changed[plot.index()])
  changed = random_plots(edit rng).filter(plot => is_changed[plot.index()] and rng.chance(0.8))
  Township { ..self, plots: (kept + changed).sorted_by(plot => plot.index()) }
}

// Returns the next year's survey, in which all four inputs have changed.
pub fn Township.a_year_later(self, edit rng: Rng) -> Township {
  var later = @redrawn(edit rng).rebuilt(edit rng).without_outsiders()
  for id in later.farms.keys() { later.farms[id] = random_farm_share(edit rng) }
  Township { ..later, rules: random_rules(edit rng, @cell_size) }
}

// Returns the earlier year's gaps that this one leaves out and doesn't give up, in the grid's
// order.
pub fn Township.lost_gaps(self, earlier: Township) -> List<Plot> {
  earlier.plots.filter(plot => {
    plot.gap != ""
      and @plot_at(plot.column, plot.row) is none
      and not earlier.gains_from(self, plot.column, plot.row)
  })
}

// Lists those plots' land as bare.
pub fn Township.with_bare(self, unlisted: [Plot]) -> Township {
  bare = unlisted.map(plot => Plot { ..plot, people: 0, built_up: 0, gap: "" })
  Township { ..self, plots: (@plots + bare).sorted_by(plot => plot.index()) }
}

// Lists the lost gaps as bare, since the years can't be compared otherwise.
pub fn Township.comparable_with(self, earlier: Township) -> Township {
  @with_bare(@lost_gaps(earlier))
}

// Lists the land that was left out, as bare.
pub fn Township.fully_listed(self) -> Township {
  plots = List.filled_by(side * side, at => {
    (column, row) = (at % side, at / side)
    @plot_at(column, row) else Plot { column, row, people: 0, built_up: 0, gap: "" }
  })

  Township { ..self, plots }
}

// Leaves the land outside the township out of the grid.
pub fn Township.clipped(self) -> Township {
  Township { ..self, plots: @plots.filter(plot => @owner(plot) is not none) }
}

// A survey counts nobody who lives outside the township.
pub fn Township.without_outsiders(self) -> Township {
  plots = @plots.map(plot => if @owner(plot) is none { Plot { ..plot, people: 0 } } else { plot })
  Township { ..self, plots }
}

pub fn random_plots(edit rng: Rng) -> List<Plot> {
  var plots = List<Plot>()
  for index in 0..side * side {
    if rng.chance(0.05) { continue }
    plots.push(Plot {
      column: index % side,
      row: index / side,
      people: pick(edit rng, [0, 0, 10, 10, 20, 99, 100, 100]),
      built_up: pick<Percent>(edit rng, [0, 12.5, 49.999999, 50, 100, 100]),
      gap: pick(edit rng, ["", "", "river", "river", "railway", "ridge"]),
    })
  }

  plots
}

pub fn random_farm_share(edit rng: Rng) -> Percent {
  pick<Percent>(edit rng, [10, 10.000001, 30, 30.000001])
}

// It's often 0, or exactly on a share that the maps have, or just past one.
pub fn random_least_share(edit rng: Rng) -> LeastShare {
  pick<LeastShare>(edit rng, [0, 0, 0, 5, 12.5, 12.500001, 25, 25])
}

// Each threshold is often exactly on a value that the plots or the villages have, or just past it.
pub fn random_rules(edit rng: Rng, cell_size: CellSize) -> Thresholds {
  density = pick(edit rng, [0, 20, 99, 100, 100]) * 1_000_000 / (cell_size * cell_size)
  river = pick<Int>(edit rng, [0, cell_size, 2 * cell_size - 1, 2 * cell_size])
  railway = pick<Int>(edit rng, [0, cell_size])
  shares: List<Percent> = [0, 12.5, 25, 33.333334, 50, 100]
  urban = rng.below(shares.size)
  Thresholds {
    built_up_percent: pick<Percent>(edit rng, [0, 12.5, 12.500001, 50, 50, 50, 100, 100]),
    gap_meters: Map.of_pairs([("river", u32(river)), ("railway", u32(railway))]),
    center_density: u32(density + pick(edit rng, [0, 0, 1])),
    center_population: pick<u32>(edit rng, [0, 100, 200, 300]),
    urban_percent: shares[urban],
    urban_farm_percent: pick<Percent>(edit rng, [10, 30, 30]),
    fringe_percent: shares[rng.between(0, urban)],
    standalone_population: pick<u32>(edit rng, [0, 300, 600]),
    standalone_farm_percent: pick<Percent>(edit rng, [10, 10, 30]),
  }
}

// Returns the village that the plot is named for.
pub fn Township.owner(self, plot: Plot) -> Text? {
  if @cut_cells is :midpoint { return owner_at(@parcels, plot.column, plot.row) }
  held = squares_at(@parcels, plot.column, plot.row)
  held.first_where(share => held.all(other => other.1 <= share.1)).map(share => share.0)
}

// Returns how many of the cell's 10,000 squares count as the township's.
pub fn Township.share(self, column: Int, row: Int) -> Int {
  if @cut_cells is :area {
    return squares_at(@parcels, column, row).sum(share => share.1)
  }

  if owner_at(@parcels, column, row) is none { 0 } else { 10_000 }
}

pub fn Township.gains_from(self, other: Township, column: Int, row: Int) -> Bool {
  (own, others) = (@share(column, row), other.share(column, row))
  (others == 0 and own > 0) or own - others > 1000
}

pub fn Township.plot_at(self, column: Int, row: Int) -> Plot? {
  @plots.first_where(plot => plot.column == column and plot.row == row)
}

pub fn Township.corner(self, plot: Plot) -> Position {
  Position { x: @origin.x + plot.column * @cell_size, y: @origin.y + plot.row * @cell_size }
}

// `rng` chooses the order of everything that has one.
pub fn Township.survey(self, edit rng: Rng) -> Survey {
  var cells = @plots.map(plot => Cell {
    corner: @corner(plot),
    population: u32(plot.people),
    built_up: plot.built_up,
    gap: if plot.gap == "" { none } else { plot.gap },
  })

  var all = @farms.map((id, farm_percent) => {
    Village { id, name: id.upper_ascii(), farm_percent, boundary: @boundary(id, edit rng) }
  })

  var gaps = @rules.gap_meters.map((kind, width) => (kind, width))
  rng.shuffle(edit cells)
  rng.shuffle(edit all)
  rng.shuffle(edit gaps)
  thresholds = Thresholds { ..@rules, gap_meters: Map.of_pairs(gaps) }
  grid = Grid.new(@cell_size, cells, @cut_cells, @least_share)
  Survey { grid, villages: Villages.new(all), thresholds }
}

// This is a millimeter across, and holds no cell's midpoint.
fn Township.speck(self) -> Polygon {
  (x, y) = (@origin.x * 1000, @origin.y * 1000)
  Polygon { rings: [[Point { x, y }, Point { x: x + 1, y }, Point { x, y: y + 1 }]] }
}

// Draws the village as one polygon, or as two that have some of its parcels each. With no parcels,
// it's a speck.
fn Township.boundary(self, id: Str, edit rng: Rng) -> List<Polygon> {
  var own = @parcels.filter(parcel => parcel.owner == id)
  rng.shuffle(edit own)
  parts: List<List<Parcel>> = if rng.chance(0.3) {
    [own.split_off(own.size / 2), own]
  } else {
    [own]
  }

  if parts.all(part => part.is_empty()) { return [@speck()] }
  parts.map(part => Polygon { rings: outline(part).map(spots => @ring(spots, edit rng)) })
}

fn Township.ring(self, spots: [Spot], edit rng: Rng) -> List<Point> {
  var ring = spots.map(spot => Point {
    x: @origin.x * 1000 + spot.x * @cell_size * 250,
    y: @origin.y * 1000 + spot.y * @cell_size * 250,
  })

  if rng.chance(0.5) { ring.push(ring[0]) }
  if rng.chance(0.5) { ring.reverse() }
  ring
}

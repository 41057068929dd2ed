import random { Rng }
import /urban_rural { Incomparable }
import ./grid { CutCells, LeastShare }
import ./history { Cause }
import ./labels { Label }
import ./maps { random_map }
import ./model
import ./sketches { band, sketch_cells, strip, survey, survey_by_area }
import ./townships {
  Township, random_plots, random_rules, random_township, random_township_with_margin,
}
import ./units { Percent }
import ./villages { Village }

fn compared(earlier: Survey, later: Survey) -> List<History> {
  urban_rural.compare(census.classify(earlier), census.classify(later))
}

// Gives each village's causes, and the residents that it gained by growth and by boundaries.
fn summary(earlier: Survey, later: Survey) -> List<Text> {
  compared(earlier, later).map(history => {
    causes = history.causes().map(cause => cause.name).join("+")
    "{history.id} {history.residents_gained(:growth)} {history.residents_gained(:boundaries)} {causes}"
  })
}

// Village a runs from column 0 to `border`, and b from there to column 6.
fn split_at(border: Int, row: Str) -> Survey {
  survey([row], [strip("a", 0, border), strip("b", border, 6)])
}

test "building on the same boundaries is growth, even when it's a neighbor who builds" {
  expect summary(split_at(3, "CC ##."), split_at(3, "CC###.")) == ["a 10 0 ", "b 0 0 growth"]
}

test "moving a boundary over the same grid isn't growth" {
  expect summary(split_at(4, "CC##.."), split_at(2, "CC##..")) == ["a 0 -20 ", "b 0 20 boundaries"]
}

test "growth and a boundary can each move the label, or cancel out" {
  expect summary(split_at(3, "CC#..."), split_at(2, "CC##.."))
    == ["a 0 -10 ", "b 0 10 growth+boundaries"]

  history = compared(split_at(3, "CC#..."), split_at(4, "CC##.."))[1]
  expect history.stages.map(stage => stage?.label) == [:rural, :fringe, :rural, :rural, :rural]
}

test "a new farm share or threshold is blamed on neither" {
  earlier = split_at(2, "CC##..")
  farming = survey(["CC##.."], [strip("a", 0, 2), strip("b", 2, 6, 31)])
  expect summary(earlier, farming) == ["a 0 0 ", "b 0 0 work"]

  var stricter = copy earlier
  stricter.thresholds.urban_percent = 51
  expect summary(earlier, stricter) == ["a 0 0 ", "b 0 0 thresholds"]
}

test "villages that are merged or split begin and end by their boundaries" {
  merged = survey(["CC##.."], [strip("c", 0, 6)])
  expect summary(split_at(2, "CC##.."), merged)
    == ["a 0 -200 boundaries", "b 0 -40 boundaries", "c 0 240 boundaries"]
}

test "growth in the year of a merger or a split is measured on the earlier villages" {
  expect summary(split_at(3, "CC-###"), survey(["CC####"], [strip("c", 0, 6)]))
    == ["a 10 -210 boundaries", "b 0 -30 growth+boundaries", "c 0 240 boundaries"]
  expect summary(survey(["CC-###"], [strip("a", 0, 6)]), split_at(3, "CC####"))
    == ["a 10 -30 ", "b 0 30 boundaries"]
}

test "land that the township gives up or gains isn't decline or growth, even with a center on it" {
  whole = split_at(3, "CC###.")
  part = survey(["   ##."], [strip("b", 3, 6)])
  expect summary(whole, part) == ["a 0 -210 boundaries", "b 0 0 boundaries"]
  expect summary(part, whole) == ["a 0 210 boundaries", "b 0 0 boundaries"]
}

// The third cell lies between a's center and c, and is outside the township.
fn with_corridor_outside(row: Str) -> Survey { survey([row], [strip("a", 0, 2), strip("c", 3, 5)]) }

// Here it's village b.
fn with_corridor_inside(row: Str) -> Survey {
  survey([row], [strip("a", 0, 2), strip("b", 2, 3), strip("c", 3, 5)])
}

test "building on land that the township then gains is growth, and its residents are gained" {
  expect summary(with_corridor_outside("CC-##"), with_corridor_inside("CC###"))
    == ["a 0 0 ", "b 0 10 boundaries", "c 0 0 growth"]
}

test "building on land that the township gives up is growth" {
  expect summary(with_corridor_inside(each("CC-##", "CC ##")), with_corridor_outside("CC_##"))
    == ["a 0 0 ", "b 0 0 boundaries", "c 0 0 growth"]
}

test "clearing land that the township gains or gives up is decline" {
  expect summary(with_corridor_outside("CC_##"), with_corridor_inside(each("CC-##", "CC ##")))
    == ["a 0 0 ", "b 0 0 boundaries", "c 0 0 growth"]

  // The clearing cuts off b's own residents too, before they're handed over.
  expect summary(with_corridor_inside("CC###"), with_corridor_outside("CC-##"))
    == ["a 0 0 ", "b 0 -10 growth+boundaries", "c 0 0 growth"]
}

test "land that wasn't surveyed while it was outside isn't taken to have changed" {
  outside = with_corridor_outside("CC ##")
  inside = with_corridor_inside("CC###")
  expect summary(outside, inside) == ["a 0 0 ", "b 0 10 boundaries", "c 0 0 boundaries"]
  expect summary(inside, outside) == ["a 0 0 ", "b 0 -10 boundaries", "c 0 0 boundaries"]
}

test "a center that needs the residents of gained land comes with the boundaries" {
  expect summary(with_corridor_outside(each(" C_##", " C-##")), with_corridor_inside(" CC##"))
    == ["a 0 0 boundaries", "b 0 100 boundaries", "c 0 0 boundaries"]
}

test "a link that needs the residents of a gained gap comes with the boundaries" {
  var paved = sketch_cells(["CC^##"])
  paved[2].built_up = 80
  outside = Survey { ..with_corridor_outside(""), grid: Grid.new(100, paved) }
  paved[2].population = 10
  inside = Survey { ..with_corridor_inside(""), grid: Grid.new(100, paved) }
  expect summary(outside, inside) == ["a 0 0 ", "b 0 10 boundaries", "c 0 0 boundaries"]
  expect summary(inside, outside) == ["a 0 0 ", "b 0 -10 boundaries", "c 0 0 boundaries"]
}

// Village a has the first cell, and the second as far as `east`.
fn reaching(east: Int, row: Str) -> Survey { survey_by_area([row], [band("a", 0, east)]) }

test "by area, a shift of up to a tenth of a cell leaves a change of residents as growth" {
  expect summary(reaching(150, ".."), reaching(each(140, 150, 160), ".C")) == ["a 90 0 "]
  expect summary(reaching(150, ".."), reaching(each(139, 161), ".C")) == ["a 0 90 "]
}

test "by area, a share that begins or ends is gained or given up, however small" {
  expect summary(reaching(100, ".-"), reaching(101, "..")) == ["a 0 10 "]
  expect summary(reaching(101, ".."), reaching(100, ".-")) == ["a 0 -10 "]
}

test "by area, the residents of such a cell go with the boundaries if only one year lists it" {
  (narrow, wide) = (130, 180)
  (first, second) = each((narrow, wide), (wide, narrow))
  expect summary(reaching(first, each(". ", ".-")), reaching(second, "..")) == ["a 0 10 "]
  expect summary(reaching(first, ".."), reaching(second, each(". ", ".-"))) == ["a 0 -10 "]
}

test "by area, growth is split by the earlier boundaries" {
  earlier = survey_by_area(["."], [band("a", 0, 70), band("b", 70, 100)])
  later = survey_by_area(["C"], [band("a", 0, 30), band("b", 30, 100)])
  expect summary(earlier, later) == ["a 63 -40 ", "b 27 40 "]
}

test "years whose cut_cells differ can't be compared" {
  years = [survey(["."], [strip("a", 0, 1)]), reaching(100, ".")]
  first = each(0, 1)
  expect compared(years[first], years[1 - first]) fails Incomparable.different_cells
  expect "{Incomparable.different_cells}".contains("cut_cells")
}

test "years whose least_share_percent differ can't be compared" {
  (before, after) = each<(LeastShare, LeastShare)>((0, 5), (5, 0), (5, 5.000001))
  whole = band("a", 0, 100)
  expect compared(
    survey_by_area(["."], [whole], before),
    survey_by_area(["."], [whole], after),
  ) fails Incomparable.different_cells
  expect "{Incomparable.different_cells}".contains("least_share_percent")
}

// The two villages share one cell, of which less than 5% is a sliver.
fn meeting_at(border: Int, row: Str) -> Survey {
  survey_by_area([row], [band("a", 0, border), band("b", border, 100)], 5)
}

test "a sliver gets no growth, and gets its residents by boundaries when it's widened" {
  expect summary(meeting_at(97, "."), meeting_at(96, "C")) == ["a 90 0 ", "b 0 0 "]
  expect summary(meeting_at(97, "."), meeting_at(95, "C")) == ["a 90 -5 ", "b 0 5 "]
}

test "a sliver counts toward the township's share" {
  // That share rises by 11% of the cell, and would rise by 7% without b.
  earlier = survey_by_area(["."], [band("a", 0, 50)], 5)
  later = survey_by_area(["C"], [band("a", 0, 57), band("b", 57, 61)], 5)
  expect summary(earlier, later) == ["a 0 90 ", "b 0 0 boundaries"]
}

test "growth is counted in a cell that had only a small share, and nobody in it" {
  earlier = survey_by_area(["-"], [band("a", 0, 3)], 5)
  later = survey_by_area(["."], [band("a", 0, 8)], 5)
  expect summary(earlier, later) == ["a 10 0 "]
}

test "by area, a gap may be left out only if the township gives up its cell" {
  expect summary(reaching(150, ".~"), reaching(each(100, 139), ". ")) == ["a 0 0 "]
  expect compared(
    reaching(150, ".~"),
    reaching(each(140, 150, 200), ". "),
  ) fails Incomparable.different_cells
}

test "a gap can't be left out if it's inhabited, or outside the township in both years" {
  var earlier = with_corridor_outside("CC~##"), cells = sketch_cells(["CC-##"])
  expect compared(earlier, with_corridor_outside("CC ##")) fails Incomparable.different_cells

  cells[4].gap = "railway"
  earlier.grid = Grid.new(100, cells)
  expect compared(earlier, with_corridor_outside("CC-# ")) fails Incomparable.different_cells
}

test "a gap that only the earlier year leaves out isn't noticed" {
  expect summary(split_at(3, "CC ###"), split_at(3, "CC~###")) == ["a 0 0 ", "b 0 0 growth"]
}

test "an overlap or a new kind of gap is refused before a gap that is left out" {
  overlapping = survey(["CC~"], [strip("a", 0, 4), strip("b", 3, 6)])
  expect compared(overlapping, split_at(3, "CC #")) fails Incomparable.earlier_overlap(_)

  var later = split_at(3, "CC ^")
  later.thresholds.gap_meters["ridge"] = 0
  expect compared(split_at(3, "CC~#"), later) fails Incomparable.new_gap("ridge")
}

test "a renamed village goes by its later name" {
  later = survey([], [Village { ..strip("a", 0, 1), name: "New" }])
  expect compared(survey([], [strip("a", 0, 1)]), later).map(history => history.name) == ["New"]
}

test "grids with different cells can't be compared" {
  earlier = split_at(3, "_")
  var cells = sketch_cells(["_"])
  is_shifted = each(true, false)
  if is_shifted { cells[0].corner.x = 50 }
  later = Survey { ..earlier, grid: Grid.new(if is_shifted { 100 } else { 50 }, cells) }
  expect compared(earlier, later) fails Incomparable.different_cells
}

test "growth on land that two villages used to claim can't be attributed" {
  earlier = survey(["CC"], [strip("a", 0, 4), strip("b", 3, 6)])
  expect compared(earlier, split_at(3, "CC #")) fails Incomparable.earlier_overlap(_)
}

test "when one input changes, nothing else is blamed" (seed: u64, changed: Cause) {
  var rng = random.new(seed)
  earlier = random_township(edit rng, each(CutCells.all))
  var later = copy earlier
  match changed {
    :growth => later.plots = random_plots(edit rng)
    :boundaries => later.parcels = random_map(edit rng, earlier.farms.keys().map(id => some(id)))
    :work => for id in earlier.farms.keys() { later.farms[id] = Percent(rng.below(40)) }
    :thresholds => later.rules = random_rules(edit rng, earlier.cell_size)
  }

  for history in compared_townships(earlier, later.comparable_with(earlier), edit rng) {
    for cause in Cause.all {
      if cause != changed { expect history.before(cause) == history.after(cause) }
    }
  }
}

// A new name may go unused, and the earlier settings may have it already. Neither year names
// ridges.
test "renaming gaps changes nothing, or is refused for the first name that is new" (seed: u64) {
  var rng = random.new(seed), earlier = random_township(edit rng)
  var later = copy earlier, is_split = false
  for (was, kind) in [("river", "canal"), ("railway", "tramway")] {
    width = earlier.rules.gap_meters[was]
    later.rules.gap_meters[kind] = width
    if rng.chance(0.3) { earlier.rules.gap_meters[kind] = width }

    share = [0.0, 0.1, 1.0][rng.below(3)]
    for edit plot in later.plots {
      if plot.gap == was and rng.chance(share) { plot.gap = kind }
    }

    if [was, kind].all(name => later.plots.any(plot => plot.gap == name)) { is_split = true }
  }

  first_new = ["canal", "tramway"].first_where(kind => {
    later.plots.any(plot => plot.gap == kind) and not earlier.rules.gap_meters.has(kind)
  })

  histories = compared_townships(earlier, later, edit rng) catch e {
    expect first_new is some(kind) and "{e}".contains("the gap \"{kind}\"")
    return
  }

  expect first_new is none
  for history in histories {
    expect history.stages[1..].all(stage => stage == history.later())

    // Renaming only part of a kind makes two kinds, whose widths add up, as in the next test.
    expect is_split or history.earlier() == history.later()
  }
}

test "calling part of a wide river a railway bridges it, and that is a change in the grid" {
  expect summary(split_at(2, "CC~~~#"), split_at(2, "CC~~=#")) == ["a 0 0 ", "b 0 0 growth"]
}

test "growth is what would have happened on the earlier boundaries" (seed: u64) {
  var rng = random.new(seed)
  earlier = random_township(edit rng, each(CutCells.all))
  other = random_township(edit rng)
  later = Township {
    ..other,
    cell_size: earlier.cell_size,
    cut_cells: earlier.cut_cells,
    least_share: earlier.least_share,
    origin: earlier.origin,
  }.comparable_with(earlier)

  only_grown = census.classify(Township { ..earlier, plots: later.plots }.survey(edit rng))
  histories = compared(earlier.survey(edit rng), later.survey(edit rng))
  for village, history in histories {
    expect history.after(:growth) == Standing {
      label: only_grown.label(village),
      residents: only_grown.count(village).residents,
    }
  }

  // Redrawing moves people between villages, and makes none.
  expect histories.sum(history => history.residents_gained(:boundaries)) == 0
}

fn compared_townships(earlier: Township, later: Township, edit rng: Rng) -> List<History> {
  compared(earlier.survey(edit rng), later.survey(edit rng))
}

// What a survey finds of a land that has people outside the township too.
fn surveyed(land: Township, is_clipped: Bool) -> Township {
  if is_clipped { land.clipped() } else { land.without_outsiders() }
}

test "no merger, split or transfer of land is growth by itself" (seed: u64, is_clipped: Bool) {
  var rng = random.new(seed)
  land = random_township(edit rng, each(CutCells.all))
  earlier = surveyed(land.redrawn(edit rng), is_clipped)
  later = surveyed(land.redrawn(edit rng), is_clipped)
  for history in compared_townships(earlier, later, edit rng) {
    expect history.before(:growth) == history.after(:growth)
  }
}

test "no growth, inside the township or outside it, is blamed on boundaries" (seed: u64) {
  var rng = random.new(seed)
  earlier = random_township_with_margin(edit rng, each(CutCells.all))
  later = surveyed(earlier.rebuilt(edit rng), rng.chance(0.5)).comparable_with(earlier)
  for history in compared_townships(earlier, later, edit rng) {
    expect history.before(:boundaries) == history.after(:boundaries)
  }
}

// Both grids list all the land, and nobody moves on the township's land that is given up or partly
// gained, so nothing is unknown.
test "whatever is redrawn in the same year, growth is what it would have been alone" (seed: u64) {
  var rng = random.new(seed)
  earlier = random_township_with_margin(edit rng, each(CutCells.all)).fully_listed()
  var land = earlier.rebuilt(edit rng).redrawn(edit rng).fully_listed()
  for at, plot in earlier.plots {
    is_outside = land.share(plot.column, plot.row) == 0
    is_moved = earlier.gains_from(land, plot.column, plot.row)
      or (land.gains_from(earlier, plot.column, plot.row) and earlier.owner(plot) is not none)
    if is_outside or is_moved { land.plots[at].people = plot.people }
  }

  alone = model.outcomes(Township { ..earlier, plots: land.plots }.without_outsiders())
  for history in compared_townships(earlier, land.without_outsiders(), edit rng) {
    expect history.after(:growth) == standing_in(alone, history.id)
  }
}

fn standing_in(outcomes: Map<Text, model.Outcome>, id: Str) -> Standing? {
  outcome = try outcomes.get(id)
  Standing { label: try Label.from_name(outcome.label), residents: outcome.residents }
}

test "when everything changes at once, each stage matches the model" (seed: u64) {
  var rng = random.new(seed)
  earlier = surveyed(random_township_with_margin(edit rng, each(CutCells.all)), rng.chance(0.3))
  later = surveyed(earlier.a_year_later(edit rng), rng.chance(0.3)).comparable_with(earlier)
  expected = model.stages(earlier, later).map(model.outcomes)
  histories = compared_townships(earlier, later, edit rng)
  expect histories.map(history => history.id)
    == Set.of(earlier.farms.keys() + later.farms.keys()).keys().sorted()
  for history in histories {
    expect history.stages[..] == expected.map(outcomes => standing_in(outcomes, history.id))
  }
}

test "a comparison is refused just if it would lose a gap" (seed: u64) {
  var rng = random.new(seed)
  earlier = surveyed(random_township_with_margin(edit rng, each(CutCells.all)), rng.chance(0.3))
  drawn = surveyed(earlier.a_year_later(edit rng), rng.chance(0.5))
  later = drawn.with_bare(drawn.lost_gaps(earlier).filter(_ => rng.chance(0.7)))
  first = census.classify(earlier.survey(edit rng))
  second = census.classify(later.survey(edit rng))
  lost = later.lost_gaps(earlier).min_by(plot => (plot.row, plot.column)) else {
    _ = compare(first, second)
    return
  }

  expect compare(first, second) fails Refusal.lost_gap(earlier.corner(lost), lost.gap)
  expect urban_rural.compare(first, second) fails Incomparable.different_cells
  expect urban_rural.explain_refusal(:different_cells, first, second)
    .contains("at {earlier.corner(lost)}, which the earlier grid marks as \"{lost.gap}\".")
}

// A wrong cell seldom moves a label, so this looks at the cells themselves.
test "growth is measured on the cells that the model gives" (seed: u64) {
  var rng = random.new(seed)
  earlier = surveyed(random_township_with_margin(edit rng, each(CutCells.all)), rng.chance(0.3))
  later = surveyed(earlier.a_year_later(edit rng), rng.chance(0.3))
  grown =
    grown_grid(census.classify(earlier.survey(edit rng)), census.classify(later.survey(edit rng)))
  expect grown.cells == model.stages(earlier, later)[1].survey(edit rng).grid.cells
}

import random
import ./model
import ./sketches { band, strip, survey, survey_by_area }
import ./townships { Plot, Township, random_township_with_margin }

fn explained(row: Str, village: Size) -> Text {
  explain(census.classify(survey([row], [strip("a", 0, 2), strip("b", 5, 9)])), village)
}

test "a chain names each kind of gap, and land that is in no village" {
  text = explained("CC_~=#", 1)
  expect text.contains("Chain: A (a) > no village > B (b)\n")
  expect text.ends_with("across 100 m of river and 100 m of railway\n")
}

test "a share is rounded down" { expect explained("CC___##.", 1).contains("20 (66.66%)") }

test "a share that meets a threshold of two thirds isn't shown below it" {
  var year = survey(["CC##."], [strip("a", 0, 2), strip("b", 2, 5)])
  year.thresholds.urban_percent = 66.666
  text = explain(census.classify(year), 1)
  expect text.starts_with("B (b) is urban") and text.contains("20 (66.666666%)  >= 66.666%")
}

test "a village with no residents has no share and no chain" {
  text = explained("CC", 1)
  expect text.starts_with("B (b) is rural: no inhabited cell has its midpoint in the village.\n")
  expect not text.contains("%)") and text.contains("No chain leads")
}

test "by area, a village with no residents isn't told of midpoints" {
  year = survey_by_area(["."], [band("a", 0, 99), band("b", 99, 100)])
  expect explain(census.classify(year), 1)
    .starts_with("B (b) is rural: it gets no residents from any cell.\n")
}

test "by area, a chain that ends in the center is the village's, but the center keeps its name" {
  year = survey_by_area(["CC"], [band("a", 20, 200), band("b", 0, 20)])
  expect explain(census.classify(year), 1).lines()[7..] == [
    "Center: 200 residents around (0, 0), in A (a)",
    "Chain: B (b)",
    "  (0, 0)  B (b)  in the center",
  ]
}

// Splits a line of a table at its runs of spaces.
fn columns_of(line: Str) -> List<Text> {
  line.split_text("  ").filter_map(part => if part.is_blank() { none } else { copy part.trim() })
}

fn printed_corner(township: Township, plot: Plot) -> Text {
  corner = township.corner(plot)
  "({corner.x}, {corner.y})"
}

fn printed_name(id: Str) -> Text { "{id.upper_ascii()} ({id})" }

fn printed_owner(township: Township, plot: Plot) -> Text {
  township.owner(plot).map(id => printed_name(id)) else "no village"
}

// Returns the column that says what lies between two plots, if anything does.
fn printed_crossing(township: Township, from: Plot, to: Plot) -> List<Text> {
  var widths = Map<Text, Int>()
  for plot in model.plots_between(township, from, to) {
    widths.get_or_insert(plot.gap, 0) += township.cell_size
  }

  if widths.is_empty() { return [] }
  ["across {widths.map((kind, width) => "{width} m of {kind}").join(" and ")}"]
}

// Follows the printed chain over the township's plots, as staff would on a map, and returns them.
fn walk(township: Township, lines: [Str], id: Str) -> List<Plot> {
  var path = List<Plot>()
  for at, line in lines {
    columns = columns_of(line)
    plot = township.plots.first_where(found => printed_corner(township, found) == columns[0])
      else panic("each step is on a cell of the grid")
    expect columns[1]
      == if at == lines.size - 1 { printed_name(id) } else { printed_owner(township, plot) }
    if path.last() is some(previous) {
      expect model.are_neighbors(township, previous, plot)
      expect columns[2..] == printed_crossing(township, previous, plot)
    } else {
      expect columns[2..] == ["in the center"]
    }

    path.push(plot)
  }

  path
}

fn printed_center(township: Township, start: Plot) -> Text {
  group = model.dense_group(township, start)
  heart = group.first_where(plot => group.all(other => other.people <= plot.people))
    else panic("a chain starts on a dense cell")
  "Center: {model.people(group)} residents around {printed_corner(township, heart)}, "
    + "in {printed_owner(township, heart)}"
}

test "a printed chain is a shortest walk from a center to one of the village's homes" (seed: u64) {
  var rng = random.new(seed)
  township = random_township_with_margin(edit rng, each(CutCells.all))
  classified = census.classify(township.survey(edit rng))
  settled = model.settled_layers(township)
  all_homes = model.homes_by_village(township)
  for village, id in township.farms.keys() {
    homes = all_homes.get(id) else []
    text = explain(classified, village)
    lines = text.lines()[7..]
    fewest_links = settled.find_where(layer => layer.any(plot => homes.has(plot))) else {
      expect lines == ["No chain leads from a qualifying center to any of its residents."]
      continue
    }

    path = walk(township, lines[2..], id)
    expect path.size == fewest_links + 1
    expect settled[0].has(path[0]) and homes.has(path[fewest_links])
    expect lines[0] == printed_center(township, path[0])

    names = path[..fewest_links].map(plot => printed_owner(township, plot)) + [printed_name(id)]
    neighbors = names.chunks_by(name => name)
    expect lines[1] == "Chain: {neighbors.map(run => run[0]).join(" > ")}"
  }
}

test "the random chains cross each kind of gap, other villages, and land that is in none" {
  var rng = random.new(1), lines = List<Text>()
  for _ in 0..200 {
    classified = census.classify(random_township_with_margin(edit rng).survey(edit rng))
    for village in 0..classified.villages.all.size {
      for line in explain(classified, village).lines() { lines.push(line) }
    }
  }

  wanted = each("m of river", "m of railway", "m of river and", "> no village >", "> V0 (v0) >")
  expect lines.any(line => line.contains(wanted))
}

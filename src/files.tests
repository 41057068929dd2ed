// Writes random townships as the four files, in a random order, and checks what is reported.
import random { Rng }
import /urban_rural
import ./census { Census, Survey }
import ./changes
import ./drafts
import ./explanation
import ./grid { CutCells, LeastShare }
import ./input { InputError, Texts }
import ./labels { Label }
import ./maps { along_cell_edges, squares_at }
import ./model { Outcome }
import ./tables
import ./thresholds { Thresholds }
import ./townships { Township, random_least_share, random_township_with_margin }
import ./villages { Village }

fn shuffled<T: Copy>(items: [T], edit rng: Rng) -> List<T> {
  var all = copy items
  rng.shuffle(edit all)
  all
}

// Shuffles both the rows and the columns.
fn csv_text(header: [Text], rows: [List<Text>], edit rng: Rng) -> Text {
  columns = shuffled(List.filled_by(header.size, at => at), edit rng)
  lines = [copy header] + shuffled(rows, edit rng)
  lines.map(line => columns.map(at => line[at]).join(",") + "\n").join("")
}

fn json_object(members: [(Text, Text)], edit rng: Rng) -> Text {
  drafts.object(shuffled(members, edit rng))
}

// The command wants each kind of gap listed, so the ridges are forbidden by a width of 0.
fn thresholds_json(rules: Thresholds, edit rng: Rng) -> Text {
  gaps: List<(Text, Text)> = rules.gap_meters.map((kind, width) => (kind, "{width}"))
  members: List<(Text, Text)> = [
    ("built_up_percent", "{rules.built_up_percent}"),
    ("gap_meters", json_object(gaps + [("ridge", "0")], edit rng)),
    ("center_density", "{rules.center_density}"),
    ("center_population", "{rules.center_population}"),
    ("urban_percent", "{rules.urban_percent}"),
    ("urban_farm_percent", "{rules.urban_farm_percent}"),
    ("fringe_percent", "{rules.fringe_percent}"),
    ("standalone_population", "{rules.standalone_population}"),
    ("standalone_farm_percent", "{rules.standalone_farm_percent}"),
  ]
  json_object(members, edit rng)
}

fn feature_json(village: Village, edit rng: Rng) -> Text {
  parts = village.boundary.map(drafts.polygon_json)
  geometry: List<(Text, Text)> = if parts.size == 1 {
    [("type", `"Polygon"`), ("coordinates", parts[0])]
  } else {
    [("type", `"MultiPolygon"`), ("coordinates", drafts.array(parts))]
  }

  properties = json_object([("id", "\"{village.id}\""), ("name", "\"{village.name}\"")], edit rng)
  json_object([("properties", properties), ("geometry", json_object(geometry, edit rng))], edit rng)
}

fn texts(survey: Survey, edit rng: Rng) -> Texts {
  cells: List<List<Text>> = survey.grid.cells.map(cell => {
    ["{cell.corner.x}", "{cell.corner.y}", "{cell.population}", "{cell.built_up}", cell.gap else ""]
  })

  shares: List<List<Text>> =
    survey.villages.all.map(village => [village.id, "{village.farm_percent}"])
  features = survey.villages.all.map(village => feature_json(village, edit rng))
  rules = thresholds_json(survey.thresholds, edit rng)
  var settings: List<(Text, Text)> = [
    ("cell_size", "{survey.grid.cell_size}"),
    ("thresholds", rules),
  ]
  if survey.grid.cut_cells is :area or rng.chance(0.5) {
    settings.push(("cut_cells", "\"{survey.grid.cut_cells.name}\""))
  }

  if survey.grid.least_share_percent > 0 or rng.chance(0.5) {
    settings.push(("least_share_percent", "{survey.grid.least_share_percent}"))
  }

  Texts {
    settings: json_object(settings, edit rng),
    grid: csv_text(["x", "y", "population", "built_up_percent", "gap"], cells, edit rng),
    boundaries: json_object([("features", drafts.array(shuffled(features, edit rng)))], edit rng),
    farm_shares: csv_text(["id", "farm_percent"], shares, edit rng),
  }
}

// The township may have a village with no land, which `parse` would refuse.
fn classify_files(township: Township, edit rng: Rng) -> Census {
  census.classify(input.decode(texts(township.survey(edit rng), edit rng)))
}

// Returns all that the commands would print about two years.
fn reports(earlier: Census, later: Census) -> List<Text> {
  histories = changes.compare(earlier, later)
  var all: List<Text> = [tables.village_changes(histories), tables.class_changes(histories)]
  for year in [earlier, later] {
    all.extend([tables.village_labels(year), tables.class_totals(year), tables.cut_cells(year)])
    for village in 0..year.villages.all.size { all.push(explanation.explain(year, village)) }
  }

  all
}

test "the order of the files' rows, columns, features and keys changes no report" (seed: u64) {
  var rng = random.new(seed)
  earlier = random_township_with_margin(edit rng, each(CutCells.all))
  later = earlier.a_year_later(edit rng).comparable_with(earlier)
  first = reports(classify_files(earlier, edit rng), classify_files(later, edit rng))
  second = reports(classify_files(earlier, edit rng), classify_files(later, edit rng))
  expect first == second

  // Reading the files loses nothing either.
  expect first
    == reports(census.classify(earlier.survey(edit rng)), census.classify(later.survey(edit rng)))
}

// The grid may list few cells, but two of them touch, so that it lines up at no larger size.
test "a year's files are accepted just if every village lies on a listed cell" (seed: u64) {
  var rng = random.new(seed)
  var township = random_township_with_margin(edit rng, each(CutCells.all)).fully_listed()
  kept = [0.1, 0.4, 1.0][rng.below(3)]
  township.plots.retain(plot => (plot.row == 0 and plot.column < 2) or rng.chance(kept))
  files = texts(township.survey(edit rng), edit rng)
  id = model.off_grid(township).first() else {
    _ = census.classify(urban_rural.parse(files))
    return
  }

  expect urban_rural.parse(files) fails InputError {
    file: :boundaries,
    message: "village {id} ({id.upper_ascii()}) lies on no listed cell. "
      + "Check its boundary, or list one of its cells if it's really empty",
  }
}

// Returns the reports on two years in which no boundary cuts a cell.
fn uncut_reports(seed: u64, cut_cells: CutCells) -> List<Text> {
  var rng = random.new(seed)
  earlier = random_township_with_margin(edit rng)
  drawn = random_least_share(edit rng)
  least_share: LeastShare = if cut_cells is :area { drawn } else { 0 }
  years = [earlier, earlier.a_year_later(edit rng).comparable_with(earlier)][..].map(year => {
    uncut = Township { ..year, parcels: along_cell_edges(year.parcels) }.without_outsiders()
    classify_files(Township { ..uncut, cut_cells, least_share }, edit rng)
  })

  reports(years[0], years[1])
}

test "if every boundary runs along cell edges, both settings give the same reports" (seed: u64) {
  expect uncut_reports(seed, :area) == uncut_reports(seed, :midpoint).map(report => {
    report.replace(
      "no inhabited cell has its midpoint in the village",
      "it gets no residents from any cell",
    )
  })
}

// No cell here has a comma or a quote of its own.
fn rows_of(csv: Str) -> List<Text> { csv.lines()[1..].map(line => line.replace("\"", "")) }

fn class_residents(outcomes: Map<Text, Outcome>, label: Label) -> Int {
  outcomes.values().filter(outcome => outcome.label == label.name).sum(outcome => outcome.residents)
}

test "a year's tables match the model" (seed: u64) {
  var rng = random.new(seed)
  township = random_township_with_margin(edit rng, each(CutCells.all))
  classified = classify_files(township, edit rng)
  outcomes = model.outcomes(township)
  expect rows_of(tables.village_labels(classified)) == outcomes.map((id, outcome) => {
    Outcome { label, reason, residents, connected } = outcome
    farm = township.farms[id].text().without_trailing_zeros()
    "{id},{id.upper_ascii()},{label},{reason},{residents},{connected},{farm}"
  })

  classes = Label.all.map(label => {
    villages = outcomes.count((_, outcome) => outcome.label == label.name)
    "{label.name},{villages},{class_residents(outcomes, label)}"
  })

  expect rows_of(tables.class_totals(classified))
    == classes + ["all,{outcomes.size},{model.people(township.plots)}"]
}

test "the table of cuts matches the model" (seed: u64) {
  var rng = random.new(seed), expected = List<Text>()
  township = random_township_with_margin(edit rng, each(CutCells.all))
  for plot in township.plots.filter(plot => plot.people > 0) {
    held = Map.of_pairs(squares_at(township.parcels, plot.column, plot.row))
    if held.values() == [10_000] { continue }
    corner = township.corner(plot)
    parts = model.parts(township, plot)
    for id in township.farms.keys().filter(id => held.has(id) or parts.has(id)) {
      percent = F64(held.get(id) else 0) / 100.0
      residents = parts.get(id) else 0
      expected.push(
        "{corner.x},{corner.y},{plot.people},{id},{id.upper_ascii()},{percent},{residents}"
      )
    }
  }

  expect rows_of(tables.cut_cells(classify_files(township, edit rng))) == expected
}

fn change_row(id: Str, stages: [Map<Text, Outcome>]) -> Text {
  names: List<Text> = stages.map(outcomes => outcomes.get(id)?.label else "none")
  people = stages.map(outcomes => outcomes.get(id)?.residents else 0)
  var causes = List<Text>()
  for at, cause in ["growth", "boundaries", "work", "thresholds"] {
    if names[at] != names[at + 1] { causes.push("{cause}: {names[at]} > {names[at + 1]}") }
  }

  "{id},{id.upper_ascii()},{names[0]},{names[4]},{causes.join("; ")},"
    + "{people[0]},{people[1] - people[0]},{people[2] - people[1]},{people[4]}"
}

test "a comparison's tables match the model" (seed: u64) {
  var rng = random.new(seed)
  earlier = random_township_with_margin(edit rng, each(CutCells.all))
  later = earlier.a_year_later(edit rng).comparable_with(earlier)
  histories = changes.compare(classify_files(earlier, edit rng), classify_files(later, edit rng))
  stages = model.stages(earlier, later).map(model.outcomes)
  ids = Set.of(earlier.farms.keys() + later.farms.keys()).keys().sorted()
  expect rows_of(tables.village_changes(histories)) == ids.map(id => change_row(id, stages))
  expect rows_of(tables.class_changes(histories)) == Label.all.map(label => {
    people = stages.map(outcomes => class_residents(outcomes, label))
    gains = List.filled_by(4, at => "{people[at + 1] - people[at]}")
    "{label.name},{people[0]},{gains.join(",")},{people[4]}"
  })
}

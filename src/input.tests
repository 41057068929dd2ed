import random
import /urban_rural { parse }
import ./drafts { Draft }
import ./division
import ./riverside
import ./sample
import ./shapes { across, rectangle }

fn Texts.of(self, file: File) -> edit Text {
  match file {
    :settings => @settings
    :grid => @grid
    :boundaries => @boundaries
    :farm_shares => @farm_shares
  }
}

// Replaces some text in one of the sample's files, and returns the complaint.
fn complaint(file: File, from: Str, to: Str) -> Text {
  var texts = sample.texts()
  edit text = texts.of(file)
  text = text.replace(from, to)
  _ = parse(texts) catch e { return "{e.file.file_name}: {e.message}" }
  "accepted"
}

test "the sample is read" {
  survey = parse(sample.texts())
  expect survey.grid.cell_size == 100 and survey.grid.population() == 3190
  expect survey.grid.cells[3].gap == "river" and survey.grid.cells[0].gap is none
  expect survey.villages.all[1].name == "Eastbank" and survey.villages.all[1].farm_percent == 18.5
  expect survey.thresholds.gap_meters.get("river") == 200
}

test "CR LF, and spaces around a value, are accepted" {
  expect complaint(each(File.grid, File.farm_shares), "\n", " \r\n") == "accepted"
}

test "a mistake in the grid is refused" {
  expect complaint(:grid, ",400,", ",-4,")
    == "grid.csv: population: must be from 0 to 4294967295, on line 15"
  expect complaint(:grid, ",90,", ",101,")
    == "grid.csv: built_up_percent: must be 0 to 100, on line 15"
  expect complaint(:grid, ",gap", ",gaps").starts_with("grid.csv: gap: there's no column")
  expect complaint(:grid, "500100,", "500000,")
    == "grid.csv: the cell at (500000, 3400000) is listed twice"
}

// Draws up to five cells, on either side of the origin, and tries every size on every pair of them.
test "a grid is accepted just if cell_size is the largest size that fits it" (seed: u64) {
  var rng = random.new(seed), corners = List<(Int, Int)>()
  true_size = rng.between(1, 12)
  cell_size = if rng.chance(0.5) { true_size } else { rng.between(1, 12) }
  (west, south) = (rng.between(-40, 40), rng.between(-40, 40))
  for _ in 0..rng.below(6) {
    corners.push_unique((west + rng.below(5) * true_size, south + rng.below(5) * true_size))
  }

  fitting = List.filled_by(5 * true_size, at => at + 1).filter(size => {
    corners.all(a => corners.all(b => (a.0 - b.0) % size == 0 and (a.1 - b.1) % size == 0))
  })

  largest = if corners.size < 2 { cell_size } else { fitting[fitting.size - 1] }
  rows = corners.map(((x, y)) => "{x},{y},0,0,")
  texts = Draft { ..riverside.year(), cell_size, rows }.texts()
  survey = decode(texts) catch e {
    expect largest != cell_size
    expect e.message.contains(
      if largest > cell_size {
        "cell_size is {cell_size}, but the grid's cells all line up at {largest}."
      } else {
        "aren't a whole number of cells apart"
      }
    )

    return
  }

  expect largest == cell_size and survey.grid.cells.size == corners.size
}

test "a kind of gap that the settings don't name is refused" {
  expect complaint(:grid, "river", "River")
    .starts_with(`settings.json: gap_meters doesn't list "River", the gap at (500300, 3400000)`)
}

test "a mistake in the settings is refused" {
  expect complaint(:settings, "urban_percent", "urban_share").ends_with("mean urban_percent?")
  expect complaint(:settings, "railway", "river").ends_with("appears twice")
  expect complaint(:settings, `"fringe_percent": 20`, `"fringe_percent": 61`)
    == `settings.json: "thresholds": fringe_percent is above urban_percent`
  expect complaint(:settings, `"cell_size": 100`, `"cell_size": 0`)
    == `settings.json: "cell_size": must be 1 to 1000000000`
}

test "cut_cells is midpoint or area, and midpoint if it's left out" {
  var texts = sample.texts()
  expect parse(texts).grid.cut_cells == :midpoint
  chosen = each(CutCells.all)
  texts.settings =
    texts.settings.replace(`"cell_size"`, "\"cut_cells\": \"{chosen.name}\", \"cell_size\"")
  expect parse(texts).grid.cut_cells == chosen
}

test "any other cut_cells is refused" {
  value = each(
    `"Area"`,
    `""`,
    `"center"`,
    "null",
    "1",
    "true",
    `["area"]`,
    `{"area": []}`,
    `{"area": null}`,
    `{"area": {}}`,
  )
  expect complaint(:settings, `"cell_size"`, "\"cut_cells\": {value}, \"cell_size\"")
    .starts_with(`settings.json: "cut_cells`)
}

fn by_area_with(least: Str) -> Text {
  "\"cut_cells\": \"area\", \"least_share_percent\": {least}, \"cell_size\""
}

test "least_share_percent is from 0 to 25, and 0 if it's left out" {
  var texts = sample.texts()
  expect parse(texts).grid.least_share_percent == 0
  chosen = each<LeastShare>(0, 0.000001, 2.5, 25)
  texts.settings = texts.settings.replace(`"cell_size"`, by_area_with("{chosen}"))
  expect parse(texts).grid.least_share_percent == chosen
}

test "any other least_share_percent is refused" {
  value = each("-0.000001", "25.000001", "101", "1e30", "2.0000001", `"5%"`, "null", "true", "[5]")
  expect complaint(:settings, `"cell_size"`, by_area_with(value))
    .starts_with(`settings.json: "least_share_percent": `)
}

test "by midpoint, least_share_percent can only be 0" {
  start = each("", `"cut_cells": "midpoint", `) + `"least_share_percent": `
  expect complaint(:settings, `"cell_size"`, start + `0, "cell_size"`) == "accepted"
  expect complaint(:settings, `"cell_size"`, start + `0.000001, "cell_size"`)
    == `settings.json: least_share_percent must be 0 unless cut_cells is "area"`
}

test "each village needs exactly one boundary and one farm share" {
  expect complaint(:farm_shares, "102,", "101,") == "farm_shares.csv: village 101 is listed twice"
  expect complaint(:farm_shares, "102,", "109,") == "farm_shares.csv: village 102 is missing"
  expect complaint(:farm_shares, "102,", "109,5\n102,")
    == "boundaries.geojson: village 109 is missing"
  expect complaint(:boundaries, "102", "101") == "boundaries.geojson: village 101 is listed twice"
}

// Mapping programs write a shape that was lost as an empty list, or collapse it to a point.
test "a village whose boundary is empty is refused" {
  marsh = "[[[500700, 3400000], [500800, 3400000], [500800, 3400100], [500700, 3400100], "
    + "[500700, 3400000]]]"
  expect complaint(:boundaries, marsh, each("[]", "[[[7, 7], [7, 7], [7, 7], [7, 7]]]"))
    == "boundaries.geojson: village 107 has an empty boundary"
}

test "parse leaves a survey that classify refuses to it, even if a village lies on no cell" {
  var year = riverside.year()
  year.villages[0].boundary = [across(0, 500)]
  year.villages[1].boundary = [rectangle(0, 900, 9, 909)]
  expect parse(year.texts()) fails InputError { file: :boundaries, .. }

  year.rows.push("500,0,1,0,")
  expect census.classify(parse(year.texts())) fails division.Unclaimed { .. }
}

// Changes one byte of one file, or truncates the file there.
test "damaged input is refused or classified, and never crashes or hangs" (
  file: File,
  position: u16,
  new_byte: u8?,
) {
  var texts = sample.texts()
  edit text = texts.of(file)
  var bytes = copy text.bytes
  index = Int(position) % bytes.size
  if new_byte is some(byte) { bytes[index] = byte } else { bytes.truncate(index) }
  text = bytes.utf8_lossy()
  classified = census.classify(parse(texts)) catch _ { return }
  totals = classified.totals()
  expect totals.urban.residents + totals.fringe.residents + totals.rural.residents
    == classified.settlements.grid.population()
}

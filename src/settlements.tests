import ./sketches { sketch, usual_thresholds }

fn grown(rows: [Str]) -> Settlements { grow(sketch(rows), usual_thresholds()) }

// Draws each cell's distance from a center, or a dash if it's outside the settlements.
fn distances(rows: [Str]) -> List<Text> {
  settlements = grown(rows)
  var drawing = List<Text>.filled(rows.size, "")
  for at, cell in settlements.grid.cells {
    symbol = settlements.distance(at).map(distance => "{distance}") else "-"
    drawing[rows.size - 1 - cell.corner.y / 100].add(symbol)
  }

  drawing
}

test "a settlement grows through built-up land and across permitted gaps" {
  expect distances(["CC#~~#_#.#", "..=..#....", "..#^##~~~#"])
    == ["001--234--", "-----3----", "--2-54----"]
}

test "built-up land with no qualifying center isn't a settlement" {
  expect distances(["C####"]) == ["-----"]
}

test "a chain comes from the nearest center, and lists its bridges" {
  settlements = grown(["CC####~#CC"])
  expect settlements.chain_to(5) == Chain {
    center: 1,
    start: 8,
    links: [
      Link { from: 8, direction: :west, gap: [], to: 7 },
      Link { from: 7, direction: :west, gap: [6], to: 5 },
    ],
  }

  expect settlements.chain_to(0) == Chain { center: 0, start: 0, links: [] }
  expect settlements.chain_to(6) is none
}

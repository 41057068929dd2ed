import ./sketches { band, survey_by_area }
import ./villages { Village, VillageError }

fn divided(row: Str, take all: List<Village>) -> Division {
  year = survey_by_area([row], all)
  divide(year.villages, year.grid)
}

// Gives each part's village and residents.
fn amounts(row: Str, take all: List<Village>) -> List<(Size, Int)> {
  divided(row, all).parts.map(part => (part.village, Int(part.residents)))
}

test "all of a cell's residents are shared out, even if most of it is outside" {
  expect amounts("C", [band("a", 0, 3), band("b", 3, 4)]) == [(0, 75), (1, 25)]
}

test "those left over go to the largest fractions, and ties to the first id as text" {
  expect amounts(".", [band("a", 0, 52), band("b", 52, 71), band("c", 71, 100)])
    == [(0, 5), (1, 2), (2, 3)]
  expect amounts(".", [band("9", 0, 55), band("10", 55, 100)]) == [(0, 5), (1, 5)]
  expect amounts(".", [band("a", 0, 95), band("b", 95, 100)]) == [(0, 10)]
}

test "a cell is named for the largest share, and a tie for the first id" {
  expect divided("---", [band("b", 0, 150), band("a", 150, 200), band("c", -9, 9)]).owners
    == [1, 0, none]
}

test "an inhabited cell needs a share, but not its midpoint" {
  expect amounts("..", [band("a", 0, 101)]) == [(0, 10), (0, 10)]
  expect divided("..", [band("a", 0, 100)]) fails Unclaimed { corner: Position { x: 100, y: 0 } }
}

test "a wide overlap is refused on any listed cell, and a narrow one on a midpoint isn't" {
  expect amounts(". ", [band("a", 0, 55), band("b", 45, 200), band("c", 100, 200)])
    == [(0, 5), (1, 5)]
  expect divided(".-", [band("a", 0, 111), band("b", 100, 200)]) fails VillageError.overlap(
    "a",
    "b",
    Position { x: 100, y: 0 },
  )
}

test "the largest population is split exactly" {
  held = [Share { village: 0, squares: 10_000 }, Share { village: 1, squares: 1 }]
  expect split(0, 4_294_967_295, held).map(part => part.residents) == [4_294_537_841, 429_454]
}

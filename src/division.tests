import ./sketches { band, survey_by_area }
import ./villages { Village, VillageError }

fn divided(row: Str, take all: List<Village>, least: LeastShare = 0) -> Division {
  year = survey_by_area([row], all, least)
  divide(year.villages, year.grid)
}

// Gives each part's village and residents.
fn amounts(row: Str, take all: List<Village>, least: LeastShare = 0) -> List<(Size, Int)> {
  divided(row, all, least).parts.map(part => (part.village, Int(part.residents)))
}

test "all of a cell's residents are shared out, even if most of it is outside" {
  expect amounts("C", [band("a", 0, 3), band("b", 3, 4)]) == [(0, 75), (1, 25)]
}

test "those left over go to the largest fractions, and ties to the first id as text" {
  expect amounts(".", [band("a", 0, 52), band("b", 52, 71), band("c", 71, 100)])
    == [(0, 5), (1, 2), (2, 3)]
  expect amounts(".", [band("9", 0, 55), band("10", 55, 100)]) == [(0, 5), (1, 5)]
  expect amounts(".", [band("a", 0, 95), band("b", 95, 100)]) == [(0, 10)]
}

test "a cell is named for the largest share, and a tie for the first id" {
  expect divided("---", [band("b", 0, 150), band("a", 150, 200), band("c", -9, 9)]).owners
    == [1, 0, none]
}

test "an inhabited cell needs a share, but not its midpoint" {
  expect amounts("..", [band("a", 0, 101)]) == [(0, 10), (0, 10)]
  expect divided("..", [band("a", 0, 100)]) fails Unclaimed { corner: Position { x: 100, y: 0 } }
}

test "a wide overlap is refused on any listed cell, and a narrow one on a midpoint isn't" {
  expect amounts(". ", [band("a", 0, 55), band("b", 45, 200), band("c", 100, 200)])
    == [(0, 5), (1, 5)]
  expect divided(".-", [band("a", 0, 111), band("b", 100, 200)]) fails VillageError.overlap(
    "a",
    "b",
    Position { x: 100, y: 0 },
  )
}

test "the largest population is split exactly" {
  held = [Share { village: 0, squares: 10_000 }, Share { village: 1, squares: 1 }]
  expect split(0, 4_294_967_295, held).map(part => part.residents) == [4_294_537_841, 429_454]
}

test "a sliver gets nobody, and a share that is exactly on the setting isn't one" {
  all: List<Village> = [band("a", 0, 60), band("b", 60, 96), band("c", 96, 100)]
  expect amounts("C", all, each<LeastShare>(0, 3.999999, 4)) == [(0, 60), (1, 36), (2, 4)]

  // The others are due 62.5 and 37.5, so the tie goes to the first.
  expect amounts("C", all, each<LeastShare>(4.000001, 25)) == [(0, 63), (1, 37)]
}

test "a sliver is measured against the whole cell, even if most of that is outside" {
  expect amounts("C", [band("a", 0, 4), band("b", 4, 10)], 5) == [(1, 100)]
}

test "a cell that has only small shares goes to the largest, so that nobody is lost" {
  expect amounts("C", [band("a", 0, 3)], 5) == [(0, 100)]
  expect amounts("C", [band("a", 0, 3), band("b", 3, 4)], 5) == [(0, 100)]

  fifths = List.filled_by(5, at => band("v{at}", at * 20, at * 20 + 20))
  expect amounts("C", fifths, 25) == [(0, 20), (1, 20), (2, 20), (3, 20), (4, 20)]
}

test "an empty cell is still named for a small share" {
  expect divided("-", [band("a", 0, 1), band("b", 1, 4)], 5).owners == [1]
}

type Width = Int where 1 <= it <= 30

// The random townships seldom have several small shares in one cell, so this draws just one cell.
test "a village gets residents unless its share is below both the setting and another" (
  widths: [Width; 3],
  least: LeastShare,
) {
  all = List.filled_by(3, at => band("v{at}", at * 30, at * 30 + widths[at]))
  expect amounts("C", all, least).map(part => Int(part.0)) == [0, 1, 2][..].filter(at => {
    widths[at] * 1_000_000 >= least.units or widths.all(other => other <= widths[at])
  })
}

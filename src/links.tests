import ./sketches { sketch, sketch_cells, usual_thresholds }

// Whether the two ends of a row are neighbors, which must be the same from either end.
fn are_ends_linked(row: Str) -> Bool {
  grid = sketch([row])
  last = grid.cells.size - 1
  is_linked = follow(grid, usual_thresholds(), 0, :east)?.to == last
  expect is_linked == (follow(grid, usual_thresholds(), last, :west)?.to == 0)
  is_linked
}

test "cells are linked across a side, or a gap that is within each kind's limit" {
  expect are_ends_linked(each("##", "#~#", "#~~#", "#=#", "#~=~#"))
}

test "a gap that is too wide, or isn't permitted, breaks the link" {
  expect not are_ends_linked(each("#~~~#", "#==#", "#=~=#", "#^#", "#.#", "# #", "#~.#", "#~ #"))
}

test "a link goes straight, and never through a corner" {
  grid = sketch(["~#", "#~"])
  expect follow(grid, usual_thresholds(), 0, each(Direction.all)) is none
}

test "a link lists the cells that it crosses" {
  expect follow(sketch(["#", "=", "~", "#"]), usual_thresholds(), 0, :north)
    == Link { from: 0, direction: :north, gap: [1, 2], to: 3 }
}

test "a built-up cell that a river runs through is a gap, until someone lives there" {
  var cells = sketch_cells(["#~#"])
  cells[1].built_up = 50
  expect follow(Grid.new(100, cells), usual_thresholds(), 0, :east)
    == Link { from: 0, direction: :east, gap: [1], to: 2 }

  cells[1].population = 1
  expect follow(Grid.new(100, cells), usual_thresholds(), 0, :east)?.to == 1
}

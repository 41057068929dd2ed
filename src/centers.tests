import ./sketches { sketch, sketch_cells, usual_thresholds }

fn populations(rows: [Str]) -> List<Int> {
  find_all(sketch(rows), usual_thresholds()).map(center => center.population)
}

test "dense cells make a center once they have enough residents together" {
  expect populations(["C"]) == []
  expect populations(["CC"]) == [200]
  expect populations(["CC#C", "C##C"]) == [300, 200]
}

test "a center can span a river, but not land that is less dense" {
  expect populations(["C~~C"]) == [200]
  expect populations([each("C~~~C", "C#C")]) == []
}

test "a cell has to be both dense and built-up" {
  var cells = sketch_cells(["CCC"])
  if each(true, false) { cells[1].population = 99 } else { cells[1].built_up = 49 }
  expect find_all(Grid.new(100, cells), usual_thresholds()) == []
}

test "a center's heart is its most populous cell, or the first of those that tie" {
  var cells = sketch_cells(["CCC"])
  cells[1].population = 150
  cells[2].population = 150
  grid = Grid.new(100, cells)
  expect find_all(grid, usual_thresholds())[0].heart(grid) == 1
}

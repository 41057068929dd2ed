import ./units { Meters }

fn cell(x: Meters, y: Meters, population: u32 = 0) -> Cell {
  Cell { corner: Position { x, y }, population, built_up: 0 }
}

test "a cell is found by its corner, whatever the order of the input" {
  grid = Grid.new(100, [cell(50, 100, 3), cell(-50, 100, 2), cell(150, 0, 1)])
  expect grid.cells.map(each_cell => Int(each_cell.population)) == [1, 2, 3]
  expect grid.find(150, 0) == 0 and grid.find(-50, 100) == 1 and grid.find(50, 100) == 2
  expect grid.find(50, 0) is none and grid.find(150, 100) is none
  expect grid.population() == 6
}

test "a grid may be empty" {
  grid = Grid.new(100, [])
  expect grid.population() == 0 and grid.find(0, 0) is none
}

test "a cell that is listed twice is refused" {
  expect Grid.new(100, [cell(0, 0, 1), cell(100, 0), cell(0, 0, 1)]) fails :repeated(Position {
    x: 0,
    y: 0,
  })
}

test "cells that don't line up are refused" {
  expect Grid.new(100, [cell(0, 0), each(cell(150, 0), cell(0, -30))]) fails :misaligned(_, _)
}

import ./sketches { columns, sketch, strip }

test "each cell goes to the village that covers it" {
  villages = Villages.new([strip("b", 0, 1), strip("a", 1, 3)])
  expect villages.find("a") == 0 and villages.find("b") == 1
  expect villages.find(each("", "ab", "c")) is none
  expect villages.owners(sketch(["...."])) == [1, 0, 0, none]
}

test "a village may have several parts, which may overlap each other" {
  parts = Village { ..strip("a", 0, 0), boundary: [columns(0, 1), columns(2, 4), columns(3, 4)] }
  expect Villages.new([parts, strip("b", 1, 2)]).owners(sketch(["...."])) == [0, 1, 0, 0]
}

test "villages that overlap are refused" {
  expect Villages.new([strip("b", 0, 2), strip("a", 1, 3)]).owners(sketch(["..."])) fails :overlap(
    "a",
    "b",
    Position { x: 100, y: 0 },
  )
}

test "an id that is used twice is refused" {
  expect Villages.new([strip("a", 0, 1), strip("b", 1, 2), strip("a", 2, 3)]) fails :repeated("a")
}

import ./sketches { strip, survey }

fn explained(row: Str, village: Size) -> Text {
  explain(census.classify(survey([row], [strip("a", 0, 2), strip("b", 5, 9)])), village)
}

test "a chain names each kind of gap, and land that is in no village" {
  text = explained("CC_~=#", 1)
  expect text.contains("Chain: A (a) > no village > B (b)\n")
  expect text.ends_with("across 100 m of river and 100 m of railway\n")
}

test "a share is rounded down" { expect explained("CC___##.", 1).contains("20 (66.66%)") }

test "a village with no residents has no share and no chain" {
  text = explained("CC", 1)
  expect text.starts_with("B (b) is rural: no inhabited cell has its midpoint in the village.\n")
  expect not text.contains("%)") and text.contains("No chain leads")
}

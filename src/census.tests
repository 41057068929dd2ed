import ./division { Unclaimed }
import ./sketches { band, strip, survey, survey_by_area }
import ./units { Position }

test "each village is counted and labeled, and the totals cover everyone" {
  villages = [strip("a", 0, 2), strip("b", 2, 5), strip("c", 5, 8), strip("d", 8, 10)]
  census = classify(survey(["CC~###..#."], copy villages[..]))
  expect census.count(1) == Headcount { residents: 20, connected: 20 }
  expect census.count(2) == Headcount { residents: 30, connected: 10 }
  expect [0, 1, 2, 3].map(village => census.reason(village))
    == [:connected, :connected, :partly_connected, :not_connected]
  expect census.totals() == Totals {
    urban: Total { villages: 2, residents: 220 },
    fringe: Total { villages: 1, residents: 30 },
    rural: Total { villages: 1, residents: 20 },
  }
}

test "a chain ends at the village's nearest homes, and not at its empty built-up land" {
  census = classify(survey(["##__CC"], [strip("a", 0, 4), strip("b", 4, 6)]))
  expect census.chain(0).map(chain => chain.links.map(link => link.to)) == [3, 2, 1]
  expect census.chain(1).map(chain => chain.links.size) == 0
}

test "a village whose only connected land is empty has no chain" {
  census = classify(survey(["CC_."], [strip("a", 0, 2), strip("b", 2, 4)]))
  expect census.reason(1) == :not_connected and census.chain(1) is none
}

test "empty land may be outside every village, but a resident may not" {
  villages = [strip("a", 0, 2), strip("b", 4, 5)]
  expect classify(survey(["CC~_#"], copy villages[..])).reason(1) == :connected
  expect classify(survey(["CC~##"], copy villages[..])) fails Unclaimed {
    corner: Position { x: 300, y: 0 },
  }
}

test "a survey may be empty" {
  expect classify(survey([], [])).totals() == Totals {}
  expect classify(survey([], [strip("a", 0, 1)])).reason(0) == :no_residents
}

test "by area, a part of a settled cell is connected, but a share with no residents has no chain" {
  census = classify(
    survey_by_area(["CC#."], [band("a", 0, 270), band("b", 270, 298), band("c", 298, 400)])
  )
  expect census.count(1) == Headcount { residents: 3, connected: 3 }
  expect census.chain(1).map(chain => chain.links.map(link => link.to)) == [2]
  expect census.count(2) == Headcount { residents: 10, connected: 0 } and census.chain(2) is none
}

import ./sketches { usual_thresholds }

fn reason(connected: Size, residents: Size, farm_percent: Percent) -> Reason {
  decide(Headcount { residents, connected }, farm_percent, usual_thresholds())
}

test "a value that is exactly on a threshold meets it" {
  expect reason(50, 100, 30) == :connected
  expect reason(50, 100, 30.000001) == :connected_but_farming
  expect reason(49, 100, 30) == :partly_connected
  expect reason(20, 100, 90) == :partly_connected
  expect reason(19, 100, 0) == :barely_connected
  expect reason(0, 300, 10) == :standalone
  expect reason(0, 299, 10) == :not_connected
  expect reason(0, 300, 10.000001) == :not_connected
}

test "connection comes before size, and size before the fringe" {
  expect reason(300, 300, 10) == :connected
  expect reason(100, 300, 10) == :standalone
}

test "a share isn't rounded up to its threshold" {
  expect reason(4_999_999_999_999, 10_000_000_000_000, 20) == :partly_connected
}

test "thresholds of zero don't make an empty village urban, or connect one that isn't" {
  lax = Thresholds {
    ..usual_thresholds(),
    urban_percent: 0,
    fringe_percent: 0,
    standalone_population: 0,
  }

  expect decide(Headcount {}, 0, lax) == :no_residents
  expect decide(Headcount { residents: 9 }, 20, lax) == :not_connected
}

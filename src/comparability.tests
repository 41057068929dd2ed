import /urban_rural
import ./census { Survey }
import ./changes
import ./sketches { sketch_cells, strip, survey }

// The two villages overlap on the fourth cell, which this year doesn't list.
fn earlier_year() -> Census {
  census.classify(survey(["CC~"], [strip("a", 0, 4), strip("b", 3, 6)]))
}

// Its thresholds name ridges, and the earlier ones don't.
fn later_year(take land: Grid) -> Census {
  var year = Survey { ..survey([], [strip("a", 0, 3), strip("b", 3, 6)]), grid: land }
  year.thresholds.gap_meters["ridge"] = 0
  census.classify(year)
}

// Each later grid has its own mistake, and those of all the grids below it.
test "the first refusal is given, and the library explains it in the command's words" {
  (land, words) = each(
    (Grid.new(50, sketch_cells(["CC ^"]), :area), `cut_cells is "midpoint" in the earlier year`),
    (Grid.new(50, sketch_cells(["CC ^"])), "the two grids' cells differ in size"),
    (Grid.new(100, sketch_cells(["CC ^"])), `the later grid uses the gap "ridge"`),
    (Grid.new(100, sketch_cells(["CC #"])), "on the earlier boundaries, villages a and b"),
    (Grid.new(100, sketch_cells(["CC"])), "the later grid leaves out the cell at (200, 0)"),
  )
  (earlier, later) = (earlier_year(), later_year(land))
  _ = changes.compare(earlier, later) catch refusal {
    expect "{refusal}".starts_with(words)
    expect urban_rural.explain_refusal(refusal.for_library(), earlier, later) == "{refusal}"
    return
  }

  panic("the years were compared")
}

test "different_cells lists all that it can mean, unless the years say which" {
  all = "the two grids' cells differ in size, or don't line up, or the years' cut_cells differ, "
    + "or their least_share_percent does, or the later grid leaves out a gap"
  expect "{Incomparable.different_cells}" == all
  expect urban_rural.explain_refusal(:different_cells, earlier_year(), earlier_year()) == all
}

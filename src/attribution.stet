// Proves that a comparison tells growth from redrawn boundaries. Nothing here is ever run.
part of changes

// On one grid, nothing is reported as growth, however the villages are redrawn. The residents of
// land that is gained or given up may differ, since only one of the surveys can count them.
pub fn redrawing_is_not_growth(earlier: Survey, later: Survey) -> ProofOnly<Bool> {
  proved require differ_only_by_transfers(
    earlier.grid, later.grid, earlier.villages.all, later.villages.all,
  )
  claim if succeeds { result }

  first = census.classify(earlier)
  second = census.classify(later)
  histories = compare(first, second)
  prove has_no_growth(first, second)
  proof_only(every history in histories { history.before(:growth) == history.after(:growth) })
}

// On the same boundaries, nothing is blamed on them, whatever happens to the grid, the names, the
// farm shares and the thresholds.
pub fn growth_is_not_redrawing(earlier: Survey, later: Survey) -> ProofOnly<Bool> {
  proved require are_drawn_alike(earlier.villages.all, later.villages.all)
  claim if succeeds { result }

  first = census.classify(earlier)
  second = census.classify(later)
  histories = compare(first, second)
  proof same_drawing_covers_alike(earlier.villages.all, later.villages.all, earlier.grid)
  prove has_same_land(first, second)
  grown = reclassify(Survey { ..earlier, grid: later.grid })
  redrawn = reclassify(Survey { ..later, thresholds: earlier.thresholds })

  proof same_drawing_divides_alike(
    earlier.villages, later.villages, later.grid, grown.parts, redrawn.parts,
  )
  prove every history in histories {
    standing(grown, history.id) == standing_with_earlier_work(redrawn, first, history.id)
  } by {
    same_drawing_stands_alike(first, grown, redrawn, history.id)
  }

  proof_only(
    every history in histories { history.before(:boundaries) == history.after(:boundaries) }
  )
}

pub spec fn are_drawn_alike(a: [Village], b: [Village]) -> Bool {
  a.size == b.size and every at in 0..a.size {
    a[at].id == b[at].id and identical(a[at].boundary, b[at].boundary)
  }
}

// If the township keeps its land, growth is just what the later grid would have done alone,
// whichever villages are moved, merged or split in the same year.
pub fn growth_is_what_it_would_be_alone(earlier: Survey, later: Survey) -> ProofOnly<Bool> {
  proved require cover_alike(earlier.villages.all, later.villages.all, earlier.grid)
  proved require cover_alike(earlier.villages.all, later.villages.all, later.grid)
  claim if succeeds { result }

  first = census.classify(earlier)
  second = census.classify(later)
  histories = compare(first, second)
  prove has_same_land(first, second)
  alone = census.classify(Survey { ..earlier, grid: later.grid })
  proof_only(every history in histories { history.after(:growth) == standing(alone, history.id) })
}

proof fn same_drawing_covers_alike(a: [Village], b: [Village], grid: Grid) {
  require are_drawn_alike(a, b)
  claim cover_alike(a, b, grid)
}

proof fn same_drawing_stands_alike(earlier: Census, grown: Census, redrawn: Census, id: Str) {
  require identical(grown.villages, earlier.villages)
  require are_drawn_alike(grown.villages.all, redrawn.villages.all)
  require identical(grown.settlements, redrawn.settlements)
  require identical(grown.parts, redrawn.parts)
  claim standing(grown, id) == standing_with_earlier_work(redrawn, earlier, id)
}

proof fn same_drawing_divides_alike(
  a: Villages,
  b: Villages,
  grid: Grid,
  first: [Part],
  second: [Part],
) {
  require are_drawn_alike(a.all, b.all)
  require division.divide(a, grid) returns found and identical(found.parts, first)
  require division.divide(b, grid) returns found and identical(found.parts, second)
  claim identical(first, second)

  if grid.cut_cells is :midpoint and a.owners(grid) returns x and b.owners(grid) returns y {
    same_drawing_owns_alike(a, b, grid, x, y)
  }
}

proof fn same_drawing_owns_alike(
  a: Villages,
  b: Villages,
  grid: Grid,
  first: [Size?],
  second: [Size?],
) {
  require are_drawn_alike(a.all, b.all)
  require a.owners(grid) returns found and identical(found, first)
  require b.owners(grid) returns found and identical(found, second)
  claim identical(first, second)
}

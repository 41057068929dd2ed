// The census tables, as CSV.
import csv
import ./census { Census }
import ./cuts
import ./history { Cause, History, Standing, class_residents }
import ./labels { Label }

fn table_with(header: [Text]) -> csv.Writer {
  var writer = csv.Writer.for_people(',', line_ending: :lf)
  writer.write_row(header)
  writer
}

// Has a row for each village, in the order of their ids.
pub fn village_labels(census: Census) -> Text {
  var writer =
    table_with(["id", "name", "label", "reason", "residents", "connected", "farm_percent"])
  for index, village in census.villages.all {
    count = census.count(index)
    writer.write_row([
      village.id,
      village.name,
      census.label(index).name,
      census.reason(index).name,
      "{count.residents}",
      "{count.connected}",
      village.farm_percent.text().without_trailing_zeros(),
    ])
  }

  writer.take_text()
}

pub fn class_totals(census: Census) -> Text {
  var writer = table_with(["label", "villages", "residents"])
  by_label = census.totals()
  for label in Label.all {
    total = by_label.of(label)
    writer.write_row([label.name, "{total.villages}", "{total.residents}"])
  }

  writer.write_row(["all", "{census.villages.all.size}", "{census.settlements.grid.population()}"])
  writer.take_text()
}

// Has a row for each village with a share or residents in a cell that is cut.
pub fn cut_cells(census: Census) -> Text {
  var writer = table_with(["x", "y", "population", "id", "name", "area_percent", "residents"])
  for cut in cuts.list(census) {
    village = census.villages.all[cut.village]
    writer.write_row([
      "{cut.corner.x}",
      "{cut.corner.y}",
      "{cut.population}",
      village.id,
      village.name,
      cut.area_percent.text().without_trailing_zeros(),
      "{cut.residents}",
    ])
  }

  writer.take_text()
}

// Has a row for each village of either year.
pub fn village_changes(histories: [History]) -> Text {
  var writer = table_with([
    "id",
    "name",
    "earlier_label",
    "later_label",
    "causes",
    "earlier_residents",
    "by_growth",
    "by_boundaries",
    "later_residents",
  ])
  for history in histories {
    causes = history.causes().map(cause => {
      "{cause.name}: {label_name(history.before(cause))} > {label_name(history.after(cause))}"
    })

    writer.write_row([
      history.id,
      history.name,
      label_name(history.earlier()),
      label_name(history.later()),
      causes.join("; "),
      "{history.earlier()?.residents else 0}",
      "{history.residents_gained(:growth)}",
      "{history.residents_gained(:boundaries)}",
      "{history.later()?.residents else 0}",
    ])
  }

  writer.take_text()
}

fn label_name(standing: Standing?) -> Str {
  if standing is some(found) { found.label.name } else { "none" }
}

// Says how many residents each class gained by each cause.
pub fn class_changes(histories: [History]) -> Text {
  by_cause = Cause.all.map(cause => "by_{cause.name}")
  var writer = table_with(["label", "earlier_residents"] + by_cause + ["later_residents"])
  for label in Label.all {
    earlier = class_residents(histories, label, history => history.earlier())
    later = class_residents(histories, label, history => history.later())
    gains = Cause.all.map(cause => {
      before = class_residents(histories, label, history => history.before(cause))
      after = class_residents(histories, label, history => history.after(cause))
      "{after - before}"
    })

    writer.write_row([label.name, "{earlier}"] + gains + ["{later}"])
  }

  writer.take_text()
}

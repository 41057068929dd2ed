// The census tables, as CSV.
import csv
import ./census { Census }
import ./labels { Label }

fn table_with(header: [Text]) -> csv.Writer {
  var writer = csv.Writer.for_people(',', line_ending: :lf)
  writer.write_row(header)
  writer
}

// Has a row for each village, in the order of their ids.
pub fn village_labels(census: Census) -> Text {
  var writer =
    table_with(["id", "name", "label", "reason", "residents", "connected", "farm_percent"])
  for index, village in census.villages.all {
    count = census.count(index)
    writer.write_row([
      village.id,
      village.name,
      census.label(index).name,
      census.reason(index).name,
      "{count.residents}",
      "{count.connected}",
      village.farm_percent.text().without_trailing_zeros(),
    ])
  }

  writer.take_text()
}

pub fn class_totals(census: Census) -> Text {
  var writer = table_with(["label", "villages", "residents"])
  by_label = census.totals()
  for label in Label.all {
    total = by_label.of(label)
    writer.write_row([label.name, "{total.villages}", "{total.residents}"])
  }

  writer.write_row(["all", "{census.villages.all.size}", "{census.settlements.grid.population()}"])
  writer.take_text()
}

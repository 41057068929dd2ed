// Writes the four files of a small township. A test changes a draft's fields, and not its text.
import json
import ./grid { CutCells }
import ./input { Texts }
import ./polygons { Polygon }
import ./thresholds { Thresholds }
import ./units { Percent }
import ./villages { Village }

// `rows` are the lines of grid.csv. A setting that is none is left out of settings.json.
pub data Draft {
  rows: List<Text>,
  villages: List<Village>,
  thresholds: Thresholds = draft_thresholds,
  cell_size: Int = 100,
  cut_cells: CutCells? = none,
  least_share_percent: Text? = none,
}

const draft_thresholds = Thresholds {
  built_up_percent: 50,
  gap_meters: Map(),
  center_density: 30_000,
  center_population: 1500,
  urban_percent: 60,
  urban_farm_percent: 30,
  fringe_percent: 20,
  standalone_population: 5000,
  standalone_farm_percent: 10,
}

pub fn drawn(id: Int, name: Str, farm_percent: Percent, take shape: Polygon) -> Village {
  Village { id: "{id}", name, farm_percent, boundary: [shape] }
}

pub fn Draft.with_least_share(self, percent: Str) -> Draft {
  Draft { ..self, least_share_percent: percent }
}

// The shares are in the order of the draft's villages.
pub fn Draft.with_farm_shares(self, shares: [Percent]) -> Draft {
  var changed = copy self
  for at, share in shares { changed.villages[at].farm_percent = share }
  changed
}

pub fn Draft.texts(self) -> Texts {
  Texts {
    settings: @settings_json(),
    grid: csv_file("x,y,population,built_up_percent,gap", @rows),
    boundaries: object([
      ("type", `"FeatureCollection"`),
      ("features", array(@villages.map(feature_json))),
    ]),
    farm_shares: csv_file(
      "id,farm_percent",
      @villages.map(village => "{village.id},{number(village.farm_percent)}"),
    ),
  }
}

fn csv_file(header: Str, rows: [Text]) -> Text {
  "{header}\n" + rows.map(row => "{row}\n").join("")
}

fn Draft.settings_json(self) -> Text {
  var members: List<(Text, Text)> = [("cell_size", "{@cell_size}")]
  if @cut_cells is some(chosen) { members.push(("cut_cells", "\"{chosen.name}\"")) }
  if @least_share_percent is some(percent) { members.push(("least_share_percent", percent)) }
  object(members + [("thresholds", thresholds_json(@thresholds))])
}

fn thresholds_json(rules: Thresholds) -> Text {
  object([
    ("built_up_percent", number(rules.built_up_percent)),
    ("gap_meters", object(rules.gap_meters.map((kind, width) => (kind, "{width}")))),
    ("center_density", "{rules.center_density}"),
    ("center_population", "{rules.center_population}"),
    ("urban_percent", number(rules.urban_percent)),
    ("urban_farm_percent", number(rules.urban_farm_percent)),
    ("fringe_percent", number(rules.fringe_percent)),
    ("standalone_population", "{rules.standalone_population}"),
    ("standalone_farm_percent", number(rules.standalone_farm_percent)),
  ])
}

fn feature_json(village: Village) -> Text {
  parts = village.boundary.map(part => polygon_json(closed(part)))
  geometry: List<(Text, Text)> = if parts is [only] {
    [("type", `"Polygon"`), ("coordinates", only)]
  } else {
    [("type", `"MultiPolygon"`), ("coordinates", array(parts))]
  }

  object([
    ("type", `"Feature"`),
    ("properties", object([("id", json.encode(village.id)), ("name", json.encode(village.name))])),
    ("geometry", object(geometry)),
  ])
}

// A mapping program repeats each ring's first point at its end.
fn closed(polygon: Polygon) -> Polygon {
  Polygon { rings: polygon.rings.map(ring => ring + [ring[0]]) }
}

pub fn polygon_json(polygon: Polygon) -> Text {
  array(polygon.rings.map(ring => array(ring.map(point => array([
    meters(point.x),
    meters(point.y),
  ])))))
}

fn meters(millimeters: Int) -> Text { (F64(millimeters) / 1000.0).to_fixed(3) }

fn number(percent: Percent) -> Text { percent.text().without_trailing_zeros() }

pub fn array(items: [Text]) -> Text { "[{items.join(", ")}]" }

// Each member is a key, and its value as JSON.
pub fn object(members: [(Text, Text)]) -> Text {
  "\{" + members.map(((key, value)) => "{json.encode(key)}: {value}").join(", ") + "}"
}

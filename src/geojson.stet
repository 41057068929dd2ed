// Reads village boundaries from a GeoJSON FeatureCollection whose coordinates are in meters.
import json { Node }
import ./polygons { Millimeters, Point, Polygon }

pub data Feature { id: Text, name: Text, boundary: List<Polygon> }

pub fn parse(text: Str) -> List<Feature> {
  document = json.parse(text)
  document.at("features").list(f: feature => Feature {
    id: parse_id(feature.at("properties").at("id")),
    name: feature.at("properties").at("name").text(),
    boundary: parse_geometry(feature.at("geometry")),
  })
}

// Mapping programs often export a numeric code as a number.
fn parse_id(id: Node) -> Text {
  if id.as_int() is some(code) { "{code}" } else { id.text(min: 1) }
}

fn parse_geometry(geometry: Node) -> List<Polygon> {
  coordinates = geometry.at("coordinates")
  match geometry.at("type").text() {
    "Polygon" => [parse_polygon(coordinates)]
    "MultiPolygon" => coordinates.list(f: parse_polygon)
    else => fail geometry.at("type").error("must be Polygon or MultiPolygon")
  }
}

fn parse_polygon(rings: Node) -> Polygon {
  Polygon { rings: rings.list(f: ring => ring.list(min_items: 3, f: parse_point)) }
}

// A third number, the height, is ignored.
fn parse_point(point: Node) -> Point {
  Point { x: parse_coordinate(point.item(0)), y: parse_coordinate(point.item(1)) }
}

fn parse_coordinate(meters: Node) -> Millimeters {
  rounded = (meters.float() * F64(polygons.millimeters_per_meter)).round().to_int()
  if rounded is some(number) and Millimeters.of(number) is some(coordinate) { return coordinate }
  fail meters.error("must be within a billion meters of 0")
}

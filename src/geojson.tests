fn collection(id: Str, kind: Str, coordinates: Str) -> Text {
  properties = `{"name": "Elm", "area": 7, "id": ` + id + "}"
  geometry = `{"type": "` + kind + `", "coordinates": ` + coordinates + "}"
  `{"features": [{"properties": ` + properties + `, "geometry": ` + geometry + "}]}"
}

test "a polygon is read to the nearest millimeter" {
  ring = "[[0, 0, 55], [38500000.1234, -0.0016], [1e2, 2]]"
  text =
    each(collection(`"12"`, "Polygon", "[{ring}]"), collection("12", "MultiPolygon", "[[{ring}]]"))
  points = [Point { x: 0, y: 0 }, Point { x: 38_500_000_123, y: -2 }, Point { x: 100_000, y: 2000 }]
  expect parse(text)
    == [Feature { id: "12", name: "Elm", boundary: [Polygon { rings: [copy points[..]] }] }]
}

test "a mistake is reported with its place" {
  expect parse(collection("1", "Point", "[0, 0]")) fails json.Error {
    path: "features[0].geometry.type",
    ..,
  }

  expect parse(collection(each(`""`, "null", "1.5"), "Polygon", "[]")) fails json.Error {
    path: "features[0].properties.id",
    ..,
  }

  expect parse(collection("1", "Polygon", "[[[0, 0], [1, 1]]]")) fails json.Error {
    path: "features[0].geometry.coordinates[0]",
    ..,
  }

  point = each("[0, 1000000001]", "[0, 1e300]", "[0]")
  expect parse(collection("1", "Polygon", "[[[0, 0], [1, 1], {point}]]")) fails json.Error {
    path: "features[0].geometry.coordinates[0][2][1]",
    ..,
  }
}

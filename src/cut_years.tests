// The files of small townships whose boundaries cut through cells.
import ./input { Texts }
import ./riverside

// Each of `polygons` is its rings as GeoJSON has them, without the outer brackets.
pub data Drawn { id: Text, name: Text, farm_percent: Int, polygons: List<Text> }

pub fn drawn(id: Int, name: Str, farm_percent: Int, rings: Str) -> Drawn {
  Drawn { id: "{id}", name, farm_percent, polygons: [rings] }
}

// A ring that is as high as the first row of cells.
pub fn across(west: Int, east: Int) -> Text { rectangle(west, 0, east, 100) }

pub fn rectangle(west: Int, south: Int, east: Int, north: Int) -> Text {
  "[[{west}, {south}], [{east}, {south}], [{east}, {north}], [{west}, {north}], [{west}, {south}]]"
}

fn Drawn.geometry(self) -> Text {
  if @polygons is [rings] {
    return "\{\"type\": \"Polygon\", \"coordinates\": [{rings}]}"
  }

  "\{\"type\": \"MultiPolygon\", \"coordinates\": [[{@polygons.join("], [")}]]}"
}

// With no `cut_cells`, the settings leave it out.
pub fn year(cut_cells: Str?, rows: [Text], villages: [Drawn]) -> Texts {
  setting = cut_cells.map(name => "\"cut_cells\": \"{name}\", ") else ""
  features = villages.map(village => """
    \{"type": "Feature", "properties": \{"id": "{village.id}", "name": "{village.name}"},
      "geometry": {village.geometry()}}
    """)

  Texts {
    settings: """
      \{"cell_size": 100, {setting}"thresholds": \{
        "built_up_percent": 50, "gap_meters": \{},
        "center_density": 30000, "center_population": 1000,
        "urban_percent": 60, "urban_farm_percent": 30, "fringe_percent": 20,
        "standalone_population": 5000, "standalone_farm_percent": 10
      }}
      """,
    grid: riverside.grid(rows),
    boundaries: "\{\"type\": \"FeatureCollection\", \"features\": [{features.join(", ")}]}",
    farm_shares: "id,farm_percent\n"
      + villages.map(village => "{village.id},{village.farm_percent}\n").join(""),
  }
}

pub fn with_least_share(percent: Str, texts: Texts) -> Texts {
  setting = "\"least_share_percent\": {percent}, \"thresholds\""
  Texts { ..texts, settings: texts.settings.replace(`"thresholds"`, setting) }
}

// Eastbank's boundary strays into Market Town's cell, as far west as `border`.
pub fn with_stray_boundary(cut_cells: Str?, border: Int = 97, population: Int = 1000) -> Texts {
  year(
    cut_cells,
    ["0,0,{population},90,", "100,0,40,10,"],
    [drawn(1, "Market Town", 5, across(0, border)), drawn(2, "Eastbank", 20, across(border, 200))],
  )
}

// Mill Yard is an enclave inside one cell, and Reed Marsh overlaps a corner of Market Town.
pub fn with_mill_yard() -> Texts {
  yard = "[[210, 10], [230, 10], [230, 60], [210, 60], [210, 10]]"
  year(
    "area",
    ["0,0,1000,90,", "100,0,200,80,", "200,0,50,10,", "300,0,30,10,"],
    [
      drawn(1, "Market Town", 5, across(0, 170)),
      drawn(2, "Eastbank", 20, "{across(170, 330)}, {yard}"),
      drawn(3, "Mill Yard", 20, yard),
      drawn(4, "Reed Marsh", 60, "[[0, 99], [4, 99], [4, 200], [0, 200], [0, 99]]"),
    ],
  )
}

// The boundary runs from corner to corner of the second cell.
pub fn with_diagonal(cut_cells: Str?) -> Texts {
  year(
    cut_cells,
    ["0,0,1000,90,", "100,0,200,80,", "200,0,50,10,"],
    [
      drawn(1, "Market Town", 5, "[[0, 0], [100, 0], [200, 100], [0, 100], [0, 0]]"),
      drawn(2, "Eastbank", 20, "[[100, 0], [300, 0], [300, 100], [200, 100], [100, 0]]"),
    ],
  )
}

pub fn with_wide_overlap() -> Texts {
  year(
    "area",
    ["700,0,1000,90,", "800,0,200,80,"],
    [drawn(1, "Market Town", 5, across(700, 731)), drawn(2, "Eastbank", 20, across(720, 900))],
  )
}

// The files of a township of five cells in a row. Town is a center on the first two, and Eastbank
// has the rest. Its residents live on the last two, so the middle cell decides its label.
import ./input { Texts }

// `middle` is that cell's population, built-up share and gap.
pub fn year(
  middle: Str = "0,0,river",
  gap_meters: Str = `"river": 200`,
  built_up_percent: Int = 50,
  cell_size: Int = 100,
) -> Texts {
  Texts {
    settings: """
      \{"cell_size": {cell_size}, "thresholds": \{
        "built_up_percent": {built_up_percent}, "gap_meters": \{{gap_meters}},
        "center_density": 30000, "center_population": 1500,
        "urban_percent": 60, "urban_farm_percent": 30, "fringe_percent": 20,
        "standalone_population": 5000, "standalone_farm_percent": 10
      }}
      """,
    grid: grid([
      "0,0,1000,90,",
      "100,0,1000,90,",
      "200,0,{middle}",
      "300,0,100,60,",
      "400,0,50,60,",
    ]),
    boundaries: boundaries([("Town", [0, 0, 200, 100]), ("Eastbank", [200, 0, 500, 100])]),
    farm_shares: "id,farm_percent\n1,5\n2,20\n",
  }
}

pub fn grid(rows: [Text]) -> Text {
  "x,y,population,built_up_percent,gap\n" + rows.map(row => "{row}\n").join("")
}

// Each village is a name, and its west, south, east and north edges. The ids count from 1.
pub fn boundaries(villages: [(Str, [Int; 4])]) -> Text {
  features = List.filled_by(villages.size, at => {
    (name, [west, south, east, north]) = villages[at]
    ring = [[west, south], [east, south], [east, north], [west, north], [west, south]]
    """
      \{"type": "Feature", "properties": \{"id": "{at + 1}", "name": "{name}"},
        "geometry": \{"type": "Polygon", "coordinates": [{ring}]}}
      """
  })

  "\{\"type\": \"FeatureCollection\", \"features\": [{features.join(", ")}]}"
}

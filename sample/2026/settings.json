{
  "cell_size": 100,
  "thresholds": {
    "built_up_percent": 50,
    "gap_meters": {
      "river": 200,
      "railway": 100
    },
    "center_density": 30000,
    "center_population": 1500,
    "urban_percent": 60,
    "urban_farm_percent": 30,
    "fringe_percent": 20,
    "standalone_population": 700,
    "standalone_farm_percent": 10
  }
}

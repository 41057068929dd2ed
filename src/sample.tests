// The sample township's files, for the tests that start from text.
import ./input { Texts }

const settings: Str = embed "../sample/2025/settings.json"
const grid: Str = embed "../sample/2025/grid.csv"
const boundaries: Str = embed "../sample/2025/boundaries.geojson"
const farm_shares: Str = embed "../sample/2025/farm_shares.csv"

pub fn texts() -> Texts { Texts { settings, grid, boundaries, farm_shares } }

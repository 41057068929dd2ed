// The shapes of the tests' boundaries, in meters.
import ./polygons { Point, Polygon }

pub fn ring(meters: [(Int, Int)]) -> List<Point> {
  meters.map(((x, y)) => Point { x: x * 1000, y: y * 1000 })
}

pub fn polygon(meters: [(Int, Int)]) -> Polygon { Polygon { rings: [ring(meters)] } }

pub fn rectangle(west: Int, south: Int, east: Int, north: Int) -> Polygon {
  polygon([(west, south), (east, south), (east, north), (west, north)])
}

// A rectangle that is as high as the first row of 100 m cells.
pub fn across(west: Int, east: Int) -> Polygon { rectangle(west, 0, east, 100) }

pub fn with_hole(outline: Polygon, hole: Polygon) -> Polygon {
  Polygon { rings: outline.rings + hole.rings }
}

// For a shape that whole meters can't give.
pub fn in_millimeters(points: [(Int, Int)]) -> Polygon {
  Polygon { rings: [points.map(((x, y)) => Point { x, y })] }
}

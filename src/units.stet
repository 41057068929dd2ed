// The quantities that the other modules share. All of them are exact, so that a value which is
// right on a threshold gets the same answer on every machine.

// A coordinate on a projected map. The range is far wider than any map of the Earth needs.
pub type Meters = Int where -1_000_000_000 <= it <= 1_000_000_000

pub type SixPlaces = Decimal(6)
pub type Percent = SixPlaces where 0 <= it <= 100

// x grows to the east, and y to the north.
pub data Position { x: Meters, y: Meters }

pub Position is Shown {
  fn text(self) -> Text { "({@x}, {@y})" }
}

// By midpoint, a least share is the caller's mistake, so this panics.
import census/urban_rural { Grid }
import ./township { cells }

fn main() { _ = Grid.new(100, cells, :midpoint, 25) }

// Small helpers that the tests of several modules share. Their voyages are in samples.tests.
import ./plan { Fill, Order }
import ./voyage { Tons }

// The work of the default effort, which is far more than a small voyage needs.
pub const plenty = 1_000_000_000

pub fn fill(offer: Size, tons: Tons, burn: Tons = 0) -> Order {
  Order { fill: Fill { offer, tons }, burn }
}

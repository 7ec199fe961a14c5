// Small helpers that the tests of several modules share. Their voyages are in samples.tests.
import ./plan { Fill, Order }
import ./voyage { Tons }

// The work of the default effort, which is far more than a small voyage needs.
pub const plenty = 1_000_000_000

pub fn fill(offer: Size, tons: Tons, burn: Tons = 0) -> Order {
  Order { fill: Fill { offer, tons }, burn }
}

// The positions of the items that are wanted, in order. The models use this and not the program's
// own, so that one slip can't change both.
pub fn positions<T>(items: [T], is_wanted: fn(Size, T) -> Bool) -> List<Size> {
  var found = List<Size>()
  for at, item in items {
    if is_wanted(at, item) { found.push(at) }
  }

  found
}

// What the prelude's lists lack.

// The positions of the items that are wanted, in order.
pub fn positions<T>(items: [T], is_wanted: fn(Size, T) -> Bool) -> List<Size> {
  List.filled_by(items.size, at => Size(at)).filter(at => is_wanted(at, items[at]))
}

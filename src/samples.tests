// Voyages for the tests.
import ./layout { Layout }
import ./voyage { Voyage }
import ./voyage_file

// Reads a voyage whose lines are separated by semicolons or line breaks.
pub fn voyage_of(lines: Str) -> Voyage {
  voyage_file.parse(lines.replace(";", "\n")) catch e { panic("a bad sample: {e.message}") }
}

// Makes a layout from pairs of an offer and a tank.
pub fn layout_of(voyage: Voyage, cells: [(Size, Size)]) -> Layout {
  var layout = Layout(voyage)
  for (offer, tank) in cells { layout.set(offer, tank, true) }
  layout
}

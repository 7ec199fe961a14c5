// Voyages for the tests.
import ./voyage { Voyage }
import ./voyage_file

// Reads a voyage whose lines are separated by semicolons or line breaks.
pub fn voyage_of(lines: Str) -> Voyage {
  voyage_file.parse(lines.replace(";", "\n")) catch e { panic("a bad sample: {e.message}") }
}

// The words that several screens use for the same thing.
import ../../src/state { Part }

pub table part_name(part: Part) -> Str {
  :arranger => "Arranger"
  :engineer => "Engineer"
  :listener => "Listener"
}

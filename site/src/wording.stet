// The words that several screens use for the same thing.
import ../../share/music { Piece }
import ../../src/state { Part }

pub table part_name(part: Part) -> Str {
  :arranger => "Arranger"
  :engineer => "Engineer"
  :listener => "Listener"
}

pub fn joins(pieces: [Piece]) -> Text {
  if pieces.size <= 1 { "no joins" } else { (pieces.size - 1).with_noun("join", "joins") }
}

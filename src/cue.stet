// A cue as it's saved.
import ../share/music { Score, Take }
import ./state { Title }

// The short name that's called before a take, such as 3M2 for the second cue in the third reel.
pub type Slate = Text
  where not it.is_blank() and it.char_count() <= 12, "Enter a slate of up to 12 characters."

pub data Cue { slate: Slate, title: Title, score: Score, takes: List<Take> = [] }
  where takes.all(recording => recording.played.last <= score.bars)

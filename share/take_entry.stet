// A take as the engineer writes it down.
import calls
import ./bar_lists { BarList }
import ./music { Bar, Score, Stretch, Take }

pub type Note = Text where it.char_count() <= 300, "Keep the note to 300 characters."

pub data TakeEntry { first: Bar, last: Bar, spoiled: BarList = "", note: Note = "" }

pub fn entry_of(recording: Take) -> TakeEntry {
  Stretch { first, last } = recording.played
  TakeEntry { first, last, spoiled: bar_lists.write(recording.spoiled), note: recording.note }
}

// Fails with a message for the field that's wrong.
pub fn TakeEntry.read(self, score: Score, logged_at: Moment) -> Take {
  claim if succeeds {
    result.played.first == @first and result.played.last == @last
  }

  claim if succeeds { @last <= score.bars and result.logged_at == logged_at }

  if @last > score.bars {
    fail calls.invalid("The cue ends at bar {score.bars}.", field: "last")
  }

  if @last < @first {
    fail calls.invalid("A take can't end before it begins.", field: "last")
  }

  played = Stretch { first: @first, last: @last }
  spoiled = bar_lists.read(@spoiled)
    else fail calls.invalid("List bar numbers, as in 14, 20-22.", field: "spoiled")
  if not spoiled.all(bar => played.has(bar)) {
    fail calls.invalid("This take only played {bar_lists.named(played)}.", field: "spoiled")
  }

  Take { played, spoiled, note: @note, logged_at }
}

// A take as the engineer writes it down.
import calls
import ./bar_list_rules { is_list, lists }
import ./bar_lists { BarList }
import ./music { Bar, Score, Stretch, Take }

pub type Note = Text where it.char_count() <= 300, "Keep the note to 300 characters."

// The take that the orchestra is called to play, which the engineer's form starts from.
pub data NextTake { number: Int, bars: Stretch }

// The code of the server's refusal to log a take whose number isn't the next.
pub const number_was_used = "changed_elsewhere"

pub data TakeEntry { first: Bar, last: Bar, spoiled: BarList = "", note: Note = "" }

// The take has just the bars, the marks and the note that were written down.
pub spec fn TakeEntry.describes(self, recording: Take) -> Bool {
  recording.played.first == @first
    and recording.played.last == @last
    and recording.note == @note
    and every bar: Int { recording.spoiled.has(bar) == lists(@spoiled, bar) }
}

// It stays within the cue, and only marks bars that were played.
pub spec fn TakeEntry.fits(self, score: Score) -> Bool {
  @first <= @last <= score.bars and is_list(@spoiled) and every bar: Int {
    if lists(@spoiled, bar) { @first <= bar <= @last }
  }
}

// A correction starts from this, so changing only the note keeps every mark.
pub fn entry_of(recording: Take) -> TakeEntry {
  claim result.describes(recording) and is_list(result.spoiled)

  Stretch { first, last } = recording.played
  TakeEntry { first, last, spoiled: bar_lists.write(recording.spoiled), note: recording.note }
}

// Fails with a message for the field that's wrong.
pub fn TakeEntry.read(self, score: Score, logged_at: Moment) -> Take {
  claim succeeds == @fits(score)
  claim if succeeds { @describes(result) and result.logged_at == logged_at }

  if @last > score.bars {
    fail calls.invalid("The cue ends at bar {score.bars}.", field: "last")
  }

  if @last < @first {
    fail calls.invalid("A take can't end before it begins.", field: "last")
  }

  played = Stretch { first: @first, last: @last }
  spoiled = bar_lists.read(@spoiled)
    else fail calls.invalid("List bar numbers, as in 14, 20-22.", field: "spoiled")
  if not spoiled.all(bar => played.has(bar)) {
    fail calls.invalid("This take only played {bar_lists.named(played)}.", field: "spoiled")
  }

  Take { played, spoiled, note: @note, logged_at }
}

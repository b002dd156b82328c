// The order in which a film's cues are recorded. The page uses this too, to show a move at once.

// Puts the cue just before `before`, or last if that's none or has been deleted.
pub fn move(edit ids: List<Text>, id: Str, before: Text?) {
  claim is_permutation(ids, old ids)

  if before == id { return }
  from = ids.find_where(other => other == id) else return
  moved = ids.remove(from)
  ids.insert(ids.find_where(other => before == other) else ids.size, moved)
}

// Cues that `ids` doesn't list come last, in the order that they were in.
pub fn sort<T>(edit cues: List<T>, ids: [Text], id_of: fn(T) -> Text) {
  cues.sort_by(cue => ids.find(id_of(cue)) else ids.size)
}

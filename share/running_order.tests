fn after_move(id: Str, before: Text?) -> Text {
  var ids: List<Text> = ["a", "b", "c"]
  move(edit ids, id, before)
  ids.join("")
}

test "a cue goes before the one that's named, or else last" {
  expect after_move("a", "c") == "bac" and after_move("c", "a") == "cab"
  expect after_move("a", none) == "bca" and after_move("a", "deleted") == "bca"
  expect after_move("deleted", "a") == "abc"
}

import ./samples { move, numbered }

test "a subfolder or a file that stays in a reused folder isn't covered" {
  history = History.of([
    numbered(0, "a a/own c"),
    numbered(1, "a a/own b", [move("a/own", "a/own"), move("a", "b"), move("c", "a")]),
  ])
  span = Span { oldest: 0, newest: 1 }
  reuse = Reuse.of(history, span, 1, ["a/own", "a/sub", "a", "b"], ["a/moved_early", "b/x"])
  expect reuse.is_reused == Map.of_pairs([("a", true), ("a/own", false), ("a/moved_early", false)])
  expect reuse.covers(each("a", "a/x", "a/sub/x"))
  expect not reuse.covers(each("a/own/x", "a/moved_early", "b/x", "x"))
}

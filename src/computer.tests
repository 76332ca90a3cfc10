test "a computer counts on from a verdict that follows the last one" {
  expect next_frame(6, 4, 5, 10) == 7
  expect next_frame(60_000, 4, 5, 10) == 7
}

test "the count wraps" {
  expect next_frame(9, 7, 8, 10) == 0
  expect next_frame(0, 8, 9, 10) == 1
  expect next_frame(1, 9, 0, 10) == 2
  expect next_frame(65_535, 65_533, 65_534, 65_536) == 0
}

test "a computer resets when a verdict is missing or disagrees with the last one" {
  expect next_frame(6, 4, none, 10) == 0
  expect next_frame(6, none, 5, 10) == 0
  expect next_frame(6, 5, 5, 10) == 0
  expect next_frame(6, 3, 5, 10) == 0
}

test "a verdict that isn't a real frame resets, even if it's one more than the last" {
  expect next_frame(6, 9, 10, 10) == 0
  expect next_frame(6, 500, 501, 10) == 0
}

test "a reset isn't undone by the two verdicts that come after it" {
  expect next_frame(0, 5, 6, 10) == 1
  expect next_frame(1, 6, 0, 10) == 2
}

test "a pulse replaces all of a computer's memory" {
  peer = Memory { frame: 6, heard: [5, 5, 5, 5], verdict: 4 }
  scrambled = Memory { frame: 999, heard: [none], verdict: 4 }
  inbox: List<Message?> = [scrambled.message(), peer.message(), peer.message(), peer.message()]
  expect scrambled.after_pulse(inbox, 10) == Memory { frame: 7, heard: [999, 6, 6, 6], verdict: 5 }
}

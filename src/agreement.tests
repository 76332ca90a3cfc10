type Vote = Word where it <= 2

fn echoing(echoes: List<Word?>) -> Message? { Message { proposal: 0, echoes } }

test "a majority is more than half of all votes, missing ones included" {
  expect majority([7, 3, 7]) == 7
  expect majority([7, 7, 3, 3]) is none
  expect majority([7, 7, none, none]) is none
  expect majority([]) is none
}

test "a majority matches a plain count" (drawn: List<Vote?>) {
  votes: List<Word?> = drawn.map(vote => vote.map(word => Word(word)))
  for word in u16(0)..=2 {
    expect (majority(votes) == word) == (votes.count(vote => vote == word) > votes.size / 2)
  }
}

test "a missing message proposes nothing" {
  expect proposals([Message { proposal: 4, echoes: [] }, none]) == [4, none]
}

test "a faulty computer can't overturn a frame that the others all proposed" (faulty: Message?) {
  expect verdict([echoing([5, 5, 5, 1]), echoing([5, 5, 5, 2]), echoing([5, 5, 5, none]), faulty])
    == 5
}

// The healthy computers proposed 5, 5 and 9, so what they heard from the fourth decides.
test "a faulty computer's echoes can't sway a close verdict" (faulty: Message?) {
  expect verdict([echoing([5, 5, 9, 5]), echoing([5, 5, 9, 5]), echoing([5, 5, 9, 9]), faulty]) == 5
  expect verdict([echoing([5, 5, 9, 5]), echoing([5, 5, 9, 9]), echoing([5, 5, 9, 9]), faulty])
    is none
}

test "among three, a proposal needs both other echoes, and a verdict needs two proposals" {
  expect recovered_proposals([echoing([9, 5, 6]), echoing([5, 9, 7]), echoing([5, 5, 9])])
    == [5, 5, none]
  expect verdict([echoing([9, 5, 6]), echoing([5, 9, 7]), echoing([5, 5, 9])]) == 5
  expect verdict([echoing([5, 5, 5]), echoing([5, 5, 7]), echoing([none, 5, 5])]) is none
  expect verdict(List.filled(3, echoing([5, 6, 7]))) is none
}

test "three aren't enough if one is faulty, since it could veto a unanimous frame" {
  faulty = each(none, echoing([6, 6, 6]))
  expect verdict([echoing([5, 5, 5]), echoing([5, 5, 5]), faulty]) is none
  expect has_enough(3, none) and not has_enough(3, 2) and has_enough(4, 2)
}

// The last line for a computer of ten frames, when all that arrives echoes `echo`.
fn step_from(frame: Word, verdict: Word?, echo: Word?) -> Text {
  before = Memory { frame, heard: [], verdict }
  inbox: List<Message?> = List.filled(4, Message { proposal: 0, echoes: List.filled(4, echo) })
  step(before, before.after_pulse(inbox, 10), 10)
}

test "a reset says whether the verdict was missing or refused" {
  frame: Word = each(0, 6)
  expect step_from(frame, 4, none) == "There is no verdict, so it resets to 0."
  expect step_from(frame, 4, 4) == "Verdict 4 is refused, so it resets to 0."
  expect step_from(frame, 9, 10) == "Verdict 10 is refused, so it resets to 0."
}

test "a wrap isn't called a reset" {
  expect step_from(9, 7, 8) == "Verdict 8 is accepted, so it goes to 0."
}

test "only a computer at frame 0 goes from 0 to 1, whatever verdict it accepts" {
  expect step_from(0, 4, 5) == "Verdict 5 is accepted, so it goes from 0 to 1."
  expect step_from(0, 8, 9) == "Verdict 9 is accepted, so it goes from 0 to 1."
  expect step_from(6, 8, 9) == "Verdict 9 is accepted, so it goes to 1."
}

// If #1's own echo counted, its 7 would have only two votes of four.
test "most leaves out a computer's echo about itself, and is none without a majority" {
  before = Memory { frame: 65_535, heard: [], verdict: none }
  inbox: List<Message?> = [
    Message { proposal: 65_535, echoes: [1, 3, 5, 5] },
    Message { proposal: 2, echoes: [7, 3, 5, 5] },
    Message { proposal: 3, echoes: [7] },
    none,
  ]
  expect describe(0, before, inbox, before.after_pulse(inbox, 10), 10) == """
            #1 had frame 65535 and verdict none.
              from frame    #1    #2    #3    #4
                #1 65535     1     3     5     5
                #2     2     7     3     5     5
                #3     3     7  none  none  none
                #4  lost
              most           7  none     5     5
            There is no verdict, so it resets to 0.

    """
}

// What the faulty computer's links deliver, under --fault and --send.
import server/scenarios { CommandResult, run_command }
import ../main { with_tool }
import ./reader { sent_to_first }

test "each fault is announced, and reaches the links" with scenarios {
  (fault, heading, has_losses, has_lies, is_stale) = each(
    ("lie", "lies", false, true, false),
    ("mirror", "sends each peer's message back to it", false, false, false),
    ("repeat", "repeats old messages", false, false, true),
    ("vanish", "loses messages", true, false, false),
    ("mixed", "lies, repeats and loses messages", true, true, true),
  )

  with_tool(() => {
    timeline = run_command("--faulty 4 --fault {fault} --frames 1000 --pulses 60").stdout
    expect timeline.starts_with("4 computers count from 0 to 999. #4 {heading}.\n")

    // By now every honest proposal is new, and below 60.
    sent = sent_to_first(timeline)[20..]
    expect sent.has(none) == has_losses
    expect sent.any(word => word is some(frame) and frame >= 60) == has_lies
    expect is_stale == any at in 1..sent.size { sent[at] is not none and sent[at] == sent[at - 1] }
  })
}

test "five computers recover from lies about all five" with scenarios {
  expected = """
    5 computers count from 0 to 9. #1 lies.

    pulse |    #2    #3    #4    #5 |  to#2  to#3  to#4  to#5 | verdict | status
        0 |     4  1235     6     5 |                         |   split | scrambled
        1 |     0     0     0     0 |     8     5     9     2 |    none | all reset
        2 |     0     0     0     0 |     9     4     1 43184 |    none | all reset
        3 |     1     1     1     1 |     6     2 61341     2 |       0 | IN STEP after 3 pulses
        4 |     2     2     2     2 | 65323     4 14829     5 |       0 | in step

    The healthy computers are in step.

    """
  with_tool(() => {
    expect run_command("--computers 5 --faulty 1 --fault lie --pulses 4")
      == CommandResult { stdout: expected }
  })
}

test "README.md's attack takes seven pulses" with scenarios {
  options = "--faulty 4 --corrupt 0:all=0 --corrupt 0:1.heard=1 --corrupt 0:all.frame=1 "
    + "--send 1:3=lost --send 4:all=lost --pulses 8"
  expected = """
    4 computers count from 0 to 9. #4 follows a script.

    pulse |    #1    #2    #3 |  to#1  to#2  to#3 | verdict | status
        0 |     5     0     3 |                   |   split | scrambled
        0 |     1     1     1 |                   |       0 | CORRUPTED all=0 1.heard=1 all.frame=1
        1 |     2     2     0 |     1     1  lost |   split | #3 reset
        2 |     3     3     0 |     2     2     2 |       1 | #3 reset
        3 |     4     4     1 |     3     3     3 |       2 | recovering
        4 |     5     5     5 |  lost  lost  lost |       3 | recovering
        5 |     0     0     0 |     5     5     5 |    none | all reset
        6 |     0     0     0 |     0     0     0 |       5 | all reset
        7 |     1     1     1 |     0     0     0 |       0 | IN STEP after 7 pulses
        8 |     2     2     2 |     1     1     1 |       0 | in step

    The healthy computers are in step.

    """
  with_tool(() => {
    expect run_command(options) == CommandResult { stdout: expected }
  })
}

test "a repeating link repeats a scripted message, and is honest after a loss" with scenarios {
  options =
    "--faulty 4 --fault repeat --corrupt 0:all=0 --send 2:2.frame=8 --send 4:1=lost " + "--pulses 6"
  expected = """
    4 computers count from 0 to 9. #4 repeats old messages. #4 follows a script.

    pulse |    #1    #2    #3 |  to#1  to#2  to#3 | verdict | status
        0 |     5     0     3 |                   |   split | scrambled
        0 |     0     0     0 |                   |       0 | CORRUPTED all=0
        1 |     1     1     1 |     0     0     0 |       0 | IN STEP after 1 pulse
        2 |     2     2     2 |     1     8     0 |       0 | in step
        3 |     3     3     3 |     2     8     2 |       1 | in step
        4 |     4     4     4 |  lost     8     3 |       2 | in step
        5 |     5     5     5 |     4     4     4 |       3 | in step
        6 |     6     6     6 |     4     5     4 |       4 | in step

    The healthy computers are in step.

    """
  with_tool(() => {
    expect run_command(options) == CommandResult { stdout: expected }
  })
}

test "a send can lose a lie, and leaves the other lies as they were" with scenarios {
  with_tool(() => {
    var lies = sent_to_first(run_command("--faulty 4 --fault lie --pulses 14").stdout)
    lies[1] = none
    timeline = run_command("--faulty 4 --fault lie --send 2:1=lost").stdout
    expect timeline.starts_with("4 computers count from 0 to 9. #4 lies. #4 follows a script.\n")
    expect sent_to_first(timeline) == lies
  })
}

test "a send edits one echo, while the fault goes on losing messages" with scenarios {
  options = "--faulty 4 --fault vanish --corrupt 0:all=0 --send 2-3:all.echo1=9 --explain 3:1 "
    + "--pulses 5"
  expected = """
    4 computers count from 0 to 9. #4 loses messages. #4 follows a script.

    pulse |    #1    #2    #3 |  to#1  to#2  to#3 | verdict | status
        0 |     5     0     3 |                   |   split | scrambled
        0 |     0     0     0 |                   |       0 | CORRUPTED all=0
        1 |     1     1     1 |  lost     0     0 |       0 | IN STEP after 1 pulse
        2 |     2     2     2 |     1     1     1 |       0 | in step
        3 |     3     3     3 |     2     2     2 |       1 | in step
            #1 had frame 2 and verdict 0.
              from frame    #1    #2    #3    #4
                #1     2     1     1     1     1
                #2     2     1     1     1     1
                #3     2     1     1     1     1
                #4     2     9     1     1     1
              most           1     1     1     1
            Verdict 1 is accepted, so it goes to 3.
        4 |     4     4     4 |  lost     3  lost |       2 | in step
        5 |     5     5     5 |     4  lost  lost |       3 | in step

    The healthy computers are in step.

    """
  with_tool(() => {
    expect run_command(options) == CommandResult { stdout: expected }
  })
}

test "an attack that's cut short ends with the one pulse that's left" with scenarios {
  options = "--faulty 4 --corrupt 0:all=0 --corrupt 0:1.heard=1 --corrupt 0:all.frame=1 "
    + "--send 1:3=lost --send 4:all=lost --pulses 6"
  expected = """
    4 computers count from 0 to 9. #4 follows a script.

    pulse |    #1    #2    #3 |  to#1  to#2  to#3 | verdict | status
        0 |     5     0     3 |                   |   split | scrambled
        0 |     1     1     1 |                   |       0 | CORRUPTED all=0 1.heard=1 all.frame=1
        1 |     2     2     0 |     1     1  lost |   split | #3 reset
        2 |     3     3     0 |     2     2     2 |       1 | #3 reset
        3 |     4     4     1 |     3     3     3 |       2 | recovering
        4 |     5     5     5 |  lost  lost  lost |       3 | recovering
        5 |     0     0     0 |     5     5     5 |    none | all reset
        6 |     0     0     0 |     0     0     0 |       5 | all reset

    The healthy computers will be in step within 1 more pulse.

    """
  with_tool(() => {
    expect run_command(options) == CommandResult { stdout: expected }
  })
}

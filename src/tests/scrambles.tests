// Timelines from the opening scramble, and across the corruptions that follow it.
import server/scenarios { CommandResult, run_command }
import ../main { with_tool }
import ./reader { Row, rows }

test "scrambled computers reset, fall into step and wrap together" with scenarios {
  expected = """
    4 computers count from 0 to 9.

    pulse |    #1    #2    #3    #4 | verdict | status
        0 |     5     0     3     5 |   split | scrambled
        1 |     0     0     0     0 |    none | all reset
        2 |     0     0     0     0 |    none | all reset
        3 |     1     1     1     1 |       0 | IN STEP after 3 pulses
        4 |     2     2     2     2 |       0 | in step
        5 |     3     3     3     3 |       1 | in step
        6 |     4     4     4     4 |       2 | in step
        7 |     5     5     5     5 |       3 | in step
        8 |     6     6     6     6 |       4 | in step
        9 |     7     7     7     7 |       5 | in step
       10 |     8     8     8     8 |       6 | in step
       11 |     9     9     9     9 |       7 | in step
       12 |     0     0     0     0 |       8 | in step

    The healthy computers are in step.

    """
  with_tool(() => { expect run_command("") == CommandResult { stdout: expected } })
}

test "three scrambled computers reset, fall into step and wrap together" with scenarios {
  options = "--computers 3"
  expected = """
    3 computers count from 0 to 9.

    pulse |    #1    #2    #3 | verdict | status
        0 |     5     8     8 |   split | scrambled
        1 |     0     0     0 |    none | all reset
        2 |     0     0     0 |       8 | all reset
        3 |     1     1     1 |       0 | IN STEP after 3 pulses
        4 |     2     2     2 |       0 | in step
        5 |     3     3     3 |       1 | in step
        6 |     4     4     4 |       2 | in step
        7 |     5     5     5 |       3 | in step
        8 |     6     6     6 |       4 | in step
        9 |     7     7     7 |       5 | in step
       10 |     8     8     8 |       6 | in step
       11 |     9     9     9 |       7 | in step
       12 |     0     0     0 |       8 | in step

    The healthy computers are in step.

    """
  with_tool(() => {
    expect run_command(options) == CommandResult { stdout: expected }
  })
}

test "one bad frame, with a liar's help, makes everyone reset and recover" with scenarios {
  expected = """
        6 |     4     4     4 | 28069 14829 23043 |       2 | in step
        6 |     4     9     4 |                   |       2 | CORRUPTED 2.frame=9
        7 |     5     5     5 | 45548     8 11134 |       3 | recovering
        8 |     0     0     0 | 61266     8     5 |    none | all reset
        9 |     0     0     0 |     1     2 11978 |       5 | all reset
       10 |     1     1     1 |     3     6     3 |       0 | IN STEP after 4 pulses

    The healthy computers are in step.

    """
  with_tool(() => {
    expect run_command("--faulty 4 --fault lie --corrupt 6:2.frame=9 --pulses 10").stdout
      .ends_with(expected)
  })
}

test "corruptions strike in order of pulse, and then as written" with scenarios {
  with_tool(() => {
    timeline = run_command("--corrupt 2:1.frame=8 --corrupt 0:all=5 --corrupt 0:3.frame=6").stdout
    expect rows(timeline)[1]
      == Row { pulse: 0, frames: [5, 5, 6, 5], status: "CORRUPTED all=5 3.frame=6" }
    expect rows(timeline)[4].frames[0] == 8
    expect rows(timeline).last()?.pulse == 14
  })
}

test "a corruption may be repeated, even with the same text" with scenarios {
  expected = """
    4 computers count from 0 to 9.

    pulse |    #1    #2    #3    #4 | verdict | status
        0 |     5     0     3     5 |   split | scrambled
        0 |     0     0     0     0 |       0 | CORRUPTED all=0
        1 |     1     1     1     1 |       0 | IN STEP after 1 pulse
        2 |     2     2     2     2 |       0 | in step
        2 |     2     7     2     2 |       0 | CORRUPTED 2.frame=7 2.frame=7
        3 |     3     3     3     3 |       1 | recovering
        4 |     4     4     4     4 |       2 | IN STEP after 2 pulses
        5 |     5     5     5     5 |       3 | in step

    The healthy computers are in step.

    """
  again = each("--corrupt 2:2.frame=7", "--corrupt=2:2.frame=7")
  with_tool(() => {
    expect run_command("--corrupt 0:all=0 --corrupt 2:2.frame=7 {again} --pulses 5")
      == CommandResult { stdout: expected }
  })
}

test "a corruption may strike the faulty computer, or erase a verdict or a proposal"
    with scenarios {
  options = "--frames 3 --faulty 1 --fault mirror --corrupt 0:all=0 --corrupt 2:1=65535 "
    + "--corrupt 4:3.verdict=none --corrupt 4:2.heard4=none --pulses 9"
  expected = """
    4 computers count from 0 to 2. #1 sends each peer's message back to it.

    pulse |    #2    #3    #4 |  to#2  to#3  to#4 | verdict | status
        0 |     0     1     1 |                   |   split | scrambled
        0 |     0     0     0 |                   |       0 | CORRUPTED all=0
        1 |     1     1     1 |     0     0     0 |       0 | IN STEP after 1 pulse
        2 |     2     2     2 |     1     1     1 |       0 | in step
        2 |     2     2     2 |                   |       0 | CORRUPTED 1=65535, but in step
        3 |     0     0     0 |     2     2     2 |       1 | in step
        4 |     1     1     1 |     0     0     0 |       2 | in step
        4 |     1     1     1 |                   |   split | CORRUPTED 3.verdict=none 2.heard4=none
        5 |     2     2     2 |     1     1     1 |       0 | IN STEP after 1 pulse
        6 |     0     0     0 |     2     2     2 |       1 | in step
        7 |     1     1     1 |     0     0     0 |       2 | in step
        8 |     2     2     2 |     1     1     1 |       0 | in step
        9 |     0     0     0 |     2     2     2 |       1 | in step

    The healthy computers are in step.

    """
  with_tool(() => {
    expect run_command(options) == CommandResult { stdout: expected }
  })
}

test "a seed gives its own noise to a corruption, and its own choices to a mixed fault"
    with scenarios {
  options = "--faulty 2 --corrupt 4:3 --seed 7 --pulses 9"
  expected = """
    4 computers count from 0 to 9. #2 lies, repeats and loses messages.

    pulse |    #1    #3    #4 |  to#1  to#3  to#4 | verdict | status
        0 |     2     4     6 |                   |   split | scrambled
        1 |     0     0     0 |     1     1     1 |    none | all reset
        2 |     0     0     0 |     1     0  lost |    none | all reset
        3 |     1     1     1 |  lost     0  lost |       0 | IN STEP after 3 pulses
        4 |     2     2     2 |     1     1     1 |       0 | in step
        4 |     2     9     2 |                   |       0 | CORRUPTED 3
        5 |     3     0     3 |     2     9     2 |   split | #3 reset
        6 |     4     0     4 |     5     3     2 |       2 | #3 reset
        7 |     0     0     0 |     4     0 39326 |    none | all reset
        8 |     0     0     0 |     2     0     0 |    none | all reset
        9 |     1     1     1 |     4     0     0 |       0 | IN STEP after 5 pulses

    The healthy computers are in step.

    """
  with_tool(() => {
    expect run_command(options) == CommandResult { stdout: expected }
  })
}

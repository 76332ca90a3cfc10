// These tests run the real main on a simulated machine.
import server/scenarios { CommandResult, run_command }
import ./tests/reader { Row, expect_recovery, rows, sent_to_first }

pub fn with_tool(scene: fn()) { scenarios.run(main, autostart: false, scene) }

test "scrambled computers reset, fall into step and wrap together" with scenarios {
  expected = """
    4 computers count from 0 to 9.

    pulse |    #1    #2    #3    #4 | verdict | status
        0 |     5     0     3     5 |   split | scrambled
        1 |     0     0     0     0 |    none | all reset
        2 |     0     0     0     0 |    none | all reset
        3 |     1     1     1     1 |       0 | IN STEP after 3 pulses
        4 |     2     2     2     2 |       0 | in step
        5 |     3     3     3     3 |       1 | in step
        6 |     4     4     4     4 |       2 | in step
        7 |     5     5     5     5 |       3 | in step
        8 |     6     6     6     6 |       4 | in step
        9 |     7     7     7     7 |       5 | in step
       10 |     8     8     8     8 |       6 | in step
       11 |     9     9     9     9 |       7 | in step
       12 |     0     0     0     0 |       8 | in step

    The healthy computers are in step.

    """
  with_tool(() => { expect run_command("") == CommandResult { stdout: expected } })
}

// About one seed in 50 million does this, even with so few frames.
test "a scramble that happens to leave them in step says so" with scenarios {
  with_tool(() => {
    timeline = run_command("--frames 3 --faulty 4 --seed 61536904 --pulses {each(0, 3)}").stdout
    expect rows(timeline)[0]
      == Row { pulse: 0, frames: [1, 1, 1], status: "scrambled, but in step" }
    expect_recovery(timeline, 3, 4)
  })
}

test "the seed decides the flight" with scenarios {
  with_tool(() => {
    expect run_command("--seed 2") == run_command("--seed 2")
    expect run_command("--seed 2") != run_command("--seed 3")
  })
}

test "the help gives the limits on computers" with scenarios {
  with_tool(() => {
    help = run_command("--help").stdout
    expect help.contains("how many computers there are (3 to 1000) (4 by default)")
    expect help.words().list().join(" ").contains("--faulty needs at least four")
  })
}

test "a corruption may be repeated, even with the same text" with scenarios {
  expected = """
    4 computers count from 0 to 9.

    pulse |    #1    #2    #3    #4 | verdict | status
        0 |     5     0     3     5 |   split | scrambled
        0 |     0     0     0     0 |       0 | CORRUPTED all=0
        1 |     1     1     1     1 |       0 | IN STEP after 1 pulse
        2 |     2     2     2     2 |       0 | in step
        2 |     2     7     2     2 |       0 | CORRUPTED 2.frame=7 2.frame=7
        3 |     3     3     3     3 |       1 | recovering
        4 |     4     4     4     4 |       2 | IN STEP after 2 pulses
        5 |     5     5     5     5 |       3 | in step

    The healthy computers are in step.

    """
  again = each("--corrupt 2:2.frame=7", "--corrupt=2:2.frame=7")
  with_tool(() => {
    expect run_command("--corrupt 0:all=0 --corrupt 2:2.frame=7 {again} --pulses 5")
      == CommandResult { stdout: expected }
  })
}

test "one bad frame, with a liar's help, makes everyone reset and recover" with scenarios {
  expected = """
        6 |     4     4     4 | 28069 14829 23043 |       2 | in step
        6 |     4     9     4 |                   |       2 | CORRUPTED 2.frame=9
        7 |     5     5     5 | 45548     8 11134 |       3 | recovering
        8 |     0     0     0 | 61266     8     5 |    none | all reset
        9 |     0     0     0 |     1     2 11978 |       5 | all reset
       10 |     1     1     1 |     3     6     3 |       0 | IN STEP after 4 pulses

    The healthy computers are in step.

    """
  with_tool(() => {
    expect run_command("--faulty 4 --fault lie --corrupt 6:2.frame=9 --pulses 10").stdout
      .ends_with(expected)
  })
}

test "five computers recover from lies about all five" with scenarios {
  expected = """
    5 computers count from 0 to 9. #1 lies.

    pulse |    #2    #3    #4    #5 |  to#2  to#3  to#4  to#5 | verdict | status
        0 |     4  1235     6     5 |                         |   split | scrambled
        1 |     0     0     0     0 |     8     5     9     2 |    none | all reset
        2 |     0     0     0     0 |     9     4     1 43184 |    none | all reset
        3 |     1     1     1     1 |     6     2 61341     2 |       0 | IN STEP after 3 pulses
        4 |     2     2     2     2 | 65323     4 14829     5 |       0 | in step

    The healthy computers are in step.

    """
  with_tool(() => {
    expect run_command("--computers 5 --faulty 1 --fault lie --pulses 4")
      == CommandResult { stdout: expected }
  })
}

test "README.md's slow recovery takes six pulses" with scenarios {
  expected = """
        0 |     0     0     0 |                   |   split | scrambled
        1 |     1     0     0 |     1 22512     2 |   split | #2 #3 reset
        2 |     2     1     1 |     0     2     0 |       0 | recovering
        3 |     2     2     2 |     0     2     1 |       0 | recovering
        4 |     0     0     0 |     1     3     1 |    none | all reset
        5 |     0     0     0 | 15780 62587  4149 |       2 | all reset
        6 |     1     1     1 | 12133     1     1 |       0 | IN STEP after 6 pulses

    """
  with_tool(() => {
    timeline = run_command("--faulty 4 --fault lie --frames 4 --seed 2496").stdout
    expect timeline.contains(expected)
    expect_recovery(timeline, 4, 4)
  })
}

// This is the five computers' recovery in network.tests. Corrupting the faulty one makes its lies.
test "the command can show the slowest recovery" with scenarios {
  start = "all=6 all.frame=7 all.verdict=5 all.heard4=none all.heard5=none 4.heard1=none"
  strikes = start.words().map(target => "--corrupt 0:{target}").join(" ")
  lies = "--corrupt 2:5.frame=0 --corrupt 3:5.frame=0"
  with_tool(() => {
    timeline =
      run_command("--computers 5 --faulty 5 --fault vanish --seed 263 {strikes} {lies}").stdout
    expect timeline.contains("| IN STEP after 8 pulses\n")
    expect_recovery(timeline, 10, 5)
  })
}

test "corruptions strike in order of pulse, and then as written" with scenarios {
  with_tool(() => {
    timeline = run_command("--corrupt 2:1.frame=8 --corrupt 0:all=5 --corrupt 0:3.frame=6").stdout
    expect rows(timeline)[1]
      == Row { pulse: 0, frames: [5, 5, 6, 5], status: "CORRUPTED all=5 3.frame=6" }
    expect rows(timeline)[4].frames[0] == 8
    expect rows(timeline).last()?.pulse == 14
  })
}

test "corrupting the faulty computer doesn't disturb the others" with scenarios {
  with_tool(() => {
    calm = rows(run_command("--faulty 2 --pulses 20").stdout)
    var struck = rows(run_command("--faulty 2 --pulses 20 --corrupt 10:2").stdout)
    expect struck.remove(11).status == "CORRUPTED 2, but in step"
    expect struck == calm
  })
}

test "each fault is announced, and reaches the links" with scenarios {
  (fault, heading, has_losses, has_lies, is_stale) = each(
    ("lie", "lies", false, true, false),
    ("mirror", "sends each peer's message back to it", false, false, false),
    ("repeat", "repeats old messages", false, false, true),
    ("vanish", "loses messages", true, false, false),
    ("mixed", "lies, repeats and loses messages", true, true, true),
  )

  with_tool(() => {
    timeline = run_command("--faulty 4 --fault {fault} --frames 1000 --pulses 60").stdout
    expect timeline.starts_with("4 computers count from 0 to 999. #4 {heading}.\n")

    // By now every honest proposal is new, and below 60.
    sent = sent_to_first(timeline)[20..]
    expect sent.has(none) == has_losses
    expect sent.any(word => word is some(frame) and frame >= 60) == has_lies
    expect is_stale == any at in 1..sent.size { sent[at] is not none and sent[at] == sent[at - 1] }
  })
}

test "the default fault is mixed" with scenarios {
  with_tool(() => {
    expect run_command("--faulty 1") == run_command("--faulty 1 --fault mixed")
  })
}

test "README.md's attack takes seven pulses" with scenarios {
  options = "--faulty 4 --corrupt 0:all=0 --corrupt 0:1.heard=1 --corrupt 0:all.frame=1 "
    + "--send 1:3=lost --send 4:all=lost --pulses 8"
  expected = """
    4 computers count from 0 to 9. #4 follows a script.

    pulse |    #1    #2    #3 |  to#1  to#2  to#3 | verdict | status
        0 |     5     0     3 |                   |   split | scrambled
        0 |     1     1     1 |                   |       0 | CORRUPTED all=0 1.heard=1 all.frame=1
        1 |     2     2     0 |     1     1  lost |   split | #3 reset
        2 |     3     3     0 |     2     2     2 |       1 | #3 reset
        3 |     4     4     1 |     3     3     3 |       2 | recovering
        4 |     5     5     5 |  lost  lost  lost |       3 | recovering
        5 |     0     0     0 |     5     5     5 |    none | all reset
        6 |     0     0     0 |     0     0     0 |       5 | all reset
        7 |     1     1     1 |     0     0     0 |       0 | IN STEP after 7 pulses
        8 |     2     2     2 |     1     1     1 |       0 | in step

    The healthy computers are in step.

    """
  with_tool(() => {
    expect run_command(options) == CommandResult { stdout: expected }
  })
}

test "a repeating link repeats a scripted message, and is honest after a loss" with scenarios {
  options =
    "--faulty 4 --fault repeat --corrupt 0:all=0 --send 2:2.frame=8 --send 4:1=lost " + "--pulses 6"
  expected = """
    4 computers count from 0 to 9. #4 repeats old messages. #4 follows a script.

    pulse |    #1    #2    #3 |  to#1  to#2  to#3 | verdict | status
        0 |     5     0     3 |                   |   split | scrambled
        0 |     0     0     0 |                   |       0 | CORRUPTED all=0
        1 |     1     1     1 |     0     0     0 |       0 | IN STEP after 1 pulse
        2 |     2     2     2 |     1     8     0 |       0 | in step
        3 |     3     3     3 |     2     8     2 |       1 | in step
        4 |     4     4     4 |  lost     8     3 |       2 | in step
        5 |     5     5     5 |     4     4     4 |       3 | in step
        6 |     6     6     6 |     4     5     4 |       4 | in step

    The healthy computers are in step.

    """
  with_tool(() => {
    expect run_command(options) == CommandResult { stdout: expected }
  })
}

test "a send can lose a lie, and leaves the other lies as they were" with scenarios {
  with_tool(() => {
    var lies = sent_to_first(run_command("--faulty 4 --fault lie --pulses 14").stdout)
    lies[1] = none
    timeline = run_command("--faulty 4 --fault lie --send 2:1=lost").stdout
    expect timeline.starts_with("4 computers count from 0 to 9. #4 lies. #4 follows a script.\n")
    expect sent_to_first(timeline) == lies
  })
}

test "by default a flight ends 12 pulses after the last corruption or send" with scenarios {
  (options, last) = each(
    ("--send 3-9:1=0 --send=5:2=0", 21),
    ("--send 3-9:1=0 --corrupt 8:1", 21),
    ("--send 3-9:1=0 --corrupt 10:1", 22),
    ("--send 3-9:1=0 --pulses 9", 9),
  )

  with_tool(() => {
    expect rows(run_command("--faulty 4 {options}").stdout).last()?.pulse == last
  })
}

test "each computer that's named is explained once, in order, with what was scripted for it"
    with scenarios {
  options = "--faulty 2 --corrupt 0:all=0 --send 2-3:all=7 --send 3:1=lost --send 3:4.echo=none "
    + "--send 3:4.echo3=65535 --send 3:4.frame=0 --explain 3:4 --explain 3:1 "
    + "--explain 3:1"
  expected = """
    4 computers count from 0 to 9. #2 follows a script.

    pulse |    #1    #3    #4 |  to#1  to#3  to#4 | verdict | status
        0 |     5     3     5 |                   |   split | scrambled
        0 |     0     0     0 |                   |       0 | CORRUPTED all=0
        1 |     1     1     1 |     0     0     0 |       0 | IN STEP after 1 pulse
        2 |     2     2     2 |     7     7     7 |       0 | in step
        3 |     3     3     3 |  lost     7     0 |       1 | in step
            #1 had frame 2 and verdict 0.
              from frame    #1    #2    #3    #4
                #1     2     1     7     1     1
                #2  lost
                #3     2     1     7     1     1
                #4     2     1     7     1     1
              most           1     7     1     1
            Verdict 1 is accepted, so it goes to 3.
            #4 had frame 2 and verdict 0.
              from frame    #1    #2    #3    #4
                #1     2     1     7     1     1
                #2     0  none  none 65535  none
                #3     2     1     7     1     1
                #4     2     1     7     1     1
              most           1     7     1     1
            Verdict 1 is accepted, so it goes to 3.
        4 |     4     4     4 |     3     3     3 |       2 | in step
        5 |     5     5     5 |     4     4     4 |       3 | in step
        6 |     6     6     6 |     5     5     5 |       4 | in step
        7 |     7     7     7 |     6     6     6 |       5 | in step
        8 |     8     8     8 |     7     7     7 |       6 | in step
        9 |     9     9     9 |     8     8     8 |       7 | in step
       10 |     0     0     0 |     9     9     9 |       8 | in step
       11 |     1     1     1 |     0     0     0 |       9 | in step
       12 |     2     2     2 |     1     1     1 |       0 | in step
       13 |     3     3     3 |     2     2     2 |       1 | in step
       14 |     4     4     4 |     3     3     3 |       2 | in step
       15 |     5     5     5 |     4     4     4 |       3 | in step

    The healthy computers are in step.

    """
  with_tool(() => {
    expect run_command(options) == CommandResult { stdout: expected }
  })
}

test "an explanation comes before a corruption's row" with scenarios {
  options = "--faulty 4 --corrupt 0:all=0 --corrupt 3:2.frame=9 --send 4:all.frame=8 "
    + "--explain 5-7:2 --corrupt 5:4.frame=1 --pulses 7"
  expected = """
    4 computers count from 0 to 9. #4 follows a script.

    pulse |    #1    #2    #3 |  to#1  to#2  to#3 | verdict | status
        0 |     5     0     3 |                   |   split | scrambled
        0 |     0     0     0 |                   |       0 | CORRUPTED all=0
        1 |     1     1     1 |     0     0     0 |       0 | IN STEP after 1 pulse
        2 |     2     2     2 |     1     1     1 |       0 | in step
        3 |     3     3     3 |     2     2     2 |       1 | in step
        3 |     3     9     3 |                   |       1 | CORRUPTED 2.frame=9
        4 |     4     4     4 |     8     8     8 |       2 | recovering
        5 |     0     0     0 |     4     4     4 |    none | all reset
            #2 had frame 4 and verdict 2.
              from frame    #1    #2    #3    #4
                #1     4     3     9     3     8
                #2     4     3     9     3     8
                #3     4     3     9     3     8
                #4     4     3     9     3     3
              most           3     9     3     8
            There is no verdict, so it resets to 0.
        5 |     0     0     0 |                   |    none | CORRUPTED 4.frame=1
        6 |     0     0     0 |     1     1     1 |       4 | all reset
            #2 had frame 0 and verdict none.
              from frame    #1    #2    #3    #4
                #1     0     4     4     4     4
                #2     0     4     4     4     4
                #3     0     4     4     4     4
                #4     1     4     4     4     4
              most           4     4     4     4
            Verdict 4 is refused, so it resets to 0.
        7 |     1     1     1 |     0     0     0 |       0 | IN STEP after 4 pulses
            #2 had frame 0 and verdict 4.
              from frame    #1    #2    #3    #4
                #1     0     0     0     0     1
                #2     0     0     0     0     1
                #3     0     0     0     0     1
                #4     0     0     0     0     1
              most           0     0     0     1
            Verdict 0 is accepted, so it goes from 0 to 1.

    The healthy computers are in step.

    """
  with_tool(() => {
    expect run_command(options) == CommandResult { stdout: expected }
  })
}

test "an explanation needs no faulty computer" with scenarios {
  options = "--computers 5 --corrupt 0:all=4 --explain 1:3 --explain 3:5 --pulses 3"
  expected = """
    5 computers count from 0 to 9.

    pulse |    #1    #2    #3    #4    #5 | verdict | status
        0 |     5     4  1235     6     5 |   split | scrambled
        0 |     4     4     4     4     4 |       4 | CORRUPTED all=4
        1 |     0     0     0     0     0 |       4 | all reset
            #3 had frame 4 and verdict 4.
              from frame    #1    #2    #3    #4    #5
                #1     4     4     4     4     4     4
                #2     4     4     4     4     4     4
                #3     4     4     4     4     4     4
                #4     4     4     4     4     4     4
                #5     4     4     4     4     4     4
              most           4     4     4     4     4
            Verdict 4 is refused, so it resets to 0.
        2 |     0     0     0     0     0 |       4 | all reset
        3 |     1     1     1     1     1 |       0 | IN STEP after 3 pulses
            #5 had frame 0 and verdict 4.
              from frame    #1    #2    #3    #4    #5
                #1     0     0     0     0     0     0
                #2     0     0     0     0     0     0
                #3     0     0     0     0     0     0
                #4     0     0     0     0     0     0
                #5     0     0     0     0     0     0
              most           0     0     0     0     0
            Verdict 0 is accepted, so it goes from 0 to 1.

    The healthy computers are in step.

    """
  with_tool(() => {
    expect run_command(options) == CommandResult { stdout: expected }
  })
}

test "a send edits one echo, while the fault goes on losing messages" with scenarios {
  options = "--faulty 4 --fault vanish --corrupt 0:all=0 --send 2-3:all.echo1=9 --explain 3:1 "
    + "--pulses 5"
  expected = """
    4 computers count from 0 to 9. #4 loses messages. #4 follows a script.

    pulse |    #1    #2    #3 |  to#1  to#2  to#3 | verdict | status
        0 |     5     0     3 |                   |   split | scrambled
        0 |     0     0     0 |                   |       0 | CORRUPTED all=0
        1 |     1     1     1 |  lost     0     0 |       0 | IN STEP after 1 pulse
        2 |     2     2     2 |     1     1     1 |       0 | in step
        3 |     3     3     3 |     2     2     2 |       1 | in step
            #1 had frame 2 and verdict 0.
              from frame    #1    #2    #3    #4
                #1     2     1     1     1     1
                #2     2     1     1     1     1
                #3     2     1     1     1     1
                #4     2     9     1     1     1
              most           1     1     1     1
            Verdict 1 is accepted, so it goes to 3.
        4 |     4     4     4 |  lost     3  lost |       2 | in step
        5 |     5     5     5 |     4  lost  lost |       3 | in step

    The healthy computers are in step.

    """
  with_tool(() => {
    expect run_command(options) == CommandResult { stdout: expected }
  })
}

test "the help describes sends and explanations" with scenarios {
  with_tool(() => {
    help = run_command("--help").stdout
    expect help.contains("--send SEND") and help.contains("A send is PULSES:WHO[.PART]=VALUE")
    expect help.contains("--explain PULSES:WHO")
  })
}

test "three scrambled computers reset, fall into step and wrap together" with scenarios {
  options = "--computers 3"
  expected = """
    3 computers count from 0 to 9.

    pulse |    #1    #2    #3 | verdict | status
        0 |     5     8     8 |   split | scrambled
        1 |     0     0     0 |    none | all reset
        2 |     0     0     0 |       8 | all reset
        3 |     1     1     1 |       0 | IN STEP after 3 pulses
        4 |     2     2     2 |       0 | in step
        5 |     3     3     3 |       1 | in step
        6 |     4     4     4 |       2 | in step
        7 |     5     5     5 |       3 | in step
        8 |     6     6     6 |       4 | in step
        9 |     7     7     7 |       5 | in step
       10 |     8     8     8 |       6 | in step
       11 |     9     9     9 |       7 | in step
       12 |     0     0     0 |       8 | in step

    The healthy computers are in step.

    """
  with_tool(() => {
    expect run_command(options) == CommandResult { stdout: expected }
  })
}

test "among three, echoes that differ recover no proposal" with scenarios {
  options = "--computers 3 --seed 2 --explain 1:3 --pulses 4"
  expected = """
    3 computers count from 0 to 9.

    pulse |    #1    #2    #3 | verdict | status
        0 | 47547     1     7 |   split | scrambled
        1 |     0     0     0 |    none | all reset
            #3 had frame 7 and verdict 1.
              from frame    #1    #2    #3
                #1 47547     6     2     7
                #2     1     3 31947     6
                #3     7     8 22705  none
              most        none  none  none
            There is no verdict, so it resets to 0.
        2 |     0     0     0 |    none | all reset
        3 |     1     1     1 |       0 | IN STEP after 3 pulses
        4 |     2     2     2 |       0 | in step

    The healthy computers are in step.

    """
  with_tool(() => {
    expect run_command(options) == CommandResult { stdout: expected }
  })
}

test "two of three proposals outvote a bad frame" with scenarios {
  options = "--computers 3 --corrupt 0:all=0 --corrupt 3:2.frame=9 --explain 5:2 --pulses 8"
  expected = """
    3 computers count from 0 to 9.

    pulse |    #1    #2    #3 | verdict | status
        0 |     5     8     8 |   split | scrambled
        0 |     0     0     0 |       0 | CORRUPTED all=0
        1 |     1     1     1 |       0 | IN STEP after 1 pulse
        2 |     2     2     2 |       0 | in step
        3 |     3     3     3 |       1 | in step
        3 |     3     9     3 |       1 | CORRUPTED 2.frame=9
        4 |     4     4     4 |       2 | recovering
        5 |     5     5     5 |       3 | IN STEP after 2 pulses
            #2 had frame 4 and verdict 2.
              from frame    #1    #2    #3
                #1     4     3     9     3
                #2     4     3     9     3
                #3     4     3     9     3
              most           3     9     3
            Verdict 3 is accepted, so it goes to 5.
        6 |     6     6     6 |       4 | in step
        7 |     7     7     7 |       5 | in step
        8 |     8     8     8 |       6 | in step

    The healthy computers are in step.

    """
  with_tool(() => {
    expect run_command(options) == CommandResult { stdout: expected }
  })
}

test "one bad record of proposals resets all three, and the ending counts down from eight"
    with scenarios {
  options = "--computers 3 --corrupt 0:all=0 --corrupt 3:2.heard=7 --explain 4:1 --pulses 5"
  expected = """
    3 computers count from 0 to 9.

    pulse |    #1    #2    #3 | verdict | status
        0 |     5     8     8 |   split | scrambled
        0 |     0     0     0 |       0 | CORRUPTED all=0
        1 |     1     1     1 |       0 | IN STEP after 1 pulse
        2 |     2     2     2 |       0 | in step
        3 |     3     3     3 |       1 | in step
        3 |     3     3     3 |       1 | CORRUPTED 2.heard=7
        4 |     0     0     0 |    none | all reset
            #1 had frame 3 and verdict 1.
              from frame    #1    #2    #3
                #1     3     2     2     2
                #2     3     7     7     7
                #3     3     2     2     2
              most        none     2  none
            There is no verdict, so it resets to 0.
        5 |     0     0     0 |       3 | all reset

    The healthy computers will be in step within 6 more pulses.

    """
  with_tool(() => {
    expect run_command(options) == CommandResult { stdout: expected }
  })
}

type Few = Int where 4 <= it <= 7

test "the timeline shows a lasting recovery under every fault" (
  computers: Few,
  frames: FrameCount,
  faulty: u8,
  fault: Fault,
  seed: u32,
) with scenarios {
  options = "--computers {computers} --frames {frames} --pulses 30 --seed {seed}"
  liar = 1 + Int(faulty) % computers
  with_tool(() => {
    result = run_command("{options} --faulty {liar} --fault {fault.name}")
    expect result.exit_code == 0 and rows(result.stdout).size == 31
    expect rows(result.stdout).all(row => row.frames.size == computers - 1)
    expect_recovery(result.stdout, frames, liar)
  })
}

type Early = Int where 0 <= it <= 30
type Victim = Int where 1 <= it <= 4
type Short = Int where 3 <= it <= 6

data Strike { pulse: Early, victim: Victim?, part: Part, value: Early? }

table Part   | suffix: Str {
  everything | ""
  frame      | ".frame"
  verdict    | ".verdict"
  heard      | ".heard"
  one_heard  | ".heard2"
}

fn Strike.option(self) -> Text {
  who = if @victim is some(victim) { "{victim}" } else { "all" }
  value = if @value is some(word) { "={word}" } else { "" }
  "--corrupt {@pulse}:{who}{@part.suffix}{value}"
}

test "the timeline shows a recovery after every corruption" (
  strikes: List<Strike>,
  frames: Short,
  faulty: Victim,
  fault: Fault,
) with scenarios {
  options = strikes.map(strike => strike.option()).join(" ")
  with_tool(() => {
    result = run_command("--frames {frames} --faulty {faulty} --fault {fault.name} {options}")
    expect result.stdout.ends_with("The healthy computers are in step.\n")
    expect Set.of(rows(result.stdout).filter(row => row.is_corruption()).map(row => row.pulse))
      == Set.of(strikes.map(strike => Int(strike.pulse)))
    expect_recovery(result.stdout, frames, faulty)
  })
}

test "three computers recover after every corruption" (
  strikes: List<Strike>,
  frames: Short,
  seed: u32,
) with scenarios {
  // A strike on the fourth computer hits all three.
  options = strikes.map(strike => strike.option().replace(":4", ":all")).join(" ")
  with_tool(() => {
    result = run_command("--computers 3 --frames {frames} --seed {seed} {options}")
    expect result.stdout.ends_with("The healthy computers are in step.\n")
    expect rows(result.stdout).all(row => row.frames.size == 3)
    expect_recovery(result.stdout, frames, none)
  })
}

test "a flight of three may end on any pulse of a slow recovery" with scenarios {
  pulses = each(0..=5)
  strikes = "all=0 all.heard=1 3.frame=1 2.verdict=none".words().map(part => "--corrupt 0:{part}")
  with_tool(() => {
    timeline = run_command("--computers 3 {strikes.join(" ")} --pulses {pulses}").stdout
    expect timeline.contains("IN STEP") == (pulses == 5)
    expect_recovery(timeline, 10, none)
  })
}

// Generated strikes soon hit a healthy computer, and so seldom show the rows in the next tests.
test "corrupting the faulty computer on every pulse neither delays nor ends being in step" (
  fault: Fault,
  seed: u32,
) with scenarios {
  strikes = List.filled_by(21, pulse => "--corrupt {pulse}:2").join(" ")
  with_tool(() => {
    result = run_command("--faulty 2 --fault {fault.name} --seed {seed} --corrupt 10:all {strikes}")
    expect_recovery(result.stdout, 10, 2)
  })
}

// At pulse 6 of this flight, each computer is at frame 4, has heard 3 and holds the verdict 2.
test "a corruption only says \"but in step\" if the count goes on" with scenarios {
  (targets, is_in_step) = each(
    ("1.frame=4", true),
    ("all.heard4", true),
    ("all.frame=8 all.heard=7 all.verdict=6", true),
    ("all.frame=1 all.heard=0 all.verdict", true),
    ("all.frame=8", false),
    ("all.frame=0 all.heard=10 all.verdict=9", false),
    ("3.verdict=none", false),
    ("3.heard2=none", false),
    ("4 1.frame=5", false),
  )

  options = targets.words().map(target => "--corrupt 6:{target}").join(" ")
  with_tool(() => {
    timeline = run_command("--faulty 4 --fault lie {options}").stdout
    expect rows(timeline)[7].says_in_step() == is_in_step
    expect_recovery(timeline, 10, 4)
  })
}

test "a flight may end on any pulse of a recovery" with scenarios {
  pulses = each(6..=11)
  size = "--computers {each(4, 5)}"
  with_tool(() => {
    expect_recovery(run_command("{size} --corrupt 6:all --pulses {pulses}").stdout, 10, none)
    expect_recovery(
      run_command("{size} --faulty 1 --corrupt 1:1 --pulses {pulses - 5}").stdout,
      10,
      1,
    )
  })
}

type Opening = Int where 1 <= it <= 12
type Peer = Int where 1 <= it <= 3
type Small = Int where 0 <= it <= 6

data Order { first: Opening, extra: Early, receiver: Peer?, change: Change, word: Small }

type Change = lost | everything | frame | echoes | no_echoes | one_echo(Victim)

fn Order.target(self) -> Text {
  who = if @receiver is some(receiver) { "{receiver}" } else { "all" }
  "{@first}-{@first + @extra}:{who}"
}

fn Order.option(self) -> Text {
  change = match @change {
    :lost => "=lost"
    :everything => "={@word}"
    :frame => ".frame={@word}"
    :echoes => ".echo={@word}"
    :no_echoes => ".echo=none"
    :one_echo(proposer) => ".echo{proposer}={@word}"
  }

  "--send {@target()}{change}"
}

test "no script delays or ends being in step, and explaining it changes no other line" (
  orders: List<Order>,
  strike: Strike,
  frames: Short,
  fault: Fault?,
  seed: u32,
) with scenarios {
  links = if fault is some(kind) { "--faulty 4 --fault {kind.name}" } else { "--faulty 4" }
  sends = orders.map(order => order.option()).join(" ")
  options = "{links} --frames {frames} --seed {seed} {strike.option()} {sends}"
  explains = orders.map(order => "--explain {order.target()}").join(" ")
  with_tool(() => {
    timeline = run_command(options).stdout
    expect timeline.ends_with("The healthy computers are in step.\n")
    expect_recovery(timeline, frames, 4)

    explained = run_command("{options} {explains}").stdout
    expect explained.lines().filter(line => not line.starts_with("        ")) == timeline.lines()
    expect (explained == timeline) == orders.is_empty()
  })
}

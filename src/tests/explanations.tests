// What --explain prints, in whole timelines.
import server/scenarios { CommandResult, run_command }
import ../main { with_tool }

test "each computer that's named is explained once, in order, with what was scripted for it"
    with scenarios {
  options = "--faulty 2 --corrupt 0:all=0 --send 2-3:all=7 --send 3:1=lost --send 3:4.echo=none "
    + "--send 3:4.echo3=65535 --send 3:4.frame=0 --explain 3:4 --explain 3:1 "
    + "--explain 3:1"
  expected = """
    4 computers count from 0 to 9. #2 follows a script.

    pulse |    #1    #3    #4 |  to#1  to#3  to#4 | verdict | status
        0 |     5     3     5 |                   |   split | scrambled
        0 |     0     0     0 |                   |       0 | CORRUPTED all=0
        1 |     1     1     1 |     0     0     0 |       0 | IN STEP after 1 pulse
        2 |     2     2     2 |     7     7     7 |       0 | in step
        3 |     3     3     3 |  lost     7     0 |       1 | in step
            #1 had frame 2 and verdict 0.
              from frame    #1    #2    #3    #4
                #1     2     1     7     1     1
                #2  lost
                #3     2     1     7     1     1
                #4     2     1     7     1     1
              most           1     7     1     1
            Verdict 1 is accepted, so it goes to 3.
            #4 had frame 2 and verdict 0.
              from frame    #1    #2    #3    #4
                #1     2     1     7     1     1
                #2     0  none  none 65535  none
                #3     2     1     7     1     1
                #4     2     1     7     1     1
              most           1     7     1     1
            Verdict 1 is accepted, so it goes to 3.
        4 |     4     4     4 |     3     3     3 |       2 | in step
        5 |     5     5     5 |     4     4     4 |       3 | in step
        6 |     6     6     6 |     5     5     5 |       4 | in step
        7 |     7     7     7 |     6     6     6 |       5 | in step
        8 |     8     8     8 |     7     7     7 |       6 | in step
        9 |     9     9     9 |     8     8     8 |       7 | in step
       10 |     0     0     0 |     9     9     9 |       8 | in step
       11 |     1     1     1 |     0     0     0 |       9 | in step
       12 |     2     2     2 |     1     1     1 |       0 | in step
       13 |     3     3     3 |     2     2     2 |       1 | in step
       14 |     4     4     4 |     3     3     3 |       2 | in step
       15 |     5     5     5 |     4     4     4 |       3 | in step

    The healthy computers are in step.

    """
  with_tool(() => {
    expect run_command(options) == CommandResult { stdout: expected }
  })
}

test "an explanation comes before a corruption's row" with scenarios {
  options = "--faulty 4 --corrupt 0:all=0 --corrupt 3:2.frame=9 --send 4:all.frame=8 "
    + "--explain 5-7:2 --corrupt 5:4.frame=1 --pulses 7"
  expected = """
    4 computers count from 0 to 9. #4 follows a script.

    pulse |    #1    #2    #3 |  to#1  to#2  to#3 | verdict | status
        0 |     5     0     3 |                   |   split | scrambled
        0 |     0     0     0 |                   |       0 | CORRUPTED all=0
        1 |     1     1     1 |     0     0     0 |       0 | IN STEP after 1 pulse
        2 |     2     2     2 |     1     1     1 |       0 | in step
        3 |     3     3     3 |     2     2     2 |       1 | in step
        3 |     3     9     3 |                   |       1 | CORRUPTED 2.frame=9
        4 |     4     4     4 |     8     8     8 |       2 | recovering
        5 |     0     0     0 |     4     4     4 |    none | all reset
            #2 had frame 4 and verdict 2.
              from frame    #1    #2    #3    #4
                #1     4     3     9     3     8
                #2     4     3     9     3     8
                #3     4     3     9     3     8
                #4     4     3     9     3     3
              most           3     9     3     8
            There is no verdict, so it resets to 0.
        5 |     0     0     0 |                   |    none | CORRUPTED 4.frame=1
        6 |     0     0     0 |     1     1     1 |       4 | all reset
            #2 had frame 0 and verdict none.
              from frame    #1    #2    #3    #4
                #1     0     4     4     4     4
                #2     0     4     4     4     4
                #3     0     4     4     4     4
                #4     1     4     4     4     4
              most           4     4     4     4
            Verdict 4 is refused, so it resets to 0.
        7 |     1     1     1 |     0     0     0 |       0 | IN STEP after 4 pulses
            #2 had frame 0 and verdict 4.
              from frame    #1    #2    #3    #4
                #1     0     0     0     0     1
                #2     0     0     0     0     1
                #3     0     0     0     0     1
                #4     0     0     0     0     1
              most           0     0     0     1
            Verdict 0 is accepted, so it goes from 0 to 1.

    The healthy computers are in step.

    """
  with_tool(() => {
    expect run_command(options) == CommandResult { stdout: expected }
  })
}

test "an explanation needs no faulty computer" with scenarios {
  options = "--computers 5 --corrupt 0:all=4 --explain 1:3 --explain 3:5 --pulses 3"
  expected = """
    5 computers count from 0 to 9.

    pulse |    #1    #2    #3    #4    #5 | verdict | status
        0 |     5     4  1235     6     5 |   split | scrambled
        0 |     4     4     4     4     4 |       4 | CORRUPTED all=4
        1 |     0     0     0     0     0 |       4 | all reset
            #3 had frame 4 and verdict 4.
              from frame    #1    #2    #3    #4    #5
                #1     4     4     4     4     4     4
                #2     4     4     4     4     4     4
                #3     4     4     4     4     4     4
                #4     4     4     4     4     4     4
                #5     4     4     4     4     4     4
              most           4     4     4     4     4
            Verdict 4 is refused, so it resets to 0.
        2 |     0     0     0     0     0 |       4 | all reset
        3 |     1     1     1     1     1 |       0 | IN STEP after 3 pulses
            #5 had frame 0 and verdict 4.
              from frame    #1    #2    #3    #4    #5
                #1     0     0     0     0     0     0
                #2     0     0     0     0     0     0
                #3     0     0     0     0     0     0
                #4     0     0     0     0     0     0
                #5     0     0     0     0     0     0
              most           0     0     0     0     0
            Verdict 0 is accepted, so it goes from 0 to 1.

    The healthy computers are in step.

    """
  with_tool(() => {
    expect run_command(options) == CommandResult { stdout: expected }
  })
}

test "among three, echoes that differ recover no proposal" with scenarios {
  options = "--computers 3 --seed 2 --explain 1:3 --pulses 4"
  expected = """
    3 computers count from 0 to 9.

    pulse |    #1    #2    #3 | verdict | status
        0 | 47547     1     7 |   split | scrambled
        1 |     0     0     0 |    none | all reset
            #3 had frame 7 and verdict 1.
              from frame    #1    #2    #3
                #1 47547     6     2     7
                #2     1     3 31947     6
                #3     7     8 22705  none
              most        none  none  none
            There is no verdict, so it resets to 0.
        2 |     0     0     0 |    none | all reset
        3 |     1     1     1 |       0 | IN STEP after 3 pulses
        4 |     2     2     2 |       0 | in step

    The healthy computers are in step.

    """
  with_tool(() => {
    expect run_command(options) == CommandResult { stdout: expected }
  })
}

test "two of three proposals outvote a bad frame" with scenarios {
  options = "--computers 3 --corrupt 0:all=0 --corrupt 3:2.frame=9 --explain 5:2 --pulses 8"
  expected = """
    3 computers count from 0 to 9.

    pulse |    #1    #2    #3 | verdict | status
        0 |     5     8     8 |   split | scrambled
        0 |     0     0     0 |       0 | CORRUPTED all=0
        1 |     1     1     1 |       0 | IN STEP after 1 pulse
        2 |     2     2     2 |       0 | in step
        3 |     3     3     3 |       1 | in step
        3 |     3     9     3 |       1 | CORRUPTED 2.frame=9
        4 |     4     4     4 |       2 | recovering
        5 |     5     5     5 |       3 | IN STEP after 2 pulses
            #2 had frame 4 and verdict 2.
              from frame    #1    #2    #3
                #1     4     3     9     3
                #2     4     3     9     3
                #3     4     3     9     3
              most           3     9     3
            Verdict 3 is accepted, so it goes to 5.
        6 |     6     6     6 |       4 | in step
        7 |     7     7     7 |       5 | in step
        8 |     8     8     8 |       6 | in step

    The healthy computers are in step.

    """
  with_tool(() => {
    expect run_command(options) == CommandResult { stdout: expected }
  })
}

test "one bad record of proposals resets all three, and the ending counts down from eight"
    with scenarios {
  options = "--computers 3 --corrupt 0:all=0 --corrupt 3:2.heard=7 --explain 4:1 --pulses 5"
  expected = """
    3 computers count from 0 to 9.

    pulse |    #1    #2    #3 | verdict | status
        0 |     5     8     8 |   split | scrambled
        0 |     0     0     0 |       0 | CORRUPTED all=0
        1 |     1     1     1 |       0 | IN STEP after 1 pulse
        2 |     2     2     2 |       0 | in step
        3 |     3     3     3 |       1 | in step
        3 |     3     3     3 |       1 | CORRUPTED 2.heard=7
        4 |     0     0     0 |    none | all reset
            #1 had frame 3 and verdict 1.
              from frame    #1    #2    #3
                #1     3     2     2     2
                #2     3     7     7     7
                #3     3     2     2     2
              most        none     2  none
            There is no verdict, so it resets to 0.
        5 |     0     0     0 |       3 | all reset

    The healthy computers will be in step within 6 more pulses.

    """
  with_tool(() => {
    expect run_command(options) == CommandResult { stdout: expected }
  })
}

// These tests run the real main on a simulated machine.
import server/scenarios { CommandResult, run_command }

fn with_tool(scene: fn()) { scenarios.run(main, autostart: false, scene) }

fn refusal(message: Str) -> CommandResult {
  CommandResult { exit_code: 2, stderr: "recount: {message} (see --help)\n" }
}

test "scrambled computers reset, fall into step and wrap together" with scenarios {
  expected = """
    4 computers count from 0 to 9.

    pulse |    #1    #2    #3    #4 | verdict | status
        0 |     5     0     3     5 |   split | scrambled
        1 |     0     0     0     0 |    none | all reset
        2 |     0     0     0     0 |    none | all reset
        3 |     1     1     1     1 |       0 | IN STEP after 3 pulses
        4 |     2     2     2     2 |       0 | in step
        5 |     3     3     3     3 |       1 | in step
        6 |     4     4     4     4 |       2 | in step
        7 |     5     5     5     5 |       3 | in step
        8 |     6     6     6     6 |       4 | in step
        9 |     7     7     7     7 |       5 | in step
       10 |     8     8     8     8 |       6 | in step
       11 |     9     9     9     9 |       7 | in step
       12 |     0     0     0     0 |       8 | in step

    The healthy computers are in step.

    """
  with_tool(() => { expect run_command("") == CommandResult { stdout: expected } })
}

test "the seed decides the flight" with scenarios {
  with_tool(() => {
    expect run_command("--seed 2") == run_command("--seed 2")
    expect run_command("--seed 2") != run_command("--seed 3")
  })
}

test "a network that the rules don't cover is refused" with scenarios {
  with_tool(() => {
    expect run_command("--computers 3") == refusal("--computers must be at least 4")
    expect run_command("--frames 2") == refusal("--frames must be 3 to 65536")
    expect run_command("--frames 65537") == refusal("--frames must be 3 to 65536")
  })
}

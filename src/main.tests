// These tests run the real main on a simulated machine.
import server/scenarios { CommandResult, run_command }

fn with_tool(scene: fn()) { scenarios.run(main, autostart: false, scene) }

fn refusal(message: Str) -> CommandResult {
  CommandResult { exit_code: 2, stderr: "recount: {message} (see --help)\n" }
}

test "scrambled computers reset, fall into step and wrap together" with scenarios {
  expected = """
    4 computers count from 0 to 9.

    pulse |    #1    #2    #3    #4 | verdict | status
        0 |     5     0     3     5 |   split | scrambled
        1 |     0     0     0     0 |    none | all reset
        2 |     0     0     0     0 |    none | all reset
        3 |     1     1     1     1 |       0 | IN STEP after 3 pulses
        4 |     2     2     2     2 |       0 | in step
        5 |     3     3     3     3 |       1 | in step
        6 |     4     4     4     4 |       2 | in step
        7 |     5     5     5     5 |       3 | in step
        8 |     6     6     6     6 |       4 | in step
        9 |     7     7     7     7 |       5 | in step
       10 |     8     8     8     8 |       6 | in step
       11 |     9     9     9     9 |       7 | in step
       12 |     0     0     0     0 |       8 | in step

    The healthy computers are in step.

    """
  with_tool(() => { expect run_command("") == CommandResult { stdout: expected } })
}

test "the seed decides the flight" with scenarios {
  with_tool(() => {
    expect run_command("--seed 2") == run_command("--seed 2")
    expect run_command("--seed 2") != run_command("--seed 3")
  })
}

test "a network that the rules don't cover is refused" with scenarios {
  with_tool(() => {
    expect run_command("--computers 3") == refusal("--computers must be at least 4")
    expect run_command("--frames 2") == refusal("--frames must be 3 to 65536")
    expect run_command("--frames 65537") == refusal("--frames must be 3 to 65536")
  })
}

test "the faulty computer has to exist" with scenarios {
  with_tool(() => {
    expect run_command("--faulty 0") == refusal("--faulty isn't one of the computers")
    expect run_command("--faulty 5") == refusal("--faulty isn't one of the computers")
    expect run_command("--fault lie") == refusal("--fault needs --faulty")
  })
}

data Row { pulse: Int, frames: List<Int>, status: Text }

fn number(text: Str) -> Int { text.trim().to_int() else panic("not a number: {text}") }

fn rows(timeline: Str) -> List<Row> {
  timeline.lines().filter(line => line.contains("|"))[1..].map(line => {
    columns = line.split('|').list()
    frames = columns[1].words().map(word => number(word))
    Row { pulse: number(columns[0]), frames, status: columns[columns.size - 1].trim() }
  })
}

// Checks the spec's promises against the printed timeline alone.
fn expect_recovery(timeline: Str, frames: Int) {
  var upset = 0, expected: Int? = none
  for row in rows(timeline) {
    if row.status.starts_with("scrambled") {
      (upset, expected) = (row.pulse, none)
      continue
    }

    is_in_step = row.status.lower_ascii().starts_with("in step")
    expect is_in_step or (row.pulse < upset + 9 and expected is none)
    if is_in_step {
      frame = expected else row.frames[0]
      expect row.frames.all(other => other == frame)
      expected = (frame + 1) % frames
    }
  }
}

type Few = Int where 4 <= it <= 7

test "the timeline shows a lasting recovery under every fault" (
  computers: Few,
  frames: FrameCount,
  faulty: u8,
  fault: Fault,
  seed: u32,
) with scenarios {
  options = "--computers {computers} --frames {frames} --pulses 30 --seed {seed}"
  with_tool(() => {
    result = run_command("{options} --faulty {1 + Int(faulty) % computers} --fault {fault.name}")
    expect result.exit_code == 0 and rows(result.stdout).size == 31
    expect rows(result.stdout).all(row => row.frames.size == computers - 1)
    expect_recovery(result.stdout, frames)
  })
}

// These tests run the real main on a simulated machine.
import server/scenarios { CommandResult, run_command }

fn with_tool(scene: fn()) { scenarios.run(main, autostart: false, scene) }

fn refusal(message: Str) -> CommandResult {
  CommandResult { exit_code: 2, stderr: "recount: {message} (see --help)\n" }
}

test "scrambled computers reset, fall into step and wrap together" with scenarios {
  expected = """
    4 computers count from 0 to 9.

    pulse |    #1    #2    #3    #4 | verdict | status
        0 |     5     0     3     5 |   split | scrambled
        1 |     0     0     0     0 |    none | all reset
        2 |     0     0     0     0 |    none | all reset
        3 |     1     1     1     1 |       0 | IN STEP after 3 pulses
        4 |     2     2     2     2 |       0 | in step
        5 |     3     3     3     3 |       1 | in step
        6 |     4     4     4     4 |       2 | in step
        7 |     5     5     5     5 |       3 | in step
        8 |     6     6     6     6 |       4 | in step
        9 |     7     7     7     7 |       5 | in step
       10 |     8     8     8     8 |       6 | in step
       11 |     9     9     9     9 |       7 | in step
       12 |     0     0     0     0 |       8 | in step

    The healthy computers are in step.

    """
  with_tool(() => { expect run_command("") == CommandResult { stdout: expected } })
}

test "the seed decides the flight" with scenarios {
  with_tool(() => {
    expect run_command("--seed 2") == run_command("--seed 2")
    expect run_command("--seed 2") != run_command("--seed 3")
  })
}

test "a network that the rules don't cover is refused" with scenarios {
  with_tool(() => {
    expect run_command("--computers 3") == refusal("--computers must be at least 4")
    expect run_command("--frames 2") == refusal("--frames must be 3 to 65536")
    expect run_command("--frames 65537") == refusal("--frames must be 3 to 65536")
  })
}

test "the faulty computer has to exist" with scenarios {
  with_tool(() => {
    expect run_command("--faulty 0") == refusal("--faulty isn't one of the computers")
    expect run_command("--faulty 5") == refusal("--faulty isn't one of the computers")
    expect run_command("--faulty 9000000000000000000 --computers 9000000000000000000")
      == refusal("--faulty isn't one of the computers")
    expect run_command("--fault lie") == refusal("--fault needs --faulty")
  })
}

test "a corruption that can't happen is refused" with scenarios {
  with_tool(() => {
    expect run_command("--corrupt 6:9")
      == refusal("--corrupt 6:9: it names a computer that doesn't exist")
    expect run_command("--corrupt 6:1 --pulses 5")
      == refusal("--corrupt comes after the last pulse")
  })
}

test "one bad frame, with a liar's help, makes everyone reset and recover" with scenarios {
  expected = """
        6 |     4     4     4 | 28069 14829 23043 |       2 | in step
        6 |     4     9     4 |                   |       2 | CORRUPTED 2.frame=9
        7 |     5     5     5 | 45548     8 11134 |       3 | recovering
        8 |     0     0     0 | 61266     8     5 |    none | all reset
        9 |     0     0     0 |     1     2 11978 |       5 | all reset
       10 |     1     1     1 |     3     6     3 |       0 | IN STEP after 4 pulses

    The healthy computers are in step.

    """
  with_tool(() => {
    expect run_command("--faulty 4 --fault lie --corrupt 6:2.frame=9 --pulses 10").stdout
      .ends_with(expected)
  })
}

test "corruptions strike in order of pulse, and then as written" with scenarios {
  with_tool(() => {
    timeline = run_command("--corrupt 2:1.frame=8 --corrupt 0:all=5 --corrupt 0:3.frame=6").stdout
    expect rows(timeline)[1]
      == Row { pulse: 0, frames: [5, 5, 6, 5], status: "CORRUPTED all=5 3.frame=6" }
    expect rows(timeline)[4].frames[0] == 8
    expect rows(timeline).last()?.pulse == 14
  })
}

test "corrupting the faulty computer doesn't disturb the others" with scenarios {
  with_tool(() => {
    calm = rows(run_command("--faulty 2 --pulses 20").stdout)
    var struck = rows(run_command("--faulty 2 --pulses 20 --corrupt 10:2").stdout)
    expect struck.remove(11).status == "CORRUPTED 2, but in step"
    expect struck == calm
  })
}

data Row { pulse: Int, frames: List<Int>, status: Text }

fn number(text: Str) -> Int { text.trim().to_int() else panic("not a number: {text}") }

fn rows(timeline: Str) -> List<Row> {
  timeline.lines().filter(line => line.contains("|"))[1..].map(line => {
    columns = line.split('|').list()
    frames = columns[1].words().map(word => number(word))
    Row { pulse: number(columns[0]), frames, status: columns[columns.size - 1].trim() }
  })
}

// Checks the spec's promises against the printed timeline alone.
fn expect_recovery(timeline: Str, frames: Int) {
  var upset = 0, expected: Int? = none
  for row in rows(timeline) {
    if row.status == "scrambled" or row.status.starts_with("CORRUPTED") {
      (upset, expected) = (row.pulse, none)
      continue
    }

    is_in_step = row.status.lower_ascii().starts_with("in step")
    expect is_in_step or (row.pulse < upset + 9 and expected is none)
    if is_in_step {
      frame = expected else row.frames[0]
      expect row.frames.all(other => other == frame)
      expected = (frame + 1) % frames
    }
  }
}

type Few = Int where 4 <= it <= 7

test "the timeline shows a lasting recovery under every fault" (
  computers: Few,
  frames: FrameCount,
  faulty: u8,
  fault: Fault,
  seed: u32,
) with scenarios {
  options = "--computers {computers} --frames {frames} --pulses 30 --seed {seed}"
  with_tool(() => {
    result = run_command("{options} --faulty {1 + Int(faulty) % computers} --fault {fault.name}")
    expect result.exit_code == 0 and rows(result.stdout).size == 31
    expect rows(result.stdout).all(row => row.frames.size == computers - 1)
    expect_recovery(result.stdout, frames)
  })
}

type Early = Int where 0 <= it <= 30
type Victim = Int where 1 <= it <= 4
type Short = Int where 3 <= it <= 6

data Strike { pulse: Early, victim: Victim?, part: Part, value: Early? }

table Part   | suffix: Str {
  everything | ""
  frame      | ".frame"
  verdict    | ".verdict"
  heard      | ".heard"
  one_heard  | ".heard2"
}

fn Strike.option(self) -> Text {
  who = if @victim is some(victim) { "{victim}" } else { "all" }
  value = if @value is some(word) { "={word}" } else { "" }
  "--corrupt {@pulse}:{who}{@part.suffix}{value}"
}

test "the timeline shows a recovery after every corruption" (
  strikes: List<Strike>,
  frames: Short,
  faulty: Victim,
  fault: Fault,
) with scenarios {
  options = strikes.map(strike => strike.option()).join(" ")
  with_tool(() => {
    result = run_command("--frames {frames} --faulty {faulty} --fault {fault.name} {options}")
    expect result.stdout.ends_with("The healthy computers are in step.\n")
    expect_recovery(result.stdout, frames)
  })
}

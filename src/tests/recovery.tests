// SPEC.md's promises, checked against printed timelines: first of the slowest known recoveries and
// other chosen flights, and then of generated ones.
import server/scenarios { run_command }
import ../computer { FrameCount }
import ../faults { Fault }
import ../flight { FewFrames }
import ../main { with_tool }
import ./reader { Row, expect_recovery, rows }

test "README.md's slow recovery takes six pulses" with scenarios {
  expected = """
        0 |     0     0     0 |                   |   split | scrambled
        1 |     1     0     0 |     1 22512     2 |   split | #2 #3 reset
        2 |     2     1     1 |     0     2     0 |       0 | recovering
        3 |     2     2     2 |     0     2     1 |       0 | recovering
        4 |     0     0     0 |     1     3     1 |    none | all reset
        5 |     0     0     0 | 15780 62587  4149 |       2 | all reset
        6 |     1     1     1 | 12133     1     1 |       0 | IN STEP after 6 pulses

    """
  with_tool(() => {
    timeline = run_command("--faulty 4 --fault lie --frames 4 --seed 2496").stdout
    expect timeline.contains(expected)
    expect_recovery(timeline, 4, 4)
  })
}

// This is the five computers' recovery in network.tests. Corrupting the faulty one makes its lies.
test "the command can show the slowest recovery" with scenarios {
  start = "all=6 all.frame=7 all.verdict=5 all.heard4=none all.heard5=none 4.heard1=none"
  strikes = start.words().map(target => "--corrupt 0:{target}").join(" ")
  lies = "--corrupt 2:5.frame=0 --corrupt 3:5.frame=0"
  with_tool(() => {
    timeline =
      run_command("--computers 5 --faulty 5 --fault vanish --seed 263 {strikes} {lies}").stdout
    expect timeline.contains("| IN STEP after 8 pulses\n")
    expect_recovery(timeline, 10, 5)
  })
}

test "a flight of three may end on any pulse of a slow recovery" with scenarios {
  pulses = each(0..=5)
  strikes = "all=0 all.heard=1 3.frame=1 2.verdict=none".words().map(part => "--corrupt 0:{part}")
  with_tool(() => {
    timeline = run_command("--computers 3 {strikes.join(" ")} --pulses {pulses}").stdout
    expect timeline.contains("IN STEP") == (pulses == 5)
    expect_recovery(timeline, 10, none)
  })
}

test "a flight may end on any pulse of a recovery" with scenarios {
  pulses = each(6..=11)
  size = "--computers {each(4, 5)}"
  with_tool(() => {
    expect_recovery(run_command("{size} --corrupt 6:all --pulses {pulses}").stdout, 10, none)
    expect_recovery(
      run_command("{size} --faulty 1 --corrupt 1:1 --pulses {pulses - 5}").stdout,
      10,
      1,
    )
  })
}

// About one seed in 50 million does this, even with so few frames.
test "a scramble that happens to leave them in step says so" with scenarios {
  with_tool(() => {
    timeline = run_command("--frames 3 --faulty 4 --seed 61536904 --pulses {each(0, 3)}").stdout
    expect rows(timeline)[0]
      == Row { pulse: 0, frames: [1, 1, 1], status: "scrambled, but in step" }
    expect_recovery(timeline, 3, 4)
  })
}

// At pulse 6 of this flight, each computer is at frame 4, has heard 3 and holds the verdict 2.
test "a corruption only says \"but in step\" if the count goes on" with scenarios {
  (targets, is_in_step) = each(
    ("1.frame=4", true),
    ("all.heard4", true),
    ("all.frame=8 all.heard=7 all.verdict=6", true),
    ("all.frame=1 all.heard=0 all.verdict", true),
    ("all.frame=8", false),
    ("all.frame=0 all.heard=10 all.verdict=9", false),
    ("3.verdict=none", false),
    ("3.heard2=none", false),
    ("4 1.frame=5", false),
  )

  options = targets.words().map(target => "--corrupt 6:{target}").join(" ")
  with_tool(() => {
    timeline = run_command("--faulty 4 --fault lie {options}").stdout
    expect rows(timeline)[7].says_in_step() == is_in_step
    expect_recovery(timeline, 10, 4)
  })
}

test "corrupting the faulty computer doesn't disturb the others" with scenarios {
  with_tool(() => {
    calm = rows(run_command("--faulty 2 --pulses 20").stdout)
    var struck = rows(run_command("--faulty 2 --pulses 20 --corrupt 10:2").stdout)
    expect struck.remove(11).status == "CORRUPTED 2, but in step"
    expect struck == calm
  })
}

// Generated strikes soon hit a healthy computer, and so seldom show the rows in the next tests.
test "corrupting the faulty computer on every pulse neither delays nor ends being in step" (
  fault: Fault,
  seed: u32,
) with scenarios {
  strikes = List.filled_by(21, pulse => "--corrupt {pulse}:2").join(" ")
  with_tool(() => {
    result = run_command("--faulty 2 --fault {fault.name} --seed {seed} --corrupt 10:all {strikes}")
    expect_recovery(result.stdout, 10, 2)
  })
}

type FourToSeven = Int where 4 <= it <= 7

test "the timeline shows a lasting recovery under every fault" (
  computers: FourToSeven,
  frames: FrameCount,
  faulty: u8,
  fault: Fault,
  seed: u32,
) with scenarios {
  options = "--computers {computers} --frames {frames} --pulses 30 --seed {seed}"
  liar = 1 + Int(faulty) % computers
  with_tool(() => {
    result = run_command("{options} --faulty {liar} --fault {fault.name}")
    expect result.exit_code == 0 and rows(result.stdout).size == 31
    expect rows(result.stdout).all(row => row.frames.size == computers - 1)
    expect_recovery(result.stdout, frames, liar)
  })
}

type UpTo30 = Int where 0 <= it <= 30
type OneOfFour = Int where 1 <= it <= 4

data DrawnStrike { pulse: UpTo30, victim: OneOfFour?, part: DrawnPart, value: UpTo30? }

table DrawnPart | suffix: Str {
  everything    | ""
  frame         | ".frame"
  verdict       | ".verdict"
  heard         | ".heard"
  one_heard     | ".heard2"
}

// A strike on a computer that the flight doesn't have hits them all.
fn DrawnStrike.option(self, computers: Int) -> Text {
  who = if @victim is some(victim) and victim <= computers { "{victim}" } else { "all" }
  value = if @value is some(word) { "={word}" } else { "" }
  "--corrupt {@pulse}:{who}{@part.suffix}{value}"
}

test "the timeline shows a recovery after every corruption, of three computers or four" (
  strikes: List<DrawnStrike>,
  frames: FewFrames,
  liar: OneOfFour,
  fault: Fault,
  seed: u32,
) with scenarios {
  faulty: Int? = each(none, liar)
  computers = if faulty is none { 3 } else { 4 }
  links = if faulty is none { "" } else { "--faulty {liar} --fault {fault.name}" }
  options = strikes.map(strike => strike.option(computers)).join(" ")
  with_tool(() => {
    result =
      run_command("--computers {computers} --frames {frames} --seed {seed} {links} {options}")
    expect result.stdout.ends_with("The healthy computers are in step.\n")
    expect rows(result.stdout).all(row => row.frames.size == 3)
    expect Set.of(rows(result.stdout).filter(row => row.is_corruption()).map(row => row.pulse))
      == Set.of(strikes.map(strike => Int(strike.pulse)))
    expect_recovery(result.stdout, frames, faulty)
  })
}

type FirstPulse = Int where 1 <= it <= 12
type OneOfThree = Int where 1 <= it <= 3
type SmallWord = Int where 0 <= it <= 6

data DrawnSend {
  first: FirstPulse,
  extra: UpTo30,
  receiver: OneOfThree?,
  change: DrawnChange,
  word: SmallWord,
}

type DrawnChange = lost | everything | frame | echoes | no_echoes | one_echo(OneOfFour)

fn DrawnSend.target(self) -> Text {
  who = if @receiver is some(receiver) { "{receiver}" } else { "all" }
  "{@first}-{@first + @extra}:{who}"
}

fn DrawnSend.option(self) -> Text {
  change = match @change {
    :lost => "=lost"
    :everything => "={@word}"
    :frame => ".frame={@word}"
    :echoes => ".echo={@word}"
    :no_echoes => ".echo=none"
    :one_echo(proposer) => ".echo{proposer}={@word}"
  }

  "--send {@target()}{change}"
}

test "no script delays or ends being in step, and explaining it changes no other line" (
  sends: List<DrawnSend>,
  strike: DrawnStrike,
  frames: FewFrames,
  fault: Fault?,
  seed: u32,
) with scenarios {
  links = if fault is some(kind) { "--faulty 4 --fault {kind.name}" } else { "--faulty 4" }
  script = sends.map(send => send.option()).join(" ")
  options = "{links} --frames {frames} --seed {seed} {strike.option(4)} {script}"
  explains = sends.map(send => "--explain {send.target()}").join(" ")
  with_tool(() => {
    timeline = run_command(options).stdout
    expect timeline.ends_with("The healthy computers are in step.\n")
    expect_recovery(timeline, frames, 4)

    explained = run_command("{options} {explains}").stdout
    expect explained.lines().filter(line => not line.starts_with("        ")) == timeline.lines()
    expect (explained == timeline) == sends.is_empty()
  })
}

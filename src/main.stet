// The command: it turns its options into a flight plan, and prints that flight's timeline.
import cli
import io
import ./agreement { min_computers, min_computers_if_faulty }
import ./computer { FrameCount }
import ./corruption { Corruption }
import ./faults { Fault }
import ./flight { ComputerCount, Plan, max_computers }
import ./network
import ./script { Send }
import ./selection { Selection }

// By default, a flight lasts long enough to show the slowest recovery and a little counting.
const closing_pulses = 12

// Shows flight computers recovering a common frame number from scrambled memory.
//
// Three computers can recover from any corruption, but can't outvote a faulty one, so --faulty
// needs at least four.
//
// A corruption is PULSE:WHO[.PART][=VALUE], as in 5:all or 5:2.frame=7. WHO is a computer's number
// or all. PART is frame, verdict, heard, or heardN for what it heard from computer N. VALUE is 0 to
// 65535 or none. With no PART it strikes every part, and with no VALUE it writes noise.
//
// A send is PULSES:WHO[.PART]=VALUE, as in 4:all=lost or 3-9:2.echo1=7. PULSES is a pulse from 1 or
// a range with both ends included, and WHO is a healthy computer's number or all. PART is frame,
// echoN for the echo about computer N, or echo for every echo, and with no PART it sets them all.
// VALUE is 0 to 65535, none for echoes only, or lost with no PART. Sends need --faulty, and edit
// what --fault would deliver, in the order written. With no --fault, the rest is honest.
//
// An explanation is asked for by PULSES:WHO, as in 3-5:all. After each of those pulses' rows, it
// shows the memory that the computer had, the messages that it received and the step that it took.
data Options {
  corrupt: List<Text>,           // overwrite memory just after a pulse
  faulty: Int?,                  // the computer whose messages go wrong, counting from 1
  fault: Fault?,                 // how they go wrong, by default mixed unless there's a --send
  send: List<Text>,              // set what a healthy computer receives from the faulty one
  explain: List<Text>,           // show why a healthy computer decided as it did
  computers: ComputerCount = 4,  // how many computers there are
  frames: FrameCount = 10,       // how many frames there are before the count wraps
  pulses: Size?,                 // the last pulse, by default 12 after the last corruption or send
  seed: Int = 1,                 // the same seed gives the same flight
} where faulty is not none or fault is none, "--fault needs --faulty"

Options is cli.Cli {
  corrupt as "--corrupt CORRUPTION",
  fault as "--fault",
  send as "--send SEND",
  explain as "--explain PULSES:WHO"
}

fn refusal(message: LogLine) -> cli.Error { cli.invalid("recount", message) }

// Reads each use of a repeated option, and refuses the first that has a mistake.
fn parse_each<T, E: Shown>(option: Literal, texts: [Text], parse: fn(Str) -> T fails E) -> List<T> {
  texts.map(text => parse(text) catch problem { fail refusal("{option} {text}: {problem}") })
}

fn refuse_if_late(option: Literal, pulse: Int, last_pulse: Int) {
  if pulse > last_pulse { fail refusal("{option} comes after the last pulse") }
}

fn Options.faulty_index(self) -> Size? {
  number = try @faulty
  index =
    network.index_of(number, @computers) else fail refusal("--faulty isn't one of the computers")
  if not agreement.has_enough(@computers, index) {
    least = min_computers_if_faulty
    fail refusal("--faulty needs at least {least} computers, since {@computers} can't outvote it")
  }

  index
}

fn Options.corruptions(self) -> List<Corruption> {
  parse_each("--corrupt", @corrupt, text => corruption.parse(text, @computers))
}

fn Options.sends(self) -> List<Send> {
  if @send.is_empty() { return [] }
  faulty = @faulty_index() else fail refusal("--send needs --faulty")
  parse_each("--send", @send, text => script.parse(text, @computers, faulty))
}

fn Options.explanations(self, faulty: Size?) -> List<Selection> {
  parse_each("--explain", @explain, text => selection.parse(text, @computers, faulty))
}

// A faulty computer's fault is mixed by default, unless it has a script.
fn Options.fault_or_default(self) -> Fault? {
  if @faulty is not none and @fault is none and @send.is_empty() { :mixed } else { @fault }
}

// The order here decides which of several mistakes is reported. So --faulty can't be read first: a
// mistake in it comes after a late corruption, unless there's a send that needs it sooner.
fn Options.plan(self) -> Plan {
  // No flight has a faulty computer that the others can't outvote. README.md's number is
  // written out, so that lowering the code's can't weaken the promise.
  claim if succeeds { result.faulty is none or result.computers >= 4 }

  corruptions = @corruptions()
  sends = @sends()
  last_corruption = corruptions.map(due => Int(due.pulse)).max() else 0
  last_send = sends.map(send => Int(send.selection.last_pulse)).max() else 0
  pulses: Int = @pulses else (max(last_corruption, last_send) + closing_pulses)
  refuse_if_late("--corrupt", last_corruption, pulses)
  refuse_if_late("--send", last_send, pulses)

  faulty = @faulty_index()
  explanations = @explanations(faulty)
  for asked in explanations { refuse_if_late("--explain", asked.last_pulse, pulses) }

  Plan {
    computers: @computers,
    frames: @frames,
    pulses,
    seed: @seed,
    faulty,
    fault: @fault_or_default(),
    corruptions,
    sends,
    explanations,
  }
}

fn read_options() -> Options {
  cli.read<Options>("recount", reject_repeats: true) catch e {
    // If the number doesn't even fit an Int, cli's own message leaves out the limits.
    if e.reason is :invalid and e.name == "--computers" {
      fail refusal("--computers must be {min_computers} to {max_computers}")
    }

    fail e
  }
}

fn main() -> u8 {
  plan = read_options().plan() catch e { return cli.report(e) }
  io.with_stdout(write => flight.fly(plan, write)) catch e {
    return io.report(1, "recount: the timeline is incomplete: {e}")
  }

  0
}

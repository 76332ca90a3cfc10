// The command: it turns its options into a flight plan, and prints that flight's timeline.
import cli
import io
import ./agreement
import ./computer { FrameCount }
import ./corruption { Corruption }
import ./faults { Fault }
import ./flight { ComputerCount, Plan, max_computers, min_computers }
import ./network
import ./script { Send }
import ./selection { Selection }

// By default, a flight lasts long enough to show the slowest recovery and a little counting.
const closing_pulses = 12

// Shows flight computers recovering a common frame number from scrambled memory.
//
// Three computers can recover from any corruption, but can't outvote a faulty one, so --faulty
// needs at least four.
//
// A corruption is PULSE:WHO[.PART][=VALUE], as in 5:all or 5:2.frame=7. WHO is a computer's number
// or all. PART is frame, verdict, heard, or heardN for what it heard from computer N. VALUE is 0 to
// 65535 or none. With no PART it strikes every part, and with no VALUE it writes noise.
//
// A send is PULSES:WHO[.PART]=VALUE, as in 4:all=lost or 3-9:2.echo1=7. PULSES is a pulse from 1 or
// a range with both ends included, and WHO is a healthy computer's number or all. PART is frame,
// echoN for the echo about computer N, or echo for every echo, and with no PART it sets them all.
// VALUE is 0 to 65535, none for echoes only, or lost with no PART. Sends need --faulty, and edit
// what --fault would deliver, in the order written. With no --fault, the rest is honest.
//
// An explanation is asked for by PULSES:WHO, as in 3-5:all. After each of those pulses' rows, it
// shows the memory that the computer had, the messages that it received and the step that it took.
data Options {
  corrupt: List<Text>,           // overwrite memory just after a pulse
  faulty: Int?,                  // the computer whose messages go wrong, counting from 1
  fault: Fault?,                 // how they go wrong, by default mixed unless there's a --send
  send: List<Text>,              // set what a healthy computer receives from the faulty one
  explain: List<Text>,           // show why a healthy computer decided as it did
  computers: ComputerCount = 4,  // how many computers there are
  frames: FrameCount = 10,       // how many frames there are before the count wraps
  pulses: Size?,                 // the last pulse, by default 12 after the last corruption or send
  seed: Int = 1,                 // the same seed gives the same flight
} where faulty is not none or fault is none, "--fault needs --faulty"

Options is cli.Cli {
  corrupt as "--corrupt CORRUPTION",
  fault as "--fault",
  send as "--send SEND",
  explain as "--explain PULSES:WHO"
}

fn Options.faulty_index(self) -> Size? {
  number = try @faulty
  index = network.index_of(number, @computers)
    else fail cli.invalid("recount", "--faulty isn't one of the computers")
  if not agreement.has_enough(@computers, index) {
    fail cli.invalid("recount", "--faulty needs at least 4 computers, since 3 can't outvote it")
  }

  index
}

fn Options.sends(self) -> List<Send> {
  @send.map(text => {
    faulty = @faulty_index() else fail cli.invalid("recount", "--send needs --faulty")
    script.parse(text, @computers, faulty) catch problem {
      fail cli.invalid("recount", "--send {text}: {problem}")
    }
  })
}

fn Options.explanations(self) -> List<Selection> {
  faulty = @faulty_index()
  @explain.map(text => {
    selection.parse(text, @computers, faulty) catch problem {
      fail cli.invalid("recount", "--explain {text}: {problem}")
    }
  })
}

fn Options.plan(self) -> Plan {
  // No flight has a faulty computer that the others can't outvote.
  claim if succeeds { result.faulty is none or result.computers >= 4 }

  var corruptions = List<Corruption>()
  for text in @corrupt {
    corruptions.push(corruption.parse(text, @computers) catch problem {
      fail cli.invalid("recount", "--corrupt {text}: {problem}")
    })
  }

  sends = @sends()
  last_corruption = corruptions.map(due => Int(due.pulse)).max() else 0
  last_send = sends.map(send => Int(send.selection.last_pulse)).max() else 0
  pulses: Int = @pulses else (max(last_corruption, last_send) + closing_pulses)
  if pulses < last_corruption {
    fail cli.invalid("recount", "--corrupt comes after the last pulse")
  }

  if pulses < last_send {
    fail cli.invalid("recount", "--send comes after the last pulse")
  }

  explanations = @explanations()
  if explanations.any(asked => pulses < asked.last_pulse) {
    fail cli.invalid("recount", "--explain comes after the last pulse")
  }

  Plan {
    computers: @computers,
    frames: @frames,
    pulses,
    seed: @seed,
    faulty: @faulty_index(),
    fault: if @fault is none and sends.is_empty() { :mixed } else { @fault },
    corruptions,
    sends,
    explanations,
  }
}

fn read_options() -> Options {
  cli.read<Options>("recount", reject_repeats: true) catch e {
    // If the number doesn't even fit an Int, cli's own message leaves out the limits.
    if e.reason is :invalid and e.name == "--computers" {
      fail cli.invalid("recount", "--computers must be {min_computers} to {max_computers}")
    }

    fail e
  }
}

fn main() -> u8 {
  plan = read_options().plan() catch e { return cli.report(e) }
  io.with_stdout(write => flight.fly(plan, write)) catch e {
    return io.report(1, "recount: the timeline is incomplete: {e}")
  }

  0
}

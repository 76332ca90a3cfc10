// The command: it turns its options into a flight plan, and prints that flight's timeline.
import cli
import io
import ./computer { FrameCount }
import ./faults { Fault }
import ./flight { ComputerCount, Plan }

// Shows flight computers recovering a common frame number from scrambled memory.
data Options {
  computers: ComputerCount = 4,  // how many computers there are
  frames: FrameCount = 10,       // how many frames there are before the count wraps
  pulses: Size = 12,             // how many pulses to run
  faulty: Int?,                  // the number of the computer whose messages go wrong, from 1
  fault: Fault?,                 // how they go wrong (mixed by default)
  seed: Int = 1,                 // the same seed gives the same flight
}
  where faulty is not none or fault is none, "--fault needs --faulty",
    1 <= (faulty else 1) <= computers, "--faulty isn't one of the computers"

Options is cli.Cli { fault as "--fault" }

fn Options.plan(self) -> Plan {
  Plan {
    computers: @computers,
    frames: @frames,
    pulses: @pulses,
    seed: @seed,
    faulty: @faulty.map(number => Size(number - 1)),
    fault: @fault else :mixed,
  }
}

fn main() -> u8 {
  options = cli.read<Options>("recount") catch e { return cli.report(e) }
  plan = options.plan()
  io.with_stdout(write => flight.fly(plan, write)) catch e {
    return io.report(1, "recount: the timeline is incomplete: {e}")
  }

  0
}

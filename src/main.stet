// The command: it turns its options into a flight plan, and prints that flight's timeline.
import cli
import io
import ./computer { FrameCount }
import ./flight { ComputerCount, Plan }

// Shows flight computers recovering a common frame number from scrambled memory.
data Options {
  computers: ComputerCount = 4,  // how many computers there are
  frames: FrameCount = 10,       // how many frames there are before the count wraps
  pulses: Size = 12,             // how many pulses to run
  seed: Int = 1,                 // the same seed gives the same flight
}

Options is cli.Cli

fn main() -> u8 {
  options = cli.read<Options>("recount") catch e { return cli.report(e) }
  plan = Plan {
    computers: options.computers,
    frames: options.frames,
    pulses: options.pulses,
    seed: options.seed,
  }

  io.with_stdout(write => flight.fly(plan, write)) catch e {
    return io.report(1, "recount: the timeline is incomplete: {e}")
  }

  0
}

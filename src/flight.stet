// Runs a simulated flight, and writes its timeline as it goes.
import random
import ./agreement { Message }
import ./computer { FrameCount, Memory }
import ./network { Network }
import ./noise { Noise }
import ./timeline

// Three computers can't outvote one that lies.
pub type ComputerCount = Int where it >= 4

pub data Plan { computers: ComputerCount, frames: FrameCount, pulses: Size, seed: Int }

pub fn fly<E>(plan: Plan, write: fn([u8]) fails E) {
  var radiation = Noise(random.stream(plan.seed, 0), plan.frames, plan.computers)
  var memories = List<Memory>()
  for _ in 0..plan.computers { memories.push(radiation.memory()) }

  var network = Network(plan.frames, none, memories)
  write(timeline.heading(network))
  write(timeline.start_row(network))
  for pulse in 1..=plan.pulses {
    before = copy network
    forged: List<Message?> = List.filled(plan.computers, none)
    network.pulse(forged)
    write(timeline.pulse_row(pulse, before, network))
  }

  write(timeline.ending(network))
}

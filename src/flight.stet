// Runs a simulated flight, and writes its timeline as it goes.
import random
import ./agreement { Message, min_computers }
import ./computer { FrameCount, Memory }
import ./corruption { Corruption }
import ./explanation
import ./faults { Fault, Saboteur }
import ./network { Network, arrivals }
import ./noise { Noise }
import ./script { Send }
import ./selection { Selection }
import ./timeline { Layout }

part proofs/flight

pub const max_computers = 1000  // Memory grows with the square, so a slip could use it all up.

pub type ComputerCount = Int where min_computers <= it <= max_computers

pub data Plan {
  computers: ComputerCount,
  frames: FrameCount,
  pulses: Int,
  seed: Int,
  faulty: Size?,
  fault: Fault?,
  corruptions: List<Corruption>,
  sends: List<Send> = [],
  explanations: List<Selection> = [],
}

// A flight that's under way. Its network and its saboteur stay the ones that the plan asks for.
type Flight { plan: Plan, network: Network, saboteur: Saboteur, radiation: Noise, layout: Layout }
  claim @network.memories.size == @plan.computers and @network.faulty == @plan.faulty
  claim @network.frames == @plan.frames
  claim @saboteur.noise.computers == @plan.computers and @saboteur.fault == @plan.fault

pub fn fly<E>(plan: Plan, write: fn([u8]) fails E) {
  // These hold on every pulse of the flight. proofs/flight.stet spells each of them out.
  claim before Layout.pulse_row(_, _, _, shown, _) { were_delivered(shown) }
  claim before Layout.pulse_row(_, pulse, earlier, shown, _) {
    are_as_scripted(plan, pulse, earlier, shown)
  }

  claim before explanation.describe(index, had, inbox, has, frames) {
    is_real_decision(plan, index, had, inbox, has) and frames == plan.frames
  }

  claim before Network.pulse(_, delivered) { are_lies_whole(plan, delivered) }

  var flight = Flight(plan)
  write(flight.layout.heading(flight.network, plan.fault, is_scripted: not plan.sends.is_empty()))
  write(flight.layout.start_row(flight.network))
  schedule = plan.corruptions.group_by(due => Int(due.pulse))
  for pulse in 0..=plan.pulses {
    invariant identical(flight.plan, plan)

    if pulse > 0 { flight.run_pulse(pulse, write) }
    if schedule.get(pulse) is some(strikes) { flight.strike(strikes, pulse, write) }
  }

  write(timeline.ending(flight.network))
}

// It starts with all memory scrambled. Radiation and lies each have a stream of random numbers, so
// that neither shifts the other's.
fn Flight.new(plan: Plan) -> Flight {
  var radiation = Noise(random.stream(plan.seed, 0), plan.frames, plan.computers)
  var memories = List<Memory>()
  for _ in 0..plan.computers { memories.push(radiation.memory()) }

  lies = Noise(random.stream(plan.seed, 1), plan.frames, plan.computers)
  Flight {
    plan,
    network: Network(plan.frames, plan.faulty, memories),
    saboteur: Saboteur(plan.fault, lies, plan.computers),
    radiation,
    layout: Layout(plan.computers, plan.pulses),
  }
}

fn Flight.run_pulse<E>(edit self, pulse: Int, write: fn([u8]) fails E) {
  before = copy @network
  @saboteur.forge(@network)
  @saboteur.follow(@plan.sends, pulse, @network)
  @network.pulse(@saboteur.delivered)
  write(@layout.pulse_row(pulse, before, @saboteur.delivered, @network))
  @explain(pulse, before, write)
}

// Explains the pulse that has just run, for each computer that the plan asks about.
fn Flight.explain<E>(self, pulse: Int, before: Network, write: fn([u8]) fails E) {
  for index, memory in @network.memories {
    if @network.is_healthy(index) and @plan.explanations.any(asked => asked.covers(pulse, index)) {
      inbox = before.inbox_with(@saboteur.delivered[index])
      write(explanation.describe(index, before.memories[index], inbox, memory, @plan.frames))
    }
  }
}

fn Flight.strike<E>(edit self, strikes: [Corruption], pulse: Int, write: fn([u8]) fails E) {
  for due in strikes { due.strike(edit @network, edit @radiation) }
  write(@layout.corruption_row(pulse, @network, strikes.map(due => due.target)))
}

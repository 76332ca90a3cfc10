// Runs a simulated flight, and writes its timeline as it goes.
import random
import ./computer { FrameCount, Memory }
import ./corruption { Corruption }
import ./explanation
import ./faults { Fault, Saboteur }
import ./network { Network, arrivals }
import ./noise { Noise }
import ./script { Send }
import ./selection { Selection }
import ./timeline { Layout }

pub const min_computers = 3     // It takes a fourth to outvote one that's faulty.
pub const max_computers = 1000  // Memory grows with the square, so a slip could use it all up.

pub type ComputerCount = Int where min_computers <= it <= max_computers

pub data Plan {
  computers: ComputerCount,
  frames: FrameCount,
  pulses: Int,
  seed: Int,
  faulty: Size?,
  fault: Fault?,
  corruptions: List<Corruption>,
  sends: List<Send> = [],
  explanations: List<Selection> = [],
}

fn Plan.explains(self, pulse: Int, index: Int) -> Bool {
  @faulty != index and @explanations.any(asked => asked.covers(pulse, index))
}

pub fn fly<E>(plan: Plan, write: fn([u8]) fails E) {
  // A row is given the very messages that were delivered on its pulse.
  claim before Layout.pulse_row(_, _, _, shown, _) {
    last Network.pulse(_, delivered) returned _ and delivered == shown
  }

  // Those are what the plan's sends for that row's pulse make of the fault's messages.
  claim before Layout.pulse_row(_, pulse, earlier, shown, _) {
    last Saboteur.forge(unedited, _) returned _
      and script.is_followed(plan.sends, pulse, earlier, unedited.delivered, shown)
  }

  // An explanation is given a healthy computer's memory from each side of the pulse that has just
  // run, and the messages that reached it then.
  claim before explanation.describe(index, had, inbox, has, frames) {
    last Saboteur.forge(_, earlier) returned _
      and last Network.pulse(later, delivered) returned _
      and 0 <= index < plan.computers
      and plan.faulty != index
      and had == earlier.memories[index]
      and inbox == arrivals(earlier.memories, plan.faulty, delivered[index])
      and has == later.memories[index]
      and frames == plan.frames
  }

  // A liar gives each of its peers an echo for every computer, however many there are, unless the
  // script loses that message.
  claim before Network.pulse(_, delivered) {
    last Saboteur.follow(_, _, pulse, _) returned _
      and if plan.fault is :lie and plan.faulty is some(liar) {
        every receiver in 0..plan.computers {
          receiver == liar
            or script.is_lost(plan.sends, pulse, receiver)
            or (delivered[receiver] is some(lie) and lie.echoes.size == plan.computers)
        }
      }
  }

  var radiation = Noise(random.stream(plan.seed, 0), plan.frames, plan.computers)
  var memories = List<Memory>()
  for _ in 0..plan.computers { memories.push(radiation.memory()) }

  var network = Network(plan.frames, plan.faulty, memories)
  lies = Noise(random.stream(plan.seed, 1), plan.frames, plan.computers)
  var saboteur = Saboteur(plan.fault, lies, network.size())

  layout = Layout(plan.computers, plan.pulses)
  write(layout.heading(network, plan.fault, is_scripted: not plan.sends.is_empty()))
  write(layout.start_row(network))
  schedule = plan.corruptions.group_by(due => Int(due.pulse))
  for pulse in 0..=plan.pulses {
    if pulse > 0 {
      before = copy network
      saboteur.forge(network)
      prove if plan.fault is :lie and plan.faulty is some(liar) {
        every receiver in 0..plan.computers {
          receiver == liar
            or (saboteur.delivered[receiver] is some(lie) and lie.echoes.size == plan.computers)
        }
      }

      saboteur.follow(plan.sends, pulse, network)
      network.pulse(saboteur.delivered)
      write(layout.pulse_row(pulse, before, saboteur.delivered, network))
      for index, memory in network.memories {
        if not plan.explains(pulse, index) { continue }
        inbox = before.inbox_with(saboteur.delivered[index])
        write(explanation.describe(index, before.memories[index], inbox, memory, plan.frames))
      }
    }

    if schedule.get(pulse) is some(strikes) {
      for due in strikes { due.strike(edit network, edit radiation) }
      write(layout.corruption_row(pulse, network, strikes.map(due => due.target)))
    }
  }

  write(timeline.ending(network))
}

// What the faulty computer's links deliver. The proofs cover any behavior at all, so these only
// decide what a flight gets to show.
import ./agreement { Message }
import ./network { Network }
import ./noise { Noise }
import ./script { Send }

pub type Fault =
  | lie     // Each peer gets different made-up numbers.
  | mirror  // Each peer gets its own message back, so it seems to have an ally.
  | repeat  // A link mostly delivers its last message again, in place of the new one.
  | vanish  // Half of the messages are lost.
  | mixed   // Each link does any of those, on each pulse.

const simple_faults: List<Fault> = [:lie, :mirror, :repeat, :vanish]

pub type Saboteur {
  pub readonly fault: Fault?,  // With none, the links are honest unless they're scripted.
  pub readonly noise: Noise,
  pub readonly delivered: List<Message?>,  // What each computer last got from the faulty one.
}

pub fn Saboteur.new(fault: Fault?, noise: Noise, computers: Size) -> Saboteur {
  Saboteur { fault, noise, delivered: List.filled(computers, none) }
}

// Sets `delivered` for the network's next pulse.
pub fn Saboteur.forge(edit self, network: Network) {
  // Under any fault, lies are made up for a network of this very size.
  proved require @noise.computers == network.size()

  // A liar gives each of its peers an echo for every computer. Only a script can take that away.
  claim if @fault is :lie and network.faulty is some(liar) {
    every receiver in 0..network.size() {
      receiver == liar or (@delivered[receiver] is some(lie) and lie.echoes.size == network.size())
    }
  }

  faulty = network.faulty else return
  honest = network.memories[faulty].message()
  for receiver in 0..network.size() {
    // The fault is in the links, so the faulty computer still hears itself.
    @delivered[receiver] = if receiver != faulty and @fault is some(fault) {
      @tamper(fault, honest, network, receiver)
    } else {
      honest
    }
  }
}

// Edits what `forge` has just set. The fault has made its random choices by then, even for a
// message that a send replaces, so a script can't shift the later ones.
pub fn Saboteur.follow(edit self, sends: [Send], pulse: Int, network: Network) {
  claim script.is_followed(sends, pulse, network, old @delivered, @delivered)
  claim identical(self, Saboteur { ..old self, delivered: @delivered })

  script.apply(sends, pulse, network, edit @delivered)
}

fn Saboteur.tamper(
  edit self,
  fault: Fault,
  take honest: Message,
  network: Network,
  receiver: Size,
) -> Message? {
  proved require @noise.computers == network.size()

  // A lie has an echo for every computer. A mixed fault gets its lies from here too.
  claim if fault is :lie { result is some(lie) and lie.echoes.size == network.size() }
  claim @noise.computers == old @noise.computers

  match fault {
    :lie => @noise.memory().message()
    :mirror => network.memories[receiver].message()
    :repeat => if @noise.one_in(4) { honest } else { @delivered[receiver] else honest }
    :vanish => if @noise.one_in(2) { none } else { honest }
    :mixed => @tamper(simple_faults[@noise.below(simple_faults.size)], honest, network, receiver)
  }
}

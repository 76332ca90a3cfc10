import random
import ./computer { Memory }

// The messages that reach the first three computers, while the faulty fourth counts from 100.
fn deliveries(fault: Fault) -> List<List<Message?>> {
  memories = List.filled_by(4, index => Memory { frame: u16(index), heard: [], verdict: none })
  var network = Network(1000, 3, memories), pulses = List<List<Message?>>()
  var saboteur = Saboteur(fault, Noise(random.new(1), 1000, 4), 4)
  for pulse in 0..40 {
    network.corrupt(3, Memory { frame: u16(100 + pulse), heard: [], verdict: none })
    saboteur.forge(network)
    pulses.push(saboteur.delivered[..3])
  }

  pulses
}

fn proposals(fault: Fault) -> List<List<u16?>> {
  deliveries(fault).map(messages => agreement.proposals(messages))
}

test "a liar tells its peers different things, in both rounds" {
  for messages in deliveries(:lie) {
    [some(first), some(second), _] = messages else panic("a lie went missing")
    expect first.proposal != second.proposal and first.echoes != second.echoes
  }
}

// The claims only count a lie's echoes, so padding them with none would satisfy those.
test "a liar makes up numbers and gaps for every computer" {
  (computers, pulses) = each((4, 100), (5, 100), (9, 50), (300, 1))
  memory = Memory { frame: 0, heard: List.filled(computers, 0), verdict: 0 }
  network = Network(10, 0, List.filled(computers, memory))
  var saboteur = Saboteur(:lie, Noise(random.new(1), 10, computers), computers)
  var lies = List<Message?>()
  for _ in 0..pulses {
    saboteur.forge(network)
    lies.extend(saboteur.delivered[1..])
  }

  for proposer in 0..computers {
    echoes = Set.of(lies.map(lie => agreement.echo_of(lie, proposer)))
    expect echoes.has(none) and every frame in 0..10 { echoes.has(u16(frame)) }
  }
}

test "a mirror tells each peer its own frame" {
  for sent in proposals(:mirror) { expect sent == [0, 1, 2] }
}

test "a mirror sends back the echoes too, and under any fault the faulty computer hears itself" {
  fault = each(Fault.all)
  memories = List.filled_by(4, index => Memory { frame: 6, heard: [u16(index)], verdict: none })
  network = Network(10, 1, memories)
  var saboteur = Saboteur(fault, Noise(random.new(1), 10, 4), 4)
  for _ in 0..10 {
    saboteur.forge(network)
    for index, message in saboteur.delivered {
      if index == 1 or fault is :mirror { expect message == memories[index].message() }
    }
  }
}

test "a repeating link delivers the new message or its last one" {
  peer = each(0..3)
  sent = proposals(:repeat).map(frames => frames[peer])
  for pulse in 1..sent.size {
    expect sent[pulse] == u16(100 + pulse) or sent[pulse] == sent[pulse - 1]
  }

  expect 2 < Set.of(sent).size < 20
}

test "a vanishing message reaches some peers unchanged, and not others" {
  sent = proposals(:vanish)
  for pulse, frames in sent {
    expect frames.all(frame => frame is none or frame == u16(100 + pulse))
  }

  expect sent.any(frames => frames[0] is none and frames[1] is not none)
}

test "a mixed fault does all of those" {
  sent = deliveries(:mixed).map(messages => messages[0])
  expect sent.has(none) and sent.has(Message { proposal: 0, echoes: [] })
  expect sent.any(message => message is some(lie) and not lie.echoes.is_empty())
  expect any pulse in 1..sent.size {
    sent[pulse] is some(stale) and stale.proposal >= 100 and sent[pulse - 1] == stale
  }
}

test "a script changes none of the fault's random choices" (fault: Fault, seed: u32) {
  memories = List.filled_by(4, index => Memory { frame: u16(index), heard: [], verdict: none })
  network = Network(10, 3, memories)
  sends = "2-4:1=lost 4-9:1.echo2=7 3-6:2=7 5:2=lost".words().map(text => script.parse(text, 4, 3))
  var plain = Saboteur(fault, Noise(random.new(seed), 10, 4), 4)
  var scripted = copy plain
  for pulse in 1..=20 {
    plain.forge(network)
    scripted.forge(network)
    scripted.follow(sends, pulse, network)
    expect scripted.noise.word() == plain.noise.word()
    expect scripted.delivered[2..] == plain.delivered[2..]
  }
}

// What `fly` claims of each pulse. These look back at the latest calls that the flight has made.
part of flight

// A row is given the very messages that were delivered on its pulse.
spec fn were_delivered(shown: [Message?]) -> Bool {
  last Network.pulse(_, delivered) returned _ and delivered == shown
}

// Those are what the plan's sends for that row's pulse make of the fault's messages.
spec fn are_as_scripted(plan: Plan, pulse: Int, earlier: Network, shown: [Message?]) -> Bool {
  last Saboteur.forge(unedited, _) returned _
    and script.is_followed(plan.sends, pulse, earlier, unedited.delivered, shown)
}

// An explanation is given a healthy computer's memory from each side of the pulse that has just
// run, and the messages that reached it then.
spec fn is_real_decision(
  plan: Plan,
  index: Int,
  had: Memory,
  inbox: [Message?],
  has: Memory,
) -> Bool {
  last Saboteur.forge(_, earlier) returned _
    and last Network.pulse(later, delivered) returned _
    and 0 <= index < plan.computers
    and plan.faulty != index
    and had == earlier.memories[index]
    and inbox == arrivals(earlier.memories, plan.faulty, delivered[index])
    and has == later.memories[index]
}

// A liar gives each of its peers an echo for every computer, however many there are, unless the
// script loses that message.
spec fn are_lies_whole(plan: Plan, delivered: [Message?]) -> Bool {
  last Saboteur.follow(_, _, pulse, _) returned _
    and if plan.fault is :lie and plan.faulty is some(liar) {
      every receiver in 0..plan.computers {
        receiver == liar
          or script.is_lost(plan.sends, pulse, receiver)
          or (delivered[receiver] is some(lie) and lie.echoes.size == plan.computers)
      }
    }
}

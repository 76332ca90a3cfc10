// What a script should deliver. The code edits a message from the first send on, and this looks
// back from the last, for one part at a time.
part of script

// Each healthy computer gets what the script makes of its forged message, and the faulty one hears
// itself as before.
pub spec fn is_followed(
  sends: [Send],
  pulse: Int,
  network: Network,
  forged: [Message?],
  arrived: [Message?],
) -> Bool {
  computers = network.memories.size
  forged.size == computers and arrived.size == computers and every receiver in 0..computers {
    if network.faulty is some(faulty) and faulty != receiver {
      honest = network.memories[faulty].message()
      is_scripted(sends, pulse, receiver, computers, honest, forged[receiver], arrived[receiver])
    } else {
      arrived[receiver] == forged[receiver]
    }
  }
}

// `arrived` is what the script makes of `forged`, for this healthy receiver on this pulse.
spec fn is_scripted(
  sends: [Send],
  pulse: Int,
  receiver: Int,
  computers: Int,
  honest: Message,
  forged: Message?,
  arrived: Message?,
) -> Bool {
  if is_lost(sends, pulse, receiver) { return arrived is none }
  if every send in sends { not is_for(send, pulse, receiver) } { return arrived == forged }

  start = forged else honest
  arrived is some(message)
    and message.proposal == proposal(sends, pulse, receiver, honest, start)
    and message.echoes.size == computers
    and every proposer in 0..computers {
      message.echoes[proposer] == echo(sends, pulse, receiver, proposer, honest, start)
    }
}

spec fn is_for(send: Send, pulse: Int, receiver: Int) -> Bool {
  send.selection.first_pulse <= pulse <= send.selection.last_pulse
    and if send.selection.who is :one(chosen) { chosen == receiver }
}

// Whether the last send for this receiver and pulse is `lost`.
pub spec fn is_lost(sends: [Send], pulse: Int, receiver: Int) -> Bool {
  last = sends.last() else return false
  if is_for(last, pulse, receiver) { return last.change is :lost }
  is_lost(sends[..sends.size - 1], pulse, receiver)
}

// A part is what it was last set to. It's honest if it was lost since, and otherwise it's left
// alone.
spec fn proposal(
  sends: [Send],
  pulse: Int,
  receiver: Int,
  honest: Message,
  start: Message,
) -> Word {
  last = sends.last() else return start.proposal
  if is_for(last, pulse, receiver) {
    if last.change is :everything(word) | :frame(word) { return word }
    if last.change is :lost { return honest.proposal }
  }

  proposal(sends[..sends.size - 1], pulse, receiver, honest, start)
}

spec fn echo(
  sends: [Send],
  pulse: Int,
  receiver: Int,
  proposer: Int,
  honest: Message,
  start: Message,
) -> Word? {
  last = sends.last() else return agreement.echo_of(start, proposer)
  if is_for(last, pulse, receiver) {
    if last.change is :everything(word) { return word }
    if last.change is :echoes(value) { return value }
    if last.change is :echo_about(chosen, value) and chosen == proposer { return value }
    if last.change is :lost { return agreement.echo_of(honest, proposer) }
  }

  echo(sends[..sends.size - 1], pulse, receiver, proposer, honest, start)
}

// What the user has the faulty computer send, as they write it: PULSES:WHO[.PART]=VALUE.
import ./agreement { Message, Word }
import ./computer { Memory }
import ./network { Network }
import ./notation
import ./selection { Selection }

part proofs/script

type Change = lost | everything(Word) | frame(Word) | echoes(Word?) | echo_about(Size, Word?)

pub type Send { pub readonly selection: Selection, change: Change }

pub table Problem | message: LogLine {
  no_value        | "it has to end with a value, as in 5:all=7 or 3-9:2.echo1=none"
  bad_part        | "the parts of a message are frame, echo and echoN"
  bad_value       | "a value is 0 to 65535, none or lost"
  missing_frame   | "only an echo can be none"
  lost_part       | "only a whole message can be lost"
}

Problem is Shown {
  fn text(self) -> LogLine { @message }
}

pub fn parse(text: Str, computers: Int, faulty: Size) -> Send {
  (place, some(value)) = text.cut('=') else fail Problem.no_value
  (target, part) = place.cut('.')
  Send {
    selection: selection.parse(target, computers, faulty),
    change: parse_change(part, value, computers),
  }
}

fn parse_change(part: Str?, value: Str, computers: Int) -> Change {
  name = part else return if value == "lost" { :lost } else { :everything(parse_word(value)) }
  match name {
    "frame" => :frame(parse_word(value))
    "echo" => :echoes(parse_echo(value))
    else => {
      proposer = name.strip_prefix("echo") else fail Problem.bad_part
      :echo_about(notation.parse_computer(proposer, computers), parse_echo(value))
    }
  }
}

fn parse_echo(text: Str) -> Word? {
  if text == "none" { none } else { parse_word(text) }
}

fn parse_word(text: Str) -> Word {
  if text == "none" { fail Problem.missing_frame }
  if text == "lost" { fail Problem.lost_part }
  notation.to_word(text) else fail Problem.bad_value
}

// Edits what each healthy computer is about to get from the faulty one.
pub fn apply(sends: [Send], pulse: Int, network: Network, edit forged: List<Message?>) {
  require forged.size == network.size()

  claim is_followed(sends, pulse, network, old forged, forged)

  faulty = network.faulty else return
  for receiver in 0..network.size() {
    if receiver == faulty { continue }
    edit_message(
      sends,
      pulse,
      receiver,
      network.size(),
      network.memories[faulty],
      edit forged[receiver],
    )
  }
}

fn edit_message(
  sends: [Send],
  pulse: Int,
  receiver: Int,
  computers: Size,
  sender: Memory,
  edit message: Message?,
) {
  claim is_scripted(sends, pulse, receiver, computers, sender.message(), old message, message)

  for at, send in sends {
    invariant is_scripted(
      sends[..at],
      pulse,
      receiver,
      computers,
      sender.message(),
      old message,
      message,
    )

    if send.selection.covers(pulse, receiver) {
      message = changed(message else sender.message(), send.change, computers)
    }
  }
}

fn changed(message: Message, change: Change, computers: Size) -> Message? {
  if change is :lost { return none }
  Message {
    proposal: if change is :everything(word) | :frame(word) { word } else { message.proposal },
    echoes: List.filled_by(computers, proposer => match change {
      :everything(word) => word
      :echoes(echo) => echo
      :echo_about(chosen, echo) if chosen == proposer => echo
      else => message.echoes.get(proposer) else none
    }),
  }
}

// The lines that show why a computer took the step that it did on a pulse.
import ./agreement { Message, Word }
import ./computer { FrameCount, Memory }
import ./timeline { name }

const indent = "        "
const cell_width = 6

// `before` and `after` are the computer's memory on either side of the pulse.
pub fn describe(
  index: Int,
  before: Memory,
  inbox: [Message?],
  after: Memory,
  frames: FrameCount,
) -> Text {
  // These are the very messages that it decided from.
  proved require after == before.after_pulse(inbox, frames)

  var text = "{indent}{name(index)} had frame {before.frame} and verdict {word(before.verdict)}.\n"
  text += line("from", "frame", List.filled_by(inbox.size, proposer => name(proposer)))
  for sender, message in inbox { text += sender_line(sender, message, inbox.size) }
  text += line("most", "", agreement.recovered_proposals(inbox).map(word))
  text + "{indent}{step(before, after, frames)}\n"
}

fn word(value: Word?) -> Text {
  if value is some(number) { "{number}" } else { "none" }
}

fn line(label: Str, frame: Str, echoes: [Text]) -> Text {
  var text = "{indent}{label.pad_start(cell_width)}{frame.pad_start(cell_width)}"
  for echo in echoes { text += echo.pad_start(cell_width) }
  text + "\n"
}

fn sender_line(sender: Int, message: Message?, computers: Size) -> Text {
  arrived = message else return line(name(sender), "lost", [])
  echoes = List.filled_by(computers, proposer => word(agreement.echo_of(message, proposer)))
  line(name(sender), "{arrived.proposal}", echoes)
}

fn step(before: Memory, after: Memory, frames: FrameCount) -> Text {
  proved require after.frame
    == computer.next_frame(before.frame, before.verdict, after.verdict, frames)

  // It names the frame that the computer really went to, and only calls that a reset if it was one.
  claim result.ends_with(" to {after.frame}.")
  claim if after.verdict is some(agreed) {
    if agreed == 0 or (agreed < frames and before.verdict == agreed - 1) {
      result.starts_with("Verdict {agreed} is accepted, so it goes ")
    } else {
      result == "Verdict {agreed} is refused, so it resets to 0."
    }
  } else {
    result == "There is no verdict, so it resets to 0."
  }

  verdict = after.verdict else return "There is no verdict, so it resets to 0."
  if computer.must_reset(before.verdict, verdict, frames) {
    "Verdict {verdict} is refused, so it resets to 0."
  } else if before.frame == 0 {
    "Verdict {verdict} is accepted, so it goes from 0 to 1."
  } else {
    "Verdict {verdict} is accepted, so it goes to {after.frame}."
  }
}

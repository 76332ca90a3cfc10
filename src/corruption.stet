// A corruption of memory, as the user writes it: PULSE:WHO[.PART][=VALUE]. Unlike a selection,
// it has no range, may be at pulse 0, and may name the faulty computer.
import ./agreement { Word }
import ./computer { Memory }
import ./network { Network }
import ./noise { Noise }
import ./notation { Who }

type Part = everything | frame | verdict | heard | heard_from(Size)
type Value = random | word(Word) | missing

pub type Corruption {
  pub readonly pulse: Size,
  pub readonly target: Text,  // All that came after the colon, for the timeline.
  who: Who,
  part: Part,
  value: Value,
} where value is not :missing or part is not :everything | :frame

pub table Problem | message: LogLine {
  bad_pulse       | "it has to begin with a pulse and a colon, as in 5:all or 5:2.frame=7"
  bad_part        | "the parts of memory are frame, verdict, heard and heardN"
  bad_value       | "a value is 0 to 65535, or none"
  missing_frame   | "a frame can't be none"
}

Problem is Shown {
  fn text(self) -> LogLine { @message }
}

pub fn parse(text: Str, computers: Int) -> Corruption {
  (pulse_text, some(target)) = text.cut(':') else fail Problem.bad_pulse
  pulse = notation.to_pulse(pulse_text) else fail Problem.bad_pulse

  (place, value_text) = target.cut('=')
  (who_text, part_text) = place.cut('.')
  who = notation.parse_who(who_text, computers)
  part: Part = if part_text is some(name) { parse_part(name, computers) } else { :everything }
  value: Value = if value_text is some(digits) { parse_value(digits) } else { :random }
  if value is :missing and part is :everything | :frame { fail Problem.missing_frame }

  Corruption { pulse, target, who, part, value }
}

fn parse_part(text: Str, computers: Int) -> Part {
  match text {
    "frame" => :frame
    "verdict" => :verdict
    "heard" => :heard
    else => {
      sender = text.strip_prefix("heard") else fail Problem.bad_part
      :heard_from(notation.parse_computer(sender, computers))
    }
  }
}

fn parse_value(text: Str) -> Value {
  if text == "none" { return :missing }
  :word(notation.to_word(text) else fail Problem.bad_value)
}

pub fn Corruption.strike(self, edit network: Network, edit noise: Noise) {
  for index in 0..network.size() {
    if not @who.includes(index) { continue }
    network.corrupt(index, @overwrite(network.memories[index], edit noise))
  }
}

fn Corruption.overwrite(self, memory: Memory, edit noise: Noise) -> Memory {
  source = match @value {
    :random => noise.memory()
    :word(word) => Memory {
      frame: word,
      heard: List.filled(memory.heard.size, word),
      verdict: word,
    }
    :missing => Memory { ..memory, heard: List.filled(memory.heard.size, none), verdict: none }
  }

  match @part {
    :everything => source
    :frame => Memory { ..memory, frame: source.frame }
    :verdict => Memory { ..memory, verdict: source.verdict }
    :heard => Memory { ..memory, heard: source.heard }
    :heard_from(sender) => {
      var changed = copy memory
      changed.heard[sender] = source.heard[sender]
      changed
    }
  }
}

// Some healthy computers on some pulses, as the user writes them: PULSES:WHO. Unlike a corruption,
// it may have a range, begins at pulse 1 or later, and never names the faulty computer.
import ./notation { Who }

pub type Selection {
  pub readonly first_pulse: Size,
  pub readonly last_pulse: Size,
  pub readonly who: Who,  // Here `all` means all of the healthy ones.
}

pub table Problem | message: LogLine {
  bad_pulses      | "it has to begin with a pulse or a range and a colon, as in 5:all or 3-9:2"
  pulse_zero      | "the first pulse with messages is 1"
  falling_range   | "a range can't end before it begins"
  faulty_computer | "it has to name a healthy computer, and not the faulty one"
}

Problem is Shown {
  fn text(self) -> LogLine { @message }
}

pub fn parse(text: Str, computers: Int, faulty: Size?) -> Selection {
  (pulses, some(who_text)) = text.cut(':') else fail Problem.bad_pulses
  (first, last) = pulses.cut('-')
  first_pulse = parse_pulse(first)
  last_pulse = parse_pulse(last else first)
  if last_pulse < first_pulse { fail Problem.falling_range }

  who = notation.parse_who(who_text, computers)
  if who is :one(chosen) and chosen == faulty { fail Problem.faulty_computer }
  Selection { first_pulse, last_pulse, who }
}

fn parse_pulse(text: Str) -> Size {
  pulse = notation.to_pulse(text) else fail Problem.bad_pulses
  if pulse == 0 { fail Problem.pulse_zero }
  pulse
}

// Whether it names this pulse, and the healthy computer with this index.
pub fn Selection.covers(self, pulse: Int, index: Int) -> Bool {
  @first_pulse <= pulse <= @last_pulse and @who.includes(index)
}

// Some healthy computers on some pulses, as the user writes them: PULSES:WHO.
import ./network { index_of }

pub type Selection {
  pub readonly first_pulse: Size,
  pub readonly last_pulse: Size,
  pub readonly computer: Size?,  // It's none for all of the healthy ones.
}

pub table Problem | message: LogLine {
  bad_pulses      | "it has to begin with a pulse or a range and a colon, as in 5:all or 3-9:2"
  pulse_zero      | "the first pulse with messages is 1"
  falling_range   | "a range can't end before it begins"
  bad_computer    | "it names a computer that doesn't exist"
  faulty_computer | "it has to name a healthy computer, and not the faulty one"
}

Problem is Shown {
  fn text(self) -> LogLine { @message }
}

pub fn parse(text: Str, computers: Int, faulty: Size?) -> Selection {
  (pulses, some(who)) = text.cut(':') else fail Problem.bad_pulses
  (first, last) = pulses.cut('-')
  first_pulse = parse_pulse(first)
  last_pulse = parse_pulse(last else first)
  if last_pulse < first_pulse { fail Problem.falling_range }
  if who == "all" { return Selection { first_pulse, last_pulse, computer: none } }

  computer = parse_computer(who, computers)
  if computer == faulty { fail Problem.faulty_computer }
  Selection { first_pulse, last_pulse, computer }
}

fn parse_pulse(text: Str) -> Size {
  number = text.parse_digits(10) else fail Problem.bad_pulses
  if number == 0 { fail Problem.pulse_zero }
  Size.of(number) else fail Problem.bad_pulses
}

pub fn parse_computer(text: Str, computers: Int) -> Size {
  number = text.parse_digits(10) else fail Problem.bad_computer
  index_of(number, computers) else fail Problem.bad_computer
}

// Whether it names this pulse, and the healthy computer with this index.
pub fn Selection.covers(self, pulse: Int, index: Int) -> Bool {
  @first_pulse <= pulse <= @last_pulse and (@computer is none or @computer == index)
}

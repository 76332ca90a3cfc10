// The pieces that --corrupt, --send and --explain all write in the same way. What each of them
// allows differs, and is up to its own module:
//
//                      a range of pulses   pulse 0   the faulty computer
//   corruption.stet    no                  yes       may be named, and is one of `all`
//   selection.stet     yes                 no        is refused, and isn't one of `all`
//
// A send and an explanation both begin with a selection.
import ./agreement { Word }
import ./network { index_of }

// One computer, by its index, or all of them.
pub type Who = all | one(Size)

pub fn Who.includes(self, index: Int) -> Bool {
  match self {
    :all => true
    :one(chosen) => chosen == index
  }
}

pub table Problem | message: LogLine {
  bad_computer    | "it names a computer that doesn't exist"
}

Problem is Shown {
  fn text(self) -> LogLine { @message }
}

pub fn parse_who(text: Str, computers: Int) -> Who {
  if text == "all" { :all } else { :one(parse_computer(text, computers)) }
}

pub fn parse_computer(text: Str, computers: Int) -> Size {
  number = text.parse_digits(10) else fail Problem.bad_computer
  index_of(number, computers) else fail Problem.bad_computer
}

// These two are none for a mistake, since each option has its own words for that.
pub fn to_pulse(text: Str) -> Size? { Size.of(try text.parse_digits(10)) }

pub fn to_word(text: Str) -> Word? { u16.of(try text.parse_digits(10)) }

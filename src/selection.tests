// The pulses and the healthy computers' numbers that it covers, if the fourth of four is faulty.
fn covered(text: Str) -> List<(Int, Int)> {
  selection = parse(text, 4, 3)
  var pairs = List<(Int, Int)>()
  for pulse in 0..20 {
    for index in 0..3 {
      if selection.covers(pulse, index) { pairs.push((pulse, index + 1)) }
    }
  }

  pairs
}

test "a selection covers one computer or all, on a pulse or a range with both its ends" {
  expect covered(each("3:2", "3-3:2")) == [(3, 2)]
  expect covered("9-11:1") == [(9, 1), (10, 1), (11, 1)]
  expect covered("1-2:all") == [(1, 1), (1, 2), (1, 3), (2, 1), (2, 2), (2, 3)]
}

test "a range may be far too long to list" {
  expect covered("18-1000000000000000:3") == [(18, 3), (19, 3)]
}

test "any computer may be named if none is faulty" { expect parse("1:4", 4, none).covers(1, 3) }

test "pulses in any other form are refused" {
  pulses = each("", "all", "-1", "+1", "1-", "1--2", "1-2-3", "1,2", " 1", "1-9000000000000000000")
  expect parse("{pulses}:1", 4, 3) fails :bad_pulses
  expect parse("1", 4, 3) fails :bad_pulses
}

test "pulse 0 and a falling range are refused" {
  expect parse(each("0:1", "0-3:1", "0-0:1"), 4, 3) fails :pulse_zero
  expect parse("4-3:1", 4, 3) fails :falling_range
}

test "only a healthy computer may be named" {
  expect parse(
    "1:{each("", "0", "5", "x", "1-2", "1:1", "1.frame", "1=0")}",
    4,
    3,
  ) fails :bad_computer
  expect parse("1:4", 4, 3) fails :faulty_computer
}

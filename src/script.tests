const lie = Message { proposal: 9, echoes: [1, 2, none, 4] }

// What each computer gets from the faulty fourth on pulse 3, if the fault would deliver `message`.
fn arrivals(texts: Str, message: Message?) -> List<Message?> {
  healthy = Memory { frame: 0, heard: [0, 0, 0, 0], verdict: 0 }
  faulty = Memory { frame: 6, heard: [5, 5, 5, 5], verdict: 4 }
  network = Network(10, 3, [healthy, healthy, healthy, faulty])
  var forged = List.filled(4, message)
  apply(texts.words().map(text => parse(text, 4, 3)), 3, network, edit forged)
  forged
}

fn arrival(texts: Str, message: Message?) -> Message? { arrivals(texts, message)[1] }

test "a send sets its part of a message, and leaves the rest" {
  expect arrival("3:2.frame=65535", lie) == Message { ..lie, proposal: 65_535 }
  expect arrival("3:2.echo3=0", lie) == Message { ..lie, echoes: [1, 2, 0, 4] }
  expect arrival("3:2.echo4=none", lie) == Message { ..lie, echoes: [1, 2, none, none] }
  expect arrival("3:2.echo=7", lie) == Message { ..lie, echoes: [7, 7, 7, 7] }
  expect arrival("3:2.echo=none", lie) == Message { ..lie, echoes: [none, none, none, none] }
}

test "with no part, a send sets or loses the whole message" {
  expect arrival("1-9:all=7", lie) == Message { proposal: 7, echoes: [7, 7, 7, 7] }
  expect arrival("3:2=lost", lie) is none
}

test "a send for another pulse or computer changes nothing" {
  others = "1-2:2=7 4-9:all=lost 3:1=7 3:3.frame=7"
  expect arrival(others, lie) == lie
  expect arrival(others, none) is none
}

test "a send to all leaves out the faulty computer" {
  expect arrivals("3:all=lost", lie) == [none, none, none, lie]
}

test "sends edit in the order written" {
  expect arrival("3:2=7 1-3:all.echo1=8", lie) == Message { proposal: 7, echoes: [8, 7, 7, 7] }
  expect arrival("1-3:all.echo1=8 3:2=7", lie) == Message { proposal: 7, echoes: [7, 7, 7, 7] }
  expect arrival("3:2=7 3:2=lost", lie) is none
}

test "editing a lost message starts from the honest one" {
  edited = Message { proposal: 6, echoes: [8, 5, 5, 5] }
  expect arrival("3:2.echo1=8", none) == edited
  expect arrival("3:2=7 3:2=lost 3:2.echo1=8", lie) == edited
}

test "mistakes are refused" {
  expect parse(each("", "1:1", "1:1.frame"), 4, 3) fails :no_value
  expect parse(each("1:1.=0", "1:1.verdict=0", "1:1.heard1=0"), 4, 3) fails :bad_part
  expect parse(each("1:1.echo0=0", "1:1.echo5=0", "1:5=0"), 4, 3) fails :bad_computer
  expect parse(each("1:1=", "1:1=-1", "1:1=65536", "1:1.echo=x", "1:1=1=1"), 4, 3) fails :bad_value
  expect parse(each("1:1=none", "1:1.frame=none"), 4, 3) fails :missing_frame
  expect parse(each("1:1.frame=lost", "1:1.echo=lost", "1:1.echo1=lost"), 4, 3) fails :lost_part
  expect parse("1:4=0", 4, 3) fails :faulty_computer
}

test "any text is refused or can be applied" (text: Text, forged: Message?) {
  _ = arrival("{each("", "3:", "3:2.", "3:2.echo", "3:2=")}{text}", forged) catch _ { return }
}

test "an echo can be set in a message that lacks it" {
  expect arrival("3:2.echo4=1", Message { proposal: 0, echoes: [] })
    == Message { proposal: 0, echoes: [none, none, none, 1] }
}

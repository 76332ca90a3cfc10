import ./agreement
import ./computer { Memory }

const silence: List<agreement.Message?> = [none, none, none, none]

fn counting() -> Network {
  Network(10, none, List.filled(4, Memory { frame: 6, heard: [5, 5, 5, 5], verdict: 4 }))
}

fn next_row(before: Network) -> Text {
  var after = copy before
  after.pulse(silence)
  pulse_row(1, before, after)
}

test "a wrap isn't shown as a reset" {
  last = Network(7, none, counting().memories)
  expect next_row(last) == "    1 |     0     0     0     0 |       5 | in step\n"
}

test "a row names the computers that reset" {
  var network = counting()
  for index in [1, 2] {
    network.corrupt(index, Memory { ..network.memories[index], verdict: 9 })
  }

  expect next_row(network) == "    1 |     7     0     0     7 |       5 | #2 #3 reset\n"
  expect start_row(network) == "    0 |     6     6     6     6 |   split | scrambled\n"
}

test "the ending says how long an unfinished recovery may take" {
  var network = counting()
  expect ending(network) == "\nThe healthy computers are in step.\n"
  network.corrupt(0, Memory { ..network.memories[0], frame: 3 })
  network.pulse(silence)
  expect ending(network) == "\nThe healthy computers will be in step within 8 more pulses.\n"
}

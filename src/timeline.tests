import ./computer { Memory }
import ./network { counting, silence }

const layout = Layout(4, 1)

fn next_row(before: Network) -> Text {
  var after = copy before
  after.pulse(silence)
  layout.pulse_row(1, before, silence, after)
}

test "a wrap isn't shown as a reset" {
  last = Network(7, none, counting(faulty: none).memories)
  expect next_row(last) == "    1 |     0     0     0     0 |       5 | in step\n"
}

test "a row names the computers that reset" {
  var network = counting(faulty: none)
  for index in [1, 2] {
    network.corrupt(index, Memory { ..network.memories[index], verdict: 9 })
  }

  expect next_row(network) == "    1 |     7     0     0     7 |       5 | #2 #3 reset\n"
  expect layout.start_row(network) == "    0 |     6     6     6     6 |   split | scrambled\n"
}

test "any one healthy computer can split the verdict" {
  var network = counting(faulty: none)
  network.corrupt(each(0..4), Memory { ..network.memories[0], verdict: none })
  expect verdict(network) == "split"
}

test "a row shows what the faulty computer sent to each peer, in place of its frame" {
  before = counting(faulty: 1)
  lie = Message { proposal: 65_535, echoes: [] }
  forged: List<Message?> = [lie, lie, none, Message { ..lie, proposal: 3 }]
  var after = copy before
  after.pulse(forged)
  heading = layout.heading(before, :lie, is_scripted: false)
  expect heading + layout.pulse_row(1, before, forged, after) == """
    4 computers count from 0 to 9. #2 lies.

    pulse |    #1    #3    #4 |  to#1  to#3  to#4 | verdict | status
        1 |     7     7     7 | 65535  lost     3 |       5 | in step

    """
}

test "the ending says how long an unfinished recovery may take" {
  var network = counting(faulty: none)
  expect ending(network) == "\nThe healthy computers are in step.\n"
  network.corrupt(0, Memory { ..network.memories[0], frame: 3 })
  network.pulse(silence)
  expect ending(network) == "\nThe healthy computers will be in step within 6 more pulses.\n"
}

import random

const sound = Memory { frame: 6, heard: [5, 5, 5, 5], verdict: 4 }

fn after(text: Str) -> List<Memory> {
  var network = Network(10, 3, List.filled(4, sound)), noise = Noise(random.new(1), 10, 4)
  parse(text, 4).strike(edit network, edit noise)
  network.memories
}

test "each part of one computer's memory can be set" {
  expect after("0:1.frame=65535") == [Memory { ..sound, frame: 65_535 }, sound, sound, sound]
  expect after("0:2.verdict=none") == [sound, Memory { ..sound, verdict: none }, sound, sound]
  expect after("0:3.heard=1") == [sound, sound, Memory { ..sound, heard: [1, 1, 1, 1] }, sound]
  expect after("0:4.heard2=none")[3] == Memory { ..sound, heard: [5, none, 5, 5] }
}

test "all of every computer's memory can be set" {
  expect after("0:all=0") == List.filled(4, Memory { frame: 0, heard: [0, 0, 0, 0], verdict: 0 })
}

test "with no value, each victim gets its own noise in just that part" {
  memories = after("0:all.heard")
  expect memories.all(memory => memory.frame == 6 and memory.verdict == 4)
  expect Set.of(memories.map(memory => memory.heard)).size == 4
  expect after("0:2").map(memory => memory == sound) == [true, false, true, true]
}

test "noise reaches a frame or a verdict, and leaves the rest alone" {
  frames = after("0:all.frame")
  expect frames.all(memory => memory == Memory { ..sound, frame: memory.frame })
  expect Set.of(frames.map(memory => memory.frame)).size > 1

  verdicts = after("0:all.verdict")
  expect verdicts.all(memory => memory == Memory { ..sound, verdict: memory.verdict })
  expect verdicts.any(memory => memory.verdict != verdicts[0].verdict)
}

test "mistakes are refused" {
  expect parse(each("", "all", ":all", "-1:all", "99999999999999999999:all"), 4) fails :bad_pulse
  expect parse("9000000000000000000:all", 4) fails :bad_pulse
  expect parse(each("1:", "1:0", "1:5", "1:x", "1:1.heard0", "1:1.heard5"), 4) fails :bad_computer
  expect parse(each("1:1.", "1:1.clock"), 4) fails :bad_part
  expect parse(each("1:1=", "1:1=-1", "1:1=65536"), 4) fails :bad_value
  expect parse(each("1:1=none", "1:1.frame=none"), 4) fails :missing_frame
}

test "any text is refused or can be applied" (start: Bool, text: Text) {
  _ = after(if start { "1:{text}" } else { text }) catch _ { return }
}

import random

// Few values, so that scrambled words and lies often match each other and the real frames.
fn small_word(edit rng: random.Rng, frames: FrameCount) -> Word { Word(rng.below(frames + 1)) }

fn small_vote(edit rng: random.Rng, frames: FrameCount) -> Word? {
  if rng.below(8) == 0 { none } else { small_word(edit rng, frames) }
}

fn small_memory(edit rng: random.Rng, frames: FrameCount, computers: Size) -> Memory {
  frame = small_word(edit rng, frames)
  heard = List.filled_by(computers, _ => small_vote(edit rng, frames))
  Memory { frame, heard, verdict: small_vote(edit rng, frames) }
}

fn Network.pulse_with_lies(edit self, edit rng: random.Rng) {
  forged: List<Message?> = List.filled_by(@size(), _ => {
    if rng.below(8) == 0 { none } else { small_memory(edit rng, @frames, @size()).message() }
  })

  @pulse(forged)
}

fn Network.healthy_frames(self) -> List<Int> {
  var frames = List<Int>()
  for index, memory in @memories {
    if @is_healthy(index) { frames.push(memory.frame) }
  }

  frames
}

// Four computers that have been counting, and are at frame 6 of 10.
pub fn counting(faulty: Size?) -> Network {
  Network(10, faulty, List.filled(4, Memory { frame: 6, heard: [5, 5, 5, 5], verdict: 4 }))
}

pub const silence: List<Message?> = [none, none, none, none]

test "computers in step count and wrap together without the faulty one" {
  var network = counting(faulty: 3)
  for frame in [7, 8, 9, 0, 1, 2] {
    network.pulse(silence)
    expect network.is_in_step() and network.healthy_frames() == [frame, frame, frame]
  }
}

test "each computer hears what was forged for it, in the faulty one's place" {
  var network = counting(faulty: 3)
  lie = Message { proposal: 8, echoes: [] }
  network.pulse([lie, none, Message { ..lie, proposal: 3 }, Message { ..lie, proposal: 1 }])
  expect network.memories.map(memory => memory.heard)
    == [[6, 6, 6, 8], [6, 6, 6, none], [6, 6, 6, 3], [6, 6, 6, 1]]
}

test "equal frames aren't in step if a reset is on its way" {
  var network = Network(10, 3, List.filled(4, Memory { frame: 6, heard: [2, 2, 2, 2], verdict: 1 }))
  for frame in [4, 0, 0] {
    expect not network.is_in_step()
    network.pulse(silence)
    expect network.healthy_frames() == [frame, frame, frame]
  }

  network.pulse(silence)
  expect network.is_in_step()
}

test "only a healthy computer's memory matters" (memory: Memory) {
  var network = counting(faulty: 3)
  network.corrupt(3, memory)
  expect network.is_in_step()

  network.corrupt(1, Memory { ..memory, frame: 7 })
  expect not network.is_in_step()
}

// The healthy frames after each pulse of a recovery. `lies` has the messages that are forged for
// the first pulses, and after those the faulty computer is silent.
fn frames_until_in_step(take network: Network, lies: [List<Message?>]) -> List<List<Int>> {
  var frames = List<List<Int>>()
  while not network.is_in_step() {
    network.pulse(lies.get(frames.size) else List.filled(network.size(), none))
    frames.push(network.healthy_frames())
  }

  frames
}

fn proposing(frame: Word, computers: Size) -> List<Message?> {
  List.filled(computers, Message { proposal: frame, echoes: [] })
}

// The liar's echo gives one computer a verdict, and its proposal then tips another towards 0.
test "the slowest recovery of four computers takes seven pulses" {
  memory = Memory { frame: 6, heard: [5, 5, 5, none], verdict: none }
  network = Network(10, 3, [memory, memory, Memory { ..memory, heard: [none, 5, 5, none] }, memory])
  echo = Message { proposal: 6, echoes: [5] }
  expect frames_until_in_step(network, [[none, none, echo, none], silence, proposing(0, 4)])
    == [[0, 0, 0], [0, 0, 1], [1, 1, 2], [2, 2, 2], [0, 0, 0], [0, 0, 0], [1, 1, 1]]
}

// Four healthy computers can split evenly, which lets the liar side with each half in turn.
test "the slowest recovery of five computers takes eight pulses" {
  memory = Memory { frame: 7, heard: [6, 6, 6, none, none], verdict: 5 }
  forgetful = Memory { ..memory, heard: [none, 6, 6, none, none] }
  network = Network(10, 4, [memory, memory, memory, forgetful, memory])
  echo = Message { proposal: 7, echoes: [6] }
  lies: List<List<Message?>> = [
    [none, none, echo, echo, none],
    proposing(8, 5),
    proposing(0, 5),
    proposing(0, 5),
  ]
  expect frames_until_in_step(network, lies) == [
    [0, 0, 8, 8],
    [0, 0, 9, 9],
    [1, 1, 0, 0],
    [2, 2, 1, 1],
    [2, 2, 2, 2],
    [0, 0, 0, 0],
    [0, 0, 0, 0],
    [1, 1, 1, 1],
  ]
}

// The spec's words, with nothing but the frames that an observer sees.
fn expect_counting(before: Network, after: Network) {
  frame = before.healthy_frames()[0]
  expect before.healthy_frames().all(other => other == frame)
  expect after.healthy_frames().all(other => other == (frame + 1) % before.frames)
}

test "scrambled computers recover and then keep counting, even if one of four or more lies" {
  var rng = random.new(1)
  (computers, flights) = each((3, 500), (4, 200), (5, 200), (7, 200))
  frames: FrameCount = each(3, 4, 5, 10)
  for _ in 0..flights {
    faulty = if computers == 3 { none } else { Size.of(rng.between(-1, computers - 1)) }
    memories = List.filled_by(computers, _ => small_memory(edit rng, frames, computers))
    var network = Network(frames, faulty, memories)
    for pulse in 0..24 {
      before = copy network
      network.pulse_with_lies(edit rng)
      if pulse >= 7 + computers % 2 or before.is_in_step() {
        expect before.is_in_step() and network.is_in_step()
        expect_counting(before, network)
      }
    }
  }
}

test "any bits in memory and in messages are survived" (
  frames: FrameCount,
  memories: [Memory; 4],
  forged: [[Message?; 4]; 8],
) {
  var network = Network(frames, 0, copy memories[..])
  for messages in forged[..7] { network.pulse(messages) }
  before = copy network
  network.pulse(forged[7])
  expect_counting(before, network)
}

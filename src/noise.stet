// Random contents for scrambled memory and for lies.
import random
import ./agreement { Word }
import ./computer { FrameCount, Memory }

pub type Noise { rng: random.Rng, frames: FrameCount, pub readonly computers: Int }

pub fn Noise.new(rng: random.Rng, frames: FrameCount, computers: Int) -> Noise {
  Noise { rng, frames, computers }
}

pub fn Noise.below(edit self, limit: Int) -> Int { @rng.below(limit) }

pub fn Noise.one_in(edit self, odds: Int) -> Bool { @below(odds) == 0 }

// Most words are real frames, since those are the ones that can mislead.
pub fn Noise.word(edit self) -> Word {
  limit = if @one_in(4) { 65_536 } else { @frames }
  Word(@below(limit))
}

pub fn Noise.word_or_none(edit self) -> Word? {
  if @one_in(8) { none } else { @word() }
}

pub fn Noise.memory(edit self) -> Memory {
  frame = @word()
  var heard = List<Word?>()
  for _ in 0..@computers { heard.push(@word_or_none()) }
  Memory { frame, heard, verdict: @word_or_none() }
}

test "noise has real frames, other words and gaps" {
  var noise = Noise(random.new(1), 10, 200)
  heard = noise.memory().heard
  expect heard.size == 200 and heard.has(0) and heard.has(9) and heard.has(none)
  expect heard.any(word => word is some(n) and n >= 10)
}

// The simulated network: computers that share a pulse, with a link from each to each.
//
// A healthy computer's message reaches everyone on the same pulse. What the faulty computer's links
// deliver is up to the caller.
import ./agreement { Message, Word }
import ./computer { FrameCount, Memory }

pub type Network {
  pub readonly frames: FrameCount,
  pub readonly faulty: Size?,
  pub readonly memories: List<Memory>,
}
  claim @memories.size >= 4
  claim if @faulty is some(faulty) { faulty < @memories.size }

pub fn Network.new(frames: FrameCount, faulty: Size?, take memories: List<Memory>) -> Network {
  require memories.size >= 4
  require (faulty else 0) < memories.size

  Network { frames, faulty, memories }
}

pub fn Network.size(self) -> Size { @memories.size }

pub fn Network.is_healthy(self, index: Int) -> Bool { @faulty != index }

// What a computer receives, if the faulty computer's link to it delivers `forged`.
fn inbox(memories: [Memory], faulty: Size?, forged: Message?) -> List<Message?> {
  List.filled_by(memories.size, sender => {
    if faulty == sender { forged } else { memories[sender].message() }
  })
}

// Runs one pulse. Each computer gets its item of `forged` in place of the faulty computer's
// message.
pub fn Network.pulse(edit self, forged: [Message?]) {
  require forged.size == @memories.size

  @memories = List.filled_by(@memories.size, receiver => {
    @memories[receiver].after_pulse(inbox(@memories, @faulty, forged[receiver]), @frames)
  })
}

// Overwrites a computer's memory, as radiation would.
pub fn Network.corrupt(edit self, index: Size, take memory: Memory) {
  require index < @memories.size

  @memories[index] = memory
}

// Whether recovery has finished. Equal frames aren't enough, since the agreement that's under way
// could still reset them. This is an observer's view, which no computer has.
pub fn Network.is_in_step(self) -> Bool {
  first = if @is_healthy(0) { 0 } else { 1 }
  some(some(last_frame)) = @memories[first].heard.get(first) else return false
  last_frame < @frames and every index, memory in @memories {
    not @is_healthy(index) or @has_counted_from(memory, last_frame)
  }
}

// Whether this computer heard every healthy one propose `last_frame`, is now one frame on, and will
// accept `last_frame` as its next verdict.
fn Network.has_counted_from(self, memory: Memory, last_frame: Word) -> Bool {
  memory.frame == computer.frame_after(last_frame, @frames)
    and computer.follows(memory.verdict, last_frame, @frames)
    and every sender in 0..@memories.size {
      not @is_healthy(sender) or (memory.heard.get(sender) is some(heard) and heard == last_frame)
    }
}

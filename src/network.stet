// The simulated network: computers that share a pulse, with a link from each to each.
//
// A healthy computer's message reaches everyone on the same pulse. What the faulty computer's links
// deliver is up to the caller.
import ./agreement { Message, Word, has_enough, min_computers }
import ./computer { FrameCount, Memory }

part proofs/pulse, proofs/recovery

// The most pulses that a recovery can take. With an odd number of computers, the healthy ones can
// split evenly, and the faulty one gains a pulse by siding with each half in turn. Three have no
// faulty one and don't need so long, but they're given the same deadline as any odd number.
pub fn recovery_pulses(computers: Int) -> Int {
  if computers % 2 == 0 { 7 } else { 8 }
}

pub type Network {
  pub readonly frames: FrameCount,
  pub readonly faulty: Size?,
  pub readonly memories: List<Memory>,
  // Pulses since the start, or since a healthy computer was last corrupted. No computer sees this.
  pub readonly quiet_pulses: Int,
}
  claim has_enough(@memories.size, @faulty)
  claim if @faulty is some(faulty) { faulty < @memories.size }
  claim @quiet_pulses >= 0 and has_progressed(@memories, @faulty, @frames, @quiet_pulses)

// Whatever their memory held, and whatever was forged since, the healthy computers recover in time.
pub proof fn recovers(network: Network) {
  claim if network.quiet_pulses >= recovery_pulses(network.size()) { network.is_in_step() }

  // README.md's deadline is written out, so that raising the code's can't weaken the promise.
  claim recovery_pulses(network.size()) <= 7 + network.memories.size % 2
}

pub fn Network.new(frames: FrameCount, faulty: Size?, take memories: List<Memory>) -> Network {
  require has_enough(memories.size, faulty)
  require (faulty else 0) < memories.size

  claim result.frames == frames and result.faulty == faulty and result.memories == old memories
  claim result.quiet_pulses == 0

  Network { frames, faulty, memories, quiet_pulses: 0 }
}

// Users number the computers from 1. This is none if there's no such computer.
pub fn index_of(number: Int, computers: Int) -> Size? {
  if 1 <= number <= computers { Size.of(number - 1) } else { none }
}

pub fn Network.size(self) -> Size { @memories.size }

pub fn Network.is_healthy(self, index: Int) -> Bool { @faulty != index }

// What a computer receives, if the faulty computer's link to it delivers `forged`.
fn inbox(memories: [Memory], faulty: Size?, forged: Message?) -> List<Message?> {
  List.filled_by(memories.size, sender => {
    if faulty == sender { forged } else { memories[sender].message() }
  })
}

// The same for claims, so that a slip in `inbox` or in a computer's message can't hide in both.
pub spec fn arrivals(memories: [Memory], faulty: Size?, forged: Message?) -> [Message?] {
  sent: [Message?] =
    memories.map(memory => some(Message { proposal: memory.frame, echoes: memory.heard }))
  if faulty is some(liar) and liar < sent.size { sent.with_item_at(liar, forged) } else { sent }
}

// The inbox that a computer decides from on the next pulse, if this is what's forged for it.
pub fn Network.inbox_with(self, forged: Message?) -> List<Message?> {
  claim result == arrivals(@memories, @faulty, forged)

  inbox(@memories, @faulty, forged)
}

fn after_pulse(
  memories: [Memory],
  faulty: Size?,
  forged: [Message?],
  frames: FrameCount,
) -> List<Memory> {
  require has_enough(memories.size, faulty), forged.size == memories.size
  claim is_pulse(memories, result, faulty, frames)

  after = List.filled_by(memories.size, receiver => {
    memories[receiver].after_pulse(inbox(memories, faulty, forged[receiver]), frames)
  })

  proof exchange_is_pulse(memories, after, faulty, forged, frames)
  after
}

// Runs one pulse. Each computer gets its item of `forged` in place of the faulty one's message.
pub fn Network.pulse(edit self, forged: [Message?]) {
  require forged.size == @memories.size
  require @quiet_pulses < Int.max_value()

  // The claims below would say nothing of a pulse that crashed or hung.
  claim never panics
  claim terminates

  // Each computer's new memory is what its own rules make of its own memory and of what arrived:
  // every healthy computer's message, and the one that was forged for it. Nothing else counts.
  claim every index, memory in old @memories {
    @memories[index] == memory.after_pulse(arrivals(old @memories, @faulty, forged[index]), @frames)
  }

  // Whatever is forged, computers that are in step stay so, and each advances by exactly one.
  claim if (old self).is_in_step() {
    @is_in_step() and every index in 0..@memories.size {
      not @is_healthy(index)
        or @memories[index].frame == ((old @memories)[index].frame + 1) % @frames
    }
  }

  // Nor is `is_in_step` slow to notice: it holds as soon as they've advanced together once. A wrap
  // is left out, since a computer may have reached that 0 by a reset.
  claim every frame: Word {
    if 0 < frame < @frames
        and have_frame(old @memories, @faulty, frame - 1)
        and have_frame(@memories, @faulty, frame) {
      @is_in_step()
    }
  }

  claim @quiet_pulses == old @quiet_pulses + 1
  claim @frames == old @frames and @faulty == old @faulty and @memories.size == old @memories.size

  after = after_pulse(@memories, @faulty, forged, @frames)
  proof pulse_makes_progress(@memories, after, @faulty, @frames, @quiet_pulses)
  @memories = after
  @quiet_pulses += 1
}

// Overwrites a computer's memory, as radiation would.
pub fn Network.corrupt(edit self, index: Size, take memory: Memory) {
  require index < @memories.size

  // Any memory at all may be stored, and only a healthy computer's starts a new recovery.
  claim never panics
  claim @memories == (old @memories).with_item_at(index, old memory)
  claim @quiet_pulses == if @is_healthy(index) { 0 } else { old @quiet_pulses }
  claim @is_healthy(index) or @is_in_step() == (old self).is_in_step()
  claim @frames == old @frames and @faulty == old @faulty

  @memories[index] = memory
  if @faulty != index { @quiet_pulses = 0 }
}

// Whether recovery has finished. Equal frames aren't enough, since the agreement that's under way
// could still reset them. This is an observer's view, which no computer has.
pub fn Network.is_in_step(self) -> Bool {
  claim never panics
  claim terminates
  claim result == are_in_step(@memories, @faulty, @frames)

  // When they're in step, no two healthy computers show different frames.
  claim if result {
    every a in 0..@memories.size {
      every b in 0..@memories.size {
        if @is_healthy(a) and @is_healthy(b) { @memories[a].frame == @memories[b].frame }
      }
    }
  }

  first = if @is_healthy(0) { 0 } else { 1 }
  some(some(last_frame)) = @memories[first].heard.get(first) else return false
  last_frame < @frames and every index, memory in @memories {
    not @is_healthy(index) or @has_counted_from(memory, last_frame)
  }
}

// Whether this computer heard every healthy one propose `last_frame`, is now one frame on, and will
// accept `last_frame` as its next verdict.
fn Network.has_counted_from(self, memory: Memory, last_frame: Word) -> Bool {
  memory.frame == computer.frame_after(last_frame, @frames)
    and computer.follows(memory.verdict, last_frame, @frames)
    and every sender in 0..@memories.size {
      not @is_healthy(sender) or (memory.heard.get(sender) is some(heard) and heard == last_frame)
    }
}

// Why recovery takes at most seven or eight pulses. Each pulse flushes out more of the corruption:
//
//   after 1   the healthy computers have the same record of each other's proposals
//   after 2   so they reach the same verdict, as they do on every later pulse
//   after 3   so they reset together or not at all, and only one that was at frame 0 can differ
//   after 4   they have the same frame, and the next verdict can only reset it or carry it on
//   after 5   they act as one computer, whose verdict is its own frame of two pulses ago
//   after 7   that computer has reset if it had to, and is counting
//
// They can still differ after 4 if some wrapped to 0 on pulse 3, and the next verdict was 0. That
// takes the faulty computer's vote and two different halves of the healthy ones, so only an odd
// number of computers allows it. None is then at frame 0, and the rest comes a pulse later.
part of network

spec fn has_progressed(memories: [Memory], faulty: Size?, frames: FrameCount, pulses: Int) -> Bool {
  require memories.size >= min_computers

  first = memories[witness(faulty)]
  left = 7 + memories.size % 2 - pulses  // The most that this recovery can still take.
  (pulses < 1 or have_heard_alike(memories, faulty))
    and (pulses != 1 or are_two_past_verdict(memories, faulty, frames))
    and (pulses < 2 or have_verdict(memories, faulty, first.verdict))
    and (pulses != 2 or are_wrap_proposers_past_zero(memories, faulty, frames))
    and (pulses < 3
      or have_frame(memories, faulty, first.frame)
      or (left == 5 and is_zero_only_by_wrapping(memories, faulty, frames))
      or (left == 4 and is_none_at_zero(memories, faulty))
      or (left == 4
        and is_zero_only_by_wrapping(memories, faulty, frames)
        and not could_win(memories, faulty, 0)))
    and (left > 3
      or (left == 3 and is_on_course(memories, faulty, frames))
      or (heard_from(first, witness(faulty)) is some(last_frame)
        and have_all_heard(memories, faulty, last_frame)
        and settles_within(first.frame, last_frame, first.verdict, frames, left)))
}

spec fn is_two_past_verdict(memory: Memory, frames: FrameCount) -> Bool {
  memory.verdict is some(verdict)
    and verdict < frames
    and memory.frame == computer.frame_after(computer.frame_after(verdict, frames), frames)
}

// Frames 0 and 1 are let off, since they may come from a reset.
spec fn are_two_past_verdict(memories: [Memory], faulty: Size?, frames: FrameCount) -> Bool {
  every index, memory in memories {
    faulty == index or memory.frame <= 1 or is_two_past_verdict(memory, frames)
  }
}

// If the next verdict could make them wrap, the computers that proposed it aren't at frame 0.
spec fn are_wrap_proposers_past_zero(
  memories: [Memory],
  faulty: Size?,
  frames: FrameCount,
) -> Bool {
  require memories.size >= min_computers

  first = memories[witness(faulty)]
  every index, memory in memories {
    faulty == index
      or memory.frame != 0
      or not (heard_from(first, index) is some(proposal) and proposal == frames - 2)
      or not (first.verdict is some(verdict) and verdict == frames - 3)
  }
}

// The next verdict either resets the healthy computers or carries their count on. It can't be a 0
// that they'd accept though it doesn't fit, unless they're at frame 1, where it does.
spec fn is_on_course(memories: [Memory], faulty: Size?, frames: FrameCount) -> Bool {
  require memories.size >= min_computers

  first = memories[witness(faulty)]
  first.frame == 0
    or (is_two_past_verdict(first, frames)
      and (first.frame == 1 or not could_win(memories, faulty, 0)))
}

spec fn is_none_at_zero(memories: [Memory], faulty: Size?) -> Bool {
  every index, memory in memories { faulty == index or memory.frame != 0 }
}

// A healthy computer that's at frame 0 got there from its verdict, and not by a reset.
spec fn is_zero_only_by_wrapping(memories: [Memory], faulty: Size?, frames: FrameCount) -> Bool {
  every index, memory in memories {
    faulty == index
      or memory.frame != 0
      or (memory.verdict is some(verdict) and verdict == frames - 2)
  }
}

// Whether computers that all have this frame, last frame and verdict are in step in so many pulses.
spec fn settles_within(
  frame: Word,
  last_frame: Word,
  verdict: Word?,
  frames: FrameCount,
  pulses: Int,
) -> Bool {
  if pulses <= 0 {
    return last_frame < frames
      and frame == computer.frame_after(last_frame, frames)
      and computer.follows(verdict, last_frame, frames)
  }

  next = computer.next_frame(frame, verdict, last_frame, frames)
  settles_within(next, frame, last_frame, frames, pulses - 1)
}

proof fn pulse_makes_progress(
  before: [Memory],
  after: [Memory],
  faulty: Size?,
  frames: FrameCount,
  pulses: Int,
) {
  require is_pulse(before, after, faulty, frames)
  require pulses >= 0, has_progressed(before, faulty, frames, pulses)

  claim has_progressed(after, faulty, frames, pulses + 1)

  if before.size % 2 == 0 {
    agreement.supports_overlap(
      proposed(before, faulty),
      proposed(after, faulty),
      faulty,
      Word(frames - 2),
      0,
    )
  }

  if is_none_at_zero(before, faulty) {
    agreement.support_needs_a_healthy_proposal(proposed(after, faulty), faulty, 0)
  }
}

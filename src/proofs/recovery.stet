// Why recovery takes at most eight pulses. Each pulse flushes out more of the corruption:
//
//   after 1   the healthy computers have the same record of each other's proposals
//   after 2   so they reach the same verdict, as they do on every later pulse
//   after 3   so they reset together or not at all, and only one that was at frame 0 can differ
//   after 4   if they still differ, none is at frame 0
//   after 5   so they have the same frame, and if they differed before, the next verdict isn't 0
//   after 6   they act as one computer, whose verdict is its own frame of two pulses ago
//   after 8   that computer has reset if it had to, and is counting
part of network

spec fn has_progressed(memories: [Memory], faulty: Size?, frames: FrameCount, pulses: Int) -> Bool {
  require memories.size >= 4

  first = memories[witness(faulty)]
  (pulses < 1 or have_heard_alike(memories, faulty))
    and (pulses < 2 or have_verdict(memories, faulty, first.verdict))
    and (pulses < 3
      or have_frame(memories, faulty, first.frame)
      or (pulses == 3 and is_zero_only_by_wrapping(memories, faulty, frames))
      or (pulses == 4 and is_none_at_zero(memories, faulty)))
    and (pulses < 5
      or (pulses == 5 and is_on_course(memories, faulty, frames))
      or (heard_from(first, witness(faulty)) is some(last_frame)
        and have_all_heard(memories, faulty, last_frame)
        and settles_within(
          first.frame,
          last_frame,
          first.verdict,
          frames,
          recovery_pulses - pulses,
        )))
}

// The next verdict either resets the healthy computers or carries their count on. It can't be a 0
// that they'd accept though it doesn't fit.
spec fn is_on_course(memories: [Memory], faulty: Size?, frames: FrameCount) -> Bool {
  require memories.size >= 4

  first = memories[witness(faulty)]
  first.frame == 0
    or (first.verdict is some(verdict)
      and verdict < frames
      and first.frame == computer.frame_after(computer.frame_after(verdict, frames), frames)
      and not could_win(memories, faulty, 0))
}

spec fn is_none_at_zero(memories: [Memory], faulty: Size?) -> Bool {
  every index, memory in memories { faulty == index or memory.frame != 0 }
}

// A healthy computer that's at frame 0 got there from its verdict, and not by a reset.
spec fn is_zero_only_by_wrapping(memories: [Memory], faulty: Size?, frames: FrameCount) -> Bool {
  every index, memory in memories {
    faulty == index
      or memory.frame != 0
      or (memory.verdict is some(verdict) and verdict == frames - 2)
  }
}

// Whether computers that all have this frame, last frame and verdict are in step in so many pulses.
spec fn settles_within(
  frame: Word,
  last_frame: Word,
  verdict: Word?,
  frames: FrameCount,
  pulses: Int,
) -> Bool {
  if pulses <= 0 {
    return last_frame < frames
      and frame == computer.frame_after(last_frame, frames)
      and computer.follows(verdict, last_frame, frames)
  }

  next = computer.next_frame(frame, verdict, last_frame, frames)
  settles_within(next, frame, last_frame, frames, pulses - 1)
}

proof fn pulse_makes_progress(
  before: [Memory],
  after: [Memory],
  faulty: Size?,
  frames: FrameCount,
  pulses: Int,
) {
  require is_pulse(before, after, faulty, frames)
  require pulses >= 0, has_progressed(before, faulty, frames, pulses)

  claim has_progressed(after, faulty, frames, pulses + 1)

  if is_none_at_zero(before, faulty) {
    agreement.support_needs_a_healthy_proposal(proposed(after, faulty), faulty, 0)
  }
}

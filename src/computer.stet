// The rules that each computer follows. On every pulse it sends one message to all, and then works
// out its new memory from its old memory and its inbox. It isn't told which computer is faulty, or
// whether its memory is sound.
import ./agreement { Message, Word }

// How many frames there are before the count wraps. With two, half of the healthy computers could
// always be at 0 while the rest are at 1, and a liar that proposed 0 would keep them from
// resetting.
pub type FrameCount = Int where 3 <= it <= 65_536

// All that a computer keeps between pulses. It has no `where` or claim, as radiation obeys neither.
pub data Memory {
  frame: Word,
  heard: List<Word?>,  // What each computer proposed on the last pulse.
  verdict: Word?,      // The result of the agreement that ended on the last pulse.
}

pub fn frame_after(frame: Word, frames: FrameCount) -> Word {
  claim result < frames
  claim if frame < frames { result == (frame + 1) % frames }

  if Int(frame) + 1 < frames { frame + 1 } else { 0 }
}

// Whether two verdicts in a row could come from one count. A verdict of 0 may follow anything, or
// else each reset would come back two pulses later and cause another.
pub fn follows(previous: Word?, verdict: Word, frames: FrameCount) -> Bool {
  claim result == (verdict == 0 or (verdict < frames and previous == verdict - 1))

  verdict == 0 or (previous is some(earlier) and verdict == frame_after(earlier, frames))
}

// Whether a computer has to reset: there's no verdict, or it disagrees with the one before.
pub fn must_reset(previous: Word?, verdict: Word?, frames: FrameCount) -> Bool {
  not (verdict is some(agreed) and follows(previous, agreed, frames))
}

pub fn next_frame(frame: Word, previous: Word?, verdict: Word?, frames: FrameCount) -> Word {
  // Whatever its memory held, a computer names a real frame after one pulse.
  claim result < frames

  // It resets when it must, and otherwise it counts on.
  claim if must_reset(previous, verdict, frames) {
    result == 0
  } else {
    verdict is some(agreed) and result == if frame == 0 { 1 } else { (agreed + 2) % frames }
  }

  agreed = verdict else return 0
  if not follows(previous, agreed, frames) { return 0 }

  // Frame 0 may be a reset, and then this verdict is about a count that has been given up.
  if frame == 0 { return 1 }

  // The verdict is about the frames of two pulses ago.
  frame_after(frame_after(agreed, frames), frames)
}

pub fn Memory.message(self) -> Message { Message { proposal: @frame, echoes: @heard } }

pub fn Memory.after_pulse(self, inbox: [Message?], frames: FrameCount) -> Memory {
  // No memory and no message can crash or hang a computer.
  claim never panics
  claim terminates

  verdict = agreement.verdict(inbox)
  Memory {
    frame: next_frame(@frame, @verdict, verdict, frames),
    heard: agreement.proposals(inbox),
    verdict,
  }
}

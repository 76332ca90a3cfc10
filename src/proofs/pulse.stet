// What one pulse does to the healthy computers, whatever the faulty one sends.
part of network

// The index of one healthy computer, for the others to be compared with. The functions that use
// it, here and in recovery.stet, ask for `min_computers` so that there is such a computer.
spec fn witness(faulty: Size?) -> Int {
  if faulty == 0 { 1 } else { 0 }
}

spec fn heard_from(memory: Memory, sender: Int) -> Word? {
  if 0 <= sender < memory.heard.size { memory.heard[sender] } else { none }
}

// The healthy computers have the same record of what each of them proposed.
spec fn have_heard_alike(memories: [Memory], faulty: Size?) -> Bool {
  require memories.size >= min_computers

  every index in 0..memories.size {
    every sender in 0..memories.size {
      faulty == index
        or faulty == sender
        or heard_from(memories[index], sender) == heard_from(memories[witness(faulty)], sender)
    }
  }
}

// That shared record, which the next verdict is about.
spec fn proposed(memories: [Memory], faulty: Size?) -> [Word?] {
  require memories.size >= min_computers

  range_list(0, memories.size).map(sender => heard_from(memories[witness(faulty)], sender))
}

// Whether the faulty computer could bring it about that the next verdict is this frame.
spec fn could_win(memories: [Memory], faulty: Size?, frame: Word) -> Bool {
  require memories.size >= min_computers

  agreement.has_support(proposed(memories, faulty), faulty, frame)
}

// Every healthy computer heard every healthy one propose this frame.
spec fn have_all_heard(memories: [Memory], faulty: Size?, frame: Word) -> Bool {
  every index in 0..memories.size {
    every sender in 0..memories.size {
      faulty == index or faulty == sender or heard_from(memories[index], sender) == frame
    }
  }
}

spec fn have_verdict(memories: [Memory], faulty: Size?, verdict: Word?) -> Bool {
  every index in 0..memories.size { faulty == index or memories[index].verdict == verdict }
}

spec fn have_frame(memories: [Memory], faulty: Size?, frame: Word) -> Bool {
  every index in 0..memories.size { faulty == index or memories[index].frame == frame }
}

spec fn are_in_step(memories: [Memory], faulty: Size?, frames: FrameCount) -> Bool {
  require memories.size >= min_computers

  heard_from(memories[witness(faulty)], witness(faulty)) is some(last_frame)
    and last_frame < frames
    and have_all_heard(memories, faulty, last_frame)
    and have_frame(memories, faulty, computer.frame_after(last_frame, frames))
    and every index in 0..memories.size {
      faulty == index or computer.follows(memories[index].verdict, last_frame, frames)
    }
}

// All that the other proofs need to know about a pulse. It doesn't mention the forged messages.
spec fn is_pulse(before: [Memory], after: [Memory], faulty: Size?, frames: FrameCount) -> Bool {
  before.size >= min_computers
    and after.size == before.size
    and (every index in 0..before.size {
      faulty == index
        or after[index].frame == computer.next_frame(
          before[index].frame,
          before[index].verdict,
          after[index].verdict,
          frames,
        )
    })
    and (every index in 0..before.size {
      every sender in 0..before.size {
        faulty == index
          or faulty == sender
          or heard_from(after[index], sender) == before[sender].frame
      }
    })
    and (if have_heard_alike(before, faulty) {
      have_verdict(after, faulty, after[witness(faulty)].verdict)
        and if after[witness(faulty)].verdict is some(frame) { could_win(before, faulty, frame) }
    })
    and (if heard_from(before[witness(faulty)], witness(faulty)) is some(frame)
        and have_all_heard(before, faulty, frame) {
          have_verdict(after, faulty, frame)
        })
}

proof fn exchange_is_pulse(
  before: [Memory],
  after: [Memory],
  faulty: Size?,
  forged: [Message?],
  frames: FrameCount,
) {
  require has_enough(before.size, faulty), after.size == before.size, forged.size == before.size
  require every index in 0..before.size {
    after[index] == before[index].after_pulse(inbox(before, faulty, forged[index]), frames)
  }

  claim is_pulse(before, after, faulty, frames)

  first = witness(faulty)
  if have_heard_alike(before, faulty) {
    prove every index in 0..before.size { after[index].verdict == after[first].verdict } by {
      agreement.verdicts_match(
        inbox(before, faulty, forged[index]),
        inbox(before, faulty, forged[first]),
        faulty,
        proposed(before, faulty),
      )
    }

    agreement.verdict_has_support(
      inbox(before, faulty, forged[first]),
      faulty,
      proposed(before, faulty),
    )
  }

  if heard_from(before[first], first) is some(frame) and have_all_heard(before, faulty, frame) {
    prove every index in 0..before.size { after[index].verdict == frame } by {
      agreement.unanimous_frame_wins(inbox(before, faulty, forged[index]), faulty, frame)
    }
  }
}

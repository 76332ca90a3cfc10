// Why one faulty computer can neither split a verdict nor overturn a unanimous one.
part of agreement

// Every healthy sender echoes `proposal` for this proposer.
pub spec fn is_echoed(inbox: [Message?], faulty: Size?, proposer: Size, proposal: Word?) -> Bool {
  every sender in 0..inbox.size {
    faulty == sender or echo_of(inbox[sender], proposer) == proposal
  }
}

// Two computers reach the same verdict, whatever the faulty one sent to each on either pulse.
pub proof fn verdicts_match(
  ours: [Message?],
  theirs: [Message?],
  faulty: Size?,
  proposed: [Word?],
) {
  require has_enough(ours.size, faulty), theirs.size == ours.size, proposed.size == ours.size
  require every sender in 0..ours.size { faulty == sender or ours[sender] == theirs[sender] }
  require every proposer in 0..ours.size {
    faulty == proposer or is_echoed(ours, faulty, proposer, proposed[proposer])
  }

  claim verdict(ours) == verdict(theirs)

  prove every proposer in 0..ours.size {
    majority(echoes_of(ours, proposer)) == majority(echoes_of(theirs, proposer))
  } by {
    if faulty == proposer {
      // Only healthy computers' echoes count here, and those are the same for everyone.
      prove echoes_of(ours, proposer) == echoes_of(theirs, proposer)
    } else {
      // At most one of the echoes is false, so both recover what was really proposed.
      healthy_proposal_is_recovered(ours, faulty, proposer, proposed[proposer])
      healthy_proposal_is_recovered(theirs, faulty, proposer, proposed[proposer])
    }
  }
}

// If the healthy computers all proposed one frame, that's the verdict.
pub proof fn unanimous_frame_wins(inbox: [Message?], faulty: Size?, frame: Word) {
  require has_enough(inbox.size, faulty)
  require every proposer in 0..inbox.size {
    faulty == proposer or is_echoed(inbox, faulty, proposer, frame)
  }

  claim verdict(inbox) == frame

  prove every proposer in 0..inbox.size {
    faulty == proposer or majority(echoes_of(inbox, proposer)) == frame
  } by {
    if faulty != proposer {
      healthy_proposal_is_recovered(inbox, faulty, proposer, frame)
    }
  }

  one_vote_is_outvoted(recovered_proposals(inbox), faulty else 0, frame)
}

// Whether so many proposed this frame that, with the faulty computer, they'd be a majority.
pub spec fn has_support(proposed: [Word?], faulty: Size?, frame: Word) -> Bool {
  2 * range_list(0, proposed.size).count(at => faulty == at or proposed[at] == frame)
    > proposed.size
}

// The faulty computer can't make up a verdict. It only adds one vote.
pub proof fn verdict_has_support(inbox: [Message?], faulty: Size?, proposed: [Word?]) {
  require has_enough(inbox.size, faulty), proposed.size == inbox.size
  require every proposer in 0..inbox.size {
    faulty == proposer or is_echoed(inbox, faulty, proposer, proposed[proposer])
  }

  claim if verdict(inbox) is some(frame) { has_support(proposed, faulty, frame) }

  prove every proposer in 0..inbox.size {
    faulty == proposer or majority(echoes_of(inbox, proposer)) == proposed[proposer]
  } by {
    if faulty != proposer {
      healthy_proposal_is_recovered(inbox, faulty, proposer, proposed[proposer])
    }
  }

  if verdict(inbox) is some(frame) {
    votes_are_support(recovered_proposals(inbox), proposed, faulty, frame)
  }
}

pub proof fn support_needs_a_healthy_proposal(proposed: [Word?], faulty: Size?, frame: Word) {
  require 2 <= proposed.size, every at, proposal in proposed { faulty == at or proposal != frame }

  claim not has_support(proposed, faulty, frame)
}

// Two majorities of an even number share two computers, and one of those is healthy.
pub proof fn supports_overlap(
  earlier: [Word?],
  later: [Word?],
  faulty: Size?,
  first: Word,
  second: Word,
) {
  require earlier.size % 2 == 0, later.size == earlier.size

  claim if has_support(earlier, faulty, first) and has_support(later, faulty, second) {
    any at in 0..earlier.size {
      faulty != at and earlier[at] == first and later[at] == second
    }
  }

  if every at in 0..earlier.size { faulty == at or earlier[at] != first or later[at] != second } {
    prove every n in 0..=earlier.size {
      range_list(0, n).count(at => faulty == at or earlier[at] == first)
          + range_list(0, n).count(at => faulty == at or later[at] == second)
        <= if (faulty else 0) < n { n + 1 } else { n }
    }
  }
}

proof fn votes_are_support(votes: [Word?], proposed: [Word?], faulty: Size?, frame: Word) {
  require votes.size == proposed.size,
    every at, vote in votes { faulty == at or vote == proposed[at] }
  require 2 * votes.count_of(frame) > votes.size

  claim has_support(proposed, faulty, frame)
}

proof fn healthy_proposal_is_recovered(
  inbox: [Message?],
  faulty: Size?,
  proposer: Size,
  proposal: Word?,
) {
  require has_enough(inbox.size, faulty),
    proposer < inbox.size,
    is_echoed(inbox, faulty, proposer, proposal)

  claim majority(echoes_of(inbox, proposer)) == proposal

  // With no faulty computer the echoes are all equal, so even the two that three computers have
  // will do.
  if faulty is some(liar) {
    odd = if liar < proposer { liar } else { liar - 1 }
    one_vote_is_outvoted(echoes_of(inbox, proposer), odd, proposal)
  }
}

proof fn one_vote_is_outvoted(votes: [Word?], odd: Int, common: Word?) {
  require 3 <= votes.size, every at, vote in votes { at == odd or vote == common }

  claim majority(votes) == common
}

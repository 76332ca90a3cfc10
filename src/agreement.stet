// One agreement on a frame number. If there are enough computers, one of them may be faulty.
//
// It takes two pulses. On the first, each computer proposes its frame to all. On the second, each
// echoes the proposals that it heard, which exposes a computer that told its peers different
// things. The two rounds of neighboring agreements share a message, so an agreement ends on every
// pulse and nobody has to remember which round it is.
part proofs/agreement

// A frame number as it's stored or sent. Corrupt memory and lies may hold any 16 bits.
pub type Word = u16

pub data Message {
  proposal: Word,
  echoes: List<Word?>,  // Each computer's proposal from the pulse before, as the sender heard it.
}

// Three are the fewest whose majority can outvote a computer with a corrupted frame.
pub const min_computers = 3

// Among three, a proposal needs both of the others' echoes, so a faulty one could veto every
// verdict. It takes a fourth to outvote it.
pub const min_computers_if_faulty = 4

pub fn has_enough(computers: Int, faulty: Size?) -> Bool {
  computers >= if faulty is none { min_computers } else { min_computers_if_faulty }
}

// The word that more than half of the votes name. A missing vote counts against every word.
fn majority(votes: [Word?]) -> Word? {
  claim every word: Word { (result == word) == (2 * votes.count_of(word) > votes.size) }

  // Boyer and Moore's method: cancel unequal votes in pairs, and only a majority is sure to be
  // left.
  var leader: Word? = none, lead = 0
  for at, vote in votes {
    invariant 0 <= lead <= at
    invariant every other: Word? {
      2 * votes[..at].count_of(other) <= if other == leader { at + lead } else { at - lead }
    }

    if lead == 0 { leader = vote }
    lead += if vote == leader { 1 } else { -1 }
  }

  if 2 * votes.count(vote => vote == leader) > votes.size { leader } else { none }
}

// What each computer proposes on this pulse. An inbox has a slot for each computer, even its owner.
pub fn proposals(inbox: [Message?]) -> List<Word?> { inbox.map(message => message?.proposal) }

pub fn echo_of(message: Message?, proposer: Int) -> Word? {
  received = try message
  try received.echoes.get(proposer)
}

// What the others say that `proposer` proposed. Its own echo is left out, so that a faulty computer
// gets no second chance to tell its peers different things.
fn echoes_of(inbox: [Message?], proposer: Size) -> List<Word?> {
  require proposer < inbox.size

  List.filled_by(inbox.size - 1, at => {
    echo_of(inbox[if at < proposer { at } else { at + 1 }], proposer)
  })
}

// What each computer proposed a pulse ago, going by most of the others.
pub fn recovered_proposals(inbox: [Message?]) -> List<Word?> {
  List.filled_by(inbox.size, proposer => majority(echoes_of(inbox, proposer)))
}

// Ends the agreement that began a pulse ago. It's none if no frame had a majority.
pub fn verdict(inbox: [Message?]) -> Word? { majority(recovered_proposals(inbox)) }

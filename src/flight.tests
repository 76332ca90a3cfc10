// Compares printed flights with a slow model of README.md's rules, which shares no code with them.
// The fault is `mirror` or none and each corruption has a value, so that nothing depends on noise.

data Model { frames: List<Int?>, heard: List<List<Int?>>, verdicts: List<Int?> }

// A message is its proposal and then its echoes, and a lost one is empty.
type Cells = List<Int?>

fn Model.message(self, author: Int) -> Cells { [@frames[author]] + @heard[author] }

// A send, as it's written and as the cells that it sets. It sets none if it loses the message.
data ModelSend {
  target: Text,
  change: Text,
  pulses: List<Int>,
  receivers: List<Int>,
  cells: List<Int>,
  value: Int?,
}

fn ModelSend.covers(self, pulse: Int, index: Int) -> Bool {
  @pulses.has(pulse) and @receivers.has(index)
}

data Links { faulty: Size?, is_mirror: Bool, sends: List<ModelSend> }

fn Model.inbox(self, links: Links, pulse: Int, receiver: Int) -> List<Cells> {
  List.filled_by(@frames.size, sender => {
    if links.faulty != sender or sender == receiver { return @message(sender) }
    var message = @message(if links.is_mirror { receiver } else { sender })
    for send in links.sends {
      if not send.covers(pulse, receiver) { continue }
      if message.is_empty() { message = @message(sender) }
      if send.cells.is_empty() { message.clear() }
      for cell in send.cells { message[cell] = send.value }
    }

    message
  })
}

fn span(first: Int, last: Int) -> List<Int> { List.filled_by(last + 1 - first, at => first + at) }

fn random_send(computers: Int, frames: Int, healthy: [Int], edit rng: random.Rng) -> ModelSend {
  first = rng.between(1, 30)
  last = first + rng.below(6)
  receiver = healthy.get(rng.below(healthy.size + 1))
  proposer = rng.between(1, computers)
  word = rng.below(frames + 2)
  echo: Int? = if rng.below(4) == 0 { none } else { word }
  changes: List<(Text, List<Int>, Int?)> = [
    ("=lost", [], none),
    ("={word}", span(0, computers), word),
    (".frame={word}", [0], word),
    (".echo={word_text(echo)}", span(1, computers), echo),
    (".echo{proposer}={word_text(echo)}", [proposer], echo),
  ]
  (change, cells, value) = changes[rng.below(changes.size)]
  who = if receiver is some(index) { "{index + 1}" } else { "all" }
  receivers = healthy.filter(index => receiver is none or receiver == index)
  target = "{first}-{last}:{who}"
  ModelSend { target, change, pulses: span(first, last), receivers, cells, value }
}

fn majority_of(votes: [Int?]) -> Int? {
  for vote in votes {
    if 2 * votes.count(other => other == vote) > votes.size { return vote }
  }

  none
}

// Returns the computers that reset, and each computer's explanation with its spacing left out.
fn Model.pulse(edit self, pulse: Int, frames: Int, links: Links) -> (List<Int>, List<Text>) {
  before = copy self
  everyone = span(0, @frames.size - 1)
  var resets = List<Int>(), explanations = List<Text>()
  for receiver in everyone {
    inbox = before.inbox(links, pulse, receiver)
    most = everyone.map(proposer => {
      others = everyone.filter(sender => sender != proposer)
      majority_of(others.map(sender => inbox[sender].get(1 + proposer) else none))
    })

    verdict = majority_of(most)
    @heard[receiver] = inbox.map(message => message.first() else none)
    @verdicts[receiver] = verdict
    step = if verdict is some(agreed)
        and agreed < frames
        and (agreed == 0 or before.verdicts[receiver] == agreed - 1) {
      was_zero = before.frames[receiver] == 0
      next = if was_zero { 1 } else { (agreed + 2) % frames }
      @frames[receiver] = next
      "Verdict {agreed} is accepted, so it goes {if was_zero { "from 0 " } else { "" }}to {next}."
    } else {
      @frames[receiver] = 0
      resets.push(receiver)
      why = if verdict is some(agreed) {
        "Verdict {agreed} is refused"
      } else {
        "There is no verdict"
      }

      "{why}, so it resets to 0."
    }

    explanations.push("{before.evidence(receiver, inbox, most)} {step}")
  }

  (resets, explanations)
}

fn Model.evidence(self, receiver: Int, inbox: [Cells], most: [Int?]) -> Text {
  (frame, verdict) = (word_text(@frames[receiver]), word_text(@verdicts[receiver]))
  var words: List<Text> = ["#{receiver + 1} had frame {frame} and verdict {verdict}. from frame"]
  words += span(1, inbox.size).map(number => "#{number}")
  for sender, message in inbox {
    words.push("#{sender + 1}")
    if message.is_empty() { words.push("lost") } else { words += message.map(word_text) }
  }

  "{words.join(" ")} most {most.map(word_text).join(" ")}"
}

// Applies a random corruption, and returns it as the user would write it after the colon.
fn Model.corrupt(edit self, frames: Int, edit rng: random.Rng) -> Text {
  computers = @frames.size
  victim = Size.of(rng.between(-2, computers - 1))
  sender = rng.below(computers)
  parts: List<Text> = ["", ".frame", ".verdict", ".heard", ".heard{sender + 1}"]
  part = parts[rng.below(parts.size)]
  is_missing = part is not "" | ".frame" and rng.below(5) == 0
  value: Int? = if is_missing { none } else { rng.below(frames + 2) }
  for index in 0..computers {
    if victim is not none and victim != index { continue }
    if part is "" | ".frame" { @frames[index] = value }
    if part is "" | ".verdict" { @verdicts[index] = value }
    if part is "" | ".heard" { @heard[index] = List.filled(computers, value) }
    if part == ".heard{sender + 1}" { @heard[index][sender] = value }
  }

  who = if victim is some(index) { "{index + 1}" } else { "all" }
  "{who}{part}={word_text(value)}"
}

fn word_text(word: Int?) -> Text {
  if word is some(number) { "{number}" } else { "none" }
}

// `status` is what the row says unless the computers are in step, which the model doesn't judge.
data ComparedRow { pulse: Text, frames: Text, verdict: Text, status: Text, explained: Text = "" }

fn Model.row(self, pulse: Int, healthy: [Int], status: Str) -> ComparedRow {
  verdicts = Set.of(healthy.map(index => word_text(@verdicts[index]))).keys()
  ComparedRow {
    pulse: "{pulse}",
    frames: healthy.map(index => word_text(@frames[index])).join(" "),
    verdict: if verdicts.size > 1 { "split" } else { verdicts[0] },
    status,
  }
}

fn reset_text(resets: [Int], healthy: [Int]) -> Text {
  names = healthy.filter(index => resets.has(index)).map(index => "#{index + 1}")
  if names.is_empty() { return "recovering" }
  if names.size == healthy.size { "all reset" } else { "{names.join(" ")} reset" }
}

// The rows that follow the opening scramble.
fn printed_rows(plan: Plan) -> List<ComparedRow> {
  var text = ""
  fly(plan, piece => text.add(piece.utf8_lossy()))
  var rows = List<ComparedRow>()
  for line in text.lines() {
    columns = line.split('|').map(column => column.words().list().join(" "))
    if columns is [pulse, frames, .., verdict, status] {
      rows.push(ComparedRow { pulse, frames, verdict, status })
    } else if line.starts_with("        ") {
      edit row = rows[rows.size - 1]
      row.explained += if row.explained.is_empty() { columns[0] } else { " {columns[0]}" }
    }
  }

  rows[2..]
}

type ThreeToNine = Int where 3 <= it <= 9
pub type FewFrames = Int where 3 <= it <= 6  // So few that a short flight often wraps.

test "a flight matches a plain model of the rules" (
  computers: ThreeToNine,
  frames: FewFrames,
  seed: u32,
) {
  (is_mirror, is_scripted) = each((true, false), (true, true), (false, true))
  var rng = random.new(seed)
  faulty = if computers == 3 { none } else { Size.of(rng.between(-1, computers - 1)) }
  healthy = List.filled_by(computers, index => Int(index)).filter(index => faulty != index)
  send_count = if is_scripted and faulty is not none { rng.between(1, 30) } else { 0 }
  scripted = List.filled_by(send_count, _ => random_send(computers, frames, healthy, edit rng))
  links = Links { faulty, is_mirror, sends: scripted }

  // Only the pulses and receivers of these are used.
  asked = List.filled_by(rng.below(8), _ => random_send(computers, frames, healthy, edit rng))
  zeros: List<Int?> = List.filled(computers, 0)
  var model = Model { frames: zeros, heard: List.filled(computers, zeros), verdicts: zeros }
  var strikes: List<Text> = ["0:all=0"]
  var expected: List<ComparedRow> = [model.row(0, healthy, "CORRUPTED all=0")]
  pulses = 40
  for pulse in 1..=pulses {
    (resets, blocks) = model.pulse(pulse, frames, links)
    named = healthy.filter(index => asked.any(send => send.covers(pulse, index)))
    explained = named.map(index => blocks[index]).join(" ")
    expected.push(ComparedRow {
      ..model.row(pulse, healthy, reset_text(resets, healthy)),
      explained,
    })

    if rng.below(3) > 0 { continue }

    count = rng.between(1, 8)
    targets = List.filled_by(count, _ => model.corrupt(frames, edit rng))
    strikes += targets.map(target => "{pulse}:{target}")
    expected.push(model.row(pulse, healthy, "CORRUPTED {targets.join(" ")}"))
  }

  corruptions = strikes.map(text => corruption.parse(text, computers))
  sends = scripted.map(
    send => script.parse("{send.target}{send.change}", computers, faulty else panic("no sender"))
  )
  explanations = asked.map(send => selection.parse(send.target, computers, faulty))
  fault: Fault? = if is_mirror { :mirror } else { none }
  printed = printed_rows(Plan {
    computers,
    frames,
    pulses,
    seed,
    faulty,
    fault,
    corruptions,
    sends,
    explanations,
  })

  expect printed.size == expected.size
  for at, row in printed {
    is_in_step = row.status == "in step" or row.status.starts_with("IN STEP")
    status = if is_in_step {
      expected[at].status[..]
    } else {
      row.status.trim_suffix(", but in step")
    }

    expect ComparedRow { ..row, status } == expected[at]
  }
}

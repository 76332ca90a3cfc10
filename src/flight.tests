// Compares printed flights with a slow model of README.md's rules, which shares no code with them.
// The fault is `mirror` and each corruption has a value, so that nothing depends on noise.

data Model { frames: List<Int?>, heard: List<List<Int?>>, verdicts: List<Int?> }

fn majority_of(votes: [Int?]) -> Int? {
  for vote in votes {
    if 2 * votes.count(other => other == vote) > votes.size { return vote }
  }

  none
}

// Returns the computers that reset.
fn Model.pulse(edit self, frames: Int, faulty: Size?) -> List<Int> {
  before = copy self
  everyone = List.filled_by(@frames.size, index => Int(index))
  var resets = List<Int>()
  for receiver in everyone {
    authors = everyone.map(sender => if faulty == sender { receiver } else { sender })
    verdict = majority_of(everyone.map(proposer => {
      others = everyone.filter(sender => sender != proposer)
      majority_of(others.map(sender => before.heard[authors[sender]][proposer]))
    }))

    @heard[receiver] = authors.map(author => before.frames[author])
    @verdicts[receiver] = verdict
    if verdict is some(agreed)
        and agreed < frames
        and (agreed == 0 or before.verdicts[receiver] == agreed - 1) {
      @frames[receiver] = if before.frames[receiver] == 0 { 1 } else { (agreed + 2) % frames }
    } else {
      @frames[receiver] = 0
      resets.push(receiver)
    }
  }

  resets
}

// Applies a random corruption, and returns it as the user would write it after the colon.
fn Model.corrupt(edit self, frames: Int, edit rng: random.Rng) -> Text {
  computers = @frames.size
  victim = Size.of(rng.between(-2, computers - 1))
  sender = rng.below(computers)
  parts: List<Text> = ["", ".frame", ".verdict", ".heard", ".heard{sender + 1}"]
  part = parts[rng.below(parts.size)]
  is_missing = part is not "" | ".frame" and rng.below(5) == 0
  value: Int? = if is_missing { none } else { rng.below(frames + 2) }
  for index in 0..computers {
    if victim is not none and victim != index { continue }
    if part is "" | ".frame" { @frames[index] = value }
    if part is "" | ".verdict" { @verdicts[index] = value }
    if part is "" | ".heard" { @heard[index] = List.filled(computers, value) }
    if part == ".heard{sender + 1}" { @heard[index][sender] = value }
  }

  who = if victim is some(index) { "{index + 1}" } else { "all" }
  "{who}{part}={word_text(value)}"
}

fn word_text(word: Int?) -> Text {
  if word is some(number) { "{number}" } else { "none" }
}

// `status` is what the row says unless the computers are in step, which the model doesn't judge.
data Row { pulse: Text, frames: Text, verdict: Text, status: Text }

fn Model.row(self, pulse: Int, healthy: [Int], status: Str) -> Row {
  verdicts = Set.of(healthy.map(index => word_text(@verdicts[index]))).keys()
  Row {
    pulse: "{pulse}",
    frames: healthy.map(index => word_text(@frames[index])).join(" "),
    verdict: if verdicts.size > 1 { "split" } else { verdicts[0] },
    status,
  }
}

fn reset_text(resets: [Int], healthy: [Int]) -> Text {
  names = healthy.filter(index => resets.has(index)).map(index => "#{index + 1}")
  if names.is_empty() { return "recovering" }
  if names.size == healthy.size { "all reset" } else { "{names.join(" ")} reset" }
}

// The rows that follow the opening scramble.
fn printed_rows(plan: Plan) -> List<Row> {
  var text = ""
  fly(plan, piece => text.add(piece.utf8_lossy()))
  text.lines().filter(line => line.contains("|"))[2..].map(line => {
    columns = line.split('|').map(column => column.words().list().join(" "))
    last = columns.size - 1
    Row { pulse: columns[0], frames: columns[1], verdict: columns[last - 1], status: columns[last] }
  })
}

type Few = Int where 4 <= it <= 9
type Short = Int where 3 <= it <= 6

test "a flight matches a plain model of the rules" (computers: Few, frames: Short, seed: u32) {
  var rng = random.new(seed)
  faulty = Size.of(rng.between(-1, computers - 1))
  healthy = List.filled_by(computers, index => Int(index)).filter(index => faulty != index)
  zeros: List<Int?> = List.filled(computers, 0)
  var model = Model { frames: zeros, heard: List.filled(computers, zeros), verdicts: zeros }
  var strikes: List<Text> = ["0:all=0"]
  var expected: List<Row> = [model.row(0, healthy, "CORRUPTED all=0")]
  pulses = 40
  for pulse in 1..=pulses {
    resets = model.pulse(frames, faulty)
    expected.push(model.row(pulse, healthy, reset_text(resets, healthy)))
    if rng.below(3) > 0 { continue }

    count = rng.between(1, 8)
    targets = List.filled_by(count, _ => model.corrupt(frames, edit rng))
    strikes += targets.map(target => "{pulse}:{target}")
    expected.push(model.row(pulse, healthy, "CORRUPTED {targets.join(" ")}"))
  }

  corruptions = strikes.map(text => corruption.parse(text, computers))
  printed =
    printed_rows(Plan { computers, frames, pulses, seed, faulty, fault: :mirror, corruptions })
  expect printed.size == expected.size
  for at, row in printed {
    is_in_step = row.status == "in step" or row.status.starts_with("IN STEP")
    status = if is_in_step {
      expected[at].status[..]
    } else {
      row.status.trim_suffix(", but in step")
    }

    expect Row { ..row, status } == expected[at]
  }
}

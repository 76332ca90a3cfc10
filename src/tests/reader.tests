// Reads a printed timeline back, and checks the promises against it. It shares no code with the
// program.

pub data Row { pulse: Int, frames: List<Int>, status: Text }

fn number(text: Str) -> Int { text.trim().to_int() else panic("not a number: {text}") }

fn table_lines(timeline: Str) -> List<Str> {
  timeline.lines().filter(line => line.contains("|"))[1..]
}

pub fn rows(timeline: Str) -> List<Row> {
  table_lines(timeline).map(line => {
    columns = line.split('|').list()
    frames = columns[1].words().map(word => number(word))
    Row { pulse: number(columns[0]), frames, status: columns[columns.size - 1].trim() }
  })
}

// What the faulty computer proposed to the first healthy one, on each pulse from the first.
pub fn sent_to_first(timeline: Str) -> List<Int?> {
  table_lines(timeline)[1..].map(line => line.split('|').list()[2].words().list()[0].to_int())
}

pub fn Row.is_corruption(self) -> Bool { @status.starts_with("CORRUPTED ") }

pub fn Row.says_in_step(self) -> Bool { @status.lower_ascii().contains("in step") }

// Whether a corruption's row names no computer but this one.
fn Row.strikes_only(self, victim: Int?) -> Bool {
  computer = victim else return false
  targets = @status.trim_prefix("CORRUPTED ").trim_suffix(", but in step")
  targets.words().all(target => target.cut('=').0.cut('.').0 == "{computer}")
}

// README.md's promise. It's written out, so that a change to the program's bound is noticed.
fn promised_pulses(computers: Int) -> Int { 7 + computers % 2 }

// Checks the spec's promises against the printed timeline alone.
pub fn expect_recovery(timeline: Str, frames: Int, faulty: Int?) {
  printed = rows(timeline)
  promised = promised_pulses(printed[0].frames.size + Int(faulty is not none))
  var upset = 0  // The last pulse on which a healthy computer was corrupted.
  for at in 1..printed.size {
    (before, row) = (printed[at - 1], printed[at])
    expect row.pulse == before.pulse + if row.is_corruption() { 0 } else { 1 }
    if row.says_in_step() {
      expect row.frames.all(frame => frame == row.frames[0] and frame < frames)
    }

    if not row.is_corruption() {
      expect row.says_in_step() or row.pulse < upset + promised
      expect_pulse(before, row, frames, row.pulse - upset)
    } else if row.strikes_only(faulty) {
      expect row.says_in_step() == before.says_in_step()
      expect row.frames == before.frames
    } else {
      upset = row.pulse
    }
  }

  last = printed[printed.size - 1]
  left = (upset + promised - last.pulse).with_noun("more pulse", "more pulses")
  ending = if last.says_in_step() { "are in step" } else { "will be in step within {left}" }
  expect timeline.ends_with("\n\nThe healthy computers {ending}.\n")
}

// `elapsed` counts the pulses since a healthy computer was last corrupted.
fn expect_pulse(before: Row, row: Row, frames: Int, elapsed: Int) {
  if before.says_in_step() or row.status == "in step" {
    expect before.says_in_step()
    expect row.status == "in step"
    expect row.frames == before.frames.map(frame => (frame + 1) % frames)
  } else if row.says_in_step() {
    expect row.status == "IN STEP after {elapsed.with_noun("pulse", "pulses")}"
  } else if row.status == "all reset" {
    expect row.frames.all(frame => frame == 0)
  }
}

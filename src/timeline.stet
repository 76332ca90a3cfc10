// The timeline's text, a line at a time. Computers are numbered from 1 here, and from 0 in the
// code.
import ./agreement { Message }
import ./computer
import ./faults { Fault }
import ./network { Network, recovery_pulses }

pub type Layout { pulse_width: Size, cell_width: Size }

// Each column has room for its heading and its largest number, and a cell for a space before it.
pub fn Layout.new(computers: Int, last_pulse: Int) -> Layout {
  Layout {
    pulse_width: max("pulse".size, "{last_pulse}".size),
    cell_width: max(" to#{computers}".size, " 65535".size),
  }
}

fn Layout.cells(self, texts: [Text]) -> Text {
  texts.map(text => text.pad_start(@cell_width)).join("")
}

fn healthy(network: Network) -> List<Int> {
  var indexes = List.filled_by(network.size(), index => Int(index))
  indexes.retain(index => network.is_healthy(index))
  indexes
}

pub fn name(index: Int) -> Text { "#{index + 1}" }

// `sent` is the column of what the faulty computer proposed to each of the others, if there is one.
// It's as wide as `frames`, since both have a cell for each healthy computer.
fn Layout.line(
  self,
  network: Network,
  pulse: Str,
  frames: Str,
  sent: Str,
  verdict: Str,
  status: Str,
) -> Text {
  sent_column = if network.faulty is none { "" } else { "{sent.pad_start(frames.size)} |" }
  "{pulse.pad_start(@pulse_width)} |{frames} |{sent_column} {verdict.pad_start(7)} | {status}\n"
}

table describe(fault: Fault) -> Str {
  :lie    => "lies"
  :mirror => "sends each peer's message back to it"
  :repeat => "repeats old messages"
  :vanish => "loses messages"
  :mixed  => "lies, repeats and loses messages"
}

pub fn Layout.heading(self, network: Network, fault: Fault?, is_scripted: Bool) -> Text {
  var text = "{network.size()} computers count from 0 to {network.frames - 1}."
  if network.faulty is some(faulty) {
    if fault is some(kind) { text += " {name(faulty)} {describe(kind)}." }
    if is_scripted { text += " {name(faulty)} follows a script." }
  }

  names = @cells(healthy(network).map(name))
  recipients = @cells(healthy(network).map(index => "to{name(index)}"))
  "{text}\n\n" + @line(network, "pulse", names, recipients, "verdict", "status")
}

spec fn says_in_step(status: Str) -> Bool {
  status == "in step" or status.starts_with("IN STEP after ") or status.ends_with(", but in step")
}

fn Layout.row(self, pulse: Int, network: Network, sent: Str, status: Str) -> Text {
  // Every kind of row says "in step" if the computers that it shows are.
  proved require if network.is_in_step() { says_in_step(status) }

  // None says so if they aren't. A corruption's row is let off, since it quotes the user's text.
  proved require if says_in_step(status) {
    network.is_in_step() or status.starts_with("CORRUPTED ")
  }

  frames = healthy(network).map(index => "{network.memories[index].frame}")
  @line(network, "{pulse}", @cells(frames), sent, verdict(network), status)
}

fn verdict(network: Network) -> Text {
  verdicts = healthy(network).map(index => network.memories[index].verdict)
  if verdicts.any(other => other != verdicts[0]) { return "split" }
  if verdicts[0] is some(frame) { "{frame}" } else { "none" }
}

fn damage_status(network: Network, damage: Str) -> Text {
  if network.is_in_step() { "{damage}, but in step" } else { damage }
}

pub fn Layout.start_row(self, network: Network) -> Text {
  @row(0, network, "", damage_status(network, "scrambled"))
}

pub fn Layout.corruption_row(self, pulse: Int, network: Network, targets: [Text]) -> Text {
  @row(pulse, network, "", damage_status(network, "CORRUPTED {targets.join(" ")}"))
}

pub fn Layout.pulse_row(
  self,
  pulse: Int,
  before: Network,
  forged: [Message?],
  after: Network,
) -> Text {
  sent = healthy(after).map(index => {
    if forged[index] is some(message) { "{message.proposal}" } else { "lost" }
  })

  @row(pulse, after, @cells(sent), status(before, after))
}

fn status(before: Network, after: Network) -> Text {
  // It says "in step" exactly when they are.
  claim if after.is_in_step() {
    result == "in step" or result.starts_with("IN STEP after ")
  } else {
    result == "recovering" or result.ends_with(" reset")
  }

  if after.is_in_step() {
    if before.is_in_step() { return "in step" }
    return "IN STEP after {after.quiet_pulses.with_noun("pulse", "pulses")}"
  }

  resetting = healthy(after).filter(index => {
    computer.must_reset(before.memories[index].verdict, after.memories[index].verdict, after.frames)
  })

  if resetting.is_empty() { return "recovering" }
  if resetting == healthy(after) { "all reset" } else { "{resetting.map(name).join(" ")} reset" }
}

pub fn ending(network: Network) -> Text {
  claim (result == "\nThe healthy computers are in step.\n") == network.is_in_step()

  // Otherwise it gives the time that's left until the proved deadline, which hasn't come yet.
  claim if not network.is_in_step() {
    Size.of(7 + network.memories.size % 2 - network.quiet_pulses) is some(pulses)
      and pulses > 0
      and result.ends_with(" within {pulses.with_noun("more pulse", "more pulses")}.\n")
  }

  if network.is_in_step() { return "\nThe healthy computers are in step.\n" }
  left = recovery_pulses(network.size()) - network.quiet_pulses
  "\nThe healthy computers will be in step within {left.with_noun("more pulse", "more pulses")}.\n"
}

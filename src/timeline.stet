// The timeline's text, a line at a time. Computers are numbered from 1 here, and from 0 in the
// code.
import ./agreement { Message }
import ./computer
import ./faults { Fault }
import ./network { Network, recovery_pulses }

// Room for the largest word or the longest heading, and a space before it.
fn cell_width(network: Network) -> Int { max(" 65535".size, " to#{network.size()}".size) }

fn cells(network: Network, texts: [Text]) -> Text {
  texts.map(text => text.pad_start(cell_width(network))).join("")
}

fn healthy(network: Network) -> List<Int> {
  List.filled_by(network.size(), index => index).filter(index => network.is_healthy(index))
}

fn name(index: Int) -> Text { "#{index + 1}" }

// `sent` is the column of what the faulty computer proposed to each of the others, if there is one.
fn line(network: Network, pulse: Str, frames: Str, sent: Str, verdict: Str, status: Str) -> Text {
  width = cell_width(network) * healthy(network).size
  sent_column = if network.faulty is none { "" } else { "{sent.pad_start(width)} |" }
  "{pulse.pad_start(5)} |{frames} |{sent_column} {verdict.pad_start(7)} | {status}\n"
}

table describe(fault: Fault) -> Str {
  :lie    => "lies"
  :mirror => "sends each peer's message back to it"
  :repeat => "repeats old messages"
  :vanish => "loses messages"
  :mixed  => "lies, repeats and loses messages"
}

pub fn heading(network: Network, fault: Fault) -> Text {
  var text = "{network.size()} computers count from 0 to {network.frames - 1}."
  if network.faulty is some(faulty) { text += " {name(faulty)} {describe(fault)}." }

  names = cells(network, healthy(network).map(name))
  recipients = cells(network, healthy(network).map(index => "to{name(index)}"))
  "{text}\n\n" + line(network, "pulse", names, recipients, "verdict", "status")
}

spec fn says_in_step(status: Str) -> Bool {
  status == "in step" or status.starts_with("IN STEP after ") or status.ends_with(", but in step")
}

fn row(pulse: Int, network: Network, sent: Str, status: Str) -> Text {
  // Every kind of row says "in step" if the computers that it shows are.
  proved require if network.is_in_step() { says_in_step(status) }

  // None says so if they aren't. A corruption's row is let off, since it quotes the user's text.
  proved require if says_in_step(status) {
    network.is_in_step() or status.starts_with("CORRUPTED ")
  }

  frames = healthy(network).map(index => "{network.memories[index].frame}")
  line(network, "{pulse}", cells(network, frames), sent, verdict(network), status)
}

fn verdict(network: Network) -> Text {
  verdicts = healthy(network).map(index => network.memories[index].verdict)
  if verdicts.any(other => other != verdicts[0]) { return "split" }
  if verdicts[0] is some(frame) { "{frame}" } else { "none" }
}

fn damage_status(network: Network, damage: Str) -> Text {
  if network.is_in_step() { "{damage}, but in step" } else { damage }
}

pub fn start_row(network: Network) -> Text {
  row(0, network, "", damage_status(network, "scrambled"))
}

pub fn corruption_row(pulse: Int, network: Network, targets: [Text]) -> Text {
  row(pulse, network, "", damage_status(network, "CORRUPTED {targets.join(" ")}"))
}

pub fn pulse_row(pulse: Int, before: Network, forged: [Message?], after: Network) -> Text {
  sent = healthy(after).map(index => {
    if forged[index] is some(message) { "{message.proposal}" } else { "lost" }
  })

  row(pulse, after, cells(after, sent), status(before, after))
}

fn status(before: Network, after: Network) -> Text {
  // It says "in step" exactly when they are.
  claim if after.is_in_step() {
    result == "in step" or result.starts_with("IN STEP after ")
  } else {
    result == "recovering" or result.ends_with(" reset")
  }

  if after.is_in_step() {
    if before.is_in_step() { return "in step" }
    return "IN STEP after {after.quiet_pulses.with_noun("pulse", "pulses")}"
  }

  resetting = healthy(after).filter(index => {
    computer.must_reset(before.memories[index].verdict, after.memories[index].verdict, after.frames)
  })

  if resetting.is_empty() { return "recovering" }
  if resetting == healthy(after) { "all reset" } else { "{resetting.map(name).join(" ")} reset" }
}

pub fn ending(network: Network) -> Text {
  claim (result == "\nThe healthy computers are in step.\n") == network.is_in_step()

  if network.is_in_step() { return "\nThe healthy computers are in step.\n" }
  left = recovery_pulses(network.size()) - network.quiet_pulses
  "\nThe healthy computers will be in step within {left.with_noun("more pulse", "more pulses")}.\n"
}

// The timeline's text, a line at a time. Computers are numbered from 1 here, and from 0 in the
// code.
import ./computer
import ./network { Network, recovery_pulses }

// Room for a space and the largest word.
const cell_width = 6

fn cells(texts: [Text]) -> Text { texts.map(text => text.pad_start(cell_width)).join("") }

fn healthy(network: Network) -> List<Int> {
  List.filled_by(network.size(), index => index).filter(index => network.is_healthy(index))
}

fn name(index: Int) -> Text { "#{index + 1}" }

fn line(pulse: Str, frames: Str, verdict: Str, status: Str) -> Text {
  "{pulse.pad_start(5)} |{frames} | {verdict.pad_start(7)} | {status}\n"
}

pub fn heading(network: Network) -> Text {
  "{network.size()} computers count from 0 to {network.frames - 1}.\n\n"
    + line("pulse", cells(healthy(network).map(name)), "verdict", "status")
}

fn row(pulse: Int, network: Network, status: Str) -> Text {
  frames = healthy(network).map(index => "{network.memories[index].frame}")
  line("{pulse}", cells(frames), verdict(network), status)
}

fn verdict(network: Network) -> Text {
  verdicts = healthy(network).map(index => network.memories[index].verdict)
  if verdicts.any(other => other != verdicts[0]) { return "split" }
  if verdicts[0] is some(frame) { "{frame}" } else { "none" }
}

pub fn start_row(network: Network) -> Text { row(0, network, "scrambled") }

pub fn pulse_row(pulse: Int, before: Network, after: Network) -> Text {
  row(pulse, after, status(before, after))
}

fn status(before: Network, after: Network) -> Text {
  if after.is_in_step() {
    if before.is_in_step() { return "in step" }
    return "IN STEP after {after.quiet_pulses.with_noun("pulse", "pulses")}"
  }

  resetting = healthy(after).filter(index => {
    computer.must_reset(before.memories[index].verdict, after.memories[index].verdict, after.frames)
  })

  if resetting.is_empty() { return "recovering" }
  if resetting == healthy(after) { "all reset" } else { "{resetting.map(name).join(" ")} reset" }
}

pub fn ending(network: Network) -> Text {
  if network.is_in_step() { return "\nThe healthy computers are in step.\n" }
  left = recovery_pulses - network.quiet_pulses
  "\nThe healthy computers will be in step within {left.with_noun("more pulse", "more pulses")}.\n"
}

// These tests run the real main on a simulated machine. The help and the defaults are checked here,
// and the rest in tests/, with a file for each subject.
import server/scenarios { run_command }
import ./tests/reader { rows }

pub fn with_tool(scene: fn()) { scenarios.run(main, autostart: false, scene) }

test "the seed decides the flight" with scenarios {
  with_tool(() => {
    expect run_command("--seed 2") == run_command("--seed 2")
    expect run_command("--seed 2") != run_command("--seed 3")
  })
}

test "the help gives the limits on computers" with scenarios {
  with_tool(() => {
    help = run_command("--help").stdout
    expect help.contains("how many computers there are (3 to 1000) (4 by default)")
    expect help.words().list().join(" ").contains("--faulty needs at least four")
  })
}

test "the default fault is mixed" with scenarios {
  with_tool(() => {
    expect run_command("--faulty 1") == run_command("--faulty 1 --fault mixed")
  })
}

test "a plan has no fault if no computer is faulty" {
  options = Options { corrupt: [], faulty: none, fault: none, send: [], explain: [], pulses: none }
  expect options.plan().fault is none
}

test "by default a flight ends 12 pulses after the last corruption or send" with scenarios {
  (options, last) = each(
    ("--send 3-9:1=0 --send=5:2=0", 21),
    ("--send 3-9:1=0 --corrupt 8:1", 21),
    ("--send 3-9:1=0 --corrupt 10:1", 22),
    ("--send 3-9:1=0 --pulses 9", 9),
  )

  with_tool(() => {
    expect rows(run_command("--faulty 4 {options}").stdout).last()?.pulse == last
  })
}

test "the help describes sends and explanations" with scenarios {
  with_tool(() => {
    help = run_command("--help").stdout
    expect help.contains("--send SEND") and help.contains("A send is PULSES:WHO[.PART]=VALUE")
    expect help.contains("--explain PULSES:WHO")
  })
}

// The command lines that are refused, and the words of each refusal.
import server/scenarios { CommandResult, run_command }
import ../faults { Fault }
import ../main { with_tool }
import ./reader { expect_recovery }

fn refusal(message: Str) -> CommandResult {
  CommandResult { exit_code: 2, stderr: "recount: {message} (see --help)\n" }
}

test "a network that the rules don't cover is refused" with scenarios {
  with_tool(() => {
    expect run_command("--computers={each(2, 1, 0, -3)}")
      == refusal("--computers must be 3 to 1000")
    expect run_command("--frames 2") == refusal("--frames must be 3 to 65536")
    expect run_command("--frames 65537") == refusal("--frames must be 3 to 65536")
  })
}

test "more than 1,000 computers are refused, however many digits that takes" with scenarios {
  options = each(
    "--computers 1001 --pulses 0",
    "--computers=40000",
    "--computers 9223372036854775807",
    "--computers 9223372036854775808",
    "--computers {"9".repeat(50)}",
    "--faulty 9000000000000000000 --computers 9000000000000000000",
  )

  with_tool(() => {
    expect run_command(options) == refusal("--computers must be 3 to 1000")
  })
}

test "other mistakes aren't blamed on the number of computers" with scenarios {
  with_tool(() => {
    expect run_command("--computers many") == refusal("--computers has to be an integer")
    expect run_command("--seed 9223372036854775808") == refusal("--seed is out of range")
  })
}

test "the faulty computer has to exist" with scenarios {
  with_tool(() => {
    expect run_command("--faulty 0") == refusal("--faulty isn't one of the computers")
    expect run_command("--faulty 5") == refusal("--faulty isn't one of the computers")
    expect run_command("--computers 1000 --faulty 1001")
      == refusal("--faulty isn't one of the computers")
    expect run_command("--computers 1000 --faulty 9000000000000000000")
      == refusal("--faulty isn't one of the computers")
    expect run_command("--fault lie") == refusal("--fault needs --faulty")
  })
}

// Among three, the first send would reset computers in step, and the second would stop recovery.
test "three computers can't fly with a faulty one" with scenarios {
  faults = Fault.all.map(fault => "--fault {fault.name}")
  links = each(faults + ["", "--send 9:all=lost", "--send 1-12:all=lost"])
  faulty = each(1..=3)
  options = "--faulty {faulty} {links}"
  with_tool(() => {
    expect run_command("--computers 3 {options}")
      == refusal("--faulty needs at least 4 computers, since 3 can't outvote it")
    expect_recovery(run_command("--computers 4 {options}").stdout, 10, faulty)
  })
}

test "with three computers, no option can name a fourth" with scenarios {
  (options, message) = each(
    (
      "--corrupt 2:1.heard4=0",
      "--corrupt \"2:1.heard4=0\": it names a computer that doesn't exist",
    ),
    ("--corrupt 2:4", "--corrupt 2:4: it names a computer that doesn't exist"),
    ("--explain 2:4", "--explain 2:4: it names a computer that doesn't exist"),
    ("--faulty 4", "--faulty isn't one of the computers"),
  )

  with_tool(() => {
    expect run_command("--computers 3 {options}") == refusal(message)
  })
}

test "a second option doesn't replace the first" with scenarios {
  (options, name) = each(
    ("--faulty 1 --faulty 2", "--faulty"),
    ("--faulty 1 --fault lie --fault vanish", "--fault"),
    ("--seed 3 --pulses 2 --seed=3", "--seed"),
    ("--seed oops --seed 3", "--seed"),
    ("--computers 40000 --computers 4", "--computers"),
  )

  with_tool(() => {
    expect run_command(options) == refusal("{name} was given twice")
  })
}

test "an option can't be repeated with the same value, in either spelling" with scenarios {
  once = "--faulty=1 --fault=mixed --computers=4 --frames=10 --pulses=12 --seed=1"
  option = each(once.words().list())
  first = each(once, once.replace("=", " "))
  second = each(option, option.replace("=", " "))
  with_tool(() => {
    expect run_command(first).exit_code == 0
    expect run_command("{first} {second}") == refusal("{option.cut('=').0} was given twice")
  })
}

test "a corruption that can't happen is refused" with scenarios {
  with_tool(() => {
    expect run_command("--corrupt 6:9")
      == refusal("--corrupt 6:9: it names a computer that doesn't exist")
    expect run_command("--corrupt 6:1 --pulses 5")
      == refusal("--corrupt comes after the last pulse")
  })
}

test "a mistake in a corruption is quoted, with the reason" with scenarios {
  (corruption, message) = each(
    ("2-3:1", "2-3:1: it has to begin with a pulse and a colon, as in 5:all or 5:2.frame=7"),
    ("2:1.clock", "2:1.clock: the parts of memory are frame, verdict, heard and heardN"),
    ("2:1.verdict=lost", "\"2:1.verdict=lost\": a value is 0 to 65535, or none"),
    ("2:1.frame=none", "\"2:1.frame=none\": a frame can't be none"),
  )

  with_tool(() => {
    expect run_command("--corrupt {corruption}") == refusal("--corrupt {message}")
  })
}

test "a send that can't happen is refused" with scenarios {
  with_tool(() => {
    expect run_command("--send 3:1=0") == refusal("--send needs --faulty")
    expect run_command("--faulty 4 --send 3-6:1=0 --send 2:1=0 --pulses 5")
      == refusal("--send comes after the last pulse")
  })
}

test "a mistake in a send is quoted, with the reason" with scenarios {
  (send, reason) = each(
    ("3:4=0", "it has to name a healthy computer, and not the faulty one"),
    ("3:5=0", "it names a computer that doesn't exist"),
    ("0:1=0", "the first pulse with messages is 1"),
    ("3:1=none", "only an echo can be none"),
    ("2:1.echo=65536", "a value is 0 to 65535, none or lost"),
  )

  with_tool(() => {
    expect run_command("--faulty 4 --send {send}") == refusal("--send \"{send}\": {reason}")
  })
}

test "an explanation that can't be given is refused" with scenarios {
  (options, message) = each(
    ("12-13:1", "comes after the last pulse"),
    ("6:1 --explain 1:1 --pulses 5", "comes after the last pulse"),
    ("0:1", "0:1: the first pulse with messages is 1"),
    ("3:4", "3:4: it has to name a healthy computer, and not the faulty one"),
    ("3:5", "3:5: it names a computer that doesn't exist"),
    ("3:1.frame", "3:1.frame: it names a computer that doesn't exist"),
  )

  with_tool(() => {
    expect run_command("--faulty 4 --explain {options}") == refusal("--explain {message}")
  })
}

test "of several mistakes, a corruption's is reported first and an explanation's last"
    with scenarios {
  (options, message) = each(
    (
      "--faulty 9 --send 1:9=0 --corrupt 6:9",
      "--corrupt 6:9: it names a computer that doesn't exist",
    ),
    ("--faulty 9 --send 1:9=0 --corrupt 6:1", "--faulty isn't one of the computers"),
    ("--send 1:9=0 --corrupt 6:1", "--send needs --faulty"),
    (
      "--faulty 4 --send 1:1 --corrupt 6:1",
      "--send 1:1: it has to end with a value, as in 5:all=7 or 3-9:2.echo1=none",
    ),
    ("--faulty 4 --send 7:1=0 --corrupt 6:1", "--corrupt comes after the last pulse"),
    ("--faulty 4 --send 7:1=0", "--send comes after the last pulse"),
    ("--faulty 9 --corrupt 6:1", "--corrupt comes after the last pulse"),
    ("--faulty 9", "--faulty isn't one of the computers"),
    ("--faulty 4", "--explain 0:1: the first pulse with messages is 1"),
  )

  with_tool(() => {
    expect run_command("--pulses 5 --explain 6:1 --explain 0:1 {options}") == refusal(message)
  })
}

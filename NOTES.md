# Notes

## Open questions
- Should three computers be allowed to fly with a faulty one, with no promise of recovery? "Let me
  fly three computers" asks that the other options work as they do with four, but that would break
  rules 1, 3, 6 and 11. A proposal needs both of the other echoes, so the faulty computer has a veto:
  one lost message resets a computer that was in step, and if it stays silent they never count
  again. The ticket doesn't lift those rules, so they stand, and `--faulty` is refused with three.
  That goes for a harmless fault too, such as `mirror` alone, since the rules are about whatever
  it might send.

## Rules that must always hold
1. However their memory is scrambled, the healthy computers get back in step within a fixed number
   of pulses, whatever the faulty computer sends.
2. Once they're in step, they all show the same frame, advance by exactly one per pulse, and wrap
   together.
3. One faulty computer never knocks them out of step.
4. Recovery trusts nothing that's saved: no value in any memory can stop it.
5. A computer decides from its own memory and its messages alone. It never knows who is faulty.
6. The timeline says "in step" only when they are, and will stay so until memory is corrupted again.
7. No option that the user gives is silently dropped. Each but `--corrupt`, `--send` and `--explain`
   is refused if it's given twice, even with the same value or in another spelling.
8. More than 1,000 computers are refused before any work is done.
9. What the user scripts is exactly what arrives, at those computers on those pulses. It changes
   none of the seed's random choices.
10. An explanation shows the very messages that the computer decided from, and the step that it
    really took. Asking for one changes no other line.
11. No script puts off recovery past the deadline, or knocks the healthy computers out of step.
12. Three computers take their steps by the very same rules as four or more.

## Other rules
- Memory is all that a computer keeps between pulses. Its program, the number of frames and the
  wiring that tells it who sent a message are fixed, and can't be corrupted.
- A corrupted computer still follows the rules, so it counts as healthy. Corrupting it starts a new
  recovery, in which the other computers may reset too.
- The same computer is faulty for the whole flight. It follows the rules and hears itself correctly,
  and the fault is in what its peers receive. So a send changes only what they receive, and the
  *honest* message is the one in its memory, even if that was corrupted.
- A lie makes up an echo, a number or none, for every computer, however many there are. A send may
  then edit that message, or lose it.
- The N of a send's `echoN` may be any computer, even the faulty one or the receiver.
- A send of `lost` discards the earlier edits of that message, since the next starts from the honest
  one.
- A link delivers at most one message per pulse, so a repeated message is an old one that arrives in
  place of the new one.
- Corruptions of the same pulse strike in the order that they're written, and share a row. Those of
  pulse 0 come after the opening scramble. One that's after `--pulses` is refused.
- The row of a corruption, or of the opening scramble, ends with "but in step" if the healthy
  computers are in step after it.
- "IN STEP after N pulses" counts from the start, or from the last corruption of a healthy computer.
  Neither a send nor corrupting only the faulty one starts it again.
- An explanation says "goes from 0 to 1" whenever a computer at frame 0 accepts a verdict, whichever
  that is. A wrap is "goes to 0", and not a reset.
- An explanation never makes a flight longer. A range of pulses that ends after the flight does is
  refused whole, for a send too.
- A row that says "IN STEP" doesn't name a computer that reset just as the count wrapped to 0.
- A frame can't be `none`, but it can be a number beyond the last frame.
- `--fault` is refused without `--faulty`.
- There may be as few as three computers, but `--faulty` needs four, and so `--fault` and `--send` do
  too. The memory of any or all of the three may still be corrupted.
- A flight that ends during a recovery says how many more pulses that could take. Three computers
  count down from eight, like any odd number.

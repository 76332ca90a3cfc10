# Notes

## Rules that must always hold
1. The healthy computers get back in step within a fixed number of pulses. No value in any memory
   can put that off, and nor can anything that the faulty computer sends, scripted or not.
2. Once they're in step, they all show the same frame, advance by exactly one per pulse, and wrap
   together. Nothing that the faulty computer sends, scripted or not, knocks them out of step.
3. A computer decides from its own memory and its messages alone, by the same rules however many
   computers there are. It never knows who is faulty.
4. The timeline says "in step" only when they are, and will stay so until memory is corrupted again.
5. No option that the user gives is silently dropped. Each but `--corrupt`, `--send` and `--explain`
   is refused if it's given twice, even with the same value or in another spelling.
6. More than 1,000 computers are refused before any work is done.
7. What the user scripts is exactly what arrives, at those computers on those pulses. It changes
   none of the seed's random choices.
8. An explanation shows the very messages that the computer decided from, and the step that it
   really took. Asking for one changes no other line.

## Other rules
Corruptions:

- A computer's program, the number of frames and the wiring that tells it who sent a message are
  fixed, and can't be corrupted.
- Corruptions of the same pulse strike in the order that they're written, and share a row.

The faulty computer:

- The same computer is faulty for the whole flight. It follows the rules and hears itself correctly,
  and the fault is in what its peers receive. So a send changes only what they receive, and the
  *honest* message is the one in its memory, even if that was corrupted.
- An echo that a lie makes up may be a number or `none`.
- The N of a send's `echoN` may be any computer, even the faulty one or the receiver.
- A link delivers at most one message per pulse, so a repeated message is an old one that arrives in
  place of the new one.

The timeline:

- The row of a corruption, or of the opening scramble, ends with "but in step" if the healthy
  computers are in step after it.
- "IN STEP after N pulses" counts from the start, or from the last corruption of a healthy computer.
  Neither a send nor corrupting only the faulty one starts it again.
- A row that says "IN STEP" doesn't name a computer that reset just as the count wrapped to 0.
- An explanation says "goes from 0 to 1" whenever a computer at frame 0 accepts a verdict, whichever
  that is. A wrap is "goes to 0", and not a reset.

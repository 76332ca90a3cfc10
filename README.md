# recount

A spacecraft's redundant computers share a *frame* number, which tells them what task comes next.
Radiation can scramble it. This program simulates computers that recover one shared frame from
scrambled memory, even while one of them sends different numbers to different peers. You choose the
damage, and a timeline shows when they fall back into step.

## How the computers recover
The computers share a regular *pulse*, and each sends one message to all of them on every pulse. One
computer may be *faulty*, which means that its messages can lie, repeat or vanish. The others are
*healthy*. A healthy computer's memory may be corrupted, but it still follows these rules.

A message has two parts. The computer *proposes* its own frame, and it *echoes* the proposals that
it heard on the pulse before. The echoes expose a computer that told its peers different things.

From the messages that arrive, a computer takes each earlier proposal to be what most of the others
echo about it. The frame that has a majority of those proposals is the *verdict*, and with no
majority there is no verdict. So an agreement takes two pulses, and since a new one starts on every
pulse, they overlap. The computer then takes the first of these steps that applies:

1. If there's no verdict, or it's neither 0 nor the frame after the last verdict, it resets to 0.
2. If its frame is 0, it goes to 1.
3. It goes to the verdict plus two, since the verdict is about two pulses ago.

Between pulses, it remembers only its frame, the proposals that it last heard, and the last verdict.

## Running a flight
Build the program with `stet build`, which writes tmp/main. Each run is one *flight*, which starts
with all memory scrambled. Here computer 4 lies throughout, and computer 2's frame is overwritten
just after pulse 6:

    $ tmp/main --faulty 4 --fault lie --corrupt 6:2.frame=9 --pulses 12
    4 computers count from 0 to 9. #4 lies.

    pulse |    #1    #2    #3 |  to#1  to#2  to#3 | verdict | status
        0 |     5     0     3 |                   |   split | scrambled
        1 |     0     0     0 |     8     5 32166 |    none | all reset
        2 |     0     0     0 |  7862     7     7 |    none | all reset
        3 |     1     1     1 |  5306     4     7 |       0 | IN STEP after 3 pulses
        4 |     2     2     2 |     0     2     2 |       0 | in step
        5 |     3     3     3 | 19338     2     4 |       1 | in step
        6 |     4     4     4 | 28069 14829 23043 |       2 | in step
        6 |     4     9     4 |                   |       2 | CORRUPTED 2.frame=9
        7 |     5     5     5 | 45548     8 11134 |       3 | recovering
        8 |     0     0     0 | 61266     8     5 |    none | all reset
        9 |     0     0     0 |     1     2 11978 |       5 | all reset
       10 |     1     1     1 |     3     6     3 |       0 | IN STEP after 4 pulses
       11 |     2     2     2 |     7     6     4 |       0 | in step
       12 |     3     3     3 | 55965     9     5 |       1 | in step

    The healthy computers are in step.

Each row has the healthy computers' frames, the frame that the faulty one proposed to each of them,
and the verdict of the agreement that just ended. A verdict is `none` if no frame had a majority,
and `split` if the healthy computers hold different ones. A corruption starts a new recovery, in
which the other computers may reset too, as they do here on pulse 8.

Equal frames aren't enough to be *in step*, as pulse 7 shows. Each healthy computer also has to have
heard them all propose the frame before, and be ready to accept that as its next verdict. So the
timeline can say "in step" a pulse after the frames came together for good. If a flight ends during
a recovery, its closing line says how many more pulses that could take.

## Options
Only `--corrupt`, `--send` and `--explain` may be repeated. Any other option is refused if it's
given twice, even with the same value.

| Option | Meaning |
|-|-|
| `--computers N` | There are N computers, from 3 to 1000, and 4 by default. |
| `--frames N` | The count wraps to 0 after N frames, from 3 to 65536, and 10 by default. |
| `--pulses N` | The flight ends at pulse N. By default that's 12 after the last corruption or send. |
| `--seed N` | The same options and seed give the same flight. |
| `--corrupt PULSE:WHO[.PART][=VALUE]` | It overwrites memory just after that pulse, as described below. |
| `--faulty N` | Computer N is faulty. By default none is. It needs at least four computers. |
| `--fault NAME` | It says how the faulty computer's messages go wrong, and needs `--faulty`. `lie` makes up numbers for each peer, `mirror` sends each peer's own message back, `repeat` delivers old messages, `vanish` loses half of them, and `mixed` does all four. The default is `mixed`, unless there's a `--send`. |
| `--send PULSES:WHO[.PART]=VALUE` | It scripts the faulty computer's messages, as described below, and needs `--faulty`. |
| `--explain PULSES:WHO` | It shows why a computer decided as it did, as described below. |

A pulse takes time in proportion to the cube of the number of computers. For 1,000 that's about 5 to
9 seconds, depending on the machine.

The program exits with 0 when it has printed a timeline, with 1 if that couldn't be written, and
with 2 for a mistake in the options. A closed pipe ends it quietly, with 141.

## Corrupting memory
`--corrupt PULSE:WHO[.PART][=VALUE]` overwrites memory just after a pulse.

- PULSE is one pulse, from 0 to the flight's last. At 0 it strikes after the opening scramble.
- WHO is any computer's number, even the faulty one's, or `all`.
- PART is `frame`, `verdict`, `heard`, or `heardN` for what it heard from computer N. With no PART
  it strikes every part.
- VALUE is 0 to 65535, even beyond the last frame, or `none` for `verdict`, `heard` or `heardN`.
  With no VALUE it writes noise.

Here are some flights to try:

    tmp/main --faulty 1 --corrupt 6:all                        # scramble everything again
    tmp/main --corrupt 6:all.verdict=1 --corrupt 6:all.heard=2 # a false past that all agree on
    tmp/main --faulty 4 --fault lie --frames 4 --seed 2496     # a slow recovery

## Scripting the faulty computer
`--send PULSES:WHO[.PART]=VALUE` sets what a healthy computer receives from the faulty one.

- PULSES is a pulse from 1, or a rising range such as `3-9`, with both ends included. A range that
  ends after the flight does is refused.
- WHO is a healthy computer's number, or `all` for every healthy one.
- PART is `frame` for the proposal, `echoN` for the echo about computer N, or `echo` for every echo.
  With no PART it sets them all.
- VALUE is 0 to 65535, `none` for echoes only, or `lost`, with no PART, for no message.

Sends edit what `--fault` would deliver, in the order that they're written, and change none of the
seed's random choices. A `lost` undoes the sends before it, and editing a lost message starts from
the honest one. With no `--fault`, everything else is delivered honestly. `repeat` repeats what a
link last delivered, scripted or not, and is honest after a loss.

This attack only loses four messages, and makes a recovery take the full seven pulses:

    $ tmp/main --faulty 4 --corrupt 0:all=0 --corrupt 0:1.heard=1 --corrupt 0:all.frame=1 \
        --send 1:3=lost --send 4:all=lost --pulses 8
    4 computers count from 0 to 9. #4 follows a script.

    pulse |    #1    #2    #3 |  to#1  to#2  to#3 | verdict | status
        0 |     5     0     3 |                   |   split | scrambled
        0 |     1     1     1 |                   |       0 | CORRUPTED all=0 1.heard=1 all.frame=1
        1 |     2     2     0 |     1     1  lost |   split | #3 reset
        2 |     3     3     0 |     2     2     2 |       1 | #3 reset
        3 |     4     4     1 |     3     3     3 |       2 | recovering
        4 |     5     5     5 |  lost  lost  lost |       3 | recovering
        5 |     0     0     0 |     5     5     5 |    none | all reset
        6 |     0     0     0 |     0     0     0 |       5 | all reset
        7 |     1     1     1 |     0     0     0 |       0 | IN STEP after 7 pulses
        8 |     2     2     2 |     1     1     1 |       0 | in step

    The healthy computers are in step.

## Seeing why a computer decided
`--explain PULSES:WHO` takes the same PULSES and WHO as a send, and needs no faulty computer.
Straight after a pulse's row, and before any corruption's, it prints a block for each computer
that's named, once each and in order of number. No other line changes. Adding `--explain 1:3` to the
attack above shows why computer 3 resets alone:

        1 |     2     2     0 |     1     1  lost |   split | #3 reset
            #3 had frame 1 and verdict 0.
              from frame    #1    #2    #3    #4
                #1     1     1     1     1     1
                #2     1     0     0     0     0
                #3     1     0     0     0     0
                #4  lost
              most           0  none  none     0
            There is no verdict, so it resets to 0.

The first line gives its frame and verdict before the pulse. Each sender's line has the proposal and
the echoes that arrived, and `most` is what most of the others echo about each computer. A missing
echo, majority or verdict is `none`. The last line is the step that it took, by the rules above.

## Three computers
Three computers follow the same rules as four or more, and recover from any corruption. A proposal
is recovered only when both of the others echo the same number, and a verdict needs two of the three
proposals. Here two of them outvote a bad frame:

    $ tmp/main --computers 3 --corrupt 0:all=0 --corrupt 3:2.frame=9 --explain 5:2 --pulses 8
    3 computers count from 0 to 9.

    pulse |    #1    #2    #3 | verdict | status
        0 |     5     8     8 |   split | scrambled
        0 |     0     0     0 |       0 | CORRUPTED all=0
        1 |     1     1     1 |       0 | IN STEP after 1 pulse
        2 |     2     2     2 |       0 | in step
        3 |     3     3     3 |       1 | in step
        3 |     3     9     3 |       1 | CORRUPTED 2.frame=9
        4 |     4     4     4 |       2 | recovering
        5 |     5     5     5 |       3 | IN STEP after 2 pulses
            #2 had frame 4 and verdict 2.
              from frame    #1    #2    #3
                #1     4     3     9     3
                #2     4     3     9     3
                #3     4     3     9     3
              most           3     9     3
            Verdict 3 is accepted, so it goes to 5.
        6 |     6     6     6 |       4 | in step
        7 |     7     7     7 |       5 | in step
        8 |     8     8     8 |       6 | in step

    The healthy computers are in step.

None of the three can be faulty: `--faulty` is refused, even with a harmless fault such as `mirror`,
and `--fault` and `--send` need it. A faulty computer's echo would be one of only two, which gives
it a veto. By losing one message it could reset a computer that was in step, and by staying silent
it could keep them all at frame 0 for ever.

## What's proved
The proofs hold for any allowed number of computers and frames, any contents of memory, and any
messages from one faulty computer, scripted or not. They assume that the pulse is shared, that a
healthy computer's message arrives on the pulse that it's sent, that a receiver knows who sent each
message, and that the machine that runs the simulation has enough memory.

**The healthy computers recover, and stay in step** (src/network.stet).

- They are in step seven pulses after the start, or after a healthy computer was last corrupted.
  With an odd number of computers the deadline is eight. Nothing is assumed of their memory, so no
  saved flag is trusted. src/proofs/recovery.stet outlines why.
- Once in step, they have the same frame. Each pulse advances it by exactly one, wrapping at the
  number of frames, and leaves them in step, until a healthy computer is corrupted.
- If they all go from one frame to the next, other than by wrapping, they're in step.
- Corrupting the faulty computer neither knocks them out of step nor puts off the deadline.

**The computers follow the rules** (src/network.stet and src/computer.stet).

- A healthy computer's message reaches everyone unchanged. Each computer decides from its messages,
  its own memory and the number of frames, and nothing else.
- A healthy computer's new frame is the one that the three steps above give for its verdict.
- No memory or message makes a pulse crash or hang.
- No flight of three has a faulty computer.

**What's scripted is what arrives** (src/flight.stet and src/script.stet).

- A message is lost if its last send is `lost`. Otherwise the last send to set a part wins, and a
  `lost` undoes the sends before it. The other parts are as the fault left them, or honest if the
  message had been lost.
- Sends leave alone any message that they don't name, and use no random numbers.
- With `--fault lie`, each peer gets a message on every pulse, with an echo for every computer,
  unless its last send for that pulse is `lost`.

**The timeline's words are chosen from what really happened** (src/flight.stet, src/timeline.stet
and src/explanation.stet).

- A row's status says "in step" whenever the healthy computers are, and never when they aren't. For
  a corruption's row, the "never" is only tested.
- A pulse's row is made from the faulty computer's messages as they really arrived.
- An explanation is made from the computer's real memory, before and after that pulse, and the very
  messages that it decided from. Its last sentence says rightly whether the verdict was missing,
  refused or accepted, and which frame the computer went to.
- The closing line says that they're in step exactly when they are, and otherwise gives the pulses
  that are left until the deadline.

## What's only tested
The proofs don't cover reading what you type, or printing. Tests check those, and the rest of this
list.

- **The flight is the one that you asked for.** The options are read rightly, and each corruption
  strikes the right memory at the right pulse.
- **A verdict is exactly the majority described above,** even when the healthy computers weren't
  unanimous. Flights of three to nine computers, with corruptions, sends and explanations, are
  compared with a plain model of the rules.
- **The deadlines for four or more computers are as short as these rules allow.** Tests pin a
  recovery of seven pulses with four computers, one of eight with five, and the slow recovery above,
  which takes six. Three share the deadline of eight, but the slowest that's known takes five.
- **Each of the five faults does what it says.** A lie's echoes are really made up, where the proof
  only counts them. A script doesn't shift the fault's later random choices, `repeat` repeats a
  scripted message, and with no `--fault` the links are otherwise honest.
- **The timeline prints the words and numbers that were chosen.** Each row and the closing line are
  about the right pulse. The columns, the computers that are said to reset, a corruption's "but in
  step" and the number in "IN STEP after N pulses" are right. Tests read printed timelines back, and
  check the promises above against them, across corruptions too.
- **The right computers are explained, on the right pulses.** An explanation's first line, its table
  and the words "from 0" are right, and asking for one changes no other line.

The limits on the options are checked as the program runs. Outside the network, so is any index or
sum that the compiler hasn't proved safe, and so is the count of pulses, at 2^63. One that's out of
range would stop the program.

## Working on it
src/main.stet reads the options into a plan, and src/flight.stet flies it. Each computer's rules are
in src/agreement.stet and src/computer.stet, and the longer proofs are in src/proofs/. A module's
tests are beside it, those of the whole command are in src/main.tests and src/tests/, and
test/run.sh tries the built program on the largest inputs. NOTES.md lists the rules that must always
hold. To check a change, run `stet prove --thorough` and then `stet test --thorough --scripts`.

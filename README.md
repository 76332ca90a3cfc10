# recount

Simulated flight computers recover one shared frame number from scrambled memory, while one of them
sends different numbers to different peers. You choose the damage, and a timeline shows when the
healthy computers fall back into step.

Build it with `stet build`, which writes tmp/main. Here computer 4 lies throughout, and computer 2's
frame is overwritten just after pulse 6:

    $ tmp/main --faulty 4 --fault lie --corrupt 6:2.frame=9 --pulses 12
    4 computers count from 0 to 9. #4 lies.

    pulse |    #1    #2    #3 |  to#1  to#2  to#3 | verdict | status
        0 |     5     0     3 |                   |   split | scrambled
        1 |     0     0     0 |     8     5 32166 |    none | all reset
        2 |     0     0     0 |  7862     7     7 |    none | all reset
        3 |     1     1     1 |  5306     4     7 |       0 | IN STEP after 3 pulses
        4 |     2     2     2 |     0     2     2 |       0 | in step
        5 |     3     3     3 | 19338     2     4 |       1 | in step
        6 |     4     4     4 | 28069 14829 23043 |       2 | in step
        6 |     4     9     4 |                   |       2 | CORRUPTED 2.frame=9
        7 |     5     5     5 | 45548     8 11134 |       3 | recovering
        8 |     0     0     0 | 61266     8     5 |    none | all reset
        9 |     0     0     0 |     1     2 11978 |       5 | all reset
       10 |     1     1     1 |     3     6     3 |       0 | IN STEP after 4 pulses
       11 |     2     2     2 |     7     6     4 |       0 | in step
       12 |     3     3     3 | 55965     9     5 |       1 | in step

    The healthy computers are in step.

Each row has the healthy computers' frames, the frame that the faulty one proposed to each of them,
and the verdict of the agreement that just ended. A verdict is `none` if no frame had a majority, and
`split` if the healthy computers hold different ones.

Equal frames aren't enough to be *in step*, as pulse 7 shows. Each healthy computer also has to have
heard them all propose the frame before, and be ready to accept that as its next verdict. So the
timeline can say "in step" a pulse after the frames came together for good.

## Options
Every flight starts with all memory scrambled. Only `--corrupt`, `--send` and `--explain` may be
repeated. Any other option is refused if it's given twice, even with the same value.

| Option | Meaning |
|-|-|
| `--corrupt PULSE:WHO[.PART][=VALUE]` | Overwrites memory just after that pulse, and may be repeated. WHO is a computer's number or `all`. PART is `frame`, `verdict`, `heard`, or `heardN` for what it heard from computer N. VALUE is 0 to 65535, or `none`. With no PART it strikes every part, and with no VALUE it writes noise. |
| `--faulty N` | The computer whose messages go wrong. By default there's none. It needs at least four computers. |
| `--fault NAME` | `lie` makes up numbers for each peer, `mirror` sends each peer's own message back, `repeat` delivers old messages, `vanish` loses half of them, and `mixed`, the default, does all four. With a `--send` there's no default. |
| `--send PULSES:WHO[.PART]=VALUE` | Sets what WHO receives from the faulty computer on those pulses, and may be repeated. It needs `--faulty`. See below. |
| `--explain PULSES:WHO` | Shows why WHO decided as it did on those pulses, and may be repeated. See below. |
| `--computers N` | It's 3 to 1000, and 4 by default. A pulse takes time in proportion to the cube of N: about 5 seconds for 1,000. |
| `--frames N` | The count wraps to 0 after N frames. It's 3 to 65536, and 10 by default. |
| `--pulses N` | The last pulse. By default it's 12 after the last corruption or send. |
| `--seed N` | The same options and seed give the same flight. |

    tmp/main --faulty 1 --corrupt 6:all                        # scramble everything again
    tmp/main --corrupt 6:all.verdict=1 --corrupt 6:all.heard=2 # a false past that all agree on
    tmp/main --faulty 4 --fault lie --frames 4 --seed 2496     # a slow recovery

It exits with 0 when it has printed a timeline, with 1 if that couldn't be written, and with 2 for a
mistake in the options. A closed pipe ends it quietly, with 141.

## Three computers
Three computers follow the same rules as four or more, and recover from any corruption. A proposal
is recovered only when both of the others echo the same number, and a verdict needs two of the three
proposals. Here two of them outvote a bad frame:

    $ tmp/main --computers 3 --corrupt 0:all=0 --corrupt 3:2.frame=9 --explain 5:2 --pulses 8
    3 computers count from 0 to 9.

    pulse |    #1    #2    #3 | verdict | status
        0 |     5     8     8 |   split | scrambled
        0 |     0     0     0 |       0 | CORRUPTED all=0
        1 |     1     1     1 |       0 | IN STEP after 1 pulse
        2 |     2     2     2 |       0 | in step
        3 |     3     3     3 |       1 | in step
        3 |     3     9     3 |       1 | CORRUPTED 2.frame=9
        4 |     4     4     4 |       2 | recovering
        5 |     5     5     5 |       3 | IN STEP after 2 pulses
            #2 had frame 4 and verdict 2.
              from frame    #1    #2    #3
                #1     4     3     9     3
                #2     4     3     9     3
                #3     4     3     9     3
              most           3     9     3
            Verdict 3 is accepted, so it goes to 5.
        6 |     6     6     6 |       4 | in step
        7 |     7     7     7 |       5 | in step
        8 |     8     8     8 |       6 | in step

    The healthy computers are in step.

None of the three can be faulty: `--faulty` is refused, even with a harmless fault such as `mirror`,
and `--fault` and `--send` need it. A faulty computer's echo would be one of only two, which gives
it a veto. By losing one message it could reset a computer that was in step, and by staying silent
it could keep them all at frame 0 for ever.

## Scripting the faulty computer
In `--send PULSES:WHO[.PART]=VALUE`:

- PULSES is a pulse from 1, or a rising range such as `3-9`, with both ends included. None may come
  after the flight's last.
- WHO is a healthy computer's number, or `all` for every healthy one.
- PART is `frame` for the proposal, `echoN` for the echo about computer N, or `echo` for every echo.
  With no PART it sets them all.
- VALUE is 0 to 65535, `none` for echoes only, or `lost`, with no PART, for no message.

Sends edit what `--fault` would deliver, in the order that they're written, and change none of the
seed's random choices. Editing a lost message starts from the honest one. With no `--fault`,
everything else is delivered honestly. `repeat` repeats what a link last delivered, scripted or not,
and is honest after a loss.

This attack only loses four messages, and makes a recovery take the full seven pulses:

    $ tmp/main --faulty 4 --corrupt 0:all=0 --corrupt 0:1.heard=1 --corrupt 0:all.frame=1 \
        --send 1:3=lost --send 4:all=lost --pulses 8
    4 computers count from 0 to 9. #4 follows a script.

    pulse |    #1    #2    #3 |  to#1  to#2  to#3 | verdict | status
        0 |     5     0     3 |                   |   split | scrambled
        0 |     1     1     1 |                   |       0 | CORRUPTED all=0 1.heard=1 all.frame=1
        1 |     2     2     0 |     1     1  lost |   split | #3 reset
        2 |     3     3     0 |     2     2     2 |       1 | #3 reset
        3 |     4     4     1 |     3     3     3 |       2 | recovering
        4 |     5     5     5 |  lost  lost  lost |       3 | recovering
        5 |     0     0     0 |     5     5     5 |    none | all reset
        6 |     0     0     0 |     0     0     0 |       5 | all reset
        7 |     1     1     1 |     0     0     0 |       0 | IN STEP after 7 pulses
        8 |     2     2     2 |     1     1     1 |       0 | in step

    The healthy computers are in step.

## Seeing why a computer decided
`--explain PULSES:WHO` takes the same PULSES and WHO as a send, and needs no faulty computer.
Straight after a pulse's row, and before any corruption's, it prints a block for each computer
that's named, once each and in order of number. No other line changes. Adding `--explain 1:3` to the
attack above shows why computer 3 resets alone:

        1 |     2     2     0 |     1     1  lost |   split | #3 reset
            #3 had frame 1 and verdict 0.
              from frame    #1    #2    #3    #4
                #1     1     1     1     1     1
                #2     1     0     0     0     0
                #3     1     0     0     0     0
                #4  lost
              most           0  none  none     0
            There is no verdict, so it resets to 0.

The first line is its memory before the pulse. Each sender's line has the proposal and the echoes
that arrived, and `most` is what most of the others echo about each computer. A missing echo,
majority or verdict is `none`. The last line is the step that it took, by the rules below.

## The rules that each computer follows
A computer remembers only its frame, the proposals that it last heard, and the last verdict.

An agreement takes two pulses, and a new one starts on each, so they overlap. On every pulse a
computer proposes its frame, and echoes the proposals that it heard on the pulse before. It takes
each computer's proposal to be what most of the others echo, and the verdict is the majority of
those (src/agreement.stet). Then it takes the first of these that applies (src/computer.stet):

1. If there's no verdict, or it's neither 0 nor the frame after the last verdict, reset to 0.
2. If the frame is 0, go to 1.
3. Go to the verdict plus two, since the verdict is about two pulses ago.

## What's proved
These hold for any allowed number of computers and frames, any contents of memory, and any messages
from one faulty computer among four or more. So no script can put off a recovery past its deadline,
or knock the healthy computers out of step.

The computers (src/network.stet):

- Seven pulses after the start, or after a healthy computer was last corrupted, the healthy
  computers are in step. With an odd number of computers the deadline is eight. Nothing is assumed
  of their memory, so no saved flag is trusted. src/proofs/recovery.stet outlines why.
- Computers that are in step have the same frame. Each pulse advances it by exactly one, wrapping
  at the number of frames, and leaves them in step, until a healthy computer is corrupted.
- If the healthy computers all go from one frame to the next, other than by wrapping, they're in
  step.
- Corrupting the faulty computer neither knocks the others out of step nor puts off the deadline.
- A healthy computer's message reaches everyone unchanged. Each computer decides from its messages,
  its own memory and the number of frames, and nothing else.
- A healthy computer's new frame is the one that the three steps above give for its verdict.
- No memory or message makes a pulse crash or hang.
- No flight of three has a faulty computer.

The faulty computer's messages:

- What's scripted is what arrives. A message is lost if its last send is `lost`. Otherwise the last
  send to set a part wins, and a `lost` undoes the sends before it. The other parts are as the fault
  left them, or honest if the message had been lost.
- Sends leave alone any message that they don't name, and use no random numbers.
- With `--fault lie`, each peer gets a message on every pulse, with an echo for every computer,
  unless its last send for that pulse is `lost`.

The words that are chosen for the timeline:

- A row's status says "in step" whenever the healthy computers are, and never when they aren't. For
  a corruption's row, the "never" is only tested.
- A pulse's row is made from the faulty computer's messages as they really arrived.
- An explanation is made from the computer's real memory, before and after that pulse, and the very
  messages that it decided from. Its last sentence says rightly whether the verdict was missing,
  refused or accepted, and which frame the computer went to.
- The closing line says that they're in step exactly when they are, and otherwise gives the pulses
  that are left until the deadline.

The proofs don't cover reading what you type, or printing. It's only tested that the flight is the
one that you asked for, that each status and the closing line are about the right pulse, and that
the chosen words and numbers are the ones that are printed.

The proofs assume that the pulse is shared, that a healthy computer's message arrives on the pulse
that it's sent, that a receiver knows who sent each message, and that the machine that runs the
simulation has enough memory.

## What's only tested
- That the deadlines for four or more computers are as short as these rules allow. Tests pin a
  recovery of seven pulses with four computers, one of eight with five, and the slow recovery above,
  which takes six. Three share the deadline of eight, but the slowest that's known takes five.
- That a verdict is exactly the majority described above, when the healthy computers weren't
  unanimous. Flights of three to nine computers are compared with a plain model of the rules.
- Reading the options, applying each corruption to the right memory at the right pulse, and the five
  kinds of fault. That includes a lie's echoes being made up, since the proof only counts them.
- That a script doesn't shift the fault's later random choices, that `repeat` repeats a scripted
  message, and that the links are otherwise honest if there's no `--fault`.
- The rest of an explanation: who gets one and when, its first line and its table, the words "from
  0", and that asking for one changes no other line. The plain model has sends and explanations too.
- The rest of the timeline: that each row is about the right pulse, its columns, who is said to
  reset, that a corruption's row says "but in step" only when they are, and the number in "IN STEP
  after N pulses". Tests read printed timelines back, and check the promises above against them,
  across corruptions too.

## What's checked as it runs
The limits on the options. Outside the network, an index or a sum that the compiler hasn't proved
safe is checked too, and would stop the program. So is the count of pulses, at 2^63.

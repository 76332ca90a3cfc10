# Reviews

## 2027-01-08, at d7edf2d
No bug was found.

### What was tried
- 12,000 random flights of 3 to 12 computers, with 3 to 65,536 frames, against a new model written
  from README.md and NOTES.md. They had overlapping corruptions, sends and explanations, with values
  at the wrap and beyond it. Every row after the opening scramble, explanation and closing line
  matched.
- 3,000 flights under the five faults, with noise written into memory. Each met its deadline and
  then advanced by one. Explaining changed no other line, and a script didn't shift the later
  choices of `lie` or `vanish`.
- About 60 odd command lines: each limit's edge, huge and negative numbers, empty values, repeats,
  abbreviations and bytes that aren't UTF-8. No mistake was accepted, and nothing panicked.
- A timeline written to a full disk, a closed output, a closed pipe and a file with a size limit.
- The largest inputs. 1,000 computers take about 6 s a pulse, in 16 MB, and 1,000 corruptions or
  sends for all of them add under 10 s. Four computers take 13 s for 5 million pulses, and 3 s for
  30,000 sends with 30,000 corruptions.
- README.md's three timelines, which are what the program prints.

### For the owner to decide
- `--computers 3 --faulty 3` exits with 2, though "Let me fly three computers" asks that the other
  options work as they do with four. So three can't be shown with a fault or a script. It's
  deliberate, since SPEC.md's promises wouldn't hold, and it's still the open question in NOTES.md.

## 2027-01-08, at bbebbd0
No bug was found. This review looked where the one above didn't.

### What was tried
- What each of the five faults really delivers, echoes included, read from `--explain` in 1,540
  flights. They had 4 to 101 computers, and seeds that were negative or at the limits. Every message
  fitted its fault, and every step followed from the messages shown. `vanish` lost 51% of them.
- A search of how three computers can start, in a model with 3 to 7 and 10 frames: every set of
  frames up to one beyond the last, with every first verdict, accepted or refused. None took over
  five pulses, which is README.md's slowest. Samples of each length took as long in the program.
- 2,000 flights of four or more computers against a build of 87fcd75, from before three were
  allowed. They printed the same, as the ticket asks. The 22 given cases pass too.
- A reader that stalls for over five minutes, a non-blocking pipe, and suspending a flight. No
  output was lost. Rows reach a terminal or a pipe as they're worked out, and an interrupt ends a
  flight at once, on a whole row and with no closing line.
- About 40 command lines with plausible slips, such as lists with commas, `--faulty none`, `1e3`, a
  missing value and control characters. No mistake was accepted, and nothing panicked.
- The largest explanations. `--computers 1000 --faulty 1 --explain 1:all --pulses 1` prints 6 GB in
  43 s, in 28 MB. Explaining all of a million pulses of four computers takes 5 s. Time also grows
  with pulses times options: 200,000 pulses take 0.4 s with 1,000 sends, and 8 s with 30,000 sends
  or explanations.

### For the owner to decide
Nothing new. The question above, about a faulty computer among three, is still open.

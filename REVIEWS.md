# Reviews

## 2027-01-08, at d7edf2d
No bug was found.

### What was tried
- 12,000 random flights of 3 to 12 computers, with 3 to 65,536 frames, against a new model written
  from README.md and NOTES.md. They had overlapping corruptions, sends and explanations, with values
  at the wrap and beyond it. Every row after the opening scramble, explanation and closing line
  matched.
- 3,000 flights under the five faults, with noise written into memory. Each met its deadline and
  then advanced by one. Explaining changed no other line, and a script didn't shift the later
  choices of `lie` or `vanish`.
- About 60 odd command lines: each limit's edge, huge and negative numbers, empty values, repeats,
  abbreviations and bytes that aren't UTF-8. No mistake was accepted, and nothing panicked.
- A timeline written to a full disk, a closed output, a closed pipe and a file with a size limit.
- The largest inputs. 1,000 computers take about 6 s a pulse, in 16 MB, and 1,000 corruptions or
  sends for all of them add under 10 s. Four computers take 13 s for 5 million pulses, and 3 s for
  30,000 sends with 30,000 corruptions.
- README.md's three timelines, which are what the program prints.

### For the owner to decide
- `--computers 3 --faulty 3` exits with 2, though "Let me fly three computers" asks that the other
  options work as they do with four. So three can't be shown with a fault or a script. It's
  deliberate, since SPEC.md's promises wouldn't hold, and it's still the open question in NOTES.md.

# Reviews

## 2027-01-09, at eefac5f
One bug, in how the command ends. None was found in driving the clocks.

### Bug: a lost report goes unannounced when something needs inspection
- **Input.** `tmp/main examples/storm.txt > /dev/full`, which stands for a full disk. Any scenario that has something to inspect will do.
- **Right answer.** Exit code 101, which README.md promises "if the output can't be written", and a message. A scenario with nothing to inspect gets both: 101, and `The program couldn't write its standard output.`
- **What it did.** It exited with 1 and printed nothing on standard error, just as it does when the report was written. With room for only 1,024 of the storm's 2,935 bytes, it left a file that stops in the middle of the log and has no inspection list, again with 1 and no message. So the loss is hidden in just the runs whose list matters.

### For the owner to decide
Each of these was seen. The first three follow from README.md, NOTES.md or the ticket.

1. **A line that the lineman finds faulty can end with "Nothing needs inspection".** Only a pulse puts a line on the list, and a waiting line gets none, for up to six hours at a pace of 2. This logs `up: visited; still faulty`, lists nothing and exits with 0, with the short still there. Should such a visit list the line?

       run 2027-01-08 06:00 for 3h
       supply 100mA
       line up 12mA a
       pace up 2
       hands up 10:00
       short up 2027-01-08 06:10 for 9d
       visit up 2027-01-08 07:00

2. **A heavy clock can take two steps a second apart.** A pace counts steps by the clock's minute, and the repeat ignores it. Take the first four lines above, with `hands up 5:00` and `outage 2027-01-08 06:01:00.100 for 28s`. The dial steps at 06:01:29.000, 06:01:30.036 and 06:02:00.036, which is three steps in about 31 seconds at a pace of 2. Do the hands need a rest after a repeat? The open question in NOTES.md is real too: with `outage 2027-01-08 06:01:00.300 for 1s` and a visit at 06:01:01 instead, the dial takes three steps within one minute's beats.
3. **A name that starts with `#` is a comment.** `line up 12mA platform #1 #2` runs as one dial, `platform`, with no warning. README.md says so, but NOTES.md's rule 7 reads as if it couldn't happen.
4. **A worn-out memory can still take a step.** NOTES.md says that the clocks stop until it's replaced. In 1 of 3,000 runs with a tiny memory, both lines stepped once more after `MEMORY WORN OUT` and an outage. The step was saved and the memory stayed listed, so it did no harm.

Two limits that the owner has already settled behave as described. 162 one-dial lines (20, 15 and 15 mA, 54 times) on 100 mA are refused, though 54 groups would work. A two-slot, 100-write memory wears out in under two hours when each minute's save is cut.

### What was tried
- About 4,000 random scenarios of 1 to 25 lines, with paces, outages, faults, visits, replacements and memories that wear out. Their `--pulses` logs were replayed on a separate model, which checked the dials, currents, paces, plans, promised times, visits, inspection list and exit code. All agreed. Another 19 were left unjudged, where an event fell on a pulse's edge and the log's milliseconds couldn't settle it.
- Odd times, lengths, paces and names; the years 0, 1969 and 9999; CR LF, links, pipes, a folder, and the program's own output as input. A lone CR doesn't end a line, so a statement after one becomes part of a comment or a list of dials.
- 999,999 dials, 26,000 lines, 100 years, 200,000 visits at one moment, and 100,000 outages with the largest memory. Each took under 2 seconds.

# Reviews
Nothing below is still open. The bug, case 1 and case 5 have been fixed, and the owner has settled the rest as the program behaves.

## 2027-01-09, at eefac5f
One bug, in how the command ends. None was found in driving the clocks.

### Bug: a lost report goes unannounced when something needs inspection
- **Input.** `tmp/main examples/storm.txt > /dev/full`, which stands for a full disk. Any scenario that has something to inspect will do.
- **Right answer.** Exit code 101, which README.md promises "if the output can't be written", and a message. A scenario with nothing to inspect gets both: 101, and `The program couldn't write its standard output.`
- **What it did.** It exited with 1 and printed nothing on standard error, just as it does when the report was written. With room for only 1,024 of the storm's 2,935 bytes, it left a file that stops in the middle of the log and has no inspection list, again with 1 and no message. So the loss is hidden in just the runs whose list matters.

### For the owner to decide
Each of these was seen. The first three follow from README.md, NOTES.md or the ticket.

1. **A line that the lineman finds faulty can end with "Nothing needs inspection".** Only a pulse puts a line on the list, and a waiting line gets none, for up to six hours at a pace of 2. This logs `up: visited; still faulty`, lists nothing and exits with 0, with the short still there. Should such a visit list the line?

       run 2027-01-08 06:00 for 3h
       supply 100mA
       line up 12mA a
       pace up 2
       hands up 10:00
       short up 2027-01-08 06:10 for 9d
       visit up 2027-01-08 07:00

2. **A heavy clock can take two steps a second apart.** A pace counts steps by the clock's minute, and the repeat ignores it. Take the first four lines above, with `hands up 5:00` and `outage 2027-01-08 06:01:00.100 for 28s`. The dial steps at 06:01:29.000, 06:01:30.036 and 06:02:00.036, which is three steps in about 31 seconds at a pace of 2. Do the hands need a rest after a repeat? The open question in NOTES.md is real too: with `outage 2027-01-08 06:01:00.300 for 1s` and a visit at 06:01:01 instead, the dial takes three steps within one minute's beats.
3. **A name that starts with `#` is a comment.** `line up 12mA platform #1 #2` runs as one dial, `platform`, with no warning. README.md says so, but NOTES.md's rule 7 reads as if it couldn't happen.
4. **A worn-out memory can still take a step.** NOTES.md says that the clocks stop until it's replaced. In 1 of 3,000 runs with a tiny memory, both lines stepped once more after `MEMORY WORN OUT` and an outage. The step was saved and the memory stayed listed, so it did no harm.

Two limits that the owner has already settled behave as described. 162 one-dial lines (20, 15 and 15 mA, 54 times) on 100 mA are refused, though 54 groups would work. A two-slot, 100-write memory wears out in under two hours when each minute's save is cut.

### What was tried
- About 4,000 random scenarios of 1 to 25 lines, with paces, outages, faults, visits, replacements and memories that wear out. Their `--pulses` logs were replayed on a separate model, which checked the dials, currents, paces, plans, promised times, visits, inspection list and exit code. All agreed. Another 19 were left unjudged, where an event fell on a pulse's edge and the log's milliseconds couldn't settle it.
- Odd times, lengths, paces and names; the years 0, 1969 and 9999; CR LF, links, pipes, a folder, and the program's own output as input. A lone CR doesn't end a line, so a statement after one becomes part of a comment or a list of dials.
- 999,999 dials, 26,000 lines, 100 years, 200,000 visits at one moment, and 100,000 outages with the largest memory. Each took under 2 seconds.

## 2027-01-09, second review, at 894243a
No new bug was found. The code hasn't changed since the review above, and its bug is still there. A closed standard output (`>&-`) shows it too.

### For the owner to decide
Each of these was seen, and each ends with "Nothing needs inspection" and exit code 0. They're numbered on from the list above.

5. **A statement that's joined to a `line` becomes dials.** Every word after the current is a dial's name, so nothing is refused. Join a station's file that has no final newline to a history, as in `cat station history | tmp/main`, and the program reads the text below. It drives seven dials, among them `bshort`, `06:01` and `for`, and never sees the short. In the same way, `north,south` is one dial and `"waiting room"` is two. Should a name that's a date, or has a comma or a quote, be refused?

       run 2027-01-08 06:00 for 5m
       supply 100mA
       line up 12mA a bshort up 2027-01-08 06:01 for 1h

6. **An event outside the run is dropped without a word.** In a run on 2027-01-08, `short up 2026-01-08 06:01 for 1h` does nothing. That lets one history serve many runs, but it also hides a mistyped year. Should the output say how many events were left out?
7. **A memory that's used up isn't listed until the clocks have stopped.** Take `run 2027-01-08 06:00 for 16h40m`, `supply 100mA`, `memory 90 bytes 100 writes` and `line up 12mA a`. The summary says `100 of 100 writes used`, and lists nothing. A minute later the memory is worn out and every clock stops. Should it be listed ahead of time?
8. **A pulse that lasts its full 500 ms can count as cut.** The outage below begins just as the pulse ends. The log says `pulse cut off after 500 ms`, and the short, which lasted the whole pulse, isn't reported. A millisecond later it is. A fault that begins at that same moment doesn't meet the pulse, so the two edges differ. The tests expect this, but NOTES.md doesn't give the rule. Is such a pulse whole?

       run 2027-01-08 06:00 for 5m
       supply 100mA
       line up 12mA a
       short up 2027-01-08 06:00 for 10s
       outage 2027-01-08 06:00:00.500 for 10s

9. **At a pace of 2, a dip in each minute keeps a line from ever catching up.** With a 1 s outage at second 59 of every minute, the repeat takes beat 0, and only one step is left. A dial that began 10 minutes slow was still 10 slow after 12 hours, with a new `hurrying until` in each minute. At a pace of 3 it caught up. This follows from the ticket, and takes a very regular fault.

The exception to rule 5 behaves as described. 100 cuts that were timed to leave no trace used up one slot of ten, and the memory wore out after 14 h 1 min in place of 15 h 41 min. No position was lost.

### What was tried
- **Edges, which the first review left unjudged.** 9,000 runs of 1 to 250 lines, at 2 to 60 beats a minute, with rates whose beats are whole milliseconds, so that the log is exact. Outages, faults, visits, replacements and the run's end were put on or beside a pulse's start or end, a byte's write, or the moment when a clock moves. A separate model replayed each log, and checked the currents, dials, paces, promised times, visits, inspection list and exit code. It took a pulse as cut in case 8. All agreed.
- **Slow saves.** 300 more runs on that model, with rings of 300 to 7,281 slots that wear out, and cuts in their saves. All agreed.
- **The same history, written differently.** 1,500 scenarios gave the same output with their events shuffled, and their outages and faults split or given twice. `--pulses` changed only its own lines.
- **Wear.** Ten patterns of outages, on rings of 2 to 28 slots. With three slots or more, the memory lasted for as many saves as it's rated for, counting the cut ones. With two it lasted for as few as three quarters of them.
- **Input and output.** The storm cut short at every byte, names in several scripts, invisible characters, UTF-16, odd arguments and file names, slow and non-blocking pipes, and closed streams. There was no panic. The cases in examples.jsonl and ticket.jsonl pass.
- **Size.** 100,000 outages with the largest memory worn out took 4 s, 100,000 replacements of it 6 s, 200 years 8 s, and 5,894 lines for 30 days 9 s. None took over 35 MB.

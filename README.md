# Station Clock Pulse Master

This program keeps a hill station's clocks right through power cuts and faults. You describe the station and its troubles in a *scenario*. The program simulates them, and prints a log and a list of what needs inspection.

A *dial* is one clock, which can't keep time by itself. A *line* is a pair of wires with one or more dials on it. A *pulse* is half a second of current on a line, and it moves each dial forward a minute if its polarity, + or -, is the opposite of the last one's. The *master* sends the pulses from one weak supply, and saves where the hands are in a small memory that wears out. After an outage it hurries each line forward, or lets it wait for the time to come around, whichever is sooner.

## Running it
This builds the program, and runs two hours at a station that has one line with two dials. The power fails for 40 minutes, and later one dial is unplugged for 10.

```sh
stet build
tmp/main <<'END'
run 2027-01-08 06:00 for 2h
supply 100mA
line platform 12mA north south
outage 2027-01-08 06:15:30 for 40m
unplug platform south 2027-01-08 07:30:30 for 10m
END
```

The line catches up after the outage. The unplugged dial stays 10 minutes slow, and its line is listed for inspection:

```text
The lines are pulsed in 1 group, and can hurry at 60 steps a minute.

2027-01-08 06:00:00.000  power on
2027-01-08 06:00:00.000  platform: repeating the + pulse for 6:00
2027-01-08 06:00:00.500  platform: right at 6:00
2027-01-08 06:15:30.000  POWER FAILED
2027-01-08 06:55:30.000  power on
2027-01-08 06:55:30.000  platform: repeating the - pulse for 6:15
2027-01-08 06:55:31.000  platform: shows 6:15, 40 min slow; hurrying until 06:56
2027-01-08 06:56:11.536  platform: right at 6:56
2027-01-08 07:31:00.536  platform: FAULT: 1 of 2 clocks missing (12 mA); driving the rest
2027-01-08 07:41:00.536  platform: current is normal again

Dials at 2027-01-08 08:00:00.000:
  platform  north  8:00  right
  platform  south  7:50  10 min slow

Supply: 24 mA at most, of 100 mA.
Memory: 2 of 100,000 writes used on the most worn byte.

To inspect:
  platform: north, south
    1 of 2 clocks missing at 2027-01-08 07:31:00.536
```

A scenario can also be in a file. `tmp/main examples/storm.txt` runs a longer one, and prints [examples/storm.expected](examples/storm.expected). Add `--pulses` to log every pulse and its current.

The exit code is 0 if all is well, 1 if something needs inspection, 2 if the scenario can't be read or can't work, and 101, with one message on standard error, if any of the output can't be written. A pipe whose reader has gone ends the command quietly, with 141.

Ten years of 8 lines and 40 dials, with 100,000 outages, take about 4 seconds. They take about 20 if the lines spend half of the time hurrying at 2 steps a minute.

## Writing a scenario
A scenario has one statement on each line of its text. It needs `run`, `supply` and at least one `line`. A line has to be declared before it's named. Outages, faults, visits and replacements may overlap, and come in any order.

| Statement | Meaning |
|-|-|
| `run 2027-01-08 06:00 for 26h` | The time to simulate |
| `supply 100mA` | The most that the supply can give |
| `memory 256 bytes 100000 writes` | The memory's size, up to 65,536, and each byte's life. The default is 1024 and 100000 |
| `line up 12mA north south` | A line, the current of one clock's coil, and its dials |
| `hands up 5:50` | What the line shows at the start, if that isn't the right time |
| `pace up 12` | The most steps that the line may take in a minute, from 2 to 60. Without one, it hurries at full speed |
| `outage 2027-01-08 07:15:00.728 for 2h10m` | A power cut |
| `short up 2027-01-08 11:00 for 25m` | A short across the line |
| `open up 2027-01-08 12:00 for 90s` | A broken wire |
| `unplug up north 2027-01-08 14:00 for 7d` | One clock is off the line |
| `visit up 2027-01-15 15:00` | A lineman sets the line's dials, and signs it off if it has no fault then. If it has one, the line is listed for inspection |
| `replace memory 2027-01-16 02:00 for 10m` | An outage, at the end of which a blank memory goes in |

A `#` starts a comment at the start of a line or after white space, so `line up 12mA platform #1 #2` has just one dial. Any other `#` outside a comment is refused, so a name can't have one.

Dials' names are parted by white space alone. One can't have a comma or a double quote, or be in the form of a date, such as `2027-01-08`, though a line's own name can. That catches a statement with a date that's joined to a `line`, as by `cat` on a file with no final newline. A joined statement that has no date, such as `pace up 12`, can still be read as dials, and any statement that's joined to a comment is part of the comment.

[NOTES.md](NOTES.md) has the exact rules for paces, visits and replacements.

## How it works
- **Beats.** The lines are packed into groups that the supply can drive at once, though not always the fewest. The master divides each minute into *beats*, each with time for one save and a 500 ms pulse for each group. A hurrying line steps once in each beat, and one with a pace steps in only that many of them, spread evenly from the first. There are at most 60 beats in a minute, and a station that can't fit 2 is refused.
- **Cuts.** A position is saved before its pulse is sent, and its polarity follows from whether the minute is even. After an outage the master repeats that pulse, which moves only the dials that missed it. A pulse that no outage cuts is called *whole*, and it *gets through* if its current shows neither a short nor a break.
- **Current.** A line is limited to one coil's current more than it should draw, and that much of the supply is set aside for it. A line with a short or a break is stopped, is tried each minute, and then catches up. A line that has lost only some dials goes on. The current shows how many are missing but not which, so the whole line is listed for inspection.
- **Inspection.** A fault counts once for each unbroken series of its line's whole pulses that show it. A whole pulse that's healthy, or shows a different fault, ends the series, and an outage or a cut pulse doesn't. So a fault that clears and returns in the dark counts once, though the log repeats a fault after each outage. A line stays listed until a lineman signs it off, and a worn memory until it's replaced.
- **Memory.** Records of ten bits a line go around a ring of slots. Each byte is read back, and a worn slot is passed over. If a restart finds a slot half written, the time of day picks where the ring goes on, so that cut saves don't all wear the same slot. While a new memory has no record, the master uses the positions that were carried over from the old one.

## What's proved, and what's only tested
The numbers are those of the rules in NOTES.md. The proofs cover one restart, beat, pulse, save or visit at a time. That a whole run keeps the rules is only tested, with outages in every millisecond of a beat and with generated mixes of troubles.

These things are proved:
- The master saves each step before it sends the pulse, and takes no further step until that pulse has got through. After an outage it repeats the pulse with the same polarity, unless the power or the memory fails first. That brings on a dial that missed it, and doesn't move one that didn't (1).
- A line hurries or waits, whichever is sooner, and takes a new step only in a beat that its pace allows. A minute has no more such beats than the pace (2, 13).
- The master never lets the pulses that are on together draw more than the supply can give, even into a short (3). The simulated supply also checks this at every pulse.
- A save never writes over the newest record, one that's cut never leaves half a record that counts, and a restart finds the newest. A memory's positions are read before it's replaced, and it isn't called worn out until every slot but the newest has failed (4, 5, 12).
- Each whole pulse is judged by its own line's current, and a fault that it shows is logged if it's new. A dial that's in step falls behind only if it's unplugged during a whole pulse, whose current then shows a clock missing (6, 10).
- The inspection list keeps just what it's told of: each fault with its count and first time, the first visit that found a line faulty, and a worn memory. Only a visit that finds no fault takes a line off it. A visit sets each plugged-in dial to where the last pulse that got through should have left it (8, 10, 11).
- A run that finishes exits with 0 or 1 only if all of its output was written, and then with 1 exactly when something is on the list (9).

These things are only tested:
- The dials end up right after outages, faults, visits and new memories, and keep to their pace when repeats are counted too.
- The master goes on after an outage, runs no beat twice, sleeps through none that a line needs, and finishes each in time. The log promises the right minute, or corrects itself after a slow save.
- A cut save and the restart after it lose no position, and nor do a replacement and the restart after it. The parts are proved, but they aren't joined into one proof.
- The memory wears evenly, and the master says when it has worn out.
- Scenarios and their names are read or refused as this page says (7), and the master is given the right memory size and starting hands.
- The simulated station gets its times and currents right, passes each pulse to its line's dials, and has each outage, fault and visit happen when it should.
- What the master and the lineman find reaches the inspection list, and the paces, the log and the list are printed correctly.

There are these assumptions and limits:
- The proofs assume that a byte of memory changes only when it's written, that reading it gives its true value, and that a whole pulse is long enough to move a dial.
- A fault that meets no whole pulse and no visit isn't reported. A waiting line gets no pulses, so it can be faulty for hours and stay off the list. A current is only proved to be judged rightly if it's at the line's limit, or within half a coil's current of what its plugged-in dials should draw.
- When saves are cut again and again, wear is even only by chance. In the tests, every slot has had 800 writes by the time that one has had 1,000, unless it held the newest record throughout. A worn slot passes its share of the cut saves to the next, and cuts that leave their byte as it was all wear the same slot.
- A step that a lineman undoes after a cut pulse, and that the repeat makes again, counts once against the pace.

## Finding your way in the code
- src/main.stet is the command, and src/scenario.stet reads its input.
- The master is src/master.stet and what it imports. It reaches its devices through src/hardware.stet.
- src/station.stet simulates those devices, and src/lineman.stet the visits.
- src/inspection.stet keeps the inspection list. src/printed_log.stet and src/summary.stet word the output.
- A module's tests are beside it. src/main_tests/ has a file for each subject that's tested through the whole command, and src/simulation_tests/ has one for each that's tested on simulated runs. src/mishaps.tests has the station and the generated troubles that they share.

`stet prove` checks the proofs, and `stet test --scripts` runs the tests.

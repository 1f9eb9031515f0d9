# Station Clock Pulse Master

Drives lines of simulated pulse-stepped clocks through a history of outages and faults. It keeps the hands' positions in a small EEPROM that wears out, hurries or waits after each outage, and prints a log and the dials that need inspection.

    stet build
    tmp/main examples/storm.txt
    tmp/main --pulses < examples/storm.txt    # also logs every pulse and its current

The first run prints [examples/storm.expected](examples/storm.expected). The exit code is 0 if all is well, 1 if something needs inspection, 2 if the scenario can't be read or can't work, and 101, with one message on standard error, if any of the output can't be written. A pipe whose reader has gone ends the command quietly, with 141.

## Scenarios
A scenario has one statement on each line. It needs `run`, `supply` and at least one `line`. A line has to be declared before it's named. Outages, faults, visits and replacements may overlap, and come in any order.

A `#` starts a comment at the start of a line or after white space. Any other `#` outside a comment is refused, so a name can't have one.

Dials' names are parted by white space alone. One can't have a comma or a double quote, and can't be, as a whole, in the form of a date, such as `2027-01-08`, though a line's own name can. That catches a statement with a date that's joined to a `line`, as by `cat` on a file with no final newline. A joined statement that has no date, such as `pace up 12`, can still be read as dials, and any statement that's joined to a comment is part of the comment.

| Statement | Meaning |
|-|-|
| `run 2027-01-08 06:00 for 26h` | The time to simulate |
| `supply 100mA` | The most that the supply can give |
| `memory 256 bytes 100000 writes` | The EEPROM's size, up to 65,536, and each byte's life. The default is 1024 and 100000 |
| `line up 12mA north south` | A line, the current of one clock's coil, and its dials |
| `hands up 5:50` | What the line shows at the start, if that isn't the right time |
| `pace up 12` | The most steps that the line may take in a minute, from 2 to 60. Without one, it hurries at full speed |
| `outage 2027-01-08 07:15:00.728 for 2h10m` | A power cut |
| `short up 2027-01-08 11:00 for 25m` | A short across the line |
| `open up 2027-01-08 12:00 for 90s` | A broken wire |
| `unplug up north 2027-01-08 14:00 for 7d` | One clock is off the line |
| `visit up 2027-01-15 15:00` | A lineman sets the line's dials, and signs it off if it has no fault then. If it has one, the line is listed for inspection |
| `replace memory 2027-01-16 02:00 for 10m` | An outage, at the end of which a blank memory goes in |

NOTES.md has the exact rules for paces, visits and replacements.

## How it works
- **Beats.** The lines are packed into groups that the supply can drive at once, though not always the fewest. A beat has time for one save and a 500 ms pulse for each group, and a hurrying line steps once in each. One with a pace steps in only that many of a minute's beats, spread evenly from the first. There are at most 60 beats in a minute, and a station that can't fit 2 is refused.
- **Cuts.** A position is saved before its pulse is sent, and its polarity follows from whether the minute is even. After an outage the master repeats that pulse, which moves only the clocks that missed it.
- **Current.** A line's driver is limited to one coil more than the line should draw, and that much of the supply is set aside for it. A short or an open line is stopped, is tried each minute, and then catches up. A line that has lost only some clocks goes on. The current shows how many are missing but not which, so the whole line is listed for inspection.
- **Inspection.** A fault counts once for each unbroken series of its line's whole pulses that show it. A whole pulse that's healthy, or shows a different fault, ends the series, and an outage or a cut pulse doesn't. So a fault that clears and returns in the dark counts once. The log still repeats a fault after each outage. A visit that finds a fault lists its line too, and has a row of its own if no pulse has shown one. Signing off takes a line's findings off the list, and replacing the memory takes that off, so the list and the exit code cover only what's outstanding.
- **Memory.** Records of ten bits a line go around a ring of slots. Each byte is read back, and a worn slot is passed over. If a restart finds a slot half written, the clock picks where the ring goes on, so that cut saves don't all wear the same slot. While a new memory has no record, the master uses the positions that were carried over to its settings.

The master is src/master.stet and what it imports, and reaches its devices through src/hardware.stet. src/station.stet simulates them, and the lineman.

## What's proved, and what's tested
The numbers are those of the rules in NOTES.md. A line's *saved position* is where the master's memory says that its hands are, or are about to be. The line is *owed a pulse* until the pulse for that position has got through. A *whole* pulse is one that no outage cuts.

The proofs cover the master one start, beat or save at a time. That a whole run keeps the rules is only tested. That includes going on after an outage, running no beat twice, and sleeping through none that a line needs.

**1. No clock gains or loses a step.**
- Proved: after a restart every line is owed a pulse. A saved position moves one step at a time, never while its line is owed a pulse, and is saved before any of that beat's pulses. Unless the power or the memory fails, a line that steps is pulsed in the same beat, and so is one that's owed a pulse, though a shorted or open line waits for a minute's first beat. A line stops being owed only when its own pulse ran to its end, and read as neither a short nor an open line.
- Proved: every pulse has the polarity of its line's saved position, which is the opposite of the position before. Such a pulse doesn't move a simulated clock that already shows that position. One that's a step behind catches up, if the pulse lasts long enough.
- Tested: dials that stay plugged in end up right, with a cut in every millisecond of a beat, and under generated mixes of outages and faults.

**2. A line hurries or waits, whichever is sooner.**
- Proved: a line's plan is the sooner of hurrying at its pace and waiting, and names the first beat in which it will be right. A line that isn't owed a pulse steps exactly when its plan is to hurry and its pace allows that beat. The arithmetic that gives the right time, and the start of the next beat, is proved too.
- Tested: a beat's save and pulses end in time, and the log promises the right minute, or corrects itself if a slow save loses a beat. Whole runs at 2, 3 and 7 beats a minute match a race between a hurried dial and a stopped one, pulse for pulse, for every lag from 2 to 719. So do runs at 57 beats a minute with generated paces and lags, and with every pace at the lags where waiting starts to win.

**3. The supply is never overloaded.**
- Proved: each line of the scenario is in exactly one group, and each of its pulses has the limit for its own clocks. The limits of the pulses that are on together never add up to more than the supply, and a simulated line never draws more than that limit.
- Checked at run time: the simulated supply stops the program if the current that's really drawn goes over its limit.

**4. A cut never loses the positions.**
- Proved: whatever the EEPROM holds, a restart finds a whole record with the highest sequence number, or else the positions that were installed or carried over. A record's bytes read back as they were written.
- Proved, in three parts: a save writes only the next record, and never in the newest slot. Wherever it's cut, a slot is left as it was, torn, or with that whole record. From such slots, a restart finds the old positions or the new. This assumes that a byte changes only when it's written, and that a read is true. The three aren't joined into one claim about a save and the restart after it.
- Tested: a save and the restart after it, with cuts at any byte that leave any value, series of cuts and worn bytes, and rings of up to 65,536 bytes.

**5. The memory wears evenly.**
- Proved: a save calls the memory worn out only when every slot but the newest has had a byte that didn't read back.
- Tested: the slots wear exactly alike as long as no save is cut. When saves are cut again and again, and the cuts spoil the byte being written, wear is even by chance: in the tests, by the time that a byte has had its 1,000 writes, every slot has had 800, unless it held the newest record throughout. A slot that's worn out passes its share of the cut saves to the next.
- Not kept: cuts that always leave their byte as it was all wear the same slot. That's the rule's one exception.

**6. Faults are reported, and healthy lines aren't.**
- Proved: a reading within half a coil's current of a full line, an empty one or one with clocks missing is diagnosed as that, and one at the driver's limit as a short. Each whole pulse is judged by its own line's reading. A fault that it shows is logged under that line if it's new or changed, and it logs no other.
- Tested: on every line, the reports are exactly the faults that met a whole pulse, for generated mixes and for a fault in each millisecond of a beat.
- Not reported: a fault that meets no whole pulse and no visit. A waiting line gets no pulses, so it can be faulty for hours and stay off the list.

**7. No dial is dropped for a `#` in its name, and no name has a comma or a double quote, or is a date.**
- Tested: a line of generated names has every dial that comes before its comment, or is refused. A `#` in or just after any word of each kind of statement is refused.
- A word that starts with `#` isn't a name. It begins a comment, so `line up 12mA platform #1 #2` has one dial.
- Tested: generated names, and those at or near the form of a date, are refused or kept as this rule says. Each kind of statement that has a date is refused when it's joined to a line's dials.

**8. The inspection list is exact.**
- Proved: the master reports what each whole pulse's current showed, under that pulse's line. A line's findings are exactly the faults reported since it was last signed off, each with its count and first time. Signing off one line changes nothing else on the list.
- Proved: a line keeps the time of the first visit that found it faulty since it was last signed off.
- Proved: the memory is listed from when the log first says that it's worn out until the log says that it's replaced.
- Tested: the master logs a memory that wears out. The printed list matches a model's, for generated mixes of outages, faults, visits and replacements on three lines, with and without a memory that wears out, on lines that are waiting or in the dark, and for every three minutes of faults with outages and cut pulses between them. It's also checked for any one or two of twelve lines, and for each number of twelve clocks missing.
- Proved: a visit marks its own line as faulty exactly when it finds a fault, and nothing else marks a line. The mark stays through any pulses and log entries until that line is signed off, and while it's there the run needs inspection.
- Tested: the printed list has every line whose last logged visit says `still faulty`, and no line that was given no fault, under generated mishaps and visits.

**9. A run exits with 0 or 1 only if its whole report was written, and with 1 exactly when something is on the list.**
- Proved: a run that finishes, and whose output was written, exits with 1 if the memory or any line has a finding, from a pulse or a visit as in rule 8, and otherwise with 0.
- Tested: the exit code agrees with the printed list, in each test of rule 8.
- Proved: a run that finishes exits with 0 or 1 only if the runtime has confirmed, after the last print, that no output was lost. If some was, it exits with 101, or with 141 if a pipe's reader has gone.
- Tested, on the built program: the exit code and the one message, with a full disk, one that fills partway and a closed standard output, for healthy and faulty runs.

**10. A dial that's out of step keeps its line listed.**
- Proved, one pulse at a time: a dial that's in step falls behind only if it's unplugged during a whole pulse, whose current then reads as clocks missing. This assumes that a whole pulse is long enough to move a clock.
- Proved: only a visit takes a line off the list. It does so exactly when it finds no fault, and only with every dial set as in rule 11.
- Tested: under generated mishaps and visits, a dial that ends up wrong was unplugged during or after its line's last visit, and a whole pulse has shown a missing clock since the line was last signed off.

**11. No dial gains or loses a step after a signing off.**
- Proved: a visit sets each plugged-in dial to the position of its line's last pulse that got through, and moves no other dial. A pulse gets through if it's whole, and reads as neither a short nor an open line. The dial is left ready for the next pulse, and from then on falls behind only as in rule 10.
- Tested: the master goes on from that same position, so the dials end up right. Visits come at the times and in the order that a model gives, and change nothing else in the log, for generated mixes and for visits in each millisecond of a beat.

**12. Replacing the memory never loses the hands.**
- Proved: before a memory is taken out, the positions that a restart would find in it are put in the master's settings, with no writes. A new memory is blank, and a restart with a blank memory finds the positions in the settings. These aren't joined into one claim, so it's only tested that the next restart is given those settings.
- Tested: the master goes on from where it would after an outage, for a replacement in each millisecond of a beat, even as the memory wears out. The dials end up right with a cut or another replacement in each millisecond of the first save, and under generated mixes with memories that wear out.

**13. No dial takes more steps in a minute's beats than its pace.**
- Proved: the master has the scenario's pace for each line, and a saved position moves only in a beat that its line's pace allows, by one step. Those are the beats that NOTES.md gives. A minute has as many as the pace, or all of its beats if that's fewer, and its first beat is always one.
- Tested: that the dials themselves keep to the pace, with repeats and tries, under generated mishaps and visits, and when a cut step is repeated in the next minute. With slow saves, the pulses do.
- Counted once: a cut pulse's step that a lineman undoes, and the repeat makes again.

Only tested: reading scenarios, telling the master the memory's size and where the hands were installed, the simulated station's timing and readings, working out whether an outage, a fault or an unplugging covers a given moment, passing each pulse on to its line's clocks, printing the paces, the log and the inspection list, passing the master's log entries and readings, and the lineman's findings, on to the inspection list, and which stations are refused.

Ten years of 8 lines and 40 dials, with 100,000 outages, take about 4 seconds. The master wakes in every beat while a line hurries, so ten years in which 8 lines spend half of the time hurrying at a pace of 2 take about 20.

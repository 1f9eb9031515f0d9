# Station Clock Pulse Master

Drives lines of simulated pulse-stepped clocks through a history of outages and faults. It keeps the hands' positions in a small EEPROM that wears out, hurries or waits after each outage, and prints a log and the dials that need inspection.

    stet build
    tmp/main examples/storm.txt
    tmp/main --pulses < examples/storm.txt    # also logs every pulse and its current

The first run prints [examples/storm.expected](examples/storm.expected). The exit code is 0 if all is well, 1 if something needs inspection, and 2 if the scenario can't be read or can't work.

## Scenarios
A scenario has one statement on each line, and `#` starts a comment. It needs `run`, `supply` and at least one `line`. A line has to be declared before it's named. Outages and faults may overlap, and come in any order.

| Statement | Meaning |
|-|-|
| `run 2027-01-08 06:00 for 26h` | The time to simulate |
| `supply 100mA` | The most that the supply can give |
| `memory 256 bytes 100000 writes` | The EEPROM's size, up to 65,536, and each byte's life. The default is 1024 and 100000 |
| `line up 12mA north south` | A line, the current of one clock's coil, and its dials |
| `hands up 5:50` | What the line shows at the start, if that isn't the right time |
| `outage 2027-01-08 07:15:00.728 for 2h10m` | A power cut |
| `short up 2027-01-08 11:00 for 25m` | A short across the line |
| `open up 2027-01-08 12:00 for 90s` | A broken wire |
| `unplug up north 2027-01-08 14:00 for 7d` | One clock is off the line |

## How it works
- **Beats.** The lines are packed into groups that the supply can drive at once. A beat has time for one save and a 500 ms pulse for each group, and a hurrying line steps once in each. There are at most 60 beats in a minute, and a station that can't fit 2 is refused.
- **Cuts.** A position is saved before its pulse is sent, and its polarity follows from whether the minute is even. After an outage the master repeats that pulse, which moves only the clocks that missed it.
- **Current.** A line's driver is limited to one coil more than the line should draw, and that much of the supply is set aside for it. A short or an open line is held and tried each minute, and then catches up. A line that has lost only some clocks goes on.
- **Memory.** Records of ten bits a line go around a ring of slots. Each byte is read back, and a worn slot is passed over. If a restart finds a slot half written, the clock picks where the ring goes on, so that cut saves don't all wear the same slot.

The master is src/master.stet and what it imports, and reaches its devices through src/hardware.stet. src/station.stet simulates them.

## What's proved, and what's tested
Proved:
- The current limits of the pulses that are on together never add up to more than the supply that the master was given.
- Every pulse has the polarity of its line's saved position, and each position has the opposite polarity to the one before.
- A saved position moves one step at a time, and never while its line is owed a pulse. A line is owed one after a restart, after a step is saved, and after a pulse that read as a short or an open line.
- A line that isn't owed a pulse steps exactly when the plan is to hurry. The plan names the first beat in which either hurrying or waiting would be right, and chooses a way that is. Telling the right time, and keeping to those beats, are only tested.
- A reading within half a coil's current of a full line, an empty one or one with clocks missing is diagnosed as that, and one at the driver's limit as a short.
- A record's bytes read back as they were written, and a save never writes in the slot that it holds to be the newest. Finding that slot after an outage is only tested.

Tested:
- No clock gains or loses, with a cut in every millisecond of a beat, and under generated mixes of outages and faults.
- A save that's cut at any byte, leaving any value there, gives the old positions or the new. Wear is even, and worn bytes lose nothing.
- Faults reach the log and the inspection list. Reading scenarios and printing are only tested too.

Checked at run time: the simulated supply stops the program if the current that's really drawn goes over its limit.

Ten years of 8 lines and 40 dials, with 100,000 outages, take about 4 seconds.

# Notes

## Open questions
- **Should the clocks stop when the memory wears out?** They do. A master that went on without saving would come back from the next outage believing in old positions, and set every dial wrong without knowing it.
- **Should a line go on when only some of its clocks answer?** It does, so that the other dials stay right. The current shows how many clocks are missing but not which, so the whole line is listed for inspection.
- **May a line use the whole supply?** Not quite. It needs one coil's current to spare, or a short would look like a healthy line, so a station without that is refused.
- **Should every restart pick a new place in the ring?** Only one that finds a half-written slot does. A cut that leaves its byte as it was leaves no trace, so a series of them wears out one byte while the rest are new, against rule 5. In the simulation one cut in 256 is like that, but on a real chip most might be. Picking at every restart would cure it, but then ordinary outages would make wear even only by chance.
- **Should a memory with only a few slots be refused?** Two are accepted. Every cut save then lands on the same one, so 150 cuts in a row stop the clocks for good in a 100-write memory. In any ring, a worn slot also passes its share of the cut saves to the next.
- **Should a record carry a checksum?** It has none, since a simulated byte changes only when it's written. If a real one decayed, the master could set a line wrong without knowing it.
- **Does a clock need a rest between steps?** A simulated one doesn't. A group is pulsed as soon as those before it are done, so a hurrying line's steps can be just 0.55 s apart. A fixed place in the beat for each group would keep them a second apart, but pulse some lines later.
- **Is a quick grouping of the lines good enough?** Each line, heaviest first, goes in the first group with room. Six lines can take 3 groups where 2 would do, and so hurry more slowly, and a station that needs nearly 60 groups may be refused though it could work. Finding the best grouping needs a search that can be very slow.
- **Should a fault that lasts through an outage count once?** The inspection list counts it each time that it's logged, so one short that spans two outages reads "3 times". The master can't tell whether it cleared in the dark.

## Rules that must always hold
1. No clock steps twice for one minute, or misses one, wherever the power is cut. An interrupted pulse is repeated with the same polarity.
2. A line hurries or waits, whichever shows the right time sooner.
3. The pulses that are on together never draw more than the supply's limit, even into a short.
4. A power cut, even in the middle of a save, never makes the master forget where the hands are.
5. No part of the memory wears out long before the rest, even if saves are cut again and again. Rule 4 comes first, so the slot that holds the newest record takes no wear until another save finishes.
6. A short, a broken wire or a missing clock that spoils a whole pulse is reported, and a healthy line never is. A pulse that's cut off by an outage gives no reading and is repeated, so a fault that meets only that pulse isn't reported.

## Other rules
- The master has a battery clock that's always right. Times have no zone and no summer time.
- Dials have twelve hours. If hurrying and waiting would end in the same beat, the line waits.
- A save that has to pass over many worn slots can overrun its beat. A hurrying line then loses that beat, and the log gives a new time if it will be right in a later minute.
- The last pulse is repeated at every power-on, including the first, in a beat of its own. Plans are made in the next beat.
- A fault during any part of a pulse counts for the whole pulse. One that meets no pulse goes unnoticed, and does no harm. If several meet one pulse, a break hides a short, and either hides a missing clock.
- A fault is logged when it appears or changes, and again after an outage. It stays on the inspection list even if it clears.
- A line whose clocks are all unplugged reads as open, so it's held and loses nothing.
- A clock that was unplugged while others went on stays slow. Nobody resets it during a run.
- A dial that's wrong at the end only because of an outage shows in the table of dials, but doesn't need inspection.
- A beat that starts by the end of the run is finished. An outage or a fault that begins after the end is ignored. Each run begins with a blank memory.
- A current is from 1 to 1,000,000 mA, and a run has to end by the year 9999. The log's timestamps stop there too, even if the last beat runs over.

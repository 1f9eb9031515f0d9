# Notes

## Open questions
None.

## Rules that must always hold
1. No clock steps twice for one minute, or misses one, wherever the power is cut. An interrupted pulse is repeated with the same polarity.
2. A line hurries at its own pace or waits, whichever shows the right time sooner.
3. The pulses that are on together never draw more than the supply's limit, even into a short.
4. A power cut, even in the middle of a save, never makes the master forget where the hands are.
5. No part of the memory wears out long before the rest, even if saves are cut again and again. Rule 4 comes first, so the slot that holds the newest record takes no wear until another save finishes. The one exception is a series of cuts that each leave their byte as it was. They leave no trace, so they all wear the same slot, and the cost is that one slot.
6. A short, a broken wire or a missing clock that spoils a whole pulse is reported, and a healthy line never is. A pulse that's cut off by an outage gives no reading, so the master doesn't report a fault that meets only such a pulse, or no pulse at all.
7. No dial is dropped from a scenario because its name has a `#`, and no dial's name has a comma or a double quote, or is in the form of a date. That form is, as a whole, four digits, a hyphen, two digits, a hyphen and two digits, whether or not there's such a day.
8. The inspection list has exactly what's outstanding. So a line whose last visit found it faulty is on it, and a line that never had a fault isn't.
   - A line is listed with each fault that whole pulses showed since it was last signed off, even one that has cleared, and with its true count and first time since then.
   - If there's no such fault, but a visit since then found the line faulty, it's listed in its usual place with one row and no count: `found faulty by a visit at` the logged time of the first such visit.
   - The memory is listed just if the one fitted last has worn out, with the first time that it did.
9. A run exits with 0 or 1 only if its whole report was written, and then with 1 exactly when the list has a line or the memory on it.
10. A dial that has fallen out of step with its line keeps that line on the inspection list until a visit has set it.
11. Once its line is signed off, no dial gains or loses a step until one is next unplugged, whenever the visit came.
12. Replacing the memory never loses where the hands are.
13. No dial takes more steps in one minute's beats than its line's pace. What a lineman moves by hand isn't a step, and a step that he undoes, and the repeat makes again, counts once against the pace.

## Other rules
- The master has a battery clock that's always right. Times have no zone and no summer time.
- Dials have twelve hours. If hurrying and waiting would end in the same beat, the line waits.
- A clock needs no rest between steps. A group is pulsed as soon as those before it are done, so a hurrying line's steps can be just 0.55 s apart.
- Each line, heaviest first, goes in the first group with room. So a station may hurry more slowly than it could, or be refused though it could work.
- A station is refused if the supply can't give one of its lines the extra coil's current that shows a short.
- The clocks stop when the memory wears out, since steps that weren't saved would be forgotten in the next outage. They go again when it's replaced. A restart tries the old one again, and takes any step that it can still save. A memory isn't listed until a save has failed, however many of its writes are used.
- A memory of two slots is accepted, though every cut save then lands on the same one.
- Records have no checksum, so a byte that decayed could set a line wrong unnoticed. A simulated one never does.
- A save that has to pass over many worn slots can overrun its beat. A hurrying line then loses that beat, and the log gives a new time if it will be right in a later minute.
- The last pulse is repeated at every power-on, including the first, in a beat of its own. Plans are made in the next beat.
- A pulse is cut if an outage begins at the very moment that it ends, since the master can't read it.
- A fault during any part of a pulse counts for the whole pulse. If several meet one pulse, a break hides a short, and either hides a missing clock.
- A fault is logged when it appears or changes. Each number of missing clocks is a fault of its own, and a fault's time is when its pulse ended.
- A line whose clocks are all unplugged reads as open, so it's stopped and loses nothing.
- A clock that was unplugged while others went on stays slow until a visit sets it.
- A dial that's wrong at the end only because of an outage shows in the table of dials, but doesn't need inspection.
- A beat that starts by the end of the run is finished. An outage or a fault that begins after the end is ignored. Each run begins with a blank memory.
- White space is ASCII's, both between words and before a comment. A no-break space is part of a name, so a `#` after one is refused.
- A current is from 1 to 1,000,000 mA, and a run has to end by the year 9999. The log's timestamps stop there too, even if the last beat runs over.

### Paces
- A pace is a whole number, given at most once for a line. One that's at least the number of beats in a minute changes nothing.
- With B beats in a minute, numbered from 0, a line with a pace of N steps only in those numbered i × B ÷ N, rounded down, for i from 0 to N − 1. A beat that it misses isn't made up.
- The repeat after an outage, and the try each minute on a shorted or open line, take no notice of the pace.
- The log says `hurrying until` when the plan is made, even if the line doesn't step in that beat, and gives the minute in which it will be right at its pace.
- If a slow save loses a minute's first beat, a line that was right takes that minute's step in the next of its own beats, and logs nothing. If the minute has none left, it starts to hurry in the next.
- After the output's first line, each line whose pace is below B is named with its pace, in the order declared.

### Visits
- A visit takes no time and needs no power. It repairs no fault, and changes no pulse and nothing that the master logs.
- The lineman sets each plugged-in dial to the position of the line's last pulse that got through: one that wasn't cut, and read as neither a short nor an open line. Before any, that's the line's starting hands. This may set a dial back. Each dial that he moves is logged, in the order declared.
- A visit finds the line faulty if it's shorted, broken or has a dial unplugged at that moment. A fault that ends at that very moment is over, and one that begins then has begun.
- After a signing off, faults are counted and timed afresh, even if no healthy pulse came between. The master knows nothing of the visit, so such a fault can be listed without being logged again.
- If a pulse is on the line, even one that starts at that very moment, the visit happens when the pulse ends or is cut, and is logged and judged then. It waits again if the line's next pulse starts just then.
- A visit comes after all else at its moment. Visits at one moment go in the order that their lines were declared.
- A visit whose given time is before the run's start or after its end is ignored. One that a pulse puts off until after the end still happens.

### Replacing the memory
- A blank memory of the same size and rating goes in at the end of the replacement, unless that moment is before the run's start or after its end. The log gives the old one's most worn byte, ahead of any `power on` at that moment. Two replacements that end together fit two memories.
- The master goes on from the positions that a restart would have found in the old memory. Carrying them over takes no time and no writes, and they outlast outages and replacements that come before the first save.
- The summary's `Memory:` line is about the one fitted last.

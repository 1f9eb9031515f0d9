# Notes

## Open questions
- **Should the clocks stop when the memory wears out?** They do. A master that went on without saving would come back from the next outage believing in old positions, and set every dial wrong without knowing it.
- **Should a line go on when only some of its clocks answer?** It does, so that the other dials stay right. The current shows how many clocks are missing but not which, so the whole line is listed for inspection.

## Rules that must always hold
1. No clock steps twice for one minute, or misses one, wherever the power is cut. An interrupted pulse is repeated with the same polarity.
2. A line hurries or waits, whichever shows the right time sooner.
3. The pulses that are on together never draw more than the supply's limit, even into a short.
4. A power cut, even in the middle of a save, never makes the master forget where the hands are.
5. No part of the memory wears out long before the rest.
6. A short, a broken wire or a missing clock that spoils a pulse is reported, and a healthy line never is.

The lines are pulsed in 2 groups, and can hurry at 57 steps a minute.

2027-01-08 06:00:00.000  power on
2027-01-08 06:00:00.000  platform-1: repeating the + pulse for 6:00
2027-01-08 06:00:00.000  platform-2: repeating the + pulse for 6:00
2027-01-08 06:00:00.000  tower: repeating the - pulse for 6:07
2027-01-08 06:00:01.000  platform-1: right at 6:00
2027-01-08 06:00:01.000  platform-2: right at 6:00
2027-01-08 06:00:01.052  tower: shows 6:07, 7 min fast; waiting until 06:07
2027-01-08 06:07:00.000  tower: right at 6:07
2027-01-08 07:15:00.728  platform-1: - pulse cut off after 200 ms
2027-01-08 07:15:00.728  platform-2: - pulse cut off after 200 ms
2027-01-08 07:15:00.728  POWER FAILED
2027-01-08 09:25:00.728  power on
2027-01-08 09:25:01.052  platform-1: repeating the - pulse for 7:15
2027-01-08 09:25:01.052  platform-2: repeating the - pulse for 7:15
2027-01-08 09:25:01.052  tower: repeating the - pulse for 7:15
2027-01-08 09:25:02.105  platform-1: shows 7:15, 130 min slow; hurrying until 09:27
2027-01-08 09:25:02.105  platform-2: shows 7:15, 130 min slow; hurrying until 09:27
2027-01-08 09:25:02.105  tower: shows 7:15, 130 min slow; hurrying until 09:27
2027-01-08 09:27:20.527  tower: right at 9:27
2027-01-08 09:27:21.027  platform-1: right at 9:27
2027-01-08 09:27:21.027  platform-2: right at 9:27
2027-01-08 11:03:01.028  platform-2: FAULT: short circuit (36 mA); trying again each minute
2027-01-08 11:28:01.024  platform-2: current is normal again
2027-01-08 11:28:01.052  platform-2: shows 11:03, 25 min slow; hurrying until 11:28
2027-01-08 11:28:26.831  platform-2: right at 11:28
2027-01-08 14:01:01.028  platform-1: FAULT: 1 of 3 clocks missing (24 mA); driving the rest
2027-01-08 14:41:01.028  platform-1: current is normal again
2027-01-08 19:30:20.000  POWER FAILED
2027-01-09 07:22:20.000  power on
2027-01-09 07:22:21.052  platform-1: repeating the + pulse for 7:30
2027-01-09 07:22:21.052  platform-2: repeating the + pulse for 7:30
2027-01-09 07:22:21.052  tower: repeating the + pulse for 7:30
2027-01-09 07:22:22.105  platform-1: shows 7:30, 8 min fast; waiting until 07:30
2027-01-09 07:22:22.105  platform-2: shows 7:30, 8 min fast; waiting until 07:30
2027-01-09 07:22:22.105  tower: shows 7:30, 8 min fast; waiting until 07:30
2027-01-09 07:30:00.000  platform-1: right at 7:30
2027-01-09 07:30:00.000  platform-2: right at 7:30
2027-01-09 07:30:00.000  tower: right at 7:30

Dials at 2027-01-09 08:00:00.000:
  platform-1  north   8:00  right
  platform-1  middle  7:20  40 min slow
  platform-1  south   8:00  right
  platform-2  north   8:00  right
  platform-2  south   8:00  right
  tower       face    8:00  right

Supply: 72 mA at most, of 100 mA.
Memory: 38 of 100,000 writes used on the most worn byte.

To inspect:
  platform-1: north, middle, south
    1 of 3 clocks missing at 2027-01-08 14:01:01.028
  platform-2: north, south
    short circuit at 2027-01-08 11:03:01.028

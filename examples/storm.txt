# A stormy day and night at a hill station.
run 2027-01-08 06:00 for 26h
supply 100mA
memory 256 bytes 100000 writes

line platform-1 12mA north middle south
line platform-2 12mA north south
line tower      45mA face

# Somebody set the tower by a fast watch.
hands tower 6:07

# The first cut comes 200 ms into the platforms' pulse, when only some clocks have stepped.
# The second lasts nearly a full turn of the dial.
outage 2027-01-08 07:15:00.728 for 2h10m
outage 2027-01-08 19:30:20 for 11h52m

# Snow gets into a junction box, and a painter takes a clock down.
short platform-2 2027-01-08 11:02:30 for 25m
unplug platform-1 middle 2027-01-08 14:00:30 for 40m

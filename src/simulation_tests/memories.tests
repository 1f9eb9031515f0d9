// Simulated runs in which the memory wears, and then ones in which it's replaced.
import ../logbook { Event }
import ../mishaps { Calls, Mishaps, ShortLife, expected_visits, script, six, span_text, start_text }
import ../simulation { Outcome, run_three_lines }

test "when the memory wears out, the clocks stop where it says, even after an outage" {
  run = run_three_lines("72h", "memory 33 bytes 10 writes\noutage @ 08:00 for 1h")
  expect run.all_show(390)
  expect run.log.entries.count(((_, event)) => event == :memory_worn_out) == 2
}

test "an outage in every save for five hours doesn't wear out one part of the memory" {
  // The power is back two seconds before each minute, and fails again in its save's first byte.
  outages = List.filled_by(300, index => "outage {start_text(1 + index, 2)} for 57.998s")
  run = run_three_lines("6h", "memory 330 bytes 100 writes\n{outages.join("\n")}")
  expect run.all_show(0)
  expect run.log.entries.count(((_, event)) => event == :power_failed) == 300

  // An even share of 300 cut saves and 360 whole ones, among 30 slots, is 22.
  expect run.station.chip.worst_wear() <= 33
}

// Returns the position that the master went on from, at each restart of each line.
fn Outcome.restarts(self) -> List<(Moment, Event)> {
  @log.entries.filter(((_, event)) => event is :line(_, :repeating(_)))
}

// Returns when each memory was taken out, and the writes to its most worn byte.
fn Outcome.replacements(self) -> List<(Duration, Int)> {
  @log.entries.filter_map(((time, event)) => {
    if event is :memory_replaced(worst_wear, _) { (time - six, worst_wear) } else { none }
  })
}

test "a replacement in any millisecond of a beat goes on from where an outage would" {
  // The second of these wears out in the very save that's cut.
  memory = each("memory 1024 bytes 100 writes", "memory 22 bytes 1 writes")
  for ms in 0..1100 {
    span = span_text((3, ms), (0, 999))
    replaced = run_three_lines("4m30s", "{memory}\nreplace memory {span}")
    expect replaced.restarts() == run_three_lines("4m30s", "{memory}\noutage {span}").restarts()
    expect replaced.all_show(364)
  }
}

test "the positions outlast a cut in a new memory's first save, and another replacement" {
  interruption = each("outage", "replace memory")
  for ms in 0..60 {
    run = run_three_lines(
      "10m",
      "replace memory @ 06:02:30 for 1s\n{interruption} {span_text((3, ms), (1, 0))}",
    )
    expect run.all_show(370)
  }
}

test "a memory is replaced from the run's start to its end, once for each statement" {
  expect run_three_lines("10m", "replace memory @ 05:00 for 3599999ms").replacements() == []
  expect run_three_lines("10m", "replace memory @ 05:00 for 1h").replacements() == [(0s, 0)]
  expect run_three_lines("10m", "replace memory @ 06:09 for 1m").replacements() == [(10m, 1)]
  expect run_three_lines("10m", "replace memory @ 06:09 for 60001ms").replacements() == []

  // The power doesn't come back for these, which are given out of order.
  dark = "outage @ 06:01:30 for 1h\n" + "replace memory @ 06:07 for 1m\n".repeat(2)
  run = run_three_lines("10m", "{dark}replace memory @ 06:03 for 1m")
  expect run.replacements() == [(4m, 1), (8m, 0), (8m, 0)]
  expect run.station.chip.worst_wear() == 0
}

test "however memories wear out and are replaced, no dial is lost" (
  mishaps: Mishaps,
  calls: Calls,
  writes: ShortLife,
) {
  // A memory lasts for two saves or more, so a new one every few seconds lets the lines catch up.
  spares = List.filled_by(60, index => "replace memory {start_text(8, index * 5000)} for 1s")
  statements = "memory 22 bytes {writes} writes\n{spares.join("\n")}"
  run = run_three_lines("13m30s", "{statements}\n{script(mishaps, calls)}")
  run.expect_no_dial_lost(mishaps, expected_visits(mishaps, calls, run.log), 373)
}

// Simulated runs with shorts, breaks and unplugged dials: what they do to the clocks and the
// supply, and then which of them are reported.
import ../current { Fault }
import ../dial
import ../logbook { LineEvent }
import ../mishaps { Harm, Mishap, Mishaps, Track, script, spoiler }
import ../simulation { run_three_lines }

test "lines catch up after a short and a break, which don't disturb their neighbor" {
  run = run_three_lines("1h", "short up @ 06:05 for 30m\nopen down @ 06:10:00.300 for 7m")
  expect run.all_show(420)
  expect run.faults(0) == [:faulty(:short, 50), :healthy]
  expect run.faults(1) == [:faulty(:open, 0), :healthy]
  expect run.faults(2) == []
}

test "with every line shorted, the supply is at its limit and no further" {
  run = run_three_lines(
    "5m",
    ["up", "down", "hall"].map(name => "short {name} @ 06:00 for 1h").join("\n"),
  )
  expect run.station.peak_current == 80 and run.all_show(360)
}

test "an unplugged clock is reported, and only it falls behind" {
  run = run_three_lines("1h", "unplug up c @ 06:10:30 for 4m")
  expect run.dials() == [420, 420, 416, 420, 420, 420, 420]
  expect run.faults(0) == [:faulty(:missing(1), 30), :healthy]
}

test "after any troubles, each dial is right unless it was unplugged and reported" (
  mishaps: Mishaps,
  hands: dial.Position,
) {
  statements = "memory 22 bytes 9999 writes\nhands down {dial.text(hands)}"
  run = run_three_lines("30m", "{statements}\n{script(mishaps)}")
  for track in Track.all {
    faults = run.faults(Int(track))
    expect mishaps.any(mishap => mishap.is_fault_of(track)) or faults == []

    // No more clocks can be missing than were ever out, and the current is that of the rest.
    clocks = run.station.wires[Int(track)].clocks
    was_out = List.filled_by(clocks.size, place => mishaps.any(one => one.unplugs(track, place)))
    is_reported = faults.any(event => {
      event is :faulty(:missing(count), drawn)
        and count <= was_out.count(is_out => is_out)
        and count < clocks.size
        and drawn == (clocks.size - count) * track.coil
    })

    for place, clock in clocks {
      expect clock.hands == 390 or (was_out[place] and is_reported)
    }
  }

  expect run.dials().size == 7 and run.station.peak_current <= 80
}

// Expects each line's reports to be just the changes in what spoils its whole pulses.
fn expect_exact_reports(mishaps: [Mishap]) {
  run = run_three_lines("10m", script(mishaps))
  for track in Track.all {
    var expected = List<(Moment, Fault?)>()
    var reported = List<(Moment, Fault?)>()
    var known: Fault? = none
    cuts = run.log.entries.filter(((_, event)) => event == :power_failed).map(((time, _)) => time)
    for (time, event) in run.log.entries {
      if event == :power_on { known = none }
      if event is not :line(index, detail) or index != Int(track) { continue }
      if detail is :faulty(fault, _) { reported.push((time, fault)) }
      if detail is :healthy { reported.push((time, none)) }
      if detail is :pulsed(_, _) and not cuts.any(cut => time <= cut <= time + 500ms) {
        fault = spoiler(mishaps, track, time)
        if fault != known { expected.push((time + 500ms, fault)) }
        known = fault
      }
    }

    expect reported == expected
  }
}

test "on every line, what spoils a whole pulse is reported, and nothing else is" (
  mishaps: Mishaps,
) {
  expect_exact_reports(mishaps)
}

test "a fault of one millisecond is reported just if it meets a pulse, on any line" {
  track = each(Track.all)
  harm = each(Harm.short(track), :open(track), :unplug(track, 1))
  for ms in 0..1100 {
    expect_exact_reports([Mishap { harm, from: (2, ms), length: (0, 0) }])
  }
}

test "a fault that meets only a cut pulse isn't reported, and one that meets its repeat is" {
  (trouble, report) = each(
    ("short up", LineEvent.faulty(:short, 50)),
    ("open up", :faulty(:open, 0)),
    ("unplug up b", :faulty(:missing(1), 30)),
  )

  cut = "outage @ 06:02:00.900 for 5s"
  brief = run_three_lines("10m", "{cut}\n{trouble} @ 06:02 for 1s")
  expect brief.events(0).any(((_, event)) => event is :interrupted(_, _))
  expect brief.faults(0) == [] and brief.all_show(370)

  lasting = run_three_lines("10m", "{cut}\n{trouble} @ 06:02 for 10s")
  expect lasting.faults(0) == [report, :healthy]
}

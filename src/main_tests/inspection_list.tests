// The printed inspection list and the exit code, against a model that works them out from the
// mishaps and visits alone.
import server/scenarios
import ../main { run_tool }
import ../mishaps {
  Call, Calls, Harm, Mishap, Mishaps, ShortLife, Track, expected_visits, last_sign_off, moment_text,
  script, six, spoiler, three_lines,
}
import ../simulation

with scenarios

// Works out a line's part of the inspection list from the mishaps, and not from what the master
// saw.
fn expected_entries(
  mishaps: [Mishap],
  track: Track,
  pulses: [Moment],
  first_faulty_visit: Moment?,
) -> Text {
  series = pulses.chunks_by(pulse => spoiler(mishaps, track, pulse)).map(chunk => chunk[0])
  var entries = ""
  for shown, starts in series.group_by(pulse => spoiler(mishaps, track, pulse)) {
    fault = shown else continue
    name = match fault {
      :short => "short circuit"
      :open => "no clock answers"
      :missing(count) => "{count} of {track.dials.size} clocks missing"
    }

    times = if starts.size > 1 { " {starts.size} times, first" } else { "" }
    entries.add("    {name}{times} at {moment_text(starts[0] + 500ms)}\n")
  }

  if entries.is_empty() {
    visit = first_faulty_visit else return ""
    entries.add("    found faulty by a visit at {moment_text(visit)}\n")
  }

  "  {track.name}: {track.dials.char_list().map(name => "{name}").join(", ")}\n{entries}"
}

// Expects the output to end with just this list, and the exit code to say whether it's empty.
fn expect_list(input: Str, list: Str) {
  result = run_tool(input)
  expect (result.exit_code, result.stdout.cut_text("most worn byte.\n\n").1)
    == if list.is_empty() { (0, "Nothing needs inspection.\n") } else { (1, "To inspect:\n{list}") }
}

fn ten_minutes(mishaps: [Mishap], statements: Str, calls: [Call]) -> Text {
  three_lines("10m", "{statements}\n{script(mishaps, calls)}")
}

fn expect_exact_list(mishaps: [Mishap], statements: Str = "", calls: [Call] = []) {
  input = ten_minutes(mishaps, statements, calls)
  log = simulation.outcome_of(input).log

  var list = ""
  fitted = mishaps.filter(mishap => mishap.harm == :replacement).map(mishap => mishap.end()).max()
  outstanding = log.entries.filter(((moment, _)) => moment >= (fitted else six))
  if outstanding.first_where(((_, event)) => event == :memory_worn_out) is some((moment, _)) {
    list.add("  the memory, and then every dial\n    worn out at {moment_text(moment)}\n")
  }

  visits = expected_visits(mishaps, calls, log)
  for track in Track.all {
    since = last_sign_off(visits, track)
    counted = log.pulses(track).filter(pulse => not pulse.is_cut and pulse.end > since)
    found = visits.first_where(visit => {
      visit.track == track and not visit.is_signed_off and visit.time >= since
    })

    list.add(expected_entries(mishaps, track, counted.map(pulse => pulse.start), found?.time))
  }

  expect_list(input, list)
}

test "the list has each series of whole pulses that show a fault, and nothing else" (
  mishaps: Mishaps,
) {
  expect_exact_list(mishaps)
}

test "any three minutes of faults are counted right, whatever comes between them" {
  conditions: List<List<Harm>> = [
    [],
    [:short(:up)],
    [:open(:up)],
    [:unplug(:up, 0)],
    [:unplug(:up, 0), :unplug(:up, 1)],
  ]

  var mishaps = List<Mishap>()
  for minute in 0..3 {
    for harm in conditions[each(0..conditions.size)] {
      mishaps.push(Mishap { harm, from: (minute, 2399), length: (1, 0) })
    }

    // Before the second and the third, the power may fail between pulses or in the middle of one.
    if minute > 0 and each(false, true) {
      from = each((minute, 2399), (minute + 1, 800))
      mishaps.push(Mishap { harm: :outage, from, length: (0, 0) })
    }
  }

  expect_exact_list(mishaps)
}

test "after any visits, the list has just what each line has shown since it was signed off" (
  mishaps: Mishaps,
  calls: Calls,
) {
  expect_exact_list(mishaps, calls: calls)
}

test "a fault that returns just after a visit is listed afresh" {
  harm = each(Harm.short(:up), :open(:up), :unplug(:up, 0))
  mishaps = [
    Mishap { harm, from: (0, 2000), length: (1, 0) },
    Mishap { harm, from: (1, 2200), length: (1, 0) },
  ]

  // The first ends at 2001 ms, and no pulse comes between the two.
  call = Call { track: :up, minute: 1, offset: each(2000, 2001, 2199, 2200) }
  expect_exact_list(mishaps, calls: [call])
}

// These are the ways for a line to get no pulses, so that only the lineman can find its fault.
table Lull        | statements: Str {
  waiting         | "hands up 6:20\npace up 2\nhands down 6:03\nhands hall 6:06"
  dark            | "outage @ 06:00:02 for 3m"
  dark_throughout | "outage @ 05:00 for 2h"
  worn_out        | "memory 22 bytes 1 writes"
}

test "the list is exact when lines get no pulses between their visits" (
  mishaps: Mishaps,
  calls: Calls,
  lull: Lull,
) {
  expect_exact_list(mishaps, lull.statements, calls)
}

test "a line whose last visit found it faulty is listed, and one that never had a fault isn't" (
  mishaps: Mishaps,
  calls: Calls,
  lull: Lull?,
) {
  result = run_tool(ten_minutes(mishaps, lull?.statements else "", calls))
  expect result.stderr == ""
  (log, list) = result.stdout.cut_text("To inspect:")
  for track in Track.all {
    is_listed = (list else "").contains("\n  {track.name}: ")
    last_visit = log.lines().last_where(entry => entry.contains("  {track.name}: visited; "))
    if last_visit is some(entry) and entry.ends_with("still faulty") {
      expect is_listed and result.exit_code == 1
    }

    if not mishaps.any(mishap => mishap.is_fault_of(track)) { expect not is_listed }
  }
}

test "a memory that wears out is listed first, with or without faults, outages and visits" (
  mishaps: Mishaps,
  calls: Calls,
  writes: ShortLife,
) {
  // After the late outage, a memory that's worn out already is logged again.
  statements = "memory 22 bytes {writes} writes\noutage @ 06:09:30 for 1s"
  expect_exact_list(mishaps, statements, calls)
}

test "of twelve lines, any one or two that break are listed, or all of them" {
  pair = if each(false, true) { [each(0..12), each(0..12)] } else { none }
  var input = "run 2027-01-08 06:00 for 1m\nsupply 240mA\n", list = ""
  for index in 0..12 {
    input.add("line l{index} 10mA d{index}\n")
    if pair is some(broken) and not broken.has(index) { continue }
    input.add("open l{index} 2027-01-08 06:00 for 1s\n")
    list.add("  l{index}: d{index}\n    no clock answers at 2027-01-08 06:00:00.500\n")
  }

  expect_list(input, list)
}

test "twelve clocks that go one by one, every hour, are listed as twelve faults" {
  dials = List.filled_by(12, index => "d{index}")
  var input = "run 2027-01-08 00:00 for 1d\nsupply 130mA\nline up 10mA {dials.join(" ")}\n"
  var list = "  up: {dials.join(", ")}\n"
  for index, name in dials {
    minute = (index + 1).zero_pad(2)
    for hour in 0..24 {
      input.add("unplug up {name} 2027-01-08 {hour.zero_pad(2)}:{minute} for {12 - index}m\n")
    }

    fault = if index < 11 { "{index + 1} of 12 clocks missing" } else { "no clock answers" }
    list.add("    {fault} 24 times, first at 2027-01-08 00:{minute}:00.536\n")
  }

  expect_list(input, list)
}

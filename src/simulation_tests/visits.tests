// Simulated runs with the lineman's visits: when each is made, and that it disturbs nothing.
import ../logbook { Event }
import ../mishaps {
  Call, Calls, Harm, Mishap, Mishaps, Track, Visited, expected_visits, script, six, start_text,
}
import ../simulation { Outcome, run_three_lines }

// Returns when a visit to `up` at this time sets the dial that's left behind in the first minutes.
fn time_of_visit(given: Str, troubles: Str = "") -> Duration? {
  run = run_three_lines("5m", "unplug up a @ 06:00:30 for 2m\nvisit up {given}\n{troubles}")
  run.events(0).first_where(((_, event)) => event is :dial_set(_)).map(((time, _)) => time - six)
}

test "a visit waits for a pulse on its own line, and not for a save or another line's pulse" {
  // The save ends at 44 ms, and the pulse on `down` at 544 ms.
  for ms in 0..1100 {
    expected = if 544 <= ms < 1044 { 1044 } else { ms }
    expect time_of_visit(start_text(4, ms)) == 4m + 1ms * expected
  }
}

test "a visit that waits for a pulse is made when that's cut, and needs no power" {
  outage = "outage @ 06:04:00.700 for 1h"
  expect time_of_visit("@ 06:04:00.600", outage) == 4m + 700ms
  expect time_of_visit("@ 06:05", outage) == 5m
}

test "a visit at the very end of a run is made, even if it has to wait for a pulse" {
  expect time_of_visit("@ 06:05") == 5m

  run = run_three_lines("240.6s", "unplug up a @ 06:00:30 for 2m\nvisit up @ 06:04:00.600")
  expect run.all_show(364)
}

test "in a long outage, visits and replacements are logged in order, with a tie's visit last" {
  visits = "visit up @ 06:05\nvisit up @ 06:04\nvisit up @ 06:03"
  run = run_three_lines("10m", "{visits}\noutage @ 06:01:30 for 1h\nreplace memory @ 06:02 for 2m")
  expect run.log.entries.last_items(4).map(((time, event)) => (time - six, event)) == [
    (3m, :line(0, :signed_off)),
    (4m, :memory_replaced(1, 100_000)),
    (4m, :line(0, :signed_off)),
    (5m, :line(0, :signed_off)),
  ]
}

fn is_of_visit(event: Event) -> Bool {
  event is :line(_, :dial_set(_) | :still_faulty | :signed_off)
}

// Expects the visits to be the model's, each after all else at its moment, and to change no more
// of the log or the memory.
fn Outcome.expect_visits(self, visits: [Visited], unvisited: Outcome) {
  verdicts = @log.entries.filter_map(((time, event)) => {
    if event is not :line(index, verdict) or verdict is not (:still_faulty | :signed_off) {
      return none
    }

    Visited { time, track: Track.all[index], is_signed_off: verdict is :signed_off }
  })

  expect verdicts == visits
  expect @log.entries.map(((time, event)) => (time, is_of_visit(event))).is_sorted()
  expect @log.entries.filter(((_, event)) => not is_of_visit(event)) == unvisited.log.entries
  expect @station.chip.writes == unvisited.station.chip.writes
}

fn expect_good_visits(mishaps: [Mishap], calls: [Call]) {
  run = run_three_lines("10m", script(mishaps, calls))
  unvisited = run_three_lines("10m", script(mishaps))
  visits = expected_visits(mishaps, calls, unvisited.log)
  run.expect_visits(visits, unvisited)
  run.expect_no_dial_lost(mishaps, visits, 370)
}

test "visits come when they should, disturb nothing, and leave no wrong dial off the list" (
  mishaps: Mishaps,
  calls: Calls,
) {
  expect_good_visits(mishaps, calls)
}

test "visits may come in any millisecond of a beat, even as it's cut or a fault comes or goes" {
  trouble = each(Harm.outage, :replacement, :short(:up), :open(:down), :unplug(:up, 1))
  behind = Mishap { harm: :unplug(:up, 0), from: (0, 2000), length: (2, 0) }
  for offset in 0..1100 {
    mishap = Mishap { harm: trouble, from: (3, 700), length: (0, 99) }
    calls = [Track.hall, :down, :up, :hall].map(track => Call { track, minute: 3, offset })
    expect_good_visits([behind, mishap], calls)
  }
}

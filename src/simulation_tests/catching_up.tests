// Simulated runs in which a wrong line hurries or waits. The later ones are checked, pulse for
// pulse, against a race between the two.
import ../dial { Pace }
import ../logbook { LineEvent }
import ../mishaps { Track, from_six, pace_text, six }
import ../simulation { Outcome, outcome_of, run_three_lines }

test "each line hurries or waits for itself, and is right in the minute that it promised" {
  run = run_three_lines("40m", "hands up 5:00\nhands down 6:10\nhands hall 6:14")
  expect run.all_show(400)
  for (line, plan, right) in [
    (0, LineEvent.hurrying(300, 60, six + 1m), 361),
    (1, :waiting(370, 710, six + 10m), 370),
    (2, :hurrying(374, 706, six + 12m), 372),
  ] {
    news = run.events(line).filter(((_, event)) => event is not :pulsed(_, _))
    expect news.size == 3 and news[1].1 == plan
    expect news[2].1 == :right(right) and news[2].0.round_down(1m) == six + 1m * (right - 360)
  }
}

test "an outage of nearly twelve hours is waited out, with no steps" {
  run = run_three_lines("12h", "outage @ 06:00:30 for 11h55m")
  expect run.all_show(360)
  expect run.events(0).count(((_, event)) => event is :pulsed(_, _)) == 2
}

test "a line that's left alone is right in the minute that its plan gave" (
  hands: dial.Position,
  power_on: u16,
) {
  run = run_three_lines(
    "20m",
    "hands up {dial.text(hands)}\noutage @ 06:00 for {Int(power_on) + 1}ms",
  )
  (right_at, _) = run.events(0).first_where(((_, event)) => event is :right(_))
    else panic("the line was never right")

  for (_, event) in run.events(0) {
    if event is :hurrying(_, _, until) | :waiting(_, _, until) {
      expect until == right_at.round_down(1m)
    }
  }
}

// What a line does to catch up. Beats and minutes are counted from six o'clock.
data CatchUp { hurries: Bool, right_in_minute: Int, pulsed_in_beats: List<Int> }

// Races a hurried dial against a stopped one, from the beat after the repeated pulse. The winner
// then steps once a minute, up to the last minute of the run.
fn best_catch_up(
  hands: Int,
  per_minute: Int,
  repeat_beat: Int,
  last_minute: Int,
  pace: Int = 60,
) -> CatchUp {
  own_beats = Set.of(List.filled_by(pace, step => step * per_minute / pace))
  var beat = repeat_beat, hurried = hands, pulses: List<Int> = [repeat_beat]
  loop {
    beat += 1
    right = (360 + beat / per_minute) % 720
    steps = own_beats.has(beat % per_minute)
    if steps {
      hurried = (hurried + 1) % 720
      pulses.push(beat)
    }

    if hands != right and not (steps and hurried == right) { continue }

    if hands == right { pulses.truncate(1) }
    for minute in beat / per_minute + 1..=last_minute { pulses.push(minute * per_minute) }
    return CatchUp {
      hurries: hands != right,
      right_in_minute: beat / per_minute,
      pulsed_in_beats: pulses,
    }
  }
}

// Reads what each line did from the log, and expects it to be right in the minute that it promised.
fn Outcome.catch_ups(self, per_minute: Int) -> List<CatchUp> {
  var news = @station.wires.map(_ => List<LineEvent>())
  var beats = @station.wires.map(_ => List<Int>())
  for (time, event) in @log.entries {
    :line(index, detail) = event else continue
    if detail is :pulsed(_, _) {
      minute = (time - six) / 1m
      beats[index].push(minute * per_minute + (time - six - 1m * minute) / (1m / per_minute))
    } else {
      news[index].push(detail)
    }
  }

  List.filled_by(news.size, index => {
    [:repeating(_), plan, :right(shown)] =
      news[index] else panic("expected one plan: {news[index]}")
    (:hurrying(_, _, until) | :waiting(_, _, until)) = plan else panic("expected a plan: {plan}")
    promised = (until - six) / 1m
    expect shown == (360 + promised) % 720
    CatchUp {
      hurries: plan is :hurrying(_, _, _),
      right_in_minute: promised,
      pulsed_in_beats: beats[index],
    }
  })
}

test "with few beats to a minute, each line catches up the sooner way, in the very beats that it should" {
  set_time_limit(120s)

  // The supply drives one line at a time, and one more line would leave fewer beats.
  (per_minute, count) = each((2, 59), (3, 39), (7, 16))
  repeat_beat = each(max(per_minute - 3, 0)..per_minute)

  // Between them, the runs try every lag from 2 to 719. A lag of 1 is an ordinary step.
  batch = each(0..718.ceil_div(count))
  hands = List.filled_by(count, index => {
    lag = 2 + (batch * count + index) % 718
    (360 + (repeat_beat + 1) / per_minute - lag).floor_mod(720)
  })

  var statements = "supply 20mA\noutage @ 05:00 for {1h + 1m / per_minute * repeat_beat}"
  for index, shown in hands {
    statements.add("\nline l{index} 10mA a\nhands l{index} {dial.text(shown)}")
  }

  minutes = 720 / per_minute + 10
  run = outcome_of(from_six("{minutes}m", statements))
  expect run.all_show((360 + minutes) % 720)
  for index, actual in run.catch_ups(per_minute) {
    expect actual == best_catch_up(hands[index], per_minute, repeat_beat, minutes)
  }
}

type RepeatBeat = Int where 0 <= it < 57
type Behind = Int where 2 <= it < 720

fn expect_best_catch_ups(paces: [Pace; 3], lags: [Behind; 3], repeat_beat: RepeatBeat) {
  hands = lags.map(lag => (360 + (repeat_beat + 1) / 57 - lag).floor_mod(720))
  var statements = "{pace_text(paces)}\noutage @ 05:00 for {1h + 1m / 57 * repeat_beat}"
  for track in Track.all {
    statements.add("\nhands {track.name} {dial.text(hands[Int(track)])}")
  }

  run = run_three_lines("370m", statements)
  expect run.all_show(10)
  for index, actual in run.catch_ups(57) {
    expect actual == best_catch_up(hands[index], 57, repeat_beat, 370, paces[index])
  }
}

test "each line catches up the sooner way for its own pace, in the very beats that it should" (
  paces: [Pace; 3],
  lags: [Behind; 3],
  repeat_beat: RepeatBeat,
) {
  expect_best_catch_ups(paces, lags, repeat_beat)
}

test "at every pace, a line changes from hurrying to waiting at just the right lag" {
  pace = each(2..=60)
  even = 720 - 720 / min(pace, 57)
  expect_best_catch_ups([pace; 3], [even - 1, even, even + 1], each(0, 30, 56))
}

// Proves how many steps a pace allows, and that a plan counts them right.
part of dial

// No minute has more beats that allow a step than the pace. The first is always among them, so a
// pulse that's still owed from the minute before takes the place of a step.
pub proof fn keeps_to_pace(pace: Pace, per_minute: BeatsPerMinute) {
  claim allowed_among(pace, per_minute, per_minute) == min(pace, per_minute)
  claim Beat { number: 0, per_minute }.allows_step(pace)

  counts_allowed_beats(pace, per_minute, per_minute)
}

// Counts the beats that allow a step, from the start of the current minute, by asking each in turn.
spec fn allowed_among(pace: Pace, per_minute: BeatsPerMinute, beats: Int) -> Int {
  if beats <= 0 { return 0 }
  last = Beat { number: (beats - 1) % per_minute, per_minute }
  allowed_among(pace, per_minute, beats - 1) + if last.allows_step(pace) { 1 } else { 0 }
}

// A plan counts on just the beats in which its line will step.
pub proof fn counts_allowed_beats(pace: Pace, per_minute: BeatsPerMinute, beats: Int) {
  require beats >= 0
  claim steps_allowed(pace, per_minute, beats) == allowed_among(pace, per_minute, beats)

  if beats > 0 {
    counts_allowed_beats(pace, per_minute, beats - 1)
    last = Beat { number: (beats - 1) % per_minute, per_minute }
    minutes_are_alike(pace, per_minute, (beats - 1) / per_minute, last.number)
    minutes_are_alike(pace, per_minute, (beats - 1) / per_minute, last.number + 1)
    counts_one_beat(pace, last)
  }
}

proof fn comes_before(pace: Pace, per_minute: BeatsPerMinute, step: Int, beat: Int) {
  require step >= 0 and beat >= 0
  claim (beat_of(pace, per_minute, step) < beat) == (step < steps_allowed(pace, per_minute, beat))
  claim beat_of(pace, per_minute, step) / per_minute == step / min(pace, per_minute)

  steps_per_minute = min(pace, per_minute)
  minutes = step / steps_per_minute
  prove minutes * per_minute * steps_per_minute
    <= step * per_minute
    < (minutes + 1) * per_minute * steps_per_minute
}

proof fn minutes_are_alike(pace: Pace, per_minute: BeatsPerMinute, minutes: Int, number: Int) {
  require minutes >= 0 and number >= 0
  claim steps_allowed(pace, per_minute, minutes * per_minute + number)
    == minutes * min(pace, per_minute) + steps_allowed(pace, per_minute, number)
}

// If any step falls in this beat, it's the first that's still to come.
proof fn finds_own_beat(pace: Pace, now: Beat) {
  spec first = steps_allowed(pace, now.per_minute, now.number)
  claim if pace < now.per_minute {
    (beat_of(pace, now.per_minute, first) == now.number)
      == any step in 0..pace { beat_of(pace, now.per_minute, step) == now.number }
  }
}

proof fn counts_one_beat(pace: Pace, now: Beat) {
  claim steps_allowed(pace, now.per_minute, now.number + 1)
    == steps_allowed(pace, now.per_minute, now.number) + if now.allows_step(pace) { 1 } else { 0 }
}

// A minute's first step gains nothing on the time. So the hands are first right at the first step
// whose number, less the minutes that have begun since, is enough.
proof fn is_first_right(lag: Int, pace: Pace, now: Beat, step: Int) {
  spec steps_per_minute = min(pace, now.per_minute)
  spec enough = steps_allowed(pace, now.per_minute, now.number) + lag - 1
  spec last = beat_of(pace, now.per_minute, step)

  require lag > 0 and step == enough + max(enough - 1, 0) / (steps_per_minute - 1)

  claim last >= now.number and hurrying_is_right(lag, pace, now, last)
  claim every beat in now.number..last { not hurrying_is_right(lag, pace, now, beat) }

  gains_enough(steps_per_minute, enough, step)
  comes_before(pace, now.per_minute, step, now.number)
  comes_before(pace, now.per_minute, step, last + 1)
  prove every beat in now.number..last { not hurrying_is_right(lag, pace, now, beat) } by {
    latest = steps_allowed(pace, now.per_minute, beat + 1) - 1
    comes_before(pace, now.per_minute, latest, beat + 1)
  }
}

proof fn gains_enough(steps_per_minute: Pace, enough: Int, step: Int) {
  require enough >= 0 and step == enough + max(enough - 1, 0) / (steps_per_minute - 1)
  claim step - step / steps_per_minute == enough
}

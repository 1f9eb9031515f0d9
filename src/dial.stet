// The arithmetic of a twelve-hour dial: where its hands are, which pulse moves them, and how to get
// them back to the right time.
part dial_pace

pub const minutes_per_turn = 720
pub const max_beats_per_minute = 60  // A hurrying line averages a step a second at most.

// Where a minute hand and an hour hand stand, in minutes past twelve.
pub type Position = Int where 0 <= it < minutes_per_turn

// How many steps forward would put the hands right. Hands that are a minute fast lag by 719.
pub type Lag = Int where 0 <= it < minutes_per_turn

pub type Polarity = positive | negative

// The master divides each minute into equal beats, and steps a line at most once in each. With only
// one beat to the minute, a late line could never gain.
pub type BeatsPerMinute = Int where 2 <= it <= max_beats_per_minute

// Beats are numbered from 0, at the start of the current minute.
pub data Beat { number: Size, per_minute: BeatsPerMinute } where number < per_minute

// The most steps that a line may take in a minute.
pub type Pace = Int where 2 <= it <= max_beats_per_minute

pub const full_pace: Pace = max_beats_per_minute  // This allows a step in every beat.

// The number is the beat in which the hands will first be right.
pub type Plan = hurry(Size) | wait(Size)

// Returns what a correct dial shows at this time.
pub fn position_at(time: Moment) -> Position {
  // It's the number of whole minutes since the last noon or midnight.
  claim 1m * result <= time - time.round_down(12h) < 1m * (result + 1) or not is_in_history(time)

  time.micros().floor_div(60_000_000).floor_mod(minutes_per_turn)
}

// A Moment's arithmetic is clamped some 18,000 years from 1970. This is half of that, which covers
// the years up to 9999.
pub spec fn is_in_history(time: Moment) -> Bool { -(1 << 58) <= time.micros() <= 1 << 58 }

pub fn next(position: Position) -> Position {
  claim result == if position == 719 { 0 } else { position + 1 }

  (position + 1) % minutes_per_turn
}

// Hands that step once a minute stay right.
claim every time: Moment {
  if is_in_history(time) { position_at(time + 1m) == next(position_at(time)) }
}

// Returns the polarity of the pulse that brings the hands to this position. A turn has an even
// number of minutes, so the polarity follows from the position and needn't be saved.
pub fn polarity(position: Position) -> Polarity {
  if position % 2 == 0 { :positive } else { :negative }
}

// Each step has the opposite polarity to the one before, even across twelve o'clock.
claim every position: Position { polarity(next(position)) != polarity(position) }

pub fn lag(hands: Position, right: Position) -> Lag {
  claim (hands + result) % minutes_per_turn == right

  (right - hands).floor_mod(minutes_per_turn)
}

// Whether a line with this pace may step in this beat.
pub fn Beat.allows_step(self, pace: Pace) -> Bool {
  claim result
    == (pace >= @per_minute or any step in 0..pace { beat_of(pace, @per_minute, step) == @number })

  proof finds_own_beat(pace, self)
  pace >= @per_minute or @steps_before(pace) * @per_minute / pace == @number
}

// Returns how many of this minute's earlier beats allow a step.
fn Beat.steps_before(self, pace: Pace) -> Size {
  claim result == steps_allowed(pace, @per_minute, @number)

  if pace >= @per_minute { @number } else { (@number * pace).ceil_div(@per_minute) }
}

// How many beats before this one allow a step, from the start of the current minute.
spec fn steps_allowed(pace: Pace, per_minute: BeatsPerMinute, beat: Int) -> Int {
  (beat * min(pace, per_minute)).ceil_div(per_minute)
}

// Steps are numbered like beats, from the first that the current minute allows.
spec fn beat_of(pace: Pace, per_minute: BeatsPerMinute, step: Int) -> Int {
  step * per_minute / min(pace, per_minute)
}

// Whether hands that step whenever their pace allows are right by the end of this beat.
spec fn hurrying_is_right(lag: Int, pace: Pace, now: Beat, beat: Int) -> Bool {
  steps_allowed(pace, now.per_minute, beat + 1) - steps_allowed(pace, now.per_minute, now.number)
    >= lag + beat / now.per_minute
}

// Whether the time has come around to hands that stand still, by the start of this beat.
spec fn waiting_is_right(lag: Int, now: Beat, beat: Int) -> Bool {
  lag + beat / now.per_minute >= minutes_per_turn
}

// Chooses how to put late hands right. If both ways end in the same beat, waiting wins, since it's
// right from the start of that beat.
pub fn plan(lag: Lag, pace: Pace, now: Beat) -> Plan {
  require lag > 0

  // The plan works when it says that it will.
  claim match result {
    :hurry(last) => last >= now.number
      and hurrying_is_right(lag, pace, now, last)
      and not waiting_is_right(lag, now, last)
    :wait(last) => last >= now.number and waiting_is_right(lag, now, last)
  }

  // Neither way would have worked any sooner.
  claim every beat in now.number..result.last_beat() {
    not hurrying_is_right(lag, pace, now, beat) and not waiting_is_right(lag, now, beat)
  }

  // A clock that's a minute slow is never left standing, and one that's a minute fast is never
  // driven all the way around.
  claim if lag == 1 { result is :hurry(_) }
  claim if lag == 1 and now.allows_step(pace) { result == :hurry(now.number) }
  claim if lag == minutes_per_turn - 1 { result == :wait(now.per_minute) }

  // If time stood still, this step would be the last. Each new minute on the way adds one.
  last_step = now.steps_before(pace) + lag - 1
  steps_per_minute = min(pace, now.per_minute)
  final_step = last_step + max(last_step - 1, 0) / (steps_per_minute - 1)
  hurried = final_step * now.per_minute / steps_per_minute
  proof is_first_right(lag, pace, now, final_step)
  waited = (minutes_per_turn - lag) * now.per_minute
  if hurried < waited { :hurry(hurried) } else { :wait(waited) }
}

// Whether these hands are wrong, would be right sooner by hurrying than by waiting, and may step in
// this beat.
pub spec fn should_step(hands: Position, pace: Pace, now: Beat, minute: Moment) -> Bool {
  behind = lag(hands, position_at(minute))
  behind > 0 and plan(behind, pace, now) is :hurry(_) and now.allows_step(pace)
}

pub fn Plan.last_beat(self) -> Size {
  match self {
    :hurry(beat) | :wait(beat) => beat
  }
}

// Writes a position as a dial shows it, from 12:00 to 11:59.
pub fn text(position: Position) -> Text {
  hour = if position < 60 { 12 } else { position / 60 }
  "{hour}:{(position % 60).zero_pad(2)}"
}

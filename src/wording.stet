// How the log and the summary write times, errors, faults and wear.
import time
import ./current { Fault }
import ./dial { Lag }
import ./wire { Wire }

pub fn timestamp(moment: Moment) -> Text {
  clock = time.time_of_day(moment)
  "{time.date(moment)} {minute_text(clock)}:{clock.second.zero_pad(2)}.{clock.ms.zero_pad(3)}"
}

// A promise may reach past the year 9999, where `time.time_of_day` stops.
pub fn promise_text(until: Moment) -> Text {
  minute_text(time.TimeOfDay.from_ms_since_midnight(until.ms()))
}

fn minute_text(clock: time.TimeOfDay) -> Text {
  "{clock.hour.zero_pad(2)}:{clock.minute.zero_pad(2)}"
}

pub fn error_text(lag: Lag) -> Text {
  if lag == 0 { return "right" }
  if lag <= dial.minutes_per_turn / 2 { return "{lag} min slow" }
  "{dial.minutes_per_turn - lag} min fast"
}

pub fn fault_text(wire: Wire, fault: Fault) -> Text {
  match fault {
    :short => "short circuit"
    :open => "no clock answers"
    :missing(count) => "{count} of {wire.clocks.size} clocks missing"
  }
}

pub fn wear_text(worst_wear: Int, endurance: Int) -> Text {
  "{worst_wear.with_commas()} of {endurance.with_commas()} writes used"
}

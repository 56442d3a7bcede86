// Times that may never come, such as when a call will be safe.

// A time in microseconds since the start of 1970. One that lies beyond the last Moment never comes,
// so `min` and `max` need no special case for that.
pub type Micros = Int

pub const end_of_time: Micros = Int.max_value()

pub fn moment_of(time: Micros) -> Moment {
  proved require Moment.checked_from_micros(time) is not none
  claim result.micros() == time

  Moment.epoch() + time * 1us
}

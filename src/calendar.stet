// Where a day ends. Every date in the program is in UTC, and includes the whole day.
import time

pub spec fn is_later_day(at: Moment, day: time.Date) -> Bool {
  at.micros() >= (time.epoch_day(day) + 1) * 86_400_000_000
}

// The last moment of a day in UTC. A Moment counts microseconds.
pub fn end_of(day: time.Date) -> Moment {
  claim result.micros() == (time.epoch_day(day) + 1) * 86_400_000_000 - 1

  day.start_of_day() + 24h - 1us
}

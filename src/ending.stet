// Seats that go back because their holders asked for them only until a certain day.
import time
import ./contract { Rank }

pub data EndDate {
  day: time.Date,

  // Any use up to this time came before the holder's first warning, or is outweighed by their
  // request or a later warning.
  uses_count_after: Moment,

  // The latest use that a run has seen. An earlier release remembered only this one.
  last_use: Moment? = none,
}

// A seat whose end date is over.
pub data Ending {
  user: Text,
  from: Rank,
  day: time.Date,
  unless_used_after: Moment? = none,  // set if they may have been warned
  last_use: Moment? = none,
}

// A seat is never reclaimed from someone who used it after being warned, even at its end date.
pub fn Ending.is_overtaken(self) -> Bool {
  @unless_used_after is some(after) and @last_use is some(used) and used > after
}

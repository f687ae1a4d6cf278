// Seats that go back because their holders asked for them only until a certain day.
import json { Json }
import time
import ./contract { Rank }

pub data EndDate {
  day: time.Date,

  // Any use up to this time came before the holder's first warning, or is outweighed by their
  // request or a later warning.
  unless_used_after: Moment,

  // The latest use of any tier that a run has seen since the request was met, which decides whether
  // the seat stays. Every run updates it, for any holder. Unlike the ledger's `seen_uses`, it keeps
  // a date in the future as it is, and in an older ledger it may be the only record of a use.
  last_use: Moment? = none,
}

pub EndDate is Json { unless_used_after as "uses_count_after" }

// A seat whose end date is over.
pub data Ending {
  user: Text,
  from: Rank,
  day: time.Date,
  unless_used_after: Moment? = none,  // set if they may have been warned
  last_use: Moment? = none,
}

// A seat is never reclaimed from someone who used it after being warned, even at its end date.
pub fn Ending.is_overtaken(self) -> Bool {
  @unless_used_after is some(after) and @last_use is some(used) and used > after
}

// Seats that go back because their holders asked for them only until a certain day.
import time
import ./account { Account }
import ./contract { Rank }

pub data EndDate {
  day: time.Date,

  // Any use up to this time came before the holder's first warning, or is outweighed by their
  // request or a later warning.
  uses_count_after: Moment,
}

// A seat whose end date is over.
pub data Ending {
  user: Text,
  from: Rank,
  day: time.Date,
  unless_used_after: Moment? = none,  // set if they may have been warned
}

// A seat is never reclaimed from someone who used it after being warned, even at its end date.
pub fn Ending.is_overtaken(self, account: Account) -> Bool {
  @unless_used_after is some(after)
    and account.seats.get(@user) is some(seat)
    and seat.uses.any(use => use.at > after)
}

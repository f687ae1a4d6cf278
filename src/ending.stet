// Seats that go back because their holders asked for them only until a certain day.
import time
import ./contract { Rank }

// A seat whose end date is over.
pub data Ending { user: Text, from: Rank, day: time.Date }

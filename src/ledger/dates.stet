// The end dates and bookings that requests give their users' seats once they're met.
part of ledger

pub spec fn Ledger.end_date(self, user: Str) -> time.Date? { @end_dates.get(user)?.day }

spec fn latest_until(rows: [Row], user: Str, earlier: time.Date?) -> time.Date? {
  last = rows.last() else return earlier
  if last.user == user { last.until } else { latest_until(rows[..rows.size - 1], user, earlier) }
}

// Whoever loses their seat has no date. Anyone else has their last row's, or keeps what they had.
spec fn Ledger.has_end_dates_after(self, order: Order, earlier: Ledger) -> Bool {
  every user: Text {
    if order.takes_seat_of(user) {
      @end_date(user) is none
    } else {
      @end_date(user) == latest_until(order.requests, user, earlier.end_date(user))
    }
  }
}

spec fn latest_booking(rows: [Row], user: Str, earlier: Booking?) -> Booking? {
  last = rows.last() else return earlier
  if last.user != user { return latest_booking(rows[..rows.size - 1], user, earlier) }
  day = last.needed_by else return none
  if last.tier == "none" { none } else { Booking { tier: last.tier, day } }
}

// Whoever loses their seat has no booking. Anyone else has their last row's, or keeps what they
// had.
spec fn Ledger.has_bookings_after(self, order: Order, earlier: Ledger) -> Bool {
  every user: Text {
    if order.takes_seat_of(user) {
      @bookings.get(user) is none
    } else {
      @bookings.get(user) == latest_booking(order.requests, user, earlier.bookings.get(user))
    }
  }
}

// Leaves the end dates and bookings as they are after this order. A user's last row is the one
// that's met.
pub fn Ledger.update_dates(edit self, order: Order) {
  claim @has_end_dates_after(order, old self) and @has_bookings_after(order, old self)

  for at, row in order.requests {
    // Everyone has the end date of their latest row so far.
    invariant every user: Text {
      @end_date(user) == latest_until(order.requests[..at], user, (old self).end_date(user))
    }

    // The same goes for their booking.
    invariant every user: Text {
      @bookings.get(user) == latest_booking(order.requests[..at], user, (old @bookings).get(user))
    }

    end = row.until.map(day => EndDate { day, unless_used_after: @unless_used_after(row) })
    put_or_remove(edit @end_dates, row.user, end)
    put_or_remove(edit @bookings, row.user, booking_for(row))
  }

  for change in order.changes {
    if change.to != no_seat { continue }
    _ = @end_dates.swap_remove(change.user)
    _ = @bookings.swap_remove(change.user)
  }
}

fn booking_for(row: Row) -> Booking? {
  if row.tier == no_seat { return none }
  Booking { tier: row.tier, day: try row.needed_by }
}

fn put_or_remove<T>(edit by_user: Map<Text, T>, user: Str, take value: T?) {
  match take value {
    some(present) => by_user[user] = present
    none => _ = by_user.swap_remove(user)
  }
}

// Forgets the dates of those who have no seat, and notes which uses could hold off an end date.
pub fn Ledger.review_dates(edit self, account: Account, now: Moment) {
  claim every user: Text {
    @end_date(user) == if account.seats.has(user) { (old self).end_date(user) } else { none }
  }

  claim every user: Text {
    @bookings.get(user) == if account.seats.has(user) { (old @bookings).get(user) } else { none }
  }

  @bookings.retain((user, _) => account.seats.has(user))
  @end_dates.retain((user, _) => account.seats.has(user))
  for user in @end_dates.keys() {
    is_warned = @counts_as_warned(user)
    edit end = @end_dates[user]
    for use in account.seats[user].uses { end.last_use = max(use.at, end.last_use else use.at) }
    if not is_warned { end.unless_used_after = now }

    // A warning after the end date mustn't revive it, which would cut its own notice short.
    if @warnings.get(user) is some(warning) and warning.sent <= end_of(end.day) {
      end.unless_used_after = max(end.unless_used_after, warning.unused_since)
    }
  }
}

// It's for the holder's end date, which is over, and has a condition if they may have been warned.
pub spec fn Ledger.calls_for(self, ending: Ending, now: Moment) -> Bool {
  @end_date(ending.user) == ending.day
    and is_later_day(now, ending.day)
    and @may_have_warned(ending.user) == (ending.unless_used_after is not none)
}

pub fn Ledger.endings(self, account: Account, now: Moment) -> List<Ending> {
  claim every ending in result { @calls_for(ending, now) }

  @end_dates.filter_map((user, end) => {
    if now <= end_of(end.day) { return none }
    var ending = Ending {
      user,
      from: try account.tier_of(user),
      day: end.day,
      last_use: end.last_use,
    }

    if @counts_as_warned(user) { ending.unless_used_after = end.unless_used_after }
    ending
  })
}

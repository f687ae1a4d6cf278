// The orders that are in doubt, and what it changes when one is settled.
part of ledger

// The vendor carries out at most one order for each version, so only one of these can take effect.
pub spec fn Ledger.doubts_only(self, version: Int) -> Bool {
  every placed in @unconfirmed { placed.order.version == version }
}

// An order that's in doubt would change their seat, and the vendor wouldn't refuse it for any use.
pub spec fn Ledger.may_ignore_uses_of(self, user: Str) -> Bool {
  any placed in @unconfirmed {
    any change in placed.order.changes {
      change.user == user and change.reason is :requested | :asked_until(_, none)
    }
  }
}

pub fn Ledger.users_at_stake(self) -> Set<Text> {
  claim every user: Text { result.has(user) == @may_ignore_uses_of(user) }

  var users = Set<Text>()
  for placed in @unconfirmed {
    for change in placed.order.changes {
      if change.reason.is_unconditional() { users.add(change.user) }
    }
  }

  users
}

pub fn Ledger.add_unconfirmed(edit self, placed: Placed) {
  claim @unconfirmed == old @unconfirmed + [placed]

  @unconfirmed.push(placed)
}

// Records whether the vendor carried out an unconfirmed order, once that can no longer change.
pub fn Ledger.settle(edit self, placed: Placed, was_carried_out: Bool) {
  claim @unconfirmed == (old @unconfirmed).filter(other => other.id != placed.id)

  // Its requests are closed if it was carried out, and otherwise stay open for another order.
  claim if was_carried_out {
    @has_closed(placed.order.requests)
  } else {
    identical(@closed, old @closed)
  }

  // Nobody whose seat it reclaimed has a row left that could get them another.
  claim if was_carried_out { @has_closed_reclaimed(placed.order) }

  // An order whose reply was lost sets the same end dates as any other, if it was carried out.
  claim if was_carried_out {
    @has_end_dates_after(placed.order, old self)
  } else {
    identical(@end_dates, old @end_dates)
  }

  claim if was_carried_out {
    @has_bookings_after(placed.order, old self)
  } else {
    identical(@bookings, old @bookings)
  }

  claim @history
    == if was_carried_out and not placed.order.is_empty() {
      old @history + [placed]
    } else {
      old @history
    }

  @unconfirmed.retain(other => other.id != placed.id)
  if not was_carried_out { return }
  @close(placed.order.requests, placed.at)
  @close_reclaimed(placed)
  @update_dates(placed.order)
  if not placed.order.is_empty() { @history.push(placed) }
}

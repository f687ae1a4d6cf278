// Decides who has more of a seat than they use, and whether a warning to them still stands.
import time
import ./account { Account, Seat, Use }
import ./calendar { end_of, is_later_day }
import ./contract { Contract, Rank, covers }
import ./staff { Staff }

// A warning that the message server has accepted. It's saved, so it names its tier, whose rank
// changes if the contract gains one.
pub data Warning {
  to: Text,              // the tier that the holder was told they would be left with
  unused_since: Moment,  // they hadn't used anything above that tier since this time
  sent: Moment,
  ends: Moment,  // when their notice is over
} where unused_since < sent < ends

// The tier that a holder's request asked for, and its `needed_by` day, before which that tier isn't
// idle. It's saved too.
pub data Booking { tier: Text, day: time.Date }

// A seat that should be taken back, or moved down if there's a `to`.
pub data Cut { user: Text, from: Rank, to: Rank?, last_needed: Moment, warning: Warning? }

pub fn Cut.is_due(self, now: Moment) -> Bool { @warning is some(warning) and warning.ends <= now }

// A use has to be after this time to count. It's a whole second, so that JSON doesn't round it.
fn cutoff(contract: Contract, now: Moment) -> Moment {
  (now - 24h * contract.idle_days).round_down(1s)
}

// The warning for a cut that was found at `now`, and whose message was accepted at `accepted`.
pub fn new_warning(contract: Contract, cut: Cut, now: Moment, accepted: Moment) -> Warning {
  claim result.sent == now and result.ends >= accepted + 24h * contract.notice_days

  Warning {
    to: contract.name_of(cut.to),
    unused_since: cutoff(contract, now),
    sent: now,
    ends: max(now, accepted) + contract.notice(),  // The clock may have been set back.
  }
}

// The highest tier that the holder has used since the cutoff. A new seat is presumed to be needed.
fn needed_tier(seat: Seat, cutoff: Moment) -> Rank? {
  if seat.since > cutoff { return seat.tier }
  seat.uses.filter(use => use.at > cutoff).max_by(use => use.tier)?.tier
}

// When the holder was given the seat, or last used something that the tier `to` lacks.
fn last_needed(seat: Seat, to: Rank?) -> Moment {
  var last = seat.since
  for use in seat.uses {
    if not covers(to, use.tier) { last = max(last, use.at) }
  }

  last
}

spec fn is_lost(tier: Rank, left_with: Rank?) -> Bool {
  match left_with {
    some(kept) => tier > kept
    none => true
  }
}

// Returns none if the holder keeps the seat. The cut has the warning only if that still stands.
fn review_seat(contract: Contract, user: Str, seat: Seat, given: Warning?, now: Moment) -> Cut? {
  // Nobody is asked to give up anything that they've used within the contract's idle days.
  claim if result is some(cut) {
    seat.since <= now - 24h * contract.idle_days and every use in seat.uses {
      if is_lost(use.tier, cut.to) { use.at <= now - 24h * contract.idle_days }
    }
  }

  // A warning stands only if they've used nothing that they'd lose, from the moment it was sent.
  claim if result is some(cut) and cut.warning is some(warning) {
    given == warning and seat.since < warning.sent and every use in seat.uses {
      if is_lost(use.tier, cut.to) { use.at < warning.sent }
    }
  }

  claim if result is some(cut) and cut.warning is some(warning) {
    every use in seat.uses {
      if is_lost(use.tier, cut.to) { use.at <= warning.unused_since }
    }
  }

  // A seat with no use for a second longer than that is always found.
  claim if seat.since < now - 24h * contract.idle_days - 1s
      and every use in seat.uses { use.at < now - 24h * contract.idle_days - 1s } {
    result is some(cut) and cut.to is none
  }

  to = needed_tier(seat, cutoff(contract, now))
  if covers(to, seat.tier) { return none }

  last = last_needed(seat, to)
  stands =
    given is some(warning) and warning.to == contract.name_of(to) and last <= warning.unused_since
  Cut { user, from: seat.tier, to, last_needed: last, warning: if stands { given } else { none } }
}

// If it would take the tier that's needed, that day ended at least `idle_days` ago, and before the
// time from which its warning found the tier unused.
pub spec fn Cut.respects(self, contract: Contract, booking: Booking?, now: Moment) -> Bool {
  if booking is some(Booking { tier, day })
      and contract.rank_of(tier) is some(rank)
      and is_lost(rank, @to) {
    is_later_day(now - 24h * contract.idle_days + 1us, day)
      and if @warning is some(warning) { is_later_day(warning.unused_since + 1us, day) }
  }
}

// The end of being kept counts as a use of the whole seat, and the end of a booking's day as one of
// its tier. That's only here, so they call off no request, and hold off no last day or end date.
fn review_holder(
  contract: Contract,
  staff: Staff,
  user: Str,
  seat: Seat,
  booking: Booking?,
  given: Warning?,
  now: Moment,
) -> Cut? {
  claim if result is some(cut) {
    cut.user == user and not staff.excuses(user, now, contract.idle_days)
  }

  claim if result is some(cut) { cut.respects(contract, booking, now) }

  kept_until = staff.kept_until(user, now)
  if kept_until is none and booking is none { return review_seat(contract, user, seat, given, now) }

  var credited = copy seat
  if kept_until is some(at) {
    if now <= at { return none }
    credited.uses.push(Use { tier: seat.tier, at })
  }

  // If the contract no longer names that tier, any of the seat may be what they asked for.
  if booking is some(Booking { tier, day }) {
    credited.uses.push(Use { tier: contract.rank_of(tier) else seat.tier, at: end_of(day) })
  }

  review_seat(contract, user, credited, given, now)
}

pub fn find_cuts(
  contract: Contract,
  account: Account,
  staff: Staff,
  bookings: Map<Text, Booking>,
  warnings: Map<Text, Warning>,
  now: Moment,
) -> List<Cut> {
  claim every cut in result { cut.warning is none or cut.warning == warnings.get(cut.user) }

  // Nobody is found idle while they're kept, or for the contract's idle days after that.
  claim every cut in result { not staff.excuses(cut.user, now, contract.idle_days) }

  // Nor in the tier that they asked for, until those days have passed since it was needed.
  claim every cut in result { cut.respects(contract, bookings.get(cut.user), now) }

  account.seats.filter_map(
    (user, seat) => review_holder(
      contract,
      staff,
      user,
      seat,
      bookings.get(user),
      warnings.get(user),
      now,
    )
  )
}

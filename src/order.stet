// All that one run asks of the vendor, which carries it out whole or not at all. Orders are saved,
// so they name their tiers. "none" stands for no seat.
import time
import ./contract { Contract, Money, Rank, no_seat }
import ./requests { Request, Row }

// `unless_used_after` is a change's condition, under that name throughout the program: the vendor
// refuses the order if what's taken was used after that time. The end of a `last_day` is one too.
pub type Reason =
  | requested
  | requested_after_warning(unless_used_after: Moment)
  | idle(unless_used_after: Moment)
  | left(last_day: time.Date)
  | asked_until(day: time.Date, unless_used_after: Moment?)

fn Reason.is_reclaim(self) -> Bool { self is :idle(_) | :left(_) | :asked_until(_, _) }

pub fn Reason.is_unconditional(self) -> Bool { self is :requested | :asked_until(_, none) }

pub data Change { user: Text, from: Text, to: Text, reason: Reason }

pub data TierCount { tier: Text, seats: Int }

// Seats that the bank starts paying for, and what they cost each year.
pub data Purchase { tier: Text, seats: Int, cost: Money }

// Seats that the bank stops paying for, and what that saves each year.
pub data Reduction { from: Text, to: Text, seats: Int, saving: Money }

pub data Order {
  version: Int,  // the vendor refuses the order unless the subscription is at this version
  counts: List<TierCount>,  // the seats to pay for afterward, by rank
  changes: List<Change>,
  purchases: List<Purchase> = [],
  reductions: List<Reduction>,
  requests: List<Row> = [],  // the requests that it closes
}

// An empty order may still close requests, for what people already have.
pub fn Order.is_empty(self) -> Bool {
  @changes.is_empty() and @purchases.is_empty() and @reductions.is_empty()
}

pub spec fn Order.closes_part_of(self, request: Request) -> Bool {
  any row in request.rows {
    any closed in @requests { closed.id == row.id }
  }
}

pub spec fn Order.takes_seat_of(self, user: Str) -> Bool {
  any change in @changes { change.user == user and change.to == "none" }
}

pub spec fn Order.reclaims_from(self, user: Str) -> Bool {
  any change in @changes {
    change.user == user
      and change.to == "none"
      and change.reason is :idle(_) | :left(_) | :asked_until(_, _)
  }
}

// Those who lose their whole seat for not using it, for leaving, or at its end date.
pub fn Order.reclaimed_users(self) -> Set<Text> {
  claim every user: Text { result.has(user) == @reclaims_from(user) }

  var users = Set<Text>()
  for change in @changes {
    if change.to == no_seat and change.reason.is_reclaim() { users.add(change.user) }
  }

  users
}

// An order that has been sent to the vendor, or is about to be.
pub data Placed { id: Text, at: Moment, order: Order }

pub fn reduction(contract: Contract, from: Rank, to: Rank?, seats: Int) -> Reduction {
  saving = (contract.price_of(from) - contract.price_of(to)) * seats
  Reduction { from: contract.name_of(from), to: contract.name_of(to), seats, saving }
}

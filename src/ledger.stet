// What the program remembers from one run to the next. Each part looks after one subject.
part ledger/warnings, ledger/uses, ledger/rows, ledger/dates, ledger/orders, ledger/older

import json { Json }
import time
import ./account { Account, Seat, Use }
import ./calendar { end_of, is_later_day }
import ./contract { Contract, covers, no_seat }
import ./ending { EndDate, Ending }
import ./failure { Failure }
import ./idle { Booking, Cut, Warning }
import ./order { Order, Placed }
import ./requests { Closed, Request, Row }
import ./staff { Staff }

pub type Ledger {
  pub readonly product: Text? = none,  // none until a run saves it
  pub readonly warnings: Map<Text, Warning> = Map(),  // by user
  pub readonly closed: Map<Text, Closed> = Map(),  // the requests that have been dealt with, by id
  pub readonly unconfirmed: List<Placed> = [],  // orders that the vendor may carry out, or may have
  pub readonly history: List<Placed> = [],  // orders that it has carried out, oldest first

  // The holders who may ever have had a warning, even one that's unconfirmed or no longer stands.
  pub readonly warned: Set<Text> = Set(),

  // The latest time at which each of those is known to have been kept by the staff list.
  pub readonly last_kept: Map<Text, Moment> = Map(),

  // The latest use that a run has seen of each tier, by its name, for each of those too.
  pub readonly seen_uses: Map<Text, Map<Text, Moment>> = Map(),

  // The `until` of each holder's latest request that was met, if it had one.
  pub readonly end_dates: Map<Text, EndDate> = Map(),

  // Likewise its `needed_by`, with the tier that it asked for.
  pub readonly bookings: Map<Text, Booking> = Map(),

  // A request has no date, so all that's known is that it came after the last run not to find it.
  requests_read: Moment = Moment.epoch(),
  open_rows: Map<Text, OpenRow> = Map(),  // by id, even if they leave the file

  // Only `upgrade` uses these two. It leaves the first true, and the second empty.
  has_bookings: Bool = false,
  older_filing_times: Map<Text, Moment> = Map(),
}
  // A closed request is never reopened, and an order is in doubt until it's settled.
  claim every method { @reopens_nothing(old self) }
  claim every method except [settle] {
    every placed in old @unconfirmed { @unconfirmed.has(placed) }
  }

  claim every method except [dedicate_to] { @product == old @product }

  // A row that's still open keeps its time, so a use that was later than it always will be.
  claim every method {
    every id, was in old @open_rows {
      @closed.has(id)
        or was.filed_after is none
        or @open_rows.get(id)?.filed_after == was.filed_after
    }
  }

  // Nor is it forgotten, so it can be closed even while it's out of the file.
  claim every method {
    every id, was in old @open_rows {
      @closed.has(id) or was.user is none or @open_rows.get(id)?.user is not none
    }
  }

  // So editing or deleting a row can't change an end date, or the day that a seat is needed by.
  claim every method except [settle, update_dates, review_dates] {
    identical(@end_dates, old @end_dates)
  }

  claim every method except [settle, update_dates, review_dates, upgrade, recover_bookings] {
    identical(@bookings, old @bookings)
  }

  claim every method except [note_uses] { identical(@seen_uses, old @seen_uses) }
  claim every method except [upgrade] { identical(@older_filing_times, old @older_filing_times) }

pub Ledger is Json {
  is_saved = true
  bookings as "needs"
  has_bookings as "has_needs"
  older_filing_times as "filed_after"
}

pub spec fn Ledger.reopens_nothing(self, earlier: Ledger) -> Bool {
  every id, _ in earlier.closed { @closed.has(id) }
}

pub fn Ledger.new() -> Ledger { Ledger {} }

pub spec fn Ledger.may_serve(self, product: Str) -> Bool { @product is none or @product == product }

// A copied folder brings its ledger along, whose warnings mustn't take another product's seats.
pub fn Ledger.dedicate_to(edit self, product: Str) {
  claim succeeds == (old self).may_serve(product)
  claim if succeeds { @product == product }

  if @product is some(other) and other != product {
    fail Failure {
      kind: :bad_input,
      message: "ledger.json: it's for {other}, but the contract is for {product}. "
        + "A new subscription starts with no ledger.",
    }
  }

  @product = product
}

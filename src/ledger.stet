// What the program remembers from one run to the next.
import json { Json }
import time
import ./account { Account, Seat, Use }
import ./calendar { end_of, is_later_day }
import ./contract { Contract, covers, no_seat }
import ./ending { EndDate, Ending }
import ./failure { Failure }
import ./idle { Booking, Cut, Warning }
import ./order { Order, Placed }
import ./requests { Closed, Request, Row }
import ./staff { Staff }

// What's known of a row that hasn't been closed.
data OpenRow {
  user: Text,
  tier: Text,
  first_found: Moment,
  unwarned_at: Moment? = none,  // the latest run to find it before its user was ever warned
}

pub type Ledger {
  pub readonly product: Text? = none,  // none if it's new, or an earlier release saved it
  pub readonly warnings: Map<Text, Warning> = Map(),  // by user
  pub readonly closed: Map<Text, Closed> = Map(),  // the requests that have been dealt with, by id
  pub readonly unconfirmed: List<Placed> = [],  // orders that the vendor may carry out, or may have
  pub readonly history: List<Placed> = [],  // orders that it has carried out, oldest first

  // The holders who may ever have had a warning, even one that's unconfirmed or no longer stands.
  pub readonly warned: Set<Text> = Set(),

  // The latest time at which each of those is known to have been kept by the staff list.
  pub readonly last_kept: Map<Text, Moment> = Map(),

  // The latest use that a run has seen of each tier, by its name, for each of those too.
  pub readonly seen_uses: Map<Text, Map<Text, Moment>> = Map(),

  // The `until` of each holder's latest request that was met, if it had one.
  pub readonly end_dates: Map<Text, EndDate> = Map(),

  // Likewise its `needed_by`, with the tier that it asked for.
  pub readonly bookings: Map<Text, Booking> = Map(),
  has_bookings: Bool = false,  // false if it's new, or an earlier release saved it

  // A request has no date, so all that's known is that it came after the last run not to find it.
  requests_read: Moment = Moment.epoch(),
  filed_after: Map<Text, Moment> = Map(),  // by id, for the open rows, even if they leave the file
  open_rows: Map<Text, OpenRow> = Map(),   // likewise
}
  // A closed request is never reopened, and an order is in doubt until it's settled.
  claim every method { @reopens_nothing(old self) }
  claim every method except [settle] {
    every placed in old @unconfirmed { @unconfirmed.has(placed) }
  }

  claim every method except [dedicate_to] { @product == old @product }

  // A row that's still open keeps its time, so a use that was later than it always will be.
  claim every method {
    every id, time in old @filed_after { @closed.has(id) or @filed_after.get(id) == time }
  }

  // Nor is it forgotten, so it can be closed even while it's out of the file.
  claim every method {
    every id, _ in old @open_rows { @closed.has(id) or @open_rows.has(id) }
  }

  // So editing or deleting a row can't change an end date, or the day that a seat is needed by.
  claim every method except [settle, update_end_dates, review_end_dates] {
    identical(@end_dates, old @end_dates)
  }

  claim every method except [settle, update_bookings, review_bookings, recover_bookings] {
    identical(@bookings, old @bookings)
  }

  claim every method except [note_uses] { identical(@seen_uses, old @seen_uses) }

pub Ledger is Json {
  is_saved = true
  bookings as "needs"
  has_bookings as "has_needs"
}

pub spec fn Ledger.reopens_nothing(self, earlier: Ledger) -> Bool {
  every id, _ in earlier.closed { @closed.has(id) }
}

pub fn Ledger.new() -> Ledger { Ledger {} }

pub spec fn Ledger.may_serve(self, product: Str) -> Bool { @product is none or @product == product }

// A copied folder brings its ledger along, whose warnings mustn't take another product's seats.
pub fn Ledger.dedicate_to(edit self, product: Str) {
  claim succeeds == (old self).may_serve(product)
  claim if succeeds { @product == product }

  if @product is some(other) and other != product {
    fail Failure {
      kind: :bad_input,
      message: "ledger.json: it's for {other}, but the contract is for {product}. "
        + "A new subscription starts with no ledger.",
    }
  }

  @product = product
}

// Keeps the warnings that these cuts have, and forgets the rest, which no longer stand.
pub fn Ledger.set_warnings(edit self, cuts: [Cut]) {
  claim every user, warning in @warnings {
    any cut in cuts { cut.user == user and cut.warning == warning }
  }

  @warnings = Map()
  for cut in cuts {
    if cut.warning is some(warning) { @warnings[cut.user] = warning }
  }
}

pub spec fn Ledger.may_have_warned(self, user: Str) -> Bool {
  @warned.has(user) or @warnings.has(user)
}

// Remembers that these cuts' users may be warned, for as long as they hold a seat. Returns those
// who never have been.
pub fn Ledger.note_warned(edit self, account: Account, cuts: [Cut]) -> Set<Text> {
  claim every cut in cuts { @warned.has(cut.user) }
  claim every user, _ in account.seats {
    if (old self).may_have_warned(user) { @warned.has(user) }
  }

  // Anyone else that it adds is returned, and no holder who may have been warned already is.
  claim every user in @warned { (old self).may_have_warned(user) or result.has(user) }
  claim every user in result {
    any cut in cuts { cut.user == user }
      and not (account.seats.has(user) and (old self).may_have_warned(user))
  }

  @warned.extend(@warnings.keys())  // An earlier release saved only these.
  @warned.retain(user => account.seats.has(user))
  first_timers = Set.of(cuts.map(cut => cut.user)).difference(@warned)
  @warned.add_all(first_timers)
  first_timers
}

// Takes that back, for those whose first warning was never sent after all.
pub fn Ledger.note_unwarned(edit self, users: Set<Text>) {
  claim every user: Text {
    @warned.has(user) == ((old @warned).has(user) and not users.has(user))
  }

  @warned.retain(user => not users.has(user))
}

// Being kept cancels a warning, so it ends an idle spell even if the list later says nothing of it.
// Otherwise the message server would take the next warning for a repeat, and not deliver it.
pub fn Ledger.note_kept(edit self, staff: Staff, now: Moment) {
  @last_kept.retain((user, _) => @warned.has(user))
  for user in @warned.keys() + @warnings.keys() {
    end = staff.kept_until(user, now) else continue
    kept = min(end, now)
    @last_kept[user] = max(kept, @last_kept.get(user) else kept)
  }
}

// It remembers that they used this tier at this time, or later.
spec fn Ledger.has_seen(self, user: Str, tier: Str, at: Moment) -> Bool {
  @seen_uses.get(user) is some(seen) and seen.get(tier) is some(latest) and latest >= at
}

spec fn Ledger.has_seen_all_of(self, earlier: Ledger) -> Bool {
  every user, seen in earlier.seen_uses {
    every tier, at in seen { @has_seen(user, tier, at) }
  }
}

// Remembers the uses of those who may have been warned, for as long as they hold a seat.
pub fn Ledger.note_uses(edit self, contract: Contract, account: Account, now: Moment) {
  claim every user, seat in account.seats {
    if @may_have_warned(user) {
      every use in seat.uses {
        @has_seen(user, contract.name_of(use.tier), min(use.at, now))
      }
    }
  }

  // Whatever the vendor now shows, no holder's use is forgotten.
  claim every user: Text, tier: Text, at: Moment {
    if account.seats.has(user) and (old self).has_seen(user, tier, at) { @has_seen(user, tier, at) }
  }

  @seen_uses.retain((user, _) => account.seats.has(user))
  spec kept = self
  for user, seat in account.seats {
    invariant @has_seen_all_of(kept)

    if not @warned.has(user) and not @warnings.has(user) { continue }
    for use in seat.uses {
      invariant @has_seen_all_of(kept)

      at = min(use.at, now)  // Otherwise one mistaken date could keep the seat for good.
      edit seen = @seen_uses.get_or_insert(user, Map())
      edit latest = seen.get_or_insert(contract.name_of(use.tier), at)
      latest = max(latest, at)
    }
  }
}

pub spec fn Ledger.has_restored_uses(self, contract: Contract, account: Account) -> Bool {
  every user, seat in account.seats {
    if @seen_uses.get(user) is some(seen) {
      every name, at in seen {
        seat.uses.has(Use { tier: contract.rank_of(name) else 0, at })
      }
    }
  }
}

// Adds those uses to the account, since the vendor may have stopped showing them. If the contract
// no longer names a tier, its use was at least one of the lowest.
pub fn Ledger.restore_uses(self, contract: Contract, edit account: Account) {
  claim @has_restored_uses(contract, account)
  claim every user, was in (old account).seats {
    account.seats.get(user) is some(seat) and every use in was.uses { seat.uses.has(use) }
  }

  for user, edit seat in account.seats {
    seen = @seen_uses.get(user) else continue
    seat.uses.extend(seen.map((name, at) => Use { tier: contract.rank_of(name) else 0, at }))
  }
}

// Remembers the rows of these requests, which were open at `read_at`.
pub fn Ledger.note_requests(edit self, requests: [Request], read_at: Moment) {
  claim every request in requests {
    every row in request.rows { @open_rows.has(row.id) }
  }

  // Once someone may have been warned, no row of theirs gets a later `unwarned_at`.
  claim every id, row in @open_rows {
    if @may_have_warned(row.user) and row.unwarned_at is not none {
      (old @open_rows).get(id) is some(was)
        and was.user == row.user
        and was.unwarned_at == row.unwarned_at
    }
  }

  @open_rows.retain((id, _) => not @closed.has(id))
  for request in requests {
    for row in request.rows {
      var noted = OpenRow { user: row.user, tier: row.tier, first_found: read_at }
      if @open_rows.get(row.id) is some(known) and known.user == row.user {
        noted = OpenRow { ..known, tier: row.tier }
      }

      if not @warned.has(row.user) and not @warnings.has(row.user) { noted.unwarned_at = read_at }
      @open_rows[row.id] = noted
    }
  }
}

// A time before the filing of a row that no run has found until now.
fn Ledger.earliest_filing(self, user: Str) -> Moment {
  if @warned.has(user) { return @requests_read }
  @warnings.get(user)?.sent else @requests_read  // An earlier release saved only the warnings.
}

// If someone who was warned asks for less, that holds only while they don't use what they'd lose.
pub spec fn Ledger.protects(self, request: Request, account: Account) -> Bool {
  if account.seats.get(request.user) is some(seat)
      and (request.tier else -1) < seat.tier
      and @may_have_warned(request.user) {
    request.unless_used_after is not none
  }
}

// Puts that condition on the requests that need it. They're all those that were open at `read_at`.
pub fn Ledger.add_conditions(
  edit self,
  account: Account,
  edit requests: List<Request>,
  read_at: Moment,
) {
  claim requests.size == (old requests).size
  claim every at, request in requests {
    (old self).protects(request, account) and request.rows == (old requests)[at].rows
  }

  // Every row that a run finds is given a time, and a request's condition is its last row's. If
  // its user was first warned later than that, it's the time just before the warning.
  claim every request in requests {
    every row in request.rows { @filed_after.has(row.id) }
  }

  claim every at, request in requests {
    request.unless_used_after == (old requests)[at].unless_used_after
      or (request.rows.last() is some(row)
        and (request.unless_used_after == @filed_after.get(row.id)
          or request.unless_used_after == @open_rows.get(row.id)?.unwarned_at))
  }

  @filed_after.retain((id, _) => not @closed.has(id))
  for edit request in requests {
    earliest = @earliest_filing(request.user)
    for row in request.rows {
      if not @filed_after.has(row.id) { @filed_after[row.id] = earliest }
    }

    if (@warned.has(request.user) or @warnings.has(request.user))
        and account.tier_of(request.user) is some(held)
        and not covers(request.tier, held) {
      id = request.id()
      filed = @filed_after[id]
      request.unless_used_after = max(filed, @open_rows.get(id)?.unwarned_at else filed)
    }
  }

  @requests_read = read_at
}

pub spec fn Ledger.has_closed(self, rows: [Row]) -> Bool {
  every row in rows { @closed.has(row.id) }
}

pub fn Ledger.call_off(edit self, rows: [Row], at: Moment) {
  claim @has_closed(rows)

  for row in rows {
    @closed[row.id] = Closed { user: row.user, tier: row.tier, at, was_met: false }
  }
}

// The vendor carries out at most one order for each version, so only one of these can take effect.
pub spec fn Ledger.doubts_only(self, version: Int) -> Bool {
  every placed in @unconfirmed { placed.order.version == version }
}

// An order that's in doubt would change their seat, and the vendor wouldn't refuse it for any use.
pub spec fn Ledger.may_ignore_uses_of(self, user: Str) -> Bool {
  any placed in @unconfirmed {
    any change in placed.order.changes {
      change.user == user and change.reason is :requested | :asked_until(_, none)
    }
  }
}

pub fn Ledger.users_at_stake(self) -> Set<Text> {
  claim every user: Text { result.has(user) == @may_ignore_uses_of(user) }

  var users = Set<Text>()
  for placed in @unconfirmed {
    for change in placed.order.changes {
      if change.reason.is_unconditional() { users.add(change.user) }
    }
  }

  users
}

pub fn Ledger.add_unconfirmed(edit self, placed: Placed) {
  claim @unconfirmed == old @unconfirmed + [placed]

  @unconfirmed.push(placed)
}

// Records whether the vendor carried out an unconfirmed order, once that can no longer change.
pub fn Ledger.settle(edit self, placed: Placed, was_carried_out: Bool) {
  claim @unconfirmed == (old @unconfirmed).filter(other => other.id != placed.id)

  // Its requests are closed if it was carried out, and otherwise stay open for another order.
  claim if was_carried_out {
    @has_closed(placed.order.requests)
  } else {
    identical(@closed, old @closed)
  }

  // Nobody whose seat it reclaimed has a row left that could get them another.
  claim if was_carried_out {
    every id, row in @open_rows {
      if placed.order.reclaims_from(row.user) { @closed.get(id)?.was_met == false }
    }
  }

  // An order whose reply was lost sets the same end dates as any other, if it was carried out.
  claim if was_carried_out {
    @has_end_dates_after(placed.order, old self)
  } else {
    identical(@end_dates, old @end_dates)
  }

  claim if was_carried_out {
    @has_bookings_after(placed.order, old self)
  } else {
    identical(@bookings, old @bookings)
  }

  claim @history
    == if was_carried_out and not placed.order.is_empty() {
      old @history + [placed]
    } else {
      old @history
    }

  @unconfirmed.retain(other => other.id != placed.id)
  if not was_carried_out { return }
  @close(placed.order.requests, placed.at)
  @close_reclaimed(placed)
  @update_end_dates(placed.order)
  @update_bookings(placed.order)
  if not placed.order.is_empty() { @history.push(placed) }
}

// Closes, as not met, every row of those whose seats were reclaimed, even one out of the file.
fn Ledger.close_reclaimed(edit self, placed: Placed) {
  claim every id, row in @open_rows {
    if placed.order.reclaims_from(row.user) { @closed.get(id)?.was_met == false }
  }

  reclaimed = placed.order.reclaimed_users()
  for id, row in @open_rows {
    if reclaimed.has(row.user) {
      @closed[id] = Closed { user: row.user, tier: row.tier, at: placed.at, was_met: false }
    }
  }
}

spec fn is_last(rows: [Row], index: Int) -> Bool {
  0 <= index < rows.size
    and every later in index + 1..rows.size { rows[later].user != rows[index].user }
}

// The position of each user's last row.
fn last_rows(rows: [Row]) -> Map<Text, Size> {
  claim every user, last in result { is_last(rows, last) and rows[last].user == user }

  var positions = Map<Text, Size>()
  for index, row in rows {
    invariant every user, last in positions {
      is_last(rows[..index], last) and rows[last].user == user
    }

    positions[row.user] = index
  }

  positions
}

// Only each user's last row was met, since it replaced their others.
pub fn Ledger.close(edit self, rows: [Row], at: Moment) {
  claim @has_closed(rows)
  claim if rows.all_distinct(row => row.id) {
    every index, row in rows { @closed[row.id].was_met == is_last(rows, index) }
  }

  last = last_rows(rows)
  for index, row in rows {
    invariant if rows.all_distinct(one => one.id) {
      every done in 0..index { @closed.get(rows[done].id)?.was_met == is_last(rows, done) }
    }

    was_met = last[row.user] == index
    @closed[row.id] = Closed { user: row.user, tier: row.tier, at, was_met }
  }
}

// A time before this row was filed, or before its user's first warning if that's later. Neither is
// known if the row was called off while an order that met it was still on its way.
fn Ledger.unless_used_after(self, row: Row) -> Moment {
  filed = @filed_after.get(row.id) else Moment.epoch()
  if @open_rows.get(row.id) is some(known) and known.user == row.user {
    return max(filed, known.unwarned_at else filed)
  }

  filed
}

pub spec fn Ledger.end_date(self, user: Str) -> time.Date? { @end_dates.get(user)?.day }

spec fn latest_until(rows: [Row], user: Str, earlier: time.Date?) -> time.Date? {
  last = rows.last() else return earlier
  if last.user == user { last.until } else { latest_until(rows[..rows.size - 1], user, earlier) }
}

// Whoever loses their seat has no date. Anyone else has their last row's, or keeps what they had.
spec fn Ledger.has_end_dates_after(self, order: Order, earlier: Ledger) -> Bool {
  every user: Text {
    if order.takes_seat_of(user) {
      @end_date(user) is none
    } else {
      @end_date(user) == latest_until(order.requests, user, earlier.end_date(user))
    }
  }
}

// Leaves the end dates as they are after this order. A user's last row is the one that's met.
pub fn Ledger.update_end_dates(edit self, order: Order) {
  claim @has_end_dates_after(order, old self)

  for at, row in order.requests {
    invariant every user: Text {
      @end_date(user) == latest_until(order.requests[..at], user, (old self).end_date(user))
    }

    if row.until is some(day) {
      @end_dates[row.user] = EndDate { day, unless_used_after: @unless_used_after(row) }
    } else {
      _ = @end_dates.swap_remove(row.user)
    }
  }

  for change in order.changes {
    if change.to == no_seat { _ = @end_dates.swap_remove(change.user) }
  }
}

// Forgets the end dates of those who have no seat, and notes which uses could save the others'.
pub fn Ledger.review_end_dates(edit self, account: Account, now: Moment) {
  claim every user: Text {
    @end_date(user) == if account.seats.has(user) { (old self).end_date(user) } else { none }
  }

  @end_dates.retain((user, _) => account.seats.has(user))
  for user, edit end in @end_dates {
    for use in account.seats[user].uses { end.last_use = max(use.at, end.last_use else use.at) }
    if @warnings.get(user) is some(warning) {
      // A warning after the end date mustn't revive it, which would cut its own notice short.
      if warning.sent <= end_of(end.day) {
        end.unless_used_after = max(end.unless_used_after, warning.unused_since)
      }
    } else if not @warned.has(user) {
      end.unless_used_after = now
    }
  }
}

// It's for the holder's end date, which is over, and has a condition if they may have been warned.
pub spec fn Ledger.calls_for(self, ending: Ending, now: Moment) -> Bool {
  @end_date(ending.user) == ending.day
    and is_later_day(now, ending.day)
    and @may_have_warned(ending.user) == (ending.unless_used_after is not none)
}

pub fn Ledger.endings(self, account: Account, now: Moment) -> List<Ending> {
  claim every ending in result { @calls_for(ending, now) }

  @end_dates.filter_map((user, end) => {
    if now <= end_of(end.day) { return none }
    var ending = Ending {
      user,
      from: try account.tier_of(user),
      day: end.day,
      last_use: end.last_use,
    }

    if @warned.has(user) or @warnings.has(user) { ending.unless_used_after = end.unless_used_after }
    ending
  })
}

spec fn latest_booking(rows: [Row], user: Str, earlier: Booking?) -> Booking? {
  last = rows.last() else return earlier
  if last.user != user { return latest_booking(rows[..rows.size - 1], user, earlier) }
  day = last.needed_by else return none
  if last.tier == "none" { none } else { Booking { tier: last.tier, day } }
}

// Whoever loses their seat has no booking. Anyone else has their last row's, or keeps what they
// had.
spec fn Ledger.has_bookings_after(self, order: Order, earlier: Ledger) -> Bool {
  every user: Text {
    if order.takes_seat_of(user) {
      @bookings.get(user) is none
    } else {
      @bookings.get(user) == latest_booking(order.requests, user, earlier.bookings.get(user))
    }
  }
}

// Leaves the bookings as they are after this order. A user's last row is the one that's met.
pub fn Ledger.update_bookings(edit self, order: Order) {
  claim @has_bookings_after(order, old self)

  for at, row in order.requests {
    invariant every user: Text {
      @bookings.get(user) == latest_booking(order.requests[..at], user, (old @bookings).get(user))
    }

    if row.needed_by is some(day) and row.tier != no_seat {
      @bookings[row.user] = Booking { tier: row.tier, day }
    } else {
      _ = @bookings.swap_remove(row.user)
    }
  }

  for change in order.changes {
    if change.to == no_seat { _ = @bookings.swap_remove(change.user) }
  }
}

// An earlier release kept no bookings, but its history has the rows that its orders met.
pub fn Ledger.recover_bookings(edit self) {
  if @has_bookings { return }
  @has_bookings = true
  var ordered_at = Map<Text, Moment>()
  for placed in copy @history {
    @update_bookings(placed.order)
    for row in placed.order.requests { ordered_at[row.user] = placed.at }
  }

  // A later request may have been met with no order, and then its `needed_by` wasn't recorded.
  for _, row in @closed {
    if row.was_met and ordered_at.get(row.user) is some(at) and at < row.at {
      _ = @bookings.swap_remove(row.user)
    }
  }
}

// Forgets the bookings of those who have no seat.
pub fn Ledger.review_bookings(edit self, account: Account) {
  claim every user: Text {
    @bookings.get(user) == if account.seats.has(user) { (old @bookings).get(user) } else { none }
  }

  @bookings.retain((user, _) => account.seats.has(user))
}

spec fn Ledger.has_met(self, contract: Contract, user: Str, use: Use) -> Bool {
  any _, request in @closed {
    request.was_met
      and request.user == user
      and request.at == use.at
      and contract.rank_of(request.tier) == use.tier
  }
}

// Asking for a tier counts as using it, so someone who is warned can keep their seat by asking.
// That leaves out the `exempt`, such as those whose open requests overrule their earlier ones.
pub fn Ledger.add_requests_as_uses(
  self,
  contract: Contract,
  exempt: Set<Text>,
  edit account: Account,
) {
  // No use that the vendor reported is lost, and only a request that was met adds one.
  claim every user, was in (old account).seats {
    account.seats.get(user) is some(seat)
      and seat.tier == was.tier
      and seat.since == was.since
      and every use in was.uses { seat.uses.has(use) }
      and every use in seat.uses { was.uses.has(use) or @has_met(contract, user, use) }
  }

  claim every user, _ in account.seats { (old account).seats.has(user) }
  claim every user in exempt { account.seats.get(user) == (old account).seats.get(user) }

  for _, request in @closed {
    if not request.was_met or exempt.has(request.user) { continue }
    tier = contract.rank_of(request.tier) else continue
    if edit account.seats.get(request.user) is some(seat) {
      seat.uses.push(Use { tier, at: request.at })
    }
  }
}

// A copy of the account with just the seats of those who are waiting to move down. Each such
// request counts as one use, when it was first found. So do their met ones, which here can't call
// it off.
pub fn Ledger.moving_down(
  self,
  contract: Contract,
  account: Account,
  requests: [Request],
) -> Account {
  // No use that the vendor reported is lost.
  claim every user, seat in result.seats {
    account.seats.get(user) is some(was)
      and seat.tier == was.tier
      and seat.since == was.since
      and every use in was.uses { seat.uses.has(use) }
  }

  var movers = Account { version: account.version, counts: account.counts, seats: Map() }
  for request in requests {
    if request.tier is some(tier)
        and account.seats.get(request.user) is some(seat)
        and tier < seat.tier {
      asking = Use { tier, at: @open_rows[request.id()].first_found }
      movers.seats[request.user] = Seat { ..seat, uses: seat.uses + [asking] }
    }
  }

  @add_requests_as_uses(contract, Set(), edit movers)
  movers
}

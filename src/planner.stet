// Decides what to order from the vendor. Nothing here reads or changes the outside world.
import time
import ./account { Account }
import ./audit
import ./calendar { end_of }
import ./contract { Contract, Rank, covers }
import ./ending { Ending }
import ./idle { Cut }
import ./order { Change, Order, Purchase, Reason, Reduction, TierCount }
import ./pool { Pool }
import ./requests { Request, Row }
import ./staff { Departure, Staff }

pub data Plan {
  order: Order,
  held: List<Size>,           // the seats that are held after the order, by rank
  deferred: List<Reduction>,  // the reductions that have to wait for the next window
  waiting: List<Request>,     // the requests that stay open
}

// Someone who is to be given a seat, or a different one, or to lose theirs if there's no `need`.
data Move {
  user: Text,
  from: Rank?,
  need: Rank?,
  reason: Reason,
  needed_by: time.Date? = none,
  is_displaced: Bool = false,  // someone else has been given their old seat
}

fn reason_for(request: Request) -> Reason {
  after = request.unless_used_after else return :requested
  :requested_after_warning(after)
}

// The tier that a downgrade leaves, and the one that it needs.
fn Move.ranks(self) -> (Rank, Rank) {
  (some(from), some(need)) = (@from, @need) else panic("a downgrade is from one tier to another")
  (from, need)
}

// A seat that will be left when its holder's notice ends, unless they come back. A last day that's
// near counts as a notice, so one seat may be expected twice.
data Expected { holder: Text, from: Rank, to: Rank?, ends: Moment }

// A seat whose notice ends on the day itself might not be reclaimed until the next day's run.
fn Move.can_wait_for(self, seat: Expected) -> Bool {
  if @is_displaced { return false }
  day = @needed_by else return true
  time.date(seat.ends) < day
}

// Whether a holder who goes from one tier to another leaves a seat that meets `need`, and takes
// only one that doesn't.
fn makes_room(from: Rank?, to: Rank?, need: Rank) -> Bool {
  covers(from, need) and not covers(to, need)
}

// A seat that one of the plan's changes gives to someone who needs less. `change` is its position.
data Oversized { change: Size, tier: Rank, need: Rank }

// A plan that's being made.
type Draft {
  pool: Pool,
  wanted: List<Move> = [],  // the people who need a seat that they don't have yet
  downgrades: List<Move> = [],  // the people who may be moved down, and haven't been yet
  awaited: List<Move> = [],  // those of them who are set aside, since their seats are waited for
  expected: List<Expected> = [],  // the seats under notice that nobody is waiting for yet
  waiting: Map<Rank, Deque<Move>> = Map(),  // those who wait for such a seat, by the tier they need
  spoken_for: Set<Text> = Set(),  // the holders whose seats someone has taken, or is waiting for
  staying: Set<Text> = Set(),  // the people whom the minimum leaves on a higher tier than they need
  changes: List<Change> = [],
  oversized: List<Oversized> = [],
  conversions: Map<(Rank, Rank), Int> = Map(),  // how many seats go from one tier to another
}

// Someone who asked to move down may be idle too. Their request holds until their notice is over.
fn Draft.add_people(
  edit self,
  contract: Contract,
  account: Account,
  staff: Staff,
  cuts: [Cut],
  endings: [Ending],
  requests: [Request],
  now: Moment,
) {
  var askers = Set.of(requests.map(request => request.user))
  for departure in staff.departures(account) {
    if departure.is_due(now) { _ = askers.swap_remove(departure.user) }
    @add_departure(contract, departure, now)
  }

  for ending in endings {
    reason: Reason = :asked_until(ending.day, ending.unless_used_after)
    @add_move(contract, Move { user: ending.user, from: ending.from, need: none, reason })
  }

  for cut in cuts {
    if cut.is_due(now) { _ = askers.swap_remove(cut.user) }
    @add_cut(contract, cut, now)
  }

  for request in requests {
    if not askers.has(request.user) { continue }
    @add_move(contract, Move {
      user: request.user,
      from: account.tier_of(request.user),
      need: request.tier,
      reason: reason_for(request),
      needed_by: request.needed_by,
    })
  }
}

fn Draft.add_departure(edit self, contract: Contract, departure: Departure, now: Moment) {
  Departure { user, from, last_day } = departure
  if departure.is_due(now) {
    @add_move(contract, Move { user, from, need: none, reason: :left(last_day) })
  } else if time.days_between(time.date(now), last_day) <= contract.notice_days {
    @expected.push(Expected { holder: user, from, to: none, ends: end_of(last_day) })
  }
}

fn Draft.add_cut(edit self, contract: Contract, cut: Cut, now: Moment) {
  if cut.is_due(now) and cut.warning is some(warning) {
    reason: Reason = :idle(warning.unused_since)
    @add_move(contract, Move { user: cut.user, from: cut.from, need: cut.to, reason })
  } else {
    // A warning that hasn't gone out yet is expected to soon.
    ends = cut.warning?.ends else (now + contract.notice())
    @expected.push(Expected { holder: cut.user, from: cut.from, to: cut.to, ends })
  }
}

fn Draft.add_move(edit self, contract: Contract, move: Move) {
  if move.from == move.need { return }
  need = move.need else return @carry_out(contract, move)
  if covers(move.from, need) { @downgrades.push(move) } else { @wanted.push(move) }
}

fn Draft.carry_out(edit self, contract: Contract, move: Move) {
  var to: Rank? = none
  if move.need is some(need) {
    tier = @pool.occupy(need)
    if tier > need {
      @oversized.push(Oversized { change: @changes.size, tier, need })
    }

    to = tier
  }

  if move.from is some(from) and not move.is_displaced {
    @pool.vacate(from)
    @spoken_for.add(move.user)  // It's free now, so it won't come free again on their last day.
  }

  @record(contract, move, to)
}

fn Draft.record(edit self, contract: Contract, move: Move, to: Rank?) {
  @changes.push(Change {
    user: move.user,
    from: contract.name_of(move.from),
    to: contract.name_of(to),
    reason: move.reason,
  })
}

// Makes all the moves that don't need the window, and decides who waits.
//
// Someone under notice may have asked to move. If they can, nobody should be waiting for their
// seat. So a first attempt finds who seems able to, and the plan is made again without their
// notices, until it bears that out.
fn Draft.with_seats_found(self, contract: Contract, is_open: Bool) -> Draft {
  first = @first_attempt(contract)
  holders = Set.of(@expected.map(seat => seat.holder))
  var moving = holders.intersection(first.moved_users(contract, is_open))
  if moving.is_empty() { return first }

  // This ends, since each attempt that fails drops someone from `moving`, and it can't fail once
  // that's empty.
  loop {
    draft = @attempt_without_notices(contract, moving)
    moved = draft.moved_users(contract, is_open)
    if moved.has_all(moving) { return draft }
    moving = moving.intersection(moved)
  }
}

// This lets the holder of an awaited seat take a free one, or have theirs converted if they asked.
// It holds just those who are due to move down for being idle, as someone about to leave may be.
fn Draft.first_attempt(self, contract: Contract) -> Draft {
  var draft = copy self
  draft.fill_all(contract)
  draft.move_down(contract)
  draft.hold_awaited(move => move.reason is :idle(_))
  draft
}

// Nobody waits for the seats of those who are `moving`, and every seat that's waited for is held.
fn Draft.attempt_without_notices(self, contract: Contract, moving: Set<Text>) -> Draft {
  var draft = copy self
  draft.expected.retain(seat => not moving.has(seat.holder))
  draft.fill_all(contract)
  draft.hold_awaited(_ => true)
  draft.move_down(contract)
  draft
}

// Sets aside the downgrades that pass the test, if someone is waiting for their seats.
fn Draft.hold_awaited(edit self, test: fn(Move) -> Bool) {
  @awaited = extract(edit @downgrades, move => @spoken_for.has(move.user) and test(move))
}

// Lets those people move down after all, if nobody who is still waiting could use their seats.
fn Draft.release_unwanted(edit self) {
  for move in replace(edit @awaited, []) {
    is_wanted = @waiting.any((need, queue) => covers(move.from, need) and not queue.is_empty())
    if not is_wanted { @downgrades.push(move) }
  }
}

// Everyone whose seat will have changed, once any conversions are made.
fn Draft.moved_users(self, contract: Contract, is_open: Bool) -> Set<Text> {
  var trimmed = copy self
  if is_open { trimmed.convert(contract, is_open) }
  Set.of(trimmed.changes.map(change => change.user))
}

// From the top down, so that a seat that an upgrade leaves is free before one like it is bought,
// and so that a dear seat doesn't go to someone who could do with a cheap one.
fn Draft.fill_all(edit self, contract: Contract) {
  for tier in reverse 0..contract.tiers.size { @fill(contract, tier) }
}

// Finds seats for those who need this tier, the most urgent first. Each takes a free seat, or else
// waits for one that's to be reclaimed, or else takes that of someone who may be moved down, or
// else waits for one like that. Only if none of those will do is a seat bought.
fn Draft.fill(edit self, contract: Contract, tier: Rank) {
  // These are popped, so the best come last: who needs the least, and whose notice ends soonest.
  var yielding = extract(edit @downgrades, move => makes_room(move.from, move.need, tier))
  yielding.sort_by(move => move.ranks().1)
  yielding.reverse()
  var expected = extract(edit @expected, seat => makes_room(seat.from, seat.to, tier))
  expected.sort_by(seat => seat.ends)
  expected.reverse()
  var unused = extract(edit expected, seat => seat.to is none)

  var queue = extract(edit @wanted, move => move.need == tier)
  queue.sort_by(move => (not move.is_displaced, move.needed_by?.day_number() else Int.max_value()))
  for move in queue {
    if @pool.lowest_free(tier) is none {
      if @wait_for(edit unused, move, tier) { continue }
      if not @displace(edit yielding) and @wait_for(edit expected, move, tier) { continue }
    }

    @carry_out(contract, move)
  }

  @downgrades.append(yielding)
  @expected.append(unused + expected)
}

// Has this person wait for the last of these seats that isn't spoken for, if they have the time.
fn Draft.wait_for(edit self, edit seats: List<Expected>, move: Move, need: Rank) -> Bool {
  while seats.last() is some(seat) and @spoken_for.has(seat.holder) { _ = seats.pop() }
  seat = seats.last() else return false
  if not move.can_wait_for(seat) { return false }
  @spoken_for.add(seat.holder)
  @waiting.get_or_insert(need, Deque()).push_back(move)
  true
}

// Frees the seat of the last of these holders that isn't spoken for, who then needs a cheaper one.
fn Draft.displace(edit self, edit holders: List<Move>) -> Bool {
  while holders.pop() is some(holder) {
    if @spoken_for.has(holder.user) {
      @downgrades.push(holder)
      continue
    }

    @spoken_for.add(holder.user)
    @pool.vacate(holder.ranks().0)
    @wanted.push(Move { ..holder, is_displaced: true })
    return true
  }

  false
}

// Gives any seats that have come free to those who are waiting, and returns whether it gave any.
fn Draft.end_waits(edit self, contract: Contract) -> Bool {
  changes_before = @changes.size
  for tier in reverse @waiting.keys().sorted() {
    while @pool.lowest_free(tier) is not none and @waiting[tier].pop_front() is some(move) {
      @carry_out(contract, move)
    }
  }

  @changes.size > changes_before
}

// Leaving a tier saves nothing if the contract's minimum would keep the seat paid for.
fn Draft.can_shrink(self, contract: Contract, tier: Rank) -> Bool {
  @pool.tiers[tier].held > contract.tiers[tier].minimum
}

fn Draft.can_move_down(self, contract: Contract, from: Rank, need: Rank) -> Bool {
  @can_shrink(contract, from) and @pool.lowest_free(need) is some(free) and free < from
}

// Moves people down into cheaper seats that are free. It starts at the bottom, so that the seats
// that they leave can be taken from above. But someone who is waiting comes first, and may leave a
// cheaper seat in turn, which takes another round.
fn Draft.move_down(edit self, contract: Contract) {
  var queues = Map<(Rank, Rank), Deque<Move>>(), needs_round = true
  for move in replace(edit @downgrades, []).sorted_by(move => move.ranks()) {
    queues.get_or_insert(move.ranks(), Deque()).push_back(move)
  }

  while needs_round {
    needs_round = false
    for (from, need), edit queue in queues {
      while @can_move_down(contract, from, need) and queue.pop_front() is some(move) {
        @carry_out(contract, move)
        if @end_waits(contract) { needs_round = true }
      }
    }
  }

  for _, queue in queues {
    for move in queue { @downgrades.push(move) }
  }
}

// Puts the holder of a seat on a lower tier, by converting the seat unless one has come free there.
fn Draft.shrink(edit self, from: Rank, to: Rank) {
  if @pool.lowest_free(to) == to {
    _ = @pool.occupy(to)
    @pool.vacate(from)
  } else {
    @pool.convert(from, to)
    @conversions.increment((from, to))
  }
}

// Moves the rest down by converting their seats, which is a reduction and so needs the window. It
// starts at the top, so that those who arrive in a tier count before its minimum holds anyone back.
fn Draft.convert(edit self, contract: Contract, is_open: Bool) {
  @release_unwanted()
  for tier in reverse 0..contract.tiers.size {
    leaving = extract(edit @downgrades, move => move.from == tier)
    for move in leaving.sorted_by(move => move.ranks()) {
      if not @can_shrink(contract, tier) {
        @staying.add(move.user)
        continue
      }

      @shrink(tier, move.ranks().1)
      @record(contract, move, move.need)
    }

    // An oversized seat that's given before the window is kept, so it's no reduction to wait for.
    if not is_open { continue }
    for seat in @oversized.filter(seat => seat.tier == tier).sorted_by(seat => seat.need) {
      if not @can_shrink(contract, tier) { break }
      @shrink(tier, seat.need)
      @changes[seat.change].to = contract.name_of(seat.need)
    }
  }
}

// Removes the items that pass the test, and returns them.
fn extract<T: Copy>(edit items: List<T>, test: fn(T) -> Bool) -> List<T> {
  found = items.filter(test)
  items.retain(item => not test(item))
  found
}

fn Draft.purchases(self, contract: Contract) -> List<Purchase> {
  var purchases = List<Purchase>()
  for rank, tier in contract.tiers {
    seats = @pool.tiers[rank].bought
    if seats > 0 {
      purchases.push(Purchase { tier: tier.name, seats, cost: contract.price_of(rank) * seats })
    }
  }

  purchases
}

// The seats of this tier that are paid for before any reduction takes one away.
fn Draft.paid_for(self, account: Account, tier: Rank) -> Int {
  account.counts[tier] + @pool.tiers[tier].bought + @pool.tiers[tier].converted_in
}

// How many seats of each tier to pay for, if those that are free may be returned or if they may
// not.
fn Draft.counts(self, contract: Contract, account: Account, may_return: Bool) -> List<TierCount> {
  List.filled_by(contract.tiers.size, rank => {
    tier = contract.tiers[rank]
    paid_for = @paid_for(account, rank)
    needed = max(@pool.tiers[rank].held, tier.minimum)
    TierCount { tier: tier.name, seats: if may_return { min(paid_for, needed) } else { paid_for } }
  })
}

// The reductions that could be made if the window were open.
fn Draft.reductions(self, contract: Contract, account: Account) -> List<Reduction> {
  var reductions = List<Reduction>()
  for rank, count in @counts(contract, account, may_return: true) {
    var returned = @paid_for(account, rank) - count.seats
    for (from, to), seats in @conversions {
      if from != rank { continue }
      reductions.push(order.reduction(contract, from, to, seats))
      returned -= seats
    }

    if returned > 0 {
      reductions.push(order.reduction(contract, rank, none, returned))
    }
  }

  reductions
}

// Returns the rows that the order closes, and the requests that stay open. `staying` has those whom
// the minimum would keep on their tier, even in the window.
fn Draft.close_requests(
  self,
  contract: Contract,
  account: Account,
  cuts: [Cut],
  requests: [Request],
  staying: Set<Text>,
) -> (List<Row>, List<Request>) {
  claim every request in requests {
    if @changes.any(change => change.user == request.user) {
      every row in request.rows { result.0.has(row) }
    }
  }

  changed = Set.of(@changes.map(change => change.user))
  idlers = Set.of(cuts.map(cut => cut.user))
  var closed = List<Row>(), waiting = List<Request>()
  for request in requests {
    // If only the minimum is in the way, the request could stay open for good. Its user has what
    // they asked for and more, so it's closed, unless that would cancel their notice by counting as
    // a use. The tier has to be at its minimum already, since later conversions may be called off.
    held = account.tier_of(request.user)
    is_held_back = staying.has(request.user)
      and not idlers.has(request.user)
      and held is some(tier)
      and not @can_shrink(contract, tier)
    is_met = changed.has(request.user) or request.tier == held or is_held_back
    if is_met { closed.extend(request.rows) } else { waiting.push(request) }
  }

  (closed, waiting)
}

fn draft_plan(
  contract: Contract,
  account: Account,
  staff: Staff,
  cuts: [Cut],
  endings: [Ending],
  requests: [Request],
  now: Moment,
) -> Plan {
  is_open = contract.is_window_open(now)
  var draft = Draft { pool: Pool(account) }
  draft.add_people(contract, account, staff, cuts, endings, requests, now)
  draft = draft.with_seats_found(contract, is_open)

  // The reductions are worked out on a copy, which is only adopted if the window is open.
  var trimmed = copy draft
  trimmed.convert(contract, is_open)
  reductions = trimmed.reductions(contract, account)
  if is_open { draft = trimmed }

  (closed, waiting) = draft.close_requests(contract, account, cuts, requests, trimmed.staying)
  proposed = Order {
    version: account.version,
    counts: draft.counts(contract, account, may_return: is_open),
    changes: draft.changes,
    purchases: draft.purchases(contract),
    reductions: if is_open { reductions } else { [] },
    requests: closed,
  }

  Plan {
    order: proposed,
    held: draft.pool.tiers.map(stock => stock.held),
    deferred: if is_open { [] } else { reductions },
    waiting,
  }
}

// Only a bug can fail the audit, and then no order should be sent.
fn panic_unless_audited(
  contract: Contract,
  account: Account,
  staff: Staff,
  cuts: [Cut],
  endings: [Ending],
  requests: [Request],
  proposed: Order,
  now: Moment,
) {
  if not audit.is_fair_to_users(contract, account, staff, cuts, endings, requests, proposed, now) {
    panic("the plan would take a seat unfairly")
  }

  if not audit.gives_only_to_staff(contract, account, staff, proposed, now) {
    panic("the plan would give a seat to someone who isn't on the staff")
  }

  if not audit.meets_no_lapsed_request(contract, requests, proposed, now) {
    panic("the plan would give a seat that's no longer needed")
  }

  if not audit.buys_only_what_is_needed(contract, account, proposed) {
    panic("the plan would buy the wrong seats")
  }

  if not audit.renews_no_dearer_seat(contract, cuts, requests, proposed, now) {
    panic("the plan would renew a dearer seat than someone needs")
  }
}

pub fn make_plan(
  contract: Contract,
  account: Account,
  staff: Staff,
  cuts: [Cut],
  endings: [Ending],
  requests: [Request],
  now: Moment,
) -> Plan {
  // The order is good only for the version that was read, so it can't be carried out twice.
  claim result.order.version == account.version

  // No count falls below the minimum, or at all if it's below that already.
  claim result.order.counts.size == contract.tiers.size
  claim every rank, count in result.order.counts {
    count.tier == contract.tiers[rank].name
      and count.seats >= min(account.counts[rank], contract.tiers[rank].minimum)
  }

  // No count falls outside the window.
  claim if not contract.allows_reductions(now) {
    every rank, count in result.order.counts { count.seats >= account.counts[rank] }
  }

  // Inside it, only the minimum keeps a free seat paid for.
  claim if contract.allows_reductions(now) {
    every rank, count in result.order.counts {
      count.seats <= max(result.held[rank], contract.tiers[rank].minimum)
    }
  }

  // An order that changes someone's seat closes all of their request, so that it's met only once.
  claim every request in requests {
    if result.order.changes.any(change => change.user == request.user) {
      every row in request.rows { result.order.requests.has(row) }
    }
  }

  // These five hold because they're checked on every call.
  claim audit.is_fair_to_users(contract, account, staff, cuts, endings, requests, result.order, now)
  claim audit.gives_only_to_staff(contract, account, staff, result.order, now)
  claim audit.meets_no_lapsed_request(contract, requests, result.order, now)
  claim audit.buys_only_what_is_needed(contract, account, result.order)
  claim audit.renews_no_dearer_seat(contract, cuts, requests, result.order, now)

  plan = draft_plan(contract, account, staff, cuts, endings, requests, now)
  panic_unless_audited(contract, account, staff, cuts, endings, requests, plan.order, now)
  plan
}

// Decides what to order from the vendor. Nothing here reads or changes the outside world.
import time
import ./account { Account }
import ./contract { Contract, Rank, covers }
import ./idle { Cut }
import ./order { Change, Order, Purchase, Reason, Reduction, TierCount }
import ./pool { Pool }
import ./requests { Request, Row }

pub data Plan {
  order: Order,
  held: List<Size>,           // the seats that are held after the order, by rank
  deferred: List<Reduction>,  // the reductions that have to wait for the next window
  waiting: List<Request>,     // the requests that stay open
}

// Someone who is to be given a seat, or a different one, or to lose theirs if there's no `need`.
data Move { user: Text, from: Rank?, need: Rank?, reason: Reason, needed_by: time.Date? = none }

// A seat that will be left when its holder's notice ends, unless they come back.
data Expected { from: Rank, to: Rank?, ends: Moment }

// A seat whose notice ends on the day itself might not be reclaimed until the next day's run.
fn Move.can_wait_for(self, seat: Expected) -> Bool {
  day = @needed_by else return true
  time.date(seat.ends) < day
}

// Whether a holder who goes from one tier to another leaves a seat that meets `need`, and takes
// only one that doesn't.
fn makes_room(from: Rank?, to: Rank?, need: Rank) -> Bool {
  covers(from, need) and not covers(to, need)
}

// A plan that's being made.
type Draft {
  pool: Pool,
  wanted: List<Move> = [],        // the people who need a seat that they don't have yet
  expected: List<Expected> = [],  // the seats under notice that nobody is waiting for yet
  changes: List<Change> = [],
}

fn Draft.add_cut(edit self, contract: Contract, cut: Cut, now: Moment) {
  if cut.is_due(now) and cut.warning is some(warning) {
    move = Move {
      user: cut.user,
      from: cut.from,
      need: cut.to,
      reason: :idle(warning.unused_since),
    }

    if cut.to is none { @carry_out(contract, move) }
  } else {
    // A warning that hasn't gone out yet is expected to soon.
    ends = cut.warning?.ends else (now + contract.notice())
    @expected.push(Expected { from: cut.from, to: cut.to, ends })
  }
}

fn Draft.add_request(edit self, contract: Contract, request: Request, from: Rank?) {
  move = Move {
    user: request.user,
    from,
    need: request.tier,
    reason: :requested,
    needed_by: request.needed_by,
  }

  if from == request.tier { return }
  if request.tier is some(need) {
    if not covers(from, need) { @wanted.push(move) }
  } else {
    @carry_out(contract, move)
  }
}

// The new seat is taken before the old one is left, so that nobody is given their own.
fn Draft.carry_out(edit self, contract: Contract, move: Move) {
  var to: Rank? = none
  if move.need is some(need) { to = @pool.occupy(need) }
  if move.from is some(from) { @pool.vacate(from) }
  @changes.push(Change {
    user: move.user,
    from: contract.name_of(move.from),
    to: contract.name_of(to),
    reason: move.reason,
  })
}

// Finds seats for those who need this tier, the most urgent first. Each takes a free seat, or else
// waits for one that's under notice, and only if neither will do is one bought.
fn Draft.fill(edit self, contract: Contract, tier: Rank) {
  var expected = extract(edit @expected, seat => makes_room(seat.from, seat.to, tier))
  expected.sort_by(seat => seat.ends)
  expected.reverse()  // The soonest is last, where it can be popped.

  var queue = extract(edit @wanted, move => move.need == tier)
  queue.sort_by(move => move.needed_by?.day_number() else Int.max_value())
  for move in queue {
    if @pool.lowest_free(tier) is none
        and expected.last() is some(seat)
        and move.can_wait_for(seat) {
      _ = expected.pop()
    } else {
      @carry_out(contract, move)
    }
  }

  @expected.append(expected)
}

// Removes the items that pass the test, and returns them.
fn extract<T: Copy>(edit items: List<T>, test: fn(T) -> Bool) -> List<T> {
  found = items.filter(test)
  items.retain(item => not test(item))
  found
}

fn Draft.purchases(self, contract: Contract) -> List<Purchase> {
  var purchases = List<Purchase>()
  for rank, tier in contract.tiers {
    seats = @pool.tiers[rank].bought
    if seats > 0 {
      purchases.push(Purchase { tier: tier.name, seats, cost: contract.price_of(rank) * seats })
    }
  }

  purchases
}

// How many seats of each tier to pay for, if those that are free may be returned or if they may
// not.
fn Draft.counts(self, contract: Contract, account: Account, may_return: Bool) -> List<TierCount> {
  List.filled_by(contract.tiers.size, rank => {
    tier = contract.tiers[rank]
    paid_for = account.counts[rank] + @pool.tiers[rank].bought
    needed = max(@pool.tiers[rank].held, tier.minimum)
    TierCount { tier: tier.name, seats: if may_return { min(paid_for, needed) } else { paid_for } }
  })
}

// The reductions that could be made if the window were open.
fn Draft.reductions(self, contract: Contract, account: Account) -> List<Reduction> {
  var reductions = List<Reduction>()
  for rank, count in @counts(contract, account, may_return: true) {
    returned = account.counts[rank] + @pool.tiers[rank].bought - count.seats
    if returned > 0 {
      reductions.push(order.reduction(contract, rank, none, returned))
    }
  }

  reductions
}

pub fn make_plan(
  contract: Contract,
  account: Account,
  cuts: [Cut],
  requests: [Request],
  now: Moment,
) -> Plan {
  var draft = Draft { pool: Pool(account) }
  for cut in cuts { draft.add_cut(contract, cut, now) }
  for request in requests {
    draft.add_request(contract, request, account.tier_of(request.user))
  }

  // From the top down, so that a seat that an upgrade leaves is free before one like it is bought,
  // and so that a dear seat doesn't go to someone who could do with a cheap one.
  for tier in reverse 0..contract.tiers.size { draft.fill(contract, tier) }

  changed = Set.of(draft.changes.map(change => change.user))
  var closed = List<Row>(), waiting = List<Request>()
  for request in requests {
    is_met = changed.has(request.user) or request.tier == account.tier_of(request.user)
    if is_met { closed.extend(request.rows) } else { waiting.push(request) }
  }

  is_open = contract.window(now).is_open(now)
  reductions = draft.reductions(contract, account)
  Plan {
    order: Order {
      version: account.version,
      counts: draft.counts(contract, account, may_return: is_open),
      changes: draft.changes,
      purchases: draft.purchases(contract),
      reductions: if is_open { reductions } else { [] },
      requests: closed,
    },
    held: draft.pool.tiers.map(stock => stock.held),
    deferred: if is_open { [] } else { reductions },
    waiting,
  }
}

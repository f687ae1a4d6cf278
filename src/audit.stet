// A second look at each order, against the rules that matter most. It works from the order's own
// words, and shares no code with the planner, so that one mistake can't get past both.
import time
import ./account { Account, Seat }
import ./contract { Contract }
import ./ending { Ending }
import ./idle { Cut, Warning }
import ./order { Change, Order }
import ./requests { Request }
import ./staff { Person, Staff }

// A tier's rank, or -1 for no seat.
fn level(contract: Contract, tier: Str) -> Int { contract.rank_of(tier) else -1 }

// The holder's notice is over, it covered this loss, and they haven't since used what they'd lose.
// The vendor is also told to refuse the order if they have by the time that it arrives.
fn honors_warning(
  contract: Contract,
  seat: Seat,
  warning: Warning,
  change: Change,
  now: Moment,
) -> Bool {
  kept = level(contract, change.to)
  warning.ends <= now
    and level(contract, warning.to) <= kept
    and seat.since < warning.sent
    and seat.uses.all(use => use.tier <= kept or use.at < warning.sent)
    and change.reason is :idle(unless_used_after)
    and unless_used_after < warning.sent
}

fn is_kept(person: Person, now: Moment) -> Bool {
  if person.last_day is some(day) and day < time.date(now) { return false }
  person.keep == :always or (person.keep is some(:until(day)) and time.date(now) <= day)
}

// They get at least what they asked for. If they were warned, they haven't used what they'd lose
// since they asked, and the vendor is told to refuse the order if they do.
fn honors_request(contract: Contract, account: Account, request: Request, change: Change) -> Bool {
  kept = level(contract, change.to)
  if kept < (request.tier else -1) { return false }
  after = request.unless_used_after else return true
  account.seats.get(change.user) is some(seat)
    and seat.uses.all(use => use.tier <= kept or use.at <= after)
    and change.reason == :requested_after_warning(after)
}

// The list gives this last day, it's over, and they haven't used the seat or been given it since.
fn honors_last_day(seat: Seat, person: Person, day: time.Date, now: Moment) -> Bool {
  person.last_day == day
    and day < time.date(now)
    and time.date(seat.since) <= day
    and seat.uses.all(use => time.date(use.at) <= day)
}

// The reason gives this end date, and it's over. If they were warned, they have no use that still
// counts, and the vendor is told to refuse the order if one comes.
fn honors_end_date(seat: Seat, ending: Ending, change: Change, now: Moment) -> Bool {
  change.reason == :asked_until(ending.day, ending.unless_used_after)
    and ending.day < time.date(now)
    and not (ending.unless_used_after is some(after) and seat.uses.any(use => use.at > after))
}

// Everyone whose seat changes has left, or has a request that still holds, or has none and is past
// their end date, or was duly warned and isn't kept. A warning overrules a request only to take the
// whole seat.
pub fn is_fair_to_users(
  contract: Contract,
  account: Account,
  staff: Staff,
  cuts: [Cut],
  endings: [Ending],
  requests: [Request],
  order: Order,
  now: Moment,
) -> Bool {
  warnings = Map.of(cuts, cut => (cut.user, cut.warning))
  ended = Map.of(endings, ending => (ending.user, ending))
  asked_for = Map.of(requests, request => (request.user, request))
  order.changes.all(change => {
    if change.reason is :left(day) {
      return level(contract, change.to) < 0
        and account.seats.get(change.user) is some(seat)
        and staff.people.get(change.user) is some(person)
        and honors_last_day(seat, person, day, now)
    }

    if change.reason is :asked_until(_, _) {
      return level(contract, change.to) < 0
        and not asked_for.has(change.user)
        and ended.get(change.user) is some(ending)
        and account.seats.get(change.user) is some(seat)
        and honors_end_date(seat, ending, change, now)
    }

    is_reclaimed = change.reason is :idle(_) and level(contract, change.to) < 0
    if not is_reclaimed and asked_for.get(change.user) is some(request) {
      return honors_request(contract, account, request, change)
    }

    account.seats.get(change.user) is some(seat)
      and warnings.get(change.user) is some(some(warning))
      and honors_warning(contract, seat, warning, change, now)
      and not (staff.people.get(change.user) is some(person) and is_kept(person, now))
  })
}

// With a list, nobody gains a seat or a higher tier after their last day, or if they're neither on
// it nor a holder.
pub fn gives_only_to_staff(
  contract: Contract,
  account: Account,
  staff: Staff,
  order: Order,
  now: Moment,
) -> Bool {
  not staff.has_list or order.changes.all(change => {
    held = account.seats.get(change.user)?.tier else -1
    if level(contract, change.to) <= held { return true }
    person = staff.people.get(change.user) else return held >= 0
    last_day = person.last_day else return true
    time.date(now) <= last_day
  })
}

// Nobody is put on any tier by a request whose `until` is over.
pub fn meets_no_lapsed_request(
  contract: Contract,
  requests: [Request],
  order: Order,
  now: Moment,
) -> Bool {
  untils = Map.of(requests, request => (request.user, request.rows.last()?.until))
  order.changes.all(change => {
    some(some(day)) = untils.get(change.user) else return true
    level(contract, change.to) < 0 or time.date(now) <= day
  })
}

// Everyone has a seat, and wherever seats are bought, none of that tier or above is left free or
// returned. A tier may grow without a purchase only by seats that are converted from above.
pub fn buys_only_what_is_needed(contract: Contract, account: Account, order: Order) -> Bool {
  var holders = Map<Text, Int>()
  for user, seat in account.seats { holders[user] = seat.tier }
  for change in order.changes { holders[change.user] = level(contract, change.to) }

  var has_spare = false
  for rank, count in reverse order.counts {
    held = holders.count((_, tier) => tier == rank)
    bought = order.purchases.filter(line => line.tier == count.tier).sum(line => line.seats)
    leaving = order.reductions.filter(line => line.from == count.tier)
    arriving = order.reductions.filter(line => line.to == count.tier)
    growth = bought + arriving.sum(line => line.seats) - leaving.sum(line => line.seats)
    if held < count.seats or leaving.any(line => level(contract, line.to) < 0) { has_spare = true }

    if held > count.seats or count.seats != account.counts[rank] + growth { return false }
    if bought > 0 and has_spare { return false }
  }

  true
}

// In the window, someone is put on a tier above their need only if the minimum keeps it paid for.
pub fn renews_no_dearer_seat(
  contract: Contract,
  cuts: [Cut],
  requests: [Request],
  order: Order,
  now: Moment,
) -> Bool {
  if not contract.is_window_open(now) { return true }
  var needs = Map.of(cuts, cut => (cut.user, cut.to))
  for request in requests { needs[request.user] = request.tier }

  order.changes.all(change => {
    given = contract.rank_of(change.to) else return true
    given <= (needs[change.user] else -1)
      or order.counts[given].seats <= contract.tiers[given].minimum
  })
}

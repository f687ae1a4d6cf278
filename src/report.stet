// The words and tables that the commands print.
import time
import unicode { Align }
import ./account { Account }
import ./contract { Contract, Money, Window }
import ./ending { EndDate, Ending }
import ./idle { Booking, Cut }
import ./messenger { Undelivered }
import ./order { Order, Placed, Purchase, Reason, Reduction }
import ./planner { Plan }
import ./requests { Request, Row, Unmeetable }
import ./staff { Staff, is_active_after }

pub fn heading(contract: Contract, now: Moment) -> Text {
  window = contract.window(now)
  reductions = if window.is_open(now) { "until then" } else { "from {window.opens}" }
  "{contract.product} on {time.date(now)}. It renews on {window.renewal}, "
    + "and seats can be returned {reductions}.\n"
}

// Formats a titled table, or nothing if there are no rows. The first `words` columns are aligned
// left, and the rest, which hold numbers, right.
fn section(title: Str, columns: List<Text>, words: Size, rows: List<List<Text>>) -> Text {
  if rows.is_empty() { return "" }
  alignments = List.filled_by(columns.size, at => if at < words { Align.left } else { Align.right })
  var text = "\n{title}\n"
  for line in unicode.format_table([columns] + rows, alignments).lines() { text.add("  {line}\n") }
  text
}

fn amount(money: Money) -> Text { money.text().with_commas() }

fn describe(reason: Reason) -> Text {
  match reason {
    :requested | :requested_after_warning(_) => "requested"
    :idle(since) => "unused since at least {time.date(since)}"
    :left(day) => "left on {day}"
    :asked_until(day, _) => "asked until {day}"
  }
}

fn purchase_table(purchases: [Purchase]) -> Text {
  if purchases.is_empty() { return "" }
  var rows: List<List<Text>> = purchases.map(line => [line.tier, "{line.seats}", amount(line.cost)])
  rows.push([
    "total",
    "{purchases.sum(line => line.seats)}",
    amount(purchases.sum(line => line.cost)),
  ])
  section("Purchases", ["tier", "seats", "cost a year"], 1, rows)
}

fn reduction_table(title: Str, reductions: [Reduction]) -> Text {
  if reductions.is_empty() { return "" }
  var rows: List<List<Text>> =
    reductions.map(line => [line.from, line.to, "{line.seats}", amount(line.saving)])
  rows.push([
    "total",
    "",
    "{reductions.sum(line => line.seats)}",
    amount(reductions.sum(line => line.saving)),
  ])
  section(title, ["from", "to", "seats", "saving a year"], 2, rows)
}

pub fn planned_order(order: Order) -> Text { order_details("A run would order", order) }

pub fn confirmed_order(placed: Placed) -> Text {
  order_details("Ordered on {time.date(placed.at)}, as {placed.id}", placed.order)
}

fn order_details(title: Str, order: Order) -> Text {
  changes: List<List<Text>> =
    order.changes.map(change => [change.user, change.from, change.to, describe(change.reason)])
  "\n== {title} ==\n"
    + section("Seat changes", ["user", "from", "to", "why"], 4, changes)
    + purchase_table(order.purchases)
    + reduction_table("Savings", order.reductions)
}

fn notice_status(cut: Cut, window: Window, now: Moment) -> Text {
  warning = cut.warning else return "not warned yet"
  if cut.is_due(now) {
    return "notice is over, and will move down when that saves money"
  }

  is_late = time.date(warning.ends) >= window.renewal
  "notice until {time.date(warning.ends)}{if is_late { ", too late for this renewal" } else { "" }}"
}

fn idle_seats(contract: Contract, cuts: [Cut], now: Moment) -> Text {
  window = contract.window(now)
  rows: List<List<Text>> = cuts.map(cut => [
    cut.user,
    contract.name_of(cut.from),
    contract.name_of(cut.to),
    notice_status(cut, window, now),
  ])
  section("Idle seats", ["user", "has", "needs", "status"], 4, rows)
}

fn waiting_requests(contract: Contract, plan: Plan) -> Text {
  rows: List<List<Text>> = plan.waiting.map(request => [
    request.user,
    contract.name_of(request.tier),
    request.needed_by.map(date => "{date}") else "",
  ])
  section("Requests that are waiting for a seat", ["user", "wants", "needed by"], 3, rows)
}

fn unchanged_requests(order: Order, changed: Set<Text>) -> Text {
  rows: List<List<Text>> =
    order.requests.filter(row => not changed.has(row.user)).map(row => [row.id, row.user, row.tier])
  section("Requests that needed no change", ["id", "user", "wants"], 3, rows)
}

fn called_off_requests(contract: Contract, requests: [Request]) -> Text {
  rows: List<List<Text>> =
    requests.map(request => [request.id(), request.user, contract.name_of(request.tier)])
  title = "Requests that are called off, because the seat was used after a warning"
  section(title, ["id", "user", "wants"], 3, rows)
}

fn last_day(staff: Staff, leaver: Str) -> Text {
  "{staff.last_day(leaver) else panic("a leaver has a last day")}"
}

fn leavers_requests(staff: Staff, requests: [Request]) -> Text {
  rows: List<List<Text>> = requests
    .flat_map(request => request.rows)
    .map(row => [row.id, row.user, row.tier, last_day(staff, row.user)])
  title = "Requests that are closed, because the user has left"
  section(title, ["id", "user", "wants", "last day"], 4, rows)
}

fn lapsed_requests(lapsed: [Row]) -> Text {
  rows: List<List<Text>> =
    lapsed.map(row => [row.id, row.user, row.tier, row.until.map(day => "{day}") else ""])
  title = "Requests that are closed, because the seat is no longer needed"
  section(title, ["id", "user", "wants", "until"], 4, rows)
}

pub fn unmeetable_requests(contract: Contract, staff: Staff, closed: Unmeetable) -> Text {
  leavers_requests(staff, closed.too_late)
    + lapsed_requests(closed.lapsed)
    + called_off_requests(contract, closed.overtaken)
}

fn seat_counts(contract: Contract, plan: Plan) -> Text {
  var rows = List<List<Text>>()
  for rank, tier in contract.tiers {
    rows.push([tier.name, "{plan.order.counts[rank].seats}", "{plan.held[rank]}", "{tier.minimum}"])
  }

  section("Seats", ["tier", "paid for", "held", "minimum"], 1, rows)
}

// How things stand once the plan's order has been carried out.
pub fn outlook(contract: Contract, cuts: [Cut], plan: Plan, now: Moment) -> Text {
  changed = Set.of(plan.order.changes.map(change => change.user))
  opens = contract.window(now).opens
  (if plan.order.is_empty() { "\nNothing is left to order.\n" } else { "\n== Afterward ==\n" })
    + seat_counts(contract, plan)
    + unchanged_requests(plan.order, changed)
    + waiting_requests(contract, plan)
    + idle_seats(contract, cuts.filter(cut => not changed.has(cut.user)), now)
    + reduction_table("Reductions that must wait for the window on {opens}", plan.deferred)
}

fn end_date_table(title: Str, by_user: Map<Text, EndDate>) -> Text {
  soonest_first = by_user.map((user, end) => (end.day, user)).sorted()
  rows: List<List<Text>> = soonest_first.map(((day, user)) => [user, "{day}"])
  section(title, ["user", "until"], 2, rows)
}

pub fn end_dates(by_user: Map<Text, EndDate>, overtaken: [Ending]) -> Text {
  staying = Set.of(overtaken.map(ending => ending.user))
  title = "Seats that stay past their end date, because they were used after a warning"
  end_date_table("Seats with an end date", by_user)
    + end_date_table(title, by_user.filter((user, _) => staying.has(user)))
}

pub fn not_needed_yet(bookings: Map<Text, Booking>, now: Moment) -> Text {
  today = time.date(now)
  later =
    bookings.filter((_, booking) => booking.day > today).map((user, booking) => (booking.day, user))
  rows: List<List<Text>> = later.sorted().map(((day, user)) => [user, "{day}"])
  section("Seats not needed yet", ["user", "needed by"], 2, rows)
}

fn unlisted_holders(contract: Contract, staff: Staff, account: Account) -> Text {
  var rows = List<List<Text>>()
  for user, seat in account.seats {
    if staff.omits(user) { rows.push([user, contract.name_of(seat.tier)]) }
  }

  section("Holders not on the staff list", ["user", "has"], 2, rows)
}

fn active_leavers(contract: Contract, staff: Staff, account: Account, now: Moment) -> Text {
  var rows = List<List<Text>>()
  for user, seat in account.seats {
    day = staff.last_day(user) else continue
    if staff.has_left(user, now) and is_active_after(seat, day) {
      rows.push([user, contract.name_of(seat.tier), "{day}"])
    }
  }

  section("Active after leaving", ["user", "has", "last day"], 3, rows)
}

fn requests_on_hold(requests: [Request]) -> Text {
  rows: List<List<Text>> =
    requests.flat_map(request => request.rows).map(row => [row.id, row.user, row.tier])
  section("Requests on hold", ["id", "unknown user", "wants"], 3, rows)
}

// Where the staff list disagrees with the requests, or the seats as they were before the order.
pub fn staff_findings(
  contract: Contract,
  staff: Staff,
  account: Account,
  on_hold: [Request],
  now: Moment,
) -> Text {
  findings = active_leavers(contract, staff, account, now)
    + requests_on_hold(on_hold)
    + unlisted_holders(contract, staff, account)
  if findings.is_empty() { "" } else { "\n== To check with personnel ==\n{findings}" }
}

pub fn undelivered(failures: [Undelivered]) -> Text {
  rows: List<List<Text>> = failures.map(failure => [failure.user, failure.problem])
  section("Warnings that weren't delivered", ["user", "problem"], 2, rows)
}

pub fn history(orders: [Placed]) -> Text {
  var text = "The vendor has confirmed {orders.size.with_noun("order", "orders")}.\n"
  for placed in orders { text.add(confirmed_order(placed)) }
  cost = orders.sum(placed => placed.order.purchases.sum(line => line.cost))
  saving = orders.sum(placed => placed.order.reductions.sum(line => line.saving))
  text + "\nIn all, purchases cost {amount(cost)} a year, and reductions save {amount(saving)}.\n"
}

pub fn unconfirmed_orders(orders: [Placed]) -> Text {
  rows: List<List<Text>> = orders.map(placed => [placed.id, "{time.date(placed.at)}"])
  section(
    "Orders that may have been carried out, which the next run will settle",
    ["id", "sent"],
    2,
    rows,
  )
}

// What each command does, in order.
import time
import uuid
import ./account { Account }
import ./contract { Contract }
import ./ending { Ending }
import ./failure { Failure }
import ./idle { Cut, Warning }
import ./ledger { Ledger }
import ./messenger { Messenger, Undelivered }
import ./office { Office }
import ./order { Order, Placed }
import ./planner { Plan }
import ./report
import ./requests { Request }
import ./staff { Staff }
import ./vendor { Vendor }

// How many plans a run makes before it gives up on a subscription that keeps changing.
const max_plans = 4

type Session {
  office: Office,
  contract: Contract,
  staff: Staff,
  vendor: Vendor,
  pub readonly ledger: Ledger,
}

fn Session.new(office: Office, take contract: Contract) -> Session {
  Session {
    office,
    contract,
    staff: office.staff(),
    vendor: vendor.configured(),
    ledger: office.ledger(),
  }
}

fn print(text: Str) {
  for line in text.lines() { Console.print(line) }
}

// The requests are closed of each order that the vendor has said that it carried out.
spec fn has_closed_confirmed(ledger: Ledger) -> Bool {
  every Vendor.has_carried_out(placed: asked) returned was_carried_out {
    if was_carried_out { ledger.has_closed(asked.order.requests) }
  }
}

// Reads the subscription, and settles the earlier orders whose replies were lost. One that was made
// for the current version stays unconfirmed, since it could still be on its way.
fn Session.catch_up(edit self) -> Account {
  // An order is looked up only once its version is over, and is settled as the vendor then says.
  claim before Vendor.has_carried_out(placed: asked) {
    last Vendor.account returned current and current.version != asked.order.version
  }

  claim before Ledger.settle(_, settled, was_carried_out) {
    last Vendor.has_carried_out(placed: asked) returned answer
      and asked == settled
      and answer == was_carried_out
  }

  claim if succeeds { @ledger.doubts_only(result.version) }
  claim @ledger.reopens_nothing(old @ledger) and has_closed_confirmed(@ledger)

  account = @vendor.account(@contract)
  ended = @ledger.unconfirmed.filter(placed => placed.order.version != account.version)
  for at, placed in ended {
    invariant every other in @ledger.unconfirmed {
      other.order.version == account.version or ended[at..].has(other)
    }

    @settle(placed, @vendor.has_carried_out(@contract, placed))
  }

  account
}

// Returns the requests that are open in the file, each with its condition if it needs one.
fn Session.read_requests(edit self, account: Account, read_at: Moment) -> List<Request> {
  claim if succeeds {
    every request in result {
      request.is_open(old @ledger.closed) and (old @ledger).protects(request, account)
    }
  }

  var open = @office.open_requests(@contract, @ledger).values()
  @ledger.note_requests(open, read_at)
  @ledger.add_conditions(account, edit open)
  open
}

// Closes and reports the requests that can no longer be met, and returns the rest.
fn Session.close_unmeetable(
  edit self,
  found: [Request],
  account: Account,
  now: Moment,
) -> List<Request> {
  claim every request in result {
    request.can_be_met(@staff, account, now) and any whole in found { request.is_rest_of(whole) }
  }

  (rest, unmeetable) = requests.sort_out(found, @staff, account, now)
  @ledger.call_off(unmeetable.rows(), now)
  print(report.unmeetable_requests(@contract, @staff, unmeetable))
  rest
}

// What a plan is made from, as it was at `found_at`.
data Facts {
  account: Account,
  requests: List<Request>,
  on_hold: List<Request>,  // the requests for unknown names, which stay open but aren't planned for
  cuts: List<Cut>,
  endings: List<Ending>,
  overtaken: List<Ending>,  // those that take no seat, because it was used after a warning
  found_at: Moment,
}

// Whether the end of a day could close a request, or take a seat with no warning.
fn Session.has_deadlines(self, requests: [Request]) -> Bool {
  @staff.has_list
    or not @ledger.end_dates.is_empty()
    or requests.any(request => request.rows.any(row => row.until is not none))
}

// Everyone who has an open request, or who loses their seat now by leaving.
fn Session.askers_and_leavers(self, account: Account, open: [Request], now: Moment) -> Set<Text> {
  var users = Set.of(open.map(request => request.user))
  for departure in @staff.departures(account) {
    if departure.is_due(now) { users.add(departure.user) }
  }

  users
}

// The seats that are idle, other than those of the `exempt`.
fn Session.find_cuts(
  self,
  account: Account,
  exempt: Set<Text>,
  requests: [Request],
  now: Moment,
) -> List<Cut> {
  claim every cut in result {
    (cut.warning is none or cut.warning == @ledger.warnings.get(cut.user))
      and not @staff.excuses(cut.user, now, @contract.idle_days)
      and cut.respects(@contract, @ledger.bookings.get(cut.user), now)
  }

  var cuts = idle.find_cuts(@contract, account, @staff, @ledger.bookings, @ledger.warnings, now)
  cuts.retain(cut => not exempt.has(cut.user))

  // But a move down can wait for months, so its user can still lose a seat that's not used at all.
  movers = @ledger.moving_down(@contract, account, requests)
  for cut in idle.find_cuts(@contract, movers, @staff, @ledger.bookings, @ledger.warnings, now) {
    if cut.to is none { cuts.push(cut) }
  }

  // A warning that follows a time of being kept is for a new idle spell.
  for edit cut in cuts {
    if @ledger.last_kept.get(cut.user) is some(kept) {
      cut.last_needed = max(cut.last_needed, kept)
    }
  }

  cuts
}

// Reads the subscription and the requests, and brings the ledger up to date with them.
fn Session.gather(edit self) -> Facts {
  claim if succeeds {
    (old @ledger).may_serve(@contract.product) and @ledger.product == @contract.product
  }

  claim identical(@ledger.warnings, old @ledger.warnings)
  claim if succeeds {
    every cut in result.cuts {
      cut.warning is none or cut.warning == @ledger.warnings.get(cut.user)
    }
  }

  claim @ledger.reopens_nothing(old @ledger)
  claim if succeeds { @ledger.doubts_only(result.account.version) }
  claim if succeeds {
    last Vendor.account returned current
      and current.version == result.account.version
      and current.counts == result.account.counts
  }

  // No request is open if it was closed before, or is in an order that has just been confirmed.
  claim if succeeds {
    every request in result.requests { request.is_open(old @ledger.closed) }
  }

  claim if succeeds {
    every Vendor.has_carried_out(placed: asked) returned was_carried_out {
      if was_carried_out {
        every request in result.requests { not asked.order.closes_part_of(request) }
      }
    }
  }

  // Rule 1 holds for those who have a request too.
  claim if succeeds {
    every request in result.requests {
      (old @ledger).protects(request, result.account) and request.meets_condition(result.account)
    }
  }

  // No request is planned for an unknown name, or for a leaver unless it's to give up their seat.
  claim if succeeds {
    every request in result.requests {
      not (old @staff).is_unknown(result.account, request.user)
        and (request.tier is none or not (old @staff).has_left(request.user, result.found_at))
    }
  }

  claim if succeeds {
    every cut in result.cuts {
      not (old @staff).excuses(cut.user, result.found_at, @contract.idle_days)
    }
  }

  // Nobody is found idle in a tier before they need it, or within the idle days after that.
  claim if succeeds {
    every cut in result.cuts {
      cut.respects(@contract, @ledger.bookings.get(cut.user), result.found_at)
    }
  }

  // Every use that the ledger remembers is in the account that's planned from.
  claim if succeeds { @ledger.has_restored_uses(@contract, result.account) }

  // No row is planned for once its `until` is over.
  claim if succeeds {
    every request in result.requests {
      every row in request.rows { not row.has_lapsed(result.found_at) }
    }
  }

  // The end dates are those that stand once the orders in doubt are settled, as far as they can be.
  claim if succeeds {
    every ending in result.endings { @ledger.calls_for(ending, result.found_at) }
  }

  // Nothing is settled in a ledger until it's known to be this product's, and is up to date.
  @ledger.dedicate_to(@contract.product)
  @ledger.upgrade()

  // Orders in doubt come first, since one that was carried out closes requests and sets dates.
  var account = @catch_up()
  found_at = Clock.now()

  // Uses come next, since every later step judges by them, even those that the vendor has cleared.
  @ledger.note_uses(@contract, account, found_at)
  @ledger.restore_uses(@contract, edit account)
  @ledger.review_dates(account, found_at)

  // Requests come before end dates and idleness, which only one that stays open can hold off.
  found = @read_requests(account, found_at)
  var requests = @close_unmeetable(found, account, found_at)
  on_hold = requests.filter(request => @staff.is_unknown(account, request.user))
  requests.retain(request => not @staff.is_unknown(account, request.user))

  // Each holder is dealt with for one reason: a request or a last day, or else an end date.
  var exempt = @askers_and_leavers(account, requests, found_at)
  var endings = @ledger.endings(account, found_at).filter(ending => not exempt.has(ending.user))
  overtaken = endings.filter(ending => ending.is_overtaken())
  endings.retain(ending => not ending.is_overtaken())
  exempt.extend(endings.map(ending => ending.user))

  // Idleness is for the rest. It comes last because a request that was met counts as a use only
  // here: it mustn't call off a later one, make a leaver look active or hold off an end date.
  @ledger.add_requests_as_uses(@contract, exempt, edit account)
  prove every request in requests { exempt.has(request.user) }
  prove every request in requests { request.meets_condition(account) }
  @ledger.note_kept(@staff, found_at)
  cuts = @find_cuts(account, exempt, requests, found_at)
  Facts { account, requests, on_hold, cuts, endings, overtaken, found_at }
}

fn Session.settle(edit self, placed: Placed, was_carried_out: Bool) {
  @ledger.settle(placed, was_carried_out)
  if was_carried_out and not placed.order.is_empty() { print(report.confirmed_order(placed)) }
}

// An order that's out of date needs a new plan.
type Placement = done | outdated(problem: Text)

fn Session.place(edit self, account: Account, order: Order) -> Placement {
  proved require @ledger.doubts_only(order.version)

  // An order is settled only if the vendor carried it out, refused it outright, or carried out
  // another for the same version.
  claim before Ledger.settle(_, settled, was_carried_out) {
    any Vendor.submit(placed: sent) returned _ {
      sent.order.version == settled.order.version and was_carried_out == (sent.id == settled.id)
    }
      or any Vendor.submit(placed: sent) failed refusal {
        sent == settled and not refusal.is_in_doubt and not was_carried_out
      }
  }

  // Once the order is done, the saved ledger has closed its requests.
  claim if succeeds and result is :done {
    last Office.save(_, saved) returned _ and saved.has_closed(order.requests)
  }

  claim identical(@ledger.warnings, old @ledger.warnings)
  claim before Office.save(_, saved) { identical(saved.warnings, old @ledger.warnings) }
  claim before Office.save(_, saved) { saved.product == old @ledger.product }
  claim before Office.save(_, saved) { saved.reopens_nothing(old @ledger) }
  claim @ledger.reopens_nothing(old @ledger)

  // An empty order is still sent if another is unconfirmed, to stop that one from arriving late.
  if order.is_empty() and @ledger.unconfirmed.is_empty() {
    @ledger.close(order.requests, Clock.now())
    @ledger.update_dates(order)
    @office.save(@ledger)
    return :done
  }

  // It's saved first, so that whatever happens next, a later run can ask what became of it.
  placed = Placed { id: "{uuid.v4(Random.bytes(16))}", at: Clock.now(), order }
  @ledger.add_unconfirmed(placed)
  @office.save(@ledger)

  @vendor.submit(@contract, account, placed) catch refusal {
    if not refusal.is_in_doubt {
      @settle(placed, was_carried_out: false)
      @office.save(@ledger)
    }

    if refusal.is_outdated { return :outdated(refusal.problem) }
    fail Failure { kind: :vendor_failed, message: "the order wasn't confirmed: {refusal.problem}" }
  }

  // Any others were made for the version that this order has just ended, so they never will be.
  for other in copy @ledger.unconfirmed { @settle(other, was_carried_out: other.id == placed.id) }
  @office.save(@ledger)
  :done
}

// However the vendor failed, the user has to know if an order may have gone through.
fn Session.explain(self, take failure: Failure) -> Failure {
  if failure.kind != :vendor_failed or @ledger.unconfirmed.is_empty() { return failure }
  Failure {
    kind: :unconfirmed,
    message: "{failure.message}. An order may have been carried out, so don't repeat it by hand. "
      + "Run again to find out.",
  }
}

pub fn preview(office: Office) {
  claim Vendor.submit never called
  claim Messenger.warn never called
  claim Office.save never called

  var session = Session(office, office.contract())
  print(report.heading(session.contract, Clock.now()))

  facts = session.gather()
  Facts { account, requests, cuts, endings, found_at: now, .. } = facts
  plan = planner.make_plan(session.contract, account, session.staff, cuts, endings, requests, now)
  if not plan.order.is_empty() { print(report.planned_order(plan.order)) }

  // The report has the dates as they would be after the order. This ledger is never saved.
  session.ledger.update_dates(plan.order)
  session.print_outcome(facts, plan, now)
  print(report.unconfirmed_orders(session.ledger.unconfirmed))
}

// The end of a report: how things stand after the plan's order.
fn Session.print_outcome(self, facts: Facts, plan: Plan, now: Moment) {
  print(report.outlook(@contract, facts.cuts, plan, now))
  print(report.end_dates(@ledger.end_dates, facts.overtaken))
  print(report.not_needed_yet(@ledger.bookings, now))
  print(report.staff_findings(@contract, @staff, facts.account, facts.on_hold, now))
}

// The ledger had this warning already, or the message server has accepted it since.
spec fn is_genuine(user: Str, warning: Warning, earlier: Ledger) -> Bool {
  earlier.warnings.get(user) == warning or messenger.was_accepted(user, warning)
}

spec fn has_genuine_warnings(ledger: Ledger, earlier: Ledger) -> Bool {
  every user, warning in ledger.warnings { is_genuine(user, warning, earlier) }
}

spec fn have_genuine_warnings(cuts: [Cut], earlier: Ledger) -> Bool {
  every cut in cuts {
    if cut.warning is some(warning) { is_genuine(cut.user, warning, earlier) }
  }
}

// Warns those who have no warning that stands, and returns the warnings that weren't delivered.
fn Session.warn(edit self, messages: Messenger, edit facts: Facts) -> List<Undelivered> {
  proved require every cut in facts.cuts {
    cut.warning is none or cut.warning == @ledger.warnings.get(cut.user)
  }

  claim has_genuine_warnings(@ledger, old @ledger)
  claim before Office.save(_, saved) { has_genuine_warnings(saved, old @ledger) }
  claim before Office.save(_, saved) { identical(saved.closed, old @ledger.closed) }
  claim before Office.save(_, saved) { saved.product == old @ledger.product }
  claim have_genuine_warnings(facts.cuts, old @ledger)

  // A holder then counts as warned exactly if they did before, or a message to them was tried.
  claim if succeeds {
    every user, _ in facts.account.seats {
      @ledger.may_have_warned(user)
        == ((old @ledger).may_have_warned(user) or messenger.was_tried(user))
    }
  }

  claim if succeeds {
    last Office.save(_, saved) returned _ and identical(saved, @ledger)
  }

  claim requests.only_gain_conditions((old facts).requests, facts.requests)
  claim if succeeds {
    every request in facts.requests {
      if messenger.was_tried(request.user) { request.unless_used_after is not none }
    }
  }

  claim before Messenger.send(cut: cut) {
    last Office.save(_, saved) returned _ and not saved.may_ignore_uses_of(cut.user)
  }

  // This is saved first, since a message may arrive even if this run never hears that it did.
  first_timers = @ledger.note_warned(facts.account, facts.cuts)
  @ledger.set_warnings(facts.cuts)
  @office.save(@ledger)
  if facts.cuts.all(cut => cut.warning is not none) { return [] }

  // An order that has been sent can't be given a condition, so its users' warnings wait for it.
  postponed = @ledger.users_at_stake()
  mailing = messages.warn(@contract, edit facts.cuts, postponed, facts.found_at)
  @ledger.note_unwarned(first_timers.difference(mailing.tried))
  @ledger.set_warnings(facts.cuts)
  @office.save(@ledger)

  // Whoever has just had their first warning may come back before this run's order arrives.
  @ledger.add_conditions(facts.account, edit facts.requests, just_warned: mailing.tried)
  mailing.undelivered
}

// Warns those who are idle, places the order, and returns the warnings that weren't delivered.
fn Session.trim(edit self, messages: Messenger) -> List<Undelivered> {
  // A warning is saved, or handed to the planner and its audit, only if it's genuine.
  claim before Office.save(_, saved) { has_genuine_warnings(saved, old @ledger) }
  claim before planner.make_plan(cuts: cuts) { have_genuine_warnings(cuts, old @ledger) }

  // Nobody is warned who was kept when the seats were last looked at, or within the idle days.
  claim before Messenger.send(cut: cut) {
    last Session.gather returned latest
      and not (old @staff).excuses(cut.user, latest.found_at, old @contract.idle_days)
  }

  // A request for less has a condition if its user may have been warned, even by this very run.
  claim before planner.make_plan(account: account, requests: open) {
    last Office.save(_, saved) returned _
      and every request in open { saved.protects(request, account) }
  }

  // Nor can an earlier order, that's still to arrive, ignore a use after a warning that's sent now.
  claim before Messenger.send(cut: cut) {
    last Office.save(_, saved) returned _ and not saved.may_ignore_uses_of(cut.user)
  }

  // A ledger serves one product for good. Every message and order comes after a save, so none is
  // sent on the strength of another product's.
  spec product = old @contract.product
  claim before Office.save(_, saved) {
    saved.product == product and (old @ledger).may_serve(product)
  }

  // An order is sent only if all those that are in doubt are for the same version as it is.
  claim before Vendor.submit(placed: sent) {
    last Office.save(_, saved) returned _ and saved.doubts_only(sent.order.version)
  }

  // Each plan is made from the latest facts, and its order takes its names from them.
  claim before planner.make_plan(_, account, _, _, endings, open, _) {
    last Session.gather returned latest
      and identical(latest.account, account)
      and latest.endings == endings
      and requests.only_gain_conditions(latest.requests, open)
  }

  claim before Vendor.submit(account: account) {
    last Session.gather returned latest and identical(latest.account, account)
  }

  // No save reopens a request, and the ledger is never started afresh or read again.
  claim before Office.save(_, saved) { saved.reopens_nothing(old @ledger) }
  claim never uses Ledger.new
  claim never uses Office.ledger

  var last_problem = ""
  for _ in 0..max_plans {
    invariant has_genuine_warnings(@ledger, old @ledger) and @ledger.reopens_nothing(old @ledger)
    invariant if @ledger.may_serve(product) { (old @ledger).may_serve(product) }

    var facts = @gather()
    undelivered = @warn(messages, edit facts)

    // Nobody should wait for the seat of someone who can't be warned.
    unreachable = Set.of(undelivered.filter(one => one.cause == :unreachable).map(one => one.user))
    cuts = facts.cuts.filter(cut => not unreachable.has(cut.user))
    now = Clock.now()  // The window may have closed while the warnings were sent.

    // A last day or an end date may have passed too, and then requests have to be closed.
    if time.date(now) != time.date(facts.found_at) and @has_deadlines(facts.requests) { continue }

    plan =
      planner.make_plan(@contract, facts.account, @staff, cuts, facts.endings, facts.requests, now)
    match @place(facts.account, plan.order) {
      :outdated(problem) => last_problem = problem
      :done => {
        @print_outcome(facts, plan, now)
        return undelivered
      }
    }
  }

  fail Failure {
    kind: :vendor_failed,
    message: "the vendor said {max_plans} times that the order was out of date: {last_problem}",
  }
}

pub fn run(office: Office) {
  // Otherwise it could read a ledger that another run is about to replace.
  claim before Office.ledger(_) { Office.lock returned _ }

  contract = office.contract()
  messages = messenger.configured()
  _lock = office.lock()
  var session = Session(office, contract)
  print(report.heading(contract, Clock.now()))

  undelivered = session.trim(messages) catch failure { fail session.explain(failure) }
  if undelivered.is_empty() { return }
  print(report.undelivered(undelivered))
  count = undelivered.size.with_noun("warning", "warnings")
  fail Failure { kind: :not_all_warned, message: "{count} couldn't be delivered" }
}

pub fn show_history(office: Office) {
  _ = office.contract()  // A mistyped folder shouldn't pass for one with no orders.
  ledger = office.ledger()
  print(report.history(ledger.history) + report.unconfirmed_orders(ledger.unconfirmed))
}

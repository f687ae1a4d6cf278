// What each command does, in order. A run gathers the facts, warns those who are idle, makes a plan
// and places its order. If the vendor says that the order is out of date, it starts again.
part commands/gather, commands/warn, commands/place

import time
import uuid
import ./account { Account }
import ./contract { Contract }
import ./ending { Ending }
import ./failure { Failure }
import ./idle { Cut, Warning }
import ./ledger { Ledger }
import ./messenger { Messenger, Undelivered }
import ./office { Office }
import ./order { Order, Placed }
import ./planner { Plan }
import ./report
import ./requests { Request }
import ./staff { Staff }
import ./vendor { Vendor }

// How many plans a run makes before it gives up on a subscription that keeps changing.
const max_plans = 4

type Session {
  office: Office,
  contract: Contract,
  staff: Staff,
  vendor: Vendor,
  pub readonly ledger: Ledger,
}

fn Session.new(office: Office, take contract: Contract) -> Session {
  Session {
    office,
    contract,
    staff: office.staff(),
    vendor: vendor.configured(),
    ledger: office.ledger(),
  }
}

fn print(text: Str) {
  for line in text.lines() { Console.print(line) }
}

pub fn run(office: Office) {
  // Otherwise it could read a ledger that another run is about to replace.
  claim before Office.ledger(_) { Office.lock returned _ }

  contract = office.contract()
  messages = messenger.configured()
  _lock = office.lock()
  var session = Session(office, contract)
  print(report.heading(contract, Clock.now()))

  undelivered = session.trim(messages) catch failure { fail session.explain(failure) }
  if undelivered.is_empty() { return }
  print(report.undelivered(undelivered))
  count = undelivered.size.with_noun("warning", "warnings")
  fail Failure { kind: :not_all_warned, message: "{count} couldn't be delivered" }
}

// Warns those who are idle, places the order, and returns the warnings that weren't delivered.
fn Session.trim(edit self, messages: Messenger) -> List<Undelivered> {
  // A warning is saved, or handed to the planner and its audit, only if it's genuine.
  claim before Office.save(_, saved) { has_genuine_warnings(saved, old @ledger) }
  claim before planner.make_plan(cuts: cuts) { have_genuine_warnings(cuts, old @ledger) }

  // Nobody is warned who was kept when the seats were last looked at, or within the idle days.
  claim before Messenger.send(cut: cut) {
    last Session.gather returned latest
      and not (old @staff).excuses(cut.user, latest.found_at, old @contract.idle_days)
  }

  // A request for less has a condition if its user may have been warned, even by this very run.
  claim before planner.make_plan(account: account, requests: open) {
    last Office.save(_, saved) returned _
      and every request in open { saved.protects(request, account) }
  }

  // Nor can an earlier order, that's still to arrive, ignore a use after a warning that's sent now.
  claim before Messenger.send(cut: cut) {
    last Office.save(_, saved) returned _ and not saved.may_ignore_uses_of(cut.user)
  }

  // A ledger serves one product for good. Every message and order comes after a save, so none is
  // sent on the strength of another product's.
  spec product = old @contract.product
  claim before Office.save(_, saved) {
    saved.product == product and (old @ledger).may_serve(product)
  }

  // An order is sent only if all those that are in doubt are for the same version as it is.
  claim before Vendor.submit(placed: sent) {
    last Office.save(_, saved) returned _ and saved.doubts_only(sent.order.version)
  }

  // Each plan is made from the latest facts, and its order takes its names from them.
  claim before planner.make_plan(_, account, _, _, endings, open, _) {
    last Session.gather returned latest
      and identical(latest.account, account)
      and latest.endings == endings
      and requests.only_gain_conditions(latest.requests, open)
  }

  claim before Vendor.submit(account: account) {
    last Session.gather returned latest and identical(latest.account, account)
  }

  // No save reopens a request, and the ledger is never started afresh or read again.
  claim before Office.save(_, saved) { saved.reopens_nothing(old @ledger) }
  claim never uses Ledger.new
  claim never uses Office.ledger

  var last_problem = ""
  for _ in 0..max_plans {
    invariant has_genuine_warnings(@ledger, old @ledger) and @ledger.reopens_nothing(old @ledger)
    invariant if @ledger.may_serve(product) { (old @ledger).may_serve(product) }

    var facts = @gather()
    undelivered = @warn(messages, edit facts)

    // Nobody should wait for the seat of someone who can't be warned.
    unreachable = Set.of(undelivered.filter(one => one.cause == :unreachable).map(one => one.user))
    cuts = facts.cuts.filter(cut => not unreachable.has(cut.user))
    now = Clock.now()  // The window may have closed while the warnings were sent.

    // A last day or an end date may have passed too, and then requests have to be closed.
    if time.date(now) != time.date(facts.found_at) and @has_deadlines(facts.requests) { continue }

    plan =
      planner.make_plan(@contract, facts.account, @staff, cuts, facts.endings, facts.requests, now)
    match @place(facts.account, plan.order) {
      :outdated(problem) => last_problem = problem
      :done => {
        @print_outcome(facts, plan, now)
        return undelivered
      }
    }
  }

  fail Failure {
    kind: :vendor_failed,
    message: "the vendor said {max_plans} times that the order was out of date: {last_problem}",
  }
}

// Whether the end of a day could close a request, or take a seat with no warning.
fn Session.has_deadlines(self, requests: [Request]) -> Bool {
  @staff.has_list
    or not @ledger.end_dates.is_empty()
    or requests.any(request => request.rows.any(row => row.until is not none))
}

// However the vendor failed, the user has to know if an order may have gone through.
fn Session.explain(self, take failure: Failure) -> Failure {
  if failure.kind != :vendor_failed or @ledger.unconfirmed.is_empty() { return failure }
  Failure {
    kind: :unconfirmed,
    message: "{failure.message}. An order may have been carried out, so don't repeat it by hand. "
      + "Run again to find out.",
  }
}

pub fn preview(office: Office) {
  claim Vendor.submit never called
  claim Messenger.warn never called
  claim Office.save never called

  var session = Session(office, office.contract())
  print(report.heading(session.contract, Clock.now()))

  facts = session.gather()
  Facts { account, requests, cuts, endings, found_at: now, .. } = facts
  plan = planner.make_plan(session.contract, account, session.staff, cuts, endings, requests, now)
  if not plan.order.is_empty() { print(report.planned_order(plan.order)) }

  // The report has the dates as they would be after the order. This ledger is never saved.
  session.ledger.update_dates(plan.order)
  session.print_outcome(facts, plan, now)
  print(report.unconfirmed_orders(session.ledger.unconfirmed))
}

// The end of a report: how things stand after the plan's order.
fn Session.print_outcome(self, facts: Facts, plan: Plan, now: Moment) {
  print(report.outlook(@contract, facts.cuts, plan, now))
  print(report.end_dates(@ledger.end_dates, facts.overtaken))
  print(report.not_needed_yet(@ledger.bookings, now))
  print(report.staff_findings(@contract, @staff, facts.account, facts.on_hold, now))
}

pub fn show_history(office: Office) {
  _ = office.contract()  // A mistyped folder shouldn't pass for one with no orders.
  ledger = office.ledger()
  print(report.history(ledger.history) + report.unconfirmed_orders(ledger.unconfirmed))
}

// What each command does, in order.
import ./failure { Failure }
import ./idle
import ./messenger
import ./office { Office }
import ./planner
import ./report
import ./vendor

fn print(text: Str) {
  for line in text.lines() { Console.print(line) }
}

pub fn preview(office: Office) {
  contract = office.contract()
  ledger = office.ledger()
  account = vendor.configured().account(contract)
  now = Clock.now()
  print(report.heading(contract, now))
  cuts = idle.find_cuts(contract, account, ledger.warnings, now)
  plan = planner.make_plan(contract, account, cuts, now)
  if not plan.order.is_empty() { print(report.order_details("A run would order", plan.order)) }
  print(report.outlook(contract, cuts, plan, now))
}

pub fn run(office: Office) {
  contract = office.contract()
  (service, messages) = (vendor.configured(), messenger.configured())
  _lock = office.lock()
  var ledger = office.ledger()
  print(report.heading(contract, Clock.now()))

  account = service.account(contract)
  now = Clock.now()
  var cuts = idle.find_cuts(contract, account, ledger.warnings, now)
  undelivered = messages.warn(contract, edit cuts, now)
  ledger.set_warnings(cuts)
  office.save(ledger)

  plan = planner.make_plan(contract, account, cuts, now)
  if not plan.order.is_empty() { print(report.order_details("To be ordered", plan.order)) }
  print(report.outlook(contract, cuts, plan, now))
  print(report.undelivered(undelivered))
  if not undelivered.is_empty() {
    count = undelivered.size.with_noun("warning", "warnings")
    fail Failure { kind: :not_all_warned, message: "{count} couldn't be delivered" }
  }
}

// What each command does, in order.
import ./failure { Failure }
import ./idle
import ./messenger
import ./office { Office }
import ./report
import ./vendor

fn print(text: Str) {
  for line in text.lines() { Console.print(line) }
}

pub fn preview(office: Office) {
  contract = office.contract()
  ledger = office.ledger()
  account = vendor.configured().account(contract)
  now = Clock.now()
  print(report.heading(contract, now))
  print(report.idle_seats(contract, idle.find_cuts(contract, account, ledger.warnings, now)))
  print(report.seat_counts(contract, account))
}

pub fn run(office: Office) {
  contract = office.contract()
  (service, messages) = (vendor.configured(), messenger.configured())
  _lock = office.lock()
  var ledger = office.ledger()
  print(report.heading(contract, Clock.now()))

  account = service.account(contract)
  now = Clock.now()
  var cuts = idle.find_cuts(contract, account, ledger.warnings, now)
  undelivered = messages.warn(contract, edit cuts, now)
  ledger.set_warnings(cuts)
  office.save(ledger)

  print(report.idle_seats(contract, cuts))
  print(report.undelivered(undelivered))
  print(report.seat_counts(contract, account))
  if not undelivered.is_empty() {
    count = undelivered.size.with_noun("warning", "warnings")
    fail Failure { kind: :not_all_warned, message: "{count} couldn't be delivered" }
  }
}

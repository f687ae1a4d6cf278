// The helpers that more than one file of stories uses. A story runs the real main on a simulated
// machine, and begins on 2027-03-01 at 09:00 UTC.
import json
import time
import server/scenarios {
  Behavior, CommandResult, PeerResponse, Peers, checkpoint, read_file, remove_file, run_command,
  set_peer, set_peer_behavior, wait, write_file,
}
import /src/ledger { Ledger }
import /src/samples { contract_json }
import /src/services { Services }

with scenarios
with Peers = Services {}

// ## Days

// The renewal is on day 200, so the window opens on day 170.
pub fn day(number: Int) -> Moment { samples.midnight("2028-04-20") + 24h * (number - 200) + 9h }

pub fn midnight_on(number: Int) -> Moment { day(number) - 9h }

pub fn date_of(number: Int) -> Text { "{time.date(day(number))}" }

pub fn wait_days(days: Int) { wait(24h * days) }

pub fn wait_until(number: Int) { wait(day(number) - Clock.now()) }

pub fn wait_until_noon(number: Int) { wait(day(number) + 3h - Clock.now()) }

// ## The folder

// The tiers cost 120, 480 and 2,400, and have no minimum unless it's given.
pub fn set_plain_terms(pro_minimum: Int = 0, top_minimum: Int = 0) {
  terms = contract_json
    .replace(`100, "minimum": 2`, `120, "minimum": 0`)
    .replace(`250.50, "minimum": 1`, "480, \"minimum\": {pro_minimum}")
    .replace(`1000, "minimum": 0`, "2400, \"minimum\": {top_minimum}")
  write_file("office/contract.json", terms)
  Peers.set_minimums(0, pro_minimum, top_minimum)
}

pub fn edit_contract(from: Str, to: Str) {
  terms = read_file("office/contract.json") else panic("the office has a contract")
  expect terms.contains(from)
  write_file("office/contract.json", terms.replace(from, to))
}

pub const requests_header = "id,user,tier,needed_by,until\n"

// Adds a row to requests.csv. The ids count from 1.
pub fn ask(user: Str, tier: Str, needed_by: Str = "", until: time.Date? = none) {
  earlier = read_file("office/requests.csv") else requests_header
  dates = "{needed_by},{until.map(date => "{date}") else ""}"
  write_file("office/requests.csv", "{earlier}{earlier.lines().size},{user},{tier},{dates}\n")
  Peers.note_request(user, tier, Clock.now(), until)
}

pub fn ask_until(user: Str, tier: Str, until: Int?, needed_by: Str = "") {
  ask(user, tier, needed_by, until.map(number => time.date(day(number))))
}

// Each row is `user,last_day,keep_until`.
pub fn list_staff(rows: [Text]) {
  write_file("office/staff.csv", "user,last_day,keep_until\n{rows.join("\n")}\n")
  Peers.note_staff(rows)
}

pub fn saved_ledger() -> Ledger {
  json.decode_saved<Ledger>(read_file("office/ledger.json") else panic("a run saves the ledger"))
}

pub fn recorded_purchases() -> Int {
  saved_ledger().history.sum(placed => placed.order.purchases.sum(line => line.seats))
}

// ## Running the command

// Runs the command, which has to succeed, and returns its report.
pub fn run() -> Text {
  result = run_command("run office")
  expect result == CommandResult { stdout: result.stdout }
  result.stdout
}

pub fn run_on(number: Int) -> Text {
  wait_until(number)
  run()
}

// Returns the reports of a plan and then of a run, which both have to succeed.
pub fn reports_on(number: Int) -> List<Text> {
  wait_until_noon(number)
  planned = run_command("plan office")
  expect planned == CommandResult { stdout: planned.stdout }
  [planned.stdout, run()]
}

// Sets how the vendor responds to orders, and leaves it able to show the subscription.
pub fn set_ordering(response: PeerResponse, optional: Bool = false) {
  behavior = Behavior { path: "/subscriptions/Sketchpad/orders", response }
  set_peer_behavior("vendor", behavior, optional)
}

pub type Mishap = nothing | file_is_missing | reply_is_lost | order_is_lost

pub fn run_despite(mishap: Mishap, may_order_nothing: Bool = false) {
  filed = read_file("office/requests.csv") else panic("someone has asked")
  match mishap {
    :nothing => {}
    :file_is_missing => remove_file("office/requests.csv")
    :reply_is_lost => set_ordering(:late(5s), optional: may_order_nothing)
    :order_is_lost => set_ordering(:status(500), optional: may_order_nothing)
  }

  since = checkpoint()
  exit_code = run_command("run office").exit_code
  is_lost = mishap is :reply_is_lost | :order_is_lost
  was_order_at_stake = since.outgoing_calls("PUT").size > 0
    or since.outgoing_calls("GET").any(call => call.contains("/orders/"))
  expect exit_code == if is_lost and was_order_at_stake { 5 } else { 0 }
  wait(1m)
  set_peer("vendor", :ok)
  write_file("office/requests.csv", filed)
}

// ## Reading a report

pub const called_off = "Requests that are called off, because the seat was used after a warning"

pub const stays_past_end =
  "Seats that stay past their end date, because they were used after a warning"

pub const with_end_date = "Seats with an end date\n"

pub const not_needed_yet = "Seats not needed yet\n"

pub const ann_is_waiting = "waiting for a seat\n  user  wants  needed by\n  ann   basic"

pub fn ann_left_on(number: Int) -> Text { "ann   pro   none  left on {date_of(number)}\n" }

pub fn ann_asked_until(number: Int) -> Text { "ann   pro   none  asked until {date_of(number)}\n" }

pub fn subjects(user: Str) -> List<Text> { Peers.inbox(user).map(message => message.subject) }

// One of the report's lists of dates, as "user date".
pub fn dates_in(report: Str, title: Str) -> List<Text> {
  (_, some(rest)) = report.cut_text(title) else return []
  rest.cut_text("\n\n").0.lines()[1..].map(line => line.words().list().join(" "))
}

pub fn end_dates_in(report: Str) -> List<Text> { dates_in(report, with_end_date) }

pub fn anns_end_date(until: Int?) -> List<Text> {
  if until is some(number) { ["ann {date_of(number)}"] } else { [] }
}

// A plan and a run on this day both list just this end date of Ann's, or none at all.
pub fn expect_end_date(today: Int, until: Int?) {
  for report in reports_on(today) { expect end_dates_in(report) == anns_end_date(until) }
}

pub fn expect_seat_goes(today: Int, until: Int) {
  for report in reports_on(today) {
    expect report.contains(ann_asked_until(until)) and report.count("ann") == 1
  }

  expect Peers.tier_of("ann") == "none"
}

pub fn expect_seat_stays(today: Int, until: Int) {
  for report in reports_on(today) {
    expect report.contains("{stays_past_end}\n  user  until\n  ann   {date_of(until)}\n")
    expect end_dates_in(report) == anns_end_date(until)
  }

  expect Peers.tier_of("ann") == "pro"
}

// A plan and a run on this day both list Ann's seat as not needed until day 150, or else nothing.
pub fn expect_needed_later(today: Int, is_listed: Bool) {
  expected: List<Text> = if is_listed { ["ann {date_of(150)}"] } else { [] }
  for report in reports_on(today) { expect dates_in(report, not_needed_yet) == expected }
}

// ## Scenes that several stories begin with

pub fn start_with_no_seats() {
  set_plain_terms()
  Peers.set_counts(0, 0, 0)
}

pub fn give_ann_the_only_seat() {
  set_plain_terms()
  Peers.set_counts(0, 1, 0)
  Peers.give("ann", "pro")
}

// Fay last used her basic seat on day -1, and Gus his on day -100.
pub fn give_fay_and_gus_seats() {
  set_plain_terms()
  Peers.set_counts(2, 0, 0)
  for (user, last_use) in [("fay", -1), ("gus", -100)] {
    Peers.give(user, "basic")
    Peers.record_use(user, "basic", day(last_use))
  }
}

// The run on day 0 buys Ann a pro seat.
pub fn buy_ann_a_seat(until: Int) {
  start_with_no_seats()
  ask_until("ann", "pro", until)
  expect_end_date(0, until)
  expect Peers.tier_of("ann") == "pro" and Peers.bought == 1
}

// Ann uses a feature of this tier, at a time when nothing else happens.
pub fn ann_uses(tier: Str) {
  wait(1s)
  Peers.record_use("ann", tier, Clock.now())
  wait(1s)
}

// Ann has the only top seat, and her notice is over. The window is open.
pub fn make_ann_due() {
  Peers.set_counts(2, 1, 1)
  Peers.give("ann", "top")
  _ = run()
  wait_days(21)
}

// Ann has a pro seat but uses only basic. None of those is free, so she can't move down until the
// window opens on 2028-03-21, which is 275 days away.
pub fn make_ann_light_user() {
  wait_days(111)
  Peers.set_counts(0, 2, 0)
  for user in ["ann", "bob"] { Peers.give(user, "pro") }
  Peers.record_use("bob", "pro", Clock.now() + 24h * 1000)
  ann_uses("basic")
}

pub fn ask_for_basic_and_wait() {
  ask("ann", "basic")
  expect run().contains("Requests that are waiting for a seat")
  wait_days(274)
  ann_uses("basic")  // Otherwise she'd be warned for not using her seat at all.
  _ = run()
}

// Ann last used pro on day -1. Her request for basic is found on day 0, and she's warned on day 91.
pub fn warn_ann_while_she_waits() {
  give_ann_the_only_seat()
  Peers.record_use("ann", "pro", day(-1))
  wait_until(0)
  ask("ann", "basic")
  _ = run()
  expect not run_on(89).contains("Idle seats") and Peers.deliveries.is_empty()
  expect run_on(91).contains(ann_is_waiting)
  expect subjects("ann") == ["Your Sketchpad pro seat may be reclaimed"]
}

// Ledgers that earlier releases saved.
import json
import server/scenarios { Peers, read_file, write_file }
import /src/main { with_office }
import /src/samples
import /src/services { Services }
import ./helpers {
  ann_asked_until, ann_uses, ask, ask_for_basic_and_wait, buy_ann_a_seat, called_off, day,
  expect_needed_later, expect_seat_stays, give_ann_the_only_seat, make_ann_light_user, reports_on,
  run, run_on, wait_days, wait_until,
}

with scenarios
with Peers = Services {}

// An earlier release bought Ann pro on day 0 for day 150, and warned her on day 91.
const ledger_without_needs = `
  {"closed": {"1": {"user": "ann", "tier": "pro", "at": "2027-10-03T09:00:00Z"}},
   "warnings": {"ann": {"to": "none", "unused_since": "2027-10-04T09:00:00Z",
     "sent": "2028-01-02T09:00:00Z", "ends": "2028-01-16T09:00:00Z"}},
   "history": [{"id": "a", "at": "2027-10-03T09:00:00Z", "order": {
     "version": 1, "counts": [], "reductions": [],
     "changes": [{"user": "ann", "from": "none", "to": "pro", "reason": "requested"}],
     "requests": [{"id": "1", "user": "ann", "tier": "pro", "needed_by": "2028-03-01"}]}}]}
  `

test "a use after a warning that an earlier release saved calls off a request for less" {
  with_office(() => {
    make_ann_light_user()
    write_file(
      "office/ledger.json",
      `
        {"warnings": {"ann": {"to": "basic", "unused_since": "2027-03-01T00:00:00Z",
          "sent": "2027-05-30T00:00:00Z", "ends": "2027-06-13T00:00:00Z"}}}
        `,
    )
    Peers.record_use("ann", "pro", samples.midnight("2027-01-01"))
    ask_for_basic_and_wait()
    ann_uses("pro")
    wait_days(1)
    expect run().contains(called_off) and Peers.tier_of("ann") == "pro"
  })
}

test "a request that an earlier release left waiting counts from the next run" {
  with_office(() => {
    give_ann_the_only_seat()
    ask("ann", "basic")
    write_file(
      "office/ledger.json",
      `{"requests_read": "2027-02-28T09:00:00Z", "filed_after": {"1": "2026-06-01T09:00:00Z"}}`,
    )
    for today in [0, 89] { _ = run_on(today) }
    expect Peers.inbox("ann").is_empty()
    _ = run_on(91)
    expect Peers.inbox("ann").size == 1
  })
}

test "a row keeps the time that an earlier release gave it, even after a run without the file" {
  (filed_after, is_user_known) = (each(1, 3), each(false, true))
  with_office(() => {
    give_ann_the_only_seat()
    wait_until(4)
    Peers.record_use("ann", "pro", day(2))
    row = `"1": {"user": "ann", "tier": "none", "first_found": "2027-10-07T09:00:00Z"}`
    ledger = `{"warned": ["ann"], "requests_read": "2027-10-07T09:00:00Z", `
      + "\"filed_after\": \{\"1\": \"{day(filed_after)}\"\}, "
      + "\"open_rows\": \{{if is_user_known { row } else { "" }}\}\}"
    write_file("office/ledger.json", ledger)
    _ = run_on(5)

    ask("ann", "none")
    expect run_on(6).contains(called_off) == (filed_after == 1)
    expect Peers.tier_of("ann") == if filed_after == 1 { "pro" } else { "none" }
  })
}

test "an earlier release's ledger gains the needed_by day that its history has" {
  with_office(() => {
    give_ann_the_only_seat()
    write_file("office/ledger.json", ledger_without_needs)
    for today in [106, 107] { expect_needed_later(today, true) }
    expect Peers.tier_of("ann") == "pro" and Peers.deliveries.is_empty()
  })
}

test "an earlier release's ledger gains no end date from its history" {
  with_until = ledger_without_needs.replace(`"needed_by"`, `"until": "2028-01-01", "needed_by"`)
  with_office(() => {
    give_ann_the_only_seat()
    write_file("office/ledger.json", with_until)
    expect not run_on(106).contains("end date") and Peers.tier_of("ann") == "pro"
  })
}

test "an earlier release's ledger gains no needed_by day if a later request was met with no order" {
  later = `"2": {"user": "ann", "tier": "pro", "at": "2027-10-04T08:00:00Z"}, "1":`
  with_office(() => {
    give_ann_the_only_seat()
    write_file("office/ledger.json", ledger_without_needs.replace(`"1":`, later))
    expect_needed_later(92, false)
  })
}

// Makes the ledger an older one, by taking out the field at this path.
fn take_out(path: [Str]) {
  saved = read_file("office/ledger.json") else panic("a run saves the ledger")
  var fields = json.decode<json.Tree>(saved)
  expect fields.remove_at(path) is not none
  write_file("office/ledger.json", fields.json())
}

test "a use that only an end date records keeps the seat past that date" {
  is_recorded = each(true, false)
  with_office(() => {
    buy_ann_a_seat(until: 95)
    _ = reports_on(91)
    ann_uses("pro")
    _ = reports_on(92)
    for field in ["seen_uses", "needs", "has_needs"] { take_out([field]) }
    if not is_recorded { take_out(["end_dates", "ann", "last_use"]) }
    Peers.clear_uses("ann")
    if is_recorded { return expect_seat_stays(96, until: 95) }

    Peers.forget_uses("ann")
    for report in reports_on(96) { expect report.contains(ann_asked_until(95)) }
    expect Peers.tier_of("ann") == "none"
  })
}

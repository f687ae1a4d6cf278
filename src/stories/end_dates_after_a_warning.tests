// The end dates of people who may have been warned.
import tasks
import server/scenarios { Peers, run_command, set_peer, wait }
import /src/main { with_office }
import /src/services { Services }
import ./helpers {
  ann_uses, ask, ask_until, buy_ann_a_seat, called_off, day, expect_end_date, expect_seat_goes,
  expect_seat_stays, give_ann_the_only_seat, list_staff, reports_on, run, run_on, set_ordering,
  set_plain_terms, stays_past_end, wait_until, wait_until_noon,
}

with scenarios
with Peers = Services {}

// Ann uses her seat on day 0 only, and is warned on day 91.
fn warn_ann_before_the_end(until: Int) {
  buy_ann_a_seat(until)
  ann_uses("pro")
  expect_end_date(91, until)
  expect Peers.inbox("ann").size == 1
}

// Ann is idle on a basic seat, and is listed after this many others who are.
fn give_ann_the_last_seat(others: Int) {
  set_plain_terms()
  Peers.set_counts(others + 1, 0, 0)
  for n in 0..others { Peers.give("a{n.zero_pad(2)}", "basic") }
  Peers.give("ann", "basic")
}

test "an end date doesn't wait for a notice, even one that being kept has canceled" {
  with_office(() => {
    warn_ann_before_the_end(until: 95)
    if each(false, true) { list_staff(["ann,,always"]) }
    expect_end_date(95, 95)
    expect_seat_goes(96, until: 95)
  })
}

test "a seat used after a warning outlasts its end date, until it's given up or a new notice ends" {
  with_office(() => {
    warn_ann_before_the_end(until: 95)
    ann_uses("pro")
    expect_end_date(95, 95)
    expect_seat_stays(96, until: 95)
    if each(false, true) {
      ask("ann", "none")
    } else {
      for today in [182, 195] { expect_seat_stays(today, until: 95) }
    }

    expect not run_on(197).contains("end date") and Peers.seats.is_empty()
  })
}

test "a none request takes a seat that outlasts its end date only if a run has followed every use" {
  runs_first = each(true, false)
  with_office(() => {
    warn_ann_before_the_end(until: 95)
    ann_uses("pro")
    expect_seat_stays(96, until: 95)
    ann_uses("pro")
    if runs_first { _ = run() }
    ask("ann", "none")
    expect run().contains(called_off) != runs_first
    expect Peers.seats.is_empty() == runs_first
  })
}

test "a warned holder's seat outlasts its end date if it's used while the order is on its way" {
  tier = each("basic", "pro")
  with_office(() => {
    warn_ann_before_the_end(until: 95)
    wait_until(96)
    set_ordering(:slow(10s))
    (report, _) = tasks.all(() => run(), () => ann_uses(tier))
    expect report.contains(stays_past_end) and Peers.tier_of("ann") == "pro"
  })
}

test "a seat outlasts its end date if it's used after a warning that was never confirmed" {
  with_office(() => {
    buy_ann_a_seat(until: 95)
    wait_until(91)
    set_peer("messages", :slow(20s))
    expect run_command("run office").exit_code == 1
    wait(1m)
    ann_uses("pro")
    expect_seat_stays(96, until: 95)
  })
}

test "a seat used after a warning outlasts its end date, even if a move down clears that use" {
  with_office(() => {
    warn_ann_before_the_end(until: 95)
    Peers.set_counts(1, 1, 0)
    for today in [96, 111] {
      ann_uses("basic")
      _ = run_on(today)
    }

    expect Peers.seats["ann"].last_used.is_empty()
    expect run_on(112).contains(stays_past_end) and Peers.tier_of("ann") == "basic"
  })
}

test "a warned holder's seat outlasts its end date if it was used while it waited to move down" {
  set_time_limit(120s)
  is_warned = each(true, false)
  with_office(() => {
    give_ann_the_only_seat()
    Peers.record_use("ann", if is_warned { "basic" } else { "pro" }, day(-1))
    _ = run_on(0)
    ask_until("ann", "basic", 180)
    for today in 1..=170 {
      wait_until_noon(today)
      if 2 <= today <= 165 { ann_uses("basic") }
      _ = run()
    }

    expect Peers.tier_of("ann") == "basic" and Peers.inbox("ann").is_empty() != is_warned
    for report in reports_on(181) {
      expect report.contains("{stays_past_end}\n  user  until\n  ann ") == is_warned
    }

    expect Peers.tier_of("ann") == if is_warned { "basic" } else { "none" }
    expect Peers.counts.values() == [if is_warned { 1 } else { 0 }, 0, 0]
  })
}

test "a request with an until outweighs the uses since a warning, but not those that follow it" {
  uses_again = each(false, true)
  with_office(() => {
    warn_ann_before_the_end(until: 95)
    ann_uses("pro")
    _ = run_on(92)
    ask_until("ann", "pro", 100)
    expect_end_date(93, 100)
    if not uses_again { return expect_seat_goes(101, until: 100) }
    ann_uses("pro")
    expect_seat_stays(101, until: 100)
  })
}

test "a new warning by the end date outweighs the uses before it, but not those that follow it" {
  uses_again = each(false, true)
  with_office(() => {
    warn_ann_before_the_end(until: 182)
    ann_uses("pro")
    expect_end_date(182, 182)
    expect Peers.inbox("ann").size == 2
    if not uses_again { return expect_seat_goes(183, until: 182) }
    ann_uses("pro")
    expect_seat_stays(183, until: 182)
  })
}

test "a use outlasts an end date after a warning that failed, but not one that was never tried" {
  set_time_limit(120s)
  is_tried = each(false, true)
  with_office(() => {
    give_ann_the_last_seat(others: if is_tried { 0 } else { 16 })
    wait_until_noon(0)
    set_peer("messages", :status(503))
    expect run_command("run office").stdout.contains("ann   not tried") != is_tried
    set_peer("messages", :ok)
    ann_uses("basic")
    for today in 1..=30 {
      wait_until_noon(today)
      if today == 3 { ask_until("ann", "pro", 30) }
      _ = run()
      if today >= 3 { ann_uses("pro") }
    }

    if is_tried { return expect_seat_stays(31, until: 30) }
    expect_seat_goes(31, until: 30)
    _ = run_on(170)
    expect Peers.counts.values() == [0, 0, 0]
  })
}

test "whatever became of two runs' warnings, just those who were ever named outlast an end date" {
  set_time_limit(120s)
  statuses: List<Int?> = [503, 404, none]
  (others, first, second) = (each(15, 16, 33), each(statuses), each(statuses))
  with_office(() => {
    give_ann_the_last_seat(others)
    users = Peers.seats.keys()
    for today, status in [first, second] {
      for user in users {
        if status is some(code) { Peers.refuse_mail_to(user, code) }
      }

      wait_until(today)
      is_everyone_warned = first is none or status is none
      expect run_command("run office").exit_code == if is_everyone_warned { 0 } else { 1 }
      Peers.accept_all_mail()
    }

    for user in users { ask_until(user, "basic", 30) }
    _ = run_on(2)
    for user in users { Peers.record_use(user, "basic", day(3)) }
    _ = run_on(31)
    expect Peers.seats.keys().sorted() == Peers.addressed.keys().sorted()
  })
}

test "against an end date, a use that was dated in the future keeps its date once it's cleared" {
  with_office(() => {
    buy_ann_a_seat(until: 95)
    Peers.record_use("ann", "pro", day(5000))
    _ = run_on(1)
    Peers.clear_uses("ann")
    _ = run_on(92)
    expect Peers.inbox("ann").size == 1
    expect_seat_stays(96, until: 95)
  })
}

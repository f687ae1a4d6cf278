// Requests that have an `until`, and the end dates that they give.
import time
import server/scenarios { Peers, checkpoint, remove_file, run_command, set_peer, wait, write_file }
import /src/main { with_office }
import /src/services { Services }
import ./helpers {
  Mishap, ann_asked_until, ann_left_on, ann_uses, ask, ask_until, buy_ann_a_seat, date_of, day,
  end_dates_in, expect_end_date, expect_seat_goes, give_ann_the_only_seat, give_fay_and_gus_seats,
  list_staff, midnight_on, reports_on, requests_header, run, run_despite, run_on, set_ordering,
  set_plain_terms, start_with_no_seats, wait_until_noon, with_end_date,
}

with scenarios
with Peers = Services {}

// ## Requests that lapse

const closed_as_lapsed =
  "Requests that are closed, because the seat is no longer needed\n  id  user  wants  until\n"

test "a request whose until is over is closed for good, even if its name is unknown" {
  with_office(() => {
    start_with_no_seats()
    if each(false, true) { list_staff([]) }
    ask_until("dan", "pro", -1)
    since = checkpoint()
    for report in reports_on(0) {
      expect report.contains("{closed_as_lapsed}  1   dan   pro    {date_of(-1)}\n")
      expect report.count("dan") == 1
    }

    write_file("office/requests.csv", "{requests_header}1,dan,pro,,\n")
    expect not reports_on(1).any(report => report.contains("dan"))
    expect since.outgoing_calls("PUT").is_empty()
  })
}

test "a lapsed row closes the rows that it replaced, but not one that replaces it" {
  is_last = each(false, true)
  with_office(() => {
    start_with_no_seats()
    ask_until("dan", "pro", if is_last { 30 } else { -1 })
    ask_until("dan", "basic", if is_last { -1 } else { 30 })
    report = run_on(0)
    expect report.contains("{closed_as_lapsed}  1   dan   pro")
    expect report.contains("  2   dan   basic") == is_last
    expect Peers.tier_of("dan") == if is_last { "none" } else { "basic" }
    expect not run_on(1).contains("Requests")
  })
}

test "a request is met on the day of its until, unless that ends while the warnings are being sent" {
  is_slow = each(false, true)
  with_office(() => {
    give_fay_and_gus_seats()
    ask_until("dan", "pro", 0)
    wait(midnight_on(1) - 4s - Clock.now())
    if is_slow { set_peer("messages", :slow(8s)) }
    expect run().contains(closed_as_lapsed) == is_slow
    expect Peers.bought == (if is_slow { 0 } else { 1 }) and Peers.inbox("gus").size == 1
  })
}

test "a request that lapses while it waits doesn't get the seat" {
  with_office(() => {
    give_ann_the_only_seat()
    ask_until("dan", "pro", 14)
    expect run_on(0).contains("waiting for a seat")
    expect run_on(15).contains(closed_as_lapsed) and Peers.seats.is_empty()
  })
}

test "a purchase that's still on its way is called off if its request lapses" {
  with_office(() => {
    start_with_no_seats()
    ask_until("dan", "pro", 0)
    wait(midnight_on(1) - 10s - Clock.now())
    set_ordering(:late(30s))
    expect run_command("run office").exit_code == 5

    wait(10s)
    set_peer("vendor", :ok)
    expect run().contains(closed_as_lapsed)
    wait(1m)
    expect Peers.bought == 0
  })
}

// ## Which date a seat has

test "end dates are listed soonest first, once their requests are met" {
  with_office(() => {
    give_ann_the_only_seat()
    for (user, until) in [("dan", 60), ("cy", 60), ("eve", 30)] { ask_until(user, "top", until) }
    ask("fay", "top")
    ask_until("gus", "pro", 30)  // He waits for Ann's seat.
    for report in reports_on(0) {
      expect end_dates_in(report) == ["eve {date_of(30)}", "cy {date_of(60)}", "dan {date_of(60)}"]
    }
  })
}

test "each later request that's met replaces the end date, and a blank clears it" {
  (tier, until) = (each("basic", "pro", "top"), each<Int?>(20, 60, none))
  with_office(() => {
    buy_ann_a_seat(until: 30)
    set_plain_terms(pro_minimum: 1)  // So a request for basic needs no change.
    ask_until("ann", "pro", 90)
    ask_until("ann", tier, until)
    for today in [10, 11] { expect_end_date(today, until) }
  })
}

test "a request that waits or lapses leaves the end date as it was" {
  (tier, until) = each<(Text, Int?)>(("basic", 60), ("basic", none), ("pro", 9))
  with_office(() => {
    buy_ann_a_seat(until: 30)
    ask_until("ann", tier, until)
    for today in [10, 11] { expect_end_date(today, 30) }
  })
}

test "an end date is forgotten once a run finds its holder with no seat" {
  with_office(() => {
    buy_ann_a_seat(until: 30)
    Peers.remove_by_hand("ann")
    expect_end_date(11, none)
    Peers.give("ann", "pro")
    Peers.record_use("ann", "pro", day(20))
    expect_end_date(31, none)
    expect Peers.tier_of("ann") == "pro"
  })
}

test "an idle seat is reclaimed before its end date, and one that's moved down keeps the date" {
  is_light = each(false, true)
  with_office(() => {
    buy_ann_a_seat(until: 150)
    Peers.set_counts(1, 1, 0)
    if is_light { Peers.record_use("ann", "basic", day(90)) }
    expect_end_date(91, 150)
    expect_end_date(106, if is_light { 150 } else { none })
    expect Peers.tier_of("ann") == if is_light { "basic" } else { "none" }
  })
}

// ## Seats that go back

// Tells the fake vendor that Ann's later request is withdrawn, so her first is her last word again.
fn note_withdrawal() { Peers.note_request("ann", "pro", day(0), time.date(day(30))) }

test "a seat goes back once its end date is over, with no message, and is returned like any other" {
  (minimum, is_kept) = each((0, false), (1, false), (0, true))
  with_office(() => {
    if is_kept { list_staff(["ann,,always"]) }
    buy_ann_a_seat(until: 30)
    set_plain_terms(pro_minimum: minimum)
    expect_end_date(30, 30)
    Peers.record_use("ann", "pro", midnight_on(31) - 1h)
    for report in reports_on(31) {
      expect report.contains(ann_asked_until(30)) and not report.contains(with_end_date)
      expect report.contains("pro    none      1         480.00") == (minimum == 0)
    }

    expect Peers.seats.is_empty() and Peers.counts.values() == [0, 1, 0]
    expect run_command("history office").stdout.contains(ann_asked_until(30))

    _ = reports_on(170)
    expect Peers.counts.values() == [0, minimum, 0] and Peers.deliveries.is_empty()
  })
}

test "a seat that's asked for until today goes back tomorrow, even if it's still in use" {
  with_office(() => {
    buy_ann_a_seat(until: 0)
    Peers.record_use("ann", "pro", day(1))
    expect_seat_goes(1, until: 0)

    // The date went with that seat.
    Peers.give("ann", "pro")
    expect_end_date(2, none)
    expect Peers.tier_of("ann") == "pro"
  })
}

test "the end date of a short upgrade takes the whole seat, even one that's used afterward" {
  with_office(() => {
    set_plain_terms()
    Peers.set_counts(1, 0, 0)
    Peers.give("ann", "basic")
    Peers.record_use("ann", "basic", day(-1))
    ask_until("ann", "pro", 30)
    for today in [0, 30] { expect_end_date(today, 30) }
    ann_uses("basic")
    expect_seat_goes(31, until: 30)
    expect Peers.deliveries.is_empty() and Peers.counts.values() == [1, 1, 0]
  })
}

test "an end date is the one that was met, even if the reply is lost and the row then changes" {
  mishap = each<Mishap>(:nothing, :reply_is_lost)
  rows = each<Text>("", "1,ann,pro,,{date_of(60)}\n", "1,ann,pro,,{date_of(0)}\n", "1,ann,pro,,\n")
  with_office(() => {
    start_with_no_seats()
    ask_until("ann", "pro", 30)
    wait_until_noon(0)
    run_despite(mishap)
    write_file("office/requests.csv", requests_header + rows)
    for today in [1, 30] { expect_end_date(today, 30) }
    expect_seat_goes(31, until: 30)
  })
}

test "a later request that's in doubt replaces the end date only if its order was carried out" {
  mishap = each<Mishap>(:reply_is_lost, :order_is_lost)
  with_office(() => {
    buy_ann_a_seat(until: 30)
    ask_until("ann", each("pro", "top"), 60)
    ask("cy", "top")
    wait_until_noon(29)
    run_despite(mishap)
    remove_file("office/requests.csv")
    note_withdrawal()
    if mishap == :reply_is_lost { expect_end_date(31, 60) } else { expect_seat_goes(31, until: 30) }
  })
}

test "a last day is given as the reason before an end date, unless its holder is active after it" {
  is_active = each(false, true)
  with_office(() => {
    buy_ann_a_seat(until: 30)
    list_staff(["ann,{date_of(30)},"])
    if is_active { Peers.record_use("ann", "pro", day(31)) }
    change = if is_active { ann_asked_until(30) } else { ann_left_on(30) }
    for report in reports_on(31) { expect report.contains(change) }
    expect Peers.seats.is_empty()
  })
}

test "a request that's closed because its user has left doesn't hold off their end date" {
  with_office(() => {
    buy_ann_a_seat(until: 30)
    list_staff(["ann,{date_of(30)},"])
    Peers.record_use("ann", "pro", day(31))
    ask("ann", "basic")
    expect run_on(32).contains(ann_asked_until(30)) and Peers.seats.is_empty()
  })
}

test "a request that's found after the end date keeps the seat, and nothing is bought" {
  until = each<Int?>(60, none)
  with_office(() => {
    buy_ann_a_seat(until: 30)
    ask_until("ann", "pro", until)
    for today in [31, 60] { expect_end_date(today, until) }
    expect Peers.orders.size == 1

    expect_end_date(61, none)
    expect Peers.tier_of("ann") == if until is none { "pro" } else { "none" }
  })
}

test "a waiting request holds off the end date, until it lapses or leaves the file" {
  is_deleted = each(false, true)
  with_office(() => {
    buy_ann_a_seat(until: 30)
    ask_until("ann", "basic", if is_deleted { none } else { 40 })
    for today in [31, 40] { expect_end_date(today, 30) }
    expect Peers.tier_of("ann") == "pro"

    wait_until_noon(41)
    if is_deleted { note_withdrawal() }
    run_despite(if is_deleted { :file_is_missing } else { :nothing })
    expect not run_on(42).contains("ann") and Peers.seats.is_empty()
    expect run_command("history office").stdout.contains(ann_asked_until(30))
  })
}

test "whatever goes wrong as a seat goes back at its end date, a later request is met" {
  with_office(() => {
    buy_ann_a_seat(until: 30)
    wait_until_noon(31)
    run_despite(each(Mishap.all))
    ask_until("ann", "pro", 60)
    expect_end_date(32, 60)
    expect Peers.tier_of("ann") == "pro" and Peers.bought == 1
  })
}

test "a request takes a seat whose end date is over, but doesn't wait for one" {
  (today, pro_seats) = each((31, 1), (30, 2))
  with_office(() => {
    buy_ann_a_seat(until: 30)
    ask("cy", "pro")
    expect_end_date(today, if today == 30 { 30 } else { none })
    expect Peers.tier_of("cy") == "pro" and Peers.counts.values() == [0, pro_seats, 0]
  })
}

test "nobody is warned about an idle seat that's going back anyway" {
  with_office(() => {
    buy_ann_a_seat(until: 90)
    expect_seat_goes(91, until: 90)
    expect Peers.deliveries.is_empty()
  })
}

test "a seat is reused if its end date passes while the warnings are being sent" {
  is_slow = each(false, true)
  with_office(() => {
    buy_ann_a_seat(until: 30)
    Peers.set_counts(1, 1, 0)
    Peers.give("gus", "basic")
    ask("cy", "pro")
    wait(midnight_on(31) - 4s - Clock.now())
    if is_slow { set_peer("messages", :slow(8s)) }
    expect run().contains(ann_asked_until(30)) == is_slow
    expect Peers.counts["pro"] == if is_slow { 1 } else { 2 }
  })
}

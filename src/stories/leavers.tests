// People whose last day on the staff list is over, or is near.
import tasks
import server/scenarios { Peers, checkpoint, run_command, set_peer, wait }
import /src/main { with_office }
import /src/services { Services }
import ./helpers {
  Mishap, ann_left_on, ann_uses, ask, date_of, day, give_ann_the_only_seat, give_fay_and_gus_seats,
  list_staff, midnight_on, reports_on, run, run_despite, run_on, set_ordering, set_plain_terms,
  start_with_no_seats, wait_until, wait_until_noon,
}

with scenarios
with Peers = Services {}

// ## Their requests

const closed_for_leaving = "Requests that are closed, because the user has left\n"

test "a leaver's request is closed for good, and only a new one gets them a seat" {
  with_office(() => {
    start_with_no_seats()
    list_staff(["dan,{date_of(-1)},"])
    ask("dan", "pro")
    since = checkpoint()
    for report in reports_on(0) {
      expect report.contains(
        "{closed_for_leaving}  id  user  wants  last day\n  1   dan   pro    {date_of(-1)}"
      )
    }

    list_staff(["dan,,"])
    expect not reports_on(1).any(report => report.contains("dan"))
    expect since.outgoing_calls("PUT").is_empty()

    ask("dan", "pro")
    _ = reports_on(2)
    expect Peers.tier_of("dan") == "pro" and Peers.counts.values() == [0, 1, 0]
  })
}

test "a request is met on its user's last day, unless that ends while the warnings are being sent" {
  is_slow = each(false, true)
  with_office(() => {
    give_fay_and_gus_seats()
    list_staff(["dan,{date_of(0)},"])
    ask("dan", "pro")
    wait(day(0) + 15h - 4s - Clock.now())
    if is_slow { set_peer("messages", :slow(8s)) }
    expect run().contains(closed_for_leaving) == is_slow
    expect Peers.bought == (if is_slow { 0 } else { 1 }) and Peers.inbox("gus").size == 1
  })
}

test "a purchase that's still on its way is called off if its user turns out to have left" {
  with_office(() => {
    ask("dan", "top")
    wait_until(0)
    set_ordering(:late(20s))
    expect run_command("run office").exit_code == 5

    set_peer("vendor", :ok)
    list_staff(["dan,{date_of(-1)},"])
    expect run().contains(closed_for_leaving)
    wait(1m)
    expect Peers.bought == 0
  })
}

// ## Their seats

fn ann_is_active() -> Text {
  "Active after leaving\n  user  has  last day\n  ann   pro  {date_of(10)}\n"
}

// Her last day is day 10, and she uses her seat at 23:00.
fn see_ann_off(keep_until: Str = "") {
  list_staff(["ann,{date_of(10)},{keep_until}"])
  Peers.record_use("ann", "pro", day(10))
  _ = reports_on(10)
  expect Peers.tier_of("ann") == "pro"
  Peers.record_use("ann", "pro", midnight_on(11) - 1h)
}

test "a seat is reclaimed once the last day is over, with no warning, and returned like any other" {
  (minimum, was_warned, keep_until) =
    each((0, false, ""), (1, false, ""), (0, true, ""), (0, false, "always"))
  with_office(() => {
    give_ann_the_only_seat()
    set_plain_terms(pro_minimum: minimum)
    if was_warned { _ = reports_on(0) }
    see_ann_off(keep_until)
    for report in reports_on(11) {
      expect report.contains(ann_left_on(10))
      expect report.contains("pro    none      1         480.00") == (minimum == 0)
    }

    expect Peers.seats.is_empty() and Peers.counts.values() == [0, 1, 0]
    expect Peers.deliveries.size == if was_warned { 1 } else { 0 }
    expect run_command("history office").stdout.contains(ann_left_on(10))

    _ = reports_on(170)
    expect Peers.counts.values() == [0, minimum, 0]
  })
}

test "someone who is active after leaving keeps their seat, until their last day is corrected" {
  is_order_on_its_way = each(false, true)
  with_office(() => {
    give_ann_the_only_seat()
    see_ann_off()
    if is_order_on_its_way {
      wait_until_noon(11)
      set_ordering(:slow(10s))
      (report, _) = tasks.all(() => run(), () => ann_uses("pro"))
      expect report.count(ann_is_active()) == 1
    } else {
      Peers.record_use("ann", "pro", midnight_on(11) + 30m)
      expect reports_on(11).all(report => report.contains(ann_is_active()))
    }

    expect reports_on(12).all(report => report.contains(ann_is_active()))
      and Peers.orders.is_empty()
    list_staff(["ann,{date_of(11)},"])
    expect reports_on(13).all(report => report.contains(ann_left_on(11))) and Peers.seats.is_empty()
  })
}

test "a last day ends at midnight, for a use of any tier" {
  (early, tier) = (each(0us, 1us), each("basic", "pro"))
  with_office(() => {
    give_ann_the_only_seat()
    see_ann_off()
    Peers.record_use("ann", tier, midnight_on(11) - early)
    _ = reports_on(11)
    expect Peers.seats.is_empty() == (early == 1us)
  })
}

test "someone who was given their seat after leaving can't ask for more, and loses it when idle" {
  with_office(() => {
    set_plain_terms()
    ask("ann", "pro")
    _ = run_on(11)
    list_staff(["ann,{date_of(10)},"])
    ask("ann", each("basic", "pro", "top"))
    expect run_on(12).contains(closed_for_leaving)
    expect run_on(102).contains(ann_is_active()) and Peers.inbox("ann").size == 1
    expect run_on(117).contains("ann   pro   none  unused since") and Peers.bought == 0
  })
}

test "a leaver's request to give up their seat works, whether or not they're active" {
  is_active = each(false, true)
  with_office(() => {
    give_ann_the_only_seat()
    see_ann_off()
    if is_active { Peers.record_use("ann", "pro", day(11)) }
    ask("ann", "none")
    report = run_on(12)
    expect report.contains(if is_active { "ann   pro   none  requested" } else { ann_left_on(10) })
    expect not report.contains("Requests") and not run_on(13).contains("ann")
  })
}

test "a request that was met after someone's last day doesn't make them active" {
  with_office(() => {
    give_ann_the_only_seat()
    ask("ann", "pro")
    expect run_on(11).contains("Requests that needed no change")
    list_staff(["ann,{date_of(10)},"])
    expect run_on(12).contains(ann_left_on(10))
  })
}

test "whatever goes wrong as a leaver's seat is taken, their waiting request never brings it back" {
  mishap = each(Mishap.all)
  with_office(() => {
    give_ann_the_only_seat()
    ask("ann", "basic")
    see_ann_off()
    wait_until(11)
    run_despite(mishap)
    _ = run_on(12)

    list_staff(["ann,,"])
    expect not run_on(170).contains("ann") and Peers.counts.values() == [0, 0, 0]
  })
}

// ## Waiting for a last day

// Ann uses her seat through her last day. The run on day 0 finds Cy's request for one like it.
fn ask_for_anns_seat(last_day: Int, needed_by: Int?) {
  give_ann_the_only_seat()
  list_staff(["ann,{date_of(last_day)},", "cy,,"])
  Peers.record_use("ann", "pro", day(0))
  ask("cy", "pro", needed_by.map(date_of) else "")
  _ = reports_on(0)
}

test "a request waits for the seat of someone who is about to leave" {
  (needed_by, mishap) = (each<Int?>(15, none), each<Mishap>(:nothing, :reply_is_lost))
  with_office(() => {
    ask_for_anns_seat(14, needed_by)
    Peers.record_use("ann", "pro", day(14))
    _ = reports_on(14)
    expect Peers.orders.is_empty()

    wait_until_noon(15)
    run_despite(mishap)
    _ = run()
    expect Peers.seats.keys() == ["cy"] and Peers.counts.values() == [0, 1, 0]
  })
}

test "a request is bought a seat if a last day would come too late for it, or is too far off" {
  (last_day, needed_by) = each<(Int, Int?)>((14, 14), (15, none))
  with_office(() => {
    ask_for_anns_seat(last_day, needed_by)
    expect Peers.tier_of("cy") == "pro" and Peers.counts.values() == [0, 2, 0]
  })
}

test "a request stops waiting for a leaver's seat if they're active after their last day" {
  with_office(() => {
    ask_for_anns_seat(14, none)
    Peers.record_use("ann", "pro", day(15))
    _ = reports_on(15)
    expect Peers.seats.keys() == ["ann", "cy"] and Peers.counts.values() == [0, 2, 0]
  })
}

test "a last day frees the seat of someone who can't be warned, and a request waits for it" {
  status = each(404, 422)
  with_office(() => {
    give_ann_the_only_seat()
    Peers.refuse_mail_to("ann", status)
    list_staff(["ann,{date_of(5)},", "cy,,"])
    ask("cy", "pro")
    wait_until(0)
    expect run_command("run office").exit_code == 1
    _ = run_on(6)
    expect Peers.seats.keys() == ["cy"] and Peers.bought == 0
  })
}

// Names that the staff list lacks, and seats that it keeps.
import server/scenarios { Peers, read_file, remove_file, run_command, set_peer, write_file }
import /src/main { with_office }
import /src/services { Services }
import ./helpers {
  ann_uses, ask, called_off, date_of, day, give_ann_the_only_seat, give_fay_and_gus_seats,
  list_staff, reports_on, run_on, set_plain_terms, start_with_no_seats, wait_until,
}

with scenarios
with Peers = Services {}

// ## Unknown names

const on_hold = "Requests on hold\n  id  unknown user  wants\n"

fn correct_request(typed: Str, user: Str, tier: Str) {
  filed = read_file("office/requests.csv") else panic("someone has asked")
  write_file("office/requests.csv", filed.replace(typed, user))
  Peers.note_request(user, tier, Clock.now())
}

test "a holder who's missing from the list is reported, and isn't a leaver" {
  with_office(() => {
    give_fay_and_gus_seats()
    list_staff([])
    for report in reports_on(0) {
      expect report.contains(
        "Holders not on the staff list\n  user  has\n  fay   basic\n  gus   basic\n"
      )
    }

    expect Peers.orders.is_empty() and Peers.inbox("gus").size == 1 and Peers.deliveries.size == 1

    if each(false, true) { list_staff(["Fay,,", "gus,,"]) } else { remove_file("office/staff.csv") }
    expect not reports_on(1).any(report => report.contains("personnel"))
  })
}

test "a request for an unknown name is on hold until its row or the list is corrected" {
  user = each("bob", "bbo")
  with_office(() => {
    start_with_no_seats()
    list_staff(["bob,,", "cy,,"])
    for name in ["bbo", "cy"] { ask(name, "basic") }
    for report in reports_on(0) {
      expect report.contains("{on_hold}  1   bbo           basic\n")
    }

    expect Peers.seats.keys() == ["cy"] and Peers.counts.values() == [1, 0, 0]

    list_staff(["{user},,", "cy,,"])
    correct_request("bbo", user, "basic")
    expect not reports_on(1).any(report => report.contains(on_hold))
    expect Peers.tier_of(user) == "basic" and Peers.counts.values() == [2, 0, 0]
  })
}

test "a request that's on hold takes no seat and waits for none, and all its rows are shown" {
  with_office(() => {
    give_ann_the_only_seat()
    list_staff(["ann,,", "cy,,"])
    for (user, tier) in [("bbo", "top"), ("bbo", "pro"), ("cy", "pro")] { ask(user, tier) }
    for today in [0, 15] {
      expect run_on(today).contains("{on_hold}  1   bbo           top\n  2   bbo           pro\n")
    }

    expect Peers.seats.keys() == ["cy"] and Peers.counts.values() == [0, 1, 0]
  })
}

test "a holder who's missing from the list can still ask for more" {
  with_office(() => {
    give_ann_the_only_seat()
    list_staff([])
    ask("ann", "top")
    expect not run_on(0).contains(on_hold) and Peers.tier_of("ann") == "top"
  })
}

test "a misspelled request to give up a seat is on hold, and a use meanwhile calls it off" {
  comes_back = each(false, true)
  with_office(() => {
    give_ann_the_only_seat()
    list_staff(["ann,,"])
    _ = run_on(0)
    ask("nan", "none")
    expect run_on(1).contains(on_hold)
    if comes_back { ann_uses("pro") }
    _ = run_on(2)

    correct_request("nan", "ann", "none")
    expect run_on(3).contains(called_off) == comes_back
    expect Peers.tier_of("ann") == if comes_back { "pro" } else { "none" }
  })
}

// ## Kept seats

// Eve last used her pro seat on day -100, and is warned on day 0. Then the list keeps her.
fn keep_eve(keep_until: Str) {
  set_plain_terms()
  Peers.set_counts(0, 1, 0)
  Peers.give("eve", "pro")
  Peers.record_use("eve", "pro", day(-100))
  list_staff(["eve,,", "cy,,"])
  _ = reports_on(0)
  expect Peers.inbox("eve").size == 1
  list_staff(["eve,,{keep_until}", "cy,,"])
}

test "a kept seat's warning is canceled, and its idle days start again afterward" {
  with_office(() => {
    keep_eve(date_of(60))
    for today in [5, 15, 61, 150] {
      expect not reports_on(today).any(report => report.contains("eve"))
    }

    expect Peers.tier_of("eve") == "pro" and Peers.inbox("eve").size == 1
    for today in [151, 164] { _ = reports_on(today) }
    expect Peers.tier_of("eve") == "pro" and Peers.inbox("eve").size == 2
    _ = reports_on(166)
    expect Peers.tier_of("eve") == "none"
  })
}

test "if a seat is no longer kept, its holder gets one new message and a whole notice" {
  (keep_until, rows) = (each<Text>(date_of(60), "always"), each<List<Text>>(["eve,,"], []))
  with_office(() => {
    keep_eve(keep_until)
    _ = run_on(5)
    list_staff(rows)

    // The message arrives, but this run doesn't hear so.
    wait_until(20)
    set_peer("messages", :slow(20s))
    expect run_command("run office").exit_code == 1
    set_peer("messages", :ok)

    for today in [21, 34] { _ = run_on(today) }
    expect Peers.tier_of("eve") == "pro" and Peers.inbox("eve").size == 2
    _ = run_on(36)
    expect Peers.tier_of("eve") == "none"
  })
}

test "no request waits for a kept seat, or takes it from a light user" {
  (keep_until, is_light) = (each<Text>(date_of(60), "always", "9999-12-31"), each(false, true))
  with_office(() => {
    keep_eve(keep_until)
    if is_light { Peers.record_use("eve", "basic", day(4)) }
    ask("cy", "pro")
    _ = reports_on(5)
    expect Peers.tier_of("cy") == "pro" and Peers.counts.values() == [0, 2, 0]
  })
}

test "being kept neither blocks nor calls off someone's own request" {
  wanted = each("none", "basic", "top")
  with_office(() => {
    keep_eve(date_of(60))
    _ = reports_on(5)
    Peers.set_counts(1, 1, 0)
    ask("eve", wanted)
    _ = reports_on(15)
    expect Peers.tier_of("eve") == wanted
  })
}

test "someone who is kept isn't warned while they wait to move down" {
  with_office(() => {
    keep_eve("always")
    ask("eve", "basic")
    for today in [5, 100, 120] { expect run_on(today).contains("waiting for a seat") }
    _ = run_on(170)
    expect Peers.tier_of("eve") == "basic" and Peers.inbox("eve").size == 1
  })
}

test "a last day outranks being kept, both for waiting and for someone who is active after it" {
  with_office(() => {
    keep_eve("always")
    list_staff(["eve,{date_of(10)},always", "cy,,"])
    ask("cy", "pro")
    expect run_on(5).contains("waiting for a seat") and Peers.bought == 0

    Peers.record_use("eve", "pro", day(11))
    for today in [12, 102, 117] { _ = run_on(today) }
    expect Peers.tier_of("eve") == "none" and Peers.inbox("eve").size == 2
  })
}

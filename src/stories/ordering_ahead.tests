// Seats that are given before their `needed_by` day.
import server/scenarios { Peers, remove_file }
import /src/main { with_office }
import /src/services { Services }
import ./helpers {
  ask, ask_until, called_off, date_of, dates_in, edit_contract, expect_needed_later, list_staff,
  not_needed_yet, reports_on, run, run_despite, run_on, set_plain_terms, start_with_no_seats,
  subjects, wait_until_noon,
}

with scenarios
with Peers = Services {}

fn order_ahead_for_ann(tier: Str = "pro", until: Int? = none) {
  ask_until("ann", tier, until, needed_by: date_of(150))
}

test "a seat's idle days start when its needed_by is over, even if the reply and the row are lost" {
  set_time_limit(120s)
  is_reply_lost = each(false, true)
  with_office(() => {
    start_with_no_seats()
    order_ahead_for_ann()
    if is_reply_lost {
      wait_until_noon(0)
      run_despite(:reply_is_lost)
      remove_file("office/requests.csv")
    } else {
      expect_needed_later(0, true)
    }

    for today in 1..=254 {
      expect_needed_later(today, today < 150)
      expect Peers.tier_of("ann") == "pro" and Peers.inbox("ann").is_empty() == (today <= 240)
    }

    for today in [255, 256] { expect_needed_later(today, false) }
    expect Peers.seats.is_empty() and Peers.bought == 1
  })
}

test "a later request that's met with a blank needed_by clears the earlier one's" {
  with_office(() => {
    start_with_no_seats()
    order_ahead_for_ann()
    expect_needed_later(0, true)
    ask("ann", "pro")
    for today in [10, 101] { expect_needed_later(today, false) }
    expect Peers.inbox("ann").size == 1
  })
}

test "a last day or an end date takes a seat that isn't needed yet, and its needed_by goes too" {
  is_leaving = each(true, false)
  with_office(() => {
    start_with_no_seats()
    if is_leaving { list_staff(["ann,{date_of(20)},"]) }
    order_ahead_for_ann(until: if is_leaving { none } else { 20 })
    for today in [0, 20] { expect_needed_later(today, true) }
    expect_needed_later(21, false)
    expect Peers.seats.is_empty()
  })
}

test "a dearer seat that isn't needed yet can be moved down to the tier asked for, or given up" {
  gives_up = each(false, true)
  with_office(() => {
    set_plain_terms()
    Peers.set_counts(0, 1, 0)
    order_ahead_for_ann("basic")
    for today in [0, 91] { expect_needed_later(today, true) }
    expect subjects("ann") == ["Your Sketchpad pro seat may be moved down to basic"]
    if gives_up {
      ask("ann", "none")
      expect not run_on(100).contains(called_off) and Peers.seats.is_empty()
    } else {
      _ = run_on(170)
      expect Peers.tier_of("ann") == "basic" and Peers.counts.values() == [1, 0, 0]
    }
  })
}

test "a needed_by day outlasts a move down for being idle, but not a seat that's removed by hand" {
  with_office(() => {
    set_plain_terms()
    Peers.set_counts(0, 1, 0)
    order_ahead_for_ann("basic")
    for today in [0, 91] { _ = run_on(today) }
    Peers.set_counts(1, 1, 0)
    for today in [106, 149] { expect_needed_later(today, true) }
    expect Peers.tier_of("ann") == "basic"

    if each(false, true) {
      _ = run_on(240)
      expect Peers.inbox("ann").size == 1
    } else {
      Peers.remove_by_hand("ann")
      expect not run().contains("ann")
      Peers.give("ann", "basic")
      expect run().contains("ann   basic  none   notice until")
    }
  })
}

test "a needed_by day covers the whole seat if its tier is renamed" {
  with_office(() => {
    start_with_no_seats()
    order_ahead_for_ann()
    expect_needed_later(0, true)
    remove_file("office/requests.csv")
    edit_contract(`"pro"`, `"plus"`)
    Peers.rename_tier("pro", "plus")
    _ = reports_on(240)
    expect Peers.inbox("ann").is_empty()
    _ = reports_on(241)
    expect subjects("ann") == ["Your Sketchpad plus seat may be reclaimed"]
  })
}

test "a request still waits for a leaver's seat that isn't needed yet" {
  with_office(() => {
    start_with_no_seats()
    list_staff(["ann,{date_of(10)},", "cy,,"])
    order_ahead_for_ann()
    _ = run_on(0)
    ask("cy", "pro")
    for today in [1, 11] { expect not run_on(today).contains("Active after leaving") }
    expect Peers.seats.keys() == ["cy"] and Peers.bought == 1
  })
}

test "seats that aren't needed yet are listed soonest first, and a request for none has no day" {
  with_office(() => {
    start_with_no_seats()
    for (user, tier, needed_by) in [("bob", "pro", "9999-12-31"), ("cy", "none", "2030-01-01")] {
      ask(user, tier, needed_by)
    }

    ask("dan", "pro", "2030-01-01")
    for report in reports_on(0) + reports_on(400) {
      expect dates_in(report, not_needed_yet) == ["dan 2030-01-01", "bob 9999-12-31"]
    }
  })
}

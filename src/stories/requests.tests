// Requests that are met, or that wait for a seat.
import time
import server/scenarios { Peers, run_command, set_peer }
import /src/main { with_office }
import /src/services { Services }
import ./helpers {
  ask, day, make_ann_due, run, run_on, set_plain_terms, wait_days, warn_ann_while_she_waits,
}

with scenarios
with Peers = Services {}

// ## Meeting a request

test "a request is met once, and doesn't bring back a seat that was reclaimed later" {
  with_office(() => {
    ask("ann", "top")
    expect run().contains("Purchases\n  tier   seats  cost a year\n  top        1     1,000.00")
    expect Peers.tier_of("ann") == "top"

    for days in [91, 15, 1] {
      wait_days(days)
      _ = run()
    }

    expect Peers.tier_of("ann") == "none" and Peers.bought == 1
  })
}

test "someone who is warned can keep their seat by asking for it" {
  with_office(() => {
    make_ann_due()
    ask("ann", "top")
    expect run().contains("Requests that needed no change\n  id  user  wants\n  1   ann   top\n")
    wait_days(89)
    expect not run().contains("ann")
    expect Peers.tier_of("ann") == "top" and Peers.inbox("ann").size == 1
  })
}

test "a request that a later one replaced doesn't count as a use" {
  replaced = each<List<Text>>([], ["pro"], ["top", "none", "pro"])
  with_office(() => {
    Peers.give("ann", "pro")
    Peers.record_use("ann", "basic", Clock.now())
    for tier in replaced { ask("ann", tier) }
    ask("ann", "basic")
    _ = run()
    wait_days(1)
    expect run().contains("ann   pro  basic  notice until 2027-03-16")
    expect Peers.inbox("ann").size == 1
  })
}

test "a holder's seat is changed under the name that the vendor has for them" {
  wanted = each("top", "none")
  with_office(() => {
    Peers.give("Ann", "pro")
    ask("Ann", wanted)
    _ = run()
    expect Peers.tier_of("Ann") == wanted and Peers.held("pro") == 0
  })
}

test "a holder isn't bought a second seat because an accent in their name is encoded another way" {
  (listed, typed) = each(("jos\u{e9}", "Jose\u{301}"), ("jose\u{301}", "JOS\u{c9}"))
  with_office(() => {
    Peers.give(listed, "pro")
    Peers.record_use(listed, "pro", Clock.now())
    ask(typed, "pro")
    expect run().contains("Requests that needed no change") and Peers.orders.is_empty()
  })
}

// ## Waiting in place of buying

test "a request waits out an idle user's notice, and gets a new seat only if they come back" {
  comes_back = each(false, true)
  with_office(() => {
    Peers.give("ann", "pro")
    ask("bob", "pro", "2027-04-01")
    expect run().contains("waiting for a seat\n  user  wants  needed by\n  bob   pro    2027-04-01")

    wait_days(15)
    if comes_back { Peers.record_use("ann", "pro", Clock.now()) }
    _ = run()
    expect Peers.tier_of("bob") == "pro" and Peers.bought == if comes_back { 1 } else { 0 }
  })
}

test "nobody waits for a user who can't be reached, but an outage doesn't cause a purchase" {
  with_office(() => {
    Peers.give("ann", "pro")
    ask("bob", "pro")
    set_peer("messages", :down)
    expect run_command("run office").exit_code == 1 and Peers.bought == 0

    set_peer("messages", :ok)
    Peers.refuse_mail_to("ann")
    expect run_command("run office").exit_code == 1 and Peers.bought == 1
  })
}

test "a request waits for an unused seat before it takes a light user's, if it has the time" {
  is_urgent = each(false, true)
  with_office(() => {
    set_plain_terms()
    Peers.set_counts(0, 2, 0)
    for user in ["ann", "bob"] { Peers.give(user, "pro") }
    Peers.record_use("ann", "basic", day(-1))
    Peers.record_use("bob", "pro", day(-80))
    _ = run_on(0)
    ask("cy", "pro", if is_urgent { "{time.date(day(20))}" } else { "" })
    _ = run_on(15)
    if is_urgent {
      expect Peers.tier_of("cy") == "pro" and Peers.tier_of("ann") == "basic" and Peers.bought == 1
      return
    }

    expect Peers.tier_of("cy") == "none"
    _ = run_on(30)
    expect Peers.tier_of("cy") == "pro" and Peers.tier_of("ann") == "pro"
    expect Peers.counts.values() == [0, 2, 0]
  })
}

test "a request waits for the seat of an idle holder who asked to move down, and buys none" {
  with_office(() => {
    warn_ann_while_she_waits()
    ask("cy", "pro")
    for today in [100, 106] { _ = run_on(today) }
    expect Peers.seats.keys() == ["cy"] and Peers.counts.values() == [0, 1, 0]
  })
}

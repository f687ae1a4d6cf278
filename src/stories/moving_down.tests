// Holders who go idle while their request to move down is waiting.
import tasks
import server/scenarios { PeerResponse, Peers, remove_file, run_command, set_peer, wait }
import /src/main { with_office }
import /src/services { Services }
import ./helpers {
  Mishap, ann_is_waiting, ann_uses, ask, called_off, day, give_ann_the_only_seat, run, run_despite,
  run_on, set_ordering, set_plain_terms, wait_until, warn_ann_while_she_waits,
}

with scenarios
with Peers = Services {}

// Returns whether Ann came back to pro during the run, as she does once she has a warning.
fn run_while_ann_reads_her_mail(ordering: PeerResponse) -> Bool {
  set_ordering(ordering, optional: true)
  (result, came_back) = tasks.all(
    () => run_command("run office"),
    () => {
      wait(1s)
      comes_back = Peers.tier_of("ann") == "pro" and not Peers.inbox("ann").is_empty()
      if comes_back { ann_uses("pro") }
      comes_back
    },
  )
  expect result.exit_code == if ordering is :slow(_) { 0 } else { 5 }
  came_back
}

test "an idle holder's seat is reclaimed though they asked to move down, which closes the request" {
  (is_reply_lost, replaced) = (each(false, true), each<List<Text>>([], ["top"]))
  with_office(() => {
    for tier in replaced { ask("ann", tier) }
    warn_ann_while_she_waits()
    wait_until(106)
    if is_reply_lost { set_ordering(:late(5s)) }
    expect run_command("run office").exit_code == if is_reply_lost { 5 } else { 0 }
    wait(1m)
    expect Peers.tier_of("ann") == "none"

    set_peer("vendor", :ok)
    expect not run_on(180).contains("Requests")
    expect Peers.tier_of("ann") == "none" and Peers.counts.values() == [0, 0, 0]
  })
}

test "someone who comes back to the tier that they asked for keeps their seat and their request" {
  with_office(() => {
    warn_ann_while_she_waits()
    Peers.record_use("ann", "basic", day(100))
    expect run_on(106).contains(ann_is_waiting) and Peers.tier_of("ann") == "pro"
    _ = run_on(180)
    expect Peers.tier_of("ann") == "basic" and Peers.counts.values() == [1, 0, 0]
    expect Peers.inbox("ann").size == 1
  })
}

test "a waiting move down is called off if its warned user comes back to the tier they'd lose" {
  with_office(() => {
    warn_ann_while_she_waits()
    ann_uses("pro")
    expect run_on(106).contains(called_off)
    _ = run_on(180)
    expect Peers.tier_of("ann") == "pro"
  })
}

test "a use calls off a move down that's ordered in the run of a first warning, however late" {
  (comes_back, is_late) = each((true, false), (true, true), (false, false))
  with_office(() => {
    give_ann_the_only_seat()
    Peers.record_use("ann", "pro", day(79))
    ask("ann", "basic")
    _ = run_on(80)
    wait(day(170) + 1m - Clock.now())
    set_ordering(if is_late { :late(20s) } else { :slow(10s) })
    (result, _) =
      tasks.all(() => run_command("run office"), () => if comes_back { ann_uses("pro") })
    expect result.exit_code == (if is_late { 5 } else { 0 }) and Peers.inbox("ann").size == 1

    wait(1m)
    set_peer("vendor", :ok)
    expect (result.stdout + run()).contains(called_off) == comes_back
    expect Peers.tier_of("ann") == if comes_back { "pro" } else { "basic" }
    expect Peers.counts.values() == if comes_back { [0, 1, 0] } else { [1, 0, 0] }
  })
}

test "whichever run sends a first warning, no order that's still to arrive ignores a use after it" {
  (gives_up, is_idle_at_first, is_withdrawn) =
    (each(false, true), each(false, true), each(false, true))
  second_ordering = each<PeerResponse>(:slow(10s), :late(1m), :late(10m), :status(500))
  with_office(() => {
    give_ann_the_only_seat()
    Peers.record_use("ann", "pro", day(79))
    ask("ann", "basic")
    _ = run_on(80)
    wait(day(170) + (if is_idle_at_first { 1m } else { -1m }) - Clock.now())
    if gives_up { ask("ann", "none") }
    came_back_at_first = run_while_ann_reads_her_mail(:late(5m))

    wait(2m)
    if is_withdrawn { remove_file("office/requests.csv") }
    came_back = run_while_ann_reads_her_mail(second_ordering) or came_back_at_first

    wait(1h)
    set_peer("vendor", :ok)
    for _ in 0..2 { _ = run() }
    if came_back { expect Peers.tier_of("ann") == "pro" }

    // A warning may be put off, but isn't dropped.
    expect Peers.tier_of("ann") != "pro" or Peers.inbox("ann").size == 1
  })
}

test "a request to move down cancels a warning, but only once" {
  with_office(() => {
    give_ann_the_only_seat()
    _ = run_on(0)
    ask("ann", "basic")
    for today in [5, 15, 94] { _ = run_on(today) }
    expect Peers.tier_of("ann") == "pro" and Peers.inbox("ann").size == 1
    _ = run_on(96)
    expect Peers.tier_of("ann") == "pro" and Peers.inbox("ann").size == 2
  })
}

test "a waiting move down is met during its user's notice, if a seat comes free" {
  with_office(() => {
    warn_ann_while_she_waits()
    Peers.set_counts(1, 1, 0)
    expect run_on(100).contains("ann   pro   basic  requested")
    _ = run_on(106)
    expect Peers.tier_of("ann") == "basic"
  })
}

test "whatever an idle holder asked for, their seat goes after one notice, and never comes back" {
  set_time_limit(120s)
  tiers: List<Text> = ["basic", "pro", "top"]
  (first, second, was_warned) = (each(tiers), each(tiers), each(false, true))
  mishap = each(Mishap.all)
  with_office(() => {
    set_plain_terms()
    Peers.set_counts(0, 0, 1)
    Peers.give("ann", "top")
    if not was_warned { Peers.record_use("ann", "top", day(-3)) }
    _ = run_on(-2)
    for (today, tier) in [(-1, first), (0, second)] {
      ask("ann", tier)
      _ = run_on(today)
    }

    _ = run_on(91)
    wait_until(106)
    run_despite(mishap)
    expect Peers.seats.is_empty() == (mishap != :order_is_lost)
    for today in [107, 180] {
      expect not run_on(today).contains("Requests") and Peers.seats.is_empty()
    }

    expect Peers.counts.values() == [0, 0, 0]
  })
}

// Seats that are reclaimed, moved down, converted or returned.
import tasks
import server/scenarios { Peers, run_command, set_peer, wait }
import /src/main { with_office }
import /src/samples
import /src/services { Services }
import ./helpers { ask, day, make_ann_due, run, run_on, set_ordering, set_plain_terms, wait_days }

with scenarios
with Peers = Services {}

// ## Reclaiming and returning

test "a seat is reclaimed after the notice, and returned when the window opens" {
  with_office(() => {
    Peers.set_counts(2, 1, 1)
    Peers.give("ann", "top")
    _ = run()
    wait(24h * 14 - 1m)
    _ = run()
    expect Peers.tier_of("ann") == "top"

    wait(2m)
    expect run().contains("Reductions that must wait for the window on 2027-03-21")
    expect Peers.tier_of("ann") == "none" and Peers.counts["top"] == 1

    wait_days(6)
    expect run()
      .contains("Savings\n  from   to    seats  saving a year\n  top    none      1       1,000.00")
    expect Peers.counts["top"] == 0
  })
}

test "a notice that outlasts the window is served in full, and its seat is returned a year later" {
  with_office(() => {
    Peers.set_counts(2, 1, 1)
    Peers.give("ann", "top")
    wait_days(40)
    expect run().contains("notice until 2027-04-24, too late for this renewal")

    wait_days(15)
    expect run().contains("Reductions that must wait for the window on 2028-03-21")
    expect Peers.tier_of("ann") == "none" and Peers.counts["top"] == 1

    wait_days(340)
    _ = run()
    expect Peers.counts["top"] == 0
  })
}

test "nothing is returned if the window closes while the warnings are being sent" {
  with_office(() => {
    Peers.set_counts(2, 1, 1)
    Peers.give("ann", "basic")
    wait(samples.midnight("2027-04-20") - 4s - Clock.now())
    set_peer("messages", :slow(8s))
    expect run().contains("Reductions that must wait for the window on 2028-03-21")
    expect Peers.counts["top"] == 1
  })
}

test "someone who comes back after their notice keeps their seat" {
  with_office(() => {
    make_ann_due()
    Peers.record_use("ann", "top", Clock.now())
    _ = run()
    expect Peers.tier_of("ann") == "top" and Peers.orders.is_empty()
  })
}

test "someone who comes back while the order to reclaim their seat is on its way keeps it" {
  with_office(() => {
    make_ann_due()
    set_ordering(:slow(10s))
    _ = tasks.all(
      () => run(),
      () => {
        wait(5s)
        Peers.record_use("ann", "top", Clock.now())
      },
    )
    expect Peers.tier_of("ann") == "top" and Peers.orders.is_empty()
  })
}

test "someone who uses only a lower tier is moved down, unless they use the higher one again" {
  latest_use = each("basic", "pro", "top")
  with_office(() => {
    Peers.set_counts(0, 0, 1)
    Peers.give("ann", "top")
    Peers.record_use("ann", "basic", Clock.now())
    _ = run()
    wait_days(21)
    Peers.record_use("ann", latest_use, Clock.now())
    _ = run()
    expect Peers.tier_of("ann") == if latest_use == "basic" { "basic" } else { "top" }
  })
}

// ## Dearer seats than people need

fn expect_totals(cost: Str, saving: Str) {
  expect run_command("history office").stdout
    .contains("purchases cost {cost} a year, and reductions save {saving}.")
}

test "in the window, a free dearer seat is converted to the tier that was asked for" {
  with_office(() => {
    set_plain_terms()
    Peers.set_counts(0, 0, 1)
    ask("bob", "basic")
    expect run_on(190).contains("top    basic      1       2,280.00")
    expect Peers.tier_of("bob") == "basic" and Peers.counts.values() == [1, 0, 0]
    expect_totals(cost: "0.00", saving: "2,280.00")
  })
}

test "a free dearer seat is taken as it is before the window, or if the minimum keeps it paid for" {
  (today, top_minimum) = each((0, 0), (190, 1))
  with_office(() => {
    set_plain_terms(top_minimum: top_minimum)
    Peers.set_counts(0, 0, 1)
    ask("bob", "basic")
    expect not run_on(today).contains("Reductions that must wait")
    expect Peers.tier_of("bob") == "top" and Peers.counts.values() == [0, 0, 1]
  })
}

test "in the window, a move down stops at a free middle tier only if the minimum keeps that" {
  (pro_minimum, tier, saving) = each((0, "basic", "2,760.00"), (1, "pro", "2,400.00"))
  with_office(() => {
    set_plain_terms(pro_minimum)
    Peers.set_counts(0, 1, 1)
    Peers.give("ann", "top")
    Peers.record_use("ann", "top", day(189))
    ask("ann", "basic")
    _ = run_on(190)
    expect Peers.tier_of("ann") == tier
    expect Peers.counts.values() == [1 - pro_minimum, pro_minimum, 0]
    expect_totals(cost: "0.00", saving: saving)
  })
}

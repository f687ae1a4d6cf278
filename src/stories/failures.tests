// Orders and runs that go wrong. The fake vendor checks the rules at every order, so these tests
// only add what holds in the end.
import tasks
import server/scenarios { Peers, checkpoint, run_command, set_peer, wait }
import /src/main { with_office }
import /src/services { Services }
import ./helpers { ask, make_ann_due, recorded_purchases, run, set_ordering }

with scenarios
with Peers = Services {}

// ## Orders that are refused

fn orders_reported(report: Str) -> Int { report.count("== Ordered on") }

// Part of a reply, and how an error should show it.
table Piece  | sent: Str       | shown: Str {
  letter     | "x"             | "x"
  wide       | "\u{1f600}"     | "\u{1f600}"
  line_break | "\n"            | `\x0a`
  escape     | "\u{1b}"        | `\x1b`
  token      | "vendor-token " | "[hidden] "
}

type Repeats = Int where 1 <= it <= 250

test "an order that's refused, or always out of date, changes nothing" {
  with_office(() => {
    make_ann_due()
    set_ordering(:status(each(409, 422)))
    expect run_command("run office").exit_code == 3

    set_peer("vendor", :ok)
    expect orders_reported(run()) == 1 and Peers.tier_of("ann") == "none"
  })
}

test "a refused order says why, and its request stays open" {
  status = each(422, 409)
  with_office(() => {
    ask("bbo", "basic")
    Peers.refuse_orders(status, `{"error": "unknown user bbo"}`)
    result = run_command("run office")
    expect result.exit_code == 3
    expect result.stderr.contains("{status}") and result.stderr.contains("unknown user bbo")
    expect run_command("plan office").stdout.contains("bbo   none  basic  requested")
  })
}

test "whatever a refusal says, its first 200 characters are shown on one line, without the token" (
  parts: List<(Piece, Repeats)>,
) {
  var reply = "", shown = "", room = 200
  for (piece, repeats) in parts {
    for _ in 0..repeats {
      if room > 0 {
        shown.add(if room < piece.sent.char_count() { "[hidden]" } else { piece.shown })
      }

      reply.add(piece.sent)
      room -= piece.sent.char_count()
    }
  }

  with_office(() => {
    ask("bbo", "basic")
    Peers.refuse_orders(422, reply)
    saying = if reply.is_empty() { "" } else { ", saying: {shown}" }
    expect run_command("run office").stderr
      == "seats: the order wasn't confirmed: the peer refused it: 422{saying}\n"
  })
}

// ## Crashes, races and orders in doubt

// Ann's seat is due to be reclaimed, two people want one like it, and Dan has yet to be warned.
fn make_busy_day() {
  make_ann_due()
  ask("bob", "top")
  ask("cat", "top")
  Peers.give("dan", "basic")
}

fn expect_day_done() {
  expect Peers.seats.keys().sorted() == ["bob", "cat", "dan"]
  expect Peers.counts["top"] == 2 and Peers.bought == 1 and recorded_purchases() == 1
  expect Peers.inbox("dan").size == 1
}

test "an order whose reply is lost is reported by the next run" {
  with_office(() => {
    make_ann_due()
    set_ordering(:late(5s))
    result = run_command("run office")
    expect result.exit_code == 5 and orders_reported(result.stdout) == 0

    wait(1m)
    set_peer("vendor", :ok)
    expect orders_reported(run()) == 1
    expect orders_reported(run()) == 0
    expect Peers.orders.size == 1
  })
}

test "while an order is in doubt, any failure of the vendor says so" {
  with_office(() => {
    make_ann_due()
    set_ordering(:status(500))
    expect run_command("run office").exit_code == 5

    if each(false, true) { set_peer("vendor", :down) } else { set_ordering(:status(422)) }
    result = run_command("run office")
    expect result.exit_code == 5 and result.stderr.contains("An order may have been carried out")
  })
}

test "whatever fails, a seat is bought once and recorded once" {
  set_time_limit(120s)
  with_office(() => {
    make_busy_day()
    _ = simulate(() => run_command("run office"))
    expect run_command("run office").exit_code == 0
    wait(1m)  // Any call that's still on its way arrives.
    expect_day_done()
  })
}

test "two runs at once take turns" {
  with_office(() => {
    ask("bob", "top")
    reports = simulate(only: [], () => tasks.map_index(2, _ => run()))
    expect reports.sum(orders_reported) == 1 and Peers.bought == 1 and recorded_purchases() == 1
  })
}

test "several runs at once, against flaky servers, buy once" {
  set_time_limit(120s)
  with_office(() => {
    make_busy_day()
    for peer in ["vendor", "messages"] { set_peer(peer, :flaky(30)) }
    _ = simulate(only: [], () => tasks.map_index(3, _ => run_command("run office")))

    for peer in ["vendor", "messages"] { set_peer(peer, :ok) }
    expect run_command("run office").exit_code == 0
    wait(1m)
    expect_day_done()
  })
}

test "a purchase that's carried out, but never answered in time, isn't repeated" {
  with_office(() => {
    make_busy_day()
    set_ordering(:slow(90s))
    _ = run_command("run office")
    set_peer("vendor", :ok)
    _ = run()
    wait(5m)
    expect_day_done()
  })
}

test "a purchase that's still on its way is called off if the request is withdrawn" {
  with_office(() => {
    ask("bob", "top")
    set_ordering(:late(20s))
    expect run_command("run office").exit_code == 5

    set_peer("vendor", :ok)
    ask("bob", "none")
    _ = run()
    wait(1m)
    expect Peers.bought == 0 and Peers.tier_of("bob") == "none"
  })
}

test "a purchase in doubt is made once, whether or not it got in before the vendor's own change" {
  was_carried_out = each(true, false)
  with_office(() => {
    ask("bob", "top")
    set_ordering(if was_carried_out { :late(5s) } else { :status(500) })
    expect run_command("run office").exit_code == 5
    wait(1m)
    Peers.give("dan", "basic")
    expect Peers.orders.is_empty() != was_carried_out

    // Nothing more is ordered until the vendor can say what became of it.
    set_ordering(:status(500))
    since = checkpoint()
    expect run_command("run office").exit_code == 5 and since.outgoing_calls("PUT").is_empty()

    set_peer("vendor", :ok)
    expect orders_reported(run()) == 1
    expect Peers.tier_of("bob") == "top" and Peers.bought == 1 and recorded_purchases() == 1
  })
}

test "an order that the vendor says is gone isn't taken for one that never happened" {
  with_office(() => {
    ask("bob", "top")
    set_ordering(:late(5s))
    expect run_command("run office").exit_code == 5
    wait(1m)

    set_ordering(:status(410))
    exit_code = run_command("run office").exit_code
    set_peer("vendor", :ok)
    _ = run()
    expect Peers.bought == 1 and recorded_purchases() == 1
    expect exit_code == 5
  })
}

test "a request whose reply was lost isn't met again, even if its seat has gone to someone else" {
  with_office(() => {
    ask("bob", "top")
    set_ordering(:late(5s))
    expect run_command("run office").exit_code == 5
    wait(1m)
    Peers.hand_over("bob", "cat")

    set_peer("vendor", :ok)
    _ = run()
    expect Peers.tier_of("bob") == "none" and Peers.bought == 1
  })
}

test "a seat that someone frees at the vendor during a run is used, and none is bought" {
  with_office(() => {
    ask("bob", "top")
    set_ordering(:slow(10s))
    _ = tasks.all(
      () => run(),
      () => {
        wait(5s)
        Peers.set_counts(2, 1, 1)
      },
    )
    expect Peers.bought == 0 and Peers.tier_of("bob") == "top"
  })
}

// These tests run the real main on a simulated machine. Each begins on 2027-03-01 at 09:00 UTC.
import tasks
import time
import server/scenarios {
  Behavior, CommandResult, PeerResponse, Peers, checkpoint, read_file, remove_file, run_command,
  set_peer, set_peer_behavior, wait, write_file,
}
import ./ledger { Ledger }
import ./requests { Row }
import ./samples { contract_json }
import ./services { Services, level }
import ./stories/helpers {
  Mishap, ann_asked_until, ann_is_waiting, ann_left_on, ann_uses, ask, ask_for_basic_and_wait,
  ask_until, buy_ann_a_seat, called_off, date_of, dates_in, day, end_dates_in, expect_end_date,
  expect_needed_later, expect_seat_goes, expect_seat_stays, give_ann_the_only_seat,
  give_fay_and_gus_seats, list_staff, make_ann_due, make_ann_light_user, midnight_on,
  not_needed_yet, recorded_purchases, reports_on, requests_header, run, run_despite, run_on,
  saved_ledger, set_ordering, set_plain_terms, start_with_no_seats, stays_past_end, subjects,
  wait_days, wait_until, wait_until_noon, warn_ann_while_she_waits, with_end_date,
}

with scenarios
with Peers = Services {}

fn with_office(story: fn()) { services.with_office(main, story) }

fn bad_input(message: Str) -> CommandResult {
  CommandResult { exit_code: 2, stderr: "seats: {message}\n" }
}

// ## Reading

test "a plan shows what's idle and what must wait, and changes nothing" {
  with_office(() => {
    Peers.set_counts(14, 1, 0)
    Peers.give("ann", "pro")
    since = checkpoint()
    expect run_command("plan office").stdout == """
      Sketchpad on 2027-03-01. It renews on 2027-04-20, and seats can be returned from 2027-03-21.

      Nothing is left to order.

      Seats
        tier   paid for  held  minimum
        basic        14     0        2
        pro           1     1        1
        top           0     0        0

      Idle seats
        user  has  needs  status
        ann   pro  none   not warned yet

      Reductions that must wait for the window on 2027-03-21
        from   to    seats  saving a year
        basic  none     12       1,200.00
        total           12       1,200.00

      """
    expect since.outgoing_calls("POST").is_empty() and read_file("office/ledger.json") is none
  })
}

test "a missing or mistaken contract is explained" {
  with_office(() => {
    expect run_command("plan elsewhere") == bad_input("contract.json: the folder has no such file")

    write_file("office/contract.json", contract_json.replace("250.50", "99"))
    expect run_command("plan office")
      == bad_input("contract.json: each tier has to cost more than the one before it")
  })
}

test "a vendor that's down or refuses the token is reported" {
  with_office(() => {
    set_peer("vendor", each(:down, :status(401), :status(503)))
    result = run_command("plan office")
    expect result.exit_code == 3 and result.stderr.contains("can't read the subscription")
  })
}

test "a subscription that doesn't add up is refused" {
  counts = `"basic":2,"pro":0,"top":0`
  ann = `{"user":"ann","tier":"basic","since":"2020-01-01T00:00:00Z","last_used":{}}`
  (given_counts, seats, problem) = each(
    ("{counts}", "{ann},{ann.replace("ann", " Ann")}", "ann has two seats"),
    ("{counts}", ann.replace("basic", "pro"), "more pro seats are held than exist"),
    ("{counts}", ann.replace("basic", "gold"), "the contract has no tier called gold"),
    ("{counts}", ann.replace(`,"last_used":{}`, ""), "last_used"),
    ("{counts},\"gold\":1", "", "the contract has no tier called gold"),
    (counts.replace(`,"top":0`, ""), "", "it has no count of top seats"),
  )
  with_office(() => {
    body = "\{\"version\":1,\"counts\":\{{given_counts}\},\"seats\":[{seats}]\}"
    set_peer_behavior("vendor", Behavior { body })
    result = run_command("plan office")
    expect result.exit_code == 3 and result.stderr.contains(problem)
  })
}

test "a damaged ledger is left alone" {
  with_office(() => {
    write_file("office/ledger.json", "\{")
    expect run_command("run office").exit_code == 2
    expect read_file("office/ledger.json") == "\{"
  })
}

// ## Warnings

test "each idle user is warned once, of what they would lose" {
  with_office(() => {
    Peers.give("ann", "basic")
    Peers.give("bob", "pro")
    Peers.record_use("bob", "basic", Clock.now())
    Peers.give("cat", "basic")
    Peers.record_use("cat", "basic", Clock.now())
    expect run().contains("ann   basic  none   notice until 2027-03-15")

    wait_days(1)
    expect run().contains("bob   pro    basic  notice until 2027-03-15")
    expect Peers.inbox("ann").map(message => message.body) == [
      "You haven't used your Sketchpad basic seat for 90 days. "
        + "Unless you do within 14 days of this message, it may be reclaimed.",
    ]
    expect Peers.inbox("bob").map(message => message.body) == [
      "You haven't used any feature above basic on your Sketchpad pro seat for 90 days. "
        + "Unless you do within 14 days of this message, it may be moved down to basic.",
    ]
    expect Peers.inbox("cat").is_empty()
  })
}

test "a second idle spell gets its own warning" {
  with_office(() => {
    Peers.give("ann", "basic")
    _ = run()
    Peers.record_use("ann", "basic", Clock.now())
    wait_days(91)
    expect run().contains("notice until 2027-06-14")
    expect Peers.inbox("ann").size == 2
  })
}

test "a notice starts when the message server accepts the warning" {
  with_office(() => {
    Peers.give("ann", "basic")
    set_peer("messages", each(:down, :status(401), :slow(20s)))
    result = run_command("run office")
    expect result.exit_code == 1 and result.stdout.contains("not warned yet")

    set_peer("messages", :ok)
    wait_days(3)
    expect run().contains("notice until 2027-03-18")
    expect Peers.inbox("ann").size == 1
  })
}

test "a message server that's slow to accept a warning doesn't shorten its notice" {
  with_office(() => {
    Peers.give("ann", "basic")
    set_peer("messages", :slow(8s))
    _ = run()
    wait(24h * 14 - 4s)
    _ = run()
    expect Peers.tier_of("ann") == "basic"

    wait(4s)
    _ = run()
    expect Peers.tier_of("ann") == "none"
  })
}

test "an unknown address doesn't hold up other warnings, but a dead server ends them" {
  with_office(() => {
    Peers.set_counts(40, 1, 0)
    for n in 0..40 { Peers.give("user{n}", "basic") }
    for n in 0..39 { Peers.refuse_mail_to("user{n}") }
    expect run_command("run office").stderr == "seats: 39 warnings couldn't be delivered\n"
    expect Peers.inbox("user39").size == 1

    set_peer("messages", :status(500))
    since = checkpoint()
    expect run_command("run office").exit_code == 1
    expect since.outgoing_calls("POST").size == 16
  })
}

test "sixteen bad addresses in a row don't stop the other warnings" {
  status = each(404, 403, 410)
  with_office(() => {
    Peers.set_counts(40, 1, 0)
    for n in 0..40 { Peers.give("u{n.zero_pad(2)}", "basic") }
    for n in 0..16 { Peers.refuse_mail_to("u{n.zero_pad(2)}", status) }
    result = run_command("run office")
    expect Peers.deliveries.size == 24
    expect result.exit_code == 1 and result.stderr == "seats: 16 warnings couldn't be delivered\n"

    since = checkpoint()
    expect run_command("run office").exit_code == 1 and since.outgoing_calls("POST").size == 16
  })
}

// ## Reclaiming and returning

fn orders_reported(report: Str) -> Int { report.count("== Ordered on") }

test "a seat is reclaimed after the notice, and returned when the window opens" {
  with_office(() => {
    Peers.set_counts(2, 1, 1)
    Peers.give("ann", "top")
    _ = run()
    wait(24h * 14 - 1m)
    _ = run()
    expect Peers.tier_of("ann") == "top"

    wait(2m)
    expect run().contains("Reductions that must wait for the window on 2027-03-21")
    expect Peers.tier_of("ann") == "none" and Peers.counts["top"] == 1

    wait_days(6)
    expect run()
      .contains("Savings\n  from   to    seats  saving a year\n  top    none      1       1,000.00")
    expect Peers.counts["top"] == 0
  })
}

test "a notice that outlasts the window is served in full, and its seat is returned a year later" {
  with_office(() => {
    Peers.set_counts(2, 1, 1)
    Peers.give("ann", "top")
    wait_days(40)
    expect run().contains("notice until 2027-04-24, too late for this renewal")

    wait_days(15)
    expect run().contains("Reductions that must wait for the window on 2028-03-21")
    expect Peers.tier_of("ann") == "none" and Peers.counts["top"] == 1

    wait_days(340)
    _ = run()
    expect Peers.counts["top"] == 0
  })
}

test "nothing is returned if the window closes while the warnings are being sent" {
  with_office(() => {
    Peers.set_counts(2, 1, 1)
    Peers.give("ann", "basic")
    wait(samples.midnight("2027-04-20") - 4s - Clock.now())
    set_peer("messages", :slow(8s))
    expect run().contains("Reductions that must wait for the window on 2028-03-21")
    expect Peers.counts["top"] == 1
  })
}

test "someone who comes back after their notice keeps their seat" {
  with_office(() => {
    make_ann_due()
    Peers.record_use("ann", "top", Clock.now())
    _ = run()
    expect Peers.tier_of("ann") == "top" and Peers.orders.is_empty()
  })
}

test "so does someone who comes back while the order is on its way" {
  with_office(() => {
    make_ann_due()
    set_ordering(:slow(10s))
    _ = tasks.all(
      () => run(),
      () => {
        wait(5s)
        Peers.record_use("ann", "top", Clock.now())
      },
    )
    expect Peers.tier_of("ann") == "top" and Peers.orders.is_empty()
  })
}

test "someone who uses only a lower tier is moved down, unless they use the higher one again" {
  latest_use = each("basic", "pro", "top")
  with_office(() => {
    Peers.set_counts(0, 0, 1)
    Peers.give("ann", "top")
    Peers.record_use("ann", "basic", Clock.now())
    _ = run()
    wait_days(21)
    Peers.record_use("ann", latest_use, Clock.now())
    _ = run()
    expect Peers.tier_of("ann") == if latest_use == "basic" { "basic" } else { "top" }
  })
}

test "an order whose reply is lost is reported by the next run" {
  with_office(() => {
    make_ann_due()
    set_ordering(:late(5s))
    result = run_command("run office")
    expect result.exit_code == 5 and orders_reported(result.stdout) == 0

    wait(1m)
    set_peer("vendor", :ok)
    expect orders_reported(run()) == 1
    expect orders_reported(run()) == 0
    expect Peers.orders.size == 1
  })
}

test "while an order is in doubt, any failure of the vendor says so" {
  with_office(() => {
    make_ann_due()
    set_ordering(:status(500))
    expect run_command("run office").exit_code == 5

    if each(false, true) { set_peer("vendor", :down) } else { set_ordering(:status(422)) }
    result = run_command("run office")
    expect result.exit_code == 5 and result.stderr.contains("An order may have been carried out")
  })
}

test "an order that's refused, or always out of date, changes nothing" {
  with_office(() => {
    make_ann_due()
    set_ordering(:status(each(409, 422)))
    expect run_command("run office").exit_code == 3

    set_peer("vendor", :ok)
    expect orders_reported(run()) == 1 and Peers.tier_of("ann") == "none"
  })
}

test "a folder that's copied for another product doesn't take a seat on the first one's warning" {
  command = each("run", "plan")
  with_office(() => {
    make_ann_due()
    saved = read_file("office/ledger.json")
    write_file("office/contract.json", contract_json.replace("Sketchpad", "Easel"))
    result = run_command("{command} office")
    expect Peers.tier_of("ann") == "top" and read_file("office/ledger.json") == saved
    expect result.exit_code == 2 and result.stderr.contains("it's for Sketchpad")
  })
}

// ## Requests

test "a request is met once, and doesn't bring back a seat that was reclaimed later" {
  with_office(() => {
    ask("ann", "top")
    expect run().contains("Purchases\n  tier   seats  cost a year\n  top        1     1,000.00")
    expect Peers.tier_of("ann") == "top"

    for days in [91, 15, 1] {
      wait_days(days)
      _ = run()
    }

    expect Peers.tier_of("ann") == "none" and Peers.bought == 1
  })
}

test "someone who is warned can keep their seat by asking for it" {
  with_office(() => {
    make_ann_due()
    ask("ann", "top")
    expect run().contains("Requests that needed no change\n  id  user  wants\n  1   ann   top\n")
    wait_days(89)
    expect not run().contains("ann")
    expect Peers.tier_of("ann") == "top" and Peers.inbox("ann").size == 1
  })
}

test "a request that a later one replaced doesn't count as a use" {
  replaced = each<List<Text>>([], ["pro"], ["top", "none", "pro"])
  with_office(() => {
    Peers.give("ann", "pro")
    Peers.record_use("ann", "basic", Clock.now())
    for tier in replaced { ask("ann", tier) }
    ask("ann", "basic")
    _ = run()
    wait_days(1)
    expect run().contains("ann   pro  basic  notice until 2027-03-16")
    expect Peers.inbox("ann").size == 1
  })
}

test "a holder's seat is changed under the name that the vendor has for them" {
  wanted = each("top", "none")
  with_office(() => {
    Peers.give("Ann", "pro")
    ask("Ann", wanted)
    _ = run()
    expect Peers.tier_of("Ann") == wanted and Peers.held("pro") == 0
  })
}

test "a holder isn't bought a second seat because an accent in their name is encoded another way" {
  (listed, typed) = each(("jos\u{e9}", "Jose\u{301}"), ("jose\u{301}", "JOS\u{c9}"))
  with_office(() => {
    Peers.give(listed, "pro")
    Peers.record_use(listed, "pro", Clock.now())
    ask(typed, "pro")
    expect run().contains("Requests that needed no change") and Peers.orders.is_empty()
  })
}

test "a mistake in the requests stops the run before anything is sent" {
  with_office(() => {
    Peers.give("ann", "pro")
    ask("bob", "gold")
    result = run_command("run office")
    expect result.exit_code == 2
    expect result.stderr == "seats: requests.csv: request 1 is for gold, which isn't a tier\n"
    expect Peers.deliveries.is_empty()
  })
}

test "a refused order says why, and its request stays open" {
  status = each(422, 409)
  with_office(() => {
    ask("bbo", "basic")
    Peers.refuse_orders(status, `{"error": "unknown user bbo"}`)
    result = run_command("run office")
    expect result.exit_code == 3
    expect result.stderr.contains("{status}") and result.stderr.contains("unknown user bbo")
    expect run_command("plan office").stdout.contains("bbo   none  basic  requested")
  })
}

// Part of a reply, and how an error should show it.
table Piece  | sent: Str       | shown: Str {
  letter     | "x"             | "x"
  wide       | "\u{1f600}"     | "\u{1f600}"
  line_break | "\n"            | `\x0a`
  escape     | "\u{1b}"        | `\x1b`
  token      | "vendor-token " | "[hidden] "
}

type Repeats = Int where 1 <= it <= 250

test "whatever a refusal says, its first 200 characters are shown on one line, without the token" (
  parts: List<(Piece, Repeats)>,
) {
  var reply = "", shown = "", room = 200
  for (piece, repeats) in parts {
    for _ in 0..repeats {
      if room > 0 {
        shown.add(if room < piece.sent.char_count() { "[hidden]" } else { piece.shown })
      }

      reply.add(piece.sent)
      room -= piece.sent.char_count()
    }
  }

  with_office(() => {
    ask("bbo", "basic")
    Peers.refuse_orders(422, reply)
    saying = if reply.is_empty() { "" } else { ", saying: {shown}" }
    expect run_command("run office").stderr
      == "seats: the order wasn't confirmed: the peer refused it: 422{saying}\n"
  })
}

test "a request waits out an idle user's notice, and gets a new seat only if they come back" {
  comes_back = each(false, true)
  with_office(() => {
    Peers.give("ann", "pro")
    ask("bob", "pro", "2027-04-01")
    expect run().contains("waiting for a seat\n  user  wants  needed by\n  bob   pro    2027-04-01")

    wait_days(15)
    if comes_back { Peers.record_use("ann", "pro", Clock.now()) }
    _ = run()
    expect Peers.tier_of("bob") == "pro" and Peers.bought == if comes_back { 1 } else { 0 }
  })
}

test "nobody waits for a user who can't be reached, but an outage doesn't cause a purchase" {
  with_office(() => {
    Peers.give("ann", "pro")
    ask("bob", "pro")
    set_peer("messages", :down)
    expect run_command("run office").exit_code == 1 and Peers.bought == 0

    set_peer("messages", :ok)
    Peers.refuse_mail_to("ann")
    expect run_command("run office").exit_code == 1 and Peers.bought == 1
  })
}

test "whatever the status, only an outage stops the warnings, and only a refusal ends a wait" {
  set_time_limit(120s)
  status = each(400..505)
  with_office(() => {
    Peers.set_counts(1, 16, 0)
    for n in 0..16 {
      Peers.give("user{n}", "pro")
      Peers.refuse_mail_to("user{n}", status)
    }

    Peers.give("ann", "basic")
    ask("bob", "pro")
    expect run_command("run office").exit_code == 1
    expect Peers.inbox("ann").is_empty() == (status >= 500 or [401, 408, 429].has(status))
    expect Peers.bought == if [400, 422].has(status) { 1 } else { 0 }
  })
}

// ## Requests from people who were warned

test "a request for less is called off if its user was warned, and then uses what they'd lose" {
  (is_warned, latest_use) = (each(true, false), each("pro", "basic"))
  with_office(() => {
    make_ann_light_user()
    if is_warned { _ = run() }
    ask_for_basic_and_wait()
    ann_uses(latest_use)
    wait_days(1)

    keeps_pro = is_warned and latest_use == "pro"
    planned = run_command("plan office").stdout
    for report in [planned, run()] {
      expect report.contains("{called_off}\n  id  user  wants\n  1   ann   basic\n") == keeps_pro
    }

    expect not run().contains("Requests")
    expect Peers.tier_of("ann") == if keeps_pro { "pro" } else { "basic" }
  })
}

test "it's called off even if that use comes while the order is on its way" {
  wanted = each("basic", "none")
  with_office(() => {
    make_ann_due()
    ask("ann", wanted)
    set_ordering(:slow(10s))
    (report, _) = tasks.all(() => run(), () => ann_uses("top"))
    expect report.contains(called_off) and Peers.tier_of("ann") == "top" and Peers.orders.is_empty()
  })
}

test "it's called off even if the vendor shows that use a week late" {
  with_office(() => {
    make_ann_light_user()
    _ = run()
    ask_for_basic_and_wait()
    Peers.record_use("ann", "pro", Clock.now() - 24h * 7)
    wait_days(1)
    expect run().contains(called_off) and Peers.tier_of("ann") == "pro"
  })
}

test "it's called off even if the file was missing for a run after that use" {
  with_office(() => {
    make_ann_light_user()
    _ = run()
    ask_for_basic_and_wait()
    ann_uses("pro")
    filed = read_file("office/requests.csv") else panic("Ann has asked")
    remove_file("office/requests.csv")
    _ = run()

    write_file("office/requests.csv", filed)
    wait_days(1)
    expect run().contains(called_off) and Peers.tier_of("ann") == "pro"
  })
}

test "it's called off even if a later request stood in its place, and was then deleted" {
  with_office(() => {
    make_ann_light_user()
    _ = run()
    ask_for_basic_and_wait()
    ann_uses("pro")

    // She waits for Cat's seat, which is under notice.
    Peers.set_counts(0, 2, 1)
    Peers.give("cat", "top")
    filed = read_file("office/requests.csv") else panic("Ann has asked")
    write_file("office/requests.csv", "{filed}2,ann,top,,\n")
    expect run().contains("user  wants  needed by\n  ann   top")

    write_file("office/requests.csv", filed)
    wait_days(1)
    expect run().contains(called_off) and Peers.tier_of("ann") == "pro"
  })
}

test "it's called off even if the warning arrived, but was never confirmed" {
  set_time_limit(120s)
  with_office(() => {
    make_ann_light_user()
    _ = simulate(() => run_command("run office"))
    wait(1m)
    ask_for_basic_and_wait()
    ann_uses("pro")
    wait_days(1)
    _ = run()
    expect Peers.inbox("ann").is_empty() or Peers.tier_of("ann") == "pro"
  })
}

test "if a use and a request come between the same two runs, it takes a second request" {
  is_use_first = each(true, false)
  with_office(() => {
    make_ann_due()
    if is_use_first { ann_uses("top") }
    ask("ann", "none")
    if not is_use_first { ann_uses("top") }
    expect run().contains(called_off) and Peers.tier_of("ann") == "top"

    ask("ann", "none")
    expect run().contains("ann   top   none  requested")
  })
}

test "someone whose request was called off can still lose their seat after a new warning" {
  with_office(() => {
    make_ann_due()
    ask("ann", "none")
    ann_uses("top")
    expect run().contains(called_off)
    for days in [91, 15] {
      wait_days(days)
      _ = run()
    }

    expect Peers.tier_of("ann") == "none" and Peers.inbox("ann").size == 2
  })
}

test "a request that's known to be later than the use is met" {
  with_office(() => {
    make_ann_light_user()
    _ = run()
    ask("ann", "basic")
    ann_uses("basic")
    _ = run()
    ask("ann", "none")
    expect run().contains("ann   pro   none  requested")
  })
}

test "an earlier request counts as a use, but doesn't call off a later one" {
  earlier = each("pro", "top")
  with_office(() => {
    make_ann_light_user()
    _ = run()
    ask("ann", earlier)
    _ = run()
    ask("ann", "none")
    expect not run().contains(called_off) and Peers.tier_of("ann") == "none"
  })
}

test "a use doesn't call off a request for as much, or for more" {
  wanted = each("pro", "top")
  with_office(() => {
    make_ann_light_user()
    _ = run()
    ask("ann", wanted)
    ann_uses("top")
    expect not run().contains(called_off) and Peers.tier_of("ann") == wanted
  })
}

test "a warning that an earlier release saved protects its user too" {
  with_office(() => {
    make_ann_light_user()
    write_file(
      "office/ledger.json",
      `
        {"warnings": {"ann": {"to": "basic", "unused_since": "2027-03-01T00:00:00Z",
          "sent": "2027-05-30T00:00:00Z", "ends": "2027-06-13T00:00:00Z"}}}
        `,
    )
    Peers.record_use("ann", "pro", samples.midnight("2027-01-01"))
    ask_for_basic_and_wait()
    ann_uses("pro")
    wait_days(1)
    expect run().contains(called_off) and Peers.tier_of("ann") == "pro"
  })
}

// ## Dearer seats than people need

fn expect_totals(cost: Str, saving: Str) {
  expect run_command("history office").stdout
    .contains("purchases cost {cost} a year, and reductions save {saving}.")
}

test "in the window, a free dearer seat is converted to the tier that was asked for" {
  with_office(() => {
    set_plain_terms()
    Peers.set_counts(0, 0, 1)
    ask("bob", "basic")
    expect run_on(190).contains("top    basic      1       2,280.00")
    expect Peers.tier_of("bob") == "basic" and Peers.counts.values() == [1, 0, 0]
    expect_totals(cost: "0.00", saving: "2,280.00")
  })
}

test "it's taken as it is before the window, or if the minimum keeps it paid for" {
  (today, top_minimum) = each((0, 0), (190, 1))
  with_office(() => {
    set_plain_terms(top_minimum: top_minimum)
    Peers.set_counts(0, 0, 1)
    ask("bob", "basic")
    expect not run_on(today).contains("Reductions that must wait")
    expect Peers.tier_of("bob") == "top" and Peers.counts.values() == [0, 0, 1]
  })
}

test "in the window, a move down stops at a free middle tier only if the minimum keeps that" {
  (pro_minimum, tier, saving) = each((0, "basic", "2,760.00"), (1, "pro", "2,400.00"))
  with_office(() => {
    set_plain_terms(pro_minimum)
    Peers.set_counts(0, 1, 1)
    Peers.give("ann", "top")
    Peers.record_use("ann", "top", day(189))
    ask("ann", "basic")
    _ = run_on(190)
    expect Peers.tier_of("ann") == tier
    expect Peers.counts.values() == [1 - pro_minimum, pro_minimum, 0]
    expect_totals(cost: "0.00", saving: saving)
  })
}

// ## Leavers whose requests are waiting

test "a leaver's seat is reclaimed though they asked to move down, and that closes the request" {
  (is_reply_lost, replaced) = (each(false, true), each<List<Text>>([], ["top"]))
  with_office(() => {
    for tier in replaced { ask("ann", tier) }
    warn_ann_while_she_waits()
    wait_until(106)
    if is_reply_lost { set_ordering(:late(5s)) }
    expect run_command("run office").exit_code == if is_reply_lost { 5 } else { 0 }
    wait(1m)
    expect Peers.tier_of("ann") == "none"

    set_peer("vendor", :ok)
    expect not run_on(180).contains("Requests")
    expect Peers.tier_of("ann") == "none" and Peers.counts.values() == [0, 0, 0]
  })
}

test "someone who comes back to the tier that they asked for keeps their seat and their request" {
  with_office(() => {
    warn_ann_while_she_waits()
    Peers.record_use("ann", "basic", day(100))
    expect run_on(106).contains(ann_is_waiting) and Peers.tier_of("ann") == "pro"
    _ = run_on(180)
    expect Peers.tier_of("ann") == "basic" and Peers.counts.values() == [1, 0, 0]
    expect Peers.inbox("ann").size == 1
  })
}

test "if they come back to the tier that they'd lose, the request is called off" {
  with_office(() => {
    warn_ann_while_she_waits()
    ann_uses("pro")
    expect run_on(106).contains(called_off)
    _ = run_on(180)
    expect Peers.tier_of("ann") == "pro"
  })
}

test "so it is if the run that meets it sends their first warning, however late its order arrives" {
  (comes_back, is_late) = each((true, false), (true, true), (false, false))
  with_office(() => {
    give_ann_the_only_seat()
    Peers.record_use("ann", "pro", day(79))
    ask("ann", "basic")
    _ = run_on(80)
    wait(day(170) + 1m - Clock.now())
    set_ordering(if is_late { :late(20s) } else { :slow(10s) })
    (result, _) =
      tasks.all(() => run_command("run office"), () => if comes_back { ann_uses("pro") })
    expect result.exit_code == (if is_late { 5 } else { 0 }) and Peers.inbox("ann").size == 1

    wait(1m)
    set_peer("vendor", :ok)
    expect (result.stdout + run()).contains(called_off) == comes_back
    expect Peers.tier_of("ann") == if comes_back { "pro" } else { "basic" }
    expect Peers.counts.values() == if comes_back { [0, 1, 0] } else { [1, 0, 0] }
  })
}

// Returns whether Ann came back to pro during the run, as she does once she has a warning.
fn run_while_ann_reads_her_mail(ordering: PeerResponse) -> Bool {
  set_ordering(ordering, optional: true)
  (result, came_back) = tasks.all(
    () => run_command("run office"),
    () => {
      wait(1s)
      comes_back = Peers.tier_of("ann") == "pro" and not Peers.inbox("ann").is_empty()
      if comes_back { ann_uses("pro") }
      comes_back
    },
  )
  expect result.exit_code == if ordering is :slow(_) { 0 } else { 5 }
  came_back
}

test "whichever run sends a first warning, no order that's still to arrive ignores a use after it" {
  (gives_up, is_idle_at_first, is_withdrawn) =
    (each(false, true), each(false, true), each(false, true))
  second_ordering = each<PeerResponse>(:slow(10s), :late(1m), :late(10m), :status(500))
  with_office(() => {
    give_ann_the_only_seat()
    Peers.record_use("ann", "pro", day(79))
    ask("ann", "basic")
    _ = run_on(80)
    wait(day(170) + (if is_idle_at_first { 1m } else { -1m }) - Clock.now())
    if gives_up { ask("ann", "none") }
    came_back_at_first = run_while_ann_reads_her_mail(:late(5m))

    wait(2m)
    if is_withdrawn { remove_file("office/requests.csv") }
    came_back = run_while_ann_reads_her_mail(second_ordering) or came_back_at_first

    wait(1h)
    set_peer("vendor", :ok)
    for _ in 0..2 { _ = run() }
    if came_back { expect Peers.tier_of("ann") == "pro" }

    // A warning may be put off, but isn't dropped.
    expect Peers.tier_of("ann") != "pro" or Peers.inbox("ann").size == 1
  })
}

test "a request to move down cancels a warning, but only once" {
  with_office(() => {
    give_ann_the_only_seat()
    _ = run_on(0)
    ask("ann", "basic")
    for today in [5, 15, 94] { _ = run_on(today) }
    expect Peers.tier_of("ann") == "pro" and Peers.inbox("ann").size == 1
    _ = run_on(96)
    expect Peers.tier_of("ann") == "pro" and Peers.inbox("ann").size == 2
  })
}

test "a request that can be met during the notice is met" {
  with_office(() => {
    warn_ann_while_she_waits()
    Peers.set_counts(1, 1, 0)
    expect run_on(100).contains("ann   pro   basic  requested")
    _ = run_on(106)
    expect Peers.tier_of("ann") == "basic"
  })
}

test "a request that an earlier release left waiting counts from the next run" {
  with_office(() => {
    give_ann_the_only_seat()
    ask("ann", "basic")
    write_file(
      "office/ledger.json",
      `{"requests_read": "2027-02-28T09:00:00Z", "filed_after": {"1": "2026-06-01T09:00:00Z"}}`,
    )
    for today in [0, 89] { _ = run_on(today) }
    expect Peers.inbox("ann").is_empty()
    _ = run_on(91)
    expect Peers.inbox("ann").size == 1
  })
}

// ## Waiting in place of buying

test "a request waits for an unused seat before it takes a light user's, if it has the time" {
  is_urgent = each(false, true)
  with_office(() => {
    set_plain_terms()
    Peers.set_counts(0, 2, 0)
    for user in ["ann", "bob"] { Peers.give(user, "pro") }
    Peers.record_use("ann", "basic", day(-1))
    Peers.record_use("bob", "pro", day(-80))
    _ = run_on(0)
    ask("cy", "pro", if is_urgent { "{time.date(day(20))}" } else { "" })
    _ = run_on(15)
    if is_urgent {
      expect Peers.tier_of("cy") == "pro" and Peers.tier_of("ann") == "basic" and Peers.bought == 1
      return
    }

    expect Peers.tier_of("cy") == "none"
    _ = run_on(30)
    expect Peers.tier_of("cy") == "pro" and Peers.tier_of("ann") == "pro"
    expect Peers.counts.values() == [0, 2, 0]
  })
}

test "it waits for a leaver's seat too, and doesn't buy them the one that they asked for" {
  with_office(() => {
    warn_ann_while_she_waits()
    ask("cy", "pro")
    for today in [100, 106] { _ = run_on(today) }
    expect Peers.seats.keys() == ["cy"] and Peers.counts.values() == [0, 1, 0]
  })
}

// ## The staff list

test "a holder who's missing from the list is reported, and isn't a leaver" {
  with_office(() => {
    give_fay_and_gus_seats()
    list_staff([])
    for report in reports_on(0) {
      expect report.contains(
        "Holders not on the staff list\n  user  has\n  fay   basic\n  gus   basic\n"
      )
    }

    expect Peers.orders.is_empty() and Peers.inbox("gus").size == 1 and Peers.deliveries.size == 1

    if each(false, true) { list_staff(["Fay,,", "gus,,"]) } else { remove_file("office/staff.csv") }
    expect not reports_on(1).any(report => report.contains("personnel"))
  })
}

test "a mistake in the list stops a plan or a run before anything is sent, but not the history" {
  header = "user,last_day,keep_until\n"
  (list, problem) = each<(Text, Text)>(
    ("{header}Fay,,\nfay,,\n", "line 3: fay is listed twice"),
    ("{header}fay,2027-02-30,\n", "line 2: last_day has to be a date or blank, and not 2027-02-30"),
    ("{header}fay,,yes\n", "line 2: keep_until has to be a date, always or blank, and not yes"),
    ("user,keep_until\n", "line 1: there's no last_day column"),
  )
  with_office(() => {
    give_fay_and_gus_seats()
    write_file("office/staff.csv", list)
    wait_until_noon(0)
    for command in ["plan", "run"] {
      expect run_command("{command} office") == bad_input("staff.csv: {problem}")
    }

    expect Peers.deliveries.is_empty() and run_command("history office").exit_code == 0
  })
}

// ## Unknown names

const on_hold = "Requests on hold\n  id  unknown user  wants\n"

fn correct_request(typed: Str, user: Str, tier: Str) {
  filed = read_file("office/requests.csv") else panic("someone has asked")
  write_file("office/requests.csv", filed.replace(typed, user))
  Peers.note_request(user, tier, Clock.now())
}

test "a request for an unknown name is on hold until its row or the list is corrected" {
  user = each("bob", "bbo")
  with_office(() => {
    start_with_no_seats()
    list_staff(["bob,,", "cy,,"])
    for name in ["bbo", "cy"] { ask(name, "basic") }
    for report in reports_on(0) {
      expect report.contains("{on_hold}  1   bbo           basic\n")
    }

    expect Peers.seats.keys() == ["cy"] and Peers.counts.values() == [1, 0, 0]

    list_staff(["{user},,", "cy,,"])
    correct_request("bbo", user, "basic")
    expect not reports_on(1).any(report => report.contains(on_hold))
    expect Peers.tier_of(user) == "basic" and Peers.counts.values() == [2, 0, 0]
  })
}

test "a request that's on hold takes no seat and waits for none, and all its rows are shown" {
  with_office(() => {
    give_ann_the_only_seat()
    list_staff(["ann,,", "cy,,"])
    for (user, tier) in [("bbo", "top"), ("bbo", "pro"), ("cy", "pro")] { ask(user, tier) }
    for today in [0, 15] {
      expect run_on(today).contains("{on_hold}  1   bbo           top\n  2   bbo           pro\n")
    }

    expect Peers.seats.keys() == ["cy"] and Peers.counts.values() == [0, 1, 0]
  })
}

test "a holder who's missing from the list can still ask for more" {
  with_office(() => {
    give_ann_the_only_seat()
    list_staff([])
    ask("ann", "top")
    expect not run_on(0).contains(on_hold) and Peers.tier_of("ann") == "top"
  })
}

test "a misspelled request to give up a seat is on hold, and a use meanwhile calls it off" {
  comes_back = each(false, true)
  with_office(() => {
    give_ann_the_only_seat()
    list_staff(["ann,,"])
    _ = run_on(0)
    ask("nan", "none")
    expect run_on(1).contains(on_hold)
    if comes_back { ann_uses("pro") }
    _ = run_on(2)

    correct_request("nan", "ann", "none")
    expect run_on(3).contains(called_off) == comes_back
    expect Peers.tier_of("ann") == if comes_back { "pro" } else { "none" }
  })
}

// ## Requests from people who have left

const closed_for_leaving = "Requests that are closed, because the user has left\n"

test "a leaver's request is closed for good, and only a new one gets them a seat" {
  with_office(() => {
    start_with_no_seats()
    list_staff(["dan,{date_of(-1)},"])
    ask("dan", "pro")
    since = checkpoint()
    for report in reports_on(0) {
      expect report.contains(
        "{closed_for_leaving}  id  user  wants  last day\n  1   dan   pro    {date_of(-1)}"
      )
    }

    list_staff(["dan,,"])
    expect not reports_on(1).any(report => report.contains("dan"))
    expect since.outgoing_calls("PUT").is_empty()

    ask("dan", "pro")
    _ = reports_on(2)
    expect Peers.tier_of("dan") == "pro" and Peers.counts.values() == [0, 1, 0]
  })
}

test "a request is met on its user's last day, unless that ends while the warnings are being sent" {
  is_slow = each(false, true)
  with_office(() => {
    give_fay_and_gus_seats()
    list_staff(["dan,{date_of(0)},"])
    ask("dan", "pro")
    wait(day(0) + 15h - 4s - Clock.now())
    if is_slow { set_peer("messages", :slow(8s)) }
    expect run().contains(closed_for_leaving) == is_slow
    expect Peers.bought == (if is_slow { 0 } else { 1 }) and Peers.inbox("gus").size == 1
  })
}

test "a purchase that's still on its way is called off if its user turns out to have left" {
  with_office(() => {
    ask("dan", "top")
    wait_until(0)
    set_ordering(:late(20s))
    expect run_command("run office").exit_code == 5

    set_peer("vendor", :ok)
    list_staff(["dan,{date_of(-1)},"])
    expect run().contains(closed_for_leaving)
    wait(1m)
    expect Peers.bought == 0
  })
}

// ## The seats of people who have left

fn ann_is_active() -> Text {
  "Active after leaving\n  user  has  last day\n  ann   pro  {date_of(10)}\n"
}

// Her last day is day 10, and she uses her seat at 23:00.
fn see_ann_off(keep_until: Str = "") {
  list_staff(["ann,{date_of(10)},{keep_until}"])
  Peers.record_use("ann", "pro", day(10))
  _ = reports_on(10)
  expect Peers.tier_of("ann") == "pro"
  Peers.record_use("ann", "pro", midnight_on(11) - 1h)
}

test "a seat is reclaimed once the last day is over, with no warning, and returned like any other" {
  (minimum, was_warned, keep_until) =
    each((0, false, ""), (1, false, ""), (0, true, ""), (0, false, "always"))
  with_office(() => {
    give_ann_the_only_seat()
    set_plain_terms(pro_minimum: minimum)
    if was_warned { _ = reports_on(0) }
    see_ann_off(keep_until)
    for report in reports_on(11) {
      expect report.contains(ann_left_on(10))
      expect report.contains("pro    none      1         480.00") == (minimum == 0)
    }

    expect Peers.seats.is_empty() and Peers.counts.values() == [0, 1, 0]
    expect Peers.deliveries.size == if was_warned { 1 } else { 0 }
    expect run_command("history office").stdout.contains(ann_left_on(10))

    _ = reports_on(170)
    expect Peers.counts.values() == [0, minimum, 0]
  })
}

test "someone who is active after leaving keeps their seat, until their last day is corrected" {
  is_order_on_its_way = each(false, true)
  with_office(() => {
    give_ann_the_only_seat()
    see_ann_off()
    if is_order_on_its_way {
      wait_until_noon(11)
      set_ordering(:slow(10s))
      (report, _) = tasks.all(() => run(), () => ann_uses("pro"))
      expect report.count(ann_is_active()) == 1
    } else {
      Peers.record_use("ann", "pro", midnight_on(11) + 30m)
      expect reports_on(11).all(report => report.contains(ann_is_active()))
    }

    expect reports_on(12).all(report => report.contains(ann_is_active()))
      and Peers.orders.is_empty()
    list_staff(["ann,{date_of(11)},"])
    expect reports_on(13).all(report => report.contains(ann_left_on(11))) and Peers.seats.is_empty()
  })
}

test "a last day ends at midnight, for a use of any tier" {
  (early, tier) = (each(0us, 1us), each("basic", "pro"))
  with_office(() => {
    give_ann_the_only_seat()
    see_ann_off()
    Peers.record_use("ann", tier, midnight_on(11) - early)
    _ = reports_on(11)
    expect Peers.seats.is_empty() == (early == 1us)
  })
}

test "someone who was given their seat after leaving can't ask for more, and loses it when idle" {
  with_office(() => {
    set_plain_terms()
    ask("ann", "pro")
    _ = run_on(11)
    list_staff(["ann,{date_of(10)},"])
    ask("ann", each("basic", "pro", "top"))
    expect run_on(12).contains(closed_for_leaving)
    expect run_on(102).contains(ann_is_active()) and Peers.inbox("ann").size == 1
    expect run_on(117).contains("ann   pro   none  unused since") and Peers.bought == 0
  })
}

test "a leaver's request to give up their seat works, whether or not they're active" {
  is_active = each(false, true)
  with_office(() => {
    give_ann_the_only_seat()
    see_ann_off()
    if is_active { Peers.record_use("ann", "pro", day(11)) }
    ask("ann", "none")
    report = run_on(12)
    expect report.contains(if is_active { "ann   pro   none  requested" } else { ann_left_on(10) })
    expect not report.contains("Requests") and not run_on(13).contains("ann")
  })
}

test "a request that was met after someone's last day doesn't make them active" {
  with_office(() => {
    give_ann_the_only_seat()
    ask("ann", "pro")
    expect run_on(11).contains("Requests that needed no change")
    list_staff(["ann,{date_of(10)},"])
    expect run_on(12).contains(ann_left_on(10))
  })
}

test "whatever goes wrong as a leaver's seat is taken, their waiting request never brings it back" {
  mishap = each(Mishap.all)
  with_office(() => {
    give_ann_the_only_seat()
    ask("ann", "basic")
    see_ann_off()
    wait_until(11)
    run_despite(mishap)
    _ = run_on(12)

    list_staff(["ann,,"])
    expect not run_on(170).contains("ann") and Peers.counts.values() == [0, 0, 0]
  })
}

// ## Waiting for a last day

// Ann uses her seat through her last day. The run on day 0 finds Cy's request for one like it.
fn ask_for_anns_seat(last_day: Int, needed_by: Int?) {
  give_ann_the_only_seat()
  list_staff(["ann,{date_of(last_day)},", "cy,,"])
  Peers.record_use("ann", "pro", day(0))
  ask("cy", "pro", needed_by.map(date_of) else "")
  _ = reports_on(0)
}

test "a request waits for the seat of someone who is about to leave" {
  (needed_by, mishap) = (each<Int?>(15, none), each<Mishap>(:nothing, :reply_is_lost))
  with_office(() => {
    ask_for_anns_seat(14, needed_by)
    Peers.record_use("ann", "pro", day(14))
    _ = reports_on(14)
    expect Peers.orders.is_empty()

    wait_until_noon(15)
    run_despite(mishap)
    _ = run()
    expect Peers.seats.keys() == ["cy"] and Peers.counts.values() == [0, 1, 0]
  })
}

test "it's bought one if that would come too late, or the last day is too far off" {
  (last_day, needed_by) = each<(Int, Int?)>((14, 14), (15, none))
  with_office(() => {
    ask_for_anns_seat(last_day, needed_by)
    expect Peers.tier_of("cy") == "pro" and Peers.counts.values() == [0, 2, 0]
  })
}

test "it stops waiting if they stay active" {
  with_office(() => {
    ask_for_anns_seat(14, none)
    Peers.record_use("ann", "pro", day(15))
    _ = reports_on(15)
    expect Peers.seats.keys() == ["ann", "cy"] and Peers.counts.values() == [0, 2, 0]
  })
}

test "a last day frees the seat of someone who can't be warned, and a request waits for it" {
  status = each(404, 422)
  with_office(() => {
    give_ann_the_only_seat()
    Peers.refuse_mail_to("ann", status)
    list_staff(["ann,{date_of(5)},", "cy,,"])
    ask("cy", "pro")
    wait_until(0)
    expect run_command("run office").exit_code == 1
    _ = run_on(6)
    expect Peers.seats.keys() == ["cy"] and Peers.bought == 0
  })
}

// ## Kept seats

// Eve last used her pro seat on day -100, and is warned on day 0. Then the list keeps her.
fn keep_eve(keep_until: Str) {
  set_plain_terms()
  Peers.set_counts(0, 1, 0)
  Peers.give("eve", "pro")
  Peers.record_use("eve", "pro", day(-100))
  list_staff(["eve,,", "cy,,"])
  _ = reports_on(0)
  expect Peers.inbox("eve").size == 1
  list_staff(["eve,,{keep_until}", "cy,,"])
}

test "a kept seat's warning is canceled, and its idle days start again afterward" {
  with_office(() => {
    keep_eve(date_of(60))
    for today in [5, 15, 61, 150] {
      expect not reports_on(today).any(report => report.contains("eve"))
    }

    expect Peers.tier_of("eve") == "pro" and Peers.inbox("eve").size == 1
    for today in [151, 164] { _ = reports_on(today) }
    expect Peers.tier_of("eve") == "pro" and Peers.inbox("eve").size == 2
    _ = reports_on(166)
    expect Peers.tier_of("eve") == "none"
  })
}

test "if a seat is no longer kept, its holder gets one new message and a whole notice" {
  (keep_until, rows) = (each<Text>(date_of(60), "always"), each<List<Text>>(["eve,,"], []))
  with_office(() => {
    keep_eve(keep_until)
    _ = run_on(5)
    list_staff(rows)

    // The message arrives, but this run doesn't hear so.
    wait_until(20)
    set_peer("messages", :slow(20s))
    expect run_command("run office").exit_code == 1
    set_peer("messages", :ok)

    for today in [21, 34] { _ = run_on(today) }
    expect Peers.tier_of("eve") == "pro" and Peers.inbox("eve").size == 2
    _ = run_on(36)
    expect Peers.tier_of("eve") == "none"
  })
}

test "no request waits for a kept seat, or takes it from a light user" {
  (keep_until, is_light) = (each<Text>(date_of(60), "always", "9999-12-31"), each(false, true))
  with_office(() => {
    keep_eve(keep_until)
    if is_light { Peers.record_use("eve", "basic", day(4)) }
    ask("cy", "pro")
    _ = reports_on(5)
    expect Peers.tier_of("cy") == "pro" and Peers.counts.values() == [0, 2, 0]
  })
}

test "being kept neither blocks nor calls off someone's own request" {
  wanted = each("none", "basic", "top")
  with_office(() => {
    keep_eve(date_of(60))
    _ = reports_on(5)
    Peers.set_counts(1, 1, 0)
    ask("eve", wanted)
    _ = reports_on(15)
    expect Peers.tier_of("eve") == wanted
  })
}

test "someone who is kept isn't warned while they wait to move down" {
  with_office(() => {
    keep_eve("always")
    ask("eve", "basic")
    for today in [5, 100, 120] { expect run_on(today).contains("waiting for a seat") }
    _ = run_on(170)
    expect Peers.tier_of("eve") == "basic" and Peers.inbox("eve").size == 1
  })
}

test "a last day outranks being kept, both for waiting and for someone who is active after it" {
  with_office(() => {
    keep_eve("always")
    list_staff(["eve,{date_of(10)},always", "cy,,"])
    ask("cy", "pro")
    expect run_on(5).contains("waiting for a seat") and Peers.bought == 0

    Peers.record_use("eve", "pro", day(11))
    for today in [12, 102, 117] { _ = run_on(today) }
    expect Peers.tier_of("eve") == "none" and Peers.inbox("eve").size == 2
  })
}

// ## Requests with an end date

test "a mistake in until stops a plan or a run before anything is sent" {
  cells = each<Text>("pro,,2027-02-30", "pro,,always", "none,,{date_of(30)}")
  with_office(() => {
    give_fay_and_gus_seats()
    write_file("office/requests.csv", "{requests_header}1,cy,pro,,\n2,fay,{cells}\n")
    wait_until_noon(0)
    for command in ["plan", "run"] {
      result = run_command("{command} office")
      expect result.exit_code == 2
      expect result.stderr.starts_with("seats: requests.csv: ") and result.stderr.contains("until")
    }

    expect Peers.deliveries.is_empty() and Peers.orders.is_empty()
  })
}

const closed_as_lapsed =
  "Requests that are closed, because the seat is no longer needed\n  id  user  wants  until\n"

test "a header with another column in place of until stops a plan or a run, until it's corrected" {
  column = each("Until", "untill", "notes")
  with_office(() => {
    give_fay_and_gus_seats()
    ask_until("ann", "pro", 30)
    filed = read_file("office/requests.csv") else panic("Ann has asked")
    write_file("office/requests.csv", filed.replace("until", column))
    wait_until_noon(0)
    for command in ["plan", "run"] {
      result = run_command("{command} office")
      expect result.exit_code == 2
        and result.stderr
          == "seats: requests.csv: "
            + "unknown column \"{column}\". Rename it, or add an until column.\n"
    }

    expect Peers.deliveries.is_empty() and Peers.orders.is_empty()
    expect read_file("office/ledger.json") is none

    write_file("office/requests.csv", filed)
    expect_end_date(0, 30)
  })
}

test "a header needs no until, and may have an unnamed column, or any others beside until" {
  (columns, cells, until) = each<(Text, Text, Int?)>(
    ("", "", none),
    (",", ",", none),
    (",until,notes", ",{date_of(30)},x", 30),
  )
  with_office(() => {
    start_with_no_seats()
    write_file("office/requests.csv", "id,user,tier,needed_by{columns}\n1,ann,pro,{cells}\n")
    Peers.note_request("ann", "pro", Clock.now())
    expect_end_date(0, until)
    expect Peers.tier_of("ann") == "pro"
  })
}

test "a request whose until is over is closed for good, even if its name is unknown" {
  with_office(() => {
    start_with_no_seats()
    if each(false, true) { list_staff([]) }
    ask_until("dan", "pro", -1)
    since = checkpoint()
    for report in reports_on(0) {
      expect report.contains("{closed_as_lapsed}  1   dan   pro    {date_of(-1)}\n")
      expect report.count("dan") == 1
    }

    write_file("office/requests.csv", "{requests_header}1,dan,pro,,\n")
    expect not reports_on(1).any(report => report.contains("dan"))
    expect since.outgoing_calls("PUT").is_empty()
  })
}

test "a lapsed row closes the rows that it replaced, but not one that replaces it" {
  is_last = each(false, true)
  with_office(() => {
    start_with_no_seats()
    ask_until("dan", "pro", if is_last { 30 } else { -1 })
    ask_until("dan", "basic", if is_last { -1 } else { 30 })
    report = run_on(0)
    expect report.contains("{closed_as_lapsed}  1   dan   pro")
    expect report.contains("  2   dan   basic") == is_last
    expect Peers.tier_of("dan") == if is_last { "none" } else { "basic" }
    expect not run_on(1).contains("Requests")
  })
}

test "a request is met on the day of its until, unless that ends while the warnings are being sent" {
  is_slow = each(false, true)
  with_office(() => {
    give_fay_and_gus_seats()
    ask_until("dan", "pro", 0)
    wait(midnight_on(1) - 4s - Clock.now())
    if is_slow { set_peer("messages", :slow(8s)) }
    expect run().contains(closed_as_lapsed) == is_slow
    expect Peers.bought == (if is_slow { 0 } else { 1 }) and Peers.inbox("gus").size == 1
  })
}

test "a request that lapses while it waits doesn't get the seat" {
  with_office(() => {
    give_ann_the_only_seat()
    ask_until("dan", "pro", 14)
    expect run_on(0).contains("waiting for a seat")
    expect run_on(15).contains(closed_as_lapsed) and Peers.seats.is_empty()
  })
}

test "a purchase that's still on its way is called off if its request lapses" {
  with_office(() => {
    start_with_no_seats()
    ask_until("dan", "pro", 0)
    wait(midnight_on(1) - 10s - Clock.now())
    set_ordering(:late(30s))
    expect run_command("run office").exit_code == 5

    wait(10s)
    set_peer("vendor", :ok)
    expect run().contains(closed_as_lapsed)
    wait(1m)
    expect Peers.bought == 0
  })
}

// ## Seats with an end date

test "end dates are listed soonest first, once their requests are met" {
  with_office(() => {
    give_ann_the_only_seat()
    for (user, until) in [("dan", 60), ("cy", 60), ("eve", 30)] { ask_until(user, "top", until) }
    ask("fay", "top")
    ask_until("gus", "pro", 30)  // He waits for Ann's seat.
    for report in reports_on(0) {
      expect end_dates_in(report) == ["eve {date_of(30)}", "cy {date_of(60)}", "dan {date_of(60)}"]
    }
  })
}

test "each later request that's met replaces the end date, and a blank clears it" {
  (tier, until) = (each("basic", "pro", "top"), each<Int?>(20, 60, none))
  with_office(() => {
    buy_ann_a_seat(until: 30)
    set_plain_terms(pro_minimum: 1)  // So a request for basic needs no change.
    ask_until("ann", "pro", 90)
    ask_until("ann", tier, until)
    for today in [10, 11] { expect_end_date(today, until) }
  })
}

test "a request that waits or lapses leaves the end date as it was" {
  (tier, until) = each<(Text, Int?)>(("basic", 60), ("basic", none), ("pro", 9))
  with_office(() => {
    buy_ann_a_seat(until: 30)
    ask_until("ann", tier, until)
    for today in [10, 11] { expect_end_date(today, 30) }
  })
}

test "an end date is forgotten once a run finds its holder with no seat" {
  with_office(() => {
    buy_ann_a_seat(until: 30)
    Peers.remove_by_hand("ann")
    expect_end_date(11, none)
    Peers.give("ann", "pro")
    Peers.record_use("ann", "pro", day(20))
    expect_end_date(31, none)
    expect Peers.tier_of("ann") == "pro"
  })
}

test "an idle seat is reclaimed before its end date, and one that's moved down keeps the date" {
  is_light = each(false, true)
  with_office(() => {
    buy_ann_a_seat(until: 150)
    Peers.set_counts(1, 1, 0)
    if is_light { Peers.record_use("ann", "basic", day(90)) }
    expect_end_date(91, 150)
    expect_end_date(106, if is_light { 150 } else { none })
    expect Peers.tier_of("ann") == if is_light { "basic" } else { "none" }
  })
}

// ## Seats that go back at their end date

// Tells the fake vendor that Ann's later request is withdrawn, so her first is her last word again.
fn note_withdrawal() { Peers.note_request("ann", "pro", day(0), time.date(day(30))) }

test "a seat goes back once its end date is over, with no message, and is returned like any other" {
  (minimum, is_kept) = each((0, false), (1, false), (0, true))
  with_office(() => {
    if is_kept { list_staff(["ann,,always"]) }
    buy_ann_a_seat(until: 30)
    set_plain_terms(pro_minimum: minimum)
    expect_end_date(30, 30)
    Peers.record_use("ann", "pro", midnight_on(31) - 1h)
    for report in reports_on(31) {
      expect report.contains(ann_asked_until(30)) and not report.contains(with_end_date)
      expect report.contains("pro    none      1         480.00") == (minimum == 0)
    }

    expect Peers.seats.is_empty() and Peers.counts.values() == [0, 1, 0]
    expect run_command("history office").stdout.contains(ann_asked_until(30))

    _ = reports_on(170)
    expect Peers.counts.values() == [0, minimum, 0] and Peers.deliveries.is_empty()
  })
}

test "a seat that's asked for until today goes back tomorrow, even if it's still in use" {
  with_office(() => {
    buy_ann_a_seat(until: 0)
    Peers.record_use("ann", "pro", day(1))
    expect_seat_goes(1, until: 0)

    // The date went with that seat.
    Peers.give("ann", "pro")
    expect_end_date(2, none)
    expect Peers.tier_of("ann") == "pro"
  })
}

test "an end date is the one that was met, even if the reply is lost and the row then changes" {
  mishap = each<Mishap>(:nothing, :reply_is_lost)
  rows = each<Text>("", "1,ann,pro,,{date_of(60)}\n", "1,ann,pro,,{date_of(0)}\n", "1,ann,pro,,\n")
  with_office(() => {
    start_with_no_seats()
    ask_until("ann", "pro", 30)
    wait_until_noon(0)
    run_despite(mishap)
    write_file("office/requests.csv", requests_header + rows)
    for today in [1, 30] { expect_end_date(today, 30) }
    expect_seat_goes(31, until: 30)
  })
}

test "a later request that's in doubt replaces the end date only if its order was carried out" {
  mishap = each<Mishap>(:reply_is_lost, :order_is_lost)
  with_office(() => {
    buy_ann_a_seat(until: 30)
    ask_until("ann", each("pro", "top"), 60)
    ask("cy", "top")
    wait_until_noon(29)
    run_despite(mishap)
    remove_file("office/requests.csv")
    note_withdrawal()
    if mishap == :reply_is_lost { expect_end_date(31, 60) } else { expect_seat_goes(31, until: 30) }
  })
}

test "a last day is the reason if both apply, but not for someone who is active after it" {
  is_active = each(false, true)
  with_office(() => {
    buy_ann_a_seat(until: 30)
    list_staff(["ann,{date_of(30)},"])
    if is_active { Peers.record_use("ann", "pro", day(31)) }
    change = if is_active { ann_asked_until(30) } else { ann_left_on(30) }
    for report in reports_on(31) { expect report.contains(change) }
    expect Peers.seats.is_empty()
  })
}

test "a request that's found after the end date keeps the seat, and nothing is bought" {
  until = each<Int?>(60, none)
  with_office(() => {
    buy_ann_a_seat(until: 30)
    ask_until("ann", "pro", until)
    for today in [31, 60] { expect_end_date(today, until) }
    expect Peers.orders.size == 1

    expect_end_date(61, none)
    expect Peers.tier_of("ann") == if until is none { "pro" } else { "none" }
  })
}

test "a waiting request holds off the end date, until it lapses or leaves the file" {
  is_deleted = each(false, true)
  with_office(() => {
    buy_ann_a_seat(until: 30)
    ask_until("ann", "basic", if is_deleted { none } else { 40 })
    for today in [31, 40] { expect_end_date(today, 30) }
    expect Peers.tier_of("ann") == "pro"

    wait_until_noon(41)
    if is_deleted { note_withdrawal() }
    run_despite(if is_deleted { :file_is_missing } else { :nothing })
    expect not run_on(42).contains("ann") and Peers.seats.is_empty()
    expect run_command("history office").stdout.contains(ann_asked_until(30))
  })
}

test "whatever goes wrong as the seat goes back, a request that's filed afterward is met" {
  with_office(() => {
    buy_ann_a_seat(until: 30)
    wait_until_noon(31)
    run_despite(each(Mishap.all))
    ask_until("ann", "pro", 60)
    expect_end_date(32, 60)
    expect Peers.tier_of("ann") == "pro" and Peers.bought == 1
  })
}

test "a request takes a seat whose end date is over, but doesn't wait for one" {
  (today, pro_seats) = each((31, 1), (30, 2))
  with_office(() => {
    buy_ann_a_seat(until: 30)
    ask("cy", "pro")
    expect_end_date(today, if today == 30 { 30 } else { none })
    expect Peers.tier_of("cy") == "pro" and Peers.counts.values() == [0, pro_seats, 0]
  })
}

test "nobody is warned about an idle seat that's going back anyway" {
  with_office(() => {
    buy_ann_a_seat(until: 90)
    expect_seat_goes(91, until: 90)
    expect Peers.deliveries.is_empty()
  })
}

test "a seat is reused if its end date passes while the warnings are being sent" {
  is_slow = each(false, true)
  with_office(() => {
    buy_ann_a_seat(until: 30)
    Peers.set_counts(1, 1, 0)
    Peers.give("gus", "basic")
    ask("cy", "pro")
    wait(midnight_on(31) - 4s - Clock.now())
    if is_slow { set_peer("messages", :slow(8s)) }
    expect run().contains(ann_asked_until(30)) == is_slow
    expect Peers.counts["pro"] == if is_slow { 1 } else { 2 }
  })
}

// ## End dates of people who were warned

// Ann uses her seat on day 0 only, and is warned on day 91.
fn warn_ann_before_the_end(until: Int) {
  buy_ann_a_seat(until)
  ann_uses("pro")
  expect_end_date(91, until)
  expect Peers.inbox("ann").size == 1
}

test "an end date doesn't wait for a notice, even one that being kept has canceled" {
  with_office(() => {
    warn_ann_before_the_end(until: 95)
    if each(false, true) { list_staff(["ann,,always"]) }
    expect_end_date(95, 95)
    expect_seat_goes(96, until: 95)
  })
}

test "a seat that was used after a warning stays, until it's given up or a new notice is over" {
  with_office(() => {
    warn_ann_before_the_end(until: 95)
    ann_uses("pro")
    expect_end_date(95, 95)
    expect_seat_stays(96, until: 95)
    if each(false, true) {
      ask("ann", "none")
    } else {
      for today in [182, 195] { expect_seat_stays(today, until: 95) }
    }

    expect not run_on(197).contains("end date") and Peers.seats.is_empty()
  })
}

test "it stays even if that use comes while the order is on its way" {
  tier = each("basic", "pro")
  with_office(() => {
    warn_ann_before_the_end(until: 95)
    wait_until(96)
    set_ordering(:slow(10s))
    (report, _) = tasks.all(() => run(), () => ann_uses(tier))
    expect report.contains(stays_past_end) and Peers.tier_of("ann") == "pro"
  })
}

test "it stays even if the warning arrived, but was never confirmed" {
  with_office(() => {
    buy_ann_a_seat(until: 95)
    wait_until(91)
    set_peer("messages", :slow(20s))
    expect run_command("run office").exit_code == 1
    wait(1m)
    ann_uses("pro")
    expect_seat_stays(96, until: 95)
  })
}

test "it stays even if a move down then clears that use at the vendor" {
  with_office(() => {
    warn_ann_before_the_end(until: 95)
    Peers.set_counts(1, 1, 0)
    for today in [96, 111] {
      ann_uses("basic")
      _ = run_on(today)
    }

    expect Peers.seats["ann"].last_used.is_empty()
    expect run_on(112).contains(stays_past_end) and Peers.tier_of("ann") == "basic"
  })
}

test "it stays even if that use came while the request was waiting to move down" {
  set_time_limit(120s)
  is_warned = each(true, false)
  with_office(() => {
    give_ann_the_only_seat()
    Peers.record_use("ann", if is_warned { "basic" } else { "pro" }, day(-1))
    _ = run_on(0)
    ask_until("ann", "basic", 180)
    for today in 1..=170 {
      wait_until_noon(today)
      if 2 <= today <= 165 { ann_uses("basic") }
      _ = run()
    }

    expect Peers.tier_of("ann") == "basic" and Peers.inbox("ann").is_empty() != is_warned
    for report in reports_on(181) {
      expect report.contains("{stays_past_end}\n  user  until\n  ann ") == is_warned
    }

    expect Peers.tier_of("ann") == if is_warned { "basic" } else { "none" }
    expect Peers.counts.values() == [if is_warned { 1 } else { 0 }, 0, 0]
  })
}

test "a request with an until outweighs the uses since a warning, but not those that follow it" {
  uses_again = each(false, true)
  with_office(() => {
    warn_ann_before_the_end(until: 95)
    ann_uses("pro")
    _ = run_on(92)
    ask_until("ann", "pro", 100)
    expect_end_date(93, 100)
    if not uses_again { return expect_seat_goes(101, until: 100) }
    ann_uses("pro")
    expect_seat_stays(101, until: 100)
  })
}

test "so does a new warning that comes by the end date" {
  uses_again = each(false, true)
  with_office(() => {
    warn_ann_before_the_end(until: 182)
    ann_uses("pro")
    expect_end_date(182, 182)
    expect Peers.inbox("ann").size == 2
    if not uses_again { return expect_seat_goes(183, until: 182) }
    ann_uses("pro")
    expect_seat_stays(183, until: 182)
  })
}

// Ann is idle on a basic seat, and is listed after this many others who are.
fn give_ann_the_last_seat(others: Int) {
  set_plain_terms()
  Peers.set_counts(others + 1, 0, 0)
  for n in 0..others { Peers.give("a{n.zero_pad(2)}", "basic") }
  Peers.give("ann", "basic")
}

test "it doesn't stay for a warning that was never tried, but does for one that failed" {
  set_time_limit(120s)
  is_tried = each(false, true)
  with_office(() => {
    give_ann_the_last_seat(others: if is_tried { 0 } else { 16 })
    wait_until_noon(0)
    set_peer("messages", :status(503))
    expect run_command("run office").stdout.contains("ann   not tried") != is_tried
    set_peer("messages", :ok)
    ann_uses("basic")
    for today in 1..=30 {
      wait_until_noon(today)
      if today == 3 { ask_until("ann", "pro", 30) }
      _ = run()
      if today >= 3 { ann_uses("pro") }
    }

    if is_tried { return expect_seat_stays(31, until: 30) }
    expect_seat_goes(31, until: 30)
    _ = run_on(170)
    expect Peers.counts.values() == [0, 0, 0]
  })
}

test "whatever became of two runs' warnings, just those who were ever named outlast an end date" {
  set_time_limit(120s)
  statuses: List<Int?> = [503, 404, none]
  (others, first, second) = (each(15, 16, 33), each(statuses), each(statuses))
  with_office(() => {
    give_ann_the_last_seat(others)
    users = Peers.seats.keys()
    for today, status in [first, second] {
      for user in users {
        if status is some(code) { Peers.refuse_mail_to(user, code) }
      }

      wait_until(today)
      is_everyone_warned = first is none or status is none
      expect run_command("run office").exit_code == if is_everyone_warned { 0 } else { 1 }
      Peers.accept_all_mail()
    }

    for user in users { ask_until(user, "basic", 30) }
    _ = run_on(2)
    for user in users { Peers.record_use(user, "basic", day(3)) }
    _ = run_on(31)
    expect Peers.seats.keys().sorted() == Peers.addressed.keys().sorted()
  })
}

// ## Uses that the vendor stops showing

type Threat = idleness | last_day | end_date | giving_up | move_down | move_down_with_end_date
type Clearing = nothing | uses_are_dropped | tier_is_changed

fn threaten_anns_seat(threat: Threat) {
  write_file("office/requests.csv", requests_header)
  match threat {
    :idleness => {}
    :last_day => list_staff(["ann,{date_of(0)},"])
    :end_date => ask_until("ann", "pro", 30)
    :giving_up => ask("ann", "none")
    :move_down => ask("ann", "basic")
    :move_down_with_end_date => ask_until("ann", "basic", 30)
  }
}

test "whatever came before a use after a warning, and whatever the vendor then shows, it counts" {
  set_time_limit(120s)
  (threat, used, clearing) = (each(Threat.all), each("basic", "pro"), each(Clearing.all))
  with_office(() => {
    give_ann_the_only_seat()
    Peers.set_counts(1, 1, 1)
    _ = run_on(0)
    threaten_anns_seat(threat)
    run_despite(:order_is_lost, may_order_nothing: true)

    // The run that sees her use can't call off her request, since it doesn't find that.
    wait_until(1)
    ann_uses(used)
    run_despite(:file_is_missing)
    match clearing {
      :nothing => {}
      :uses_are_dropped => Peers.clear_uses("ann")
      :tier_is_changed => Peers.change_by_hand("ann", "top", Clock.now())
    }

    for today in [2, 17, 31, 90] { _ = run_on(today) }
    expect level(Peers.tier_of("ann")) >= level(used)

    // It doesn't keep the seat for good.
    for today in [108, 123] { _ = run_on(today) }
    expect Peers.seats.is_empty()
  })
}

test "a use that was dated in the future counts only until the vendor stops showing it" {
  with_office(() => {
    give_ann_the_only_seat()
    _ = run_on(0)
    Peers.record_use("ann", "pro", day(5000))
    _ = run_on(1)
    Peers.record_use("ann", "pro", day(1) - 1h)
    for today in [92, 107] { _ = run_on(today) }
    expect Peers.seats.is_empty()
  })
}

test "against an end date, a use that was dated in the future keeps its date once it's cleared" {
  with_office(() => {
    buy_ann_a_seat(until: 95)
    Peers.record_use("ann", "pro", day(5000))
    _ = run_on(1)
    Peers.clear_uses("ann")
    _ = run_on(92)
    expect Peers.inbox("ann").size == 1
    expect_seat_stays(96, until: 95)
  })
}

// ## Seats that aren't needed yet

fn order_ahead_for_ann(tier: Str = "pro", until: Int? = none) {
  ask_until("ann", tier, until, needed_by: date_of(150))
}

test "a seat's idle days start when its needed_by is over, even if the reply and the row are lost" {
  set_time_limit(120s)
  is_reply_lost = each(false, true)
  with_office(() => {
    start_with_no_seats()
    order_ahead_for_ann()
    if is_reply_lost {
      wait_until_noon(0)
      run_despite(:reply_is_lost)
      remove_file("office/requests.csv")
    } else {
      expect_needed_later(0, true)
    }

    for today in 1..=254 {
      expect_needed_later(today, today < 150)
      expect Peers.tier_of("ann") == "pro" and Peers.inbox("ann").is_empty() == (today <= 240)
    }

    for today in [255, 256] { expect_needed_later(today, false) }
    expect Peers.seats.is_empty() and Peers.bought == 1
  })
}

test "a later request that's met with a blank needed_by clears that day" {
  with_office(() => {
    start_with_no_seats()
    order_ahead_for_ann()
    expect_needed_later(0, true)
    ask("ann", "pro")
    for today in [10, 101] { expect_needed_later(today, false) }
    expect Peers.inbox("ann").size == 1
  })
}

test "a last day or an end date still takes the seat, and the day is forgotten with it" {
  is_leaving = each(true, false)
  with_office(() => {
    start_with_no_seats()
    if is_leaving { list_staff(["ann,{date_of(20)},"]) }
    order_ahead_for_ann(until: if is_leaving { none } else { 20 })
    for today in [0, 20] { expect_needed_later(today, true) }
    expect_needed_later(21, false)
    expect Peers.seats.is_empty()
  })
}

test "a dearer seat is still moved down to the tier that was asked for, or given up on request" {
  gives_up = each(false, true)
  with_office(() => {
    set_plain_terms()
    Peers.set_counts(0, 1, 0)
    order_ahead_for_ann("basic")
    for today in [0, 91] { expect_needed_later(today, true) }
    expect subjects("ann") == ["Your Sketchpad pro seat may be moved down to basic"]
    if gives_up {
      ask("ann", "none")
      expect not run_on(100).contains(called_off) and Peers.seats.is_empty()
    } else {
      _ = run_on(170)
      expect Peers.tier_of("ann") == "basic" and Peers.counts.values() == [1, 0, 0]
    }
  })
}

test "the day outlasts a move down for being idle, but not a seat that's removed by hand" {
  with_office(() => {
    set_plain_terms()
    Peers.set_counts(0, 1, 0)
    order_ahead_for_ann("basic")
    for today in [0, 91] { _ = run_on(today) }
    Peers.set_counts(1, 1, 0)
    for today in [106, 149] { expect_needed_later(today, true) }
    expect Peers.tier_of("ann") == "basic"

    if each(false, true) {
      _ = run_on(240)
      expect Peers.inbox("ann").size == 1
    } else {
      Peers.remove_by_hand("ann")
      expect not run().contains("ann")
      Peers.give("ann", "basic")
      expect run().contains("ann   basic  none   notice until")
    }
  })
}

test "a request still waits for a leaver's seat that isn't needed yet" {
  with_office(() => {
    start_with_no_seats()
    list_staff(["ann,{date_of(10)},", "cy,,"])
    order_ahead_for_ann()
    _ = run_on(0)
    ask("cy", "pro")
    for today in [1, 11] { expect not run_on(today).contains("Active after leaving") }
    expect Peers.seats.keys() == ["cy"] and Peers.bought == 1
  })
}

test "seats that aren't needed yet are listed soonest first, and a request for none has no day" {
  with_office(() => {
    start_with_no_seats()
    for (user, tier, needed_by) in [("bob", "pro", "9999-12-31"), ("cy", "none", "2030-01-01")] {
      ask(user, tier, needed_by)
    }

    ask("dan", "pro", "2030-01-01")
    for report in reports_on(0) + reports_on(400) {
      expect dates_in(report, not_needed_yet) == ["dan 2030-01-01", "bob 9999-12-31"]
    }
  })
}

// An earlier release bought Ann pro on day 0 for day 150, and warned her on day 91.
const ledger_without_needs = `
  {"closed": {"1": {"user": "ann", "tier": "pro", "at": "2027-10-03T09:00:00Z"}},
   "warnings": {"ann": {"to": "none", "unused_since": "2027-10-04T09:00:00Z",
     "sent": "2028-01-02T09:00:00Z", "ends": "2028-01-16T09:00:00Z"}},
   "history": [{"id": "a", "at": "2027-10-03T09:00:00Z", "order": {
     "version": 1, "counts": [], "reductions": [],
     "changes": [{"user": "ann", "from": "none", "to": "pro", "reason": "requested"}],
     "requests": [{"id": "1", "user": "ann", "tier": "pro", "needed_by": "2028-03-01"}]}}]}
  `

test "an earlier release's ledger gains the day that its history has" {
  with_office(() => {
    give_ann_the_only_seat()
    write_file("office/ledger.json", ledger_without_needs)
    for today in [106, 107] { expect_needed_later(today, true) }
    expect Peers.tier_of("ann") == "pro" and Peers.deliveries.is_empty()
  })
}

test "it doesn't if a later request was met with no order" {
  later = `"2": {"user": "ann", "tier": "pro", "at": "2027-10-04T08:00:00Z"}, "1":`
  with_office(() => {
    give_ann_the_only_seat()
    write_file("office/ledger.json", ledger_without_needs.replace(`"1":`, later))
    expect_needed_later(92, false)
  })
}

// ## History

test "the history lists every order, with totals and what's still in doubt" {
  with_office(() => {
    make_ann_due()
    _ = run()
    ask("bob", "top")
    ask("cat", "top")
    _ = run()
    ids = Peers.orders.keys()
    expect run_command("history office").stdout == """
      The vendor has confirmed 2 orders.

      == Ordered on 2027-03-22, as {ids[0]} ==

      Seat changes
        user  from  to    why
        ann   top   none  unused since at least 2026-12-01

      Savings
        from   to    seats  saving a year
        top    none      1       1,000.00
        total            1       1,000.00

      == Ordered on 2027-03-22, as {ids[1]} ==

      Seat changes
        user  from  to   why
        bob   none  top  requested
        cat   none  top  requested

      Purchases
        tier   seats  cost a year
        top        2     2,000.00
        total      2     2,000.00

      In all, purchases cost 2,000.00 a year, and reductions save 1,000.00.

      """

    ask("dan", "top")
    set_ordering(:status(500))
    expect run_command("run office").exit_code == 5
    command = each("history office", "plan office")
    expect run_command(command).stdout.contains("Orders that may have been carried out")
  })
}

// ## Failures
// The fake vendor checks the rules at every order, so these tests only add what holds in the end.

// Ann's seat is due to be reclaimed, two people want one like it, and Dan has yet to be warned.
fn make_busy_day() {
  make_ann_due()
  ask("bob", "top")
  ask("cat", "top")
  Peers.give("dan", "basic")
}

fn expect_day_done() {
  expect Peers.seats.keys().sorted() == ["bob", "cat", "dan"]
  expect Peers.counts["top"] == 2 and Peers.bought == 1 and recorded_purchases() == 1
  expect Peers.inbox("dan").size == 1
}

test "whatever fails, a seat is bought once and recorded once" {
  set_time_limit(120s)
  with_office(() => {
    make_busy_day()
    _ = simulate(() => run_command("run office"))
    expect run_command("run office").exit_code == 0
    wait(1m)  // Any call that's still on its way arrives.
    expect_day_done()
  })
}

test "two runs at once take turns" {
  with_office(() => {
    ask("bob", "top")
    reports = simulate(only: [], () => tasks.map_index(2, _ => run()))
    expect reports.sum(orders_reported) == 1 and Peers.bought == 1 and recorded_purchases() == 1
  })
}

test "several runs at once, against flaky servers, buy once" {
  set_time_limit(120s)
  with_office(() => {
    make_busy_day()
    for peer in ["vendor", "messages"] { set_peer(peer, :flaky(30)) }
    _ = simulate(only: [], () => tasks.map_index(3, _ => run_command("run office")))

    for peer in ["vendor", "messages"] { set_peer(peer, :ok) }
    expect run_command("run office").exit_code == 0
    wait(1m)
    expect_day_done()
  })
}

test "a purchase that's carried out, but never answered in time, isn't repeated" {
  with_office(() => {
    make_busy_day()
    set_ordering(:slow(90s))
    _ = run_command("run office")
    set_peer("vendor", :ok)
    _ = run()
    wait(5m)
    expect_day_done()
  })
}

test "a purchase that's still on its way is called off if the request is withdrawn" {
  with_office(() => {
    ask("bob", "top")
    set_ordering(:late(20s))
    expect run_command("run office").exit_code == 5

    set_peer("vendor", :ok)
    ask("bob", "none")
    _ = run()
    wait(1m)
    expect Peers.bought == 0 and Peers.tier_of("bob") == "none"
  })
}

test "a purchase in doubt is made once, whether or not it got in before the vendor's own change" {
  was_carried_out = each(true, false)
  with_office(() => {
    ask("bob", "top")
    set_ordering(if was_carried_out { :late(5s) } else { :status(500) })
    expect run_command("run office").exit_code == 5
    wait(1m)
    Peers.give("dan", "basic")
    expect Peers.orders.is_empty() != was_carried_out

    // Nothing more is ordered until the vendor can say what became of it.
    set_ordering(:status(500))
    since = checkpoint()
    expect run_command("run office").exit_code == 5 and since.outgoing_calls("PUT").is_empty()

    set_peer("vendor", :ok)
    expect orders_reported(run()) == 1
    expect Peers.tier_of("bob") == "top" and Peers.bought == 1 and recorded_purchases() == 1
  })
}

test "an order that the vendor says is gone isn't taken for one that never happened" {
  with_office(() => {
    ask("bob", "top")
    set_ordering(:late(5s))
    expect run_command("run office").exit_code == 5
    wait(1m)

    set_ordering(:status(410))
    exit_code = run_command("run office").exit_code
    set_peer("vendor", :ok)
    _ = run()
    expect Peers.bought == 1 and recorded_purchases() == 1
    expect exit_code == 5
  })
}

test "a request whose reply was lost isn't met again, even if its seat has gone to someone else" {
  with_office(() => {
    ask("bob", "top")
    set_ordering(:late(5s))
    expect run_command("run office").exit_code == 5
    wait(1m)
    Peers.hand_over("bob", "cat")

    set_peer("vendor", :ok)
    _ = run()
    expect Peers.tier_of("bob") == "none" and Peers.bought == 1
  })
}

test "a seat that someone frees at the vendor during a run is used, and none is bought" {
  with_office(() => {
    ask("bob", "top")
    set_ordering(:slow(10s))
    _ = tasks.all(
      () => run(),
      () => {
        wait(5s)
        Peers.set_counts(2, 1, 1)
      },
    )
    expect Peers.bought == 0 and Peers.tier_of("bob") == "top"
  })
}

// ## Any history

type User = ann | bob | cat | dan
type TierName = basic | pro | top

table Pause | days: Int {
  day       | 1
  week      | 7
  fortnight | 14
  quarter   | 91
}

type Event =
  | uses(User, TierName)
  | asks(User, TierName?, is_urgent: Bool)
  | runs(Pause)
  | runs_with_flaky_servers(Pause)

type Events = List<Event> where it.size <= 24

fn play(event: Event) {
  match event {
    :uses(user, tier) => if level(tier.name) <= level(Peers.tier_of(user.name)) {
      Peers.record_use(user.name, tier.name, Clock.now())
    }
    :asks(user, tier, is_urgent) =>
      ask(user.name, tier?.name else "none", if is_urgent { "2027-01-01" } else { "" })
    :runs(pause) => {
      expect run_command("run office").exit_code == 0
      wait_days(pause.days)
    }
    :runs_with_flaky_servers(pause) => {
      for peer in ["vendor", "messages"] { set_peer(peer, :flaky(50), optional: true) }
      expect run_command("run office").exit_code is 0 | 1 | 3 | 5
      for peer in ["vendor", "messages"] { set_peer(peer, :ok) }
      wait_days(pause.days)
    }
  }
}

test "whatever people do, the rules hold and every purchase is recorded" (events: Events) {
  set_time_limit(120s)
  with_office(() => {
    Peers.set_counts(3, 2, 1)
    for (user, tier) in [("ann", "top"), ("bob", "pro"), ("cat", "pro")] { Peers.give(user, tier) }
    for event in events { play(event) }

    // Then everyone leaves, so a run in each month shrinks the subscription to its minimum.
    for _ in 0..20 {
      expect run_command("run office").exit_code == 0
      wait_days(28)
    }

    expect recorded_purchases() == Peers.bought
    expect Peers.seats.is_empty() and Peers.counts.values() == [2, 1, 0]
  })
}

type Offset = Int where -2 <= it <= 20  // days from today
type Keeping = until(Offset) | always

type StaffEvent =
  | happens(Event)
  | is_listed(User, last_day: Offset?, keeping: Keeping?)
  | is_omitted(User)

type StaffEvents = List<StaffEvent> where it.size <= 24

fn date_in(days: Offset) -> Text { "{time.date(Clock.now() + 24h * days)}" }

fn staff_row(user: User, last_day: Offset?, keeping: Keeping?) -> Text {
  keep_until: Text = match keeping {
    some(:until(days)) => date_in(days)
    some(:always) => "always"
    none => ""
  }

  "{user.name},{last_day.map(date_in) else ""},{keep_until}"
}

test "whatever the staff list says meanwhile, the rules hold and no leaver's seat outlasts a run" (
  events: StaffEvents,
) {
  set_time_limit(120s)
  with_office(() => {
    Peers.set_counts(3, 2, 1)
    for (user, tier) in [("ann", "top"), ("bob", "pro"), ("cat", "pro")] { Peers.give(user, tier) }
    var rows = Map.of(User.all, user => (user, staff_row(user, none, none)))
    list_staff(rows.values())
    _ = run()

    for event in events + [:happens(:runs(:day))] {
      match event {
        :is_listed(user, last_day, keeping) => rows[user] = staff_row(user, last_day, keeping)
        :is_omitted(user) => _ = rows.swap_remove(user)
        :happens(usual) => {
          began = Clock.now()
          list_staff(rows.values())
          play(usual)
          if usual is :runs(_) {
            expect not Peers.seats.values().any(seat => Peers.is_gone(seat, began))
          }
        }
      }
    }

    expect recorded_purchases() == Peers.bought
  })
}

// Generated histories seldom have a warning, a request and a use for the same person, in that
// order.
test "whatever three things someone does after a warning, the rules hold" {
  set_time_limit(120s)
  choices: List<Event> = [
    :uses(:ann, :basic),
    :uses(:ann, :pro),
    :asks(:ann, none, false),
    :asks(:ann, :basic, false),
    :runs(:day),
  ]
  events = [each(choices), each(choices), each(choices)]
  with_office(() => {
    make_ann_light_user()
    _ = run()
    for event in events {
      wait(1s)
      play(event)
    }

    wait_days(275)
    _ = run()
    expect Peers.bought == 0
  })
}

test "whatever a leaver asked for, their seat goes after one notice, and never comes back" {
  set_time_limit(120s)
  tiers: List<Text> = ["basic", "pro", "top"]
  (first, second, was_warned) = (each(tiers), each(tiers), each(false, true))
  mishap = each(Mishap.all)
  with_office(() => {
    set_plain_terms()
    Peers.set_counts(0, 0, 1)
    Peers.give("ann", "top")
    if not was_warned { Peers.record_use("ann", "top", day(-3)) }
    _ = run_on(-2)
    for (today, tier) in [(-1, first), (0, second)] {
      ask("ann", tier)
      _ = run_on(today)
    }

    _ = run_on(91)
    wait_until(106)
    run_despite(mishap)
    expect Peers.seats.is_empty() == (mishap != :order_is_lost)
    for today in [107, 180] {
      expect not run_on(today).contains("Requests") and Peers.seats.is_empty()
    }

    expect Peers.counts.values() == [0, 0, 0]
  })
}

// ## Any history of end dates

type Stay = Int where -1 <= it <= 120  // days from today

type ProjectEvent =
  | uses(User, TierName)
  | asks(User, TierName, until: Stay?)
  | asks_ahead(User, TierName, needed_by: Stay)
  | gives_up(User)
  | runs(Pause, is_reply_lost: Bool)

type ProjectEvents = List<ProjectEvent> where it.size <= 24

fn rows_of(user: Str) -> List<Row> {
  filed = read_file("office/requests.csv") else panic("the file has at least a header")
  requests.read_rows(filed).filter(row => row.user == user)
}

// This user's latest request that was met by this time.
fn latest_met(saved: Ledger, user: Str, at: Moment) -> Row? {
  rows_of(user)
    .last_where(row => saved.closed.get(row.id) is some(done) and done.was_met and done.at <= at)
}

fn latest_until(saved: Ledger, user: Str, at: Moment) -> time.Date? {
  latest_met(saved, user, at)?.until
}

// A run lists just the dates that were met, and only a warning or a request lets a seat outlast
// one.
fn run_and_check_end_dates() {
  report = run()
  (saved, now) = (saved_ledger(), Clock.now())
  var expected = List<Text>(), needed_later = List<Text>()
  for user in Peers.seats.keys().sorted() {
    if latest_met(saved, user, now)?.needed_by is some(needed_by) and time.date(now) < needed_by {
      needed_later.push("{user} {needed_by}")
    }

    until = latest_until(saved, user, now) else continue
    expected.push("{user} {until}")
    is_waiting = rows_of(user).any(row => not saved.closed.has(row.id))
    expect time.date(now) <= until or is_waiting or Peers.came_back.has(user)
  }

  expect end_dates_in(report).sorted() == expected
  expect dates_in(report, not_needed_yet).sorted() == needed_later
}

fn play_project(events: [ProjectEvent]) {
  write_file("office/requests.csv", requests_header)
  for event in events + [:runs(:quarter, false), :runs(:day, false)] {
    wait(1s)
    match event {
      :uses(user, tier) => play(:uses(user, tier))
      :asks(user, tier, until) =>
        ask(user.name, tier.name, until: until.map(days => time.date(Clock.now() + 24h * days)))
      :asks_ahead(user, tier, days) =>
        ask(user.name, tier.name, needed_by: "{time.date(Clock.now() + 24h * days)}")
      :gives_up(user) => ask(user.name, "none")
      :runs(pause, is_reply_lost) => {
        if is_reply_lost {
          run_despite(:reply_is_lost, may_order_nothing: true)
        } else {
          run_and_check_end_dates()
        }

        wait_days(pause.days)
      }
    }
  }

  saved = saved_ledger()
  for placed in saved.history {
    for change in placed.order.changes {
      // Nobody is too idle for what they asked for until 90 days and a notice after they need it.
      if change.reason is :idle(_)
          and latest_met(saved, change.user, placed.at) is some(row)
          and row.needed_by is some(needed_by)
          and level(change.to) < level(row.tier) {
        expect time.days_between(needed_by, time.date(placed.at)) > 90 + 14
      }

      :asked_until(until, _) = change.reason else continue
      expect until < time.date(placed.at) and latest_until(saved, change.user, placed.at) == until
    }
  }

  expect recorded_purchases() == Peers.bought
}

test "whatever people ask for, a seat goes back at the end of their latest request that was met" (
  events: ProjectEvents,
) {
  set_time_limit(120s)
  with_office(() => {
    Peers.set_counts(3, 2, 1)
    for (user, tier) in [("ann", "top"), ("bob", "pro")] { Peers.give(user, tier) }
    play_project(events)
  })
}

// Generated histories seldom do several things to one person's end date.
test "so it does whatever three things someone does with a seat that they have for a week" {
  set_time_limit(120s)
  choices: List<ProjectEvent> = [
    :uses(:ann, :basic),
    :asks(:ann, :basic, 10),
    :asks(:ann, :top, none),
    :runs(:week, true),
    :runs(:week, false),
  ]
  (events, was_warned) = ([each(choices), each(choices), each(choices)], each(false, true))
  with_office(() => {
    give_ann_the_only_seat()
    if was_warned { _ = run() }
    start: List<ProjectEvent> = [:asks(:ann, :pro, 6), :runs(:day, false)]
    play_project(start + events)
  })
}

test "whatever someone asks for ahead, and does next, they aren't idle in it before they need it" {
  set_time_limit(120s)
  choices: List<ProjectEvent> = [
    :uses(:ann, :basic),
    :asks(:ann, :basic, none),
    :asks_ahead(:ann, :top, 20),
    :runs(:fortnight, false),
  ]
  (tier, is_reply_lost) = (each(TierName.all), each(false, true))
  (was_warned, events) = (each(false, true), [each(choices), each(choices)])
  with_office(() => {
    give_ann_the_only_seat()
    if was_warned { _ = run() }
    start: List<ProjectEvent> = [:asks_ahead(:ann, tier, 120), :runs(:day, is_reply_lost)]
    idle_spell: List<ProjectEvent> = [:runs(:quarter, false), :runs(:quarter, is_reply_lost)]
    play_project(start + events + idle_spell + idle_spell)
    expect Peers.seats.is_empty()
  })
}

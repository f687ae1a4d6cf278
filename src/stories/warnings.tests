// Who is warned, and what becomes of a warning that the message server doesn't accept.
import server/scenarios { Peers, checkpoint, run_command, set_peer, wait }
import /src/main { with_office }
import /src/services { Services }
import ./helpers { ask, day, edit_contract, reports_on, run, set_plain_terms, wait_days }

with scenarios
with Peers = Services {}

test "each idle user is warned once, of what they would lose" {
  with_office(() => {
    Peers.give("ann", "basic")
    Peers.give("bob", "pro")
    Peers.record_use("bob", "basic", Clock.now())
    Peers.give("cat", "basic")
    Peers.record_use("cat", "basic", Clock.now())
    expect run().contains("ann   basic  none   notice until 2027-03-15")

    wait_days(1)
    expect run().contains("bob   pro    basic  notice until 2027-03-15")
    expect Peers.inbox("ann").map(message => message.body) == [
      "You haven't used your Sketchpad basic seat for 90 days. "
        + "Unless you do within 14 days of this message, it may be reclaimed.",
    ]
    expect Peers.inbox("bob").map(message => message.body) == [
      "You haven't used any feature above basic on your Sketchpad pro seat for 90 days. "
        + "Unless you do within 14 days of this message, it may be moved down to basic.",
    ]
    expect Peers.inbox("cat").is_empty()
  })
}

test "a second idle spell gets its own warning" {
  with_office(() => {
    Peers.give("ann", "basic")
    _ = run()
    Peers.record_use("ann", "basic", Clock.now())
    wait_days(91)
    expect run().contains("notice until 2027-06-14")
    expect Peers.inbox("ann").size == 2
  })
}

test "a notice starts when the message server accepts the warning" {
  with_office(() => {
    Peers.give("ann", "basic")
    set_peer("messages", each(:down, :status(401), :slow(20s)))
    result = run_command("run office")
    expect result.exit_code == 1 and result.stdout.contains("not warned yet")

    set_peer("messages", :ok)
    wait_days(3)
    expect run().contains("notice until 2027-03-18")
    expect Peers.inbox("ann").size == 1
  })
}

test "a message server that's slow to accept a warning doesn't shorten its notice" {
  with_office(() => {
    Peers.give("ann", "basic")
    set_peer("messages", :slow(8s))
    _ = run()
    wait(24h * 14 - 4s)
    _ = run()
    expect Peers.tier_of("ann") == "basic"

    wait(4s)
    _ = run()
    expect Peers.tier_of("ann") == "none"
  })
}

test "a notice keeps its length if the contract's notice_days changes" {
  notice_days = each(1, 60)
  with_office(() => {
    set_plain_terms()
    Peers.set_counts(1, 0, 0)
    Peers.give("ann", "basic")
    _ = reports_on(0)
    edit_contract(`"notice_days": 14`, "\"notice_days\": {notice_days}")
    _ = reports_on(13)
    expect Peers.tier_of("ann") == "basic"
    _ = reports_on(15)
    expect Peers.tier_of("ann") == "none" and Peers.inbox("ann").size == 1
  })
}

test "a warning of a move down still stands if the contract gains a lower tier" {
  with_office(() => {
    set_plain_terms()
    Peers.set_counts(1, 1, 0)
    Peers.give("ann", "pro")
    Peers.record_use("ann", "basic", day(-1))
    _ = reports_on(0)
    edit_contract(`"tiers": [`, `"tiers": [{"name": "lite", "yearly_price": 12, "minimum": 0},`)
    Peers.add_tier("lite")
    counts = Peers.counts
    _ = reports_on(15)
    expect Peers.tier_of("ann") == "basic" and Peers.inbox("ann").size == 1
    expect Peers.counts == counts
  })
}

test "an unknown address doesn't hold up other warnings, but a dead server ends them" {
  with_office(() => {
    Peers.set_counts(40, 1, 0)
    for n in 0..40 { Peers.give("user{n}", "basic") }
    for n in 0..39 { Peers.refuse_mail_to("user{n}") }
    expect run_command("run office").stderr == "seats: 39 warnings couldn't be delivered\n"
    expect Peers.inbox("user39").size == 1

    set_peer("messages", :status(500))
    since = checkpoint()
    expect run_command("run office").exit_code == 1
    expect since.outgoing_calls("POST").size == 16
  })
}

test "sixteen bad addresses in a row don't stop the other warnings" {
  status = each(404, 403, 410)
  with_office(() => {
    Peers.set_counts(40, 1, 0)
    for n in 0..40 { Peers.give("u{n.zero_pad(2)}", "basic") }
    for n in 0..16 { Peers.refuse_mail_to("u{n.zero_pad(2)}", status) }
    result = run_command("run office")
    expect Peers.deliveries.size == 24
    expect result.exit_code == 1 and result.stderr == "seats: 16 warnings couldn't be delivered\n"

    since = checkpoint()
    expect run_command("run office").exit_code == 1 and since.outgoing_calls("POST").size == 16
  })
}

test "whatever the status, only an outage stops the warnings, and only a refusal ends a wait" {
  set_time_limit(120s)
  status = each(400..505)
  with_office(() => {
    Peers.set_counts(1, 16, 0)
    for n in 0..16 {
      Peers.give("user{n}", "pro")
      Peers.refuse_mail_to("user{n}", status)
    }

    Peers.give("ann", "basic")
    ask("bob", "pro")
    expect run_command("run office").exit_code == 1
    expect Peers.inbox("ann").is_empty() == (status >= 500 or [401, 408, 429].has(status))
    expect Peers.bought == if [400, 422].has(status) { 1 } else { 0 }
  })
}

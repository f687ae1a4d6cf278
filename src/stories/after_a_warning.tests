// A use after a warning saves a seat, even from its holder's own request.
import tasks
import server/scenarios { Peers, read_file, remove_file, run_command, wait, write_file }
import /src/main { with_office }
import /src/services { Services, level }
import ./helpers {
  ann_uses, ask, ask_for_basic_and_wait, ask_until, called_off, date_of, day,
  give_ann_the_only_seat, list_staff, make_ann_due, make_ann_light_user, requests_header, run,
  run_despite, run_on, set_ordering, wait_days, wait_until,
}

with scenarios
with Peers = Services {}

// ## Requests for less

test "a request for less is called off if its user was warned, and then uses what they'd lose" {
  (is_warned, latest_use) = (each(true, false), each("pro", "basic"))
  with_office(() => {
    make_ann_light_user()
    if is_warned { _ = run() }
    ask_for_basic_and_wait()
    ann_uses(latest_use)
    wait_days(1)

    keeps_pro = is_warned and latest_use == "pro"
    planned = run_command("plan office").stdout
    for report in [planned, run()] {
      expect report.contains("{called_off}\n  id  user  wants\n  1   ann   basic\n") == keeps_pro
    }

    expect not run().contains("Requests")
    expect Peers.tier_of("ann") == if keeps_pro { "pro" } else { "basic" }
  })
}

test "a request for less is called off by a use while its order is on its way" {
  wanted = each("basic", "none")
  with_office(() => {
    make_ann_due()
    ask("ann", wanted)
    set_ordering(:slow(10s))
    (report, _) = tasks.all(() => run(), () => ann_uses("top"))
    expect report.contains(called_off) and Peers.tier_of("ann") == "top" and Peers.orders.is_empty()
  })
}

test "a request for less is called off by a use that the vendor shows a week late" {
  with_office(() => {
    make_ann_light_user()
    _ = run()
    ask_for_basic_and_wait()
    Peers.record_use("ann", "pro", Clock.now() - 24h * 7)
    wait_days(1)
    expect run().contains(called_off) and Peers.tier_of("ann") == "pro"
  })
}

test "a use calls off a request for less, even if the file is then missing for a run" {
  with_office(() => {
    make_ann_light_user()
    _ = run()
    ask_for_basic_and_wait()
    ann_uses("pro")
    filed = read_file("office/requests.csv") else panic("Ann has asked")
    remove_file("office/requests.csv")
    _ = run()

    write_file("office/requests.csv", filed)
    wait_days(1)
    expect run().contains(called_off) and Peers.tier_of("ann") == "pro"
  })
}

test "a use calls off a request for less, even if a later one stood in its place and was deleted" {
  with_office(() => {
    make_ann_light_user()
    _ = run()
    ask_for_basic_and_wait()
    ann_uses("pro")

    // She waits for Cat's seat, which is under notice.
    Peers.set_counts(0, 2, 1)
    Peers.give("cat", "top")
    filed = read_file("office/requests.csv") else panic("Ann has asked")
    write_file("office/requests.csv", "{filed}2,ann,top,,\n")
    expect run().contains("user  wants  needed by\n  ann   top")

    write_file("office/requests.csv", filed)
    wait_days(1)
    expect run().contains(called_off) and Peers.tier_of("ann") == "pro"
  })
}

test "a use calls off a request for less, even if the warning arrived but was never confirmed" {
  set_time_limit(120s)
  with_office(() => {
    make_ann_light_user()
    _ = simulate(() => run_command("run office"))
    wait(1m)
    ask_for_basic_and_wait()
    ann_uses("pro")
    wait_days(1)
    _ = run()
    expect Peers.inbox("ann").is_empty() or Peers.tier_of("ann") == "pro"
  })
}

test "a warned holder who uses a seat and gives it up between two runs has to ask again" {
  is_use_first = each(true, false)
  with_office(() => {
    make_ann_due()
    if is_use_first { ann_uses("top") }
    ask("ann", "none")
    if not is_use_first { ann_uses("top") }
    expect run().contains(called_off) and Peers.tier_of("ann") == "top"

    ask("ann", "none")
    expect run().contains("ann   top   none  requested")
  })
}

test "someone whose request was called off can still lose their seat after a new warning" {
  with_office(() => {
    make_ann_due()
    ask("ann", "none")
    ann_uses("top")
    expect run().contains(called_off)
    for days in [91, 15] {
      wait_days(days)
      _ = run()
    }

    expect Peers.tier_of("ann") == "none" and Peers.inbox("ann").size == 2
  })
}

test "a warned holder's request for less is met if it's known to be later than their use" {
  with_office(() => {
    make_ann_light_user()
    _ = run()
    ask("ann", "basic")
    ann_uses("basic")
    _ = run()
    ask("ann", "none")
    expect run().contains("ann   pro   none  requested")
  })
}

test "an earlier request counts as a use, but doesn't call off a later one" {
  earlier = each("pro", "top")
  with_office(() => {
    make_ann_light_user()
    _ = run()
    ask("ann", earlier)
    _ = run()
    ask("ann", "none")
    expect not run().contains(called_off) and Peers.tier_of("ann") == "none"
  })
}

test "a use doesn't call off a request for as much, or for more" {
  wanted = each("pro", "top")
  with_office(() => {
    make_ann_light_user()
    _ = run()
    ask("ann", wanted)
    ann_uses("top")
    expect not run().contains(called_off) and Peers.tier_of("ann") == wanted
  })
}

// ## Uses that the vendor stops showing

type Threat = idleness | last_day | end_date | giving_up | move_down | move_down_with_end_date

type Clearing = nothing | uses_are_dropped | tier_is_changed

fn threaten_anns_seat(threat: Threat) {
  write_file("office/requests.csv", requests_header)
  match threat {
    :idleness => {}
    :last_day => list_staff(["ann,{date_of(0)},"])
    :end_date => ask_until("ann", "pro", 30)
    :giving_up => ask("ann", "none")
    :move_down => ask("ann", "basic")
    :move_down_with_end_date => ask_until("ann", "basic", 30)
  }
}

test "a use after a warning counts, whatever came before it and whatever the vendor then shows" {
  set_time_limit(120s)
  (threat, used, clearing) = (each(Threat.all), each("basic", "pro"), each(Clearing.all))
  with_office(() => {
    give_ann_the_only_seat()
    Peers.set_counts(1, 1, 1)
    _ = run_on(0)
    threaten_anns_seat(threat)
    run_despite(:order_is_lost, may_order_nothing: true)

    // The run that sees her use can't call off her request, since it doesn't find that.
    wait_until(1)
    ann_uses(used)
    run_despite(:file_is_missing)
    match clearing {
      :nothing => {}
      :uses_are_dropped => Peers.clear_uses("ann")
      :tier_is_changed => Peers.change_by_hand("ann", "top", Clock.now())
    }

    for today in [2, 17, 31, 90] { _ = run_on(today) }
    expect level(Peers.tier_of("ann")) >= level(used)

    // It doesn't keep the seat for good.
    for today in [108, 123] { _ = run_on(today) }
    expect Peers.seats.is_empty()
  })
}

test "a use that was dated in the future counts only until the vendor stops showing it" {
  with_office(() => {
    give_ann_the_only_seat()
    _ = run_on(0)
    Peers.record_use("ann", "pro", day(5000))
    _ = run_on(1)
    Peers.record_use("ann", "pro", day(1) - 1h)
    for today in [92, 107] { _ = run_on(today) }
    expect Peers.seats.is_empty()
  })
}

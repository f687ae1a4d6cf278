// Generated histories. The fake servers check the rules at every order and message.
import time
import server/scenarios { Peers, read_file, run_command, set_peer, wait, write_file }
import /src/ledger { Ledger }
import /src/main { with_office }
import /src/requests { Row }
import /src/services { Services, level }
import ./helpers {
  ask, dates_in, end_dates_in, give_ann_the_only_seat, list_staff, make_ann_light_user,
  not_needed_yet, recorded_purchases, requests_header, run, run_despite, saved_ledger, wait_days,
}

with scenarios
with Peers = Services {}

type User = ann | bob | cat | dan

type TierName = basic | pro | top

table Pause | days: Int {
  day       | 1
  week      | 7
  fortnight | 14
  quarter   | 91
}

type Event =
  | uses(User, TierName)
  | asks(User, TierName?, is_urgent: Bool)
  | runs(Pause)
  | runs_with_flaky_servers(Pause)

type Events = List<Event> where it.size <= 24

fn play(event: Event) {
  match event {
    :uses(user, tier) => if level(tier.name) <= level(Peers.tier_of(user.name)) {
      Peers.record_use(user.name, tier.name, Clock.now())
    }
    :asks(user, tier, is_urgent) =>
      ask(user.name, tier?.name else "none", if is_urgent { "2027-01-01" } else { "" })
    :runs(pause) => {
      expect run_command("run office").exit_code == 0
      wait_days(pause.days)
    }
    :runs_with_flaky_servers(pause) => {
      for peer in ["vendor", "messages"] { set_peer(peer, :flaky(50), optional: true) }
      expect run_command("run office").exit_code is 0 | 1 | 3 | 5
      for peer in ["vendor", "messages"] { set_peer(peer, :ok) }
      wait_days(pause.days)
    }
  }
}

test "whatever people do, the rules hold and every purchase is recorded" (events: Events) {
  set_time_limit(120s)
  with_office(() => {
    Peers.set_counts(3, 2, 1)
    for (user, tier) in [("ann", "top"), ("bob", "pro"), ("cat", "pro")] { Peers.give(user, tier) }
    for event in events { play(event) }

    // Then everyone leaves, so a run in each month shrinks the subscription to its minimum.
    for _ in 0..20 {
      expect run_command("run office").exit_code == 0
      wait_days(28)
    }

    expect recorded_purchases() == Peers.bought
    expect Peers.seats.is_empty() and Peers.counts.values() == [2, 1, 0]
  })
}

type Offset = Int where -2 <= it <= 20  // days from today

type Keeping = until(Offset) | always

type StaffEvent =
  | happens(Event)
  | is_listed(User, last_day: Offset?, keeping: Keeping?)
  | is_omitted(User)

type StaffEvents = List<StaffEvent> where it.size <= 24

fn date_in(days: Offset) -> Text { "{time.date(Clock.now() + 24h * days)}" }

fn staff_row(user: User, last_day: Offset?, keeping: Keeping?) -> Text {
  keep_until: Text = match keeping {
    some(:until(days)) => date_in(days)
    some(:always) => "always"
    none => ""
  }

  "{user.name},{last_day.map(date_in) else ""},{keep_until}"
}

test "whatever the staff list says meanwhile, the rules hold and no leaver's seat outlasts a run" (
  events: StaffEvents,
) {
  set_time_limit(120s)
  with_office(() => {
    Peers.set_counts(3, 2, 1)
    for (user, tier) in [("ann", "top"), ("bob", "pro"), ("cat", "pro")] { Peers.give(user, tier) }
    var rows = Map.of(User.all, user => (user, staff_row(user, none, none)))
    list_staff(rows.values())
    _ = run()

    for event in events + [:happens(:runs(:day))] {
      match event {
        :is_listed(user, last_day, keeping) => rows[user] = staff_row(user, last_day, keeping)
        :is_omitted(user) => _ = rows.swap_remove(user)
        :happens(usual) => {
          began = Clock.now()
          list_staff(rows.values())
          play(usual)
          if usual is :runs(_) {
            expect not Peers.seats.values().any(seat => Peers.is_gone(seat, began))
          }
        }
      }
    }

    expect recorded_purchases() == Peers.bought
  })
}

// Generated histories seldom have a warning, a request and a use for the same person, in that
// order.
test "whatever three things someone does after a warning, the rules hold" {
  set_time_limit(120s)
  choices: List<Event> = [
    :uses(:ann, :basic),
    :uses(:ann, :pro),
    :asks(:ann, none, false),
    :asks(:ann, :basic, false),
    :runs(:day),
  ]
  events = [each(choices), each(choices), each(choices)]
  with_office(() => {
    make_ann_light_user()
    _ = run()
    for event in events {
      wait(1s)
      play(event)
    }

    wait_days(275)
    _ = run()
    expect Peers.bought == 0
  })
}

type Stay = Int where -1 <= it <= 120  // days from today

type ProjectEvent =
  | uses(User, TierName)
  | asks(User, TierName, until: Stay?)
  | asks_ahead(User, TierName, needed_by: Stay)
  | gives_up(User)
  | runs(Pause, is_reply_lost: Bool)

type ProjectEvents = List<ProjectEvent> where it.size <= 24

fn rows_of(user: Str) -> List<Row> {
  filed = read_file("office/requests.csv") else panic("the file has at least a header")
  requests.read_rows(filed).filter(row => row.user == user)
}

// This user's latest request that was met by this time.
fn latest_met(saved: Ledger, user: Str, at: Moment) -> Row? {
  rows_of(user)
    .last_where(row => saved.closed.get(row.id) is some(done) and done.was_met and done.at <= at)
}

fn latest_until(saved: Ledger, user: Str, at: Moment) -> time.Date? {
  latest_met(saved, user, at)?.until
}

// A run lists just the dates that were met, and only a warning or a request lets a seat outlast
// one.
fn run_and_check_end_dates() {
  report = run()
  (saved, now) = (saved_ledger(), Clock.now())
  var expected = List<Text>(), needed_later = List<Text>()
  for user in Peers.seats.keys().sorted() {
    if latest_met(saved, user, now)?.needed_by is some(needed_by) and time.date(now) < needed_by {
      needed_later.push("{user} {needed_by}")
    }

    until = latest_until(saved, user, now) else continue
    expected.push("{user} {until}")
    is_waiting = rows_of(user).any(row => not saved.closed.has(row.id))
    expect time.date(now) <= until or is_waiting or Peers.came_back.has(user)
  }

  expect end_dates_in(report).sorted() == expected
  expect dates_in(report, not_needed_yet).sorted() == needed_later
}

fn play_project(events: [ProjectEvent]) {
  write_file("office/requests.csv", requests_header)
  for event in events + [:runs(:quarter, false), :runs(:day, false)] {
    wait(1s)
    match event {
      :uses(user, tier) => play(:uses(user, tier))
      :asks(user, tier, until) =>
        ask(user.name, tier.name, until: until.map(days => time.date(Clock.now() + 24h * days)))
      :asks_ahead(user, tier, days) =>
        ask(user.name, tier.name, needed_by: "{time.date(Clock.now() + 24h * days)}")
      :gives_up(user) => ask(user.name, "none")
      :runs(pause, is_reply_lost) => {
        if is_reply_lost {
          run_despite(:reply_is_lost, may_order_nothing: true)
        } else {
          run_and_check_end_dates()
        }

        wait_days(pause.days)
      }
    }
  }

  saved = saved_ledger()
  for placed in saved.history {
    for change in placed.order.changes {
      // Nobody is too idle for what they asked for until 90 days and a notice after they need it.
      if change.reason is :idle(_)
          and latest_met(saved, change.user, placed.at) is some(row)
          and row.needed_by is some(needed_by)
          and level(change.to) < level(row.tier) {
        expect time.days_between(needed_by, time.date(placed.at)) > 90 + 14
      }

      :asked_until(until, _) = change.reason else continue
      expect until < time.date(placed.at) and latest_until(saved, change.user, placed.at) == until
    }
  }

  expect recorded_purchases() == Peers.bought
}

test "whatever people ask for, a seat goes back at the end of their latest request that was met" (
  events: ProjectEvents,
) {
  set_time_limit(120s)
  with_office(() => {
    Peers.set_counts(3, 2, 1)
    for (user, tier) in [("ann", "top"), ("bob", "pro")] { Peers.give(user, tier) }
    play_project(events)
  })
}

// Generated histories seldom do several things to one person's end date.
test "whatever three things someone does with a seat for a week, it goes at their latest end date" {
  set_time_limit(120s)
  choices: List<ProjectEvent> = [
    :uses(:ann, :basic),
    :asks(:ann, :basic, 10),
    :asks(:ann, :top, none),
    :runs(:week, true),
    :runs(:week, false),
  ]
  (events, was_warned) = ([each(choices), each(choices), each(choices)], each(false, true))
  with_office(() => {
    give_ann_the_only_seat()
    if was_warned { _ = run() }
    start: List<ProjectEvent> = [:asks(:ann, :pro, 6), :runs(:day, false)]
    play_project(start + events)
  })
}

test "whatever someone asks for ahead, and does next, they aren't idle in it before they need it" {
  set_time_limit(120s)
  choices: List<ProjectEvent> = [
    :uses(:ann, :basic),
    :asks(:ann, :basic, none),
    :asks_ahead(:ann, :top, 20),
    :runs(:fortnight, false),
  ]
  (tier, is_reply_lost) = (each(TierName.all), each(false, true))
  (was_warned, events) = (each(false, true), [each(choices), each(choices)])
  with_office(() => {
    give_ann_the_only_seat()
    if was_warned { _ = run() }
    start: List<ProjectEvent> = [:asks_ahead(:ann, tier, 120), :runs(:day, is_reply_lost)]
    idle_spell: List<ProjectEvent> = [:runs(:quarter, false), :runs(:quarter, is_reply_lost)]
    play_project(start + events + idle_spell + idle_spell)
    expect Peers.seats.is_empty()
  })
}

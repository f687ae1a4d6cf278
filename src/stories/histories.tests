// Generated histories. The fake servers check the rules at every order and message.
import time
import server/scenarios { Peers, read_file, run_command, set_peer, wait, write_file }
import /src/ledger { Ledger }
import /src/main { with_office }
import /src/requests { Row }
import /src/services { Services, level }
import ./helpers {
  ask, dates_in, end_dates_in, give_ann_the_only_seat, list_staff, make_ann_light_user,
  not_needed_yet, recorded_purchases, requests_header, run, run_despite, saved_ledger, wait_days,
}

with scenarios
with Peers = Services {}

// ## What can happen

type User = ann | bob | cat | dan
type TierName = basic | pro | top

// These are days from today.
type Soon = Int where -2 <= it <= 20
type Stay = Int where -1 <= it <= 120

type Dates = blank | overdue | needed_by(Stay) | until(Stay)
type Trouble = nothing | flaky_servers | lost_reply
type Keeping = until(Soon) | always

table Pause | days: Int {
  day       | 1
  week      | 7
  fortnight | 14
  quarter   | 91
}

type Event =
  | uses(User, TierName)
  | asks(User, TierName?, Dates)
  | runs(Trouble, then: Pause)
  | is_listed(User, last_day: Soon?, keeping: Keeping?)
  | is_omitted(User)

// The last two kinds do nothing unless there's a staff list.
type Events = List<Event> where it.size <= 40

// ## Playing a history

fn date_in(days: Int) -> time.Date { time.date(Clock.now() + 24h * days) }

fn ask_with_dates(user: Str, tier: Str, dates: Dates) {
  match dates {
    :blank => ask(user, tier)
    :overdue => ask(user, tier, needed_by: "2027-01-01")
    :needed_by(days) => ask(user, tier, needed_by: "{date_in(days)}")

    // A request for none can't have an until.
    :until(days) => ask(user, tier, until: if tier == "none" { none } else { date_in(days) })
  }
}

fn staff_row(user: User, last_day: Soon?, keeping: Keeping?) -> Text {
  keep_until: Text = match keeping {
    some(:until(days)) => "{date_in(days)}"
    some(:always) => "always"
    none => ""
  }

  "{user.name},{last_day.map(days => "{date_in(days)}") else ""},{keep_until}"
}

fn replace_staff_row(user: User, row: Text?) {
  list = read_file("office/staff.csv") else return
  var rows = List<Text>()
  for line in list.lines()[1..] {
    if not line.is_empty() and not line.starts_with("{user.name},") { rows.push(line) }
  }

  if row is some(new) { rows.push(new) }
  list_staff(rows)
}

fn run_with(trouble: Trouble) {
  match trouble {
    :nothing => run_and_check()
    :lost_reply => run_despite(:reply_is_lost, may_order_nothing: true)
    :flaky_servers => {
      for peer in ["vendor", "messages"] { set_peer(peer, :flaky(50), optional: true) }
      expect run_command("run office").exit_code is 0 | 1 | 3 | 5
      for peer in ["vendor", "messages"] { set_peer(peer, :ok) }
    }
  }
}

// `gap` is the time before each event.
fn play(events: [Event], gap: Duration = 1s) {
  if read_file("office/requests.csv") is none { write_file("office/requests.csv", requests_header) }
  for event in events {
    wait(gap)
    match event {
      :uses(user, tier) => if level(tier.name) <= level(Peers.tier_of(user.name)) {
        Peers.record_use(user.name, tier.name, Clock.now())
      }
      :asks(user, tier, dates) => ask_with_dates(user.name, tier?.name else "none", dates)
      :runs(trouble, pause) => {
        run_with(trouble)
        wait_days(pause.days)
      }
      :is_listed(user, last_day, keeping) =>
        replace_staff_row(user, staff_row(user, last_day, keeping))
      :is_omitted(user) => replace_staff_row(user, none)
    }
  }
}

// ## Checking it

fn rows_of(user: Str) -> List<Row> {
  filed = read_file("office/requests.csv") else panic("the file has at least a header")
  requests.read_rows(filed).filter(row => row.user == user)
}

// This user's latest request that was met by this time.
fn latest_met(saved: Ledger, user: Str, at: Moment) -> Row? {
  rows_of(user)
    .last_where(row => saved.closed.get(row.id) is some(done) and done.was_met and done.at <= at)
}

// A run leaves no leaver a seat, and lists just the dates that were met. Only a warning or a
// request lets a seat outlast its end date.
fn run_and_check() {
  began = Clock.now()
  report = run()
  expect not Peers.seats.values().any(seat => Peers.is_gone(seat, began))

  (saved, now) = (saved_ledger(), Clock.now())
  var expected = List<Text>(), needed_later = List<Text>()
  for user in Peers.seats.keys().sorted() {
    met = latest_met(saved, user, now) else continue
    if met.needed_by is some(needed_by) and time.date(now) < needed_by {
      needed_later.push("{user} {needed_by}")
    }

    until = met.until else continue
    expected.push("{user} {until}")
    is_waiting = rows_of(user).any(row => not saved.closed.has(row.id))
    expect time.date(now) <= until or is_waiting or Peers.came_back.has(user)
  }

  expect end_dates_in(report).sorted() == expected
  expect dates_in(report, not_needed_yet).sorted() == needed_later
}

// Ends a history with two good runs, and then checks every order in it.
fn finish() {
  play([:runs(:nothing, :quarter), :runs(:nothing, :day)])
  saved = saved_ledger()
  for placed in saved.history {
    for change in placed.order.changes {
      met = latest_met(saved, change.user, placed.at)

      // Nobody is too idle for what they asked for until 90 days and a notice after they need it.
      if change.reason is :idle(_)
          and met is some(row)
          and row.needed_by is some(needed_by)
          and level(change.to) < level(row.tier) {
        expect time.days_between(needed_by, time.date(placed.at)) > 90 + 14
      }

      :asked_until(until, _) = change.reason else continue
      expect until < time.date(placed.at) and met?.until == until
    }
  }

  expect recorded_purchases() == Peers.bought
}

// ## Any history

fn give_three_people_seats() {
  Peers.set_counts(3, 2, 1)
  for (user, tier) in [("ann", "top"), ("bob", "pro"), ("cat", "pro")] { Peers.give(user, tier) }
}

test "whatever people do, the rules hold and every purchase is recorded" (events: Events) {
  set_time_limit(120s)
  with_office(() => {
    give_three_people_seats()
    play(events, gap: 0s)

    // Then nobody uses a seat, so a run in each month shrinks the subscription to its minimum.
    for _ in 0..20 {
      expect run_command("run office").exit_code == 0
      wait_days(28)
    }

    finish()
    expect Peers.seats.is_empty() and Peers.counts.values() == [2, 1, 0]
  })
}

test "whatever the staff list says meanwhile, the rules hold and no leaver's seat outlasts a run" (
  events: Events,
) {
  set_time_limit(120s)
  with_office(() => {
    give_three_people_seats()
    list_staff(User.all.map(user => staff_row(user, none, none)))
    _ = run()
    play(events, gap: 0s)
    finish()
  })
}

test "whatever people ask for, a seat goes back at the end of their latest request that was met" (
  events: Events,
) {
  set_time_limit(120s)
  with_office(() => {
    Peers.set_counts(3, 2, 1)
    for (user, tier) in [("ann", "top"), ("bob", "pro")] { Peers.give(user, tier) }
    play(events)
    finish()
  })
}

// ## Every short history of one person
// Generated histories seldom do several things to the same person, in the order that matters.

test "whatever three things someone does after a warning, the rules hold" {
  set_time_limit(120s)
  choices: List<Event> = [
    :uses(:ann, :basic),
    :uses(:ann, :pro),
    :asks(:ann, none, :blank),
    :asks(:ann, :basic, :blank),
    :runs(:nothing, :day),
  ]
  events = [each(choices), each(choices), each(choices)]
  with_office(() => {
    make_ann_light_user()
    _ = run()
    play(events)
    wait_days(275)
    _ = run()
    expect Peers.bought == 0
  })
}

test "whatever three things someone does with a seat for a week, it goes at their latest end date" {
  set_time_limit(120s)
  choices: List<Event> = [
    :uses(:ann, :basic),
    :asks(:ann, :basic, :until(10)),
    :asks(:ann, :top, :blank),
    :runs(:lost_reply, :week),
    :runs(:nothing, :week),
  ]
  (events, was_warned) = ([each(choices), each(choices), each(choices)], each(false, true))
  with_office(() => {
    give_ann_the_only_seat()
    if was_warned { _ = run() }
    play([:asks(:ann, :pro, :until(6)), :runs(:nothing, :day)])
    play(events)
    finish()
  })
}

test "whatever someone asks for ahead, and does next, they aren't idle in it before they need it" {
  set_time_limit(120s)
  choices: List<Event> = [
    :uses(:ann, :basic),
    :asks(:ann, :basic, :blank),
    :asks(:ann, :top, :needed_by(20)),
    :runs(:nothing, :fortnight),
  ]
  (tier, trouble) = (each(TierName.all), each<Trouble>(:nothing, :lost_reply))
  (was_warned, events) = (each(false, true), [each(choices), each(choices)])
  with_office(() => {
    give_ann_the_only_seat()
    if was_warned { _ = run() }
    play([:asks(:ann, tier, :needed_by(120)), :runs(trouble, :day)])
    play(events)
    for _ in 0..2 { play([:runs(:nothing, :quarter), :runs(trouble, :quarter)]) }
    finish()
    expect Peers.seats.is_empty()
  })
}

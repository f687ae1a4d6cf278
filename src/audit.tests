import ./account { Use }
import ./contract { Count }
import ./order { Purchase, Reason, Reduction, TierCount }
import ./requests { Row }
import ./samples { basic, date, midnight, pro, sample_contract, top }

fn empty_order() -> Order {
  Order { version: 1, counts: [], changes: [], reductions: [] }
}

// Ann was warned on March 1 that she'd be moved from pro to basic, and the order does that.
data Demotion {
  since: Moment = Moment.epoch(),
  uses: List<Use> = [],
  staff: Staff = Staff {},
  is_warned: Bool = true,
  endings: List<Ending> = [],
  requests: List<Request> = [],
  to: Text = "basic",
  reason: Reason = :idle(Moment.epoch()),
  today: Text = "2027-03-15",
}

fn Demotion.passes(self) -> Bool {
  seat = Seat { holder: "ann", tier: pro, since: @since, uses: @uses }
  account = Account { version: 1, counts: [1, 1, 0], seats: Map.of_pairs([("ann", seat)]) }
  warning = Warning {
    to: "basic",
    unused_since: Moment.epoch(),
    sent: midnight("2027-03-01"),
    ends: midnight("2027-03-15"),
  }

  cut = Cut {
    user: "ann",
    from: pro,
    to: basic,
    last_needed: @since,
    warning: if @is_warned { warning } else { none },
  }

  order = Order {
    ..empty_order(),
    changes: [Change { user: "ann", from: "pro", to: @to, reason: @reason }],
  }

  is_fair_to_users(
    sample_contract(),
    account,
    @staff,
    [cut],
    @endings,
    @requests,
    order,
    midnight(@today),
  )
}

test "a loss passes only if it was asked for, or the warning is honored" {
  later = midnight("2027-03-02")
  request = Request { user: "ann", tier: basic, needed_by: none, rows: [] }
  expect Demotion {}.passes()
  expect Demotion { uses: [Use { tier: basic, at: later }] }.passes()
  expect Demotion { is_warned: false, requests: [request], reason: :requested }.passes()

  expect not Demotion { requests: [request], to: "none" }.passes()
  expect not Demotion { uses: [Use { tier: pro, at: later }] }.passes()
  expect not Demotion { since: later }.passes()
  expect not Demotion { is_warned: false }.passes()
  expect not Demotion { today: "2027-03-14" }.passes()
  expect not Demotion { to: "none" }.passes()
  expect not Demotion { reason: each(Reason.requested, Reason.idle(later)) }.passes()
  expect not Demotion { requests: [request], reason: :requested, to: "none" }.passes()
}

test "a request from someone who was warned passes only if they haven't used the tier since" {
  (asked, later) = (midnight("2027-03-02"), midnight("2027-03-02") + 1us)
  request = Request {
    user: "ann",
    tier: basic,
    needed_by: none,
    rows: [],
    unless_used_after: asked,
  }

  fair = Demotion { is_warned: false, requests: [request], reason: :requested_after_warning(asked) }
  expect Demotion {
    ..fair,
    uses: [Use { tier: pro, at: asked }, Use { tier: basic, at: later }],
  }.passes()

  expect not Demotion { ..fair, uses: [Use { tier: pro, at: later }] }.passes()
  expect not Demotion { ..fair, reason: :requested }.passes()
  expect not Demotion { ..fair, reason: :requested_after_warning(later) }.passes()
}

// Ann is given a pro seat by an order that buys this many. Nobody else has a seat.
fn passes(
  before: List<Count>,
  after: [Int],
  bought: Int,
  reductions: List<Reduction> = [],
) -> Bool {
  order = Order {
    ..empty_order(),
    counts: List.filled_by(3, rank => TierCount {
      tier: sample_contract().name_of(rank),
      seats: after[rank],
    }),
    changes: [Change { user: "ann", from: "none", to: "pro", reason: :requested }],
    purchases: [Purchase { tier: "pro", seats: bought, cost: 0 }],
    reductions,
  }

  buys_only_what_is_needed(
    sample_contract(),
    Account { version: 1, counts: before, seats: Map() },
    order,
  )
}

test "a purchase passes only if no suitable seat is spare" {
  expect passes([5, 0, 0], [5, 1, 0], bought: 1)
  expect passes([0, 1, 1], [0, 1, 1], bought: 0)

  expect not passes([0, 1, 0], [0, 2, 0], bought: 1)
  expect not passes([0, 0, 1], [0, 1, 1], bought: 1)
  expect not passes([0, 0, 1], [0, 1, 0], 1, [
    Reduction { from: "top", to: "none", seats: 1, saving: 0 },
  ])
  expect not passes([0, 1, 0], [0, 2, 0], bought: 0)
  expect not passes([0, 0, 0], [0, 0, 0], bought: 0)
}

test "in the window, a tier above someone's need passes only if it ends within its minimum" {
  (today, need, pro_seats, is_allowed) = each(
    ("2027-04-01", basic, 2, false),
    ("2027-04-01", basic, 1, true),
    ("2027-04-01", pro, 2, true),
    ("2027-03-01", basic, 2, true),
  )
  order = Order {
    ..empty_order(),
    counts: [TierCount { tier: "basic", seats: 0 }, TierCount { tier: "pro", seats: pro_seats }],
    changes: [Change { user: "ann", from: "top", to: "pro", reason: :requested }],
  }

  cut = Cut { user: "ann", from: top, to: need, last_needed: Moment.epoch(), warning: none }
  request = Request { user: "ann", tier: need, needed_by: none, rows: [] }
  now = midnight(today)
  expect renews_no_dearer_seat(sample_contract(), [cut], [], order, now) == is_allowed
  expect renews_no_dearer_seat(sample_contract(), [], [request], order, now) == is_allowed
}

fn listing_ann(person: Person) -> Staff {
  Staff { has_list: true, people: Map.of_pairs([("ann", person)]) }
}

// Ann is put on pro as March 2 begins.
fn may_have_pro(staff: Staff, held: Size?) -> Bool {
  var account = Account { version: 1, counts: [1, 1, 1], seats: Map() }
  if held is some(tier) {
    account.seats["ann"] = Seat { holder: "ann", tier, since: Moment.epoch(), uses: [] }
  }

  from = sample_contract().name_of(held)
  order = Order {
    ..empty_order(),
    changes: [Change { user: "ann", from, to: "pro", reason: :requested }],
  }

  gives_only_to_staff(sample_contract(), account, staff, order, midnight("2027-03-02"))
}

test "a gain passes only if it's for neither a leaver nor an unknown name" {
  leaver = listing_ann(Person { last_day: date("2027-03-01") })
  expect may_have_pro(Staff {}, none) and may_have_pro(listing_ann(Person {}), none)
  expect may_have_pro(listing_ann(Person { last_day: date("2027-03-02") }), none)
  expect may_have_pro(Staff { has_list: true }, basic) and may_have_pro(leaver, top)

  expect not may_have_pro(Staff { has_list: true }, none)
  expect not may_have_pro(leaver, none) and not may_have_pro(leaver, basic)
}

test "leaving takes a seat only after the listed day, from someone who hasn't been active since" {
  (day, next_day) = (date("2027-03-14"), midnight("2027-03-15"))
  staff = listing_ann(Person { last_day: day })
  fair = Demotion { staff, is_warned: false, to: "none", reason: :left(day) }
  expect Demotion {
    ..fair,
    since: next_day - 1us,
    uses: [Use { tier: pro, at: next_day - 1us }],
  }.passes()

  expect not Demotion { ..fair, uses: [Use { tier: basic, at: next_day }] }.passes()
  expect not Demotion { ..fair, since: next_day }.passes()
  expect not Demotion { ..fair, today: "2027-03-14" }.passes()
  expect not Demotion { ..fair, to: "basic" }.passes()
  expect not Demotion { ..fair, reason: :left(date("2027-03-13")) }.passes()
  expect not Demotion {
    ..fair,
    staff: each(Staff { has_list: true }, listing_ann(Person {})),
  }.passes()
}

test "a warning takes nothing from someone who is kept, unless they've left" {
  (today, yesterday) = (date("2027-03-15"), date("2027-03-14"))
  (person, passes) = each(
    (Person { keep: :always }, false),
    (Person { keep: :until(today) }, false),
    (Person { keep: :always, last_day: today }, false),
    (Person { keep: :until(yesterday) }, true),
    (Person { keep: :always, last_day: yesterday }, true),
  )
  expect Demotion { staff: listing_ann(person) }.passes() == passes
}

test "a request gets someone a seat only through its until" {
  (until, to, passes) = each<(time.Date?, Text, Bool)>(
    (none, "pro", true),
    (date("2027-03-02"), "pro", true),
    (date("2027-03-01"), "pro", false),
    (date("2027-03-01"), "none", true),
  )
  row = Row { id: "1", user: "ann", tier: "pro", needed_by: none, until }
  request = Request { user: "ann", tier: pro, needed_by: none, rows: [row] }
  change = Change { user: "ann", from: "basic", to, reason: :requested }
  order = Order { ..empty_order(), changes: [change] }
  expect meets_no_lapsed_request(sample_contract(), [request], order, midnight("2027-03-02"))
    == passes
}

test "an end date takes only the whole seat, once it's over, from someone with no open request" {
  day = date("2027-03-14")
  endings: List<Ending> = [Ending { user: "ann", from: pro, day }]
  fair = Demotion { endings, is_warned: false, to: "none", reason: :asked_until(day, none) }
  expect Demotion {
    ..fair,
    staff: listing_ann(Person { keep: :always }),
    uses: [Use { tier: pro, at: midnight("2027-03-15") }],
  }.passes()

  request = Request { user: "ann", tier: basic, needed_by: none, rows: [] }
  expect not Demotion { ..fair, requests: [request] }.passes()
  expect not Demotion { ..fair, today: "2027-03-14" }.passes()
  expect not Demotion { ..fair, to: "basic" }.passes()
  expect not Demotion { ..fair, endings: [] }.passes()
  expect not Demotion { ..fair, reason: :asked_until(date("2027-03-13"), none) }.passes()
}

test "the end date of someone who was warned passes only if they haven't used the seat since" {
  (day, warned) = (date("2027-03-14"), midnight("2027-03-01"))
  ending = Ending { user: "ann", from: pro, day, unless_used_after: warned }
  fair = Demotion { endings: [ending], to: "none", reason: :asked_until(day, warned) }
  expect Demotion { ..fair, uses: [Use { tier: pro, at: warned }] }.passes()

  expect not Demotion { ..fair, uses: [Use { tier: basic, at: warned + 1us }] }.passes()
  expect not Demotion { ..fair, reason: :asked_until(day, none) }.passes()
}

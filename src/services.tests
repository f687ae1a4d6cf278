// Fakes of the other servers, as they behave on a good day. They have their own types and their own
// copy of the sample contract's terms, so that they don't share the program's mistakes.
import json { Json }
import time
import server/scenarios { FakeResponse, PeerRequest, Peers, peer_address }
import ./samples { contract_json }

pub data FakeSeat { user: Text, tier: Text, since: Moment, last_used: Map<Text, Moment> }

data Subscription is Json { version: Int, counts: Map<Text, Int>, seats: List<FakeSeat> }

pub data Delivery { to: Text, subject: Text, body: Text, at: Moment }

// The subject ends with the tier that the user would be left with, or else with "reclaimed".
fn Delivery.level_left(self) -> Int {
  level(@subject.words().last() else panic("a message has a subject"))
}

pub data Ask { tier: Text, at: Moment, until: time.Date? }

fn Ask.is_over(self, now: Moment) -> Bool { @until is some(day) and day < time.date(now) }

data SeatChange { user: Text, tier: Text, unless_used_after: Moment? }

data FakeOrder is Json { version: Int, counts: Map<Text, Int>, seats: List<SeatChange> }

// Some stories add a tier called lite, or rename pro to plus.
pub table level(tier: Str) -> Int {
  "lite"          => 1
  "basic"         => 2
  "pro" or "plus" => 3
  "top"           => 4
  else            => 0
}

fn is_in_window(at: Moment) -> Bool {
  today = time.date(at)
  (today.month == 3 and today.day >= 21) or (today.month == 4 and today.day < 20)
}

fn FakeSeat.was_used_above(self, tier: Str, after: Moment) -> Bool {
  @last_used.any((used, at) => level(used) > level(tier) and at > after)
}

pub shared type Services {
  pub version: Int = 1,
  pub counts: Map<Text, Int> = Map.of_pairs([("basic", 2), ("pro", 1), ("top", 0)]),
  pub minimums: Map<Text, Int> = Map.of_pairs([("basic", 2), ("pro", 1), ("top", 0)]),
  pub seats: Map<Text, FakeSeat> = Map(),
  pub orders: Set<Text> = Set(),  // the ids of those that were carried out
  pub bought: Int = 0,
  pub refusal: FakeResponse? = none,            // what every order gets, if it's set
  pub asked_for: Map<Text, Ask> = Map(),        // each user's latest request
  pub deliveries: Map<Text, Delivery> = Map(),  // by idempotency key
  pub addressed: Set<Text> = Set(),             // everyone whom a message named, even if it failed
  pub bad_addresses: Map<Text, Int> = Map(),    // the status that each gets
  pub listed: Set<Text>? = none,                // everyone on the staff list, if there is one
  pub last_days: Map<Text, time.Date> = Map(),  // as the staff list has them
  pub keeps: Map<Text, time.Date> = Map(),      // likewise, with a far date for always
  pub came_back: Set<Text> = Set(),             // everyone who has used a seat after a warning
  pub held_from: Map<Text, Moment> = Map(),     // when an order gave each user a seat of any tier

  // Each holder's latest use of each tier that was ever shown, even if it has been cleared since.
  pub shown: Map<Text, Map<Text, Moment>> = Map(),

  // A leaver's request is closed unmet, which leaves the end date of one that it replaced.
  pub replaced: Map<Text, List<Ask>> = Map(),
  pub seen_to_have_left: Set<Text> = Set(),
}

pub Services is Peers {
  fn respond(edit self, request: PeerRequest) -> FakeResponse {
    if request.header("authorization") != "Bearer {request.peer}-token" {
      return FakeResponse { status: 401 }
    }

    // Easel stands for a second product, whose seats and usage happen to be the same.
    match request.route {
      ["GET", "subscriptions", "Sketchpad" | "Easel"] => @show(request.at)
      ["PUT", "subscriptions", "Sketchpad" | "Easel", "orders", id] => @take_order(id, request)
      ["GET", "subscriptions", "Sketchpad" | "Easel", "orders", id]
        if @orders.has(id) => FakeResponse {}
      ["POST", "messages"] => @deliver(request)
      else => FakeResponse { status: 404 }
    }
  }
}

fn Services.show(edit self, now: Moment) -> FakeResponse {
  for user, seat in @seats {
    if @has_left(user, now) { @seen_to_have_left.add(user) }
    for tier, at in seat.last_used { @shown.get_or_insert(user, Map())[tier] = at }
  }

  subscription = Subscription { version: @version, counts: @counts, seats: @seats.values() }
  FakeResponse { body: json.encode(subscription) }
}

fn Services.take_order(edit self, id: Str, request: PeerRequest) -> FakeResponse {
  if @refusal is some(refusal) { return refusal }
  order = json.try_decode<FakeOrder>(request.body) else panic("an order is well formed")
  was_used = order.seats.any(change => {
    change.unless_used_after is some(after)
      and @seats.get(change.user) is some(seat)
      and seat.was_used_above(change.tier, after)
  })

  if order.version != @version or was_used { return FakeResponse { status: 409 } }

  for change in order.seats { @change_seat(change, request.at) }
  var higher_lost = 0
  for tier in reverse @counts.keys().sorted_by(tier => level(tier)) {
    count = order.counts[tier]
    expect @held(tier) <= count
    if count < @counts[tier] { expect count >= @minimums[tier] and is_in_window(request.at) }
    if count > @counts[tier] { expect @held(tier) == count }

    // A tier also grows when seats are converted down to it, which isn't a purchase.
    bought = count - @counts[tier] - higher_lost
    higher_lost = max(-bought, 0)
    if bought > 0 {
      expect order.counts.all((other, seats) => level(other) < level(tier) or @held(other) == seats)
      @bought += bought
    }
  }

  @counts = order.counts
  @version += 1
  @orders.add(id)
  FakeResponse { status: 201 }
}

fn Services.was_asked_for(self, change: SeatChange, previous: FakeSeat?, now: Moment) -> Bool {
  latest = @asked_for.get(change.user) else return false
  if @follows_from(latest, change, previous, now) { return true }
  @seen_to_have_left.has(change.user)
    and @replaced.get(change.user) is some(asks)
    and asks.any(ask => ask.is_over(now) and @follows_from(ask, change, previous, now))
}

// If they were ever warned about this seat, their request has to be their last word. Once its
// `until` is over, it's for no seat.
fn Services.follows_from(
  self,
  ask: Ask,
  change: SeatChange,
  previous: FakeSeat?,
  now: Moment,
) -> Bool {
  is_overtaken = previous is some(seat)
    and seat.was_used_above(change.tier, ask.at)
    and @inbox(change.user).any(warning => {
      warning.at > seat.since and seat.was_used_above(change.tier, warning.at)
    })

  if not ask.is_over(now) {
    return level(change.tier) >= level(ask.tier) and not is_overtaken
  }

  was_warned_again = previous is some(seat) and @inbox(change.user).any(warning => {
    not ask.is_over(warning.at) and not seat.was_used_above("none", warning.at)
  })

  change.tier == "none" and (not is_overtaken or was_warned_again)
}

// Whether they would lose what they used after a warning, with no later warning, request or last
// day.
fn Services.ignores_a_use(self, change: SeatChange, now: Moment) -> Bool {
  user = change.user
  uses = @shown.get(user) else return false
  warnings = @inbox(user).filter(warning => warning.at > (@held_from.get(user) else Moment.epoch()))
  uses.any((tier, at) => {
    is_outweighed = warnings.any(warning => warning.at >= at + 24h * 90)
      or (@asked_for.get(user) is some(ask) and ask.at >= at)
      or (@has_left(user, now) and not @has_left(user, at))
    level(change.tier) < level(tier)
      and warnings.any(warning => warning.at < at)
      and not is_outweighed
  })
}

fn Services.change_seat(edit self, change: SeatChange, now: Moment) {
  if not @seats.has(change.user) { @held_from[change.user] = now }
  expect not @ignores_a_use(change, now)
  if level(change.tier) > level(@tier_of(change.user)) {
    expect not @has_left(change.user, now)
    expect not (@asked_for.get(change.user) is some(ask) and ask.is_over(now))
    if @listed is some(users) { expect users.has(change.user) or @seats.has(change.user) }
  }

  previous = @seats.swap_remove(change.user)
  if change.tier == "none" and previous is some(seat) and @is_gone(seat, now) {
    _ = @asked_for.swap_remove(change.user)
  } else if not @was_asked_for(change, previous, now) {
    seat = previous else panic("nobody is given a seat without asking")
    expect level(change.tier) < level(seat.tier) and not @is_excused(change.user, now)

    // They were told at least 14 days ago that they'd lose this much, and haven't needed it since.
    expect @inbox(change.user).any(warning => {
      warning.level_left() <= level(change.tier)
        and warning.at + 24h * 14 <= now
        and warning.at > seat.since
        and not seat.was_used_above(change.tier, warning.at)
    })

    // Nothing that they asked for before their seat was reclaimed can get them another.
    if change.tier == "none" { _ = @asked_for.swap_remove(change.user) }
  }

  if change.tier == "none" { return }
  @seats[change.user] = FakeSeat {
    user: change.user,
    tier: change.tier,
    since: now,
    last_used: Map(),
  }
}

pub fn Services.note_request(
  edit self,
  user: Str,
  tier: Str,
  at: Moment,
  until: time.Date? = none,
) {
  if @asked_for.get(user) is some(ask) {
    @replaced.get_or_insert(user, []).push(ask)
  } else {
    _ = @replaced.swap_remove(user)
  }

  @asked_for[user] = Ask { tier, at, until }
}

// Each row is `user,last_day,keep_until`.
pub fn Services.note_staff(edit self, rows: [Text]) {
  @listed = Set<Text>.of(rows.map(row => row.cut(',').0.lower_ascii()))
  @last_days = Map()
  @keeps = Map()
  for row in rows {
    [user, last_day, keep_until] = row.split(',').list() else panic("a row has three cells")
    if time.Date.parse(last_day) is some(day) { @last_days[user] = day }
    if time.Date.parse(keep_until.replace("always", "9999-12-31")) is some(day) {
      @keeps[user] = day
    }
  }
}

fn Services.has_left(self, user: Str, at: Moment) -> Bool {
  @last_days.get(user) is some(day) and day < time.date(at)
}

// They're kept, or their 90 idle days since then aren't over.
fn Services.is_excused(self, user: Str, now: Moment) -> Bool {
  not @has_left(user, now)
    and @keeps.get(user) is some(day)
    and time.days_between(day, time.date(now)) <= 90
}

// The holder has left, and has neither used the seat nor been given it since.
pub fn Services.is_gone(self, seat: FakeSeat, now: Moment) -> Bool {
  @has_left(seat.user, now)
    and not @has_left(seat.user, seat.since)
    and not seat.last_used.any((_, at) => @has_left(seat.user, at))
    and not (@came_back.has(seat.user)
      and @shown.get(seat.user) is some(uses)
      and uses.any((_, at) => @has_left(seat.user, at)))
}

pub fn Services.held(self, tier: Str) -> Int { @seats.count((_, seat) => seat.tier == tier) }

pub fn Services.tier_of(self, user: Str) -> Text { @seats.get(user)?.tier else "none" }

fn Services.deliver(edit self, request: PeerRequest) -> FakeResponse {
  key = request.header("idempotency-key") else panic("a message has a key")
  (to, subject, body) = (request.text_at("to"), request.text_at("subject"), request.text_at("body"))
  expect not (@seats.get(to) is some(seat) and @is_gone(seat, request.at))
  expect not @is_excused(to, request.at)
  @addressed.add(to)
  if @bad_addresses.get(to) is some(status) { return FakeResponse { status } }
  if not @deliveries.has(key) {
    @deliveries[key] = Delivery { to, subject, body, at: request.at }
  }

  FakeResponse { status: 202 }
}

pub fn Services.inbox(self, user: Str) -> List<Delivery> {
  @deliveries.values().filter(delivery => delivery.to == user)
}

pub fn Services.refuse_mail_to(edit self, user: Str, status: Int = 422) {
  @bad_addresses[user] = status
}

pub fn Services.accept_all_mail(edit self) { @bad_addresses.clear() }

pub fn Services.refuse_orders(edit self, status: Int, body: Str) {
  @refusal = FakeResponse { status, body }
}

pub fn Services.set_counts(edit self, basic: Int, pro: Int, top: Int) {
  @counts = Map.of_pairs([("basic", basic), ("pro", pro), ("top", top)])
  @version += 1
}

pub fn Services.set_minimums(edit self, basic: Int, pro: Int, top: Int) {
  @minimums = Map.of_pairs([("basic", basic), ("pro", pro), ("top", top)])
}

pub fn Services.add_tier(edit self, tier: Str) {
  @counts[tier] = 0
  @minimums[tier] = 0
  @version += 1
}

// No seat of that tier may have been used.
pub fn Services.rename_tier(edit self, from: Str, to: Str) {
  @counts[to] = @counts.swap_remove(from) else panic("that's a tier")
  @minimums[to] = @minimums.swap_remove(from) else panic("that's a tier")
  for _, edit seat in @seats {
    if seat.tier == from { seat.tier = to }
  }

  @version += 1
}

// Gives the user a seat that they've had for years and never used.
pub fn Services.give(edit self, user: Str, tier: Str) {
  @seats[user] = FakeSeat { user, tier, since: Moment.epoch(), last_used: Map() }
  @version += 1
}

// An administrator gives one user's seat to another, at the vendor.
pub fn Services.hand_over(edit self, from: Str, to: Str) {
  seat = @seats.swap_remove(from) else panic("only a holder can hand a seat over")
  @seats[to] = FakeSeat { ..seat, user: to }
  @version += 1
}

pub fn Services.change_by_hand(edit self, user: Str, tier: Str, at: Moment) {
  @seats[user] = FakeSeat { user, tier, since: at, last_used: Map() }
  @version += 1
}

pub fn Services.clear_uses(edit self, user: Str) { @seats[user].last_used.clear() }

// For a story that takes every record of these uses out of the ledger, so that none can count.
pub fn Services.forget_uses(edit self, user: Str) { _ = @shown.swap_remove(user) }

pub fn Services.remove_by_hand(edit self, user: Str) {
  _ = @seats.swap_remove(user)
  _ = @asked_for.swap_remove(user)
  @version += 1
}

pub fn Services.record_use(edit self, user: Str, tier: Str, at: Moment) {
  edit seat = @seats.get(user) else panic("only a holder can use a seat")
  seat.last_used[tier] = at
  if @inbox(user).any(warning => warning.at < at) { @came_back.add(user) }
}

// Runs a story on a machine that has the sample contract in office/.
pub fn with_office(main: concurrent fn() -> u8, story: fn()) {
  settings: [Str] = [
    "VENDOR_URL={peer_address("vendor")}",
    "VENDOR_TOKEN=vendor-token",
    "MESSAGES_URL={peer_address("messages")}",
    "MESSAGES_TOKEN=messages-token",
  ]
  files: [(Str, [u8])] = [("office/contract.json", contract_json)]
  scenarios.run(main, autostart: false, settings: settings, files: files, story)
}

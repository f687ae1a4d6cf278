import time
import ./account { Seat }
import ./contract { Count, Money }
import ./idle { Warning }
import ./samples { basic, midnight, pro, sample_contract, top }

// An office. The sample contract's minimums are two basic seats and one pro seat.
type Scene {
  now: Moment,
  account: Account,
  contract: Contract = sample_contract(),
  staff: Staff = Staff {},
  cuts: List<Cut> = [],
  endings: List<Ending> = [],
  requests: List<Request> = [],
}

fn scene(today: Str, counts: List<Count>) -> Scene {
  Scene { now: midnight(today), account: Account { version: 7, counts, seats: Map() } }
}

fn in_window(counts: List<Count>) -> Scene { scene("2027-04-01", counts) }

fn before_window(counts: List<Count>) -> Scene { scene("2027-03-01", counts) }

fn Scene.holds(edit self, user: Str, tier: Rank) {
  @account.seats[user] = Seat { holder: user, tier, since: Moment.epoch(), uses: [] }
}

// Adds a holder who needs only `to`, and whose notice has this many days left.
fn Scene.warned(edit self, user: Str, from: Rank, to: Rank?, days_left: Int = 0) {
  @holds(user, from)
  ends = @now + 24h * days_left
  sent = ends - 24h * 14
  warning = Warning { to: sample_contract().name_of(to), unused_since: sent - 24h * 90, sent, ends }
  @cuts.push(Cut { user, from, to, last_needed: Moment.epoch(), warning })
}

fn Scene.asks(edit self, user: Str, tier: Rank?, days_to_spare: Int? = none) {
  needed_by = days_to_spare.map(days => time.date(@now + 24h * days))
  row = Row { id: "{@requests.size}", user, tier: sample_contract().name_of(tier), needed_by }
  @requests.push(Request { user, tier, needed_by, rows: [row] })
}

fn Scene.leaves(edit self, user: Str, days_left: Int) {
  @staff.people[user] = staff.Person { last_day: time.date(@now + 24h * days_left) }
}

fn Scene.plan(self) -> Plan {
  make_plan(@contract, @account, @staff, @cuts, @endings, @requests, @now)
}

fn Plan.counts(self) -> List<Int> { @order.counts.map(count => count.seats) }

fn Plan.moves(self) -> List<Text> {
  @order.changes.map(change => "{change.user}: {change.from} to {change.to}")
}

// ## Reclaiming and returning

test "a seat is reclaimed only when its notice is over" {
  var office = before_window([2, 1, 0])
  office.warned("ann", basic, none)
  office.warned("bob", basic, none, days_left: 1)
  expect office.plan().moves() == ["ann: basic to none"]
}

test "in the window, free seats are returned down to the minimum" {
  var office = in_window([5, 3, 1])
  office.holds("ann", pro)
  office.holds("bob", pro)
  office.warned("cat", top, none)
  plan = office.plan()
  expect plan.counts() == [2, 2, 0] and plan.deferred.is_empty()
  expect plan.order.reductions == [
    Reduction { from: "basic", to: "none", seats: 3, saving: 300 },
    Reduction { from: "pro", to: "none", seats: 1, saving: 250.50 },
    Reduction { from: "top", to: "none", seats: 1, saving: 1000 },
  ]
}

test "outside the window, the reductions that it would allow are put off" {
  plan = before_window([5, 3, 1]).plan()
  expect plan.counts() == [5, 3, 1] and plan.order.is_empty()
  expect plan.deferred == in_window([5, 3, 1]).plan().order.reductions
}

test "a count that's already below the minimum is left alone" {
  plan = in_window([1, 0, 0]).plan()
  expect plan.counts() == [1, 0, 0] and plan.order.is_empty()
}

// ## Requests

test "the cheapest suitable seat is reused as it is, before the window" {
  var office = before_window([0, 2, 1])
  office.holds("ann", pro)
  office.asks("bob", basic)
  expect office.plan().moves() == ["bob: none to pro"]
  expect office.plan().deferred == [Reduction { from: "top", to: "none", seats: 1, saving: 1000 }]
}

test "in the window, a dearer seat that's reused is converted, which isn't a purchase" {
  var office = in_window([0, 2, 1])
  office.holds("ann", pro)
  office.asks("bob", basic)
  plan = office.plan()
  expect plan.moves() == ["bob: none to basic"] and plan.counts() == [1, 1, 0]
  expect plan.order.purchases.is_empty()
  expect plan.order.reductions == [
    Reduction { from: "pro", to: "basic", seats: 1, saving: 150.50 },
    Reduction { from: "top", to: "none", seats: 1, saving: 1000 },
  ]
}

test "only as many people are left on a dearer tier as its minimum pays for" {
  var office = in_window([0, 3, 0])
  for user in ["ann", "bob", "cat"] { office.asks(user, basic) }
  expect office.plan().held == [2, 1, 0] and office.plan().counts() == [2, 1, 0]
}

test "a lower tier isn't suitable, so a seat is bought" {
  var office = before_window([2, 0, 0])
  office.asks("ann", pro)
  office.asks("bob", pro)
  expect office.plan().order.purchases == [Purchase { tier: "pro", seats: 2, cost: 501 }]
  expect office.plan().counts() == [2, 2, 0]
}

test "seats that are reclaimed, given up or left by an upgrade are reused at once" {
  var office = before_window([3, 1, 0])
  for user in ["x", "y", "z"] { office.asks(user, basic) }
  office.warned("ann", basic, none)
  office.holds("bob", basic)
  office.asks("bob", none)
  office.holds("cat", basic)
  office.asks("cat", pro)
  expect office.plan().counts() == [3, 1, 0] and office.plan().held == [3, 1, 0]
  expect office.plan().order.requests.size == 5
}

test "if one of two people has to be bought a seat, it's the cheaper seat" {
  var office = before_window([0, 1, 0])
  office.asks("ann", basic)
  office.asks("bob", pro)
  expect office.plan().moves() == ["bob: none to pro", "ann: none to basic"]
}

test "a request for what someone already has is closed with no change" {
  var office = before_window([2, 1, 0])
  office.holds("ann", pro)
  office.asks("ann", pro)
  office.asks("bob", none)
  expect office.plan().order.is_empty() and office.plan().order.requests.size == 2
}

// ## Waiting

fn Plan.waiting_users(self) -> List<Text> { @waiting.map(request => request.user) }

test "a request waits for a seat under notice, if that ends before the day that it's needed" {
  var office = before_window([0, 1, 0])
  office.warned("ann", pro, none, days_left: 5)
  (days_to_spare, waits) = each<(Int?, Bool)>((none, true), (6, true), (5, false), (-30, false))
  office.asks("bob", each(basic, pro), days_to_spare)
  expect office.plan().waiting_users().has("bob") == waits
  expect office.plan().order.purchases.is_empty() == waits
  expect office.plan().order.requests.is_empty() == waits
}

test "only one request waits for each seat, and only for a suitable one" {
  var office = before_window([1, 1, 0])
  office.warned("ann", pro, none, days_left: 5)
  office.warned("bob", basic, none, days_left: 5)
  office.asks("cat", pro)
  office.asks("dan", pro)
  expect office.plan().waiting_users() == ["cat"] and office.plan().counts() == [1, 2, 0]
}

test "the most urgent request gets the free seat, and the next gets the soonest" {
  var office = before_window([3, 0, 0])
  office.warned("ann", basic, none, days_left: 9)
  office.warned("bob", basic, none, days_left: 2)
  office.asks("patient", basic)
  office.asks("soon", basic, 4)
  office.asks("urgent", basic, 0)
  expect office.plan().moves() == ["urgent: none to basic"] and office.plan().counts() == [3, 0, 0]
}

// ## Moving down

// Ann and Bob have the two pro seats, and Ann is due to move down to basic.
fn with_light_user(take office: Scene) -> Scene {
  office.warned("ann", pro, basic)
  office.holds("bob", pro)
  office
}

test "someone moves down into a free seat at any time" {
  plan = with_light_user(before_window([1, 2, 0])).plan()
  expect plan.moves() == ["ann: pro to basic"] and plan.counts() == [1, 2, 0]
  expect plan.deferred == [Reduction { from: "pro", to: "none", seats: 1, saving: 250.50 }]
}

test "someone moves down to a tier in between if the one that they need has no free seat" {
  var office = before_window([0, 1, 1])
  office.warned("ann", top, basic)
  expect office.plan().moves() == ["ann: top to pro"]
}

test "with no cheaper seat free, a move down converts the seat, and so waits for the window" {
  conversion = Reduction { from: "pro", to: "basic", seats: 1, saving: 150.50 }
  early = with_light_user(before_window([0, 2, 0])).plan()
  expect early.order.is_empty() and early.deferred == [conversion]

  plan = with_light_user(in_window([0, 2, 0])).plan()
  expect plan.moves() == ["ann: pro to basic"] and plan.counts() == [1, 1, 0]
  expect plan.order.reductions == [conversion] and plan.order.purchases.is_empty()
}

test "nobody is moved out of a seat that the minimum keeps paid for" {
  var office = in_window([each(0, 1), 1, 0])
  office.warned("ann", pro, basic)
  expect office.plan().order.is_empty()
}

test "a request takes a light user's seat, so that only a cheaper one is bought" {
  var office = with_light_user(before_window([1, 2, 0]))
  office.warned("dan", basic, none, days_left: 3)
  office.asks("cat", pro)
  expect office.plan().moves() == ["cat: none to pro", "ann: pro to basic"]
  expect office.plan().counts() == [2, 2, 0]
}

test "a request waits for an unused seat, even if a light user's notice ends sooner" {
  var office = before_window([0, 2, 0])
  office.warned("ann", pro, basic, days_left: each(0, 1))
  office.warned("bob", pro, none, days_left: 9)
  office.asks("cy", pro, each<Int?>(none, 10))
  expect office.plan().order.is_empty() and office.plan().waiting_users() == ["cy"]
}

test "a request waits for a light user's seat if an unused one would come too late" {
  var office = before_window([0, 2, 0])
  office.warned("ann", pro, basic, days_left: 1)
  office.warned("bob", pro, none, days_left: 9)
  office.asks("cy", pro, 9)
  expect office.plan().order.is_empty() and office.plan().waiting_users() == ["cy"]
}

test "a request doesn't wait if a light user's move to a free seat leaves it one" {
  var office = before_window([1, 2, 0])
  office.warned("ann", pro, basic)
  office.warned("bob", pro, none, days_left: 9)
  office.asks("cy", pro)
  expect office.plan().moves() == ["ann: pro to basic", "cy: none to pro"]

  office.asks("dee", basic)
  expect office.plan().moves() == ["dee: none to basic"] and office.plan().counts() == [1, 2, 0]
}

test "the seat of an idle holder who asked to move down goes to one request only" {
  is_urgent = each(false, true)
  var office = before_window([0, 0, 1])
  office.warned("ann", top, none, days_left: 9)
  office.asks("ann", basic)
  office.asks("cy", top, if is_urgent { 0 } else { 10 })
  office.asks("dee", top)
  expect office.plan().waiting_users().size == if is_urgent { 0 } else { 2 }
  expect office.plan().counts() == [if is_urgent { 1 } else { 0 }, 0, 2]
}

test "nobody waits for an idle holder who can move down, into a free seat or by the window" {
  var office = each(before_window([1, 0, 1]), in_window([0, 0, 1]))
  office.warned("ann", top, none, days_left: 9)
  office.asks("ann", basic)
  office.asks("cy", top)
  expect office.plan().moves() == ["cy: none to top", "ann: top to basic"]
}

test "an upgrade and a downgrade swap seats" {
  var office = with_light_user(before_window([1, 2, 0]))
  office.holds("cat", basic)
  office.asks("cat", pro)
  expect office.plan().moves() == ["cat: basic to pro", "ann: pro to basic"]
  expect office.plan().counts() == [1, 2, 0]
}

test "a request for a lower tier needs no notice, and stays open until it's met" {
  is_free = each(false, true)
  var office = before_window([if is_free { 1 } else { 0 }, 0, 1])
  office.holds("ann", top)
  office.asks("ann", basic)
  expect office.plan().moves().has("ann: top to basic") == is_free
  expect office.plan().waiting_users().is_empty() == is_free
}

test "a request for a lower tier is closed if the minimum keeps the seat paid for anyway" {
  var office = before_window([2, 1, 0])
  office.holds("ann", pro)
  office.asks("ann", basic)
  expect office.plan().order.is_empty() and office.plan().order.requests.size == 1
}

test "someone moves down from a tier that the same order lifts above its minimum" {
  var office = in_window([0, 1, 1])
  office.holds("ann", pro)
  office.asks("ann", basic)
  office.warned("bob", top, pro)
  expect office.plan().moves().sorted() == ["ann: pro to basic", "bob: top to pro"]
  expect office.plan().counts() == [1, 1, 0]
}

test "a request for a lower tier isn't closed because someone else may move down later" {
  var office = before_window([0, 2, 0])
  for user in ["ann", "bob"] {
    office.holds(user, pro)
    office.asks(user, basic)
  }

  expect office.plan().waiting_users() == ["ann", "bob"]
}

test "a request to move down is met during its user's notice, and closed unmet after it" {
  (days_left, move) = each((1, "ann: top to basic"), (0, "ann: top to none"))
  var office = in_window([0, 0, 1])
  office.warned("ann", top, none, days_left)
  office.asks("ann", basic)
  expect office.plan().moves() == [move] and office.plan().order.requests.size == 1
}

test "the minimum doesn't close the request of someone who is under notice" {
  var office = before_window([0, 1, 0])
  office.warned("ann", pro, none, days_left: 1)
  office.asks("ann", basic)
  expect office.plan().waiting_users() == ["ann"]
}

// ## People who are about to leave

test "a request waits for a last day that's within the notice, and before the day that it's needed" {
  (days_left, days_to_spare, waits) = each<(Int, Int?, Bool)>(
    (0, none, true),
    (0, 1, true),
    (0, 0, false),
    (14, 15, true),
    (14, 14, false),
    (15, none, false),
  )
  var office = before_window([0, 1, 0])
  office.holds("ann", pro)
  office.leaves("ann", days_left)
  office.asks("cy", each(basic, pro), days_to_spare)
  expect office.plan().order.is_empty() == waits
}

test "only one request waits for a seat that's under notice too, and until the sooner end" {
  (notice_left, days_left, to) = each<(Int, Int, Rank?)>((2, 9, none), (9, 2, none), (9, 2, basic))
  var office = before_window([0, 1, 0])
  office.warned("ann", pro, to, notice_left)
  office.leaves("ann", days_left)
  office.asks("cy", pro, 3)
  office.asks("dee", pro)
  expect office.plan().waiting_users() == ["cy"] and office.plan().counts() == [0, 2, 0]
}

test "nobody waits for the seat of someone who gives it up, or moves up, before they leave" {
  wanted = each<Rank?>(none, top)
  var office = before_window([0, 1, 1])
  office.holds("ann", pro)
  office.leaves("ann", 5)
  office.asks("ann", wanted)
  for user in ["cy", "dee", "eve"] { office.asks(user, pro) }
  expect office.plan().waiting.is_empty()
}

test "a light user who is about to leave isn't moved down at a cost while a request waits" {
  var office = each(before_window([0, 0, 1]), in_window([0, 0, 1]))
  office.warned("ann", top, basic)
  office.leaves("ann", 5)
  office.asks("cy", top)
  expect office.plan().order.is_empty() and office.plan().waiting_users() == ["cy"]

  office.account.counts[basic] = 1
  expect office.plan().moves().sorted() == ["ann: top to basic", "cy: none to top"]
}

// ## Any office

type Tier = Int where 0 <= it <= 2
type Few = Int where 0 <= it <= 3

type Person =
  | holder(Tier)
  | idler(from: Tier, to: Tier?, days_left: Few)
  | asker(from: Tier?, to: Tier?, days_to_spare: Few?)
  | idle_asker(from: Tier, to: Tier, days_left: Few)  // idle, after asking to move down
  | finisher(Tier)                                    // past their end date

fn any_office(people: [Person], free: [Few; 3], minimums: [Few; 3], is_open: Bool) -> Scene {
  var office = if is_open { in_window([]) } else { before_window([]) }
  office.contract = Contract {
    ..office.contract,
    tiers: List.filled_by(3, rank => contract.Tier {
      ..office.contract.tiers[rank],
      minimum: minimums[rank],
    }),
  }

  for at, person in people {
    user = "user{at}"
    match person {
      :holder(tier) => office.holds(user, tier)
      :finisher(from) => {
        office.holds(user, from)
        office.endings.push(Ending { user, from, day: time.date(office.now - 24h) })
      }
      :idler(from, to, days) =>
        office.warned(user, from, if covers(to, from) { none } else { to }, days)
      :idle_asker(from, to, days) => {
        office.warned(user, from, none, days)
        if to < from { office.asks(user, to) }
      }
      :asker(from, to, days) => {
        if from is some(tier) { office.holds(user, tier) }
        office.asks(user, to, days)
      }
    }
  }

  office.account.counts = List.filled_by(3, rank => office.account.held(rank) + free[rank])
  office
}

// Gives people last days by position, where 0 is yesterday. A run finds no cut or ending for
// someone who has left, and closes their request unless it's for none.
fn with_last_days(take office: Scene, last_days: [Few?]) -> Scene {
  for at, last_day in last_days {
    days = last_day else continue
    user = "user{at}"
    office.leaves(user, days - 1)
    if days > 0 { continue }
    office.cuts.retain(cut => cut.user != user)
    office.endings.retain(ending => ending.user != user)
    office.requests.retain(request => request.user != user or request.tier is none)
  }

  office
}

// The seats that are to come free, by holder, and whether each is to be given up altogether.
fn Scene.coming_seats(self) -> Map<Text, (Rank, Bool)> {
  var coming = Map<Text, (Rank, Bool)>()
  for cut in @cuts {
    if not cut.is_due(@now) { coming[cut.user] = (cut.from, cut.to is none) }
  }

  for user, _ in @staff.people {
    if @account.tier_of(user) is some(tier) { coming[user] = (tier, true) }
  }

  coming
}

// Someone may be kept where they are for a request that's waiting for their seat.
fn Scene.is_awaited(self, plan: Plan, user: Str) -> Bool {
  (held, _) = @coming_seats().get(user) else return false
  plan.waiting.any(other => {
    other.tier is some(need) and need <= held and not covers(@account.tier_of(other.user), need)
  })
}

// Judges who waits by the seats that are still under notice once the order is done.
fn expect_sound_waits(office: Scene, plan: Plan) {
  changed = Set.of(plan.order.changes.map(change => change.user))
  coming = office.coming_seats().filter((user, _) => not changed.has(user)).values()
  wanting = office.requests.filter(request => {
    request.tier is some(need) and not covers(office.account.tier_of(request.user), need)
  })

  waiting = wanting.filter(request => not changed.has(request.user))

  for rank in 0..3 {
    // There's a seat to come for each of them.
    expect waiting.count(request => covers(request.tier, rank))
      <= coming.count(((tier, _)) => tier >= rank)

    // If an unused seat is coming that nobody waits for, nothing that it would do for is bought,
    // unless someone is in a hurry or needs a higher tier.
    is_unclaimed = coming.count(((tier, is_unused)) => is_unused and tier >= rank) > waiting.size
    if is_unclaimed
        and wanting.all(one => one.needed_by is none and not covers(one.tier, rank + 1)) {
      expect plan.order.purchases.is_empty()
    }
  }
}

// Making the plan also runs the audit, which panics at a bad one.
fn expect_sound_plan(office: Scene) {
  is_open = office.contract.is_window_open(office.now)
  plan = office.plan()
  changes = Map.of(plan.order.changes, change => (change.user, change))
  expect changes.size == plan.order.changes.size
  expect plan.order.changes.all(change => change.from != change.to)
  expect_sound_waits(office, plan)

  for cut in office.cuts {
    if cut.is_due(office.now) and cut.to is none { expect changes.get(cut.user)?.to == "none" }
  }

  for ending in office.endings { expect changes.get(ending.user)?.to == "none" }

  for user, _ in office.account.seats {
    has_left = office.staff.last_day(user) is some(day) and day < time.date(office.now)
    expect has_left == (changes.get(user)?.reason is some(:left(_)))
  }

  // The claim that no free seat is kept relies on the plan's own count of those that are held.
  var tiers = Map<Text, Rank?>()
  for user, seat in office.account.seats { tiers[user] = seat.tier }
  for user, change in changes { tiers[user] = office.contract.rank_of(change.to) }
  expect plan.held == List.filled_by(3, rank => tiers.count((_, tier) => tier == rank))

  // Nobody who is moving down is moved up, and no tier gains a seat that stays free.
  for cut in office.cuts { expect not covers(tiers[cut.user], cut.from + 1) }
  for request in office.requests {
    held = office.account.tier_of(request.user) else continue
    if not covers(request.tier, held) { expect not covers(tiers[request.user], held + 1) }
  }

  for rank, count in plan.counts() {
    expect count <= max(office.account.counts[rank], plan.held[rank])
  }

  // The claims would let an order close a request without meeting it.
  for request in office.requests {
    is_closed = plan.order.requests.has(request.rows[0])
    expect is_closed != plan.waiting.has(request)
    if office.cuts.any(cut => cut.user == request.user and cut.is_due(office.now)) {
      expect is_closed
    } else if is_closed and request.tier is some(need) {
      expect tiers.get(request.user) is some(tier) and covers(tier, need)
    }
  }

  // Someone waits for more than they have only if nothing suitable is free, and they have the time.
  for request in plan.waiting {
    need = request.tier else panic("giving up a seat never waits")
    if covers(office.account.tier_of(request.user), need) { continue }
    for rank in need..3 { expect plan.held[rank] == plan.counts()[rank] }
    expect request.needed_by != time.date(office.now)
  }

  // Only a tier that ends at its minimum keeps someone who could leave it. Before the window they
  // may wait, but their request isn't closed.
  is_at_minimum = List.filled_by(3, rank => plan.held[rank] <= office.contract.tiers[rank].minimum)
  for cut in office.cuts {
    if is_open and cut.is_due(office.now) and not changes.has(cut.user) {
      expect is_at_minimum[cut.from] or office.is_awaited(plan, cut.user)
    }
  }

  for request in office.requests {
    held = office.account.tier_of(request.user) else continue
    if changes.has(request.user) or covers(request.tier, held) { continue }
    if office.is_awaited(plan, request.user) and plan.waiting.has(request) { continue }
    if is_open or not plan.waiting.has(request) { expect is_at_minimum[held] }
  }

  // The reported amounts add up to the change in the yearly bill.
  var change: Money = 0
  for rank, tier in office.contract.tiers {
    change += sample_contract().price_of(rank) * (plan.counts()[rank] - office.account.counts[rank])
    if is_open {
      expect plan.counts()[rank] <= max(plan.held[rank], tier.minimum)
    }
  }

  expect change
    == plan.order.purchases.sum(line => line.cost) - plan.order.reductions.sum(line => line.saving)
}

test "any office gets a plan that passes the audit, and leaves nothing undone" (
  people: List<Person>,
  free: [Few; 3],
  minimums: [Few; 3],
  is_open: Bool,
) {
  expect_sound_plan(any_office(people, free, minimums, is_open))
}

test "any office in which people have left, or are about to, gets a sound plan" (
  people: List<(Person, Few?)>,
  free: [Few; 3],
  minimums: [Few; 3],
  is_open: Bool,
) {
  office = any_office(people.map(pair => pair.0), free, minimums, is_open)
  expect_sound_plan(with_last_days(office, people.map(pair => pair.1)))
}

test "the plan is sound for every small office in which a request may wait for a last day" {
  holders: List<Person> = [
    :holder(pro),
    :idler(pro, none, 2),
    :idler(pro, basic, 0),
    :idler(top, pro, 1),
    :asker(basic, pro, none),
    :asker(pro, top, 0),
    :asker(top, basic, none),
    :idle_asker(top, pro, 1),
  ]
  (first, second, is_open) = (each(0..3), each(0..3), each(false, true))
  askers: List<Person> = [:asker(none, first, none), :asker(none, second, none)]
  stocks: List<[Few; 3]> = [[0, 0, 0], [1, 0, 0], [0, 1, 0]]
  schedules: List<[Few?; 2]> = [[2, none], [2, 0], [2, 3]]
  for one in holders {
    for other in holders {
      for free in stocks {
        office = any_office([one, other] + askers, free, [0, 0, 0], is_open)
        for last_days in schedules { expect_sound_plan(with_last_days(office, last_days)) }
      }
    }
  }
}

// Generated offices seldom have several people moving down through a tier that's near its minimum.
test "the plan is sound for every small office in which three people may move down" {
  var movers = List<Person>()
  for (from, to) in [(pro, basic), (top, basic), (top, pro)] {
    movers.extend([:idler(from, to, 0), :asker(from, to, none)])
  }

  people = [each(movers), each(movers), each(movers)]
  is_open = each(false, true)
  stocks: List<[Few; 3]> = [[0, 0, 0], [1, 0, 0], [0, 1, 0], [1, 1, 0]]
  floors: List<[Few; 3]> = [[0, 1, 0], [0, 2, 0], [0, 0, 1], [1, 1, 1]]
  for free in stocks {
    for minimums in floors {
      expect_sound_plan(any_office(people, free, minimums, is_open))
    }
  }
}

test "the plan is sound for every small office in which dearer seats are free in the window" {
  choices: List<Person> = [
    :asker(none, basic, none),
    :asker(none, pro, none),
    :asker(basic, pro, none),
    :asker(top, basic, none),
    :idler(pro, basic, 0),
    :idler(top, pro, 0),
  ]
  people = [each(choices), each(choices), each(choices)]
  stocks: List<[Few; 3]> = [[0, 0, 1], [0, 1, 1], [1, 0, 2], [0, 2, 0]]
  floors: List<[Few; 3]> = [[0, 0, 0], [0, 1, 0], [0, 0, 1], [2, 1, 0], [1, 2, 2]]
  for free in stocks {
    for minimums in floors {
      expect_sound_plan(any_office(people, free, minimums, is_open: true))
    }
  }
}

test "the plan is sound for every small office in which a request may wait or take someone's seat" {
  askers: List<Person> = [
    :asker(none, basic, none),
    :asker(none, pro, none),
    :asker(none, pro, 0),
    :asker(basic, pro, none),
    :asker(pro, top, none),
    :holder(basic),
  ]
  holders: List<Person> = [
    :idler(pro, none, 2),
    :idler(top, none, 2),
    :idler(pro, basic, 0),
    :idler(top, pro, 0),
    :idler(pro, basic, 1),
    :idle_asker(pro, basic, 1),
    :idle_asker(top, basic, 3),
  ]
  (first, second, is_open) = (each(askers), each(askers), each(false, true))
  stocks: List<[Few; 3]> = [[0, 0, 0], [1, 0, 0], [0, 1, 0]]
  for one in holders {
    for other in holders {
      for free in stocks {
        expect_sound_plan(any_office([first, second, one, other], free, [0, 0, 0], is_open))
      }
    }
  }
}

// Long random searches found these three.
test "the plan is sound for three offices in which idle holders have asked to move down" {
  (wants_basic, wants_pro, wants_top): (Person, Person, Person) =
    (:asker(none, basic, none), :asker(none, pro, none), :asker(none, top, none))
  (to_basic, to_pro): (Person, Person) = (:idle_asker(top, basic, 1), :idle_asker(top, pro, 1))
  upgrade: Person = :asker(pro, top, none)
  expect_sound_plan(any_office([to_basic, wants_top, wants_basic], [0, 0, 1], [0, 0, 1], true))

  crowd = [wants_top, to_basic, upgrade, :idle_asker(top, basic, 3), to_pro]
  expect_sound_plan(any_office(crowd, [1, 2, 0], [0, 1, 2], true))

  light: Person = :idler(top, pro, 0)
  throng = [
    upgrade,
    light,
    wants_pro,
    to_pro,
    wants_basic,
    :asker(basic, pro, none),
    upgrade,
    to_basic,
  ]
  expect_sound_plan(any_office(throng, [1, 0, 0], [2, 0, 1], false))
}

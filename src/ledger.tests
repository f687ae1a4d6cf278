import ./account { Seat }
import ./samples { basic, midnight, pro, sample_contract }

fn row(id: Str, user: Str, tier: Str) -> Row { Row { id, user, tier, needed_by: none } }

test "all of an order's rows are closed, and only each user's last was met" {
  var ledger = Ledger {}
  rows = [row("9", "ann", "pro"), row("2", "bob", "pro"), row("3", "ann", "basic")]
  ledger.close(rows, midnight("2027-03-01"))
  expect ledger.closed.map((id, closed) => "{id} {closed.was_met}")
    == ["9 false", "2 true", "3 true"]
}

test "a request that an earlier release closed still counts as met" {
  saved = `{"closed": {"1": {"user": "ann", "tier": "pro", "at": "2027-01-01T00:00:00Z"}}}`
  expect json.decode_saved<Ledger>(saved).closed["1"].was_met
}

test "an order that an earlier release left in doubt sets no end date" {
  var ledger = json.decode_saved<Ledger>(`
    {"unconfirmed": [{"id": "a", "at": "2027-01-01T00:00:00Z", "order": {
      "version": 1, "counts": [], "changes": [], "reductions": [],
      "requests": [{"id": "1", "user": "ann", "tier": "pro", "needed_by": "2027-02-01"}]}}]}
    `)
  ledger.settle(ledger.unconfirmed[0], was_carried_out: true)
  expect ledger.closed["1"].was_met and ledger.end_dates.is_empty()
}

test "an older ledger's two records of an open row become one, even if either is missing" {
  var ledger = json.decode_saved<Ledger>(`
    {"filed_after": {"1": "2027-01-01T00:00:00Z", "3": "2027-01-03T00:00:00Z"}, "open_rows": {
      "1": {"user": "ann", "tier": "pro", "first_found": "2027-02-01T00:00:00Z"},
      "2": {"user": "ann", "tier": "pro", "first_found": "2027-02-01T00:00:00Z"}}}
    `)
  ledger.upgrade()
  found = OpenRow { user: "ann", tier: "pro", first_found: midnight("2027-02-01") }
  expect ledger.open_rows.values() == [
    OpenRow { ..found, filed_after: midnight("2027-01-01") },
    found,
    OpenRow { filed_after: midnight("2027-01-03") },
  ]
  expect json.decode_saved<Ledger>(json.encode(ledger)).open_rows == ledger.open_rows
}

test "no part of a request that's called off was met" {
  var ledger = Ledger {}
  rows = [row("1", "ann", "pro"), row("2", "ann", "basic")]
  ledger.call_off(rows, Moment.epoch())
  expect ledger.closed.map((_, closed) => closed.was_met) == [false, false]
}

test "someone counts as warned until they have no seat" {
  var ledger = Ledger { warned: Set<Text>.of(["ann", "bob"]) }
  seat = Seat { holder: "bob", tier: basic, since: Moment.epoch(), uses: [] }
  _ = ledger.note_warned(
    Account { version: 1, counts: [1], seats: Map.of_pairs([("bob", seat)]) },
    [],
  )
  expect ledger.warned.keys() == ["bob"]
}

test "a row keeps the time before it was first found, until it's closed" {
  var ledger = Ledger { requests_read: midnight("2027-03-01") }
  rows = [row("1", "ann", "pro"), row("2", "ann", "basic")]
  found = Request { user: "ann", tier: basic, needed_by: none, rows }
  ledger.note_requests([found], midnight("2027-03-02"))

  ledger.close(rows[1..], midnight("2027-03-02"))
  ledger.note_requests([], midnight("2027-03-03"))
  expect ledger.open_rows.map((id, open) => (id, open.filed_after))
    == [("1", some(midnight("2027-03-01")))]
}

fn asks_for_basic(id: Str, user: Str) -> Request {
  Request { user, tier: basic, needed_by: none, rows: [row(id, user, "basic")] }
}

test "a first warning protects a request at once, even if the clock has been set back" {
  var ledger = Ledger { requests_read: midnight("2027-06-01") }
  seat = Seat { holder: "ann", tier: pro, since: Moment.epoch(), uses: [] }
  account = Account { version: 1, counts: [0, 1], seats: Map.of_pairs([("ann", seat)]) }
  var open: List<Request> = [asks_for_basic("1", "ann")]
  ledger.note_requests(open, midnight("2027-03-01"))
  ledger.add_conditions(account, edit open)
  expect open[0].unless_used_after is none

  ledger.warned.add("ann")
  ledger.add_conditions(account, edit open, just_warned: ledger.warned)
  expect open[0].unless_used_after == midnight("2027-03-01")
}

// The times at which this request's user counts as having used their seat.
fn Ledger.counts_at(self, request: Request) -> List<Moment> {
  seat = Seat { holder: request.user, tier: pro, since: Moment.epoch(), uses: [] }
  account = Account { version: 1, counts: [0, 1], seats: Map.of_pairs([(request.user, seat)]) }
  @moving_down(sample_contract(), account, [request]).seats[request.user].uses.map(use => use.at)
}

test "a move down counts from when it was first found, unless its id passes to someone else" {
  (user, counted) = each(("ann", "2027-03-01"), ("bob", "2027-03-03"))
  var ledger = Ledger {}
  ledger.note_requests([asks_for_basic("1", "ann")], midnight("2027-03-01"))
  ledger.note_requests([], midnight("2027-03-02"))
  ledger.note_requests([asks_for_basic("1", user)], midnight("2027-03-03"))
  expect ledger.counts_at(asks_for_basic("1", user)) == [midnight(counted)]
}

test "a row that comes back doesn't hide a request that was met while it was gone" {
  var ledger = Ledger {}
  ledger.note_requests([asks_for_basic("1", "ann")], midnight("2027-03-01"))
  ledger.close([row("2", "ann", "pro")], midnight("2027-06-01"))
  expect ledger.counts_at(asks_for_basic("1", "ann"))
    == [midnight("2027-03-01"), midnight("2027-06-01")]
}

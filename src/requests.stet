// Staff requests, as the office lists them in requests.csv.
import csv
import time
import ./account { Account, user_named }
import ./calendar { end_of, is_later_day }
import ./contract { Contract, Rank, covers, no_seat }
import ./staff { Staff }

type Cell = Text where not it.is_blank(), "can't be blank"

pub data Row {
  id: Cell,
  user: Cell,
  tier: Cell,
  needed_by: time.Date?,
  until: time.Date? = none,  // the last day on which the seat is needed
}

pub Row is csv.Csv

pub fn Row.has_lapsed(self, now: Moment) -> Bool {
  claim result == (@until is some(day) and is_later_day(now, day))

  @until is some(day) and end_of(day) < now
}

// A row that has been dealt with. It can stay in the file, and is never acted on again.
pub data Closed {
  user: Text,
  tier: Text,
  at: Moment,
  was_met: Bool = true,  // false if it was called off, or a later row replaced it
}

// What one user wants now. That's the last of their open `rows`, which all close together.
pub data Request {
  user: Text,
  tier: Rank?,
  needed_by: time.Date?,
  rows: List<Row>,
  unless_used_after: Moment? = none,  // set if they were warned, and this asks for less
}

pub fn Request.last_row(self) -> read Row { @rows.last() else panic("a request has a row") }

pub fn Request.id(self) -> Text { @last_row().id }

pub spec fn Request.is_open(self, closed: Map<Text, Closed>) -> Bool {
  @rows.size > 0 and every row in @rows { not closed.has(row.id) }
}

pub spec fn Request.meets_condition(self, account: Account) -> Bool {
  if @unless_used_after is some(after) and account.seats.get(@user) is some(seat) {
    every use in seat.uses {
      if use.tier > (@tier else -1) { use.at <= after }
    }
  }
}

// They're the same requests, except that one that had no condition may have one.
pub spec fn only_gain_conditions(was: [Request], requests: [Request]) -> Bool {
  requests.size == was.size and every at, request in requests {
    request == was[at] or Request { ..request, unless_used_after: none } == was[at]
  }
}

// Whether its user was warned, and may have used what they would lose since they asked.
fn Request.is_overtaken(self, account: Account) -> Bool {
  claim result != @meets_condition(account)

  @unless_used_after is some(after)
    and account.seats.get(@user) is some(seat)
    and seat.uses.any(use => use.at > after and not covers(@tier, use.tier))
}

// Someone who has left can ask only to give up their seat.
fn Request.comes_too_late(self, staff: Staff, now: Moment) -> Bool {
  @tier is not none and staff.has_left(@user, now)
}

fn Request.has_lapsed(self, now: Moment) -> Bool {
  @rows.last() is some(row) and row.has_lapsed(now)
}

// The last row replaced the others, so they all lapse with it.
fn Request.lapsed_rows(self, now: Moment) -> List<Row> {
  @rows.filter(row => row.has_lapsed(now) or @has_lapsed(now))
}

fn Request.without_lapsed_rows(take self, now: Moment) -> Request? {
  claim if result is some(rest) {
    rest.is_rest_of(old self) and every row in rest.rows { not row.has_lapsed(now) }
  }

  if @has_lapsed(now) { return none }
  @rows.retain(row => not row.has_lapsed(now))
  self
}

// The requests that can no longer be met, by the first of these reasons that applies.
pub data Unmeetable {
  too_late: List<Request> = [],
  lapsed: List<Row> = [],
  overtaken: List<Request> = [],
}

pub fn Unmeetable.rows(self) -> List<Row> {
  @too_late.flat_map(request => request.rows)
    + @lapsed
    + @overtaken.flat_map(request => request.rows)
}

pub spec fn Request.can_be_met(self, staff: Staff, account: Account, now: Moment) -> Bool {
  (@tier is none or not staff.has_left(@user, now))
    and every row in @rows { not row.has_lapsed(now) }
    and @meets_condition(account)
}

// It's the same request, though it may have lost some of the rows that its last one replaced.
pub spec fn Request.is_rest_of(self, whole: Request) -> Bool {
  Request { ..self, rows: whole.rows } == whole
    and @rows.last() == whole.rows.last()
    and every row in @rows { whole.rows.has(row) }
}

// Returns what can still be met of these requests, and what can't.
pub fn sort_out(
  take found: List<Request>,
  staff: Staff,
  account: Account,
  now: Moment,
) -> (List<Request>, Unmeetable) {
  claim every request in result.0 {
    request.can_be_met(staff, account, now) and any whole in old found { request.is_rest_of(whole) }
  }

  var open = List<Request>(), unmeetable = Unmeetable {}
  for request in take found {
    if request.comes_too_late(staff, now) {
      unmeetable.too_late.push(request)
      continue
    }

    unmeetable.lapsed.append(request.lapsed_rows(now))
    rest = request.without_lapsed_rows(now) else continue
    if rest.is_overtaken(account) { unmeetable.overtaken.push(rest) } else { open.push(rest) }
  }

  (open, unmeetable)
}

// ## Reading the file

pub data BadRequest { problem: Text }

const padding = ascii_set(" \t")  // what `trim_cells` removes

// In a file with no until column, any other could be a misspelling of that.
fn check_header(text: Str) {
  header = csv.named_reader(text, ',') catch e { fail BadRequest { problem: "{e}" } }
  names = header.names.map(name => name.trim_chars(padding))
  if names.has("until") { return }

  known = csv.column_names<Row>()
  unknown = names.filter(name => not name.is_empty() and not known.has(name))
  if unknown.is_empty() { return }
  quoted = unknown.map(name => "\"{name}\"").join(" and ")
  fail BadRequest { problem: "unknown column {quoted}. Rename it, or add an until column." }
}

pub fn read_rows(text: Str) -> List<Row> {
  check_header(text)
  options = csv.RecordOptions { allow_missing: ["until"], trim_cells: true }
  var rows = csv.decode<Row>(text, ',', options) catch e { fail BadRequest { problem: "{e}" } }

  var ids = Set<Text>()
  for edit row in rows {
    if ids.has(row.id) {
      fail BadRequest { problem: "two requests have the id {row.id}" }
    }

    ids.add(row.id)
    if row.tier == no_seat and row.until is not none {
      fail BadRequest { problem: "request {row.id} is for none, so its until has to be blank" }
    }

    // allow(slow-guard): it only looks over one name.
    row.user = user_named(row.user)
  }

  rows
}

fn wanted_tier(contract: Contract, row: Row) -> Rank? {
  if row.tier == no_seat { return none }
  rank = contract.rank_of(row.tier)
    else fail BadRequest { problem: "request {row.id} is for {row.tier}, which isn't a tier" }
  rank
}

// Returns each user's open request, by user. `closed` is by id.
pub fn still_open(
  contract: Contract,
  rows: [Row],
  closed: Map<Text, Closed>,
) -> Map<Text, Request> {
  // A closed row is never part of a request again, and every other row is part of its user's.
  claim if succeeds {
    every _, request in result { request.is_open(closed) }
  }

  claim if succeeds {
    every row in rows {
      closed.has(row.id) or (result.get(row.user) is some(request) and request.rows.has(row))
    }
  }

  var requests = Map<Text, Request>()
  for row in rows {
    if closed.get(row.id) is some(earlier) {
      // An earlier release didn't compose the accents in the names that it saved.
      if user_named(earlier.user) == row.user and earlier.tier == row.tier { continue }
      fail BadRequest { problem: "request {row.id} is closed, so a different one needs a new id" }
    }

    edit request = requests.get_or_insert(row.user, Request {
      user: row.user,
      tier: none,
      needed_by: none,
      rows: [],
    })

    request.tier = wanted_tier(contract, row)
    request.needed_by = row.needed_by
    request.rows.push(row)
  }

  requests
}

// The rows of requests.csv: when each open one was filed, and which are closed.
part of ledger

// What's known of a row that hasn't been closed. An older ledger may lack its time, or may have
// only that. Then it has no user, and the fields after that mean nothing until a run finds the row.
data OpenRow {
  filed_after: Moment? = none,  // this stays with the id, and the rest start again for another user
  user: Text? = none,
  tier: Text = "",
  first_found: Moment = Moment.epoch(),
  unwarned_at: Moment? = none,  // the latest run to find it before its user was ever warned
}

// Remembers the rows of these requests, which are all those that were open at `read_at`.
pub fn Ledger.note_requests(edit self, requests: [Request], read_at: Moment) {
  // Every row that a run finds is remembered, and given a time.
  claim every request in requests {
    every row in request.rows {
      @open_rows.get(row.id) is some(open)
        and open.filed_after is not none
        and open.user is not none
    }
  }

  // Once someone may have been warned, no row of theirs gets a later `unwarned_at`.
  claim every id, row in @open_rows {
    if row.user is some(user) and @may_have_warned(user) and row.unwarned_at is not none {
      (old @open_rows).get(id) is some(was)
        and was.user == row.user
        and was.unwarned_at == row.unwarned_at
    }
  }

  @open_rows.retain((id, _) => not @closed.has(id))
  for request in requests {
    for row in request.rows {
      var noted = OpenRow { user: row.user, tier: row.tier, first_found: read_at }
      if @open_rows.get(row.id) is some(known) {
        if known.user == row.user { noted = OpenRow { ..known, tier: row.tier } }
        noted.filed_after = known.filed_after
      }

      if noted.filed_after is none { noted.filed_after = @earliest_filing(row.user) }
      if not @counts_as_warned(row.user) { noted.unwarned_at = read_at }
      @open_rows[row.id] = noted
    }
  }

  @requests_read = read_at
}

// A use after this time outweighs the row. It's a time before the row was filed, or before its
// user's first warning if that's later. Neither is known if the row was called off while an order
// that met it was still on its way.
fn Ledger.unless_used_after(self, row: Row) -> Moment {
  known = @open_rows.get(row.id) else return Moment.epoch()
  filed = known.filed_after else Moment.epoch()
  if known.user == row.user { max(filed, known.unwarned_at else filed) } else { filed }
}

// If someone who was warned asks for less, that holds only while they don't use what they'd lose.
pub spec fn Ledger.protects(self, request: Request, account: Account) -> Bool {
  if account.seats.get(request.user) is some(seat)
      and (request.tier else -1) < seat.tier
      and @may_have_warned(request.user) {
    request.unless_used_after is not none
  }
}

// The condition for a request that has none yet, if it needs one.
fn Ledger.condition_for(
  self,
  request: Request,
  account: Account,
  just_warned: Set<Text>,
) -> Moment? {
  // Only someone who asks to move down is warned while they have a request. This was their first
  // warning, and the run read their request before it, whatever an earlier run's clock said.
  if just_warned.has(request.user) { return @requests_read }

  held = try account.tier_of(request.user)
  if covers(request.tier, held) or not @counts_as_warned(request.user) { return none }
  @unless_used_after(request.last_row())
}

// Gives a condition to each request that needs one, once its rows have been noted. A run does this
// again after its warnings, for those whom it has `just_warned`.
pub fn Ledger.add_conditions(
  self,
  account: Account,
  edit open: List<Request>,
  just_warned: Set<Text> = Set(),
) {
  claim requests.only_gain_conditions(old open, open)
  claim every request in open {
    @protects(request, account)
      and if just_warned.has(request.user) { request.unless_used_after is not none }
  }

  // A request's condition is its last row's time. If its user was first warned later than that,
  // it's the time just before the warning.
  claim every at, request in open {
    request.unless_used_after == (old open)[at].unless_used_after
      or (just_warned.has(request.user) and request.unless_used_after == @requests_read)
      or (request.rows.last() is some(row)
        and (request.unless_used_after == (@open_rows.get(row.id)?.filed_after else Moment.epoch())
          or request.unless_used_after == @open_rows.get(row.id)?.unwarned_at))
  }

  for edit request in open {
    if request.unless_used_after is none {
      request.unless_used_after = @condition_for(request, account, just_warned)
    }
  }
}

pub spec fn Ledger.has_closed(self, rows: [Row]) -> Bool {
  every row in rows { @closed.has(row.id) }
}

pub fn Ledger.call_off(edit self, rows: [Row], at: Moment) {
  claim @has_closed(rows)

  for row in rows {
    @closed[row.id] = Closed { user: row.user, tier: row.tier, at, was_met: false }
  }
}

spec fn is_last(rows: [Row], index: Int) -> Bool {
  0 <= index < rows.size
    and every later in index + 1..rows.size { rows[later].user != rows[index].user }
}

// The position of each user's last row.
fn last_rows(rows: [Row]) -> Map<Text, Size> {
  claim every user, last in result { is_last(rows, last) and rows[last].user == user }

  var positions = Map<Text, Size>()
  for index, row in rows {
    invariant every user, last in positions {
      is_last(rows[..index], last) and rows[last].user == user
    }

    positions[row.user] = index
  }

  positions
}

// Only each user's last row was met, since it replaced their others.
pub fn Ledger.close(edit self, rows: [Row], at: Moment) {
  claim @has_closed(rows)
  claim if rows.all_distinct(row => row.id) {
    every index, row in rows { @closed[row.id].was_met == is_last(rows, index) }
  }

  last = last_rows(rows)
  for index, row in rows {
    invariant if rows.all_distinct(one => one.id) {
      every done in 0..index { @closed.get(rows[done].id)?.was_met == is_last(rows, done) }
    }

    was_met = last[row.user] == index
    @closed[row.id] = Closed { user: row.user, tier: row.tier, at, was_met }
  }
}

spec fn Ledger.has_closed_reclaimed(self, order: Order) -> Bool {
  every id, open in @open_rows {
    if open.user is some(user) and order.reclaims_from(user) { @closed.get(id)?.was_met == false }
  }
}

// Closes, as not met, every row of those whose seats were reclaimed, even one out of the file.
fn Ledger.close_reclaimed(edit self, placed: Placed) {
  claim @has_closed_reclaimed(placed.order)

  reclaimed = placed.order.reclaimed_users()
  for id, open in @open_rows {
    if open.user is some(user) and reclaimed.has(user) {
      @closed[id] = Closed { user, tier: open.tier, at: placed.at, was_met: false }
    }
  }
}

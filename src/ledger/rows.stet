// The rows of requests.csv: when each open one was filed, and which are closed.
part of ledger

// What's known of a row that hasn't been closed.
data OpenRow {
  user: Text,
  tier: Text,
  first_found: Moment,
  unwarned_at: Moment? = none,  // the latest run to find it before its user was ever warned
}

// Remembers the rows of these requests, which were open at `read_at`.
pub fn Ledger.note_requests(edit self, requests: [Request], read_at: Moment) {
  claim every request in requests {
    every row in request.rows { @open_rows.has(row.id) }
  }

  // Once someone may have been warned, no row of theirs gets a later `unwarned_at`.
  claim every id, row in @open_rows {
    if @may_have_warned(row.user) and row.unwarned_at is not none {
      (old @open_rows).get(id) is some(was)
        and was.user == row.user
        and was.unwarned_at == row.unwarned_at
    }
  }

  @open_rows.retain((id, _) => not @closed.has(id))
  for request in requests {
    for row in request.rows {
      var noted = OpenRow { user: row.user, tier: row.tier, first_found: read_at }
      if @open_rows.get(row.id) is some(known) and known.user == row.user {
        noted = OpenRow { ..known, tier: row.tier }
      }

      if not @counts_as_warned(row.user) { noted.unwarned_at = read_at }
      @open_rows[row.id] = noted
    }
  }
}

// A time before this row was filed, or before its user's first warning if that's later. Neither is
// known if the row was called off while an order that met it was still on its way.
fn Ledger.unless_used_after(self, row: Row) -> Moment {
  filed = @filed_after.get(row.id) else Moment.epoch()
  if @open_rows.get(row.id) is some(known) and known.user == row.user {
    return max(filed, known.unwarned_at else filed)
  }

  filed
}

// If someone who was warned asks for less, that holds only while they don't use what they'd lose.
pub spec fn Ledger.protects(self, request: Request, account: Account) -> Bool {
  if account.seats.get(request.user) is some(seat)
      and (request.tier else -1) < seat.tier
      and @may_have_warned(request.user) {
    request.unless_used_after is not none
  }
}

// Puts that condition on the requests that need it. They're all those that were open at `read_at`.
pub fn Ledger.add_conditions(
  edit self,
  account: Account,
  edit requests: List<Request>,
  read_at: Moment,
) {
  claim requests.size == (old requests).size
  claim every at, request in requests {
    (old self).protects(request, account) and request.rows == (old requests)[at].rows
  }

  // Every row that a run finds is given a time, and a request's condition is its last row's. If
  // its user was first warned later than that, it's the time just before the warning.
  claim every request in requests {
    every row in request.rows { @filed_after.has(row.id) }
  }

  claim every at, request in requests {
    request.unless_used_after == (old requests)[at].unless_used_after
      or (request.rows.last() is some(row)
        and (request.unless_used_after == @filed_after.get(row.id)
          or request.unless_used_after == @open_rows.get(row.id)?.unwarned_at))
  }

  @filed_after.retain((id, _) => not @closed.has(id))
  for edit request in requests {
    earliest = @earliest_filing(request.user)
    for row in request.rows {
      if not @filed_after.has(row.id) { @filed_after[row.id] = earliest }
    }

    if @counts_as_warned(request.user)
        and account.tier_of(request.user) is some(held)
        and not covers(request.tier, held) {
      id = request.id()
      filed = @filed_after[id]
      request.unless_used_after = max(filed, @open_rows.get(id)?.unwarned_at else filed)
    }
  }

  @requests_read = read_at
}

pub spec fn Ledger.has_closed(self, rows: [Row]) -> Bool {
  every row in rows { @closed.has(row.id) }
}

pub fn Ledger.call_off(edit self, rows: [Row], at: Moment) {
  claim @has_closed(rows)

  for row in rows {
    @closed[row.id] = Closed { user: row.user, tier: row.tier, at, was_met: false }
  }
}

spec fn is_last(rows: [Row], index: Int) -> Bool {
  0 <= index < rows.size
    and every later in index + 1..rows.size { rows[later].user != rows[index].user }
}

// The position of each user's last row.
fn last_rows(rows: [Row]) -> Map<Text, Size> {
  claim every user, last in result { is_last(rows, last) and rows[last].user == user }

  var positions = Map<Text, Size>()
  for index, row in rows {
    invariant every user, last in positions {
      is_last(rows[..index], last) and rows[last].user == user
    }

    positions[row.user] = index
  }

  positions
}

// Only each user's last row was met, since it replaced their others.
pub fn Ledger.close(edit self, rows: [Row], at: Moment) {
  claim @has_closed(rows)
  claim if rows.all_distinct(row => row.id) {
    every index, row in rows { @closed[row.id].was_met == is_last(rows, index) }
  }

  last = last_rows(rows)
  for index, row in rows {
    invariant if rows.all_distinct(one => one.id) {
      every done in 0..index { @closed.get(rows[done].id)?.was_met == is_last(rows, done) }
    }

    was_met = last[row.user] == index
    @closed[row.id] = Closed { user: row.user, tier: row.tier, at, was_met }
  }
}

// Closes, as not met, every row of those whose seats were reclaimed, even one out of the file.
fn Ledger.close_reclaimed(edit self, placed: Placed) {
  claim every id, row in @open_rows {
    if placed.order.reclaims_from(row.user) { @closed.get(id)?.was_met == false }
  }

  reclaimed = placed.order.reclaimed_users()
  for id, row in @open_rows {
    if reclaimed.has(row.user) {
      @closed[id] = Closed { user: row.user, tier: row.tier, at: placed.at, was_met: false }
    }
  }
}

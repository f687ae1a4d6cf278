// Ledgers that earlier releases saved. This is all that one may lack, and what's done about it.
//
// - `product`: it's taken to be for the contract that it's next used with.
// - Someone in `warned`: a warning that stands shows that too. See `counts_as_warned`.
// - `requests_read`: a row is taken to be later than its user's warning. See `earliest_filing`.
// - An open row's `filed_after`: it's moved there from a map of its own. See `upgrade`.
// - The rest of an open row: it's filled in when a run next finds the row.
// - `bookings`: they're recovered from the history. See `upgrade`.
// - `seen_uses`, `last_kept` or `end_dates`: they start empty. An end date's `last_use` may then be
//   the only record of a use.
// - A closed row's `was_met`: it counts as met.
// - Composed accents in a closed row's name: `requests.still_open` composes them to compare it.
// - An order's `purchases` or `requests`, or a row's `until`: it had none.
part of ledger

// Fills in what can be worked out from the rest. It has to come before any order is settled, or any
// row is noted.
pub fn Ledger.upgrade(edit self) {
  // A row keeps the time that an earlier release gave it.
  claim every id, time in old @older_filing_times {
    @open_rows.get(id)?.filed_after == ((old @open_rows).get(id)?.filed_after else time)
  }

  for id, time in @older_filing_times {
    edit open = @open_rows.get_or_insert(id, OpenRow {})
    if open.filed_after is none { open.filed_after = time }
  }

  @older_filing_times = Map()
  if not @has_bookings { @recover_bookings() }
  @has_bookings = true
}

// The history has the rows that each order met.
fn Ledger.recover_bookings(edit self) {
  // They're replayed on another ledger, so that this one's end dates stay as they are.
  var replayed = Ledger { bookings: @bookings }, ordered_at = Map<Text, Moment>()
  for placed in @history {
    replayed.update_dates(placed.order)
    for row in placed.order.requests { ordered_at[row.user] = placed.at }
  }

  @bookings = replayed.bookings

  // A later request may have been met with no order, and then its `needed_by` wasn't recorded.
  for _, row in @closed {
    if row.was_met and ordered_at.get(row.user) is some(at) and at < row.at {
      _ = @bookings.swap_remove(row.user)
    }
  }
}

// Whether this user may ever have had a warning. Once `note_warned` has run, `warned` has them all,
// but until then an older ledger has some only in `warnings`.
fn Ledger.counts_as_warned(self, user: Str) -> Bool { @warned.has(user) or @warnings.has(user) }

// Everyone who counts as warned.
fn Ledger.warned_users(self) -> Set<Text> {
  claim every user: Text { result.has(user) == @may_have_warned(user) }

  var users = copy @warned
  for user, _ in @warnings {
    if not users.has(user) { users.add(user) }
  }

  users
}

// A time before the filing of a row of this user's that no run has found until now.
fn Ledger.earliest_filing(self, user: Str) -> Moment {
  if @warned.has(user) { return @requests_read }
  @warnings.get(user)?.sent else @requests_read
}

// What the program remembers from one run to the next.
import json { Json }
import ./account { Account, Use }
import ./contract { Contract }
import ./idle { Cut, Warning }
import ./order { Placed }
import ./requests { Closed, Row }

pub data Ledger {
  warnings: Map<Text, Warning> = Map(),  // by user
  closed: Map<Text, Closed> = Map(),     // the requests that have been dealt with, by id
  unconfirmed: List<Placed> = [],        // orders that the vendor may have carried out, or may yet
  history: List<Placed> = [],            // orders that it has carried out, oldest first
}

pub Ledger is Json { is_saved = true }

// Keeps the warnings that these cuts have, and forgets the rest, which no longer stand.
pub fn Ledger.set_warnings(edit self, cuts: [Cut]) {
  @warnings = Map()
  for cut in cuts {
    if cut.warning is some(warning) { @warnings[cut.user] = warning }
  }
}

// Records whether the vendor carried out an unconfirmed order, once that can no longer change.
pub fn Ledger.settle(edit self, placed: Placed, was_carried_out: Bool) {
  @unconfirmed.retain(other => other.id != placed.id)
  if not was_carried_out { return }
  @close(placed.order.requests, placed.at)
  if not placed.order.is_empty() { @history.push(placed) }
}

// Only each user's last row was met, since it replaced their others.
pub fn Ledger.close(edit self, rows: [Row], at: Moment) {
  last_ids = Map.of(rows, row => (row.user, row.id))
  for row in rows {
    was_met = last_ids[row.user] == row.id
    @closed[row.id] = Closed { user: row.user, tier: row.tier, at, was_met }
  }
}

// Asking for a tier counts as using it, so someone who is warned can keep their seat by asking.
pub fn Ledger.add_requests_as_uses(self, contract: Contract, edit account: Account) {
  for _, request in @closed {
    if not request.was_met { continue }
    tier = contract.rank_of(request.tier) else continue
    if edit account.seats.get(request.user) is some(seat) {
      seat.uses.push(Use { tier, at: request.at })
    }
  }
}

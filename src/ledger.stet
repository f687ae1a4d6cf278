// What the program remembers from one run to the next.
import json { Json }
import ./idle { Cut, Warning }
import ./order { Placed }

pub data Ledger {
  warnings: Map<Text, Warning> = Map(),  // by user
  unconfirmed: List<Placed> = [],        // orders that the vendor may have carried out, or may yet
  history: List<Placed> = [],            // orders that it has carried out, oldest first
}

pub Ledger is Json { is_saved = true }

// Keeps the warnings that these cuts have, and forgets the rest, which no longer stand.
pub fn Ledger.set_warnings(edit self, cuts: [Cut]) {
  @warnings = Map()
  for cut in cuts {
    if cut.warning is some(warning) { @warnings[cut.user] = warning }
  }
}

// Records whether the vendor carried out an unconfirmed order, once that can no longer change.
pub fn Ledger.settle(edit self, placed: Placed, was_carried_out: Bool) {
  @unconfirmed.retain(other => other.id != placed.id)
  if was_carried_out and not placed.order.is_empty() { @history.push(placed) }
}

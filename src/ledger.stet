// What the program remembers from one run to the next.
import json { Json }
import ./idle { Cut, Warning }

pub data Ledger {
  warnings: Map<Text, Warning> = Map(),  // by user
}

pub Ledger is Json { is_saved = true }

// Keeps the warnings that these cuts have, and forgets the rest, which no longer stand.
pub fn Ledger.set_warnings(edit self, cuts: [Cut]) {
  @warnings = Map()
  for cut in cuts {
    if cut.warning is some(warning) { @warnings[cut.user] = warning }
  }
}

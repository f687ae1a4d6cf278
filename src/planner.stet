// Decides what to order from the vendor. Nothing here reads or changes the outside world.
import ./account { Account }
import ./contract { Contract, Rank }
import ./idle { Cut }
import ./order { Change, Order, Reason, Reduction, TierCount }
import ./pool { Pool }

pub data Plan {
  order: Order,
  held: List<Size>,           // the seats that are held after the order, by rank
  deferred: List<Reduction>,  // the reductions that have to wait for the next window
}

// A plan that's being made.
type Draft { pool: Pool, changes: List<Change> = [] }

fn Draft.release(edit self, contract: Contract, user: Str, tier: Rank, reason: Reason) {
  @pool.vacate(tier)
  @changes.push(Change { user, from: contract.name_of(tier), to: contract.name_of(none), reason })
}

// How many seats of each tier to pay for, if those that are free may be returned or if they may
// not.
fn Draft.counts(self, contract: Contract, account: Account, may_return: Bool) -> List<TierCount> {
  List.filled_by(contract.tiers.size, rank => {
    tier = contract.tiers[rank]
    paid_for = account.counts[rank]
    needed = max(@pool.tiers[rank].held, tier.minimum)
    TierCount { tier: tier.name, seats: if may_return { min(paid_for, needed) } else { paid_for } }
  })
}

// The reductions that could be made if the window were open.
fn Draft.reductions(self, contract: Contract, account: Account) -> List<Reduction> {
  var reductions = List<Reduction>()
  for rank, count in @counts(contract, account, may_return: true) {
    returned = account.counts[rank] - count.seats
    if returned > 0 {
      reductions.push(order.reduction(contract, rank, none, returned))
    }
  }

  reductions
}

pub fn make_plan(contract: Contract, account: Account, cuts: [Cut], now: Moment) -> Plan {
  var draft = Draft { pool: Pool(account) }
  for cut in cuts {
    if cut.is_due(now) and cut.to is none and cut.warning is some(warning) {
      draft.release(contract, cut.user, cut.from, :idle(warning.unused_since))
    }
  }

  is_open = contract.window(now).is_open(now)
  reductions = draft.reductions(contract, account)
  Plan {
    order: Order {
      version: account.version,
      counts: draft.counts(contract, account, may_return: is_open),
      changes: draft.changes,
      reductions: if is_open { reductions } else { [] },
    },
    held: draft.pool.tiers.map(stock => stock.held),
    deferred: if is_open { [] } else { reductions },
  }
}

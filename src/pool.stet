// Keeps count of each tier's seats while a plan is made.
import ./account { Account }
import ./contract { Rank }

pub data Stock { held: Size, free: Size }

pub type Pool { pub readonly tiers: List<Stock> }

pub fn Pool.new(account: Account) -> Pool {
  tiers = List.filled_by(account.counts.size, rank => {
    held = account.held(rank)
    Stock { held, free: account.counts[rank] - held }
  })

  Pool { tiers }
}

pub fn Pool.vacate(edit self, tier: Rank) {
  @tiers[tier].held -= 1
  @tiers[tier].free += 1
}

// Keeps count of each tier's seats while a plan is made.
import ./account { Account }
import ./contract { Rank }

pub data Stock { held: Size, free: Size, bought: Size = 0, converted_in: Size = 0 }

pub type Pool { pub readonly tiers: List<Stock> }

pub fn Pool.new(account: Account) -> Pool {
  tiers = List.filled_by(account.counts.size, rank => {
    held = account.held(rank)
    Stock { held, free: account.counts[rank] - held }
  })

  Pool { tiers }
}

pub fn Pool.vacate(edit self, tier: Rank) {
  @tiers[tier].held -= 1
  @tiers[tier].free += 1
}

// The cheapest tier that has a free seat, and has all the features of `need`.
pub fn Pool.lowest_free(self, need: Rank) -> Rank? {
  for tier in need..@tiers.size {
    if @tiers[tier].free > 0 { return tier }
  }

  none
}

// Takes a seat for someone who needs this tier, and returns the tier that they get. This is the
// only place where a seat is bought.
pub fn Pool.occupy(edit self, need: Rank) -> Rank {
  claim result >= need

  // A seat is bought exactly when none of that tier or above is free, and then it's one of that
  // tier.
  spec has_free = any tier in need..(old @tiers).size { (old @tiers)[tier].free > 0 }
  claim every tier in 0..@tiers.size {
    @tiers[tier].bought
      == (old @tiers)[tier].bought + if tier == need and not has_free { 1 } else { 0 }
  }

  if @lowest_free(need) is some(tier) {
    @tiers[tier].free -= 1
    @tiers[tier].held += 1
    return tier
  }

  @tiers[need].bought += 1
  @tiers[need].held += 1
  need
}

// Turns a held seat into one of a lower tier. The old one counts as free until it's returned.
pub fn Pool.convert(edit self, from: Rank, to: Rank) {
  @vacate(from)
  @tiers[to].converted_in += 1
  @tiers[to].held += 1
}

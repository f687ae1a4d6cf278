// The uses that count though the vendor doesn't show them: those that it once did, and requests.
part of ledger

// It remembers that they used this tier at this time, or later.
spec fn Ledger.has_seen(self, user: Str, tier: Str, at: Moment) -> Bool {
  @seen_uses.get(user) is some(seen) and seen.get(tier) is some(latest) and latest >= at
}

spec fn Ledger.has_seen_all_of(self, earlier: Ledger) -> Bool {
  every user, seen in earlier.seen_uses {
    every tier, at in seen { @has_seen(user, tier, at) }
  }
}

// Remembers the uses of those who may have been warned, for as long as they hold a seat.
pub fn Ledger.note_uses(edit self, contract: Contract, account: Account, now: Moment) {
  claim every user, seat in account.seats {
    if @may_have_warned(user) {
      every use in seat.uses {
        @has_seen(user, contract.name_of(use.tier), min(use.at, now))
      }
    }
  }

  // Whatever the vendor now shows, no holder's use is forgotten.
  claim every user: Text, tier: Text, at: Moment {
    if account.seats.has(user) and (old self).has_seen(user, tier, at) { @has_seen(user, tier, at) }
  }

  @seen_uses.retain((user, _) => account.seats.has(user))
  spec kept = self
  for user, seat in account.seats {
    invariant @has_seen_all_of(kept)

    if not @counts_as_warned(user) { continue }
    for use in seat.uses {
      invariant @has_seen_all_of(kept)

      at = min(use.at, now)  // Otherwise one mistaken date could keep the seat for good.
      edit seen = @seen_uses.get_or_insert(user, Map())
      edit latest = seen.get_or_insert(contract.name_of(use.tier), at)
      latest = max(latest, at)
    }
  }
}

pub spec fn Ledger.has_restored_uses(self, contract: Contract, account: Account) -> Bool {
  every user, seat in account.seats {
    if @seen_uses.get(user) is some(seen) {
      every name, at in seen {
        seat.uses.has(Use { tier: contract.rank_of(name) else 0, at })
      }
    }
  }
}

// Adds those uses to the account, since the vendor may have stopped showing them. If the contract
// no longer names a tier, its use was at least one of the lowest.
pub fn Ledger.restore_uses(self, contract: Contract, edit account: Account) {
  claim @has_restored_uses(contract, account)
  claim every user, was in (old account).seats {
    account.seats.get(user) is some(seat) and every use in was.uses { seat.uses.has(use) }
  }

  for user, edit seat in account.seats {
    seen = @seen_uses.get(user) else continue
    seat.uses.extend(seen.map((name, at) => Use { tier: contract.rank_of(name) else 0, at }))
  }
}

spec fn Ledger.has_met(self, contract: Contract, user: Str, use: Use) -> Bool {
  any _, request in @closed {
    request.was_met
      and request.user == user
      and request.at == use.at
      and contract.rank_of(request.tier) == use.tier
  }
}

// Asking for a tier counts as using it, so someone who is warned can keep their seat by asking.
// That leaves out the `exempt`, such as those whose open requests overrule their earlier ones.
pub fn Ledger.add_requests_as_uses(
  self,
  contract: Contract,
  exempt: Set<Text>,
  edit account: Account,
) {
  // No use that the vendor reported is lost, and only a request that was met adds one.
  claim every user, was in (old account).seats {
    account.seats.get(user) is some(seat)
      and seat.tier == was.tier
      and seat.since == was.since
      and every use in was.uses { seat.uses.has(use) }
      and every use in seat.uses { was.uses.has(use) or @has_met(contract, user, use) }
  }

  claim every user, _ in account.seats { (old account).seats.has(user) }
  claim every user in exempt { account.seats.get(user) == (old account).seats.get(user) }

  for _, request in @closed {
    if not request.was_met or exempt.has(request.user) { continue }
    tier = contract.rank_of(request.tier) else continue
    if edit account.seats.get(request.user) is some(seat) {
      seat.uses.push(Use { tier, at: request.at })
    }
  }
}

// A copy of the account with just the seats of those who are waiting to move down. Each such
// request counts as one use, when it was first found. So do their met ones, which here can't call
// it off.
pub fn Ledger.moving_down(
  self,
  contract: Contract,
  account: Account,
  requests: [Request],
) -> Account {
  // No use that the vendor reported is lost.
  claim every user, seat in result.seats {
    account.seats.get(user) is some(was)
      and seat.tier == was.tier
      and seat.since == was.since
      and every use in was.uses { seat.uses.has(use) }
  }

  var movers = Account { version: account.version, counts: account.counts, seats: Map() }
  for request in requests {
    if request.tier is some(tier)
        and account.seats.get(request.user) is some(seat)
        and tier < seat.tier {
      asking = Use { tier, at: @open_rows[request.id()].first_found }
      movers.seats[request.user] = Seat { ..seat, uses: seat.uses + [asking] }
    }
  }

  @add_requests_as_uses(contract, Set(), edit movers)
  movers
}

// The first step of a run, and of a plan: finding out how things stand.
part of commands

// What a plan is made from, as it was at `found_at`.
data Facts {
  account: Account,
  requests: List<Request>,
  on_hold: List<Request>,  // the requests for unknown names, which stay open but aren't planned for
  cuts: List<Cut>,
  endings: List<Ending>,
  overtaken: List<Ending>,  // those that take no seat, because it was used after a warning
  found_at: Moment,
}

// Reads the subscription and the requests, and brings the ledger up to date with them.
fn Session.gather(edit self) -> Facts {
  claim if succeeds {
    (old @ledger).may_serve(@contract.product) and @ledger.product == @contract.product
  }

  claim identical(@ledger.warnings, old @ledger.warnings)
  claim if succeeds {
    every cut in result.cuts {
      cut.warning is none or cut.warning == @ledger.warnings.get(cut.user)
    }
  }

  claim @ledger.reopens_nothing(old @ledger)
  claim if succeeds { @ledger.doubts_only(result.account.version) }
  claim if succeeds {
    last Vendor.account returned current
      and current.version == result.account.version
      and current.counts == result.account.counts
  }

  // No request is open if it was closed before, or is in an order that has just been confirmed.
  claim if succeeds {
    every request in result.requests { request.is_open(old @ledger.closed) }
  }

  claim if succeeds {
    every Vendor.has_carried_out(placed: asked) returned was_carried_out {
      if was_carried_out {
        every request in result.requests { not asked.order.closes_part_of(request) }
      }
    }
  }

  // Rule 1 holds for those who have a request too.
  claim if succeeds {
    every request in result.requests {
      (old @ledger).protects(request, result.account) and request.meets_condition(result.account)
    }
  }

  // No request is planned for an unknown name, or for a leaver unless it's to give up their seat.
  claim if succeeds {
    every request in result.requests {
      not (old @staff).is_unknown(result.account, request.user)
        and (request.tier is none or not (old @staff).has_left(request.user, result.found_at))
    }
  }

  claim if succeeds {
    every cut in result.cuts {
      not (old @staff).excuses(cut.user, result.found_at, @contract.idle_days)
    }
  }

  // Nobody is found idle in a tier before they need it, or within the idle days after that.
  claim if succeeds {
    every cut in result.cuts {
      cut.respects(@contract, @ledger.bookings.get(cut.user), result.found_at)
    }
  }

  // Every use that the ledger remembers is in the account that's planned from.
  claim if succeeds { @ledger.has_restored_uses(@contract, result.account) }

  // No row is planned for once its `until` is over.
  claim if succeeds {
    every request in result.requests {
      every row in request.rows { not row.has_lapsed(result.found_at) }
    }
  }

  // The end dates are those that stand once the orders in doubt are settled, as far as they can be.
  claim if succeeds {
    every ending in result.endings { @ledger.calls_for(ending, result.found_at) }
  }

  // Nothing is settled in a ledger until it's known to be this product's, and is up to date.
  @ledger.dedicate_to(@contract.product)
  @ledger.upgrade()

  // Orders in doubt come first, since one that was carried out closes requests and sets dates.
  var account = @catch_up()
  found_at = Clock.now()

  // Uses come next, since every later step judges by them, even those that the vendor has cleared.
  @ledger.note_uses(@contract, account, found_at)
  @ledger.restore_uses(@contract, edit account)
  @ledger.review_dates(account, found_at)

  // Requests come before end dates and idleness, which only one that stays open can hold off.
  found = @read_requests(account, found_at)
  prove every request in found { request.is_open(old @ledger.closed) }
  var requests = @close_unmeetable(found, account, found_at)
  prove every request in requests { request.is_open(old @ledger.closed) }
  on_hold = requests.filter(request => @staff.is_unknown(account, request.user))
  requests.retain(request => not @staff.is_unknown(account, request.user))

  // Each holder is dealt with for one reason: a request or a last day, or else an end date.
  var exempt = @askers_and_leavers(account, requests, found_at)
  var endings = @ledger.endings(account, found_at).filter(ending => not exempt.has(ending.user))
  overtaken = endings.filter(ending => ending.is_overtaken())
  endings.retain(ending => not ending.is_overtaken())
  exempt.extend(endings.map(ending => ending.user))

  // Idleness is for the rest. It comes last because a request that was met counts as a use only
  // here: it mustn't call off a later one, make a leaver look active or hold off an end date.
  @ledger.add_requests_as_uses(@contract, exempt, edit account)
  prove every request in requests { exempt.has(request.user) }
  prove every request in requests { request.meets_condition(account) }
  @ledger.note_kept(@staff, found_at)
  cuts = @find_cuts(account, exempt, requests, found_at)
  Facts { account, requests, on_hold, cuts, endings, overtaken, found_at }
}

// The requests are closed of each order that the vendor has said that it carried out.
spec fn has_closed_confirmed(ledger: Ledger) -> Bool {
  every Vendor.has_carried_out(placed: asked) returned was_carried_out {
    if was_carried_out { ledger.has_closed(asked.order.requests) }
  }
}

// Reads the subscription, and settles the earlier orders whose replies were lost. One that was made
// for the current version stays unconfirmed, since it could still be on its way.
fn Session.catch_up(edit self) -> Account {
  // An order is looked up only once its version is over, and is settled as the vendor then says.
  claim before Vendor.has_carried_out(placed: asked) {
    last Vendor.account returned current and current.version != asked.order.version
  }

  claim before Ledger.settle(_, settled, was_carried_out) {
    last Vendor.has_carried_out(placed: asked) returned answer
      and asked == settled
      and answer == was_carried_out
  }

  claim if succeeds { @ledger.doubts_only(result.version) }
  claim @ledger.reopens_nothing(old @ledger) and has_closed_confirmed(@ledger)

  account = @vendor.account(@contract)
  ended = @ledger.unconfirmed.filter(placed => placed.order.version != account.version)
  for at, placed in ended {
    invariant every other in @ledger.unconfirmed {
      other.order.version == account.version or ended[at..].has(other)
    }

    @settle(placed, @vendor.has_carried_out(@contract, placed))
  }

  account
}

// Returns the requests that are open in the file, each with its condition if it needs one.
fn Session.read_requests(edit self, account: Account, read_at: Moment) -> List<Request> {
  claim if succeeds {
    every request in result {
      request.is_open(old @ledger.closed) and (old @ledger).protects(request, account)
    }
  }

  var open = @office.open_requests(@contract, @ledger).values()
  @ledger.note_requests(open, read_at)
  @ledger.add_conditions(account, edit open)
  open
}

// Closes and reports the requests that can no longer be met, and returns the rest.
fn Session.close_unmeetable(
  edit self,
  take found: List<Request>,
  account: Account,
  now: Moment,
) -> List<Request> {
  claim every request in result {
    request.can_be_met(@staff, account, now)
      and any whole in old found { request.is_rest_of(whole) }
  }

  (rest, unmeetable) = requests.sort_out(found, @staff, account, now)
  @ledger.call_off(unmeetable.rows(), now)
  print(report.unmeetable_requests(@contract, @staff, unmeetable))
  rest
}

// Everyone who has an open request, or who loses their seat now by leaving.
fn Session.askers_and_leavers(self, account: Account, open: [Request], now: Moment) -> Set<Text> {
  var users = Set.of(open.map(request => request.user))
  for departure in @staff.departures(account) {
    if departure.is_due(now) { users.add(departure.user) }
  }

  users
}

// The seats that are idle, other than those of the `exempt`.
fn Session.find_cuts(
  self,
  account: Account,
  exempt: Set<Text>,
  requests: [Request],
  now: Moment,
) -> List<Cut> {
  claim every cut in result {
    (cut.warning is none or cut.warning == @ledger.warnings.get(cut.user))
      and not @staff.excuses(cut.user, now, @contract.idle_days)
      and cut.respects(@contract, @ledger.bookings.get(cut.user), now)
  }

  var cuts = idle.find_cuts(@contract, account, @staff, @ledger.bookings, @ledger.warnings, now)
  cuts.retain(cut => not exempt.has(cut.user))

  // But a move down can wait for months, so its user can still lose a seat that's not used at all.
  movers = @ledger.moving_down(@contract, account, requests)
  for cut in idle.find_cuts(@contract, movers, @staff, @ledger.bookings, @ledger.warnings, now) {
    if cut.to is none { cuts.push(cut) }
  }

  // A warning that follows a time of being kept is for a new idle spell.
  for edit cut in cuts {
    if @ledger.last_kept.get(cut.user) is some(kept) {
      cut.last_needed = max(cut.last_needed, kept)
    }
  }

  cuts
}

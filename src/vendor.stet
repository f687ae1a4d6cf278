// The vendor's HTTP service.
import json { Json }
import system
import web
import ./account { Account, Seat, Use, user_named }
import ./contract { Contract, Count, Rank }
import ./failure { Failure }
import ./order { Change, Placed }

pub type Vendor { api: web.Client }

pub fn configured() -> Vendor {
  api = web.from_env(url: "VENDOR_URL", bearer: "VENDOR_TOKEN") catch e {
    fail Failure { kind: :bad_input, message: "{e}" }
  }

  Vendor { api: web.Client { ..api, timeout: 1m, retry: web.Retry { max_attempts: 3 } } }
}

// ## Reading the subscription

// `last_used` has no default, since a reply that left it out would make everyone look idle.
data SeatReply { user: Text, tier: Text, since: Moment, last_used: Map<Text, Moment> }
data AccountReply is Json { version: Int, counts: Map<Text, Count>, seats: List<SeatReply> }

pub fn Vendor.account(self, contract: Contract) -> Account {
  call = web.Request { max_body: system.no_limit }
  reply = @api.request(
    "/subscriptions/{contract.product}",
    call,
  ).parse_json<AccountReply>() catch e {
    fail unreadable(e.operator_message())
  }

  reply.to_account(contract)
}

fn unreadable(problem: Str) -> Failure {
  Failure { kind: :vendor_failed, message: "can't read the subscription: {problem}" }
}

fn known_tier(contract: Contract, name: Str) -> Rank {
  contract.rank_of(name) else fail unreadable("the contract has no tier called {name}")
}

fn SeatReply.to_seat(self, contract: Contract) -> Seat {
  var uses = List<Use>()
  for name, at in @last_used { uses.push(Use { tier: known_tier(contract, name), at }) }
  Seat { tier: known_tier(contract, @tier), since: @since, uses }
}

fn AccountReply.to_account(self, contract: Contract) -> Account {
  var account = Account { version: @version, counts: [], seats: Map() }
  for reply in @seats {
    user = user_named(reply.user)
    if account.seats.has(user) { fail unreadable("{user} has two seats") }
    account.seats[user] = reply.to_seat(contract)
  }

  for name, _ in @counts { _ = known_tier(contract, name) }
  for rank, tier in contract.tiers {
    count = @counts.get(tier.name) else fail unreadable("it has no count of {tier.name} seats")
    if account.held(rank) > count {
      fail unreadable("more {tier.name} seats are held than exist")
    }

    account.counts.push(count)
  }

  account
}

// ## Ordering

data SeatRequest { user: Text, tier: Text, unless_used_after: Moment? }
data OrderRequest is Json { version: Int, counts: Map<Text, Int>, seats: List<SeatRequest> }

fn seat_request(change: Change) -> SeatRequest {
  unless_used_after: Moment? = match change.reason {
    :requested => none
    :requested_after_warning(since) | :idle(since) => since
  }

  SeatRequest { user: change.user, tier: change.to, unless_used_after }
}

// `is_outdated` means that the subscription changed, or a seat was used, after it was read.
// `is_in_doubt` means that one of the attempts may have been carried out, or may yet be.
pub data NotConfirmed { is_outdated: Bool, is_in_doubt: Bool, problem: Text }

// The client may send this several times. Only one can take effect, since that ends the version.
pub fn Vendor.submit(self, contract: Contract, placed: Placed) {
  body = json.encode(OrderRequest {
    version: placed.order.version,
    counts: Map.of(placed.order.counts, count => (count.tier, count.seats)),
    seats: placed.order.changes.map(seat_request),
  })

  call = web.Request { method: "PUT", body: :json(body) }
  _ = @api.request("/subscriptions/{contract.product}/orders/{placed.id}", call) catch e {
    fail NotConfirmed {
      is_outdated: e.code == "409",
      is_in_doubt: not e.had_no_effect(),
      problem: e.operator_message(),
    }
  }
}

pub fn Vendor.has_carried_out(self, contract: Contract, placed: Placed) -> Bool {
  _ = @api.get("/subscriptions/{contract.product}/orders/{placed.id}") catch e {
    if e.cause is :missing { return false }
    message = "can't find out what became of order {placed.id}: {e.operator_message()}"
    fail Failure { kind: :vendor_failed, message }
  }

  true
}

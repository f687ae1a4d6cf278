// The vendor's HTTP service.
import error
import json { Json }
import system
import time
import web
import ./account { Account, Seat, Use, user_named }
import ./calendar { end_of }
import ./contract { Contract, Count, Rank }
import ./excerpt
import ./failure { Failure }
import ./order { Change, Order, Placed }

pub type Vendor { api: web.Client }

pub fn configured() -> Vendor {
  api = web.from_env(url: "VENDOR_URL", bearer: "VENDOR_TOKEN") catch e {
    fail Failure { kind: :bad_input, message: "{e}" }
  }

  Vendor { api: web.Client { ..api, timeout: 1m, retry: web.Retry { max_attempts: 3 } } }
}

// ## Reading the subscription

// `last_used` has no default, since a reply that left it out would make everyone look idle.
data SeatReply { user: Text, tier: Text, since: Moment, last_used: Map<Text, Moment> }
data AccountReply is Json { version: Int, counts: Map<Text, Count>, seats: List<SeatReply> }

pub fn Vendor.account(self, contract: Contract) -> Account {
  call = web.Request { max_body: system.no_limit }
  reply = @api.request(
    "/subscriptions/{contract.product}",
    call,
  ).parse_json<AccountReply>() catch e {
    fail unreadable(e.operator_message())
  }

  reply.to_account(contract)
}

fn unreadable(problem: Str) -> Failure {
  Failure { kind: :vendor_failed, message: "can't read the subscription: {problem}" }
}

fn known_tier(contract: Contract, name: Str) -> Rank {
  contract.rank_of(name) else fail unreadable("the contract has no tier called {name}")
}

// No use is lost, moved in time or put down to another tier.
spec fn SeatReply.is_read_as(self, contract: Contract, seat: Seat) -> Bool {
  seat.holder == @user
    and contract.rank_of(@tier) == seat.tier
    and seat.since == @since
    and every name, at in @last_used {
      any use in seat.uses { contract.rank_of(name) == use.tier and use.at == at }
    }
}

fn SeatReply.to_seat(self, contract: Contract) -> Seat {
  claim if succeeds { @is_read_as(contract, result) }

  var uses = List<Use>()
  for name, at in @last_used { uses.push(Use { tier: known_tier(contract, name), at }) }
  Seat { holder: @user, tier: known_tier(contract, @tier), since: @since, uses }
}

fn AccountReply.to_account(self, contract: Contract) -> Account {
  // The account has the reply's version and counts, and every seat with all of its uses.
  claim if succeeds {
    result.version == @version and result.counts.size == contract.tiers.size
  }

  claim if succeeds {
    every rank, tier in contract.tiers { @counts.get(tier.name) == result.counts[rank] }
  }

  claim if succeeds {
    every reply in @seats {
      result.seats.get(user_named(reply.user)) is some(seat) and reply.is_read_as(contract, seat)
    }
  }

  var account = Account { version: @version, counts: [], seats: Map() }
  for reply in @seats {
    user = user_named(reply.user)
    if account.seats.has(user) { fail unreadable("{user} has two seats") }
    account.seats[user] = reply.to_seat(contract)
  }

  for name, _ in @counts { _ = known_tier(contract, name) }
  for rank, tier in contract.tiers {
    count = @counts.get(tier.name) else fail unreadable("it has no count of {tier.name} seats")
    if account.held(rank) > count {
      fail unreadable("more {tier.name} seats are held than exist")
    }

    account.counts.push(count)
  }

  account
}

// ## Ordering

data SeatRequest { user: Text, tier: Text, unless_used_after: Moment? }
data OrderRequest is Json { version: Int, counts: Map<Text, Int>, seats: List<SeatRequest> }

fn seat_request(account: Account, change: Change) -> SeatRequest {
  unless_used_after: Moment? = match change.reason {
    :requested => none
    :requested_after_warning(after) | :idle(after) => after
    :left(last_day) => end_of(last_day)
    :asked_until(_, after) => after
  }

  user = account.seats.get(change.user)?.holder else change.user
  SeatRequest { user, tier: change.to, unless_used_after }
}

fn order_request(account: Account, order: Order) -> OrderRequest {
  claim result.asks_for(account, order)

  OrderRequest {
    version: order.version,
    counts: Map.of(order.counts, count => (count.tier, count.seats)),
    seats: order.changes.map(change => seat_request(account, change)),
  }
}

// A holder is named just as the vendor listed them. A leaver's time is 1 µs before the next day.
spec fn SeatRequest.asks_for(self, account: Account, change: Change) -> Bool {
  name = if account.seats.get(change.user) is some(seat) { seat.holder } else { change.user }
  @user == name and @tier == change.to and match change.reason {
    :requested => @unless_used_after is none
    :requested_after_warning(after) | :idle(after) => @unless_used_after == after
    :left(last_day) => @unless_used_after is some(after)
      and after.micros() + 1 == (time.epoch_day(last_day) + 1) * 86_400_000_000
    :asked_until(_, after) => @unless_used_after == after
  }
}

// It has the order's version, each of its changes and counts, and nothing else.
spec fn OrderRequest.asks_for(self, account: Account, order: Order) -> Bool {
  @version == order.version
    and @seats.size == order.changes.size
    and every at, seat in @seats { seat.asks_for(account, order.changes[at]) }
    and every count in order.counts { @counts.has(count.tier) }
    and every tier, seats in @counts {
      any count in order.counts { count.tier == tier and count.seats == seats }
    }
}

fn order_path(contract: Contract, placed: Placed) -> Url {
  "/subscriptions/{contract.product}/orders/{placed.id}"
}

// `is_outdated` means that the subscription changed, or a seat was used, after it was read.
// `is_in_doubt` means that one of the attempts may have been carried out, or may yet be.
pub data NotConfirmed { is_outdated: Bool, is_in_doubt: Bool, problem: Text }

// The status, and the start of the reply if there was one. The token is read only to leave it out.
fn Vendor.explain(self, e: error.Error) -> Text {
  reply = error.any_unlogged_text(e).utf8_lossy()
  if reply.is_empty() { return e.operator_message() }
  auth = @api.auth else panic("the vendor's client has a token")
  [(_, bearer)] = auth.any_secrets().headers else panic("a bearer token is one header")
  "{e.operator_message()}, saying: {excerpt.without_token(reply, bearer.trim_prefix("Bearer "))}"
}

// The client may send this several times. Only one can take effect, since that ends the version.
pub fn Vendor.submit(self, contract: Contract, account: Account, placed: Placed) {
  // The JSON that's sent says just what the order does, with all that the vendor needs for a 409.
  claim before web.Client.request(_, path, call) {
    identical(path, order_path(contract, placed))
      and call.method == "PUT"
      and call.body is :json(sent)
      and any request: OrderRequest {
        json.spells(sent, request) and request.asks_for(account, placed.order)
      }
  }

  // It counts as carried out only if the vendor said so, and is in doubt unless no attempt can be.
  claim if succeeds { web.Client.request returned _ }
  claim if fails NotConfirmed(refusal) and not refusal.is_in_doubt {
    any web.Client.request(_, _, _) failed e { e.had_no_effect() }
  }

  body = json.encode(order_request(account, placed.order))
  call = web.Request { method: "PUT", body: :json(body) }
  _ = @api.request(order_path(contract, placed), call) catch e {
    fail NotConfirmed {
      is_outdated: e.code == "409",
      is_in_doubt: not e.had_no_effect(),
      problem: @explain(e),
    }
  }
}

pub fn Vendor.has_carried_out(self, contract: Contract, placed: Placed) -> Bool {
  // It asks where the order was sent, and only a 404 means no.
  claim before web.Client.get(_, path) { identical(path, order_path(contract, placed)) }
  claim if succeeds and result { web.Client.get returned _ }
  claim if succeeds and not result {
    any web.Client.get(_, _) failed e { e.code == "404" }
  }

  _ = @api.get(order_path(contract, placed)) catch e {
    if e.code == "404" { return false }
    message = "can't find out what became of order {placed.id}: {e.operator_message()}"
    fail Failure { kind: :vendor_failed, message }
  }

  true
}

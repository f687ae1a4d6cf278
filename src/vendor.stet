// The vendor's HTTP service.
import json { Json }
import system
import web
import ./account { Account, Seat, Use, user_named }
import ./contract { Contract, Count, Rank }
import ./failure { Failure }

pub type Vendor { api: web.Client }

pub fn configured() -> Vendor {
  api = web.from_env(url: "VENDOR_URL", bearer: "VENDOR_TOKEN") catch e {
    fail Failure { kind: :bad_input, message: "{e}" }
  }

  Vendor { api: web.Client { ..api, timeout: 1m, retry: web.Retry { max_attempts: 3 } } }
}

// `last_used` has no default, since a reply that left it out would make everyone look idle.
data SeatReply { user: Text, tier: Text, since: Moment, last_used: Map<Text, Moment> }
data AccountReply is Json { version: Int, counts: Map<Text, Count>, seats: List<SeatReply> }

pub fn Vendor.account(self, contract: Contract) -> Account {
  call = web.Request { max_body: system.no_limit }
  reply = @api.request(
    "/subscriptions/{contract.product}",
    call,
  ).parse_json<AccountReply>() catch e {
    fail unreadable(e.operator_message())
  }

  reply.to_account(contract)
}

fn unreadable(problem: Str) -> Failure {
  Failure { kind: :vendor_failed, message: "can't read the subscription: {problem}" }
}

fn known_tier(contract: Contract, name: Str) -> Rank {
  contract.rank_of(name) else fail unreadable("the contract has no tier called {name}")
}

fn SeatReply.to_seat(self, contract: Contract) -> Seat {
  var uses = List<Use>()
  for name, at in @last_used { uses.push(Use { tier: known_tier(contract, name), at }) }
  Seat { tier: known_tier(contract, @tier), since: @since, uses }
}

fn AccountReply.to_account(self, contract: Contract) -> Account {
  var account = Account { version: @version, counts: [], seats: Map() }
  for reply in @seats {
    user = user_named(reply.user)
    if account.seats.has(user) { fail unreadable("{user} has two seats") }
    account.seats[user] = reply.to_seat(contract)
  }

  for name, _ in @counts { _ = known_tier(contract, name) }
  for rank, tier in contract.tiers {
    count = @counts.get(tier.name) else fail unreadable("it has no count of {tier.name} seats")
    if account.held(rank) > count {
      fail unreadable("more {tier.name} seats are held than exist")
    }

    account.counts.push(count)
  }

  account
}

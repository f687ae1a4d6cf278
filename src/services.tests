// Fakes of the other servers, as they behave on a good day. They have their own types and their own
// copy of the sample contract's terms, so that they don't share the program's mistakes.
import json { Json }
import server/scenarios { FakeResponse, PeerRequest, Peers, peer_address }
import ./samples { contract_json }

pub data FakeSeat { user: Text, tier: Text, since: Moment, last_used: Map<Text, Moment> }

data Subscription is Json { version: Int, counts: Map<Text, Int>, seats: List<FakeSeat> }

pub shared type Services {
  pub version: Int = 1,
  pub counts: Map<Text, Int> = Map.of_pairs([("basic", 2), ("pro", 1), ("top", 0)]),
  pub seats: Map<Text, FakeSeat> = Map(),
}

pub Services is Peers {
  fn respond(edit self, request: PeerRequest) -> FakeResponse {
    if request.header("authorization") != "Bearer {request.peer}-token" {
      return FakeResponse { status: 401 }
    }

    match request.route {
      ["GET", "subscriptions", "Sketchpad"] => FakeResponse {
        body: json.encode(Subscription {
          version: @version,
          counts: @counts,
          seats: @seats.values(),
        }),
      }
      else => FakeResponse { status: 404 }
    }
  }
}

pub fn Services.set_counts(edit self, basic: Int, pro: Int, top: Int) {
  @counts = Map.of_pairs([("basic", basic), ("pro", pro), ("top", top)])
  @version += 1
}

// Gives the user a seat that they've had for years and never used.
pub fn Services.give(edit self, user: Str, tier: Str) {
  @seats[user] = FakeSeat { user, tier, since: Moment.epoch(), last_used: Map() }
  @version += 1
}

pub fn Services.record_use(edit self, user: Str, tier: Str, at: Moment) {
  edit seat = @seats.get(user) else panic("only a holder can use a seat")
  seat.last_used[tier] = at
}

// Runs a story on a machine that has the sample contract in office/.
pub fn with_office(main: concurrent fn() -> u8, story: fn()) {
  settings: [Str] = ["VENDOR_URL={peer_address("vendor")}", "VENDOR_TOKEN=vendor-token"]
  files: [(Str, [u8])] = [("office/contract.json", contract_json)]
  scenarios.run(main, autostart: false, settings: settings, files: files, story)
}

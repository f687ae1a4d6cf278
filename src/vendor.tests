import ./order { TierCount }
import ./samples { date, midnight }

// The claims follow the fields whatever they're called, so this pins the names that are sent.
test "an order is written as README.md says" {
  since = midnight("2026-10-10")
  order = Order {
    version: 7,
    counts: [TierCount { tier: "basic", seats: 2 }, TierCount { tier: "pro", seats: 0 }],
    changes: [
      Change { user: "ann", from: "pro", to: "none", reason: :idle(since) },
      Change {
        user: "bob",
        from: "pro",
        to: "basic",
        reason: :requested_after_warning(since + 1us),
      },
      Change { user: "cat", from: "none", to: "basic", reason: :requested },
      Change { user: "dan", from: "pro", to: "none", reason: :left(date("2026-10-10")) },
    ],
    reductions: [],
  }

  account = Account { version: 7, counts: [], seats: Map() }
  expect json.encode(order_request(account, order))
    == `{"version":7,"counts":{"basic":2,"pro":0},"seats":[`
      + `{"user":"ann","tier":"none","unless_used_after":"2026-10-10T00:00:00.000Z"},`
      + `{"user":"bob","tier":"basic","unless_used_after":"2026-10-10T00:00:00.000001Z"},`
      + `{"user":"cat","tier":"basic"},`
      + `{"user":"dan","tier":"none","unless_used_after":"2026-10-10T23:59:59.999999Z"}]}`
}

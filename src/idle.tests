import ./account { Use }
import ./samples { basic, midnight, pro, sample_contract, top }

const day = 24h

fn today() -> Moment { midnight("2027-03-01") }

// A pro seat that has been held for years. Each use is a tier, and how long ago it was.
fn pro_seat(uses: [(Rank, Duration)]) -> Seat {
  Seat {
    holder: "ann",
    tier: pro,
    since: Moment.epoch(),
    uses: uses.map(((tier, ago)) => Use { tier, at: today() - ago }),
  }
}

fn warned(to: Str, ago: Duration) -> Warning {
  sent = today() - ago
  Warning { to, unused_since: sent - day * 90, sent, ends: sent + day * 14 }
}

fn review(seat: Seat, warning: Warning? = none) -> Cut? {
  review_seat(sample_contract(), "ann", seat, warning, today())
}

test "a seat is idle once it has gone unused for 90 days" {
  expect review(pro_seat([(pro, day * 90 - 1ms)])) is none
  expect review(pro_seat([(pro, day * 90)])) is some(Cut { to: none, .. })
  expect review(pro_seat([])) is some(Cut { to: none, .. })
}

test "a new seat has 90 days to be used" {
  expect review(Seat { holder: "ann", tier: pro, since: today() - day * 89, uses: [] }) is none
  expect review(Seat { holder: "ann", tier: pro, since: today() - day * 90, uses: [] }) is not none
}

test "someone who uses only a lower tier should move down to it" {
  expect review(pro_seat([(basic, day), (pro, day * 91)])) is some(cut) and cut.to == basic
}

test "a use in the future, or above the seat's tier, keeps the seat" {
  expect review(pro_seat([(pro, day * -5000)])) is none
  expect review(pro_seat([(top, day), (basic, day)])) is none
}

test "a cut is due when the notice ends" {
  expect review(pro_seat([])) is some(cut) and not cut.is_due(today())
  expect review(pro_seat([]), warned("none", day * 14 - 1ms)) is some(cut)
    and not cut.is_due(today())
  expect review(pro_seat([]), warned("none", day * 14)) is some(cut) and cut.is_due(today())
}

test "a use cancels the warning, even if the seat has gone idle again since" {
  seat = pro_seat([(each(basic, pro), day * each(1, 100, 200))])
  expect review(seat, warned("none", day * 200))?.warning is none
}

test "a warning doesn't carry over to a seat that was given later" {
  seat = Seat { holder: "ann", tier: pro, since: today() - day * 100, uses: [] }
  expect review(seat, warned("none", day * 200)) is some(Cut { warning: none, .. })
}

test "a warning of a move down stands while the lower tier is used, and can't take the whole seat" {
  expect review(pro_seat([(basic, day)]), warned("basic", day * 20)) is some(cut)
    and cut.is_due(today())
  expect review(pro_seat([]), warned("basic", day * 20))
    is some(Cut { to: none, warning: none, .. })
}

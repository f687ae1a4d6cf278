// A subscription as it stands at the vendor: the seats that the bank pays for, and who uses them.
import unicode
import ./contract { Count, Rank }

// The last time that someone used a feature that needs this tier.
pub data Use { tier: Rank, at: Moment }

// `holder` is their name as the vendor spells it, and `since` is when they were given this tier.
pub data Seat { holder: Text, tier: Rank, since: Moment, uses: List<Use> }

pub data Account {
  version: Int,            // goes up whenever a count or a holder changes
  counts: List<Count>,     // the seats that are paid for, by rank
  seats: Map<Text, Seat>,  // the seats that are held, by user
}

pub fn Account.held(self, tier: Rank) -> Size { @seats.count((_, seat) => seat.tier == tier) }

pub fn Account.tier_of(self, user: Str) -> Rank? { @seats.get(user)?.tier }

// Every user's name goes through this, so that "Ann" isn't bought a seat when "ann" has one.
// The result is also an address, which `unicode.name_key` would respell.
pub fn user_named(name: Str) -> Text { unicode.nfc(unicode.lower(unicode.trim(name))) }

// A subscription's terms, as the office writes them in contract.json.
import json { Json }
import time

pub type Money = Decimal(2)

// Price and Count are far beyond any real contract, and keep a price times a count in range.
pub type Price = Money where 0 <= it <= 100_000_000
pub type Count = Int where 0 <= it <= 10_000_000

type Days = Int where 1 <= it <= 36_500
type Months = Int where 1 <= it <= 1_200
type Name = Text where not it.is_blank(), "can't be blank"

// A tier's position in the contract. Each tier has all the features of those below it.
pub type Rank = Size

pub fn covers(held: Rank?, needed: Rank) -> Bool { held is some(tier) and tier >= needed }

// The word that stands for no seat where a tier is expected.
pub const no_seat = "none"

pub data Tier { name: Name, yearly_price: Price, minimum: Count }
  where name != no_seat, "a tier can't be called none"

pub data Contract {
  product: Name,
  renewal: time.Date,
  term_months: Months,
  window_days: Days,
  idle_days: Days,
  notice_days: Days,
  tiers: List<Tier>,
}
  where not tiers.is_empty(), "there has to be a tier",
    has_distinct_names(tiers), "two tiers have the same name",
    has_rising_prices(tiers), "each tier has to cost more than the one before it"

pub Contract is Json

fn has_distinct_names(tiers: [Tier]) -> Bool {
  tiers.all(tier => tiers.count(other => other.name == tier.name) == 1)
}

fn has_rising_prices(tiers: [Tier]) -> Bool {
  every rank in 1..tiers.size { tiers[rank - 1].yearly_price < tiers[rank].yearly_price }
}

// The days on which seats can be returned: from `opens` up to the day before `renewal`, in UTC.
pub data Window { opens: time.Date, renewal: time.Date }

pub fn Window.is_open(self, now: Moment) -> Bool { @opens <= time.date(now) < @renewal }

// Returns the window that's open now, or else the next one.
pub fn Contract.window(self, now: Moment) -> Window {
  var renewal = @renewal, months = 0
  while renewal <= time.date(now) {
    // Counting from the first date keeps a renewal on the 31st from drifting after a short month.
    months += @term_months
    renewal = @renewal.plus_months(months) else panic("the next renewal is before the year 10000")
  }

  opens = renewal.plus_days(-@window_days) else panic("the clock is past the year 100")
  Window { opens, renewal }
}

pub fn Contract.notice(self) -> Duration { 24h * @notice_days }

pub fn Contract.rank_of(self, name: Str) -> Rank? { @tiers.find_where(tier => tier.name == name) }

pub fn Contract.name_of(self, tier: Rank?) -> Text {
  if tier is some(rank) { @tiers[rank].name } else { no_seat }
}

pub fn Contract.price_of(self, tier: Rank?) -> Money {
  if tier is some(rank) { @tiers[rank].yearly_price } else { 0 }
}

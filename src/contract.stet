// A subscription's terms, as the office writes them in contract.json.
import json { Json }
import time

pub type Money = Decimal(2)

// Price and Count are far beyond any real contract, and keep a price times a count in range.
pub type Price = Money where 0 <= it <= 100_000_000
pub type Count = Int where 0 <= it <= 10_000_000

type Days = Int where 1 <= it <= 36_500
type Months = Int where 1 <= it <= 1_200
type Name = Text where not it.is_blank(), "can't be blank"

// A tier's position in the contract. Each tier has all the features of those below it.
pub type Rank = Size

pub fn covers(held: Rank?, needed: Rank) -> Bool { held is some(tier) and tier >= needed }

// The word that stands for no seat where a tier is expected.
pub const no_seat = "none"

pub data Tier { name: Name, yearly_price: Price, minimum: Count }
  where name != no_seat, "a tier can't be called none"

pub data Contract {
  product: Name,
  renewal: time.Date,
  term_months: Months,
  window_days: Days,
  idle_days: Days,
  notice_days: Days,
  tiers: List<Tier>,
}
  where not tiers.is_empty(), "there has to be a tier",
    has_distinct_names(tiers), "two tiers have the same name",
    has_rising_prices(tiers), "each tier has to cost more than the one before it"

pub Contract is Json

fn has_distinct_names(tiers: [Tier]) -> Bool {
  tiers.all(tier => tiers.count(other => other.name == tier.name) == 1)
}

fn has_rising_prices(tiers: [Tier]) -> Bool {
  every rank in 1..tiers.size { tiers[rank - 1].yearly_price < tiers[rank].yearly_price }
}

// The days on which seats can be returned: from `opens` up to the day before `renewal`, in UTC.
pub data Window { opens: time.Date, renewal: time.Date }

pub fn Window.is_open(self, now: Moment) -> Bool { @opens <= time.date(now) < @renewal }

spec fn month_number(date: time.Date) -> Int { date.year * 12 + date.month }

// A whole number of terms after the first renewal, on the same day of the month, or on the last day
// of a month that's too short.
pub spec fn Contract.renews_on(self, date: time.Date) -> Bool {
  months = month_number(date) - month_number(@renewal)
  months >= 0
    and months % @term_months == 0
    and date.day == min(@renewal.day, time.month_length(date.year, date.month))
}

// Whether some renewal is from 1 to `window_days` days away.
pub spec fn Contract.allows_reductions(self, now: Moment) -> Bool {
  any date: time.Date {
    @renews_on(date)
      and 1 <= time.epoch_day(date) - time.epoch_day(time.date_of(now)) <= @window_days
  }
}

pub fn Contract.is_window_open(self, now: Moment) -> Bool {
  claim result == @allows_reductions(now)

  @window(now).is_open(now)
}

// Returns the window that's open now, or else the next one.
pub fn Contract.window(self, now: Moment) -> Window {
  // It's for the first renewal after today, and opens `window_days` before that.
  spec today = time.date_of(now)
  claim @renews_on(result.renewal) and today < result.renewal
  claim every date: time.Date {
    if @renews_on(date) and today < date { result.renewal <= date }
  }

  claim time.epoch_day(result.renewal) - time.epoch_day(result.opens) == @window_days

  var renewal = @renewal, months = 0
  while renewal <= time.date(now) {
    invariant @renews_on(renewal) and months == month_number(renewal) - month_number(@renewal)

    // No renewal after today has been skipped.
    invariant every date: time.Date {
      if @renews_on(date) and today < date { renewal <= date }
    }

    // Counting from the first date keeps a renewal on the 31st from drifting after a short month.
    months += @term_months
    renewal = @renewal.plus_months(months) else panic("the next renewal is before the year 10000")
  }

  opens = renewal.plus_days(-@window_days) else panic("the clock is past the year 100")
  Window { opens, renewal }
}

pub fn Contract.notice(self) -> Duration { 24h * @notice_days }

pub fn Contract.rank_of(self, name: Str) -> Rank? {
  claim if result is some(rank) {
    @tiers[rank].name == name
  } else {
    every tier in @tiers { tier.name != name }
  }

  @tiers.find_where(tier => tier.name == name)
}

pub fn Contract.name_of(self, tier: Rank?) -> Text {
  if tier is some(rank) { @tiers[rank].name } else { no_seat }
}

pub fn Contract.price_of(self, tier: Rank?) -> Money {
  if tier is some(rank) { @tiers[rank].yearly_price } else { 0 }
}

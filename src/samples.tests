// Values that several modules' tests share.
import json
import time
import ./contract { Contract, Rank }

// Scenario tests begin on 2027-03-01, so this contract's window opens 20 days later.
pub const contract_json = `
  {
    "product": "Sketchpad", "renewal": "2027-04-20", "term_months": 12,
    "window_days": 30, "idle_days": 90, "notice_days": 14,
    "tiers": [
      {"name": "basic", "yearly_price": 100, "minimum": 2},
      {"name": "pro", "yearly_price": 250.50, "minimum": 1},
      {"name": "top", "yearly_price": 1000, "minimum": 0}
    ]
  }
  `

pub const basic: Rank = 0
pub const pro: Rank = 1
pub const top: Rank = 2

pub fn sample_contract() -> Contract {
  json.try_decode<Contract>(contract_json) else panic("the sample is valid")
}

pub fn date(text: Str) -> time.Date { time.Date.parse(text) else panic("that's a date") }

pub fn midnight(text: Str) -> Moment { date(text).start_of_day() }

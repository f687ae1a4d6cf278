{
  "product": "Sketchpad",
  "renewal": "2027-04-20",
  "term_months": 12,
  "window_days": 30,
  "idle_days": 90,
  "notice_days": 14,
  "tiers": [
    {"name": "basic", "yearly_price": 120, "minimum": 2},
    {"name": "pro", "yearly_price": 480, "minimum": 1}
  ]
}

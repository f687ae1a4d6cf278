import ./samples { contract_json, date, midnight, sample_contract }

fn is_open(now: Moment) -> Bool { sample_contract().is_window_open(now) }

test "the window is the 30 days before the renewal" {
  expect not is_open(midnight("2027-03-21") - 1ms)
  expect is_open(midnight("2027-03-21"))
  expect is_open(midnight("2027-04-20") - 1ms)
  expect not is_open(midnight("2027-04-20"))
}

test "from the day of a renewal, the next window is a term later" {
  expect sample_contract().window(midnight("2027-04-20"))
    == Window { opens: date("2028-03-21"), renewal: date("2028-04-20") }
  expect sample_contract().window(midnight("2031-12-01")).renewal == date("2032-04-20")
}

test "a renewal at the end of a month doesn't drift" {
  monthly = Contract { ..sample_contract(), renewal: date("2027-01-31"), term_months: 1 }
  expect monthly.window(midnight("2027-02-10")).renewal == date("2027-02-28")
  expect monthly.window(midnight("2027-03-10")).renewal == date("2027-03-31")
}

test "a renewal on a leap day comes back to it" {
  leap = Contract { ..sample_contract(), renewal: date("2028-02-29") }
  expect leap.window(midnight("2028-02-29"))
    == Window { opens: date("2029-01-29"), renewal: date("2029-02-28") }
  expect leap.window(midnight("2031-06-01")).renewal == date("2032-02-29")
  expect leap.window(midnight("2099-06-01")).renewal == date("2100-02-28")
}

test "there's no window a term before the first renewal" {
  expect not is_open(midnight("2026-04-10"))
}

test "a window that's as long as the term never closes" {
  rolling = Contract { ..sample_contract(), term_months: 1, window_days: 31 }
  for days in 0..400 {
    expect rolling.is_window_open(midnight("2027-03-20") + 24h * days)
  }
}

test "a contract that makes no sense is refused" {
  (good, bad) = each(
    (`"pro"`, `"basic"`),
    (`"pro"`, `"none"`),
    ("250.50", "100"),
    ("250.50", "250.505"),
    (`"minimum": 2`, `"minimum": -1`),
    (`, "minimum": 2`, ""),
    (`"notice_days": 14`, `"notice_days": 0`),
  )
  expect json.try_decode<Contract>(contract_json.replace(good, bad)) is none
}

import ./samples { contract_json, date, midnight, sample_contract }

fn is_open(now: Moment) -> Bool { sample_contract().window(now).is_open(now) }

test "the window is the 30 days before the renewal" {
  expect not is_open(midnight("2027-03-21") - 1ms)
  expect is_open(midnight("2027-03-21"))
  expect is_open(midnight("2027-04-20") - 1ms)
  expect not is_open(midnight("2027-04-20"))
}

test "from the day of a renewal, the next window is a term later" {
  expect sample_contract().window(midnight("2027-04-20"))
    == Window { opens: date("2028-03-21"), renewal: date("2028-04-20") }
  expect sample_contract().window(midnight("2031-12-01")).renewal == date("2032-04-20")
}

test "a renewal at the end of a month doesn't drift" {
  monthly = Contract { ..sample_contract(), renewal: date("2027-01-31"), term_months: 1 }
  expect monthly.window(midnight("2027-02-10")).renewal == date("2027-02-28")
  expect monthly.window(midnight("2027-03-10")).renewal == date("2027-03-31")
}

test "a contract that makes no sense is refused" {
  (good, bad) = each(
    (`"pro"`, `"basic"`),
    (`"pro"`, `"none"`),
    ("250.50", "100"),
    ("250.50", "250.505"),
    (`"minimum": 2`, `"minimum": -1`),
    (`, "minimum": 2`, ""),
    (`"notice_days": 14`, `"notice_days": 0`),
  )
  expect json.try_decode<Contract>(contract_json.replace(good, bad)) is none
}

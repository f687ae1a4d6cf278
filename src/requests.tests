import ./samples { date, pro, sample_contract }

// Request 1, Ann's for a basic seat, is closed.
fn open_requests(lines: Str) -> List<Request> {
  closed =
    Map<Text, Closed>.of_pairs([("1", Closed { user: "ann", tier: "basic", at: Moment.epoch() })])
  still_open(sample_contract(), read_rows("id,user,tier,needed_by\n{lines}"), closed).values()
}

test "a closed request isn't acted on again" { expect open_requests("1,Ann,basic,\n").is_empty() }

test "a user's last request wins, however their name is typed" {
  expect open_requests("2,Bob,top,\n3, BOB ,pro,2027-03-09\n") is [request]
    and request.user == "bob"
    and request.tier == pro
    and request.needed_by == date("2027-03-09")
    and request.rows.map(row => row.id) == ["2", "3"]
}

test "a request that an earlier release closed is known, however its accents were encoded" {
  earlier = Closed { user: "jose\u{301}", tier: "pro", at: Moment.epoch() }
  rows = read_rows("id,user,tier,needed_by\n1,Jose\u{301},pro,\n")
  expect still_open(sample_contract(), rows, Map.of_pairs([("1", earlier)])).is_empty()
}

test "a seat can be given up" {
  expect open_requests("2,bob,none,\n") is [Request { tier: none, .. }]
}

test "a mistake is refused, with its reason" {
  (lines, reason) = each(
    ("2,bob,gold,", "request 2 is for gold, which isn't a tier"),
    ("2,bob,pro,\n2,cat,pro,", "two requests have the id 2"),
    ("1,ann,pro,", "request 1 is closed"),
    ("1,bob,basic,", "request 1 is closed"),
    ("2,,pro,", "user"),
    ("2,\u{a0},pro,", "user: can't be blank"),
    ("2,bob,pro,soon", "needed_by"),
    ("2,bob", "line 2"),
  )
  _ = open_requests(lines) catch e {
    expect e.problem.contains(reason)
    return
  }

  panic("the mistake was accepted")
}

test "until is a date or blank, and its column may be missing" {
  rows = read_rows("id,user,tier,until,needed_by\n1,ann,pro, 2027-03-09 ,\n2,bob,none, ,\n")
  expect rows.map(row => row.until) == [date("2027-03-09"), none]
  expect read_rows("id,user,tier,needed_by\n1,ann,pro,2027-03-09\n") is [Row { until: none, .. }]
}

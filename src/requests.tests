import ./samples { date, pro, sample_contract }

// Request 1, Ann's for a basic seat, is closed.
fn open_requests(lines: Str) -> List<Request> {
  closed =
    Map<Text, Closed>.of_pairs([("1", Closed { user: "ann", tier: "basic", at: Moment.epoch() })])
  still_open(sample_contract(), read_rows("id,user,tier,needed_by\n{lines}"), closed).values()
}

test "a closed request isn't acted on again" { expect open_requests("1,Ann,basic,\n").is_empty() }

test "a user's last request wins, however their name is typed" {
  expect open_requests("2,Bob,top,\n3, BOB ,pro,2027-03-09\n") is [request]
    and request.user == "bob"
    and request.tier == pro
    and request.needed_by == date("2027-03-09")
    and request.rows.map(row => row.id) == ["2", "3"]
}

test "a request that an earlier release closed is known, however its accents were encoded" {
  earlier = Closed { user: "jose\u{301}", tier: "pro", at: Moment.epoch() }
  rows = read_rows("id,user,tier,needed_by\n1,Jose\u{301},pro,\n")
  expect still_open(sample_contract(), rows, Map.of_pairs([("1", earlier)])).is_empty()
}

test "a seat can be given up" {
  expect open_requests("2,bob,none,\n") is [Request { tier: none, .. }]
}

test "a mistake is refused, with its reason" {
  (lines, reason) = each(
    ("2,bob,gold,", "request 2 is for gold, which isn't a tier"),
    ("2,bob,pro,\n2,cat,pro,", "two requests have the id 2"),
    ("1,ann,pro,", "request 1 is closed"),
    ("1,bob,basic,", "request 1 is closed"),
    ("2,,pro,", "user"),
    ("2,\u{a0},pro,", "user: can't be blank"),
    ("2,bob,pro,soon", "needed_by"),
    ("2,bob", "line 2"),
  )
  _ = open_requests(lines) catch e {
    expect e.problem.contains(reason)
    return
  }

  panic("the mistake was accepted")
}

test "until is a date or blank, and its column may be missing" {
  rows = read_rows("id,user,tier,until,needed_by\n1,ann,pro, 2027-03-09 ,\n2,bob,none, ,\n")
  expect rows.map(row => row.until) == [date("2027-03-09"), none]
  expect read_rows("id,user,tier,needed_by\n1,ann,pro,2027-03-09\n") is [Row { until: none, .. }]
}

type Heading = until | padded_until | blank | other(Text)
type Headings = List<Heading> where it.size <= 4

test "whatever a column of dates is called, either they're read or it's refused by name" (
  before: Headings,
  after: Headings,
) {
  names: List<Text> = (before + after).map(heading => match heading {
    :until => "until"
    :padded_until => " until\t"
    :blank => ""
    :other(name) => "Until{name}"
  })

  header = names[..before.size] + ["id", "user", "tier", "needed_by"] + names[before.size..]
  cells: List<Text> =
    before.map(_ => "2027-03-09") + ["1", "ann", "pro", ""] + after.map(_ => "2027-03-09")
  var file = csv.Writer.for_programs(',')
  for row in [header, cells] { file.write_row(row) }

  named = names.map(name => name.trim_chars(ascii_set(" \t"))).filter(name => not name.is_empty())
  has_repeats = named.any(name => named.count(other => other == name) > 1)
  rows = read_rows(file.take_text()) catch e {
    expect has_repeats or (not named.has("until") and not named.is_empty())
    expect has_repeats or named.all(name => e.problem.contains(name))
    return
  }

  expect rows[0].until == if named.is_empty() { none } else { date("2027-03-09") }
}

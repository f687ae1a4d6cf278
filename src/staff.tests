import ./samples { date }

const header = "user,last_day,keep_until\n"

test "a personnel export is read, whatever else it has in it" {
  export = "\u{feff}note, keep_until ,user,note,last_day\r\n"
    + "\"Smith,\nAnn\",always, ANN ,,9999-12-31\r\n"
    + ",,,,\r\n"
    + "\r\n"
    + ", 2027-06-01 ,Jose\u{301},,\r\n"
  expect read_list(export).people == Map<Text, Person>.of_pairs([
    ("ann", Person { last_day: date("9999-12-31"), keep: :always }),
    ("jos\u{e9}", Person { keep: :until(date("2027-06-01")) }),
  ])
}

test "a list with nobody on it omits everyone, and no list omits nobody" {
  expect read_list(header).omits("ann") and not Staff {}.omits("ann")
}

test "a mistake is refused, with its line and its reason" {
  (text, line, reason) = each<(Text, Int, Text)>(
    ("", 1, "no header"),
    ("\nuser,keep_until\n", 2, "no last_day column"),
    ("name,last_day,keep_until\n", 1, "no user column"),
    ("user,last_day\nann,\n", 1, "no keep_until column"),
    ("user,last_day,last_day,keep_until\n", 1, "more than one last_day column"),
    ("{header}jos\u{e9},,\n\n JOSE\u{301},,\n", 4, "jos\u{e9} is listed twice"),
    ("{header}\u{a0},2027-01-01,\n", 2, "user can't be blank"),
    ("{header}ann,always,\n", 2, "last_day has to be"),
    ("{header}ann,,2027-1-1\n", 2, "keep_until has to be"),
    ("{header}ann,,\nbob,2027-01-0", 3, "this row has 2"),
    ("{header}ann,,,\n", 2, "this row has 4"),
    ("{header}ann,,\nb\"ob,,\n", 3, "quot"),
  )
  _ = read_list(text) catch e {
    expect e.line == line and e.problem.contains(reason)
    return
  }

  panic("the mistake was accepted")
}

test "a list that isn't UTF-8 is refused, with its line" {
  expect read_list(concat(["{header}ann,,\njos", [u8(0xe9)], ",,\n"])) fails BadList { line: 3, .. }
}

test "any rows are either read, or refused at one of their lines" (rows: List<u8>) {
  _ = read_list(concat([header, rows])) catch e {
    expect 2 <= e.line <= 2 + rows.count(byte => byte == '\n')
  }
}

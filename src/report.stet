// The words and tables that the commands print.
import time
import unicode { Align }
import ./account { Account }
import ./contract { Contract }
import ./idle { Cut }
import ./messenger { Undelivered }

pub fn heading(contract: Contract, now: Moment) -> Text {
  window = contract.window(now)
  reductions = if window.is_open(now) { "until then" } else { "from {window.opens}" }
  "{contract.product} on {time.date(now)}. It renews on {window.renewal}, "
    + "and seats can be returned {reductions}.\n"
}

// Formats a titled table, or nothing if there are no rows. The first `words` columns are aligned
// left, and the rest, which hold numbers, right.
fn section(title: Str, columns: List<Text>, words: Size, rows: List<List<Text>>) -> Text {
  if rows.is_empty() { return "" }
  alignments = List.filled_by(columns.size, at => if at < words { Align.left } else { Align.right })
  var text = "\n{title}\n"
  for line in unicode.format_table([columns] + rows, alignments).lines() { text.add("  {line}\n") }
  text
}

pub fn seat_counts(contract: Contract, account: Account) -> Text {
  var rows = List<List<Text>>()
  for rank, tier in contract.tiers {
    rows.push([tier.name, "{account.counts[rank]}", "{account.held(rank)}", "{tier.minimum}"])
  }

  section("Seats", ["tier", "paid for", "held", "minimum"], 1, rows)
}

fn notice_status(cut: Cut) -> Text {
  warning = cut.warning else return "not warned yet"
  "notice until {time.date(warning.ends)}"
}

pub fn idle_seats(contract: Contract, cuts: [Cut]) -> Text {
  rows: List<List<Text>> = cuts.map(cut => [
    cut.user,
    contract.name_of(cut.from),
    contract.name_of(cut.to),
    notice_status(cut),
  ])
  section("Idle seats", ["user", "has", "needs", "status"], 4, rows)
}

pub fn undelivered(failures: [Undelivered]) -> Text {
  rows: List<List<Text>> = failures.map(failure => [failure.user, failure.problem])
  section("Warnings that weren't delivered", ["user", "problem"], 2, rows)
}

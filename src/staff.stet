// Personnel's list of staff, as it's exported to staff.csv.
import csv
import time
import ./account { Account, Seat, user_named }
import ./calendar { end_of, is_later_day }
import ./contract { Rank }

pub type Keep = until(time.Date) | always

pub data Person { last_day: time.Date? = none, keep: Keep? = none }

// `Staff {}` is for a folder with no list, which isn't the same as a list with nobody on it.
pub data Staff { has_list: Bool = false, people: Map<Text, Person> = Map() }

pub fn Staff.omits(self, user: Str) -> Bool { @has_list and not @people.has(user) }

pub fn Staff.is_unknown(self, account: Account, user: Str) -> Bool {
  @omits(user) and not account.seats.has(user)
}

pub fn Staff.last_day(self, user: Str) -> time.Date? { @people.get(user)?.last_day }

pub fn Staff.has_left(self, user: Str, now: Moment) -> Bool {
  claim result == (@people.get(user)?.last_day is some(day) and is_later_day(now, day))

  @last_day(user) is some(day) and end_of(day) < now
}

// They haven't left, and they're kept always, or were at some time in the last `days` days.
pub spec fn Staff.excuses(self, user: Str, now: Moment, days: Int) -> Bool {
  @people.get(user) is some(person)
    and not (person.last_day is some(last) and is_later_day(now, last))
    and match person.keep {
      some(:always) => true
      some(:until(day)) => now.micros() < (time.epoch_day(day) + 1 + days) * 86_400_000_000 - 1
      none => false
    }
}

// The end of the time for which this user is kept, or was. Leaving outranks it.
pub fn Staff.kept_until(self, user: Str, now: Moment) -> Moment? {
  if @has_left(user, now) { return none }
  match try @people.get(user)?.keep {
    :until(day) => end_of(day)
    :always => now
  }
}

pub fn is_active_after(seat: Seat, day: time.Date) -> Bool {
  seat.since > end_of(day) or seat.uses.any(use => use.at > end_of(day))
}

// A seat that's taken back once its holder's last day is over.
pub data Departure { user: Text, from: Rank, last_day: time.Date }

pub fn Departure.is_due(self, now: Moment) -> Bool {
  claim result == is_later_day(now, @last_day)

  end_of(@last_day) < now
}

spec fn is_unused_after(seat: Seat, day: time.Date) -> Bool {
  not is_later_day(seat.since, day) and every use in seat.uses { not is_later_day(use.at, day) }
}

// The holders who have a last day, past or to come, and haven't been active after it.
pub fn Staff.departures(self, account: Account) -> List<Departure> {
  claim every departure in result {
    @people.get(departure.user)?.last_day == departure.last_day
      and account.seats.get(departure.user) is some(seat)
      and is_unused_after(seat, departure.last_day)
  }

  claim every user, seat in account.seats {
    if @people.get(user)?.last_day is some(last_day) and is_unused_after(seat, last_day) {
      result.has(Departure { user, from: seat.tier, last_day })
    }
  }

  account.seats.filter_map((user, seat) => {
    last_day = try @last_day(user)
    if is_active_after(seat, last_day) { return none }
    Departure { user, from: seat.tier, last_day }
  })
}

// ## Reading the list

pub data BadList { line: Int, problem: Text }

// Moves on to the next row that has anything in it. A spreadsheet saves a blank one as commas.
fn next_row(edit reader: csv.Reader) -> Bool {
  while reader.next() catch e { fail BadList { line: e.line, problem: "{e.kind.message()}" } } {
    if not reader.row.all(cell => cell.is_blank()) { return true }
  }

  false
}

// Only the columns that are read need names of their own, since the others are ignored.
fn find_column(header: csv.Reader, name: Str) -> Size {
  if header.row.count(cell => cell.trim() == name) > 1 {
    fail BadList { line: header.line, problem: "there's more than one {name} column" }
  }

  header.row.find_where(cell => cell.trim() == name)
    else fail BadList { line: header.line, problem: "there's no {name} column" }
}

fn read_last_day(cell: Str, line: Int) -> time.Date? {
  if cell.is_empty() { return none }
  day = time.Date.parse(cell)
    else fail BadList { line, problem: "last_day has to be a date or blank, and not {cell}" }
  day
}

fn read_keep(cell: Str, line: Int) -> Keep? {
  if cell.is_empty() { return none }
  if cell == "always" { return :always }
  day = time.Date.parse(cell) else fail BadList {
    line,
    problem: "keep_until has to be a date, always or blank, and not {cell}",
  }

  :until(day)
}

pub fn read_list(contents: [u8]) -> Staff {
  claim if succeeds { result.has_list }

  text = contents.utf8() else {
    lines_before = contents.split('\n').list().find_where(line => line.utf8() is none)
      else panic("no character has a line break in it")
    fail BadList { line: lines_before + 1, problem: "it isn't UTF-8" }
  }

  var reader = csv.reader(text, ',')
  if not next_row(edit reader) { fail BadList { line: 1, problem: "there's no header" } }
  width = reader.row.size
  user_column = find_column(reader, "user")
  last_day_column = find_column(reader, "last_day")
  keep_column = find_column(reader, "keep_until")

  var people = Map<Text, Person>()
  while next_row(edit reader) {
    line = reader.line
    cells = reader.row
    if cells.size != width {
      fail BadList { line, problem: "the header has {width} cells, but this row has {cells.size}" }
    }

    user = user_named(cells[user_column])
    if user.is_empty() { fail BadList { line, problem: "user can't be blank" } }
    if people.has(user) { fail BadList { line, problem: "{user} is listed twice" } }
    people[user] = Person {
      last_day: read_last_day(cells[last_day_column].trim(), line),
      keep: read_keep(cells[keep_column].trim(), line),
    }
  }

  Staff { has_list: true, people }
}

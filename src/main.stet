// seats plan FOLDER
//
// Trims a software subscription before it renews. FOLDER holds the subscription's files.
import cli
import io
import system
import ./idle
import ./office { Office }
import ./report
import ./vendor

// Trims a software subscription before it renews.
type Command =
  | plan(folder: cli.File)  // show what a run would do, and change nothing

Command is cli.Cli

fn print(text: Str) {
  for line in text.lines() { Console.print(line) }
}

fn preview(office: Office) {
  contract = office.contract()
  account = vendor.configured().account(contract)
  now = Clock.now()
  print(report.heading(contract, now))
  print(report.idle_seats(contract, idle.find_cuts(contract, account, Map(), now)))
  print(report.seat_counts(contract, account))
}

fn main() -> u8 {
  command = cli.read<Command>("seats") catch e { return cli.report(e) }
  match command {
    :plan(folder) => preview(Office { folder: folder.path() })
  } catch failure {
    return io.report(failure.kind.exit_code, "seats: {system.unquoted_line(failure.message)}")
  }

  0
}

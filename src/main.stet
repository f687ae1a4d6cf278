// seats plan|run|history FOLDER
//
// Trims a software subscription before it renews. FOLDER holds the subscription's files.
import cli
import io
import system
import web
import ./commands
import ./ledger { Ledger }
import ./messenger { Messenger }
import ./office { Office }
import ./planner
import ./vendor { Vendor }

// Whatever is sent to the vendor is the order of the latest plan, and has been saved as
// unconfirmed.
claim before Vendor.submit(placed: placed) {
  last planner.make_plan returned plan and identical(plan.order, placed.order)
}

claim before Vendor.submit(placed: placed) {
  last Office.save(_, written) returned _
    and written.unconfirmed.last() is some(saved)
    and identical(saved, placed)
}

// All saving and sending is in Session.trim, which starts from the ledger that was read. So its
// claims cover the whole program.
claim never uses Office.save except [commands.Session.trim]
claim never uses Vendor.submit except [commands.Session.trim]
claim never uses Messenger.send except [commands.Session.trim]

claim before commands.Session.trim(session, _) {
  last Office.ledger returned loaded and identical(loaded, session.ledger)
}

// Only these two settle an order, and each claims when it may.
claim never uses Ledger.settle except [commands.Session.catch_up, commands.Session.place]

// Nobody is sent a warning until the saved ledger says that they may have had one.
claim before Messenger.send(cut: cut) {
  last Office.save(_, written) returned _ and written.warned.has(cut.user)
}

// There's no other way to reach a server, or to write a file.
claim never uses network except [
  Vendor.account,
  Vendor.submit,
  Vendor.has_carried_out,
  Messenger.send,
  web.from_env,
]

claim never uses files except [files.read, Office.lock, Office.save]

// Trims a software subscription before it renews.
type Command =
  | plan(folder: cli.File)     // show what a run would do, and change nothing
  | run(folder: cli.File)      // warn idle users, and update the vendor
  | history(folder: cli.File)  // list all the orders so far, and their totals

Command is cli.Cli

fn main() -> u8 {
  command = cli.read<Command>("seats") catch e { return cli.report(e) }
  match command {
    :plan(folder) => commands.preview(Office { folder: folder.path() })
    :run(folder) => commands.run(Office { folder: folder.path() })
    :history(folder) => commands.show_history(Office { folder: folder.path() })
  } catch failure {
    return io.report(failure.kind.exit_code, "seats: {system.unquoted_line(failure.message)}")
  }

  0
}

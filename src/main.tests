// These tests run the real main on a simulated machine, to try its reports and its input. Those in
// stories/ do so for each of its rules. Each begins on 2027-03-01 at 09:00 UTC.
import server/scenarios {
  Behavior, CommandResult, Peers, checkpoint, read_file, run_command, set_peer, set_peer_behavior,
  write_file,
}
import ./samples { contract_json }
import ./services { Services }
import ./stories/helpers {
  ask, ask_until, date_of, day, expect_end_date, give_fay_and_gus_seats, list_staff, make_ann_due,
  reports_on, requests_header, run, set_ordering, set_plain_terms, start_with_no_seats,
  wait_until_noon,
}

with scenarios
with Peers = Services {}

pub fn with_office(story: fn()) { services.with_office(main, story) }

// ## Reports

test "a plan shows what's idle and what must wait, and changes nothing" {
  with_office(() => {
    Peers.set_counts(14, 1, 0)
    Peers.give("ann", "pro")
    since = checkpoint()
    expect run_command("plan office").stdout == """
      Sketchpad on 2027-03-01. It renews on 2027-04-20, and seats can be returned from 2027-03-21.

      Nothing is left to order.

      Seats
        tier   paid for  held  minimum
        basic        14     0        2
        pro           1     1        1
        top           0     0        0

      Idle seats
        user  has  needs  status
        ann   pro  none   not warned yet

      Reductions that must wait for the window on 2027-03-21
        from   to    seats  saving a year
        basic  none     12       1,200.00
        total           12       1,200.00

      """
    expect since.outgoing_calls("POST").is_empty() and read_file("office/ledger.json") is none
  })
}

test "a plan and a run print the same sections, in the same order" {
  with_office(() => {
    set_plain_terms()
    Peers.set_counts(3, 0, 0)
    for user in ["ann", "bob"] { Peers.give(user, "basic") }
    Peers.record_use("bob", "basic", day(-1))
    list_staff(["ann,,", "cy,,", "eve,,", "dan,{date_of(-1)},"])
    ask_until("cy", "pro", 60, needed_by: date_of(30))
    ask("dan", "pro")
    ask_until("eve", "pro", -1)
    for user in ["zed", "bob"] { ask(user, "basic") }

    [planned, report] = reports_on(0) else panic("there's a plan and a run")
    ordered = "Ordered on {date_of(0)}, as {Peers.orders.keys()[0]}"
    expect planned == report
      .replace(ordered, "A run would order")
      .replace("notice until 2027-10-17", "not warned yet")
    expect report == """
      Sketchpad on 2027-10-03. It renews on 2028-04-20, and seats can be returned from 2028-03-21.

      Requests that are closed, because the user has left
        id  user  wants  last day
        2   dan   pro    2027-10-02

      Requests that are closed, because the seat is no longer needed
        id  user  wants  until
        3   eve   pro    2027-10-02

      == {ordered} ==

      Seat changes
        user  from  to   why
        cy    none  pro  requested

      Purchases
        tier   seats  cost a year
        pro        1       480.00
        total      1       480.00

      == Afterward ==

      Seats
        tier   paid for  held  minimum
        basic         3     2        0
        pro           1     1        0
        top           0     0        0

      Requests that needed no change
        id  user  wants
        5   bob   basic

      Idle seats
        user  has    needs  status
        ann   basic  none   notice until 2027-10-17

      Reductions that must wait for the window on 2028-03-21
        from   to    seats  saving a year
        basic  none      1         120.00
        total            1         120.00

      Seats with an end date
        user  until
        cy    2027-12-02

      Seats not needed yet
        user  needed by
        cy    2027-11-02

      == To check with personnel ==

      Requests on hold
        id  unknown user  wants
        4   zed           basic

      Holders not on the staff list
        user  has
        bob   basic

      """
  })
}

test "the history lists every order, with totals and what's still in doubt" {
  with_office(() => {
    make_ann_due()
    _ = run()
    ask("bob", "top")
    ask("cat", "top")
    _ = run()
    ids = Peers.orders.keys()
    expect run_command("history office").stdout == """
      The vendor has confirmed 2 orders.

      == Ordered on 2027-03-22, as {ids[0]} ==

      Seat changes
        user  from  to    why
        ann   top   none  unused since at least 2026-12-01

      Savings
        from   to    seats  saving a year
        top    none      1       1,000.00
        total            1       1,000.00

      == Ordered on 2027-03-22, as {ids[1]} ==

      Seat changes
        user  from  to   why
        bob   none  top  requested
        cat   none  top  requested

      Purchases
        tier   seats  cost a year
        top        2     2,000.00
        total      2     2,000.00

      In all, purchases cost 2,000.00 a year, and reductions save 1,000.00.

      """

    ask("dan", "top")
    set_ordering(:status(500))
    expect run_command("run office").exit_code == 5
    command = each("history office", "plan office")
    expect run_command(command).stdout.contains("Orders that may have been carried out")
  })
}

// ## Mistakes in the input

fn bad_input(message: Str) -> CommandResult {
  CommandResult { exit_code: 2, stderr: "seats: {message}\n" }
}

test "a missing or mistaken contract is explained" {
  with_office(() => {
    expect run_command("plan elsewhere") == bad_input("contract.json: the folder has no such file")

    write_file("office/contract.json", contract_json.replace("250.50", "99"))
    expect run_command("plan office")
      == bad_input("contract.json: each tier has to cost more than the one before it")
  })
}

test "a vendor that's down or refuses the token is reported" {
  with_office(() => {
    set_peer("vendor", each(:down, :status(401), :status(503)))
    result = run_command("plan office")
    expect result.exit_code == 3 and result.stderr.contains("can't read the subscription")
  })
}

test "a subscription that doesn't add up is refused" {
  counts = `"basic":2,"pro":0,"top":0`
  ann = `{"user":"ann","tier":"basic","since":"2020-01-01T00:00:00Z","last_used":{}}`
  (given_counts, seats, problem) = each(
    ("{counts}", "{ann},{ann.replace("ann", " Ann")}", "ann has two seats"),
    ("{counts}", ann.replace("basic", "pro"), "more pro seats are held than exist"),
    ("{counts}", ann.replace("basic", "gold"), "the contract has no tier called gold"),
    ("{counts}", ann.replace(`,"last_used":{}`, ""), "last_used"),
    ("{counts},\"gold\":1", "", "the contract has no tier called gold"),
    (counts.replace(`,"top":0`, ""), "", "it has no count of top seats"),
  )
  with_office(() => {
    body = "\{\"version\":1,\"counts\":\{{given_counts}\},\"seats\":[{seats}]\}"
    set_peer_behavior("vendor", Behavior { body })
    result = run_command("plan office")
    expect result.exit_code == 3 and result.stderr.contains(problem)
  })
}

test "a damaged ledger is left alone" {
  with_office(() => {
    write_file("office/ledger.json", "\{")
    expect run_command("run office").exit_code == 2
    expect read_file("office/ledger.json") == "\{"
  })
}

test "a folder that's copied for another product doesn't take a seat on the first one's warning" {
  command = each("run", "plan")
  with_office(() => {
    make_ann_due()
    saved = read_file("office/ledger.json")
    write_file("office/contract.json", contract_json.replace("Sketchpad", "Easel"))
    result = run_command("{command} office")
    expect Peers.tier_of("ann") == "top" and read_file("office/ledger.json") == saved
    expect result.exit_code == 2 and result.stderr.contains("it's for Sketchpad")
  })
}

test "a mistake in the requests stops the run before anything is sent" {
  with_office(() => {
    Peers.give("ann", "pro")
    ask("bob", "gold")
    result = run_command("run office")
    expect result.exit_code == 2
    expect result.stderr == "seats: requests.csv: request 1 is for gold, which isn't a tier\n"
    expect Peers.deliveries.is_empty()
  })
}

test "a mistake in the list stops a plan or a run before anything is sent, but not the history" {
  header = "user,last_day,keep_until\n"
  (list, problem) = each<(Text, Text)>(
    ("{header}Fay,,\nfay,,\n", "line 3: fay is listed twice"),
    ("{header}fay,2027-02-30,\n", "line 2: last_day has to be a date or blank, and not 2027-02-30"),
    ("{header}fay,,yes\n", "line 2: keep_until has to be a date, always or blank, and not yes"),
    ("user,keep_until\n", "line 1: there's no last_day column"),
  )
  with_office(() => {
    give_fay_and_gus_seats()
    write_file("office/staff.csv", list)
    wait_until_noon(0)
    for command in ["plan", "run"] {
      expect run_command("{command} office") == bad_input("staff.csv: {problem}")
    }

    expect Peers.deliveries.is_empty() and run_command("history office").exit_code == 0
  })
}

test "a mistake in until stops a plan or a run before anything is sent" {
  cells = each<Text>("pro,,2027-02-30", "pro,,always", "none,,{date_of(30)}")
  with_office(() => {
    give_fay_and_gus_seats()
    write_file("office/requests.csv", "{requests_header}1,cy,pro,,\n2,fay,{cells}\n")
    wait_until_noon(0)
    for command in ["plan", "run"] {
      result = run_command("{command} office")
      expect result.exit_code == 2
      expect result.stderr.starts_with("seats: requests.csv: ") and result.stderr.contains("until")
    }

    expect Peers.deliveries.is_empty() and Peers.orders.is_empty()
  })
}

test "a header with another column in place of until stops a plan or a run, until it's corrected" {
  column = each("Until", "untill", "notes")
  with_office(() => {
    give_fay_and_gus_seats()
    ask_until("ann", "pro", 30)
    filed = read_file("office/requests.csv") else panic("Ann has asked")
    write_file("office/requests.csv", filed.replace("until", column))
    wait_until_noon(0)
    for command in ["plan", "run"] {
      result = run_command("{command} office")
      expect result.exit_code == 2
        and result.stderr
          == "seats: requests.csv: "
            + "unknown column \"{column}\". Rename it, or add an until column.\n"
    }

    expect Peers.deliveries.is_empty() and Peers.orders.is_empty()
    expect read_file("office/ledger.json") is none

    write_file("office/requests.csv", filed)
    expect_end_date(0, 30)
  })
}

test "every unknown column is named, even in a file with no rows, and the history is still shown" {
  with_office(() => {
    write_file("office/requests.csv", "id,user,tier,needed_by,notes,Until\n")
    problem = `unknown column "notes" and "Until". Rename it, or add an until column.`
    for command in ["plan", "run"] {
      result = run_command("{command} office")
      expect result.exit_code == 2 and result.stderr == "seats: requests.csv: {problem}\n"
    }

    stdout = "The vendor has confirmed 0 orders.\n\n"
      + "In all, purchases cost 0.00 a year, and reductions save 0.00.\n"
    expect run_command("history office") == CommandResult { stdout }
  })
}

test "a header needs no until, and may have an unnamed column, or any others beside until" {
  (columns, cells, until) = each<(Text, Text, Int?)>(
    ("", "", none),
    (",", ",", none),
    (",until,notes", ",{date_of(30)},x", 30),
  )
  with_office(() => {
    start_with_no_seats()
    write_file("office/requests.csv", "id,user,tier,needed_by{columns}\n1,ann,pro,{cells}\n")
    Peers.note_request("ann", "pro", Clock.now())
    expect_end_date(0, until)
    expect Peers.tier_of("ann") == "pro"
  })
}

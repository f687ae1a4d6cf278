// These tests run the real main on a simulated machine. Each begins on 2027-03-01 at 09:00 UTC.
import server/scenarios {
  Behavior, CommandResult, Peers, run_command, set_peer, set_peer_behavior, write_file,
}
import ./samples { contract_json }
import ./services { Services }

with scenarios
with Peers = Services {}

fn with_office(story: fn()) { services.with_office(main, story) }

fn bad_input(message: Str) -> CommandResult {
  CommandResult { exit_code: 2, stderr: "seats: {message}\n" }
}

test "a plan shows the window, the seats and who is idle" {
  with_office(() => {
    Peers.give("ann", "pro")
    expect run_command("plan office").stdout == """
      Sketchpad on 2027-03-01. It renews on 2027-04-20, and seats can be returned from 2027-03-21.

      Idle seats
        user  has  needs  status
        ann   pro  none   not warned yet

      Seats
        tier   paid for  held  minimum
        basic         2     0        2
        pro           1     1        1
        top           0     0        0

      """
  })
}

test "a missing or mistaken contract is explained" {
  with_office(() => {
    expect run_command("plan elsewhere") == bad_input("contract.json: the folder has no such file")

    write_file("office/contract.json", contract_json.replace("250.50", "99"))
    expect run_command("plan office")
      == bad_input("contract.json: each tier has to cost more than the one before it")
  })
}

test "a vendor that's down or refuses the token is reported" {
  with_office(() => {
    set_peer("vendor", each(:down, :status(401), :status(503)))
    result = run_command("plan office")
    expect result.exit_code == 3 and result.stderr.contains("can't read the subscription")
  })
}

test "a subscription that doesn't add up is refused" {
  counts = `"basic":2,"pro":0,"top":0`
  ann = `{"user":"ann","tier":"basic","since":"2020-01-01T00:00:00Z","last_used":{}}`
  (given_counts, seats, problem) = each(
    ("{counts}", "{ann},{ann.replace("ann", " Ann")}", "ann has two seats"),
    ("{counts}", ann.replace("basic", "pro"), "more pro seats are held than exist"),
    ("{counts}", ann.replace("basic", "gold"), "the contract has no tier called gold"),
    ("{counts}", ann.replace(`,"last_used":{}`, ""), "last_used"),
    ("{counts},\"gold\":1", "", "the contract has no tier called gold"),
    (counts.replace(`,"top":0`, ""), "", "it has no count of top seats"),
  )
  with_office(() => {
    body = "\{\"version\":1,\"counts\":\{{given_counts}\},\"seats\":[{seats}]\}"
    set_peer_behavior("vendor", Behavior { body })
    result = run_command("plan office")
    expect result.exit_code == 3 and result.stderr.contains(problem)
  })
}

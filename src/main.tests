// These tests run the real main on a simulated machine. Each begins on 2027-03-01 at 09:00 UTC.
import server/scenarios { CommandResult, run_command, write_file }
import ./samples { contract_json }

with scenarios

fn with_office(story: fn()) {
  scenarios.run(main, autostart: false, files: [("office/contract.json", contract_json)], story)
}

fn bad_input(message: Str) -> CommandResult {
  CommandResult { exit_code: 2, stderr: "seats: {message}\n" }
}

test "a plan says when seats can be returned" {
  with_office(() => {
    expect run_command("plan office").stdout
      == "Sketchpad on 2027-03-01. It renews on 2027-04-20, and seats can be returned from 2027-03-21.\n"
  })
}

test "a missing or mistaken contract is explained" {
  with_office(() => {
    expect run_command("plan elsewhere") == bad_input("contract.json: the folder has no such file")

    write_file("office/contract.json", contract_json.replace("250.50", "99"))
    expect run_command("plan office")
      == bad_input("contract.json: each tier has to cost more than the one before it")
  })
}

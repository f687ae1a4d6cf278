// The folder in which the office keeps one subscription's files.
import io
import json
import ./contract { Contract }
import ./failure { Failure }
import ./ledger { Ledger }
import ./requests { Request }
import ./staff { Staff }

pub data Office { folder: Path }

fn bad_file(name: Str, problem: Str) -> Failure {
  Failure { kind: :bad_input, message: "{name}: {problem}" }
}

// Returns none if there's no such file.
fn Office.read(self, name: Str) -> Text? {
  io.read_text("{@folder}/{name}") catch e {
    if e.reason is not :missing { fail Failure { kind: :bad_input, message: "{e}" } }
    none
  }
}

pub fn Office.contract(self) -> Contract {
  text = @read("contract.json") else fail bad_file("contract.json", "the folder has no such file")
  json.decode_strict<Contract>(text) catch e { fail bad_file("contract.json", "{e}") }
}

pub fn Office.open_requests(self, contract: Contract, ledger: Ledger) -> Map<Text, Request> {
  claim if succeeds {
    every _, request in result { request.is_open(ledger.closed) }
  }

  text = @read("requests.csv") else return Map()
  requests.still_open(contract, requests.read_rows(text), ledger.closed) catch e {
    fail bad_file("requests.csv", e.problem)
  }
}

// This reads bytes, so that an export in another encoding can be refused with its line.
pub fn Office.staff(self) -> Staff {
  contents = io.read("{@folder}/staff.csv") catch e {
    if e.reason is :missing { return Staff {} }
    fail Failure { kind: :bad_input, message: "{e}" }
  }

  staff.read_list(contents) catch e { fail bad_file("staff.csv", "line {e.line}: {e.problem}") }
}

// Waits for any other run to finish, and keeps them out until the result is dropped.
pub fn Office.lock(self) -> io.Lock {
  io.lock("{@folder}/") catch e { fail Failure { kind: :bad_input, message: "{e}" } }
}

pub fn Office.ledger(self) -> Ledger {
  // Whatever ledger was saved in the file is the one that's read.
  claim every Office.read(_, _) returned text {
    every saved: Ledger {
      if text is some(written) and json.spells(written, saved) {
        succeeds and json.is_copy(result, saved)
      }
    }
  }

  text = @read("ledger.json") else return Ledger()
  json.decode_saved<Ledger>(text) catch e { fail bad_file("ledger.json", "{e}") }
}

pub fn Office.save(self, ledger: Ledger) {
  // It succeeds only if the file was written, with JSON that reads back as this ledger.
  claim if succeeds { io.save returned _ }
  claim before io.save(_, written, _) { json.spells(written, ledger) }

  io.save("{@folder}/ledger.json", json.encode(ledger)) catch e {
    fail Failure { kind: :not_saved, message: "can't save the ledger: {e}" }
  }
}

// The folder in which the office keeps one subscription's files.
import io
import json
import ./contract { Contract }
import ./failure { Failure }

pub data Office { folder: Path }

fn bad_file(name: Str, problem: Str) -> Failure {
  Failure { kind: :bad_input, message: "{name}: {problem}" }
}

// Returns none if there's no such file.
fn Office.read(self, name: Str) -> Text? {
  io.read_text("{@folder}/{name}") catch e {
    if e.reason is not :missing { fail Failure { kind: :bad_input, message: "{e}" } }
    none
  }
}

pub fn Office.contract(self) -> Contract {
  text = @read("contract.json") else fail bad_file("contract.json", "the folder has no such file")
  json.decode_strict<Contract>(text) catch e { fail bad_file("contract.json", "{e}") }
}

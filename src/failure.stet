// Why a command stopped early. Each kind has its own exit code.
pub table Kind   | exit_code: u8 {
  not_all_warned | 1
  bad_input      | 2
  vendor_failed  | 3
  not_saved      | 4
  unconfirmed    | 5
}

pub data Failure { kind: Kind, message: Text }

// Why a command stopped early. Each kind has its own exit code.
pub table Kind  | exit_code: u8 {
  bad_input     | 2
  vendor_failed | 3
}

pub data Failure { kind: Kind, message: Text }

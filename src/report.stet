// The words and tables that the commands print.
import time
import ./contract { Contract }

pub fn heading(contract: Contract, now: Moment) -> Text {
  window = contract.window(now)
  reductions = if window.is_open(now) { "until then" } else { "from {window.opens}" }
  "{contract.product} on {time.date(now)}. It renews on {window.renewal}, "
    + "and seats can be returned {reductions}.\n"
}

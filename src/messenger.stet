// Warns idle users through the message server.
import codec
import json { Json }
import sha256
import tasks
import web
import ./contract { Contract }
import ./failure { Failure }
import ./idle { Cut, Warning }

const calls_at_once = 16

pub type Messenger { api: web.Client }

pub fn configured() -> Messenger {
  api = web.from_env(url: "MESSAGES_URL", bearer: "MESSAGES_TOKEN") catch e {
    fail Failure { kind: :bad_input, message: "{e}" }
  }

  Messenger { api: web.Client { ..api, retry: web.Retry { max_attempts: 3 } } }
}

// A warning that wasn't accepted. `is_refused` means that the server objected to this message, as
// it does to an unknown address, so that trying again is unlikely to help.
pub data Undelivered { user: Text, is_refused: Bool, problem: Text }

data Message is Json { to: Text, subject: Text, body: Text }

// The message has no date in it, so it's still true if a later run has to send it again.
fn message_for(contract: Contract, cut: Cut) -> Message {
  seat = "{contract.product} {contract.name_of(cut.from)} seat"
  (unused, outcome) = if cut.to is some(rank) {
    lower = contract.name_of(rank)
    ("any feature above {lower} on your {seat}", "moved down to {lower}")
  } else {
    ("your {seat}", "reclaimed")
  }

  Message {
    to: cut.user,
    subject: "Your {seat} may be {outcome}",
    body: "You haven't used {unused} for {contract.idle_days.with_noun("day", "days")}. "
      + "Unless you do within {contract.notice_days.with_noun("day", "days")} of this message, "
      + "it may be {outcome}.",
  }
}

// Returns none if the server accepted the message.
fn Messenger.send(self, contract: Contract, cut: Cut) -> Undelivered? {
  body = json.encode(message_for(contract, cut))

  // The key is the same throughout one idle spell, so a message that's sent again arrives once.
  key = codec.hex(sha256.sha256("{body} {cut.last_needed}"))
  call = web.Request { method: "POST", headers: [("idempotency-key", key)], body: :json(body) }
  _ = @api.request("/messages", call) catch e {
    is_refused = e.code == "400" or e.code == "422"
    return Undelivered { user: cut.user, is_refused, problem: e.operator_message() }
  }

  none
}

// Gives a warning to each cut that has none, and returns those that it couldn't deliver. `now` is
// when the cuts were found. A notice starts only once the server has accepted the message.
pub fn Messenger.warn(
  self,
  contract: Contract,
  edit cuts: List<Cut>,
  now: Moment,
) -> List<Undelivered> {
  var unwarned = List<Size>(), undelivered = List<Undelivered>(), is_down = false
  for at, cut in cuts {
    if cut.warning is none { unwarned.push(at) }
  }

  for batch in unwarned.chunks(calls_at_once) {
    // Once a whole batch has failed, the rest are left for the next run, and not to time out too.
    outcomes = if is_down {
      batch.map(at => some(Undelivered {
        user: cuts[at].user,
        is_refused: false,
        problem: "not tried",
      }))
    } else {
      tasks.map(batch, at => @send(contract, cuts[at]))
    }

    is_down = outcomes.all(outcome => outcome is some(Undelivered { is_refused: false, .. }))
    accepted = Clock.now()
    for index, outcome in outcomes {
      edit cut = cuts[batch[index]]
      match outcome {
        some(failure) => undelivered.push(failure)
        none => cut.warning = idle.new_warning(contract, cut, now, accepted)
      }
    }
  }

  undelivered
}

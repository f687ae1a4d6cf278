// Warns idle users through the message server.
import codec
import json { Json }
import sha256
import tasks
import web
import ./contract { Contract }
import ./failure { Failure }
import ./idle { Cut, Warning }

const calls_at_once = 16

pub type Messenger { api: web.Client }

pub fn configured() -> Messenger {
  api = web.from_env(url: "MESSAGES_URL", bearer: "MESSAGES_TOKEN") catch e {
    fail Failure { kind: :bad_input, message: "{e}" }
  }

  Messenger { api: web.Client { ..api, retry: web.Retry { max_attempts: 3 } } }
}

// Why a warning wasn't accepted.
pub type Cause =
  | unreachable  // the server says that this user can't be reached
  | rejected     // it objects to the call, which may be for the address or for a mistyped URL
  | outage       // other warnings would fail too

// The status is 0 if there was no reply.
table cause_of(status: Int) -> Cause {
  400 or 422        => :unreachable
  401 or 408 or 429 => :outage
  400..=499         => :rejected
  else              => :outage
}

pub data Undelivered { user: Text, cause: Cause, problem: Text }

data Message is Json { to: Text, subject: Text, body: Text }

// The message has no date in it, so it's still true if a later run has to send it again.
fn message_for(contract: Contract, cut: Cut) -> Message {
  seat = "{contract.product} {contract.name_of(cut.from)} seat"
  (unused, outcome) = if cut.to is some(rank) {
    lower = contract.name_of(rank)
    ("any feature above {lower} on your {seat}", "moved down to {lower}")
  } else {
    ("your {seat}", "reclaimed")
  }

  Message {
    to: cut.user,
    subject: "Your {seat} may be {outcome}",
    body: "You haven't used {unused} for {contract.idle_days.with_noun("day", "days")}. "
      + "Unless you do within {contract.notice_days.with_noun("day", "days")} of this message, "
      + "it may be {outcome}.",
  }
}

pub type Outcome = accepted(Warning) | undelivered(Undelivered)

fn Messenger.send(self, contract: Contract, cut: Cut, now: Moment) -> Outcome {
  // The message is for the cut's user.
  claim before web.Client.request(_, _, call) {
    call.method == "POST"
      and call.body is :json(sent)
      and any message: Message { json.spells(sent, message) and message.to == cut.user }
  }

  // There's a warning only if the server accepted it, and its whole notice comes after that.
  claim if result is :accepted(warning) {
    web.Client.request returned _ and after web.Client.request(_, _, _) returned _ {
      any Clock.now returned accepted { warning.ends >= accepted + 24h * contract.notice_days }
    }
  }

  claim if result is :accepted(warning) {
    warning.sent == now and warning.to == contract.name_of(cut.to)
  }

  body = json.encode(message_for(contract, cut))

  // The key is the same throughout one idle spell, so a message that's sent again arrives once.
  key = codec.hex(sha256.sha256("{body} {cut.last_needed}"))
  call = web.Request { method: "POST", headers: [("idempotency-key", key)], body: :json(body) }
  _ = @api.request("/messages", call) catch e {
    cause = cause_of(e.code.to_int() else 0)
    return :undelivered(Undelivered { user: cut.user, cause, problem: e.operator_message() })
  }

  :accepted(idle.new_warning(contract, cut, now, accepted: Clock.now()))
}

pub spec fn was_accepted(user: Str, warning: Warning) -> Bool {
  any Messenger.send(cut: cut) returned :accepted(given) { cut.user == user and given == warning }
}

pub spec fn was_tried(user: Str) -> Bool {
  any Messenger.send(cut: cut) returned _ { cut.user == user }
}

spec fn adds_accepted_warnings(was: [Cut], cuts: [Cut]) -> Bool {
  cuts.size == was.size and every at, cut in cuts {
    Cut { ..cut, warning: was[at].warning } == was[at]
      and (cut == was[at] or (cut.warning is some(warning) and was_accepted(cut.user, warning)))
  }
}

// `tried` has everyone whom a message was sent to, whatever became of it.
pub data Mailing { tried: Set<Text>, undelivered: List<Undelivered> }

// Gives a warning to each cut that has none, unless its user is `postponed`. `now` is when the cuts
// were found. A notice starts only once the server has accepted the message.
pub fn Messenger.warn(
  self,
  contract: Contract,
  edit cuts: List<Cut>,
  postponed: Set<Text>,
  now: Moment,
) -> Mailing {
  claim before Messenger.send(cut: sent) {
    not postponed.has(sent.user) and any cut in old cuts { cut.user == sent.user }
  }

  claim adds_accepted_warnings(old cuts, cuts)
  claim every user: Text { result.tried.has(user) == was_tried(user) }
  claim every user in result.tried {
    any cut in old cuts { cut.user == user }
  }

  var unwarned = List<Size>(), undelivered = List<Undelivered>(), is_down = false
  var tried = Set<Text>()
  for at, cut in cuts {
    if cut.warning is none and not postponed.has(cut.user) { unwarned.push(at) }
  }

  prove every at in unwarned { at < cuts.size and not postponed.has(cuts[at].user) }
  for batch in unwarned.chunks(calls_at_once) {
    invariant every user: Text { tried.has(user) == was_tried(user) }

    prove every at in batch { at < cuts.size and not postponed.has((old cuts)[at].user) }
    prove every at in batch { cuts[at].user == (old cuts)[at].user }

    // Once a whole batch meets an outage, the rest are left for the next run, not to time out too.
    outcomes = if is_down {
      batch.map(at => Outcome.undelivered(Undelivered {
        user: cuts[at].user,
        cause: :outage,
        problem: "not tried",
      }))
    } else {
      users = batch.map(at => cuts[at].user)
      sent = tasks.map(batch, at => @send(contract, cuts[at], now))
      prove every index in 0..batch.size { was_tried(cuts[batch[index]].user) }
      prove every user in users { was_tried(user) }
      prove every user in tried { was_tried(user) }
      prove every Messenger.send(cut: cut) returned _ { tried.has(cut.user) or users.has(cut.user) }
      tried.extend(users)
      sent
    }

    is_down = outcomes.all(outcome => outcome is :undelivered(Undelivered { cause: :outage, .. }))
    prove every index, outcome in outcomes {
      if outcome is :accepted(warning) { was_accepted((old cuts)[batch[index]].user, warning) }
    }

    for index, outcome in outcomes {
      invariant adds_accepted_warnings(old cuts, cuts)

      match outcome {
        :undelivered(failure) => undelivered.push(failure)
        :accepted(warning) => cuts[batch[index]].warning = warning
      }
    }
  }

  Mailing { tried, undelivered }
}

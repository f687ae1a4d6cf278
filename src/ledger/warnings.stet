// Who has a warning that stands, and who may ever have had one.
part of ledger

// Keeps the warnings that these cuts have, and forgets the rest, which no longer stand.
pub fn Ledger.set_warnings(edit self, cuts: [Cut]) {
  claim every user, warning in @warnings {
    any cut in cuts { cut.user == user and cut.warning == warning }
  }

  @warnings = Map()
  for cut in cuts {
    if cut.warning is some(warning) { @warnings[cut.user] = warning }
  }
}

pub spec fn Ledger.may_have_warned(self, user: Str) -> Bool {
  @warned.has(user) or @warnings.has(user)
}

// Remembers that these cuts' users may be warned, for as long as they hold a seat. Returns those
// who never have been.
pub fn Ledger.note_warned(edit self, account: Account, cuts: [Cut]) -> Set<Text> {
  claim every cut in cuts { @warned.has(cut.user) }
  claim every user, _ in account.seats {
    if (old self).may_have_warned(user) { @warned.has(user) }
  }

  // Anyone else that it adds is returned, and no holder who may have been warned already is.
  claim every user in @warned { (old self).may_have_warned(user) or result.has(user) }
  claim every user in result {
    any cut in cuts { cut.user == user }
      and not (account.seats.has(user) and (old self).may_have_warned(user))
  }

  @warned = @warned_users()
  @warned.retain(user => account.seats.has(user))
  first_timers = Set.of(cuts.map(cut => cut.user)).difference(@warned)
  @warned.add_all(first_timers)
  first_timers
}

// Takes that back, for those whose first warning was never sent after all.
pub fn Ledger.note_unwarned(edit self, users: Set<Text>) {
  claim every user: Text {
    @warned.has(user) == ((old @warned).has(user) and not users.has(user))
  }

  @warned.retain(user => not users.has(user))
}

// Being kept cancels a warning, so it ends an idle spell even if the list later says nothing of it.
// Otherwise the message server would take the next warning for a repeat, and not deliver it.
pub fn Ledger.note_kept(edit self, staff: Staff, now: Moment) {
  // Whoever has been dropped from `warned`, for having no seat, is dropped here too.
  @last_kept.retain((user, _) => @warned.has(user))
  for user in @warned_users() {
    end = staff.kept_until(user, now) else continue
    kept = min(end, now)
    @last_kept[user] = max(kept, @last_kept.get(user) else kept)
  }
}

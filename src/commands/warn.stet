// The second step of a run: warning those who are idle.
part of commands

// The ledger had this warning already, or the message server has accepted it since.
spec fn is_genuine(user: Str, warning: Warning, earlier: Ledger) -> Bool {
  earlier.warnings.get(user) == warning or messenger.was_accepted(user, warning)
}

spec fn has_genuine_warnings(ledger: Ledger, earlier: Ledger) -> Bool {
  every user, warning in ledger.warnings { is_genuine(user, warning, earlier) }
}

spec fn have_genuine_warnings(cuts: [Cut], earlier: Ledger) -> Bool {
  every cut in cuts {
    if cut.warning is some(warning) { is_genuine(cut.user, warning, earlier) }
  }
}

// Warns those who have no warning that stands, and returns the warnings that weren't delivered.
fn Session.warn(edit self, messages: Messenger, edit facts: Facts) -> List<Undelivered> {
  proved require every cut in facts.cuts {
    cut.warning is none or cut.warning == @ledger.warnings.get(cut.user)
  }

  claim has_genuine_warnings(@ledger, old @ledger)
  claim before Office.save(_, saved) { has_genuine_warnings(saved, old @ledger) }
  claim before Office.save(_, saved) { identical(saved.closed, old @ledger.closed) }
  claim before Office.save(_, saved) { saved.product == old @ledger.product }
  claim have_genuine_warnings(facts.cuts, old @ledger)

  // A holder then counts as warned exactly if they did before, or a message to them was tried.
  claim if succeeds {
    every user, _ in facts.account.seats {
      @ledger.may_have_warned(user)
        == ((old @ledger).may_have_warned(user) or messenger.was_tried(user))
    }
  }

  claim if succeeds {
    last Office.save(_, saved) returned _ and identical(saved, @ledger)
  }

  claim requests.only_gain_conditions((old facts).requests, facts.requests)
  claim if succeeds {
    every request in facts.requests {
      if messenger.was_tried(request.user) { request.unless_used_after is not none }
    }
  }

  claim before Messenger.send(cut: cut) {
    last Office.save(_, saved) returned _ and not saved.may_ignore_uses_of(cut.user)
  }

  // This is saved first, since a message may arrive even if this run never hears that it did.
  first_timers = @ledger.note_warned(facts.account, facts.cuts)
  @ledger.set_warnings(facts.cuts)
  @office.save(@ledger)
  if facts.cuts.all(cut => cut.warning is not none) { return [] }

  // An order that has been sent can't be given a condition, so its users' warnings wait for it.
  postponed = @ledger.users_at_stake()
  mailing = messages.warn(@contract, edit facts.cuts, postponed, facts.found_at)
  @ledger.note_unwarned(first_timers.difference(mailing.tried))
  @ledger.set_warnings(facts.cuts)
  @office.save(@ledger)

  // Whoever has just had their first warning may come back before this run's order arrives.
  @ledger.add_conditions(facts.account, edit facts.requests, just_warned: mailing.tried)
  mailing.undelivered
}

// The last step of a run: sending the order, and recording what became of it.
part of commands

// An order that's out of date needs a new plan.
type Placement = done | outdated(problem: Text)

fn Session.place(edit self, account: Account, order: Order) -> Placement {
  proved require @ledger.doubts_only(order.version)

  // An order is settled only if the vendor carried it out, refused it outright, or carried out
  // another for the same version.
  claim before Ledger.settle(_, settled, was_carried_out) {
    any Vendor.submit(placed: sent) returned _ {
      sent.order.version == settled.order.version and was_carried_out == (sent.id == settled.id)
    }
      or any Vendor.submit(placed: sent) failed refusal {
        sent == settled and not refusal.is_in_doubt and not was_carried_out
      }
  }

  // Once the order is done, the saved ledger has closed its requests.
  claim if succeeds and result is :done {
    last Office.save(_, saved) returned _ and saved.has_closed(order.requests)
  }

  claim identical(@ledger.warnings, old @ledger.warnings)
  claim before Office.save(_, saved) { identical(saved.warnings, old @ledger.warnings) }
  claim before Office.save(_, saved) { saved.product == old @ledger.product }
  claim before Office.save(_, saved) { saved.reopens_nothing(old @ledger) }
  claim @ledger.reopens_nothing(old @ledger)

  // An empty order is still sent if another is unconfirmed, to stop that one from arriving late.
  if order.is_empty() and @ledger.unconfirmed.is_empty() {
    @ledger.close(order.requests, Clock.now())
    @ledger.update_dates(order)
    @office.save(@ledger)
    return :done
  }

  // It's saved first, so that whatever happens next, a later run can ask what became of it.
  placed = Placed { id: "{uuid.v4(Random.bytes(16))}", at: Clock.now(), order }
  @ledger.add_unconfirmed(placed)
  @office.save(@ledger)

  @vendor.submit(@contract, account, placed) catch refusal {
    if not refusal.is_in_doubt {
      @settle(placed, was_carried_out: false)
      @office.save(@ledger)
    }

    if refusal.is_outdated { return :outdated(refusal.problem) }
    fail Failure { kind: :vendor_failed, message: "the order wasn't confirmed: {refusal.problem}" }
  }

  // Any others were made for the version that this order has just ended, so they never will be.
  for other in copy @ledger.unconfirmed { @settle(other, was_carried_out: other.id == placed.id) }
  @office.save(@ledger)
  :done
}

fn Session.settle(edit self, placed: Placed, was_carried_out: Bool) {
  @ledger.settle(placed, was_carried_out)
  if was_carried_out and not placed.order.is_empty() { print(report.confirmed_order(placed)) }
}

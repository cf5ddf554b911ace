// A period's entries, which are worked out from where each asset stood before and after it.
import ./adjustment { Adjustment }
import ./entry { Account, ClassAccount, Entry }
import ./holdings { Holding }
import ./ledger { Ledger, total_accumulated, total_held }
import ./legacy { PeriodId }
import ./money { Money }
import ./position { Position }

// The entries, in the order that they're posted.
pub type Kind = transfer | adjustment | additions | disposals | depreciation

pub data Journal {
  transfer: Entry = Entry(),
  adjustment: Entry = Entry(),
  additions: Entry = Entry(),
  disposals: Entry = Entry(),
  depreciation: Entry = Entry(),
}

pub fn Journal.entry(self, kind: Kind) -> read Entry {
  match kind {
    :transfer => @transfer
    :adjustment => @adjustment
    :additions => @additions
    :disposals => @disposals
    :depreciation => @depreciation
  }
}

// Amounts to post, in cents.
spec data Amounts {
  added: Int = 0,
  removed: Int = 0,
  disposed: Int = 0,
  proceeds: Int = 0,
  charged: Int = 0,
}

spec fn Amounts.debit(self, account: Account) -> Int {
  match account {
    :cost => @added - @removed
    :accumulated => @removed - @disposed - @charged
    :depreciation => @charged
    :purchases => -@added
    :proceeds => @proceeds
    :gain_or_loss => @disposed - @proceeds
  }
}

// What one asset adds to an entry's net debit. Nothing else about the asset has any effect.
spec fn debit_due(
  before: Position,
  after: Position,
  adjusted: Adjustment,
  kind: Kind,
  to: ClassAccount,
) -> Int {
  listed = Amounts {
    added: adjusted.cost.units,
    removed: adjusted.cost_removed.units,
    disposed: adjusted.disposed.units,
    proceeds: adjusted.proceeds.units,
    charged: adjusted.rounding.units + adjusted.catch_up.units,
  }

  amounts = match kind {
    :transfer => return transfer_due(before, after.holding.class, to)
    :adjustment => listed
    :additions => Amounts {
      added: after.balance.cost.units - before.balance.cost.units - listed.added,
    }
    :disposals => Amounts {
      removed: after.holding.cost_removed.units
        - before.holding.cost_removed.units
        - listed.removed,
      disposed: after.balance.disposed.units - before.balance.disposed.units - listed.disposed,
      proceeds: after.holding.proceeds.units - before.holding.proceeds.units - listed.proceeds,
    }
    :depreciation => Amounts {
      charged: after.balance.charged.units - before.balance.charged.units - listed.charged,
    }
  }

  if to.class == after.holding.class { amounts.debit(to.account) } else { 0 }
}

spec fn transfer_due(before: Position, class: Text, to: ClassAccount) -> Int {
  moved = Position { ..before, holding: Holding { ..before.holding, class } }
  match to.account {
    :cost => moved.held_in(to.class) - before.held_in(to.class)
    :accumulated => before.accumulated_in(to.class) - moved.accumulated_in(to.class)
    else => 0
  }
}

spec fn total_due(ledgers: [Ledger], period: PeriodId, kind: Kind, to: ClassAccount) -> Int {
  ledgers.sum(
    ledger => debit_due(
      ledger.at(period - 1),
      ledger.at(period),
      ledger.adjustment_in(period),
      kind,
      to,
    )
  )
}

// An account's net debit in all of the entries.
spec fn Journal.net(self, to: ClassAccount) -> Int {
  @transfer.net(to)
    + @adjustment.net(to)
    + @additions.net(to)
    + @disposals.net(to)
    + @depreciation.net(to)
}

// For each class, the previous period's balances plus this journal give this period's.
spec fn Journal.reconciles(self, ledgers: [Ledger], period: Int) -> Bool {
  every class: Text {
    total_held(ledgers, class, period - 1) + @net(ClassAccount { class, account: :cost })
        == total_held(ledgers, class, period)
      and total_accumulated(ledgers, class, period - 1)
          - @net(ClassAccount { class, account: :accumulated })
        == total_accumulated(ledgers, class, period)
  }
}

pub fn Journal.of(ledgers: [Ledger], period: PeriodId) -> Journal {
  claim every kind: Kind {
    every to: ClassAccount {
      result.entry(kind).net(to) == total_due(ledgers, period, kind, to)
    }
  }

  claim result.reconciles(ledgers, period)

  var journal = Journal {}
  for at, ledger in ledgers {
    invariant every kind: Kind {
      every to: ClassAccount {
        journal.entry(kind).net(to) == total_due(ledgers[..at], period, kind, to)
      }
    }

    invariant journal.reconciles(ledgers[..at], period)

    journal.add(ledger.position(period - 1), ledger.position(period), ledger.adjustment_in(period))
  }

  journal
}

fn Journal.add(edit self, before: Position, after: Position, adjusted: Adjustment) {
  claim every kind: Kind {
    every to: ClassAccount {
      @entry(kind).net(to)
        == (old self).entry(kind).net(to) + debit_due(before, after, adjusted, kind, to)
    }
  }

  // Whatever the adjustment is, the entries come to the whole change in the asset's balances.
  claim every to: ClassAccount {
    if to.account is :cost {
      @net(to) - (old self).net(to) == after.held_in(to.class) - before.held_in(to.class)
    } else if to.account is :accumulated {
      (old self).net(to) - @net(to)
        == after.accumulated_in(to.class) - before.accumulated_in(to.class)
    }
  }

  (old_class, class) = (before.holding.class, after.holding.class)
  if class != old_class {
    @transfer.transfer(:cost, before.cost_held(), debit: class, credit: old_class)
    @transfer.transfer(:accumulated, before.accumulated(), debit: old_class, credit: class)
  }

  post_addition(edit @adjustment, class, adjusted.cost)
  post_disposal(
    edit @adjustment,
    class,
    adjusted.cost_removed,
    adjusted.disposed,
    adjusted.proceeds,
  )
  post_charge(edit @adjustment, class, adjusted.rounding + adjusted.catch_up)

  // Whatever else has changed belongs to the period itself.
  post_addition(edit @additions, class, after.balance.cost - before.balance.cost - adjusted.cost)
  post_disposal(
    edit @disposals,
    class,
    cost_removed: after.holding.cost_removed - before.holding.cost_removed - adjusted.cost_removed,
    disposed: after.balance.disposed - before.balance.disposed - adjusted.disposed,
    proceeds: after.holding.proceeds - before.holding.proceeds - adjusted.proceeds,
  )
  post_charge(
    edit @depreciation,
    class,
    after.balance.charged - before.balance.charged - adjusted.rounding - adjusted.catch_up,
  )
}

fn post_addition(edit entry: Entry, class: Str, cost: Money) {
  entry.post(class, cost, debit: :cost, credit: :purchases)
}

fn post_disposal(
  edit entry: Entry,
  class: Str,
  cost_removed: Money,
  disposed: Money,
  proceeds: Money,
) {
  entry.post(class, cost_removed, debit: :accumulated, credit: :cost)
  entry.post(class, disposed, debit: :gain_or_loss, credit: :accumulated)
  entry.post(class, proceeds, debit: :proceeds, credit: :gain_or_loss)
}

fn post_charge(edit entry: Entry, class: Str, charge: Money) {
  entry.post(class, charge, debit: :depreciation, credit: :accumulated)
}

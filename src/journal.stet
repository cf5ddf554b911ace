// A period's entries, which are worked out from where each asset stood before and after it.
import ./entry { Entry }
import ./ledger { Ledger }
import ./legacy { PeriodId }
import ./money { Money }

pub data Journal {
  transfer: Entry = Entry(),
  adjustment: Entry = Entry(),
  additions: Entry = Entry(),
  disposals: Entry = Entry(),
  depreciation: Entry = Entry(),
}

pub fn Journal.of(ledgers: [Ledger], period: PeriodId) -> Journal {
  var journal = Journal {}
  for ledger in ledgers { journal.add(ledger, period) }
  journal
}

// The entries with their names, in the order that they're posted.
pub fn Journal.entries(self) -> List<(Text, Entry)> {
  [
    ("transfer", @transfer),
    ("adjustment", @adjustment),
    ("additions", @additions),
    ("disposals", @disposals),
    ("depreciation", @depreciation),
  ]
}

fn Journal.add(edit self, ledger: Ledger, period: PeriodId) {
  (before, after) = (ledger.position(period - 1), ledger.position(period))
  (old_class, class) = (before.holding.class, after.holding.class)
  if class != old_class {
    @transfer.transfer(:cost, before.cost_held(), debit: class, credit: old_class)
    @transfer.transfer(:accumulated, before.accumulated(), debit: old_class, credit: class)
  }

  adjusted = ledger.adjustment(period)
  post_addition(edit @adjustment, class, adjusted.cost)
  post_disposal(
    edit @adjustment,
    class,
    adjusted.cost_removed,
    adjusted.disposed,
    adjusted.proceeds,
  )
  post_charge(edit @adjustment, class, adjusted.rounding + adjusted.catch_up)

  // Whatever else has changed belongs to the period itself.
  post_addition(edit @additions, class, after.balance.cost - before.balance.cost - adjusted.cost)
  post_disposal(
    edit @disposals,
    class,
    cost_removed: after.holding.cost_removed - before.holding.cost_removed - adjusted.cost_removed,
    disposed: after.balance.disposed - before.balance.disposed - adjusted.disposed,
    proceeds: after.holding.proceeds - before.holding.proceeds - adjusted.proceeds,
  )
  post_charge(
    edit @depreciation,
    class,
    after.balance.charged - before.balance.charged - adjusted.rounding - adjusted.catch_up,
  )
}

fn post_addition(edit entry: Entry, class: Str, cost: Money) {
  entry.post(class, cost, debit: :cost, credit: :purchases)
}

fn post_disposal(
  edit entry: Entry,
  class: Str,
  cost_removed: Money,
  disposed: Money,
  proceeds: Money,
) {
  entry.post(class, cost_removed, debit: :accumulated, credit: :cost)
  entry.post(class, disposed, debit: :gain_or_loss, credit: :accumulated)
  entry.post(class, proceeds, debit: :proceeds, credit: :gain_or_loss)
}

fn post_charge(edit entry: Entry, class: Str, charge: Money) {
  entry.post(class, charge, debit: :depreciation, credit: :accumulated)
}

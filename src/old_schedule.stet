// Turns the old module's charges into a schedule, and refuses any that break the rules.
import ./balance { Balance, everything }
import ./legacy { Legacy, OldAsset, OldEntry, Pattern, PeriodId }
import ./schedule { Row, ascends, standing }

pub data BadOldFigures {}

// The balance has the asset's cost, and the totals of these entries.
spec fn totals(balance: Balance, asset: OldAsset, entries: [OldEntry]) -> Bool {
  balance.cost == asset.cost
    and balance.charged.units == entries.sum(entry => entry.charge.units)
    and balance.disposed.units == entries.sum(entry => entry.disposed.units)
}

// In each period up to `through`, the rows have the old module's figures and nothing else.
pub spec fn records(rows: [Row], asset: OldAsset, entries: [OldEntry], through: Int) -> Bool {
  every row in rows {
    row.period >= asset.first_period and row.rounding == 0 and row.catch_up == 0
  }
    and every period in asset.first_period..=through {
      totals(
        standing(rows, period),
        asset,
        entries[..min(period - asset.first_period + 1, entries.size)],
      )
    }
}

pub fn calculate(pattern: Pattern, asset: OldAsset) -> List<Row> {
  claim if succeeds { ascends(result) }
  claim if succeeds {
    any Legacy.charges(asked_pattern, asked) returned entries {
      asked_pattern == pattern
        and asked == asset
        and records(result, asset, entries, Int.max_value())
    }
  }

  entries = Legacy.charges(pattern, asset)
  if entries.is_empty() { fail BadOldFigures {} }

  var balance = Balance.bought(asset.cost, asset.final_value), rows = List<Row>()
  for offset, entry in entries {
    invariant ascends(rows) and every row in rows { row.period < asset.first_period + offset }
    invariant records(rows, asset, entries, asset.first_period + offset - 1)
    invariant totals(balance, asset, entries[..offset])

    period = PeriodId.of(asset.first_period + offset) else fail BadOldFigures {}
    before = copy balance
    if asset.sold_in == period { balance.dispose(everything) }
    if entry.disposed != balance.disposed - before.disposed { fail BadOldFigures {} }
    if entry.charge > balance.chargeable() { fail BadOldFigures {} }

    balance.charge(entry.charge)
    if offset == 0 or balance != before { rows.push(Row { period, balance }) }
  }

  rows
}

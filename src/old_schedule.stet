// Turns the old module's charges into a schedule, and refuses any that break the rules.
import ./balance { Balance, everything }
import ./legacy { Legacy, OldAsset, Pattern, PeriodId }
import ./schedule { Row, ascends }

pub data BadOldFigures {}

pub fn calculate(pattern: Pattern, asset: OldAsset) -> List<Row> {
  claim if succeeds { ascends(result) }

  var balance = Balance.bought(asset.cost, asset.final_value), rows = List<Row>()
  for offset, entry in Legacy.charges(pattern, asset) {
    invariant ascends(rows) and every row in rows { row.period < asset.first_period + offset }

    period = PeriodId.of(asset.first_period + offset) else fail BadOldFigures {}
    before = copy balance
    if asset.sold_in == period { balance.dispose(everything) }
    if entry.disposed != balance.disposed - before.disposed { fail BadOldFigures {} }
    if entry.charge > balance.chargeable() { fail BadOldFigures {} }

    balance.charge(entry.charge)
    if offset == 0 or balance != before { rows.push(Row { period, balance }) }
  }

  rows
}

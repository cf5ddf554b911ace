// One asset's figures for the journal and the balances, in closed and open periods alike.
import ./adjustment { Adjustment }
import ./history { History }
import ./holdings { Mark, are_in_order, holding_at, marked }
import ./legacy { PeriodId }
import ./money { Money }
import ./position { Position }
import ./schedule { Row, balance_at, is_in_order, standing }

pub data Ledger { rows: List<Row>, marks: List<Mark>, adjustments: Map<PeriodId, Adjustment> }
  where is_in_order(rows) and are_in_order(marks)

pub spec fn Ledger.at(self, period: Int) -> Position {
  Position { balance: standing(@rows, period), holding: marked(@marks, period) }
}

pub fn Ledger.position(self, period: Int) -> Position {
  claim result == @at(period)

  Position { balance: balance_at(@rows, period), holding: holding_at(@marks, period) }
}

// What a period takes up for the ones before it.
pub fn Ledger.adjustment_in(self, period: PeriodId) -> Adjustment {
  @adjustments.get(period) else Adjustment {}
}

// Up to a period, the ledger has just what's on record in this history.
pub spec fn Ledger.is_on_record(self, history: History, through: Int) -> Bool {
  every period: Int {
    period > through
      or @at(period) == Position {
        balance: standing(history.closed, period),
        holding: marked(history.marks, period),
      }
  }
    and every period: PeriodId {
      period > through or @adjustments.get(period) == history.adjustments.get(period)
    }
}

// Whether the asset may have anything to post, in this period or a later one.
pub fn Ledger.reaches(self, period: Int) -> Bool {
  (@rows.last() is some(row) and row.period >= period)
    or (@marks.last() is some(mark) and mark.period >= period)
    or @adjustments.any((booked_in, _) => booked_in >= period)
}

pub data ClassBalance { cost_held: Money = 0, accumulated: Money = 0 }

pub spec fn total_held(ledgers: [Ledger], class: Str, period: Int) -> Int {
  ledgers.sum(ledger => ledger.at(period).held_in(class))
}

pub spec fn total_accumulated(ledgers: [Ledger], class: Str, period: Int) -> Int {
  ledgers.sum(ledger => ledger.at(period).accumulated_in(class))
}

spec fn adds_up(totals: Map<Text, ClassBalance>, ledgers: [Ledger], period: Int) -> Bool {
  every class: Text {
    (totals.get(class)?.cost_held.units else 0) == total_held(ledgers, class, period)
      and (totals.get(class)?.accumulated.units else 0) == total_accumulated(ledgers, class, period)
  }
}

// Adds up each class's assets, at the end of a period.
pub fn balances(ledgers: [Ledger], period: Int) -> Map<Text, ClassBalance> {
  claim adds_up(result, ledgers, period)

  var totals = Map<Text, ClassBalance>()
  for at, ledger in ledgers {
    invariant adds_up(totals, ledgers[..at], period)

    position = ledger.position(period)
    edit total = totals.get_or_insert(position.holding.class, ClassBalance {})
    total.cost_held += position.cost_held()
    total.accumulated += position.accumulated()
  }

  totals
}

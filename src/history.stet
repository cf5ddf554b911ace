// What's on record for one asset's closed periods, and how the open periods join on to it.
//
// Its rows are for the schedule, and its marks for the journal. The closed ones are kept as they
// are, and the open ones are recalculated. So any difference between the two lands in the first
// open period, and nowhere else.
import ./adjustment { Adjustment, catch_up_between }
import ./asset { Asset }
import ./balance { Balance }
import ./holdings { Holding, Mark, are_in_order, holding_due, marked }
import ./legacy { OldAsset, PeriodId }
import ./money { Difference }
import ./position { Position }
import ./schedule { Row, ascends, balance_at, is_in_order, standing, standing_follows_rows }

pub data History {
  closed: List<Row> = [],
  // The old module's rounding difference, until a close books it.
  unbooked_rounding: Difference = 0,
  old_asset: OldAsset? = none,  // What the old module knew at the handover.
  marks: List<Mark> = [],  // The class, cost removed and proceeds in the closed periods.
  adjustments: Map<PeriodId, Adjustment> = Map(),  // By the period that booked each one.
} where is_in_order(closed) and are_in_order(marks)

// Where the asset stands at the end of the closed periods.
pub fn History.booked(self) -> Position {
  Position { balance: @booked_balance(), holding: @marks.last()?.holding else Holding {} }
}

pub fn History.booked_balance(self) -> Balance { @closed.last()?.balance else Balance.zero() }

// An asset with no cost may have no rows, and still have been sold for something.
pub fn History.has_figures(self) -> Bool {
  not @closed.is_empty()
    or not @adjustments.is_empty()
    or @marks.any(mark => mark.holding.cost_removed != 0 or mark.holding.proceeds != 0)
}

// Each open row has its period's recalculated balance, and no recalculated row is left out.
pub spec fn tracks(rows: [Row], recalculated: [Row], closed_through: Int) -> Bool {
  every row in rows {
    row.period <= closed_through or row.balance == standing(recalculated, row.period)
  }
    and every due in recalculated {
      due.period <= closed_through or any row in rows { row.period == due.period }
    }
}

// The first open period shows this adjustment, and no later one shows any.
pub spec fn shows(rows: [Row], proposed: Adjustment, closed_through: Int) -> Bool {
  (not proposed.changes_schedule() or any row in rows { row.period == closed_through + 1 })
    and every row in rows {
      if row.period == closed_through + 1 {
        row.rounding == proposed.rounding and row.catch_up == proposed.catch_up
      } else if row.period > closed_through {
        row.rounding == 0 and row.catch_up == 0
      }
    }
}

// The rows that follow the closed ones.
pub fn History.open_rows(self, recalculated: [Row], closed_through: PeriodId) -> List<Row> {
  proved require ascends(recalculated)
  proved require every row in recalculated { row.rounding == 0 and row.catch_up == 0 }
  claim ascends(result)
  claim every row in result { row.period > closed_through }

  // Only the first open period has an adjustment.
  claim every row in result { row.period == closed_through + 1 or recalculated.has(row) }

  claim tracks(result, recalculated, closed_through)
  claim every proposed: Adjustment {
    if proposed.leads(@booked_balance(), standing(recalculated, closed_through))
        and proposed.rounding == @unbooked_rounding {
      shows(result, proposed, closed_through)
    }
  }

  (booked, due) = (@booked_balance(), balance_at(recalculated, closed_through))
  if @unbooked_rounding == 0 and not due.has_moved_since(booked) {
    return recalculated.filter(row => row.period > closed_through)
  }

  first_open = closed_through + 1
  var rows: List<Row> = [
    Row {
      period: first_open,
      balance: balance_at(recalculated, first_open),
      rounding: @unbooked_rounding,
      catch_up: catch_up_between(booked, due, @unbooked_rounding),
    },
  ]
  rows.append(recalculated.filter(row => row.period > first_open))
  rows
}

// Once the first open period has taken up any difference, the periods that have no row agree too.
pub proof fn open_periods_agree(
  rows: [Row],
  recalculated: [Row],
  closed_through: Int,
  period: Int,
) {
  require ascends(rows), ascends(recalculated), tracks(rows, recalculated, closed_through)
  require standing(rows, closed_through).shows_as(standing(recalculated, closed_through))
    or any row in rows { row.period == closed_through + 1 }
  require period > closed_through
  decreases period - closed_through
  claim standing(rows, period).shows_as(standing(recalculated, period))

  standing_follows_rows(rows, period)
  standing_follows_rows(recalculated, period)
  if period > closed_through + 1 {
    open_periods_agree(rows, recalculated, closed_through, period - 1)
  }
}

// The two have the same classes, cost removed, proceeds and adjustments, up to a period.
pub spec fn History.posts_as(self, other: History, through: Int) -> Bool {
  every period: Int {
    period > through or marked(@marks, period) == marked(other.marks, period)
  }
    and every period: PeriodId {
      period > through or @adjustments.get(period) == other.adjustments.get(period)
    }
}

// The closed marks, and then the recalculated ones.
pub fn History.all_marks(self, asset: Asset, closed_through: PeriodId) -> List<Mark> {
  proved require every mark in @marks { mark.period <= closed_through }
  claim every period: Int {
    if period <= closed_through {
      marked(result, period) == marked(@marks, period)
    } else {
      marked(result, period).is_due(asset, period)
    }
  }

  due = holding_due(asset, closed_through)
  var marks = copy @marks
  if due != @booked().holding {
    marks.push(Mark { period: closed_through + 1, holding: due })
  }

  recalculated = holdings.calculate(asset)
  open = recalculated.filter(mark => mark.period > closed_through)

  prove every period: Int {
    if period > closed_through { marked(marks + open, period).is_due(asset, period) }
  } by {
    holdings.later_marks_take_over(marks, open, period)
    holdings.earlier_marks_are_summed_up(recalculated, closed_through, period)
  }

  marks + open
}

// Joins one asset's closed figures to its recalculated schedule.
//
// The closed rows are kept as they are, and the open rows have the recalculated balances. So any
// difference between the two lands in the first open period, and nowhere else.
import ./adjustment { Adjustment, catch_up_between }
import ./balance { Balance }
import ./depreciation { Asset, Event }
import ./holdings { Holding, Mark, are_in_order, holding_at, marked }
import ./legacy { Legacy, OldAsset, OldEntry, Pattern, PeriodId }
import ./money { Difference }
import ./old_schedule
import ./position { Position }
import ./schedule {
  Row, ascends, balance_at, dropped_rows_are_ignored, is_in_order, standing, standing_follows_rows,
}

pub data History {
  closed: List<Row> = [],
  // The old module's rounding difference, until a close books it.
  unbooked_rounding: Difference = 0,
  old_asset: OldAsset? = none,  // What the old module knew at the handover.
  marks: List<Mark> = [],  // The class, cost removed and proceeds in the closed periods.
  adjustments: Map<PeriodId, Adjustment> = Map(),  // By the period that booked each one.
} where is_in_order(closed) and are_in_order(marks)

// The old module is told the stated facts, and of the events only a whole disposal.
pub spec fn is_known_as(asset: Asset, known: OldAsset) -> Bool {
  known.first_period == asset.first_period
    and known.cost == asset.cost
    and known.final_value == asset.final_value
    and known.life_months == asset.life_months
    and known.declining_rate == asset.declining_rate
    and known.sold_in
      == asset.events.first_where(
        event => event.change is :disposal(share, _) and share.part == share.whole
      )?.period
}

// The history has just what the old module answered for this asset, up to `through`.
pub spec fn History.is_adopted(self, asset: Asset, pattern: Pattern, through: Int) -> Bool {
  any Legacy.charges(asked_pattern, known) returned entries {
    asked_pattern == pattern
      and is_known_as(asset, known)
      and @old_asset == known
      and old_schedule.records(@closed, known, entries, through)
  }
}

// The rounding that's still to be booked is all that the closed depreciation lacks.
pub spec fn History.rounds_to(self, due: Balance) -> Bool {
  (@closed.last()?.balance.charged else 0) + @unbooked_rounding == due.charged
}

// Takes over the old module's figures for the closed periods. Its rounding is measured on just the
// facts that it knew, so that the effect of an improvement isn't passed off as rounding.
pub fn History.adopt(asset: Asset, pattern: Pattern, closed_through: PeriodId) -> History {
  claim if succeeds { result.is_adopted(asset, pattern, closed_through) }
  claim if succeeds {
    every row in result.closed { row.period <= closed_through }
  }

  claim if succeeds {
    result.adjustments.size == 0 and every mark in result.marks { mark.period <= closed_through }
  }

  // Its class is fixed as it stands, and of its disposals only a whole one, at the stated cost.
  claim if succeeds {
    every period in asset.first_period..=closed_through {
      marked(result.marks, period).is_due(as_known(asset), period)
    }
  }

  // On the facts that the old module knew, all of the difference is rounding. So none of it is
  // called catch-up, and nothing that it didn't know is called rounding.
  claim if succeeds {
    result.rounds_to(
      standing(depreciation.calculate(as_known(asset), pattern.months), closed_through)
    )
  }

  old_asset = OldAsset {
    first_period: asset.first_period,
    cost: asset.cost,
    final_value: asset.final_value,
    life_months: asset.life_months,
    declining_rate: asset.declining_rate,
    sold_in: whole_disposal(asset)?.period,
  }

  old_rows = old_schedule.calculate(pattern, old_asset)
  new_rows = depreciation.calculate(as_known(asset), pattern.months)
  proof dropped_rows_are_ignored(old_rows, closed_through)
  marks = holdings.calculate(as_known(asset))
  proof holdings.dropped_marks_are_ignored(marks, closed_through)
  History {
    closed: old_rows.filter(row => row.period <= closed_through),
    unbooked_rounding: balance_at(new_rows, closed_through).charged
      - balance_at(old_rows, closed_through).charged,
    old_asset,
    marks: marks.filter(mark => mark.period <= closed_through),
  }
}

fn whole_disposal(asset: Asset) -> Event? {
  asset.events.first_where(event => event.is_whole_disposal())
}

// The asset without the events that the old module never saw.
pub fn as_known(asset: Asset) -> Asset {
  claim every known: OldAsset { is_known_as(result, known) == is_known_as(asset, known) }
  claim every event in result.events {
    event.change is :disposal(share, _) and share.part == share.whole
  }

  Asset { ..asset, events: if whole_disposal(asset) is some(sale) { [sale] } else { [] } }
}

// Where the asset stands at the end of the closed periods.
pub fn History.booked(self) -> Position {
  Position { balance: @booked_balance(), holding: @marks.last()?.holding else Holding {} }
}

pub fn History.booked_balance(self) -> Balance { @closed.last()?.balance else Balance.zero() }

// The two have the same classes, cost removed, proceeds and adjustments, up to a period.
pub spec fn History.posts_as(self, other: History, through: Int) -> Bool {
  every period: Int {
    period > through or marked(@marks, period) == marked(other.marks, period)
  }
    and every period: PeriodId {
      period > through or @adjustments.get(period) == other.adjustments.get(period)
    }
}

// An asset with no cost may have no rows, and still have been sold for something.
pub fn History.has_figures(self) -> Bool {
  not @closed.is_empty()
    or not @adjustments.is_empty()
    or @marks.any(mark => mark.holding.cost_removed != 0 or mark.holding.proceeds != 0)
}

// Each open row has its period's recalculated balance, and no recalculated row is left out.
pub spec fn tracks(rows: [Row], recalculated: [Row], closed_through: Int) -> Bool {
  every row in rows {
    row.period <= closed_through or row.balance == standing(recalculated, row.period)
  }
    and every due in recalculated {
      due.period <= closed_through or any row in rows { row.period == due.period }
    }
}

// The first open period shows this adjustment, and no later one shows any.
pub spec fn shows(rows: [Row], proposed: Adjustment, closed_through: Int) -> Bool {
  (not proposed.changes_schedule() or any row in rows { row.period == closed_through + 1 })
    and every row in rows {
      if row.period == closed_through + 1 {
        row.rounding == proposed.rounding and row.catch_up == proposed.catch_up
      } else if row.period > closed_through {
        row.rounding == 0 and row.catch_up == 0
      }
    }
}

// The rows that follow the closed ones.
pub fn History.open_rows(self, recalculated: [Row], closed_through: PeriodId) -> List<Row> {
  proved require ascends(recalculated)
  proved require every row in recalculated { row.rounding == 0 and row.catch_up == 0 }
  claim ascends(result)
  claim every row in result { row.period > closed_through }

  // Only the first open period has an adjustment.
  claim every row in result { row.period == closed_through + 1 or recalculated.has(row) }

  claim tracks(result, recalculated, closed_through)
  claim every proposed: Adjustment {
    if proposed.leads(@booked_balance(), standing(recalculated, closed_through))
        and proposed.rounding == @unbooked_rounding {
      shows(result, proposed, closed_through)
    }
  }

  (booked, due) = (@booked_balance(), balance_at(recalculated, closed_through))
  if @unbooked_rounding == 0 and not due.has_moved_since(booked) {
    return recalculated.filter(row => row.period > closed_through)
  }

  first_open = closed_through + 1
  var rows: List<Row> = [
    Row {
      period: first_open,
      balance: balance_at(recalculated, first_open),
      rounding: @unbooked_rounding,
      catch_up: catch_up_between(booked, due, @unbooked_rounding),
    },
  ]
  rows.append(recalculated.filter(row => row.period > first_open))
  rows
}

// The holding that the first open period starts from. It has the asset's present class, even if the
// asset isn't in service yet.
pub fn holding_due(asset: Asset, closed_through: PeriodId) -> Holding {
  claim result.is_due(asset, closed_through)

  Holding { ..holding_at(holdings.calculate(asset), closed_through), class: asset.class }
}

// The closed marks, and then the recalculated ones.
pub fn History.all_marks(self, asset: Asset, closed_through: PeriodId) -> List<Mark> {
  proved require every mark in @marks { mark.period <= closed_through }
  claim every period: Int {
    if period <= closed_through {
      marked(result, period) == marked(@marks, period)
    } else {
      marked(result, period).is_due(asset, period)
    }
  }

  due = holding_due(asset, closed_through)
  var marks = copy @marks
  if due != @booked().holding {
    marks.push(Mark { period: closed_through + 1, holding: due })
  }

  recalculated = holdings.calculate(asset)
  open = recalculated.filter(mark => mark.period > closed_through)

  prove every period: Int {
    if period > closed_through { marked(marks + open, period).is_due(asset, period) }
  } by {
    holdings.later_marks_take_over(marks, open, period)
    holdings.earlier_marks_are_summed_up(recalculated, closed_through, period)
  }

  marks + open
}

// Once the first open period has taken up any difference, the periods that have no row agree too.
pub proof fn open_periods_agree(
  rows: [Row],
  recalculated: [Row],
  closed_through: Int,
  period: Int,
) {
  require ascends(rows), ascends(recalculated), tracks(rows, recalculated, closed_through)
  require standing(rows, closed_through).shows_as(standing(recalculated, closed_through))
    or any row in rows { row.period == closed_through + 1 }
  require period > closed_through
  decreases period - closed_through
  claim standing(rows, period).shows_as(standing(recalculated, period))

  standing_follows_rows(rows, period)
  standing_follows_rows(recalculated, period)
  if period > closed_through + 1 {
    open_periods_agree(rows, recalculated, closed_through, period - 1)
  }
}

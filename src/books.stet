// The record of a client's closed periods. Closed figures are read from here and never worked out
// again, so nothing that's entered later can reach them.
import json { Json }
import ./adjustment { Adjustment }
import ./adoption { adopted_history, as_known, is_adopted, rounds_to }
import ./asset { Asset }
import ./depreciation
import ./history { History, open_periods_agree, shows, tracks }
import ./holdings { dropped_marks_are_ignored, holding_due, marked, totals, value_is_within_cost }
import ./ledger { Ledger }
import ./legacy { Calendar, PeriodId }
import ./position { Position }
import ./proofs/figures { final_value }
import ./register { Register }
import ./schedule {
  Row, ascends, balance_at, dropped_rows_are_ignored, later_rows_are_ignored, standing,
}

// The first period that each report can show.
pub data LedgerStart { balances: PeriodId, journal: PeriodId }

pub type BooksKind =
  // Their balances go back to the beginning. The periods before their journal starts are the ones
  // that `adopt` closed, which are posted already.
  | adopted_with_journal(LedgerStart)
  // They were last saved by a version that had no `journal`. So they have no marks, and don't say
  // which periods `adopt` closed.
  | before_journal
  // They were from before the journal until a close gave them marks. Their balances start at its
  // last period, and their journal after it.
  | upgraded(LedgerStart)

pub type Books {
  pub readonly calendar: Calendar,
  pub readonly closed_through: PeriodId,
  ledger_start: LedgerStart? = none,  // How closed.json records their `kind`.
  histories: Map<Text, History>,
}
  // Only closed periods are on record.
  claim every _, history in @histories {
    every row in history.closed { row.period <= @closed_through }
  }
  claim every _, history in @histories {
    every mark in history.marks { mark.period <= @closed_through }
  }
  claim every _, history in @histories {
    every period, _ in history.adjustments { period <= @closed_through }
  }
  claim every method { @keeps(old self) }

pub Books is Json { is_saved = true }

// Closes the periods up to `through` with the old module's figures.
pub fn Books.adopt(register: Register, calendar: Calendar, through: PeriodId) -> Books {
  claim if succeeds {
    result.calendar == calendar and result.closed_through == through
  }

  claim if succeeds {
    result.kind() is :adopted_with_journal(start)
      and start.balances == 0
      and start.journal == through + 1
  }

  claim if succeeds { result.posted_through() == through }

  // Every asset's old figures go on record, and no others do.
  claim if succeeds {
    every id, asset in register {
      result.histories.get(id) is some(history)
        and is_adopted(history, asset, calendar.pattern, through)
    }
  }

  claim if succeeds {
    every id, _ in result.histories { register.has(id) }
  }

  // On the facts that the old module knew, all of the difference is proposed as rounding.
  claim if succeeds {
    every id, asset in register {
      if depreciation.calculate(as_known(asset), calendar.pattern.months) returns rows {
        result.histories.get(id) is some(history) and rounds_to(history, standing(rows, through))
      }
    }
  }

  var histories = Map<Text, History>()
  for id, asset in register {
    histories[id] = adopted_history(asset, calendar.pattern, through)
  }

  ledger_start = LedgerStart { balances: 0, journal: through + 1 }
  Books { calendar, closed_through: through, ledger_start, histories }
}

// A close never ends in period 0, so only `adopt` starts the balances there.
pub fn Books.kind(self) -> BooksKind {
  claim match result {
    :adopted_with_journal(start) => @ledger_start == start and start.balances == 0
    :before_journal => @ledger_start is none
    :upgraded(start) => @ledger_start == start and start.balances > 0
  }

  start = @ledger_start else return :before_journal
  if start.balances == 0 { :adopted_with_journal(start) } else { :upgraded(start) }
}

// The last of the periods that are known to be posted already.
pub spec fn Books.posted_through(self) -> Int? {
  if @kind() is :adopted_with_journal(start) { start.journal - 1 } else { none }
}

const no_history = History {}

// An asset that's new since the last close has an empty history.
pub fn Books.history(self, id: Str) -> read History { @histories.get(id) else no_history }

// The reports go through the register, so an asset that it left out would lose its closed figures.
pub spec fn Books.is_covered_by(self, register: Register) -> Bool {
  every id, history in @histories { not history.has_figures() or register.has(id) }
}

// Finds an asset that has closed figures and is no longer listed, as after a mistyped id.
pub fn Books.missing_from(self, register: Register) -> Text? {
  claim (result is none) == @is_covered_by(register)

  for id, history in @histories {
    if history.has_figures() and not register.has(id) { return id }
  }

  none
}

spec fn rows_on_record(histories: Map<Text, History>, id: Str) -> [Row] {
  if histories.get(id) is some(history) { history.closed } else { [] }
}

pub spec fn Books.on_record(self, id: Str) -> [Row] { rows_on_record(@histories, id) }

// The rows begin with the closed ones, and have no others in a closed period.
spec fn continues(rows: [Row], closed: [Row], closed_through: Int) -> Bool {
  rows.size >= closed.size
    and rows[..closed.size] == closed
    and every row in rows[closed.size..] { row.period > closed_through }
}

proof fn closed_rows_stand(rows: [Row], closed: [Row], closed_through: Int) {
  require continues(rows, closed, closed_through)
  claim every period: Int {
    if period <= closed_through { standing(rows, period) == standing(closed, period) }
  }
}

// No period is reopened or moved, and no closed figure is changed, dropped or added to. Nor does
// any more count as posted.
pub spec fn Books.keeps(self, earlier: Books) -> Bool {
  @calendar == earlier.calendar
    and @closed_through >= earlier.closed_through
    and every id: Text {
      continues(
        rows_on_record(@histories, id),
        rows_on_record(earlier.histories, id),
        earlier.closed_through,
      ) and @history(id).posts_as(earlier.history(id), earlier.closed_through)
    }
    and (earlier.kind() is :before_journal or @kind() == earlier.kind())
    and @posted_through() == earlier.posted_through()
}

pub fn Books.schedule(self, id: Str, asset: Asset) -> List<Row> {
  claim ascends(result)

  // The closed periods have the rows on record, whatever the asset's facts are now.
  claim continues(result, rows_on_record(@histories, id), @closed_through)

  // Every open period ends at its recalculated balance, whether or not it has a row.
  spec recalculated = depreciation.calculate(asset, @calendar.pattern.months)
  claim every period: Int {
    if period > @closed_through {
      standing(result, period).shows_as(standing(recalculated, period))
    }
  }

  // The first open period shows the adjustment that's proposed, and no later one shows any.
  claim if @proposed_adjustment(id, asset) returns proposed {
    shows(result, proposed, @closed_through)
  }

  // An asset that's been bought is never written below its final value, even by an adjustment. That
  // is the one that was last stated or revised, less the share of each disposal since.
  claim every period: Int {
    if period > @closed_through and period >= asset.first_period {
      standing(result, period).remaining.units
        >= final_value(asset.final_value.units, asset.events, period)
    }
  }

  // The schedule ends exactly at that value.
  spec end = Int.max_value()
  claim standing(result, end).remaining.units
    == final_value(asset.final_value.units, asset.events, end)

  history = @history(id)
  open = history.open_rows(@recalculate(asset), @closed_through)
  spec rows = history.closed + open
  proof later_rows_are_ignored(history.closed, open, @closed_through)
  prove history.booked_balance() == standing(rows_on_record(@histories, id), @closed_through)
  prove if @proposed_adjustment(id, asset) returns proposed {
    shows(rows, proposed, @closed_through)
  }

  prove ascends(rows) and tracks(rows, recalculated, @closed_through)
  prove every period: Int {
    if period > @closed_through {
      standing(rows, period).shows_as(standing(recalculated, period))
    }
  } by {
    open_periods_agree(rows, recalculated, @closed_through, period)
  }

  // This keeps the search short.
  prove every period: Int {
    if period >= asset.first_period {
      standing(recalculated, period).remaining.units
        >= final_value(asset.final_value.units, asset.events, period)
    }
  }

  history.closed + open
}

// What the first open period has to take up for this asset.
pub fn Books.proposed_adjustment(self, id: Str, asset: Asset) -> Adjustment {
  claim result.leads(
    standing(rows_on_record(@histories, id), @closed_through),
    standing(depreciation.calculate(asset, @calendar.pattern.months), @closed_through),
  )
  claim result.rounding == (@histories.get(id)?.unbooked_rounding else 0)

  // So it is for cost removed and proceeds, and a change of class is listed if it moves any cost.
  // Books from before the journal have nothing to compare those with.
  spec closed = marked(@history(id).marks, @closed_through)
  spec recalculated = totals(asset.cost.units, asset.events, @closed_through)
  spec moves_cost = closed.class != asset.class
    and standing(rows_on_record(@histories, id), @closed_through).cost != closed.cost_removed
  claim if @kind() is :before_journal {
    result.cost_removed == 0 and result.proceeds == 0 and result.old_class is none
  } else {
    closed.cost_removed.units + result.cost_removed.units == recalculated.removed
      and closed.proceeds.units + result.proceeds.units == recalculated.proceeds
      and if moves_cost { result.old_class == closed.class } else { result.old_class is none }
  }

  history = @history(id)
  booked = history.booked()
  due = Position {
    balance: balance_at(@recalculate(asset), @closed_through),
    holding: match @kind() {
      :adopted_with_journal(_) | :upgraded(_) => holding_due(asset, @closed_through)
      :before_journal => booked.holding
    },
  }

  Adjustment.between(booked, due, history.unbooked_rounding)
}

// An asset's closed figures, and then the ones that closing would fix.
pub fn Books.ledger(self, id: Str, asset: Asset) -> Ledger {
  // The closed periods are as they're on record, whatever the asset's facts are now.
  claim result.is_on_record(@history(id), @closed_through)

  // The open ones follow those facts, and only the first has an adjustment.
  claim result.rows == @schedule(id, asset)
  claim every period: Int {
    period <= @closed_through or result.at(period).holding.is_due(asset, period)
  }

  claim every period: PeriodId {
    if period == @closed_through + 1 {
      result.adjustment_in(period) == @proposed_adjustment(id, asset)
    } else if period > @closed_through {
      result.adjustment_in(period).is_zero()
    }
  }

  // However the cents are rounded, an open period's accumulated depreciation isn't negative.
  claim every period: Int {
    if period > @closed_through and period >= asset.first_period {
      result.at(period).accumulated_in(asset.class) >= 0
    }
  } by {
    value_is_within_cost(asset, @recalculate(asset), period)
  }

  rows = @schedule(id, asset)
  proof closed_rows_stand(rows, @history(id).closed, @closed_through)
  Ledger {
    rows,
    marks: @history(id).all_marks(asset, @closed_through),
    adjustments: @booked_and_proposed(id, asset),
  }
}

// A closed period's journal and balances are worked out from just these. They're the same after any
// later closes, and on any facts.
pub proof fn closed_periods_stand(
  earlier: Books,
  later: Books,
  id: Text,
  was: Ledger,
  now: Ledger,
  period: PeriodId,
) {
  require later.keeps(earlier), period <= earlier.closed_through
  require was.is_on_record(earlier.history(id), earlier.closed_through)
  require now.is_on_record(later.history(id), later.closed_through)
  claim now.at(period - 1) == was.at(period - 1) and now.at(period) == was.at(period)
  claim now.adjustment_in(period) == was.adjustment_in(period)

  closed_rows_stand(later.on_record(id), earlier.on_record(id), earlier.closed_through)
}

// The adjustments that have been booked, and any that's proposed.
fn Books.booked_and_proposed(self, id: Str, asset: Asset) -> Map<PeriodId, Adjustment> {
  var adjustments = @history(id).adjustments
  proposed = @proposed_adjustment(id, asset)
  if not proposed.is_zero() { adjustments[@closed_through + 1] = proposed }
  adjustments
}

pub fn Books.ledgers(self, register: Register) -> List<Ledger> {
  register.map((id, asset) => @ledger(id, asset))
}

// Closes more periods with the figures that `schedule` gives, which books the adjustments.
pub fn Books.close(edit self, register: Register, through: PeriodId) {
  require through > @closed_through
  claim @closed_through == through and @keeps(old self)

  // What goes on record is just what `schedule` showed for those periods.
  claim every id, asset in register {
    rows_on_record(@histories, id)
      == (old self).schedule(id, asset).filter(row => row.period <= through)
  }

  // So it is for the journal and the balances.
  claim every id, asset in register {
    if (old self).ledger(id, asset) returns shown { shown.is_on_record(@history(id), through) }
  }

  claim if (old self).kind() is :before_journal {
    @kind() is :upgraded(start) and start.balances == through and start.journal == through + 1
  }

  // An adjustment is booked once: on the same facts, no other is proposed.
  claim every id, asset in register {
    if @proposed_adjustment(id, asset) returns proposed { proposed.is_zero() }
  }

  // No other asset is touched, and `compare` keeps the same old schedules.
  claim every id: Text {
    register.has(id) or @histories.get(id) == (old @histories).get(id)
  }

  claim every id: Text { @history(id).old_asset == (old self).history(id).old_asset }

  var histories = copy @histories
  for id, asset in register {
    invariant every key: Text {
      if register.get(key) is some(listed) and not _rest.has(key) {
        @history_through(key, listed, through) returns _
          and histories.get(key) == @history_through(key, listed, through)
      } else {
        histories.get(key) == @histories.get(key)
      }
    }

    histories[id] = @history_through(id, asset, through)
  }

  prove every id, asset in register {
    histories.get(id) is some(history)
      and marked(history.marks, through).is_due(asset, through)
      and history.unbooked_rounding == 0
      and standing(history.closed, through).shows_as(standing(@recalculate(asset), through))
  }

  @histories = histories
  @closed_through = through
  if @kind() is :before_journal {
    @ledger_start = LedgerStart { balances: through, journal: through + 1 }
  }
}

// An asset's history once the periods up to `through` are closed.
fn Books.history_through(self, id: Str, asset: Asset, through: PeriodId) -> History {
  require through > @closed_through
  claim result.closed == @schedule(id, asset).filter(row => row.period <= through)
  claim continues(result.closed, rows_on_record(@histories, id), @closed_through)
  claim standing(result.closed, through).shows_as(standing(@recalculate(asset), through))
  claim result.unbooked_rounding == 0 and result.old_asset == @history(id).old_asset
  claim every mark in result.marks { mark.period <= through }
  claim every period, _ in result.adjustments { period <= through }
  claim marked(result.marks, through).is_due(asset, through)
  claim result.posts_as(@history(id), @closed_through)
  claim if @ledger(id, asset) returns shown { shown.is_on_record(result, through) }

  history = @history(id)
  Ledger { rows, marks, adjustments } = @ledger(id, asset)
  spec open = rows[history.closed.size..]
  prove rows == history.closed + open
  proof filter_join(history.closed, open, row => row.period <= through)
  proof filter_all(history.closed, row => row.period <= through)
  proof dropped_rows_are_ignored(rows, through)
  proof dropped_marks_are_ignored(marks, through)
  History {
    ..history,
    closed: rows.filter(row => row.period <= through),
    unbooked_rounding: 0,
    marks: marks.filter(mark => mark.period <= through),
    adjustments,
  }
}

fn Books.recalculate(self, asset: Asset) -> List<Row> {
  depreciation.calculate(asset, @calendar.pattern.months)
}

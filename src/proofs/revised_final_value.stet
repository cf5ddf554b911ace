// Proves what a revised final value leaves alone, by comparing an asset with and without one.
import ../asset { Asset, Event }
import ../books { Books }
import ../depreciation { PeriodMonths, calculate }
import ../holdings { totals }
import ../legacy { PeriodId }
import ../schedule { standing }
import ./changed_events { earlier_plans_stand, has_same_terms }

// The two lists are the same, except that `revised` has a revised final value at `at`.
spec fn adds_revision(revised: [Event], events: [Event], at: Int) -> Bool {
  0 <= at < revised.size
    and revised[at].change is :revised_final_value(_)
    and events == revised[..at] + revised[at + 1..]
}

spec fn has_extra_revision(revised: Asset, asset: Asset, at: Int) -> Bool {
  has_same_terms(revised, asset)
    and revised.class == asset.class
    and adds_revision(revised.events, asset.events, at)
}

// A revised final value changes no figure in a period before its own.
pub proof fn earlier_periods_stand(
  books: Books,
  id: Text,
  asset: Asset,
  revised: Asset,
  at: Int,
  period: PeriodId,
) {
  require has_extra_revision(revised, asset, at), period < revised.events[at].period
  claim if books.ledger(id, asset) returns was and books.ledger(id, revised) returns now {
    now.at(period).balance.shows_as(was.at(period).balance)
      and now.at(period).holding == was.at(period).holding
      and now.adjustment_in(period) == was.adjustment_in(period)
  }

  totals_stand(asset.cost.units, asset.events, revised.events, at, period)
  totals_stand(asset.cost.units, asset.events, revised.events, at, period - 1)
  charges_stand(asset, revised, at, books.calendar.pattern.months, period)
  charges_stand(asset, revised, at, books.calendar.pattern.months, period - 1)
}

// It never changes an asset's cost held.
pub proof fn cost_held_stands(
  books: Books,
  id: Text,
  asset: Asset,
  revised: Asset,
  at: Int,
  period: PeriodId,
) {
  require has_extra_revision(revised, asset, at)
  claim if books.ledger(id, asset) returns was and books.ledger(id, revised) returns now {
    now.at(period).cost_held() == was.at(period).cost_held()
  }

  totals_stand(asset.cost.units, asset.events, revised.events, at, period)
  cost_stands(asset, revised, at, books.calendar.pattern.months, period)
}

proof fn cost_stands(asset: Asset, revised: Asset, at: Int, months: PeriodMonths, period: Int) {
  require has_extra_revision(revised, asset, at)
  claim if calculate(asset, months) returns was and calculate(revised, months) returns now {
    standing(now, period).cost == standing(was, period).cost
  }

  totals_stand(asset.cost.units, asset.events, revised.events, at, period)
}

proof fn charges_stand(asset: Asset, revised: Asset, at: Int, months: PeriodMonths, period: Int) {
  require has_extra_revision(revised, asset, at), period < revised.events[at].period
  claim if calculate(asset, months) returns was and calculate(revised, months) returns now {
    standing(now, period).shows_as(standing(was, period))
  }

  earlier_plans_stand(asset, revised, at, months, period)
}

proof fn totals_stand(stated: Int, events: [Event], revised: [Event], at: Int, period: Int) {
  require adds_revision(revised, events, at)
  claim totals(stated, revised, period) == totals(stated, events, period)

  if at < events.size {
    totals_stand(stated, events[..events.size - 1], revised[..revised.size - 1], at, period)
  }
}

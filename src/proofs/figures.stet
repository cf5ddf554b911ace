// The cost, final value and disposals that an asset's facts call for, as the claims describe them.
// None of this is built. plan.stet does the same for the charges.
import ../asset { Asset, Event }
import ../balance { Balance }

// The stated cost and each improvement up to a period, in cents.
pub spec fn total_cost(stated: Int, events: [Event], period: Int) -> Int {
  last = events.last() else return stated
  before = total_cost(stated, events[..events.size - 1], period)
  if last.period <= period and last.change is :improvement(amount) {
    before + amount.units
  } else {
    before
  }
}

// The final value that was last stated or revised up to a period, less the share of each disposal
// since then, to the nearest cent.
pub spec fn final_value(stated: Int, events: [Event], period: Int) -> Int {
  claim result == stated
    or any event in events { event.change is :disposal(_, _) | :revised_final_value(_) }

  last = events.last() else return stated
  before = final_value(stated, events[..events.size - 1], period)
  if last.period > period { return before }

  match last.change {
    :improvement(_) | :revised_life(_) => before
    :revised_final_value(amount) => amount.units
    :disposal(share, _) => share.exactly_leaves(before)
  }
}

// The balance has just the total cost and the final value that the events give it. Every row does.
pub spec fn has_cost_and_final_value(
  balance: Balance,
  asset: Asset,
  events: [Event],
  period: Int,
) -> Bool {
  balance.cost.units == total_cost(asset.cost.units, events, period)
    and balance.final_value.units == final_value(asset.final_value.units, events, period)
}

// This is weaker, and holds in the periods with no row too. A revision that moves nothing has no
// row, so the balance may have an earlier final value, but what remains still covers the new one.
pub spec fn has_cost_and_enough_value(
  balance: Balance,
  asset: Asset,
  events: [Event],
  period: Int,
) -> Bool {
  balance.cost.units == total_cost(asset.cost.units, events, period)
    and balance.remaining.units >= final_value(asset.final_value.units, events, period)
}

// The value that's still held, and the value that's been disposed of, in cents.
pub spec data Split { held: Int, disposed: Int }

// Takes a value through one period's events. A disposal takes its share of what's held just then.
pub spec fn after_events(opening: Int, events: [Event], period: Int) -> Split {
  claim if every event in events { event.period != period } { result.held == opening }
  claim has_disposal_in(events, period) or result.disposed == 0

  last = events.last() else return Split { held: opening, disposed: 0 }
  before = after_events(opening, events[..events.size - 1], period)
  if last.period != period { return before }

  match last.change {
    :improvement(amount) => Split { ..before, held: before.held + amount.units }
    :revised_life(_) | :revised_final_value(_) => before
    :disposal(share, _) => {
      held = share.exactly_leaves(before.held)
      Split { held, disposed: before.disposed + before.held - held }
    }
  }
}

spec fn has_disposal_in(events: [Event], period: Int) -> Bool {
  any event in events { event.period == period and event.change is :disposal(_, _) }
}

// From the end of one period to the end of the next, each disposal takes its share and nothing else
// is disposed of. Nor is the charge negative.
pub spec fn moves_by(
  from: Balance,
  to: Balance,
  asset: Asset,
  events: [Event],
  period: Int,
) -> Bool {
  to.disposed.units == from.disposed.units + before_charge(from, asset, events, period).disposed
    and to.charged >= from.charged
}

pub spec fn before_charge(from: Balance, asset: Asset, events: [Event], period: Int) -> Split {
  opening = if period == asset.first_period { asset.cost } else { from.remaining }
  after_events(opening.units, events, period)
}

// The charges as the proofs describe them, one period at a time. None of this is built. It shows
// that a period's figures owe nothing to later events.
import ../asset { Asset, Change, Event }
import ../balance { Balance }
import ../money { Rate }

// All that decides an asset's next charge, in cents and months. `spread` is the amount that's being
// charged in equal parts, since `from_age`.
pub spec data Plan {
  cost: Int,
  disposed: Int,
  remaining: Int,
  final_value: Int,
  age: Int,
  life_months: Int,
  spread: Int,
  from_age: Int,
}

pub spec fn Plan.gives(self, balance: Balance) -> Bool {
  balance.cost.units == @cost
    and balance.disposed.units == @disposed
    and balance.remaining.units == @remaining
}

// What's left to charge is spread over the life that's left.
pub spec fn Plan.respread(self) -> Plan {
  Plan { ..self, spread: @remaining - @final_value, from_age: @age }
}

pub spec fn Plan.after(self, change: Change) -> Plan {
  changed = match change {
    :improvement(amount) => Plan {
      ..self,
      cost: @cost + amount.units,
      remaining: @remaining + amount.units,
    }
    :revised_life(months) => Plan { ..self, life_months: months }
    :revised_final_value(amount) => Plan { ..self, final_value: amount.units }
    :disposal(share, _) => Plan {
      ..self,
      disposed: @disposed + @remaining - share.exactly_leaves(@remaining),
      remaining: share.exactly_leaves(@remaining),
      final_value: share.exactly_leaves(@final_value),
    }
  }

  changed.respread()
}

pub spec fn Plan.after_all(self, events: [Event], period: Int) -> Plan {
  claim if every event in events { event.period != period } { result == self }

  last = events.last() else return self
  before = @after_all(events[..events.size - 1], period)
  if last.period == period { before.after(last.change) } else { before }
}

pub spec fn Plan.after_charge(self, rate: Rate?, months: Int) -> Plan {
  aged = Plan { ..self, age: @age + months }
  chargeable = @remaining - @final_value
  if chargeable == 0 { return aged }

  equal =
    equal_total(@spread, aged.age - @from_age, @life_months - @from_age) - (@spread - chargeable)
  declining = min(declining_part(@remaining, rate, months), chargeable)
  charged = Plan { ..aged, remaining: @remaining - max(equal, declining) }
  if declining > equal { charged.respread() } else { charged }
}

// How much of a spread is due once `used` of its months have gone, to the nearest cent.
pub spec fn equal_total(spread: Int, used: Int, months: Int) -> Int {
  opaque

  if 0 <= used < months { (2 * spread * used + months) / (2 * months) } else { spread }
}

// These months' part of the yearly rate, on a value, to the nearest cent.
pub spec fn declining_part(value: Int, rate: Rate?, months: Int) -> Int {
  opaque

  whole = 12 * 1_000_000  // A rate's units are millionths.
  (2 * value * min((rate?.units else 0) * months, whole) + whole) / (2 * whole)
}

// The plan at the end of a period. Before the first, it's the one that the asset is bought with.
pub spec fn planned(asset: Asset, months: Int, period: Int) -> Plan {
  decreases period - asset.first_period + 1

  if period < asset.first_period {
    return Plan {
      cost: asset.cost.units,
      disposed: 0,
      remaining: asset.cost.units,
      final_value: asset.final_value.units,
      age: 0,
      life_months: asset.life_months,
      spread: asset.cost.units - asset.final_value.units,
      from_age: 0,
    }
  }

  planned(asset, months, period - 1)
    .after_all(asset.events, period)
    .after_charge(asset.declining_rate, months)
}

pub proof fn later_events_wait(plan: Plan, events: [Event], count: Int, period: Int) {
  require 0 <= count <= events.size
  require every at in count..events.size { events[at].period != period }
  claim plan.after_all(events[..count], period) == plan.after_all(events, period)

  if count < events.size {
    later_events_wait(plan, events[..events.size - 1], count, period)
  }
}

// Once the events are over and nothing is left to charge, only the age changes.
pub proof fn finished_plan_stands(asset: Asset, months: Int, last: Int, period: Int) {
  spec finished = planned(asset, months, last)

  require asset.first_period <= last <= period, finished.remaining == finished.final_value
  require every event in asset.events { event.period <= last }
  decreases period - last

  claim planned(asset, months, period)
    == Plan { ..finished, age: planned(asset, months, period).age }

  if period > last { finished_plan_stands(asset, months, last, period - 1) }
}

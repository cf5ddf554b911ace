// What the journal has to know about an asset besides its schedule. It's kept apart from the
// schedule's rows, since it can change when no value moves, as when a worn-out asset is sold.
import ./asset { Asset, Event, default_class }
import ./legacy { PeriodId }
import ./money { Amount }
import ./proofs/figures { after_events, has_cost_and_enough_value, moves_by, total_cost }
import ./schedule { Row, standing }

// The amounts are totals, over all of the disposals so far.
pub data Holding { class: Text = default_class, cost_removed: Amount = 0, proceeds: Amount = 0 }

// A holding from this period on. If a period has several marks, it ends at the last one.
pub data Mark { period: PeriodId, holding: Holding }

pub spec fn never_descend(marks: [Mark]) -> Bool {
  every later in 0..marks.size {
    every earlier in 0..later { marks[earlier].period <= marks[later].period }
  }
}

pub fn are_in_order(marks: [Mark]) -> Bool {
  claim result == never_descend(marks)

  every at in 1..marks.size { marks[at - 1].period <= marks[at].period }
}

// The holding at the end of a period is that of the last mark up to it.
pub spec fn marked(marks: [Mark], period: Int) -> Holding {
  last = marks.last() else return Holding {}
  if last.period <= period { last.holding } else { marked(marks[..marks.size - 1], period) }
}

pub fn holding_at(marks: [Mark], period: Int) -> Holding {
  proved require never_descend(marks)
  claim result == marked(marks, period)

  count = count_through(marks, period)
  proof later_marks_take_over(marks[..count], marks[count..], period)
  if count == 0 { Holding {} } else { marks[count - 1].holding }
}

fn count_through(marks: [Mark], period: Int) -> Int {
  proved require never_descend(marks)
  claim 0 <= result <= marks.size
  claim every at, mark in marks { (at < result) == (mark.period <= period) }

  marks.partition_point(mark => mark.period <= period)
}

// The cost held, the cost removed and the proceeds, in cents.
pub spec data Totals { held: Int, removed: Int, proceeds: Int }

// Takes the stated cost through the events up to a period. A disposal removes its share of the cost
// that's held just then.
pub spec fn totals(stated: Int, events: [Event], period: Int) -> Totals {
  claim result.held + result.removed == total_cost(stated, events, period)

  last = events.last() else return Totals { held: stated, removed: 0, proceeds: 0 }
  before = totals(stated, events[..events.size - 1], period)
  if last.period > period { return before }

  match last.change {
    :improvement(amount) => Totals { ..before, held: before.held + amount.units }
    :revised_life(_) | :revised_final_value(_) => before
    :disposal(share, proceeds) => {
      held = share.exactly_leaves(before.held)
      Totals {
        held,
        removed: before.removed + before.held - held,
        proceeds: before.proceeds + proceeds.units,
      }
    }
  }
}

pub spec fn Holding.has(self, due: Totals) -> Bool {
  @cost_removed.units == due.removed and @proceeds.units == due.proceeds
}

// This is the holding that the asset's present facts give it at the end of the period.
pub spec fn Holding.is_due(self, asset: Asset, period: Int) -> Bool {
  @class == asset.class and @has(totals(asset.cost.units, asset.events, period))
}

// Works out an asset's marks from its facts alone, as if no period were closed.
pub fn calculate(asset: Asset) -> List<Mark> {
  claim never_descend(result)
  claim every mark in result { mark.holding.class == asset.class }
  claim every period: Int {
    period < asset.first_period or marked(result, period).class == asset.class
  }

  claim every period: Int {
    marked(result, period).has(totals(asset.cost.units, asset.events, period))
  }

  var held = asset.cost, holding = Holding { class: asset.class }
  var marks: List<Mark> = [Mark { period: asset.first_period, holding }]
  for at, event in asset.events {
    invariant every mark in marks {
      mark.period <= reached(asset, at) and mark.holding.class == asset.class
    }

    invariant every period: Int {
      marked(marks, period).has(totals(asset.cost.units, asset.events[..at], period))
    }

    invariant every period: Int {
      if period >= reached(asset, at) {
        marked(marks, period) == holding
          and held.units == totals(asset.cost.units, asset.events[..at], period).held
      }
    }

    match event.change {
      :improvement(amount) => held += amount
      :revised_life(_) | :revised_final_value(_) => {}
      :disposal(share, proceeds) => {
        kept = share.leaves(held)
        holding.cost_removed += held - kept
        holding.proceeds += proceeds
        held = kept
        marks.push(Mark { period: event.period, holding })
      }
    }
  }

  marks
}

// The period that an asset has reached after this many of its events.
spec fn reached(asset: Asset, count: Int) -> Int {
  asset.events.get(count - 1)?.period else asset.first_period
}

// The holding that the first open period starts from. It has the asset's present class, even if the
// asset isn't in service yet.
pub fn holding_due(asset: Asset, closed_through: PeriodId) -> Holding {
  claim result.is_due(asset, closed_through)

  Holding { ..holding_at(calculate(asset), closed_through), class: asset.class }
}

pub proof fn later_marks_take_over(marks: [Mark], later: [Mark], period: Int) {
  claim marked(marks + later, period)
    == if any mark in later { mark.period <= period } {
      marked(later, period)
    } else {
      marked(marks, period)
    }
}

pub proof fn dropped_marks_are_ignored(marks: [Mark], through: Int) {
  claim every period: Int {
    period > through
      or marked(marks.filter(mark => mark.period <= through), period) == marked(marks, period)
  }
}

pub proof fn earlier_marks_are_summed_up(marks: [Mark], through: Int, period: Int) {
  require never_descend(marks), period >= through

  spec later = marks.filter(mark => mark.period > through)
  claim if any mark in later { mark.period <= period } {
    marked(later, period) == marked(marks, period)
      and any mark in marks { mark.holding == marked(marks, period) }
  } else {
    marked(marks, through) == marked(marks, period)
  }
}

// Cost and value are rounded separately, but an asset is never worth more than the cost it holds.
// So its accumulated depreciation isn't negative, and a class that holds no cost has no value to
// show.
pub proof fn value_is_within_cost(asset: Asset, rows: [Row], period: Int) {
  require every at: Int {
    if at >= asset.first_period {
      has_cost_and_enough_value(standing(rows, at), asset, asset.events, at)
        and moves_by(standing(rows, at - 1), standing(rows, at), asset, asset.events, at)
    }
  }

  require period >= asset.first_period
  decreases period - asset.first_period
  claim standing(rows, period).remaining.units
    <= totals(asset.cost.units, asset.events, period).held

  if period > asset.first_period {
    value_is_within_cost(asset, rows, period - 1)
    events_keep_value_within_cost(
      asset.cost.units,
      standing(rows, period - 1).remaining.units,
      asset.events,
      period,
    )
  } else {
    no_events_yet(asset.cost.units, asset.events, period - 1)
    events_keep_value_within_cost(asset.cost.units, asset.cost.units, asset.events, period)
  }
}

proof fn no_events_yet(stated: Int, events: [Event], period: Int) {
  require every event in events { event.period > period }
  claim totals(stated, events, period).held == stated
    and totals(stated, events, period).removed == 0
}

proof fn events_keep_value_within_cost(stated: Int, opening: Int, events: [Event], period: Int) {
  require every later in 0..events.size {
    every earlier in 0..later { events[earlier].period <= events[later].period }
  }

  require 0 <= opening <= totals(stated, events, period - 1).held

  spec value = after_events(opening, events, period)
  claim 0 <= value.held <= totals(stated, events, period).held
  claim value.held + value.disposed - opening
    == total_cost(stated, events, period) - total_cost(stated, events, period - 1)

  if events.last() is some(last) and last.period >= period {
    events_keep_value_within_cost(stated, opening, events[..events.size - 1], period)
  } else {
    no_events_in(stated, events, period)
  }
}

proof fn no_events_in(stated: Int, events: [Event], period: Int) {
  require every event in events { event.period != period }
  claim totals(stated, events, period) == totals(stated, events, period - 1)
}

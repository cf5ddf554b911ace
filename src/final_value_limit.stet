// A revised final value can be no higher than the value remaining. This is what to enter in place
// of one that is.
import ./asset { Event }
import ./legacy { PeriodId }
import ./money { Amount }

// Once this period's events are done, the revised final value is above the value remaining. No
// charges could end there.
pub data FinalValueTooHigh { period: PeriodId, final_value: Amount, remaining: Amount }

// The revision to change, by its position among the events, and the most that it can be for.
pub data Advice { at: Size, highest: Amount }

// No later event in its period is a revision.
pub spec fn is_last_revision(events: [Event], at: Int) -> Bool {
  0 <= at < events.size and every later in at + 1..events.size {
    events[later].period != events[at].period or events[later].change is not :revised_final_value(_)
  }
}

// The final value that a period ends with, if its last revision is for this many cents.
pub spec fn revised_to(cents: Int, events: [Event], period: Int) -> Int {
  claim if cents >= 0 { result >= 0 }

  last = events.last() else return cents
  before = revised_to(cents, events[..events.size - 1], period)
  if last.period != period { return before }

  match last.change {
    :improvement(_) | :revised_life(_) => before
    :revised_final_value(_) => cents
    :disposal(share, _) => share.exactly_leaves(before)
  }
}

// The revision that's in force is the period's last. The disposals after it shrink the final value,
// so this works back through them from the value remaining.
pub fn FinalValueTooHigh.advice(self, events: [Event]) -> Advice {
  claim is_last_revision(events, result.at)
    and events[result.at].period == @period
    and events[result.at].change is :revised_final_value(_)
  claim revised_to(result.highest.units, events, @period) == @remaining.units
  claim revised_to(result.highest.units + 1, events, @period) > @remaining.units

  var highest = @remaining
  for at, event in reverse events {
    invariant every cents: Int {
      spec so_far = revised_to(cents, events[..at], @period)
      spec at_end = revised_to(cents, events, @period)
      (so_far != highest.units or at_end == @remaining.units)
        and (so_far <= highest.units or at_end > @remaining.units)
    }

    if event.period != @period { continue }

    match event.change {
      :improvement(_) | :revised_life(_) => {}
      :revised_final_value(_) => return Advice { at, highest }
      :disposal(share, _) => highest = share.most_that_leaves(highest)
    }
  }

  panic("only a revision is refused")
}

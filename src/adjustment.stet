// What has to be added to an asset's closed figures to reach the recalculated ones.
import ./balance { Balance }
import ./money { CatchUp, Difference, Money }
import ./position { Position }

// `rounding` and `catch_up` are both depreciation.
pub data Adjustment {
  cost: Difference = 0,
  rounding: Difference = 0,
  catch_up: CatchUp = 0,
  disposed: Difference = 0,
  cost_removed: Difference = 0,
  proceeds: Difference = 0,
  old_class: Text? = none,  // The class that a transfer leaves.
}

// Both positions are at the end of the closed periods. `rounding` is the part of the difference in
// depreciation that's down to the old module's rounding.
pub fn Adjustment.between(booked: Position, due: Position, rounding: Difference) -> Adjustment {
  claim result.leads(booked.balance, due.balance)
  claim result.rounding == rounding

  moves_cost = booked.cost_held() != 0 and booked.holding.class != due.holding.class
  Adjustment {
    cost: due.balance.cost - booked.balance.cost,
    rounding,
    catch_up: catch_up_between(booked.balance, due.balance, rounding),
    disposed: due.balance.disposed - booked.balance.disposed,
    cost_removed: due.holding.cost_removed - booked.holding.cost_removed,
    proceeds: due.holding.proceeds - booked.holding.proceeds,
    old_class: if moves_cost { booked.holding.class } else { none },
  }
}

// The depreciation that's due for anything but the old rounding.
pub fn catch_up_between(booked: Balance, due: Balance, rounding: Difference) -> CatchUp {
  due.charged - booked.charged - rounding
}

pub fn Adjustment.is_zero(self) -> Bool { self == Adjustment {} }

pub spec fn Adjustment.changes_schedule(self) -> Bool {
  @cost != 0 or @rounding != 0 or @catch_up != 0 or @disposed != 0
}

// The change in the value remaining.
pub fn Adjustment.remaining(self) -> Money { @cost - @rounding - @catch_up - @disposed }

// The adjustment is the whole difference, with nothing hidden and nothing added.
pub spec fn Adjustment.leads(self, from: Balance, to: Balance) -> Bool {
  from.cost + @cost == to.cost
    and from.charged + @rounding + @catch_up == to.charged
    and from.disposed + @disposed == to.disposed
    and from.remaining + @remaining() == to.remaining
}

// Where an asset stands at the end of a period.
import ./balance { Balance }
import ./holdings { Holding }
import ./money { Money }

pub data Position { balance: Balance, holding: Holding }

pub fn Position.cost_held(self) -> Money { @balance.cost - @holding.cost_removed }

pub fn Position.accumulated(self) -> Money { @cost_held() - @balance.remaining }

// The cost that an asset holds in a class, in cents.
pub spec fn Position.held_in(self, class: Str) -> Int {
  if @holding.class == class { @balance.cost.units - @holding.cost_removed.units } else { 0 }
}

pub spec fn Position.accumulated_in(self, class: Str) -> Int {
  if @holding.class == class { @held_in(class) - @balance.remaining.units } else { 0 }
}

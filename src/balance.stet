// Where an asset's cost has gone. Only this module can make or change a Balance.
import json { Json }
import ./money { Amount, Money, max_amount }

// `cost` is all that was ever spent, including the cost of parts that have since been disposed of.
pub type Balance {
  pub readonly cost: Amount = 0,
  pub readonly charged: Amount = 0,
  pub readonly disposed: Amount = 0,
  pub readonly remaining: Amount = 0,
  pub readonly final_value: Amount = 0,
}
  // Total cost equals depreciation charged, value disposed of and value remaining.
  claim @cost == @charged + @disposed + @remaining
  // The asset is never below its final value.
  claim @final_value <= @remaining

pub Balance is Json

// The part of an asset that a disposal takes: `part` out of `whole`.
pub data Share { part: Int, whole: Int } where 0 < part <= whole

pub const everything = Share { part: 1, whole: 1 }

pub fn Share.is_everything(self) -> Bool { @part == @whole }

// The balance before an asset is bought.
pub fn Balance.zero() -> Balance { Balance {} }

pub fn Balance.bought(cost: Amount, final_value: Amount) -> Balance {
  require final_value <= cost

  Balance { cost, remaining: cost, final_value }
}

// The amounts that a report shows are the same. The final value isn't one of them.
pub spec fn Balance.shows_as(self, other: Balance) -> Bool {
  @cost == other.cost
    and @charged == other.charged
    and @disposed == other.disposed
    and @remaining == other.remaining
}

// A change of final value alone moves nothing.
pub fn Balance.has_moved_since(self, earlier: Balance) -> Bool {
  claim result == not @shows_as(earlier)

  @cost != earlier.cost or @charged != earlier.charged or @disposed != earlier.disposed
}

// The most that can still be charged.
pub fn Balance.chargeable(self) -> Amount { @remaining - @final_value }

pub fn Balance.improve(edit self, amount: Amount) {
  require @cost + amount <= max_amount

  @cost += amount
  @remaining += amount
}

pub fn Balance.charge(edit self, amount: Amount) {
  require amount <= @chargeable()

  @charged += amount
  @remaining -= amount
}

pub fn Balance.revise(edit self, final_value: Amount) {
  require final_value <= @remaining

  @final_value = final_value
}

// The final value shrinks in the same proportion as the remaining value.
pub fn Balance.dispose(edit self, share: Share) {
  kept = share.leaves(@remaining)
  @disposed += @remaining - kept
  @remaining = kept
  @final_value = share.leaves(@final_value)
}

// What's left of an amount once this share is gone, to the nearest cent.
pub fn Share.leaves(self, amount: Amount) -> Amount {
  claim result.units == @exactly_leaves(amount.units)

  amount.mul_div(@whole - @part, @whole, :half_up) else never
}

// The highest amount of which this share leaves `kept`. Rounding may let several do so.
pub fn Share.most_that_leaves(self, kept: Amount) -> Amount {
  require not @is_everything()
  claim @exactly_leaves(result.units) == kept.units
  claim every cents: Int {
    if cents >= 0 {
      (@exactly_leaves(cents) <= kept.units) == (cents <= result.units)
    }
  }

  (whole, left) = (i128(@whole), i128(@whole - @part))
  Money.units(Int((whole * (2 * kept.units + 1) - 1) / (2 * left)))
}

pub spec fn Share.exactly_leaves(self, cents: Int) -> Int {
  // What's taken is within half a cent of the share.
  claim if cents >= 0 {
    2 * ((cents - result) * @whole - cents * @part).abs() <= @whole
  }

  (2 * cents * (@whole - @part) + @whole) / (2 * @whole)
}

// An asset's facts: its line in assets.csv, and its events.
import ./balance { Share }
import ./legacy { LifeMonths, PeriodId }
import ./money { Amount, Rate }

pub type Change =
  | improvement(Amount)
  | revised_life(LifeMonths)     // The whole life, from the start of the asset's first period.
  | revised_final_value(Amount)  // For all that's still held.
  | disposal(Share, proceeds: Amount)

// A change takes effect at the start of its period, before that period's charge.
pub data Event { period: PeriodId, change: Change }

pub fn Event.is_whole_disposal(self) -> Bool {
  @change is :disposal(share, _) and share.is_everything()
}

pub const default_class = "General"

// With no rate, the charges are equal.
pub data Asset {
  first_period: PeriodId,
  cost: Amount,
  final_value: Amount,
  life_months: LifeMonths,
  declining_rate: Rate?,
  class: Text = default_class,
  events: List<Event> = [],
} where final_value <= cost and are_in_order(first_period, events)

fn are_in_order(first_period: PeriodId, events: [Event]) -> Bool {
  every at, event in events {
    event.period >= if at == 0 { first_period } else { events[at - 1].period }
  }
}

// Assets that several modules' tests share. The generated ones are small enough that their events
// often fall in the same period.
import ./asset { Asset, Change, Event }
import ./balance { Share }
import ./depreciation
import ./legacy { Pattern }
import ./money { Money, Rate }

// Three equal charges of 33.33 leave a cent on it.
pub const lathe = Asset {
  first_period: 2020,
  cost: 100,
  final_value: 0,
  life_months: 36,
  declining_rate: none,
}

pub const half = Share { part: 1, whole: 2 }

pub type Price = Money where 0 <= it <= 1_000_000
pub type Life = Int where 1 <= it <= 60
pub type Offset = Int where 0 <= it <= 12
pub type Sevenths = Int where 1 <= it <= 7

// A Change, with small numbers.
pub type Step =
  | improvement(Price)
  | revised_life(Life)
  | revised_final_value(Price)
  | disposal(Sevenths, proceeds: Price)

pub table Class | text: Str {
  general       | "General"
  plant         | "Plant"
  office        | "office"
}

pub data Sample {
  class: Class,
  start: Offset,
  chargeable: Price,
  final_value: Price,
  life_months: Life,
  declining_rate: Rate?,
  steps: List<(Offset, Step)>,
}

// The asset once the bookkeeper has answered each refused final value with the amount that its
// refusal gives. So many revisions leave nothing to charge.
pub fn Sample.asset(self, pattern: Pattern, earliest_period: Int = 2020) -> Asset {
  var asset = @as_entered(earliest_period)
  loop {
    _ = depreciation.try_calculate(asset, pattern.months) catch refused {
      advice = refused.advice(asset.events)
      var events = copy asset.events
      events[advice.at].change = :revised_final_value(advice.highest)
      asset = Asset { ..asset, events }
      continue
    }

    return asset
  }
}

pub fn Sample.as_entered(self, earliest_period: Int = 2020) -> Asset {
  first_period = earliest_period + @start
  events =
    @steps.map(((offset, step)) => Event { period: first_period + offset, change: step.change() })
  Asset {
    first_period,
    cost: @chargeable + @final_value,
    final_value: @final_value,
    life_months: @life_months,
    declining_rate: @declining_rate,
    class: @class.text,
    events: events.sorted_by(event => event.period),
  }
}

fn Step.change(self) -> Change {
  match self {
    :improvement(amount) => :improvement(amount)
    :revised_life(months) => :revised_life(months)
    :revised_final_value(amount) => :revised_final_value(amount)
    :disposal(part, proceeds) => :disposal(Share { part, whole: 7 }, proceeds)
  }
}

// Generated assets, small enough that their events often fall in the same period.
import ./balance { Share }
import ./depreciation { Asset, Change, Event }
import ./legacy { Pattern }
import ./money { Money, Rate }

pub type Price = Money where 0 <= it <= 1_000_000
pub type Life = Int where 1 <= it <= 60
pub type Offset = Int where 0 <= it <= 12
pub type Sevenths = Int where 1 <= it <= 7
pub type Step = improve(Price) | revise(Life) | revalue(Price) | sell(Sevenths, proceeds: Price)

pub table Class | text: Str {
  general       | "General"
  plant         | "Plant"
  office        | "office"
}

pub data Sample {
  class: Class,
  start: Offset,
  chargeable: Price,
  final_value: Price,
  life_months: Life,
  declining_rate: Rate?,
  steps: List<(Offset, Step)>,
}

// The asset once the bookkeeper has lowered each final value that was refused to the value
// remaining. So many revisions leave nothing to charge.
pub fn Sample.asset(self, pattern: Pattern, earliest_period: Int = 2020) -> Asset {
  var asset = @as_entered(earliest_period)
  loop {
    _ = depreciation.try_calculate(asset, pattern.months) catch refused {
      at = asset.events.find_last_where(
        event => event.period == refused.period and event.change is :revised_final_value(_)
      ) else panic("only a revision is refused")
      var events = copy asset.events
      events[at].change = :revised_final_value(refused.remaining)
      asset = Asset { ..asset, events }
      continue
    }

    return asset
  }
}

pub fn Sample.as_entered(self, earliest_period: Int = 2020) -> Asset {
  first_period = earliest_period + @start
  events =
    @steps.map(((offset, step)) => Event { period: first_period + offset, change: step.change() })
  Asset {
    first_period,
    cost: @chargeable + @final_value,
    final_value: @final_value,
    life_months: @life_months,
    declining_rate: @declining_rate,
    class: @class.text,
    events: events.sorted_by(event => event.period),
  }
}

fn Step.change(self) -> Change {
  match self {
    :improve(amount) => :improvement(amount)
    :revise(months) => :revised_life(months)
    :revalue(amount) => :revised_final_value(amount)
    :sell(part, proceeds) => :disposal(Share { part, whole: 7 }, proceeds)
  }
}

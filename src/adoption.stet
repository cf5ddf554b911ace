// Starts an asset's history from the old module's figures.
import ./asset { Asset, Event }
import ./balance { Balance }
import ./depreciation
import ./history { History }
import ./holdings { marked }
import ./legacy { Legacy, OldAsset, Pattern, PeriodId }
import ./old_schedule
import ./schedule { balance_at, dropped_rows_are_ignored, standing }

// The old module is told the stated facts, and of the events only a whole disposal.
spec fn is_known_as(asset: Asset, known: OldAsset) -> Bool {
  known.first_period == asset.first_period
    and known.cost == asset.cost
    and known.final_value == asset.final_value
    and known.life_months == asset.life_months
    and known.declining_rate == asset.declining_rate
    and known.sold_in
      == asset.events.first_where(
        event => event.change is :disposal(share, _) and share.part == share.whole
      )?.period
}

// The history has just what the old module answered for this asset, up to `through`.
pub spec fn is_adopted(history: History, asset: Asset, pattern: Pattern, through: Int) -> Bool {
  any Legacy.charges(asked_pattern, known) returned entries {
    asked_pattern == pattern
      and is_known_as(asset, known)
      and history.old_asset == known
      and old_schedule.records(history.closed, known, entries, through)
  }
}

// The rounding that's still to be booked is all that the closed depreciation lacks.
pub spec fn rounds_to(history: History, due: Balance) -> Bool {
  (history.closed.last()?.balance.charged else 0) + history.unbooked_rounding == due.charged
}

// Takes over the old module's figures for the closed periods. Its rounding is measured on just the
// facts that it knew, so that the effect of an improvement isn't passed off as rounding.
pub fn adopted_history(asset: Asset, pattern: Pattern, closed_through: PeriodId) -> History {
  claim if succeeds { is_adopted(result, asset, pattern, closed_through) }
  claim if succeeds {
    every row in result.closed { row.period <= closed_through }
  }

  claim if succeeds {
    result.adjustments.size == 0 and every mark in result.marks { mark.period <= closed_through }
  }

  // Its class is fixed as it stands, and of its disposals only a whole one, at the stated cost.
  claim if succeeds {
    every period in asset.first_period..=closed_through {
      marked(result.marks, period).is_due(as_known(asset), period)
    }
  }

  // On the facts that the old module knew, all of the difference is rounding. So none of it is
  // called catch-up, and nothing that it didn't know is called rounding.
  claim if succeeds {
    rounds_to(
      result,
      standing(depreciation.calculate(as_known(asset), pattern.months), closed_through),
    )
  }

  old_asset = OldAsset {
    first_period: asset.first_period,
    cost: asset.cost,
    final_value: asset.final_value,
    life_months: asset.life_months,
    declining_rate: asset.declining_rate,
    sold_in: whole_disposal(asset)?.period,
  }

  old_rows = old_schedule.calculate(pattern, old_asset)
  new_rows = depreciation.calculate(as_known(asset), pattern.months)
  proof dropped_rows_are_ignored(old_rows, closed_through)
  marks = holdings.calculate(as_known(asset))
  proof holdings.dropped_marks_are_ignored(marks, closed_through)
  History {
    closed: old_rows.filter(row => row.period <= closed_through),
    unbooked_rounding: balance_at(new_rows, closed_through).charged
      - balance_at(old_rows, closed_through).charged,
    old_asset,
    marks: marks.filter(mark => mark.period <= closed_through),
  }
}

fn whole_disposal(asset: Asset) -> Event? {
  asset.events.first_where(event => event.is_whole_disposal())
}

// The asset without the events that the old module never saw.
pub fn as_known(asset: Asset) -> Asset {
  claim every known: OldAsset { is_known_as(result, known) == is_known_as(asset, known) }
  claim every event in result.events {
    event.change is :disposal(share, _) and share.part == share.whole
  }

  Asset { ..asset, events: if whole_disposal(asset) is some(sale) { [sale] } else { [] } }
}

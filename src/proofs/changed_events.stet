// Proves that a change to an asset's events leaves the periods before it alone. The proofs about
// adding a revision, and about changing one's amount, both rest on this.
import ../asset { Asset, Event }
import ./plan { later_events_wait, planned }

// Of all that decides their charges, only their events may differ.
pub spec fn has_same_terms(changed: Asset, asset: Asset) -> Bool {
  changed.first_period == asset.first_period
    and changed.cost == asset.cost
    and changed.final_value == asset.final_value
    and changed.life_months == asset.life_months
    and changed.declining_rate == asset.declining_rate
}

// Every event after the first `count` is in a later period than this one.
spec fn comes_before_rest(period: Int, events: [Event], count: Int) -> Bool {
  0 <= count <= events.size and every at in count..events.size { period < events[at].period }
}

// The two assets begin with the same `count` events, and the others come after this period.
pub proof fn earlier_plans_stand(
  asset: Asset,
  changed: Asset,
  count: Int,
  months: Int,
  period: Int,
) {
  require has_same_terms(changed, asset)
  require comes_before_rest(period, asset.events, count)
  require comes_before_rest(period, changed.events, count)
  require changed.events[..count] == asset.events[..count]
  decreases period - asset.first_period + 1
  claim planned(changed, months, period) == planned(asset, months, period)

  if period >= asset.first_period {
    earlier_plans_stand(asset, changed, count, months, period - 1)
    later_events_wait(planned(asset, months, period - 1), asset.events, count, period)
    later_events_wait(planned(asset, months, period - 1), changed.events, count, period)
  }
}

// Proves what comes of entering the amount that a refused final value gives, or a cent more.
import ../asset { Asset, Event }
import ../depreciation { PeriodMonths, try_calculate }
import ../final_value_limit { FinalValueTooHigh, is_last_revision, revised_to }
import ../schedule { standing }
import ./changed_events { earlier_plans_stand, has_same_terms }
import ./figures { final_value }
import ./plan { Plan, planned }

// The two lists are the same, except that the revision at `at` is for `cents` in `entered`.
spec fn replaces_amount(entered: [Event], events: [Event], at: Int, cents: Int) -> Bool {
  0 <= at < events.size
    and entered.size == events.size
    and events[at].change is :revised_final_value(_)
    and entered[at].change is :revised_final_value(amount)
    and amount.units == cents
    and entered[at].period == events[at].period
    and every other in 0..events.size { other == at or entered[other] == events[other] }
}

// `entered` is the asset with a new amount for a period's last revision.
spec fn has_new_amount(entered: Asset, asset: Asset, at: Int, cents: Int) -> Bool {
  has_same_terms(entered, asset)
    and replaces_amount(entered.events, asset.events, at, cents)
    and is_last_revision(asset.events, at)
}

// The plan once a period's events are done, and before its charge.
spec fn opening(asset: Asset, months: Int, period: Int) -> Plan {
  planned(asset, months, period - 1).after_all(asset.events, period)
}

spec fn charged(plan: Plan) -> Int { plan.cost - plan.disposed - plan.remaining }

// Its period is no longer refused, and has no charge. Nor has any later one, until another event.
pub proof fn highest_amount_stops_charges(
  asset: Asset,
  months: PeriodMonths,
  refused: FinalValueTooHigh,
  entered: Asset,
  until: Int,
) {
  spec period = refused.period
  spec advice = refused.advice(asset.events)

  require try_calculate(asset, months) fails refusal and refusal == refused
  require has_new_amount(entered, asset, advice.at, advice.highest.units)
  require period <= until
  require every event in entered.events { not period < event.period <= until }

  claim if try_calculate(entered, months) fails again { again.period != period }
  claim if try_calculate(entered, months) returns rows {
    standing(rows, until).charged == standing(rows, period - 1).charged
  }

  new_opening(asset, entered, advice.at, advice.highest.units, months)
  nothing_is_charged(entered, months, period, until)
}

pub proof fn a_cent_more_is_refused(
  asset: Asset,
  months: PeriodMonths,
  refused: FinalValueTooHigh,
  entered: Asset,
) {
  spec at = refused.advice(asset.events).at
  spec cents = refused.advice(asset.events).highest.units + 1

  require try_calculate(asset, months) fails refusal and refusal == refused
  require has_new_amount(entered, asset, at, cents)

  claim not try_calculate(entered, months) returns _

  new_opening(asset, entered, at, cents, months)
  final_value_is_revised(asset.final_value.units, asset.events, entered.events, at, cents)
  charges_add_no_value(entered, months, refused.period)
}

proof fn final_value_is_revised(
  stated: Int,
  events: [Event],
  entered: [Event],
  at: Int,
  cents: Int,
) {
  require replaces_amount(entered, events, at, cents), is_last_revision(events, at)
  require every later in at..events.size { events[later].period >= events[at].period }
  claim final_value(stated, entered, events[at].period)
    == revised_to(cents, events, events[at].period)

  last = events.size - 1
  if at < last {
    final_value_is_revised(stated, events[..last], entered[..last], at, cents)
  }
}

proof fn charges_add_no_value(asset: Asset, months: PeriodMonths, period: Int) {
  require period >= asset.first_period
  claim if try_calculate(asset, months) returns rows {
    standing(rows, period).remaining.units <= opening(asset, months, period).remaining
  }

  events_charge_nothing(planned(asset, months, period - 1), asset.events, period)
}

// The new amount changes only the final value that its period's events end with.
proof fn new_opening(asset: Asset, entered: Asset, at: Int, cents: Int, months: Int) {
  require has_new_amount(entered, asset, at, cents)

  spec period = asset.events[at].period
  claim opening(entered, months, period).remaining == opening(asset, months, period).remaining
  claim opening(entered, months, period).final_value == revised_to(cents, asset.events, period)

  earlier_plans_stand(asset, entered, at, months, period - 1)
  amount_is_followed(planned(asset, months, period - 1), asset.events, entered.events, at, cents)
}

proof fn amount_is_followed(plan: Plan, events: [Event], entered: [Event], at: Int, cents: Int) {
  require replaces_amount(entered, events, at, cents), is_last_revision(events, at)

  spec period = events[at].period
  claim plan.after_all(entered, period).remaining == plan.after_all(events, period).remaining
  claim plan.after_all(entered, period).final_value == revised_to(cents, events, period)

  last = events.size - 1
  if at < last {
    amount_is_followed(plan, events[..last], entered[..last], at, cents)
  }
}

proof fn events_charge_nothing(plan: Plan, events: [Event], period: Int) {
  claim charged(plan.after_all(events, period)) == charged(plan)

  if events.size > 0 {
    events_charge_nothing(plan, events[..events.size - 1], period)
  }
}

proof fn nothing_is_charged(asset: Asset, months: Int, period: Int, until: Int) {
  require asset.first_period <= period <= until
  require opening(asset, months, period).final_value == opening(asset, months, period).remaining
  require every event in asset.events { not period < event.period <= until }
  decreases until - period

  spec plan = planned(asset, months, until)
  claim plan.final_value == plan.remaining
  claim charged(plan) == charged(planned(asset, months, period - 1))

  events_charge_nothing(planned(asset, months, period - 1), asset.events, period)
  if until > period { nothing_is_charged(asset, months, period, until - 1) }
}

// What stays true of a calculation as it goes, from which the claims on `try_calculate` follow.
part of depreciation

// The finished periods moved as these events say, and the present one lacks only its charge.
spec fn Progress.has_moved_by(self, asset: Asset, events: [Event]) -> Bool {
  from = standing(@rows, @period - 1)
  every event in events { event.period <= @period }
    and every period in asset.first_period..@period {
      moves_by(standing(@rows, period - 1), standing(@rows, period), asset, events, period)
    }
    and moves_by(from, @balance, asset, events, @period)
    and @balance.remaining.units == before_charge(from, asset, events, @period).held
}

// The finished periods have the cost and the final value that these events give, and so will every
// later period if no other event follows.
spec fn Progress.has_amounts_for(self, asset: Asset, events: [Event]) -> Bool {
  every row in @rows {
    row.period < @period and has_cost_and_final_value(row.balance, asset, events, row.period)
  }
    and ascends(@rows)
    and (@rows.first()?.period else @period) == asset.first_period
    and every period in asset.first_period..@period {
      has_cost_and_enough_value(standing(@rows, period), asset, events, period)
    }
    and every period: Int {
      if period >= @period {
        @balance.cost.units == total_cost(asset.cost.units, events, period)
          and (@revision else @balance.final_value).units
            == final_value(asset.final_value.units, events, period)
      }
    }
}

spec fn Progress.plan(self) -> Plan {
  plan = Plan {
    cost: @balance.cost.units,
    disposed: @balance.disposed.units,
    remaining: @balance.remaining.units,
    final_value: (@revision else @balance.final_value).units,
    age: @age,
    life_months: @life_months,
    spread: @spread.amount.units,
    from_age: @spread.from_age,
  }

  if @revision is none { plan } else { plan.respread() }
}

// The finished periods went as planned, and the present one has had this many of the events.
spec fn Progress.is_on_plan(self, asset: Asset, months: Int, count: Int) -> Bool {
  0 <= count <= asset.events.size
    and @spread.from_age <= @age
    and @plan() == planned(asset, months, @period - 1).after_all(asset.events[..count], @period)
    and every period in asset.first_period..@period {
      planned(asset, months, period).gives(standing(@rows, period))
    }
}

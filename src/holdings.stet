// What the journal has to know about an asset besides its schedule. It's kept apart from the
// schedule's rows, since it can change when no value moves, as when a worn-out asset is sold.
import ./depreciation { Asset, default_class }
import ./legacy { PeriodId }
import ./money { Amount }

// The amounts are totals, over all of the disposals so far.
pub data Holding { class: Text = default_class, cost_removed: Amount = 0, proceeds: Amount = 0 }

// A holding from this period on. If a period has several marks, it ends at the last one.
pub data Mark { period: PeriodId, holding: Holding }

pub spec fn never_descend(marks: [Mark]) -> Bool {
  every later in 0..marks.size {
    every earlier in 0..later { marks[earlier].period <= marks[later].period }
  }
}

pub fn are_in_order(marks: [Mark]) -> Bool {
  claim result == never_descend(marks)

  every at in 1..marks.size { marks[at - 1].period <= marks[at].period }
}

// The holding at the end of a period.
pub fn holding_at(marks: [Mark], period: Int) -> Holding {
  count = marks.partition_point(mark => mark.period <= period)
  if count == 0 { Holding {} } else { marks[count - 1].holding }
}

// Works out an asset's marks from its facts alone, as if no period were closed.
pub fn calculate(asset: Asset) -> List<Mark> {
  var held = asset.cost, holding = Holding { class: asset.class }
  var marks: List<Mark> = [Mark { period: asset.first_period, holding }]
  for event in asset.events {
    match event.change {
      :improvement(amount) => held += amount
      :revised_life(_) => {}
      :disposal(share, proceeds) => {
        kept = share.leaves(held)
        holding.cost_removed += held - kept
        holding.proceeds += proceeds
        held = kept
        marks.push(Mark { period: event.period, holding })
      }
    }
  }

  marks
}

import ./asset { Event }
import ./balance { Share, everything }
import ./depreciation
import ./legacy { Pattern }
import ./money { Money }
import ./samples { Offset, Sample, lathe }

fn calendar_of(pattern: Pattern) -> Calendar {
  Calendar { pattern, end_month: 12, end_day: 31, week_end: 6 }
}

fn only(asset: Asset) -> Register { Map.of_pairs([("lathe", asset)]) }

test "an adjustment is booked once" {
  var books = Books.adopt(only(lathe), calendar_of(:yearly), 2021)
  expect books.proposed_adjustment("lathe", lathe) == Adjustment { rounding: 0.01 }

  books.close(only(lathe), 2022)
  expect books.proposed_adjustment("lathe", lathe).is_zero()
  expect books.schedule("lathe", lathe).map(row => (row.balance.charged, row.rounding))
    == [(33.33, 0), (66.66, 0), (100, 0.01)]
}

test "an asset that was left out of the closed periods is caught up in the first open one" {
  books = Books.adopt(Register(), calendar_of(:yearly), 2021)
  expect books.proposed_adjustment("lathe", lathe) == Adjustment { cost: 100, catch_up: 66.67 }
  expect books.schedule("lathe", lathe).map(row => row.period) == [2022]
}

test "only an asset with closed figures is missed" {
  expect Books.adopt(only(lathe), calendar_of(:yearly), 2020).missing_from(Register()) == "lathe"
  expect Books.adopt(only(lathe), calendar_of(:yearly), 2019).missing_from(Register()) is none
}

test "an asset with no rows is missed if it has closed proceeds" {
  proceeds = each(0, 5)
  scrap = Event { period: 2021, change: :disposal(everything, Money(proceeds)) }
  var books = Books.adopt(Register(), calendar_of(:yearly), 2020)
  books.close(only(Asset { ..lathe, cost: 0, class: "Plant", events: [scrap] }), 2021)
  expect (books.missing_from(Register()) is none) == (proceeds == 0)
}

const sale = Event { period: 2021, change: :disposal(everything, 40) }

test "adopting fixes a whole disposal's stated cost and proceeds, and no other event's" {
  sold = Asset {
    ..lathe,
    events: [
      Event { period: 2021, change: :improvement(20) },
      Event { period: 2021, change: :disposal(Share { part: 1, whole: 4 }, 7) },
      sale,
    ],
  }

  expect Books.adopt(only(sold), calendar_of(:yearly), 2021).proposed_adjustment("lathe", sold)
    == Adjustment { cost: 20, disposed: 20, cost_removed: 20, proceeds: 7 }
}

test "a change of class is no adjustment if no cost is held" {
  sold = Asset { ..lathe, events: [sale] }
  books = Books.adopt(only(sold), calendar_of(:yearly), each(2019, 2021))
  expect books.proposed_adjustment("lathe", Asset { ..sold, class: "Plant" }).is_zero()
}

test "a close upgrades books from before the journal, and no other kind changes" {
  adopted = Books.adopt(Register(), calendar_of(:yearly), 2020)
  var books = copy adopted, older = Books { ..adopted, ledger_start: none }
  expect older.kind() == :before_journal
  for through in [2021, 2022] {
    books.close(Register(), through)
    older.close(Register(), through)
    expect books.kind() == :adopted_with_journal(LedgerStart { balances: 0, journal: 2021 })
    expect older.kind() == :upgraded(LedgerStart { balances: 2021, journal: 2022 })
  }
}

test "saved books that break a rule aren't read" {
  saved = json.encode(Books.adopt(only(lathe), calendar_of(:yearly), 2021))
  (good, bad) = each(
    (`"charged":33.33`, `"charged":33.34`),
    (`"closed_through":2021`, `"closed_through":2020`),
    (`"period":2020`, `"period":2021`),
  )
  expect json.try_decode<Books>(saved) is not none
  expect json.try_decode<Books>(saved.replace(good, bad)) is none
}

fn last_final_value(asset: Asset) -> Money {
  var final_value = asset.final_value
  for event in asset.events {
    if event.change is :revised_final_value(amount) { final_value = amount }
    if event.change is :disposal(share, _) { final_value = share.leaves(final_value) }
  }

  final_value
}

// Each round replaces all of the asset's facts, and then closes some more periods.
test "closed rows outlast any rewriting of the register" (
  first: Sample,
  pattern: Pattern,
  adopted: Offset,
  rounds: List<(Sample, Offset)>,
) {
  var books = Books.adopt(only(first.asset(pattern)), calendar_of(pattern), 2019 + adopted)
  var closed = copy books.history("lathe").closed
  for (sample, periods) in rounds {
    (asset, through) = (sample.asset(pattern), books.closed_through)
    rows = books.schedule("lathe", asset)
    expect rows.filter(row => row.period <= through) == closed
    expect schedule.is_in_order(rows)

    // The first open period has its ordinary charge, and the adjustment on top.
    fresh = depreciation.calculate(asset, pattern.months)
    adjustment = books.proposed_adjustment("lathe", asset)
    expect balance_at(rows, through + 1).charged - balance_at(rows, through).charged
      == balance_at(fresh, through + 1).charged
        - balance_at(fresh, through).charged
        + adjustment.rounding
        + adjustment.catch_up
    expect balance_at(rows, 9999).remaining == last_final_value(asset)

    books.close(only(asset), through + 1 + periods)
    books = json.decode_saved<Books>(json.encode(books))
    expect books.schedule("lathe", asset) == rows
    expect books.proposed_adjustment("lathe", asset).is_zero()
    closed = rows.filter(row => row.period <= books.closed_through)
  }
}

test "revised final values change no earlier figure, no cost held and nothing that's adopted" (
  sample: Sample,
  pattern: Pattern,
  adopted: Offset,
  from: Offset,
) {
  revised = sample.asset(pattern)
  start = revised.first_period + from
  unrevised = Asset {
    ..revised,
    events: revised.events.filter(
      event => event.period < start or event.change is not :revised_final_value(_)
    ),
  }

  books = Books.adopt(only(unrevised), calendar_of(pattern), 2019 + adopted)
  expect Books.adopt(only(revised), calendar_of(pattern), 2019 + adopted) == books

  (was, now) = (books.ledger("lathe", unrevised), books.ledger("lathe", revised))
  expect now.rows.filter(row => row.period < start) == was.rows.filter(row => row.period < start)
  for period in 2019..2120 {
    expect now.position(period).cost_held() == was.position(period).cost_held()
    expect now.adjustment_in(period).rounding == was.adjustment_in(period).rounding
    if period <= start {
      expect now.adjustment_in(period) == was.adjustment_in(period)
    }
  }
}

import ./legacy { OldEntry }

const sold_press = OldAsset {
  first_period: 2020,
  cost: 110,
  final_value: 10,
  life_months: 36,
  declining_rate: none,
  sold_in: 2025,
}

test "the old charges become balances, with no row for an idle period" {
  rows = calculate(:yearly, sold_press)
  expect rows.map(row => "{row.period} {row.balance.remaining}")
    == ["2020 76.67", "2021 43.34", "2022 10.01", "2025 0.00"]
  expect schedule.balance_at(rows, 2019) == Balance.zero()
  expect schedule.balance_at(rows, 2024).charged == 99.99
  expect schedule.balance_at(rows, 2030).disposed == 10.01
}

test "a charge below the final value, or a disposal that didn't happen, is refused" {
  Legacy.charges.answer_next([
    each(OldEntry { charge: 100.01, disposed: 0 }, OldEntry { charge: 0, disposed: 0.01 }),
  ])
  expect calculate(:yearly, sold_press) fails BadOldFigures {}
}

test "an old schedule with no periods is refused, since it would lose the cost" {
  Legacy.charges.answer_next([])
  expect calculate(:yearly, sold_press) fails BadOldFigures {}
}

// Takes generated clients through corrections and closes, beside a plain version of the ledger.
import json
import ./asset { Asset }
import ./balance { Balance }
import ./books { Books }
import ./depreciation
import ./legacy { Calendar, Legacy, Pattern }
import ./register { Register }
import ./reports
import ./samples { Class, Offset, Sample }
import ./schedule { balance_at }
import ./sheet { Line }

// An asset's running totals.
data Totals {
  class: Text,
  balance: Balance = Balance.zero(),
  removed: Money = 0,
  proceeds: Money = 0,
}

fn Totals.held(self) -> Money { @balance.cost - @removed }

fn recalculated(asset: Asset, pattern: Pattern, period: Int) -> Totals {
  balance = balance_at(depreciation.calculate(asset, pattern.months), period)
  var totals = Totals { class: asset.class, balance }, held = Int(asset.cost.units)
  for event in asset.events.filter(event => event.period <= period) {
    if event.change is :improvement(amount) { held += amount.units }
    if event.change is :disposal(share, proceeds) {
      kept = (2 * held * (share.whole - share.part) + share.whole) / (2 * share.whole)
      totals.removed += Money.units(held - kept)
      totals.proceeds += proceeds
      held = kept
    }
  }

  totals
}

fn adopted(asset: Asset, balance: Balance, period: Int) -> Totals {
  if asset.events.first_where(event => event.is_whole_disposal()) is some(sale)
      and sale.period <= period
      and sale.change is :disposal(_, proceeds) {
    return Totals { class: asset.class, balance, removed: asset.cost, proceeds }
  }

  Totals { class: asset.class, balance }
}

const entry_names: List<Text> = ["transfer", "adjustment", "additions", "disposals", "depreciation"]
const accumulated = "Accumulated depreciation"

const accounts: List<Text> = [
  "Cost",
  accumulated,
  "Depreciation",
  "Purchases",
  "Proceeds",
  "Gain or loss",
]

// A credit is negative.
data Debit { entry: Text, class: Text, account: Text, amount: Money }

fn debits_between(from: Totals, to: Totals) -> List<Debit> {
  (added, charge) = (to.balance.cost - from.balance.cost, to.balance.charged - from.balance.charged)
  (removed, proceeds) = (to.removed - from.removed, to.proceeds - from.proceeds)
  disposed = to.balance.disposed - from.balance.disposed
  amounts: List<(Text, Text, Money)> = [
    ("additions", "Cost", added),
    ("additions", "Purchases", -added),
    ("disposals", "Cost", -removed),
    ("disposals", accumulated, removed - disposed),
    ("disposals", "Proceeds", proceeds),
    ("disposals", "Gain or loss", disposed - proceeds),
    ("depreciation", "Depreciation", charge),
    ("depreciation", accumulated, -charge),
  ]
  amounts.map(((entry, account, amount)) => Debit { entry, class: to.class, account, amount })
}

// `booked` and `due` are for the period before, as it was posted and as it should have been.
fn debits(booked: Totals, due: Totals, now: Totals) -> List<Debit> {
  var found = debits_between(booked, due).map(debit => Debit { ..debit, entry: "adjustment" })
  for (class, sign) in [(booked.class, -1), (now.class, 1)] {
    (cost, worn) = (booked.held() * sign, (booked.held() - booked.balance.remaining) * sign)
    found.push(Debit { entry: "transfer", class, account: "Cost", amount: cost })
    found.push(Debit { entry: "transfer", class, account: accumulated, amount: -worn })
  }

  found + debits_between(due, now)
}

fn plain_journal(all: [Debit], last_day: Str) -> List<Line> {
  var lines = List<Line>()
  for entry in entry_names {
    for class in Class.all {
      own = all.filter(debit => debit.entry == entry and debit.class == class.text)
      for account in accounts {
        net = own.filter(debit => debit.account == account).sum(debit => debit.amount)
        if net == 0 { continue }

        amounts: List<Money> = if net > 0 { [net, 0] } else { [0, -net] }
        lines.push(Line { words: [last_day, entry, class.text, account], amounts })
      }
    }
  }

  lines
}

fn plain_balances(assets: [Totals]) -> List<Line> {
  var lines = List<Line>()
  for class in Class.all {
    own = assets.filter(totals => totals.class == class.text)
    (held, remaining) =
      (own.sum(totals => totals.held()), own.sum(totals => totals.balance.remaining))
    expect 0 <= remaining <= held
    if held > 0 {
      lines.push(Line { words: [class.text], amounts: [held, held - remaining, remaining] })
    }
  }

  lines
}

// Checks a journal from just the lines that are shown, as the bookkeeper would.
fn check_by_hand(before: [Line], journal: [Line], after: [Line]) {
  for entry in entry_names {
    expect net_debit(journal.filter(line => line.words[1] == entry)) == 0
  }

  for class in Class.all {
    for (column, account, sign) in [(0, "Cost", 1), (1, accumulated, -1)] {
      posted =
        net_debit(journal.filter(line => line.words[2] == class.text and line.words[3] == account))
      expect shown(before, class, column) + posted * sign == shown(after, class, column)
    }
  }
}

fn net_debit(lines: [Line]) -> Money { lines.sum(line => line.amounts[0] - line.amounts[1]) }

fn shown(balances: [Line], class: Class, column: Int) -> Money {
  balances.filter(line => line.words[0] == class.text).sum(line => line.amounts[column])
}

type Id = van | lathe | desk
type Periods = Int where 1 <= it <= 4

// Replaces all of an asset's facts, or enters it late, and then closes some periods.
data Round { id: Id, sample: Sample, periods: Periods }
type Rounds = List<Round> where it.size <= 8

test "journals and balances match a plain version, and outlast any correction" (
  van: Sample,
  lathe: Sample,
  pattern: Pattern,
  posted: Offset,
  rounds: Rounds,
) {
  start = 2020 * 12 / pattern.months
  calendar = Calendar { pattern, end_month: 6, end_day: 30, week_end: 6 }
  var register: Register =
    Map.of_pairs([("van", van.asset(pattern, start)), ("lathe", lathe.asset(pattern, start))])
  handover = start + posted
  var books = Books.adopt(register, calendar, handover), booked = Map<Text, Totals>()
  var journal = List<Line>(), balances = Map<Int, List<Line>>()
  for period in start..=handover {
    for id, asset in register {
      booked[id] = adopted(asset, balance_at(books.history(id).closed, period), period)
    }

    balances[period] = plain_balances(booked.values())
  }

  for round in rounds {
    register[round.id.name] = round.sample.asset(pattern, start)
    through = books.closed_through + round.periods
    for period in books.closed_through + 1..=through {
      var all = List<Debit>()
      for id, asset in register {
        (due, now) =
          (recalculated(asset, pattern, period - 1), recalculated(asset, pattern, period))
        all.append(debits(booked.get(id) else Totals { class: asset.class }, due, now))
        booked[id] = now
      }

      lines = reports.journals(books, register, period, period).lines
      expect lines == plain_journal(all, "{Legacy.period(calendar, period).last_day}")
      balances[period] = reports.balances(books, register, period).lines
      expect balances[period] == plain_balances(booked.values())
      check_by_hand(balances[period - 1], lines, balances[period])
      journal.append(lines)
    }

    books.close(register, through)
    books = json.decode_saved<Books>(json.encode(books))
  }

  for id in register.keys() { register[id] = lathe.asset(pattern, start + 1) }
  expect reports.journals(books, register, handover + 1, books.closed_through).lines == journal
  for period, lines in balances {
    expect reports.balances(books, register, period).lines == lines
  }

  // One long journal reaches the last balances, after every asset has stopped.
  (closed, end) = (books.closed_through, start + 200)
  check_by_hand(
    balances[closed],
    reports.journals(books, register, closed + 1, end).lines,
    reports.balances(books, register, end).lines,
  )
}

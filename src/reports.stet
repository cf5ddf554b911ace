import ./adjustment { Adjustment }
import ./asset { Asset }
import ./books { Books }
import ./journal { Journal, Kind }
import ./ledger
import ./legacy { Calendar, Legacy, Period, PeriodId }
import ./old_schedule
import ./register { Register }
import ./schedule { Row, movement }
import ./sheet { Line, Sheet }

// How much of an asset's schedule goes on one line.
pub type Grouping = period | year | asset

data Span { name: Text, first: PeriodId, last: PeriodId }

pub fn schedules(books: Books, register: Register, grouping: Grouping) -> Sheet {
  var sheet = Sheet {
    word_headings: ["Asset", "Period", "Status"],
    amount_headings: [
      "Opening", "Added", "Charge", "Rounding", "Catch-up", "Disposed", "Remaining",
    ],
  }

  for id, asset in register {
    rows = books.schedule(id, asset)
    for span in spans(books.calendar, rows.map(row => row.period), grouping) {
      moved = movement(rows, span.first, span.last)
      sheet.lines.push(Line {
        words: [id, span.name, span.status(books.closed_through)],
        amounts: [
          moved.opening,
          moved.added,
          moved.charge,
          moved.rounding,
          moved.catch_up,
          moved.disposed,
          moved.remaining,
        ],
      })
    }
  }

  sheet
}

// Sets each schedule beside the old module's, as it stood at the handover. An asset that was
// entered since then has no old figures.
pub fn comparison(books: Books, register: Register, grouping: Grouping) -> Sheet {
  var sheet = Sheet {
    word_headings: ["Asset", "Period", "Status"],
    amount_headings: ["Old charge", "New charge", "Difference", "Old remaining", "New remaining"],
  }

  for id, asset in register {
    new_rows = books.schedule(id, asset)
    old_rows: List<Row> = if books.history(id).old_asset is some(old_asset) {
      old_schedule.calculate(books.calendar.pattern, old_asset)
    } else {
      []
    }

    periods = (old_rows + new_rows).map(row => row.period).sorted()
    for span in spans(books.calendar, periods, grouping) {
      was = movement(old_rows, span.first, span.last)
      now = movement(new_rows, span.first, span.last)
      sheet.lines.push(Line {
        words: [id, span.name, span.status(books.closed_through)],
        amounts: [
          was.depreciation(),
          now.depreciation(),
          now.depreciation() - was.depreciation(),
          was.remaining,
          now.remaining,
        ],
      })
    }
  }

  sheet
}

spec fn lists(lines: [Line], id: Str, change: Adjustment) -> Bool {
  any line in lines { is_line_for(line, id, change) }
}

spec fn is_line_for(line: Line, id: Str, change: Adjustment) -> Bool {
  opaque

  line.words is [asset, _, old_class]
    and asset == id
    and old_class == (change.old_class else "")
    and line.amounts is [cost, rounding, catch_up, disposed, remaining, cost_removed, proceeds]
    and cost == change.cost
    and rounding == change.rounding
    and catch_up == change.catch_up
    and disposed == change.disposed
    and cost == rounding + catch_up + disposed + remaining
    and cost_removed == change.cost_removed
    and proceeds == change.proceeds
}

spec fn count_adjusted(books: Books, assets: [MapEntry<Text, Asset>]) -> Int {
  assets.count(entry => not books.proposed_adjustment(entry.key, entry.value).is_zero())
}

// Lists what the first open period has to take up, for each asset that needs anything.
pub fn adjustments(books: Books, register: Register) -> Sheet {
  // No adjustment is left off the list.
  claim if succeeds {
    every id, asset in register {
      books.proposed_adjustment(id, asset).is_zero()
        or lists(result.lines, id, books.proposed_adjustment(id, asset))
    }
  }

  // Nor is anything else on it, or on it twice.
  claim if succeeds {
    result.lines.size == count_adjusted(books, register.entry_list())
  }

  first_open = Legacy.period(books.calendar, books.closed_through + 1)
  var sheet = Sheet {
    word_headings: ["Asset", "Period", "Old class"],
    amount_headings: [
      "Cost", "Rounding", "Catch-up", "Disposed", "Remaining", "Cost removed", "Proceeds",
    ],
    name_columns: [0, 2],
  }

  for id, asset in register {
    invariant sheet.lines.size + count_adjusted(books, _rest.entry_list())
      == count_adjusted(books, register.entry_list())
    invariant every key, listed in register {
      _rest.has(key)
        or (books.proposed_adjustment(key, listed) returns _
          and (books.proposed_adjustment(key, listed).is_zero()
            or lists(sheet.lines, key, books.proposed_adjustment(key, listed))))
    }

    change = books.proposed_adjustment(id, asset)
    if change.is_zero() { continue }

    sheet.lines.push(adjustment_line(id, "{first_open.last_day}", change))
  }

  sheet
}

fn adjustment_line(id: Str, period: Str, change: Adjustment) -> Line {
  claim is_line_for(result, id, change)

  Line {
    words: [id, period, change.old_class else ""],
    amounts: [
      change.cost,
      change.rounding,
      change.catch_up,
      change.disposed,
      change.remaining(),
      change.cost_removed,
      change.proceeds,
    ],
  }
}

// Lists the entries of the periods from `first` to `last`, including both.
pub fn journals(books: Books, register: Register, first: PeriodId, last: PeriodId) -> Sheet {
  var sheet = Sheet {
    word_headings: ["Period", "Entry", "Class", "Account"],
    amount_headings: ["Debit", "Credit"],
    name_columns: [2],
  }

  var ledgers = books.ledgers(register)
  for period in first..=last {
    // The range may go on for centuries after most of the assets have stopped.
    ledgers.retain(asset => asset.reaches(period))
    if ledgers.is_empty() { break }

    last_day = Legacy.period(books.calendar, period).last_day
    entries = Journal.of(ledgers, period)
    for kind in Kind.all {
      for posting in entries.entry(kind).postings() {
        sheet.lines.push(Line {
          words: ["{last_day}", kind.name, posting.to.class, posting.to.account.title],
          amounts: [posting.debit, posting.credit],
        })
      }
    }
  }

  sheet
}

// Lists each class that holds cost at the end of a period.
pub fn balances(books: Books, register: Register, period: PeriodId) -> Sheet {
  var sheet = Sheet {
    word_headings: ["Class"],
    amount_headings: ["Cost", "Accumulated depreciation", "Remaining"],
  }

  totals = ledger.balances(books.ledgers(register), period)
  for class in totals.keys().sorted() {
    total = totals[class]
    if total.cost_held == 0 { continue }

    sheet.lines.push(Line {
      words: [class],
      amounts: [total.cost_held, total.accumulated, total.cost_held - total.accumulated],
    })
  }

  sheet
}

// Returns the spans that cover these periods, which are in order. A period is named by its last
// day.
fn spans(calendar: Calendar, periods: [PeriodId], grouping: Grouping) -> List<Span> {
  var found = List<Span>()
  for id in periods {
    if found.last() is some(span) and id <= span.last { continue }

    period = Legacy.period(calendar, id)
    found.push(match grouping {
      :period => Span { name: "{period.last_day}", first: id, last: id }
      :year => {
        first = id - (period.number - 1)
        Span {
          name: year_name(calendar, period),
          first,
          last: first + 12 / calendar.pattern.months - 1,
        }
      }
      :asset => {
        last = periods[periods.size - 1]
        Span {
          name: "{period.first_day} to {Legacy.period(calendar, last).last_day}",
          first: id,
          last,
        }
      }
    })
  }

  found
}

// The old module numbers a year by its --year-end. A 4-4-5 year ends up to six days before that, so
// with one early in January it may end in December, and most of it is in the year before.
fn year_name(calendar: Calendar, period: Period) -> Text {
  may_end_in_december =
    calendar.pattern is :four_four_five and calendar.end_month == 1 and calendar.end_day <= 6
  "FY{if may_end_in_december { period.year - 1 } else { period.year }}"
}

fn Span.status(self, closed_through: PeriodId) -> Str {
  if @last <= closed_through {
    "closed"
  } else if @first > closed_through {
    "open"
  } else {
    "part closed"
  }
}

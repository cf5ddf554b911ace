// Finds the periods that a command's dates stand for, and says why any can't be used or may change.
import time
import ./books { Books, LedgerStart }
import ./legacy { Calendar, Legacy, PeriodId }
import ./refusal { Refusal }

// The old module has said that this period ends on this day.
pub spec fn ends_on(calendar: Calendar, id: Int, last_day: time.Date) -> Bool {
  any Legacy.period(asked_calendar, asked) returned period {
    asked_calendar == calendar and asked == id and period.last_day == last_day
  }
}

// Closing can't be undone, so the date has to be exact, and can't be in the future.
pub fn period_to_close(calendar: Calendar, last_day: time.Date) -> PeriodId {
  claim if succeeds { ends_on(calendar, result, last_day) }

  if last_day > time.date(Clock.now()) {
    fail Refusal { message: "{last_day} is in the future, so it can't be closed yet" }
  }

  period_ending(calendar, last_day)
}

pub fn period_ending(calendar: Calendar, last_day: time.Date) -> PeriodId {
  claim if succeeds { ends_on(calendar, result, last_day) }

  id = Legacy.period_of(calendar, last_day)
  period = Legacy.period(calendar, id)
  if period.last_day != last_day {
    fail Refusal {
      message: "{last_day} doesn't end a period: it's in {period.first_day} to {period.last_day}",
    }
  }

  id
}

// The first and last of the periods that end on or between two dates. If there are none, the last
// comes before the first.
pub fn journal_periods(books: Books, from: time.Date, through: time.Date) -> (PeriodId, PeriodId) {
  // No period is offered from before the journal starts. Those that `adopt` closed are posted
  // already, and in upgraded books they may still have to be posted by hand.
  claim if succeeds {
    books.kind() is :adopted_with_journal(begins) | :upgraded(begins)
      and (result.0 > result.1 or result.0 >= begins.journal)
  }

  (calendar, start) = (books.calendar, ledger_start(books).journal)
  first = Legacy.period_of(calendar, from)
  var last = Legacy.period_of(calendar, through)
  if Legacy.period(calendar, last).last_day > through { last -= 1 }

  if first <= last and first < start {
    last_day = Legacy.period(calendar, start - 1).last_day
    message = if books.kind() is :adopted_with_journal(_) {
      "the periods through {last_day} are already posted, so start after that"
    } else {
      "this client's journals start after {last_day}, "
        + "so whatever your ledger lacks up to then has to be posted by hand"
    }

    fail Refusal { message }
  }

  (first, last)
}

// An open period's journal can still change, and no later one would correct what was posted.
pub fn open_period_warning(books: Books, first: PeriodId, last: PeriodId) -> Text? {
  claim if succeeds {
    (result is none) == every period in first..=last { period <= books.closed_through }
  }

  first_open = max(first, books.closed_through + 1)
  if first_open > last { return none }

  last_day = Legacy.period(books.calendar, first_open).last_day
  "the period ending {last_day} is still open, so this journal may change: close before posting"
}

// The period that ends on `last_day`, if the books have balances for it.
pub fn balances_period(books: Books, last_day: time.Date) -> PeriodId {
  start = ledger_start(books).balances
  period = period_ending(books.calendar, last_day)
  if period < start {
    fail Refusal {
      message: "this client's balances start at {Legacy.period(books.calendar, start).last_day}",
    }
  }

  period
}

fn ledger_start(books: Books) -> LedgerStart {
  match books.kind() {
    :adopted_with_journal(start) | :upgraded(start) => start
    :before_journal => fail Refusal {
      message: "an earlier version closed these books, so close another period first, "
        + "but the periods that you close then will have no journal, and have to be posted by hand",
    }
  }
}

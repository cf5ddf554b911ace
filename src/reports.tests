import ./balance { Balance }
import ./legacy { Pattern }
import ./money { Money }
import ./samples { Offset, Sample }

// A client whose lathe was corrected after the handover, and whose desk was entered late.
data Story { pattern: Pattern, closed: Offset, van: Sample, lathe: Sample, corrected: Sample }

fn Story.client(self) -> (Books, Register) {
  start = 2020 * 12 / @pattern.months
  calendar = Calendar { pattern: @pattern, end_month: 6, end_day: 30, week_end: 6 }
  var register = Register()
  register["van"] = @van.asset(@pattern, start)
  register["lathe"] = @lathe.asset(@pattern, start)
  books = Books.adopt(register, calendar, start - 1 + @closed)

  register["lathe"] = @corrected.asset(@pattern, start)
  register["desk"] = @lathe.asset(@pattern, start)
  (books, register)
}

// A plain version of `spans`, which asks the old module about each period. Returns the periods on
// each line, with that line's name and status.
fn groups(books: Books, periods: [PeriodId], grouping: Grouping) -> List<(List<Int>, List<Text>)> {
  var found = List<(List<Int>, List<Text>)>()
  for id in periods.sorted() {
    if found.any(((covered, _)) => covered.has(id)) { continue }

    period = Legacy.period(books.calendar, id)
    (first, last) = (periods.min() else id, periods.max() else id)
    var members = List<Int>()
    name = match grouping {
      :period => {
        members.push(id)
        "{period.last_day}"
      }
      :year => {
        for near in id - 12..=id + 12 {
          if Legacy.period(books.calendar, near).year == period.year { members.push(near) }
        }

        "FY{period.year}"
      }
      :asset => {
        for member in first..=last { members.push(member) }
        "{period.first_day} to {Legacy.period(books.calendar, last).last_day}"
      }
    }

    closed = members.count(member => member <= books.closed_through)
    status = if closed == 0 {
      "open"
    } else if closed < members.size {
      "part closed"
    } else {
      "closed"
    }

    found.push((members, [name, status]))
  }

  found
}

fn last_balance(rows: [Row], period: Int) -> Balance {
  rows.last_where(row => row.period <= period)?.balance else Balance.zero()
}

test "a schedule's lines match a plain version" (story: Story, grouping: Grouping) {
  (books, register) = story.client()
  var expected = List<Line>()
  for id, asset in register {
    rows = books.schedule(id, asset)
    var from = Balance.zero()
    for (periods, words) in groups(books, rows.map(row => row.period), grouping) {
      covered = rows.filter(row => periods.has(row.period))
      to = covered[covered.size - 1].balance
      (rounding, catch_up) = (covered.sum(row => row.rounding), covered.sum(row => row.catch_up))
      expected.push(Line {
        words: [id] + words,
        amounts: [
          from.remaining,
          to.cost - from.cost,
          to.charged - from.charged - rounding - catch_up,
          rounding,
          catch_up,
          to.disposed - from.disposed,
          to.remaining,
        ],
      })

      from = to
    }
  }

  lines = schedules(books, register, grouping).lines
  expect lines == expected

  // Depreciation is only ever written back openly, as rounding or catch-up.
  expect lines.all(line => line.amounts[2] >= 0)
}

// `change` is the change in the value remaining.
data OldMove { period: PeriodId, charge: Money, change: Money }

test "a comparison has the C module's own figures beside the schedule's" (
  story: Story,
  grouping: Grouping,
) {
  (books, register) = story.client()
  var expected = List<Line>()
  for id, asset in register {
    var old_moves = List<OldMove>()
    if books.history(id).old_asset is some(known) {
      old_moves.push(OldMove { period: known.first_period, charge: 0, change: known.cost })
      for offset, entry in Legacy.charges(story.pattern, known) {
        taken = entry.charge + entry.disposed
        if taken > 0 {
          old_moves.push(OldMove {
            period: known.first_period + offset,
            charge: entry.charge,
            change: -taken,
          })
        }
      }
    }

    rows = books.schedule(id, asset)
    moving = old_moves.map(move => move.period) + rows.map(row => row.period)
    for (periods, words) in groups(books, moving, grouping) {
      (first, last) = (periods[0], periods[periods.size - 1])
      old_charge = old_moves.filter(move => periods.has(move.period)).sum(move => move.charge)
      new_charge = last_balance(rows, last).charged - last_balance(rows, first - 1).charged
      expected.push(Line {
        words: [id] + words,
        amounts: [
          old_charge,
          new_charge,
          new_charge - old_charge,
          old_moves.filter(move => move.period <= last).sum(move => move.change),
          last_balance(rows, last).remaining,
        ],
      })
    }
  }

  expect comparison(books, register, grouping).lines == expected
}

type Year = Int where 1001 <= it <= 9990

test "a year is named for the one that it ends in, or around New Year, that holds most of it" (
  drawn: Calendar,
  year: Year,
) {
  // Every weekday is tried for the first days of January, where the rule changes.
  var calendars: List<Calendar> = [drawn]
  for end_day in 1..=8 {
    for week_end in 1..=7 {
      calendars.push(Calendar { ..drawn, end_month: 1, end_day, week_end })
    }
  }

  for calendar in calendars {
    per_year = 12 / calendar.pattern.months
    [span] = spans(calendar, [year * per_year], :year) else panic("a period is in one year")
    first_day = Legacy.period(calendar, span.first).first_day
    last_day = Legacy.period(calendar, span.last).last_day
    middle_day = first_day.plus_days(182) else panic("the year is in range")
    is_around_new_year =
      calendar.pattern is :four_four_five and calendar.end_month == 1 and calendar.end_day <= 6
    expect span.name == "FY{if is_around_new_year { middle_day.year } else { last_day.year }}"

    // Whatever the rule is, a year has a day in the one that it's named for, and its own name.
    named = span.name.trim_prefix("FY").to_int() else panic("that's a year")
    expect first_day.year <= named <= last_day.year
    expect spans(calendar, [span.last + 1], :year)[0].name == "FY{named + 1}"
  }
}

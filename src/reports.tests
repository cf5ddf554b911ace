import ./balance { Balance }
import ./legacy { Pattern }
import ./money { Money }
import ./samples { Offset, Sample }

// A client whose lathe was corrected after the handover, and whose desk was entered late.
data Story { pattern: Pattern, closed: Offset, van: Sample, lathe: Sample, corrected: Sample }

fn Story.client(self) -> (Books, Register) {
  start = 2020 * 12 / @pattern.months
  calendar = Calendar { pattern: @pattern, end_month: 6, end_day: 30, week_end: 6 }
  var register = Register()
  register["van"] = @van.asset(@pattern, start)
  register["lathe"] = @lathe.asset(@pattern, start)
  books = Books.adopt(register, calendar, start - 1 + @closed)

  register["lathe"] = @corrected.asset(@pattern, start)
  register["desk"] = @lathe.asset(@pattern, start)
  (books, register)
}

// A plain version of `spans`, which asks the old module about each period. Returns the periods on
// each line, with that line's name and status.
fn groups(books: Books, periods: [PeriodId], grouping: Grouping) -> List<(List<Int>, List<Text>)> {
  var found = List<(List<Int>, List<Text>)>()
  for id in periods.sorted() {
    if found.any(((covered, _)) => covered.has(id)) { continue }

    period = Legacy.period(books.calendar, id)
    (first, last) = (periods.min() else id, periods.max() else id)
    var members = List<Int>()
    name = match grouping {
      :period => {
        members.push(id)
        "{period.last_day}"
      }
      :year => {
        for near in id - 12..=id + 12 {
          if Legacy.period(books.calendar, near).year == period.year { members.push(near) }
        }

        "FY{period.year}"
      }
      :asset => {
        for member in first..=last { members.push(member) }
        "{period.first_day} to {Legacy.period(books.calendar, last).last_day}"
      }
    }

    closed = members.count(member => member <= books.closed_through)
    status = if closed == 0 {
      "open"
    } else if closed < members.size {
      "part closed"
    } else {
      "closed"
    }

    found.push((members, [name, status]))
  }

  found
}

fn last_balance(rows: [Row], period: Int) -> Balance {
  rows.last_where(row => row.period <= period)?.balance else Balance.zero()
}

test "a schedule's lines match a plain version" (story: Story, grouping: Grouping) {
  (books, register) = story.client()
  var expected = List<Line>()
  for id, asset in register {
    rows = books.schedule(id, asset)
    var from = Balance.zero()
    for (periods, words) in groups(books, rows.map(row => row.period), grouping) {
      covered = rows.filter(row => periods.has(row.period))
      to = covered[covered.size - 1].balance
      (rounding, catch_up) = (covered.sum(row => row.rounding), covered.sum(row => row.catch_up))
      expected.push(Line {
        words: [id] + words,
        amounts: [
          from.remaining,
          to.cost - from.cost,
          to.charged - from.charged - rounding - catch_up,
          rounding,
          catch_up,
          to.disposed - from.disposed,
          to.remaining,
        ],
      })

      from = to
    }
  }

  lines = schedules(books, register, grouping).lines
  expect lines == expected

  // Depreciation is only ever written back openly, as rounding or catch-up.
  expect lines.all(line => line.amounts[2] >= 0)
}

// `change` is the change in the value remaining.
data OldMove { period: PeriodId, charge: Money, change: Money }

test "a comparison has the C module's own figures beside the schedule's" (
  story: Story,
  grouping: Grouping,
) {
  (books, register) = story.client()
  var expected = List<Line>()
  for id, asset in register {
    var old_moves = List<OldMove>()
    if books.history(id).old_asset is some(known) {
      old_moves.push(OldMove { period: known.first_period, charge: 0, change: known.cost })
      for offset, entry in Legacy.charges(story.pattern, known) {
        taken = entry.charge + entry.disposed
        if taken > 0 {
          old_moves.push(OldMove {
            period: known.first_period + offset,
            charge: entry.charge,
            change: -taken,
          })
        }
      }
    }

    rows = books.schedule(id, asset)
    moving = old_moves.map(move => move.period) + rows.map(row => row.period)
    for (periods, words) in groups(books, moving, grouping) {
      (first, last) = (periods[0], periods[periods.size - 1])
      old_charge = old_moves.filter(move => periods.has(move.period)).sum(move => move.charge)
      new_charge = last_balance(rows, last).charged - last_balance(rows, first - 1).charged
      expected.push(Line {
        words: [id] + words,
        amounts: [
          old_charge,
          new_charge,
          new_charge - old_charge,
          old_moves.filter(move => move.period <= last).sum(move => move.change),
          last_balance(rows, last).remaining,
        ],
      })
    }
  }

  expect comparison(books, register, grouping).lines == expected
}

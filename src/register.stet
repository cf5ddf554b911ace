// Reads a client's assets.csv and events.csv. Everything that the calculations rely on is checked
// here.
import csv
import time
import unicode
import ./asset { Asset, Change, Event, default_class }
import ./balance { Share }
import ./depreciation
import ./legacy { Calendar, Legacy, LifeMonths, PeriodId }
import ./money { Amount, Money, Percent, Rate, max_amount }

// The assets by id, in the order of assets.csv.
pub type Register = Map<Text, Asset>

pub data BadRegister { file: Text, problem: Text }

data AssetRow {
  asset: Text,
  in_service: time.Date,
  cost: Amount,
  final_value: Amount,
  life_months: LifeMonths,
  method: Method,
  rate: Text?,
  class: Text?,
}

data EventRow {
  asset: Text,
  date: time.Date,
  event: EventKind,
  amount: Amount?,
  life_months: LifeMonths?,
  share: Text?,
  proceeds: Amount?,
}

type Method = equal | declining
type EventKind = improvement | revised_life | revised_final_value | disposal

AssetRow is csv.Csv
EventRow is csv.Csv

data BadLine { line: Int, problem: Text }
data DatedEvent { line: Int, date: time.Date, event: Event }

// An asset whose events are still being collected.
data Listing { asset: Asset, in_service: time.Date, events: List<DatedEvent> = [] }

pub fn parse(assets_csv: Str, events_csv: Str, calendar: Calendar) -> Register {
  var listings = Map<Text, Listing>(), register = Register()
  var total_cost: Amount = 0, total_proceeds: Amount = 0
  in_file("assets.csv", () => {
    for (line, row) in read_rows<AssetRow>(assets_csv, ["rate", "class"]) {
      if listings.has(row.asset) {
        fail BadLine { line, problem: "{row.asset} is listed twice" }
      }

      add_to_total(edit total_cost, row.cost, "cost is", line)
      listings[row.asset] = Listing {
        asset: row.to_asset(calendar, line),
        in_service: row.in_service,
      }
    }
  })

  in_file("events.csv", () => {
    optional_columns = ["amount", "life_months", "share", "proceeds"]
    rows = read_rows<EventRow>(events_csv, optional_columns, may_be_empty: true)
    for (line, row) in rows {
      edit listing = listings.get(row.asset)
        else fail BadLine { line, problem: "{row.asset} isn't in assets.csv" }
      listing.add_event(row, calendar, line)
      if row.event is :improvement {
        add_to_total(edit total_cost, row.amount else 0, "cost is", line)
      }

      add_to_total(edit total_proceeds, row.proceeds else 0, "proceeds are", line)
    }

    for id, listing in listings { register[id] = listing.finish(id, calendar) }
  })

  register
}

fn Listing.add_event(edit self, row: EventRow, calendar: Calendar, line: Int) {
  if row.date < @in_service {
    fail BadLine { line, problem: "{row.asset} wasn't in service until {@in_service}" }
  }

  event = Event { period: period_of(calendar, row.date, line), change: row.to_change(line) }
  if event.change is :revised_life(months) {
    check_life(calendar, @asset.first_period, months, line)
  }

  @events.push(DatedEvent { line, date: row.date, event })
}

// On one day, disposals come first, so that the part that replaces another isn't disposed of too.
fn Listing.finish(self, id: Str, calendar: Calendar) -> Asset {
  in_order = @events.sorted_by(dated => (dated.date, dated.event.change is not :disposal(_, _)))
  var events = List<Event>()
  for dated in in_order {
    if events.last() is some(previous) and previous.is_whole_disposal() {
      fail BadLine { line: dated.line, problem: "all of {id} has been disposed of" }
    }

    events.push(dated.event)
  }

  asset = Asset { ..@asset, events }
  check_final_values(asset, calendar) catch refused {
    advice = refused.advice(asset.events)
    fail BadLine {
      line: in_order[advice.at].line,
      problem: "the final value of {id} would be {refused.final_value}, "
        + "which is above the {refused.remaining} remaining before that period's charge, "
        + "so enter at most {advice.highest}",
    }
  }

  asset
}

// Only the schedule can tell whether a revised final value is too high.
fn check_final_values(asset: Asset, calendar: Calendar) {
  if asset.events.any(event => event.change is :revised_final_value(_)) {
    _ = depreciation.try_calculate(asset, calendar.pattern.months)
  }
}

fn AssetRow.to_asset(self, calendar: Calendar, line: Int) -> Asset {
  if @asset.is_empty() { fail BadLine { line, problem: "the asset has no id" } }
  if @final_value > @cost {
    fail BadLine { line, problem: "the final value is above the cost" }
  }

  first_period = period_of(calendar, @in_service, line)
  check_life(calendar, first_period, @life_months, line)
  declining_rate: Rate? = match @method {
    :equal => if @rate is none {
      none
    } else {
      fail BadLine { line, problem: "equal charges have no rate" }
    }
    :declining => parse_rate(@rate else "") else fail BadLine {
      line,
      problem: "declining charges need a yearly rate such as 25%, above 0% and at most 1200%",
    }
  }

  Asset {
    first_period,
    cost: @cost,
    final_value: @final_value,
    life_months: @life_months,
    declining_rate,
    class: @class else default_class,
  }
}

fn EventRow.to_change(self, line: Int) -> Change {
  if @proceeds is not none and @event is not :disposal {
    fail BadLine { line, problem: "only a disposal has proceeds" }
  }

  match (@event, @amount, @life_months, @share) {
    (:improvement, some(amount), none, none) => :improvement(amount)
    (:revised_life, none, some(months), none) => :revised_life(months)
    (:revised_final_value, some(amount), none, none) => :revised_final_value(amount)
    (:disposal, none, none, some(text)) => {
      share = parse_share(text) else fail BadLine {
        line,
        problem: "a share is written as 25% or 1 of 3, and is above nothing and at most the whole",
      }

      :disposal(share, @proceeds else 0)
    }
    else => fail BadLine { line, problem: "{@event} needs {@event.column()}, and no other value" }
  }
}

table EventKind.column(self) -> Str {
  :improvement         => "amount"
  :revised_life        => "life_months"
  :revised_final_value => "amount"
  :disposal            => "share"
}

// The sign is required, since 0.25 could mean 25% or a quarter of one.
fn parse_percent(text: Str) -> Percent? { Percent.read(try text.strip_suffix("%")) }

fn parse_rate(text: Str) -> Rate? { Rate.of(try parse_percent(text)) }

// A share isn't written as 1/3, because a spreadsheet would turn that into a date.
fn parse_share(text: Str) -> Share? {
  (part, whole) = match text.cut_text(" of ") {
    (before, some(after)) => (try before.to_int(), try after.to_int())
    (_, none) => ((try parse_percent(text)).units, Percent(100).units)
  }

  if 0 < part <= whole { Share { part, whole } } else { none }
}

// Limits on the client's total cost and proceeds keep every balance and column's total in range.
fn add_to_total(edit total: Amount, amount: Amount, subject: Str, line: Int) {
  total = Amount.of(total + amount)
    else fail BadLine { line, problem: "the total {subject} above {max_amount}" }
}

fn period_of(calendar: Calendar, date: time.Date, line: Int) -> PeriodId {
  Legacy.period_of(calendar, date) catch _ {
    fail BadLine { line, problem: "{date} isn't in the financial years 1000 to 9999" }
  }
}

fn check_life(calendar: Calendar, first_period: PeriodId, months: LifeMonths, line: Int) {
  _ = Legacy.period(calendar, first_period + (months - 1) / calendar.pattern.months) catch _ {
    fail BadLine { line, problem: "the life goes past the financial year 9999" }
  }
}

// Returns each row with its line number, except for those that a spreadsheet left empty.
fn read_rows<T: csv.Csv + Owned>(
  text: Str,
  optional_columns: [Str],
  may_be_empty: Bool = false,
) -> List<(Int, T)> {
  options = csv.RecordOptions { allow_missing: optional_columns, trim_cells: true }
  var reader = csv.named_reader(text, ','), rows = List<(Int, T)>()
  columns = csv.column_names<T>()
  check_headings(reader.names, columns, reader.line)

  // Decoding checks the headings too, but a file's only line would never be decoded.
  missing = columns.filter(
    column => not optional_columns.has(column)
      and not reader.names.any(name => name.trim() == column)
  )
  if not missing.is_empty() and not (may_be_empty and reader.names.all(name => name.is_blank())) {
    fail BadLine { line: reader.line, problem: "the headings have to include {missing.join(", ")}" }
  }

  while reader.next() {
    if reader.row.all(cell => cell.is_blank()) { continue }
    rows.push((reader.line, reader.decode<T>(options)))
  }

  rows
}

const space_or_tab = ascii_set(" \t")

// Decoding drops only the spaces and tabs around a heading, and ignores one that it doesn't know.
// So a heading that's nearly a column's would lose that column without a word.
fn check_headings(headings: [Text], columns: [Text], line: Int) {
  for at, heading in headings {
    meant = columns.first_where(column => unicode.equals_no_case(unicode.trim(heading), column))
      else continue
    if heading.trim_chars(space_or_tab) != meant {
      fail BadLine {
        line,
        problem: "heading {at + 1} should be {meant}, with no capitals or white space",
      }
    }
  }
}

fn in_file(file: Str, work: fn() fails BadLine | csv.ParseError | csv.RecordError) {
  work() catch e {
    problem = match e {
      BadLine(bad) => "line {bad.line}: {bad.problem}"
      csv.ParseError(bad) => "line {bad.line}: {bad.kind.message()}"
      csv.RecordError(bad) => {
        hint = if bad.hint.is_empty() { "" } else { " ({bad.hint})" }
        "line {bad.line}: {bad.column}: {bad.message}{hint}"
      }
    }

    fail BadRegister { file, problem }
  }
}

import ./samples { Offset, Price, Sevenths, half }
import ./schedule { balance_at }

const yearly = Calendar { pattern: :yearly, end_month: 12, end_day: 31, week_end: 6 }
const asset_columns = "asset,in_service,cost,final_value,life_months,method,rate\n"
const event_columns = "asset,date,event,amount,life_months,share\n"
const van_row = "van,2020-03-01,1000,100,60,declining,25%"

fn problem_with(assets: Str, events: Str = "", headings: Str = event_columns) -> Text {
  _ = parse(asset_columns + assets, headings + events, yearly) catch e {
    return "{e.file}: {e.problem}"
  }

  "none"
}

test "events are put in order of date, and on one day a disposal comes first" {
  events = """
    van,2023-01-05,improvement,50.5,,
    van,2023-01-05,disposal,,,1 of 3
    van,2021-12-31,revised_life,,72,
    van,2021-01-01,disposal,,,12.5%
    """
  expect parse(asset_columns + van_row, event_columns + events, yearly).get("van") == Asset {
    first_period: 2020,
    cost: 1000,
    final_value: 100,
    life_months: 60,
    declining_rate: 25,
    events: [
      Event { period: 2021, change: :disposal(Share { part: 125_000, whole: 1_000_000 }, 0) },
      Event { period: 2021, change: :revised_life(72) },
      Event { period: 2023, change: :disposal(Share { part: 1, whole: 3 }, 0) },
      Event { period: 2023, change: :improvement(50.50) },
    ],
  }
}

test "within a period the dates decide, and on one day the file's order does" {
  events = """
    van,2021-06-02,disposal,,,1 of 2
    van,2021-06-01,revised_life,,84,
    van,2021-06-01,improvement,50,,
    van,2021-06-01,revised_life,,72,
    """
  van = parse(asset_columns + van_row, event_columns + events, yearly)["van"]
  expect van.events.map(event => event.change)
    == [:revised_life(84), :improvement(50), :revised_life(72), :disposal(half, 0)]
}

test "land keeps its whole cost, and an event may be on an asset's first day" {
  expect problem_with("land,2020-01-01,500,500,12,equal,") == "none"
  expect problem_with(van_row, "van,2020-03-01,improvement,1,,") == "none"
}

test "a spreadsheet's extra columns, empty rows and padding are accepted" {
  assets = "\u{feff}note,asset,in_service,cost,final_value,life_months,method\r\n"
    + "old, desk ,2020-01-01, 5 ,0,12,equal\r\n,,,,,,\r\n"
  expect parse(assets, "asset,date,event\r\n", yearly).keys() == ["desk"]
}

type LineKind = headings | entry | blank | empty_cells

// Tries every file of up to three lines. Returns it with its number of entries.
fn each_file(headings: Str, entry: fn(Int) -> Text) -> (Text, Int) {
  var text = "", entries = 0
  for at in 0..each(0..=3) {
    kind = each(LineKind.all)
    if kind is :entry { entries += 1 }
    match kind {
      :headings => text.add(headings)
      :entry => text.add("{entry(at)}\n")
      :blank => text.add("\n")
      :empty_cells => text.add("{",".repeat(headings.count(","))}\n")
    }
  }

  (text, entries)
}

test "wherever its headings are, assets.csv is refused or every asset in it is read" {
  (assets, count) = each_file(asset_columns, at => "{at}{van_row}")
  register = parse(assets, event_columns, yearly) catch _ { return }
  expect register.size == count
}

test "wherever its headings are, events.csv is refused or every event in it is read" {
  (events, count) = each_file(event_columns, at => "van,2021-01-01,improvement,{at},,")
  register = parse(asset_columns + van_row, events, yearly) catch _ { return }
  expect register["van"].events.size == count
}

test "events.csv may be empty, and assets.csv may have just its headings" {
  events = each("", "\n", " \n", "\u{feff}\r\n", ",,\n,,\n", " asset , date , event\n")
  expect parse(asset_columns, events, yearly).size == 0
}

// Two files that use every column, so that losing any of them shows.
const full_assets = """
  asset,in_service,cost,final_value,life_months,method,rate,class
  van,2020-03-01,1000,100,60,declining,25%,Vehicles
  """

const full_events = """
  asset,date,event,amount,life_months,share,proceeds
  van,2021-01-01,improvement,50,,,
  van,2021-01-01,revised_life,,72,,
  van,2021-01-01,disposal,,,1 of 3,200
  """

table Padding     | text: Str  | is_allowed: Bool {
  space           | " "        | true
  tab             | "\t"       | true
  line_feed       | "\n"       | false
  carriage_return | "\r"       | false
  vertical_tab    | "\u{b}"    | false
  form_feed       | "\u{c}"    | false
  next_line       | "\u{85}"   | false
  no_break        | "\u{a0}"   | false
  line_separator  | "\u{2028}" | false
  narrow_no_break | "\u{202f}" | false
  ideographic     | "\u{3000}" | false
}

// A way to type a heading. Each bit of `capitals` is for one letter.
data Typing { capitals: u16?, before: Padding?, after: List<Padding> }

fn Typing.of(self, column: Str) -> Text {
  var typed = "{@before?.text else ""}"
  for at in 0..column.size {
    letter = column[at..at + 1]
    typed.add(if (((@capitals else 0) >> at) & 1) == 1 { letter.upper_ascii() } else { letter })
  }

  for padding in @after { typed.add(padding.text) }
  typed
}

fn Typing.is_allowed(self, column: Str) -> Bool {
  @of(column).contains(column)
    and (@before?.is_allowed else true)
    and @after.all(padding => padding.is_allowed)
}

fn csv_text(rows: [List<Text>]) -> Text {
  var writer = csv.Writer.for_programs(',')
  for row in rows { writer.write_row(row) }
  writer.take_text()
}

// Reads one file from these rows, and the other as it is above.
fn parse_rows(file: Str, rows: [List<Text>]) -> Register {
  if file == "assets.csv" {
    parse(csv_text(rows), full_events, yearly)
  } else {
    parse(full_assets, csv_text(rows), yearly)
  }
}

test "however a column's heading is typed, the column is read or the heading is refused" (
  typing: Typing,
  has_right_heading_too: Bool,
  has_rows: Bool,
) {
  for (file, text) in [("assets.csv", full_assets), ("events.csv", full_events)] {
    for at, column in csv.rows(text, ',')[0] {
      var rows = csv.rows(text, ',')
      rows[0][at] = typing.of(column)
      if typing.is_allowed(column) {
        expect parse_rows(file, rows) == parse(full_assets, full_events, yearly)
        continue
      }

      if has_right_heading_too {
        for line, row in csv.rows(text, ',') { rows[line].push(row[at]) }
      }

      if not has_rows { rows.truncate(1) }
      expect parse_rows(file, rows) fails BadRegister {
        file,
        problem: "line 1: heading {at + 1} should be {column}, with no capitals or white space",
      }
    }
  }
}

test "any other heading is ignored, even a misspelt one or the other file's" {
  (file, text, others) =
    each(("assets.csv", full_assets, "Proceeds"), ("events.csv", full_events, "Class"))
  heading = each(others, "", " ", "\u{a0}", "Notes", "Proceed", "classes", "life months")
  var rows = csv.rows(text, ',')
  for line in 0..rows.size {
    rows[line].push(if line == 0 { heading } else { "1" })
  }

  expect parse_rows(file, rows) == parse(full_assets, full_events, yearly)
}

test "a bad asset is refused with its line" {
  expect problem_with("{van_row}\n{van_row}") == "assets.csv: line 3: van is listed twice"
  expect problem_with(",2020-01-01,1,0,12,equal,") == "assets.csv: line 2: the asset has no id"
  expect problem_with("a,2020-01-01,1,1.01,12,equal,")
    .ends_with("the final value is above the cost")
  expect problem_with("a,2020-01-01,1,0,12,equal,5%").ends_with("equal charges have no rate")
  expect problem_with("a,2020-01-01,1,0,12,declining,{each("", "0.25", "0%", "1201%")}")
    .contains("need a yearly rate")
  expect problem_with("a,0202-01-01,1,0,12,equal,").ends_with("financial years 1000 to 9999")
  expect problem_with("a,9999-01-01,1,0,12,equal,") == "none"
  expect problem_with("a,9999-01-01,1,0,13,equal,").ends_with("goes past the financial year 9999")
}

test "a cell that doesn't fit its column is refused" {
  row = each(
    "a,2020-02-30,1,0,12,equal,",
    "a,2020-01-01,-1,0,12,equal,",
    "a,2020-01-01,1.001,0,12,equal,",
    "a,2020-01-01,1,0,0,equal,",
    "a,2020-01-01,1,0,12,straight,",
    "a,2020-01-01,1,000.00,0,12,equal,",
  )
  expect problem_with(row).starts_with("assets.csv: line 2")
}

test "a bad event is refused with its line" {
  expect problem_with(van_row, "car,2021-01-01,improvement,1,,")
    == "events.csv: line 2: car isn't in assets.csv"
  expect problem_with(van_row, "van,2020-02-29,improvement,1,,").ends_with("until 2020-03-01")
  expect problem_with(van_row, "van,2021-01-01,improvement,{each(",,", "1,72,")}")
    .ends_with("improvement needs amount, and no other value")
  expect problem_with(
    van_row,
    "van,2021-01-01,disposal,,,{each("0%", "101%", "4 of 3", "0 of 0", "0.5")}",
  ).contains("a share is written as")
  expect problem_with(van_row, "van,2021-01-01,revised_life,,99999,").ends_with("year 9999")
  expect problem_with(van_row, "van,2022-01-01,improvement,1,,\nvan,2021-01-01,disposal,,,100%")
    == "events.csv: line 2: all of van has been disposed of"
}

test "the total cost has to fit" {
  expect problem_with(van_row, "van,2021-01-01,improvement,9999999998999.99,,") == "none"
  expect problem_with(van_row, "van,2021-01-01,improvement,9999999999000,,")
    == "events.csv: line 2: the total cost is above 9999999999999.99"
}

test "a class is read as it's written, and a blank one is General" {
  (cell, class) = each(("", "General"), ("  ", "General"), (" general ", "general"), ("7", "7"))
  assets = asset_columns.replace("\n", ",class\n") + "{van_row},{cell}"
  expect parse(assets, "", yearly)["van"].class == class
}

const with_proceeds = "asset,date,event,amount,life_months,share,proceeds\n"
const half_sold = "van,2021-01-01,disposal,,,1 of 2"

test "a disposal's proceeds are zero or more, and blank means zero" {
  events = "{with_proceeds}{half_sold},12.5\n{half_sold},{each("", " ", "0")}"
  expect parse(asset_columns + van_row, events, yearly)["van"].events.map(event => event.change)
    == [:disposal(half, 12.50), :disposal(half, 0)]
  expect problem_with(van_row, "{half_sold},{each("-0.01", "1.001", "free")}", with_proceeds)
    .starts_with("events.csv: line 2: proceeds")
}

test "proceeds on another event are refused" {
  event = "van,2021-01-01,{each("improvement,1,,", "revised_life,,72,", "revised_final_value,1,,")},{each("0", "5")}"
  expect problem_with(van_row, event, with_proceeds)
    == "events.csv: line 2: only a disposal has proceeds"
}

test "the total proceeds have to fit, apart from the total cost" {
  events = "{half_sold},9999999999999.98\n{half_sold}"
  expect problem_with(van_row, "{events},0.01", with_proceeds) == "none"
  expect problem_with(van_row, "{events},0.02", with_proceeds)
    == "events.csv: line 3: the total proceeds are above 9999999999999.99"
}

const revised = "van,2021-06-01,revised_final_value"

test "a revised final value needs an amount of zero or more, and no other value" {
  van = parse(asset_columns + van_row, "{event_columns}{revised},0,,\n{half_sold}", yearly)["van"]
  expect van.events[1] == Event { period: 2021, change: :revised_final_value(0) }
  expect problem_with(van_row, "{revised},{each(",,", ",72,", "1,72,", "1,,50%")}")
    == "events.csv: line 2: revised_final_value needs amount, and no other value"
  expect problem_with(van_row, "{revised},{each("-0.01", "1.001")},,")
    .starts_with("events.csv: line 2: amount")
}

test "a final value isn't revised before an asset is in service, or once it's gone" {
  expect problem_with(van_row, "van,2020-02-29,revised_final_value,1,,")
    .ends_with("until 2020-03-01")
  expect problem_with(van_row, "{revised},0,,\nvan,2021-06-01,disposal,,,100%")
    == "events.csv: line 2: all of van has been disposed of"
}

test "a revised final value doesn't count toward the total cost" {
  expect problem_with("van,2021-01-01,{max_amount},0,12,equal,", "{revised},{max_amount},,")
    == "none"
}

test "a final value above the value remaining is refused, on the line that's in force" {
  expect problem_with(van_row, "{revised},750,,") == "none"
  expect problem_with(van_row, "{revised},750.01,,\nvan,2021-12-31,improvement,0.01,,") == "none"

  events = """
    van,2022-01-01,revised_final_value,0,,
    {revised},900,,
    {revised},750.01,,
    van,2021-01-01,revised_final_value,800,,
    """
  expect problem_with(van_row, events)
    == "events.csv: line 4: the final value of van would be 750.01, "
      + "which is above the 750.00 remaining before that period's charge, so enter at most 750.00"
}

test "a refusal gives the highest amount for the largest figures and the finest shares too" {
  (cost, share, highest) = each(
    ("9999999999999.98", "1 of {Int.max_value()}", "9999999999999.98"),
    ("0", "999999999999999 of 1000000000000000", "4999999999999.99"),
    ("0", "1 of 2", "0.00"),
  )
  events = "{revised},{max_amount},,\nvan,2021-07-01,disposal,,,{share}"
  expect problem_with("van,2021-01-01,{cost},0,12,equal,", events).ends_with("at most {highest}")
}

// There are few dates, so that events often share a day or a year. They're in any order.
type Date = Int where 0 <= it <= 3

type Deed =
  | improvement(Price)
  | revised_final_value(Amount)
  | revised_life(years: Offset)
  | disposal(eighths: Sevenths)
  | disposal_of_nearly_all

fn event_line(date: Date, deed: Deed) -> Text {
  cells = match deed {
    :improvement(amount) => "improvement,{amount},,"
    :revised_final_value(amount) => "revised_final_value,{amount},,"
    :revised_life(years) => "revised_life,,{12 * years + 1},"
    :disposal(part) => "disposal,,,{part} of 8"
    :disposal_of_nearly_all => "disposal,,,99.7%"
  }

  "van,{["2021-01-01", "2021-06-01", "2021-12-31", "2023-06-01"][date]},{cells}"
}

fn with_amount(lines: [Text], at: Int, amount: Money) -> List<Text> {
  var cells = lines[at].split(',').map(cell => Text(cell)), changed = copy lines
  cells[3] = "{amount}"
  changed[at] = cells.join(",")
  changed
}

test "entering a refusal's amount leaves no charge, and a cent more is refused" (
  date: Date,
  others: List<(Date, Deed)>,
  is_declining: Bool,
) {
  van = if is_declining { van_row } else { van_row.replace("declining,25%", "equal,") }
  var lines = [event_line(date, :revised_final_value(max_amount))]
    + others.map(((other_date, deed)) => event_line(other_date, deed))

  // Each refusal is followed in turn, on the line that it blames. Its last amount is entered.
  var stopped_in = List<Int>()
  loop {
    problem = problem_with(van, lines.join("\n"))
    if problem == "none" { break }

    line = problem.trim_prefix("events.csv: line ").cut(':').0.to_int() else panic("{problem}")
    highest = problem.words().filter_map(word => Money.read(word)).last() else panic("{problem}")
    expect problem_with(van, with_amount(lines, line - 2, highest + 0.01).join("\n"))
      .starts_with("events.csv: line {line}: the final value of van would be ")

    lines = with_amount(lines, line - 2, highest)
    year = if lines[line - 2].starts_with("van,2021") { 2021 } else { 2023 }
    expect not stopped_in.has(year)
    stopped_in.push(year)
  }

  asset = parse(asset_columns + van, event_columns + lines.join("\n"), yearly)["van"]
  rows = depreciation.calculate(asset, 12)
  for year in stopped_in {
    next_event = asset.events.first_where(event => event.period > year)?.period else 9999
    expect balance_at(rows, next_event - 1).charged == balance_at(rows, year - 1).charged
  }
}

test "whatever is accepted of a damaged register can be calculated" (position: u16, byte: Ascii) {
  var both = concat([
    van_row,
    "|van,2021-01-01,disposal,,,1 of 3\nvan,2022-01-01,revised_life,,72,",
    "\nvan,2022-01-01,revised_final_value,375,,",
  ])
  both[Int(position) % both.size] = byte
  (assets, events) = (both.utf8() else panic("it's ASCII")).cut('|')
  register = parse(asset_columns + assets, event_columns + (events else ""), yearly) catch _ {
    return
  }

  for _, asset in register { expect depreciation.calculate(asset, 12).size > 0 }
}

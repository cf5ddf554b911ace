// handover COMMAND CLIENT
//
// Takes over a client's depreciation schedules from the old C module. README.md has the commands.
import cli
import io
import system
import time
import ./client
import ./legacy { Calendar, Day, Month, OutsideCalendar, Pattern }
import ./old_schedule { BadOldFigures }
import ./periods { balances_period, journal_periods, open_period_warning }
import ./refusal { Refusal }
import ./register { Register }
import ./reports { Grouping }
import ./sheet { Sheet }

// Rewrites a client's depreciation schedules, and leaves the closed periods as they are. CLIENT is
// a folder with assets.csv and events.csv.
type Command =
  // take over the old module's closed periods
  | adopt(client: cli.File, AdoptOptions)
  // print the schedules
  | schedule(client: cli.File, ViewOptions)
  // set the schedules beside the old module's
  | compare(client: cli.File, ViewOptions)
  // propose adjustments for the first open period
  | adjustments(client: cli.File, FormatOptions)
  // close more periods, with the new figures
  | close(client: cli.File, CloseOptions)
  // print the entries to post to the ledger
  | journal(client: cli.File, JournalOptions)
  // print each class's cost and accumulated depreciation
  | balances(client: cli.File, BalancesOptions)

data AdoptOptions {
  periods: Pattern,               // how the year is divided
  year_end: YearEnd,              // the last day of the financial year, such as 06-30
  week_end: WeekEnd = :saturday,  // the day that ends a 4-4-5 week
  through: time.Date,             // the last day of the last closed period
}

data ViewOptions {
  asset: Text?,                // show only this asset
  grouping: Grouping = :year,  // what each line covers
  csv: Bool,                   // print CSV
}

data FormatOptions {
  csv: Bool,  // print CSV
}

data CloseOptions {
  through: time.Date,  // the last day of the last period to close
  accept: Bool,        // book the proposed adjustments
}

data JournalOptions {
  from: time.Date,     // show the periods that end on or after this day
  through: time.Date,  // and on or before this one
  asset: Text?,        // show only this asset
  csv: Bool,           // print CSV
} where from <= through, "--from is after --through"

data BalancesOptions {
  through: time.Date,  // the last day of a period, open or closed
  csv: Bool,           // print CSV
}

data YearEnd { month: Month, day: Day }

YearEnd is Shown {
  fn text(self) -> Text { "{@month.zero_pad(2)}-{@day.zero_pad(2)}" }
}

YearEnd is FromText {
  misfit = "must be a month and a day, such as 06-30"

  fn read(text: Str) -> YearEnd? {
    leap_year = 2000
    date = try time.Date.read("{leap_year}-{text}")
    YearEnd { month: date.month, day: date.day }
  }
}

type WeekEnd = monday | tuesday | wednesday | thursday | friday | saturday | sunday

Command is cli.Cli

AdoptOptions is cli.Cli {
  periods as "--periods",
  year_end as "--year-end MM-DD",
  week_end as "--week-end",
  through as "--through DATE"
}

FormatOptions is cli.Cli
CloseOptions is cli.Cli { through as "--through DATE" }

JournalOptions is cli.Cli {
  from as "--from DATE", through as "--through DATE", asset as "--asset ID"
}

BalancesOptions is cli.Cli { through as "--through DATE" }
ViewOptions is cli.Cli { asset as "--asset ID", grouping as "--by" }

// Nothing else writes a file.
claim never uses files except [files.read, client.adopt, client.close]

// What a command prints. A warning goes to standard error.
data Output { text: Text, warning: Text? = none }

fn run(command: Command) -> Output {
  match command {
    :adopt(folder, options) => run_adopt(folder.path(), options)
    :schedule(folder, options) => run_schedule(folder.path(), options)
    :compare(folder, options) => run_compare(folder.path(), options)
    :adjustments(folder, options) => run_adjustments(folder.path(), options)
    :close(folder, options) => run_close(folder.path(), options)
    :journal(folder, options) => run_journal(folder.path(), options)
    :balances(folder, options) => run_balances(folder.path(), options)
  }
}

fn run_adopt(folder: Path, options: AdoptOptions) -> Output {
  client.adopt(folder, options.calendar(), options.through)
  Output { text: "Closed through {options.through} with the old module's figures.\n" }
}

fn run_schedule(folder: Path, options: ViewOptions) -> Output {
  loaded = client.load(folder)
  assets = chosen(loaded.register, options.asset)
  Output { text: render(reports.schedules(loaded.books, assets, options.grouping), options.csv) }
}

fn run_compare(folder: Path, options: ViewOptions) -> Output {
  loaded = client.load(folder)
  assets = chosen(loaded.register, options.asset)
  Output { text: render(reports.comparison(loaded.books, assets, options.grouping), options.csv) }
}

fn run_adjustments(folder: Path, options: FormatOptions) -> Output {
  loaded = client.load(folder)
  proposed = reports.adjustments(loaded.books, loaded.register)
  Output { text: if options.csv { proposed.csv() } else { describe_adjustments(proposed) } }
}

fn run_close(folder: Path, options: CloseOptions) -> Output {
  before = client.close(folder, options.through, options.accept)
    else return Output { text: "{options.through} was already closed, so nothing changed.\n" }
  booked = reports.adjustments(before.books, before.register)
  Output { text: describe_adjustments(booked) + "Closed through {options.through}.\n" }
}

fn run_journal(folder: Path, options: JournalOptions) -> Output {
  loaded = client.load(folder)
  (first, last) = journal_periods(loaded.books, options.from, options.through)
  assets = chosen(loaded.register, options.asset)
  warning = open_period_warning(loaded.books, first, last)
  entries = reports.journals(loaded.books, assets, first, last)
  Output { text: render_with_total(entries, options.csv), warning }
}

fn run_balances(folder: Path, options: BalancesOptions) -> Output {
  loaded = client.load(folder)
  period = balances_period(loaded.books, options.through)
  balances = reports.balances(loaded.books, loaded.register, period)
  Output { text: render_with_total(balances, options.csv) }
}

fn describe_adjustments(adjustments: Sheet) -> Text {
  if adjustments.lines.is_empty() {
    "No adjustments are needed.\n"
  } else {
    adjustments.with_total().text()
  }
}

fn AdoptOptions.calendar(self) -> Calendar {
  Calendar {
    pattern: @periods,
    end_month: @year_end.month,
    end_day: @year_end.day,
    week_end: Int(@week_end) + 1,
  }
}

fn chosen(register: Register, only: Text?) -> Register {
  id = only else return register
  asset = register.get(id) else fail Refusal { message: "{id} isn't in assets.csv" }
  Map.of_pairs([(id, asset)])
}

fn render(sheet: Sheet, as_csv: Bool) -> Text {
  if as_csv { sheet.csv() } else { sheet.text() }
}

// CSV has no total, which would spoil a spreadsheet's own.
fn render_with_total(sheet: Sheet, as_csv: Bool) -> Text {
  if as_csv { sheet.csv() } else { sheet.with_total().text() }
}

fn report_error(exit_code: u8, message: Str) -> u8 {
  io.report(exit_code, "handover: {system.unquoted_line(message)}")
}

fn main() -> u8 {
  command = cli.read<Command>("handover") catch e { return cli.report(e) }
  output = run(command) catch e {
    return report_error(1, match e {
      Refusal(refusal) => refusal.message
      io.Error(reason) => "{reason.unquoted()}"
      OutsideCalendar(_) => "the old module knows only the financial years 1000 to 9999"
      BadOldFigures(_) => "the old module's figures don't add up, so they weren't used"
    })
  }

  var exit_code: u8 = 0
  io.write_stdout(output.text) catch e {
    exit_code = report_error(3, "the output is incomplete: {e}")
  }

  // This comes last, so that a long report doesn't scroll it out of sight.
  if output.warning is some(message) { io.print_error("handover: {message}") }
  exit_code
}

// A client's folder. The bookkeeper keeps assets.csv and events.csv, and this module keeps
// closed.json.
import io
import json
import time
import ./books { Books }
import ./legacy { Calendar, Legacy, PeriodId }
import ./register { Register }

// A reason to stop, in the user's words.
pub data Refusal { message: Text }

// The books, and a register that lists every asset with closed figures.
pub data Client { books: Books, register: Register }

// Starts the record of closed periods, from the old module's figures.
pub fn adopt(folder: Path, calendar: Calendar, last_day: time.Date) {
  through = period_ending(calendar, last_day)
  books = Books.adopt(read_register(folder, calendar), calendar, through)
  io.save_new(books_path(folder), json.encode(books)) catch io.Error { reason: :exists, .. } {
    fail Refusal { message: "this client has already been adopted, and its closed figures stand" }
  }
}

pub fn load(folder: Path) -> Client {
  saved = io.read(books_path(folder)) catch io.Error { reason: :missing, .. } { fail not_adopted() }
  with_register(folder, decode_books(saved))
}

// Closes the periods up to `last_day`. Returns the client as it was before, or none if they had
// been closed already.
pub fn close(folder: Path, last_day: time.Date, accepts_adjustments: Bool) -> Client? {
  var before: Client? = none
  io.update(books_path(folder), contents => {
    saved = contents else fail not_adopted()
    client = with_register(folder, decode_books(saved))
    through = period_ending(client.books.calendar, last_day)
    if through <= client.books.closed_through {
      before = none
      return copy saved
    }

    if not accepts_adjustments
        and client.register.any((id, asset) => not client.books.adjustment(id, asset).is_zero()) {
      fail Refusal {
        message: "closing would book adjustments: see `handover adjustments`, and then add --accept",
      }
    }

    var books = copy client.books
    books.close(client.register, through)
    before = client
    json.encode(books).into_bytes()
  })

  before
}

fn books_path(folder: Path) -> Path { "{folder}/closed.json" }

fn not_adopted() -> Refusal {
  Refusal {
    message: "that folder has no closed.json: restore it, or for a new client run `handover adopt`",
  }
}

fn decode_books(saved: [u8]) -> Books {
  books = json.decode_saved<Books>(saved) catch e {
    fail Refusal { message: "closed.json is damaged: {e}" }
  }

  _ = Legacy.period(books.calendar, books.closed_through + 1) catch _ {
    fail Refusal { message: "closed.json is damaged: its first open period isn't in the calendar" }
  }

  books
}

fn with_register(folder: Path, take books: Books) -> Client {
  register = read_register(folder, books.calendar)
  if books.missing_from(register) is some(id) {
    fail Refusal { message: "{id} has closed figures, so it has to stay in assets.csv" }
  }

  Client { books, register }
}

fn read_register(folder: Path, calendar: Calendar) -> Register {
  assets = io.read_text("{folder}/assets.csv")
  events = io.read_text("{folder}/events.csv")
  register.parse(assets, events, calendar) catch e {
    fail Refusal { message: "{e.file}: {e.problem}" }
  }
}

// Closing can't be undone, so the date has to be exact, and can't be in the future.
fn period_ending(calendar: Calendar, last_day: time.Date) -> PeriodId {
  if last_day > time.date(Clock.now()) {
    fail Refusal { message: "{last_day} is in the future, so it can't be closed yet" }
  }

  id = Legacy.period_of(calendar, last_day)
  period = Legacy.period(calendar, id)
  if period.last_day != last_day {
    fail Refusal {
      message: "{last_day} doesn't end a period: it's in {period.first_day} to {period.last_day}",
    }
  }

  id
}

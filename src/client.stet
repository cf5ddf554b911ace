// A client's folder. The bookkeeper keeps assets.csv and events.csv, and this module keeps
// closed.json.
import io
import json
import time
import ./books { Books }
import ./checksum
import ./legacy { Calendar, Legacy }
import ./periods { ends_on, period_ending, period_to_close }
import ./refusal { Refusal }
import ./register { Register }

// The books, and a register that lists every asset with closed figures.
pub type Client { pub readonly books: Books, pub readonly register: Register }
  claim @books.is_covered_by(@register)

// What a close saves, and the client as it was before, unless there's nothing to close.
data Closing { contents: List<u8>, before: Client? }

// The file has these books, and a checksum that matches them.
spec fn holds(contents: [u8], books: Books) -> Bool {
  checksum.is_wrapped(contents)
    and checksum.unwrap(contents) is some(text)
    and json.spells(text, books)
}

// Starts the record of closed periods, from the old module's figures.
pub fn adopt(folder: Path, calendar: Calendar, last_day: time.Date) {
  // It saves just what was adopted, through the day that was asked for, and can't replace a record
  // that's already there.
  claim never uses files except [files.read, io.save_new]
  claim before io.save_new(_, contents, _) {
    last Books.adopt returned adopted
      and holds(contents, adopted)
      and adopted.calendar == calendar
      and ends_on(calendar, adopted.closed_through, last_day)
  }

  claim if succeeds { io.save_new returned _ }

  through = period_to_close(calendar, last_day)
  books = Books.adopt(read_register(folder, calendar), calendar, through)
  io.save_new(books_path(folder), encode_books(books)) catch io.Error { reason: :exists, .. } {
    fail Refusal { message: "this client has already been adopted, and its closed figures stand" }
  }
}

pub fn load(folder: Path) -> Client {
  saved = io.read(books_path(folder)) catch io.Error { reason: :missing, .. } { fail not_adopted() }
  with_register(folder, decode_books(saved))
}

// Closes the periods up to `last_day`. Returns the client as it was before, or none if they had
// been closed already.
pub fn close(folder: Path, last_day: time.Date, accepts_adjustments: Bool) -> Client? {
  claim never uses files except [files.read, io.update]
  claim if succeeds { io.update returned _ }

  var before: Client? = none
  io.update(books_path(folder), contents => {
    saved = contents else fail not_adopted()
    closing = plan_close(folder, saved, last_day, accepts_adjustments)
    before = take closing.before
    take closing.contents
  })

  before
}

fn plan_close(
  folder: Path,
  saved: [u8],
  last_day: time.Date,
  accepts_adjustments: Bool,
) -> Closing {
  // The file stays as it is, or keeps every closed figure that it had.
  claim if succeeds and result.before is none { result.contents == saved }
  claim if succeeds and result.before is some(client) {
    last decode_books(source) returned was and source == saved and identical(was, client.books)
  }

  claim if succeeds and result.before is some(client) {
    any now: Books { holds(result.contents, now) and now.keeps(client.books) }
  }

  // A period is called closed already only if it is.
  claim if succeeds and result.before is none {
    last decode_books(source) returned was
      and source == saved
      and (last period_ending returned ending
        and ends_on(was.calendar, ending, last_day)
        and ending <= was.closed_through)
  }

  // The books that are saved are closed through the day that was asked for, as they were shown.
  claim if succeeds and result.before is some(client) {
    any now: Books {
      holds(result.contents, now)
        and ends_on(now.calendar, now.closed_through, last_day)
        and (last period_ending(_, day) returned ending
          and day == last_day
          and ending == now.closed_through)
        and every id, asset in client.register {
          now.on_record(id)
            == client.books.schedule(id, asset).filter(row => row.period <= now.closed_through)
        }
    }
  }

  // They also have what the journal and the balances showed for those periods.
  claim if succeeds and result.before is some(client) {
    any now: Books {
      holds(result.contents, now) and every id, asset in client.register {
        if client.books.ledger(id, asset) returns shown {
          shown.is_on_record(now.history(id), now.closed_through)
        }
      }
    }
  }

  // No adjustment is booked unless it's accepted.
  claim if succeeds and result.before is some(client) and not accepts_adjustments {
    every id, asset in client.register { client.books.proposed_adjustment(id, asset).is_zero() }
  }

  client = with_register(folder, decode_books(saved))
  through = period_to_close(client.books.calendar, last_day)
  if through <= client.books.closed_through { return Closing { contents: saved, before: none } }

  if not accepts_adjustments
      and client.register.any(
        (id, asset) => not client.books.proposed_adjustment(id, asset).is_zero()
      ) {
    fail Refusal {
      message: "closing would book adjustments: see `handover adjustments`, and then add --accept",
    }
  }

  var books = copy client.books
  books.close(client.register, through)
  Closing { contents: encode_books(books), before: client }
}

fn books_path(folder: Path) -> Path { "{folder}/closed.json" }

fn not_adopted() -> Refusal {
  Refusal {
    message: "that folder has no closed.json: restore it, or for a new client run `handover adopt`",
  }
}

fn encode_books(books: Books) -> List<u8> {
  claim holds(result, books)

  text = json.encode(books)
  proof checksum.wrapped_books_read_back(text)
  checksum.wrap(text)
}

fn decode_books(saved: [u8]) -> Books {
  claim if succeeds {
    last json.decode_saved<Books>(source) returned decoded
      and checksum.unwrap(saved) == source
      and identical(decoded, result)
  }

  text = checksum.unwrap(saved) else fail Refusal {
    message: "closed.json is damaged: it has changed since it was saved, so restore it",
  }

  books = json.decode_saved<Books>(text) catch e {
    fail Refusal { message: "closed.json is damaged: {e}" }
  }

  _ = Legacy.period(books.calendar, books.closed_through + 1) catch _ {
    fail Refusal { message: "closed.json is damaged: its first open period isn't in the calendar" }
  }

  books
}

fn with_register(folder: Path, take books: Books) -> Client {
  register = read_register(folder, books.calendar)
  if books.missing_from(register) is some(id) {
    fail Refusal { message: "{id} has closed figures, so it has to stay in assets.csv" }
  }

  Client { books, register }
}

fn read_register(folder: Path, calendar: Calendar) -> Register {
  assets = io.read_text("{folder}/assets.csv")
  events = io.read_text("{folder}/events.csv")
  register.parse(assets, events, calendar) catch e {
    fail Refusal { message: "{e.file}: {e.problem}" }
  }
}

// closed.json has the books inside an object with their SHA-256, so that an edit or damage is
// noticed even if the figures still add up. It's no defense against someone who means to cheat.
//
// The hash is of the bytes as they were saved, so it outlasts a change to the type of the books.
import codec
import sha256

const before_hash = `{"sha256":"`
const before_books = `","books":`
const books_start = before_hash.size + 64 + before_books.size

pub fn is_wrapped(saved: [u8]) -> Bool { saved.starts_with(before_hash) }

pub fn wrap(books: [u8]) -> List<u8> {
  concat([before_hash, codec.hex(sha256.sha256(books)), before_books, books, "}"])
}

// Returns the books' JSON, or none if it has changed. A file from before there were checksums is
// just the books. One that's damaged at its start looks like that here, and then fails to decode.
pub fn unwrap(saved: [u8]) -> [u8]? {
  claim if result is some(books) {
    if is_wrapped(saved) { saved.trim_end() == wrap(books) } else { saved == books }
  }

  if not is_wrapped(saved) { return saved }

  wrapped = saved.trim_end()  // An editor may add a last newline unasked.
  books = try wrapped.slice(books_start, wrapped.size - 1)
  if wrap(books) == wrapped { books } else { none }
}

pub proof fn wrapped_books_read_back(books: [u8]) {
  claim is_wrapped(wrap(books)) and unwrap(wrap(books)) == books
}

// The book as text, for the browser's storage and for a backup file.
import json
import ./book { Book }
import ./links
import ./replacing

// Returns none for anything but a whole book.
pub fn read(text: Str) -> Book? {
  claim if result is some(it) { links.is_whole(it) }

  var book = try json.try_decode<Book>(text)
  for id in book.corrections.keys() {
    book.corrections[id] = replacing.noting_reversal(book, id, book.corrections[id])
  }

  links.verify(book) catch _ { return none }
  book
}

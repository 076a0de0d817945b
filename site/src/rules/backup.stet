// The book as text, for the browser's storage and for a backup file.
import json
import ./book { Book }
import ./links

// Returns none for anything but a whole book.
pub fn read(text: Str) -> Book? {
  claim if result is some(it) { links.is_whole(it) }

  book = try json.try_decode<Book>(text)
  links.verify(book) catch _ { return none }
  book
}

import ./catalog { EditionId }
import ./correction { CorrectionId }
import ./example

test "a book reads back as it was written" {
  expect read(json.encode(example.book())) == example.book()
}

test "other JSON, or a book with a broken link or a circle, isn't read" {
  text = json.encode(example.book())
  expect read("\{}") is none and read("[1]") is none
  expect read(text.replace(`"origin":3`, `"origin":30`)) is none
  expect read(text.replace(`"source":5`, `"source":8`)) is none
}

test "a book with a mark on an edition that it hasn't got isn't read" {
  var book = example.book()
  book.corrections[CorrectionId(2)].findings[EditionId(9)] = :is_right
  expect read(json.encode(book)) is none
}

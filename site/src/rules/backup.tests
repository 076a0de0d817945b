import ./catalog { EditionId, Pattern, PatternId, PatternSize }
import ./correcting
import ./correction { CorrectionId }
import ./example
import ./fixtures { address }
import ./notices
import ./pattern_questions
import ./publishing
import ./trace

test "a book reads back as it was written" {
  expect read(json.encode(example.book())) == example.book()
}

test "other JSON, or a book with a broken link or a circle, isn't read" {
  text = json.encode(example.book())
  expect read("\{}") is none and read("[1]") is none
  expect read(text.replace(`"origin":3`, `"origin":30`)) is none
  expect read(text.replace(`"source":5`, `"source":8`)) is none
}

test "a book with a mark on an edition that it hasn't got isn't read" {
  var book = example.book()
  book.corrections[CorrectionId(2)].findings[EditionId(9)] = :is_right
  expect read(json.encode(book)) is none
}

test "a book from before sales kept their slips is read, and its buyers still know of them" {
  text = json.encode(example.book()).replace(`,"slip":[]`, "").replace(`"notice"`, `"slip"`)
  expect read(text).map(notices.drafts) == notices.drafts(example.book())
}

test "a book whose next edition could have no id isn't read" {
  var book = example.book()
  book.catalog.editions[EditionId(Int.max_value())] = book.catalog.edition(EditionId(1))
  expect read(json.encode(book)) is none
}

test "a book is read only if its ids count from 1, and there's a next one of each kind" {
  id = each(Int.min_value(), -2, 0, 99, Int.max_value() - 1, Int.max_value())
  var book = example.book()
  match each("pattern", "edition", "correction") {
    "pattern" => book.catalog.patterns[PatternId(id)] = Pattern { name: "Mitts" }
    "edition" => book.catalog.editions[EditionId(id)] = book.catalog.edition(EditionId(1))
    else => book.corrections[CorrectionId(id)] = book.corrections[CorrectionId(1)]
  }

  restored = read(json.encode(book))
  expect (restored is not none) == (0 < id < Int.max_value())
  book = restored else return
  publishing.save_pattern(edit book, none, Pattern { name: "Socks" })
  expect book.catalog.next_edition_id() > 0 and correcting.next_id(book) > 0
}

test "a book from before the outbox and the questions about sizes stands as it did" {
  var book = example.book()
  book.corrections[CorrectionId(2)].sizes = [PatternSize { pattern: PatternId(2), name: "XL" }]
  text = json.encode(book)
    .replace(`"unanswered":[],`, "")
    .replace(`,"outbox":{"letters":{},"slips":[]}`, "")
  expect not text.contains("unanswered") and not text.contains("outbox")
  expect read(text) == book and pattern_questions.open_in(book).is_empty()
  expect trace.standing(book.catalog, book.corrections[CorrectionId(2)], EditionId(1))
    == :other_sizes
}

test "a book from before former addresses has none" {
  text = json.encode(example.book()).replace(`"former_addresses":{},`, "")
  expect not text.contains("former") and read(text) == example.book()
}

test "a book is read only if each former address is one buyer's, and nobody's current one" {
  (former, current) = (each("Priya", "RUTH.okafor", "priya.nair"), each("priya.nair", "nobody"))
  text = json.encode(example.book()).replace(
    `"former_addresses":{}`,
    `"former_addresses":{"` + "{former}@example.com\":\"{current}@example.com\"}",
  )
  expect read(text).map(book => book.current_address(address("priya")))
    == if former == "Priya" and current == "priya.nair" { some(address(current)) } else { none }
}

import ./example
import ./fixtures { day }

const kep = Part.words(PatternId(1))

fn kep_draft(book: Book, language: Str) -> EditionDraft {
  var draft = EditionDraft { title: "Kep", label: "new", language, published: day }
  draft.toggle_pattern(book.catalog, PatternId(1))
  draft
}

test "the likeliest source is the latest in its language, or else in the original's" {
  var book = example.book()
  publishing.remove_edition(edit book, EditionId(8))
  sources = ["German", "Norwegian", "French"].map(
    it => kep_draft(book, it).so_far(book.catalog).source_of(kep)
  )
  expect sources == [some(EditionId(2)), some(EditionId(7)), some(EditionId(6))]
}

test "a tick is dropped once a change of source has taken its box away" {
  var book = example.book()
  var draft = kep_draft(book, "English")
  draft.choose_source(book.catalog, kep, EditionId(1))
  draft.fixes = [CorrectionId(1)]
  draft.choose_source(book.catalog, kep, EditionId(6))
  draft.save(edit book)
  expect book.corrections[CorrectionId(1)].finding_in(EditionId(9)) is none
}

test "a pattern that's copied from another edition brings that edition's charts" {
  book = example.book()
  second = EditionId(6)
  var draft = EditionDraft.following(second, book.catalog.edition(second), day)
  draft.choose_source(book.catalog, kep, EditionId(1))
  expect draft.so_far(book.catalog).pieces.map(piece => piece.source)
    == List.filled(3, some(EditionId(1)))
}

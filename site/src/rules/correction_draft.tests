import ./correcting
import ./correction { CorrectionId }
import ./example
import ./fixtures { day }

test "a correction that's opened and saved again is as it was" {
  var book = example.book()
  for id, correction in example.book().corrections {
    correcting.amend(edit book, id, CorrectionDraft.of(correction).finish(book.catalog, day))
  }

  expect book == example.book()
}

test "moving a correction's origin to a translation leaves each wording in its language" {
  book = example.book()
  crown = book.corrections[CorrectionId(1)]
  draft = CorrectionDraft { ..CorrectionDraft.of(crown), origin: EditionId(2) }
  moved = draft.finish(book.catalog, day)
  expect (moved.language, moved.translations) == ("English", crown.translations)
}

test "a wording is kept when its language has been renamed in the editions" {
  var book = example.book()
  book.catalog.editions[EditionId(2)].language = "Deutsch"
  crown = book.corrections[CorrectionId(1)]
  expect CorrectionDraft.of(crown).finish(book.catalog, day).translations == crown.translations
}

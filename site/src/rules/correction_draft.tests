import ./correcting
import ./correction { CorrectionId }
import ./example
import ./fixtures { day }

test "a correction that's opened and saved again is as it was" {
  var book = example.book()
  for id, correction in example.book().corrections {
    correcting.amend(edit book, id, CorrectionDraft.of(correction).finish(book.catalog, day))
  }

  expect book == example.book()
}

test "moving a correction's origin to a translation leaves each wording in its language" {
  book = example.book()
  crown = book.corrections[CorrectionId(1)]
  draft = CorrectionDraft { ..CorrectionDraft.of(crown), origin: EditionId(2) }
  moved = draft.finish(book.catalog, day)
  expect (moved.language, moved.translations) == ("English", crown.translations)
}

test "a wording is kept when its language has been renamed in the editions" {
  var book = example.book()
  book.catalog.editions[EditionId(2)].language = "Deutsch"
  crown = book.corrections[CorrectionId(1)]
  expect CorrectionDraft.of(crown).finish(book.catalog, day).translations == crown.translations
}

type Pick = Int where 0 <= it <= 7
type FormStep = part(Pick) | origin(Pick) | translation(Pick)

fn picked<T: Copy>(choices: [T], pick: Pick) -> T? { choices.get(pick % max(choices.size, 1)) }

test "whatever order the form is filled in, each wording is saved in its language" (
  steps: List<FormStep>,
) {
  catalog = example.book().catalog
  original = Wording { place: "Brim", wrong: "96", right: "98" }
  var draft = CorrectionDraft { wording: original }, typed = Map<Text, Wording>()
  for step in [FormStep.part(0)].list() + steps {
    match step {
      :part(pick) => draft.choose_part(catalog, picked(catalog.printed_parts(), pick))
      :origin(pick) => draft.origin = picked(catalog.printings(draft.part else continue), pick)
      :translation(pick) => {
        language = picked(draft.other_languages(catalog), pick) else continue
        typed[language] = Wording { ..original, place: "Brim in {language}" }
        draft.translate(catalog, language, typed[language])
      }
    }

    saved = draft.finish(catalog, day)
    expect (saved.wording, saved.translations) == (original, typed)
    expect not typed.has(saved.language)
  }
}

import ./example
import ./fixtures { day }
import ./links { revise }

const kep = Part.words(PatternId(1))

fn kep_draft(book: Book, language: Str) -> EditionDraft {
  var draft = EditionDraft { title: "Kep", label: "new", language, published: day }
  draft.toggle_pattern(book.catalog, PatternId(1))
  draft
}

test "the likeliest source is the latest in its language, or else in the original's" {
  var book = example.book()
  publishing.remove_edition(edit book, EditionId(8))
  sources = ["German", "Norwegian", "French"].map(
    it => kep_draft(book, it).so_far(book.catalog).source_of(kep)
  )
  expect sources == [some(EditionId(2)), some(EditionId(7)), some(EditionId(6))]
}

test "a tick is dropped once a change of source has taken its box away" {
  var book = example.book()
  var draft = kep_draft(book, "English")
  draft.choose_source(book.catalog, kep, EditionId(1))
  draft.fixes = [CorrectionId(1)]
  draft.choose_source(book.catalog, kep, EditionId(6))
  draft.save(edit book)
  expect book.corrections[CorrectionId(1)].finding_in(EditionId(9)) is none
}

test "a pattern that's copied from another edition brings that edition's charts" {
  book = example.book()
  second = EditionId(6)
  var draft = EditionDraft.following(second, book.catalog.edition(second), day)
  draft.choose_source(book.catalog, kep, EditionId(1))
  expect draft.so_far(book.catalog).pieces.map(piece => piece.source)
    == List.filled(3, some(EditionId(1)))
}

type Pick = Int where 0 <= it <= 7

type Edit =
  | title
  | label
  | language(Pick)
  | published
  | pattern(Pick)
  | size(Pick)
  | source(Pick, Pick)

fn fill_in(edit draft: EditionDraft, catalog: Catalog, change: Edit) {
  match change {
    :title => draft.title += "s"
    :label => draft.label += "s"
    :language(pick) => draft.language = catalog.languages().get(pick) else "French"
    :published => draft.published = day
    :pattern(pick) => draft.toggle_pattern(catalog, PatternId(pick % 3 + 1))
    :size(pick) => {
      size = draft.patterns.flat_map(id => catalog.sizes_of(id)).get(pick) else return
      if draft.sizes.has(size) {
        draft.sizes.retain(it => it != size)
      } else {
        draft.sizes.push(size)
      }
    }
    :source(which, pick) => {
      part = catalog.parts_of(draft.patterns).get(which) else return
      offered = catalog.printings(part).filter(id => id < draft.number(catalog))
      draft.choose_source(catalog, part, offered.get(pick))
    }
  }
}

test "an edition is saved just as its form showed it" (pick: Pick, changes: List<Edit>) {
  var book = example.book()
  id = EditionId(pick + 1)
  var draft = EditionDraft.of(id, book.catalog.edition(id))
  for change in changes { fill_in(edit draft, book.catalog, change) }
  shown = draft.so_far(book.catalog)
  revise(edit book, it => draft.save(edit it)) catch _ {
    // Only taking something out can leave it empty, or leave another without its source.
    expect changes.any(it => it is :pattern(_) | :size(_))
    return
  }

  saved = EditionDraft.of(id, book.catalog.edition(id))
  expect book.catalog.edition(id) == shown
  expect (saved.title, saved.label, saved.language, saved.published, saved.patterns)
    == (draft.title, draft.label, draft.language, draft.published, draft.patterns)
  expect Set.of(saved.sizes) == Set.of(draft.sizes)
  expect saved.sources.all((part, source) => source == (draft.sources.get(part) else source))
}

test "an edition whose chart came with a pattern that's edited out of its source gets another" {
  var book = example.book()
  (reprint, hap, shell) = (EditionId(8), PatternId(3), Part.chart("Old shell"))
  var leaflet = EditionDraft { title: "Hap", label: "leaflet", published: day }
  leaflet.toggle_pattern(book.catalog, hap)
  leaflet.choose_source(book.catalog, :words(hap), EditionId(4))
  leaflet.choose_source(book.catalog, shell, reprint)
  leaflet.save(edit book)

  var draft = EditionDraft.of(reprint, book.catalog.edition(reprint))
  draft.toggle_pattern(book.catalog, hap)
  revise(edit book, it => draft.save(edit it))
  expect book.catalog.source_of(EditionId(9), shell) == EditionId(4)
}

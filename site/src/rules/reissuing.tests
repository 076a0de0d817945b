import ./catalog { PatternId }
import ./example
import ./fixtures { catalog_of, day, edition, hat, hat_book, mistake, size }

fn listed(catalog: Catalog, correction: Correction) -> List<Int> {
  candidates(catalog, correction).map(id => Int(id))
}

fn after(days: Int) -> Date { day.plus_days(days) else panic("that's a date") }

test "a title is listed only if its latest edition is faulty, and the correction stands" {
  book = example.book()

  // The kep and the collection have put No. 1 right, and the Norwegian is to check for No. 2.
  expect book.corrections.map((_, it) => listed(book.catalog, it)) == [[2], [2, 3, 8], [3], []]
}

test "the latest edition is the one published last, or on a tie the one recorded last" {
  (days, latest) =
    each(([0, 1, 2], 3), ([0, 2, 1], 2), ([2, 0, 1], 1), ([1, 1, 0], 2), ([0, 0, 0], 3))
  catalog = catalog_of([
    Edition { ..edition("English", hat, none), published: after(days[0]) },
    Edition { ..edition("English", hat, 1), published: after(days[1]) },
    Edition { ..edition("English", hat, 2), published: after(days[2]) },
  ])
  expect listed(catalog, mistake(hat, 1)) == [latest]
}

test "a title is in one language, and in any capitals" {
  catalog = catalog_of([
    edition("English", hat, none),
    edition("German", hat, 1),
    Edition { ..edition("english", hat, 1), title: "HAT" },
  ])
  expect listed(catalog, mistake(hat, 1)) == [3, 2]
  expect listed(catalog, mistake(hat, 1, right_in: [3])) == [2]
}

test "a title isn't listed if its latest edition has dropped the part or the size" {
  first = edition("English", hat, none)
  without_part = edition("English", :words(PatternId(2)), none)
  expect listed(catalog_of([first, without_part]), mistake(hat, 1)) == []

  catalog = catalog_of([first, edition("English", hat, 1, sizes: ["S"])])
  in_large = Correction { ..mistake(hat, 1), sizes: [size("L")] }
  expect listed(catalog, in_large) == []
  expect listed(catalog, Correction { ..in_large, unanswered: [PatternId(1)] }) == []
}

const star = CorrectionId(2)

fn revised(ticked: [Int], label: Str = "revised", published: Date = after(365)) -> Reissue {
  Reissue { label, published, ticked: ticked.map(it => EditionId(it)) }
}

// The reason, for a refusal that has left the book as it was.
fn refusal_of(before: Book, reissue: Reissue, number: CorrectionId = star) -> Text? {
  var book = copy before
  reissue.save(edit book, number) catch refusal {
    expect book == before
    return refusal.reason
  }

  none
}

test "each new edition is like its title's latest, and is copied from that in every part" {
  before = example.book()
  var book = copy before
  revised([2, 8], label: " revised ").save(edit book, star)
  expect book.catalog.editions.size == 10
  for (added, source) in [(EditionId(9), EditionId(2)), (EditionId(10), EditionId(8))] {
    (now, was) = (book.catalog.edition(added), before.catalog.edition(source))
    expect now == Edition { ..was, label: "revised", published: after(365), pieces: now.pieces }
    expect now.pieces.map(it => it.part) == was.pieces.map(it => it.part)
    expect now.pieces.all(it => it.source == source)
  }

  // The yoke was left out.
  expect listed(book.catalog, book.corrections[star]) == [3]
}

test "a refusal adds no edition, even of a title that came before the one at fault" {
  book = example.book()
  expect refusal_of(book, revised([3, 8], label: " \u{a0}")) == "Say which edition it is."
  expect refusal_of(book, revised([])) == "Tick at least one title."
  expect refusal_of(book, revised([3, 8], label: "FIRST printing "))
    == "There's already an edition called Westside Collection, FIRST printing."

  // The reprint came out on March 2.
  expect refusal_of(book, revised([3, 8], published: after(59)))
    == "That date is before Westside Collection, reprint was published."
  expect refusal_of(book, revised([3, 8], published: after(60))) is none
}

test "only a title that's listed can be reissued" {
  (ticked, number) = each((5, 2), (6, 2), (7, 2), (99, 2), (4, 4), (3, 99))
  expect refusal_of(example.book(), revised([ticked]), number: CorrectionId(number)) is not none
}

test "a translation under its original's title is reissued in turn, under another name" {
  var book = hat_book()
  book.corrections[star] = mistake(hat, 1)
  expect refusal_of(book, revised([3, 2])) is some(reason)
    and reason.starts_with("Two editions would be called Hat, revised.")

  revised([3]).save(edit book, star)
  expect listed(book.catalog, book.corrections[star]) == [2]
  revised([2], label: "revised in German").save(edit book, star)
  expect listed(book.catalog, book.corrections[star]) == []
}

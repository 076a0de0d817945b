import time { Date }
import ./catalog { Edition, PatternId }
import ./correction { CorrectionId }
import ./example
import ./fixtures { catalog_of, day, edition, hat, mistake, size }

fn listed(catalog: Catalog, correction: Correction) -> List<Int> {
  candidates(catalog, correction).map(id => Int(id))
}

fn after(days: Int) -> Date { day.plus_days(days) else panic("that's a date") }

test "a title is listed only if its latest edition is faulty, and the correction stands" {
  book = example.book()

  // The kep and the collection have put No. 1 right, and the Norwegian is to check for No. 2.
  expect book.corrections.map((_, it) => listed(book.catalog, it)) == [[2], [2, 3, 8], [3], []]
}

test "the latest edition is the one published last, or on a tie the one recorded last" {
  (days, latest) =
    each(([0, 1, 2], 3), ([0, 2, 1], 2), ([2, 0, 1], 1), ([1, 1, 0], 2), ([0, 0, 0], 3))
  catalog = catalog_of([
    Edition { ..edition("English", hat, none), published: after(days[0]) },
    Edition { ..edition("English", hat, 1), published: after(days[1]) },
    Edition { ..edition("English", hat, 2), published: after(days[2]) },
  ])
  expect listed(catalog, mistake(hat, 1)) == [latest]
}

test "a title is in one language, and in any capitals" {
  catalog = catalog_of([
    edition("English", hat, none),
    edition("German", hat, 1),
    Edition { ..edition("english", hat, 1), title: "HAT" },
  ])
  expect listed(catalog, mistake(hat, 1)) == [3, 2]
  expect listed(catalog, mistake(hat, 1, right_in: [3])) == [2]
}

test "a title isn't listed if its latest edition has dropped the part or the size" {
  first = edition("English", hat, none)
  without_part = edition("English", :words(PatternId(2)), none)
  expect listed(catalog_of([first, without_part]), mistake(hat, 1)) == []

  catalog = catalog_of([first, edition("English", hat, 1, sizes: ["S"])])
  in_large = Correction { ..mistake(hat, 1), sizes: [size("L")] }
  expect listed(catalog, in_large) == []
  expect listed(catalog, Correction { ..in_large, unanswered: [PatternId(1)] }) == []
}

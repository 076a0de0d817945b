import ./backup
import ./book { Refusal }
import ./catalog { Edition }
import ./example
import ./links
import ./publishing

const kep = Target.title(Title { name: "voe kep", language: "english" })

// The example's catalog, with a ninth edition that's like the kep's first.
fn with_another(title: Str, language: Str = "English", published: Str = "2026-06-01") -> Catalog {
  var catalog = example.book().catalog
  catalog.editions[EditionId(9)] = Edition {
    ..catalog.edition(EditionId(1)),
    title,
    language,
    label: "another",
    published: on(published),
  }

  catalog
}

fn on(day: Str) -> Date { Date.parse(day) else panic("that's a date") }

fn kep_on(catalog: Catalog, day: Str) -> Int? {
  current(catalog, covered(catalog, kep), on(day)).map(id => Int(id))
}

test "a title covers its editions in one language, whatever their capitals" {
  expect covered(with_another("VOE KEP"), kep) == [1, 6, 9].map(it => EditionId(it))
  expect covered(with_another("Voe Kep", language: "French"), kep)
    == [1, 6].map(it => EditionId(it))
  expect titles(with_another("VOE KEP")).size == 6
}

test "a product starts linked only if it's named like just one title" {
  expect link_for(with_another("Voe Kep"), "voe kep", none) == Link { target: kep }
  expect link_for(with_another("Voe Kep"), "voe", none) == Link {}
  expect link_for(with_another("Voe Kep", language: "French"), "voe kep", none) == Link {}
}

test "the current edition is the latest that was out, but not on the day it took over" {
  days = ["2023-03-13", "2023-03-14", "2025-04-06", "2025-04-07", "2025-04-08", "9999-12-31"]
  expect days.map(day => kep_on(example.book().catalog, day))
    == [none, some(1), some(1), none, some(6), some(6)]
}

test "editions go by their dates and only a tie by the order they were recorded in" {
  between = with_another("Voe Kep", published: "2024-01-01")
  expect kep_on(between, "2024-06-01") == 9 and kep_on(between, "2026-01-01") == 6

  tied = with_another("Voe Kep", published: "2023-03-14")
  expect kep_on(tied, "2023-03-14") is none and kep_on(tied, "2024-06-01") == 9
  expect kep_on(tied, "2026-01-01") == 6
}

test "a link whose title has gone is asked for again, even if the product is named like another" {
  link = Link {
    target: Target.title(Title { name: "voe hat", language: "english" }),
    format: :print,
  }

  expect link_for(with_another("Voe Hat"), "voe kep", link) == link
  expect link_for(example.book().catalog, "voe kep", link) == Link { format: :print }
}

test "a link to an edition that's removed doesn't pass to the next one that takes its number" {
  var book = example.book()
  book.catalog = with_another("Voe Kep")
  another = copy book.catalog.edition(EditionId(9))
  book.products["voe kep"] = Link { target: Target.edition(EditionId(9)) }
  book.products["kep"] = Link { target: Target.edition(EditionId(6)) }
  links.revise(edit book, it => publishing.remove_edition(edit it, EditionId(9)))
  links.revise(edit book, it => publishing.add_edition(edit it, another, []))
  expect book.products.map((name, link) => link_for(book.catalog, name, link).target)
    == [none, some(Target.edition(EditionId(6)))]
}

test "a backup keeps its links, unless one is to an edition that it hasn't got" {
  var book = example.book()
  book.products["kep"] = Link { target: kep, format: :print }
  book.products["first kep"] = Link { target: Target.edition(EditionId(1)) }
  book.products["yarn"] = Link { target: Target.not_a_pattern }
  book.products["asked again"] = Link {}
  expect backup.read(json.encode(book)) == book

  book.products["ninth"] = Link { target: Target.edition(EditionId(9)) }
  expect links.verify(book) fails Refusal { .. }
}

test "a book from before there were links opens with none" {
  text = json.encode(example.book()).replace(`,"products":{}`, "")
  expect not text.contains("products") and backup.read(text) == example.book()
}

import ./correction { Withdrawal }
import ./fixtures { add_buyer, catalog_of, day, edition, hat, hat_book, mistake, size }

const first = CorrectionId(1)

test "a reprint of an unchecked translation isn't a second thing to check" {
  catalog = catalog_of([
    edition("English", hat, none),
    edition("English", hat, 1),
    edition("French", hat, 2),
    edition("French", hat, 3),
  ])
  var book = Book { catalog }
  book.corrections[first] = mistake(hat, 1, right_in: [2])
  expect checks(book) == [Check { correction: first, edition: EditionId(3) }]

  book.corrections[first].withdrawal = Withdrawal { date: day, reason: "" }
  expect checks(book).is_empty()
}

test "two copies make one owner, and a withdrawn correction makes no copy faulty" {
  var book = hat_book()
  add_buyer(edit book, "ann", [1, 1, 2])
  book.corrections[first] = mistake(hat, 1)
  expect (owners(book, EditionId(1)), faulty_holders(book)) == (1, 1)

  book.corrections[first].withdrawal = Withdrawal { date: day, reason: "" }
  expect faulty_holders(book) == 0
}

test "a translation that leaves the size out isn't asked about, but a reprint that has it is" {
  catalog = catalog_of([
    edition("English", hat, none),
    edition("English", hat, 1),
    edition("French", hat, 2, sizes: ["S"]),
    edition("French", hat, 3),
  ])
  var book = Book { catalog }
  book.corrections[first] = Correction { ..mistake(hat, 1, right_in: [2]), sizes: [size("L")] }
  expect checks(book) == [Check { correction: first, edition: EditionId(4) }]
}

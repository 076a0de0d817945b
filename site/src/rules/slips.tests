import ./correction { Withdrawal }
import ./fixtures { day, hat, hat_book, mistake }
import ./shelf { Shelf }

const first = CorrectionId(1)
const second = CorrectionId(2)
const english = EditionId(1)

test "a slip lists what stands against that edition" {
  var book = hat_book()
  book.corrections[first] = mistake(hat, 1, right_in: [3])
  book.corrections[second] = mistake(hat, 2)
  expect [1, 2, 3].map(number => slip_for(book, EditionId(number)))
    == [[first], [first, second], []]
}

test "copies need opening again after a restock, a new correction or a withdrawal" {
  var book = hat_book()
  recount(edit book, english, 5)
  expect copies_to_open(book, english) == 0

  book.corrections[first] = mistake(hat, 1)
  expect copies_to_open(book, english) == 5
  mark_slipped(edit book, english, [first])
  expect copies_to_open(book, english) == 0

  recount(edit book, english, 8)
  expect copies_to_open(book, english) == 3

  book.corrections[second] = mistake(hat, 1)
  expect copies_to_open(book, english) == 8

  for id in [first, second] {
    book.corrections[id].withdrawal = Withdrawal { date: day, reason: "" }
  }

  expect copies_to_open(book, english) == 5
  mark_slipped(edit book, english, [])
  expect book.shelf(english) == Shelf { bare: 8 }
}

test "copies that go missing are taken to be those with slips, while a slip is needed" {
  shelf = Shelf { bare: 3, slipped: 4, slip: [first] }
  expect shelf.recounted(5, needs_slip: true) == Shelf { bare: 3, slipped: 2, slip: [first] }
  expect shelf.recounted(2, needs_slip: true) == Shelf { bare: 2 }
}

test "a lower count doesn't lose sight of the copies that have a withdrawn slip" {
  var book = hat_book()
  book.corrections[first] = mistake(hat, 1)
  book.shelves[english] = Shelf { bare: 3, slipped: 4, slip: [first] }
  book.corrections[first].withdrawal = Withdrawal { date: day, reason: "" }
  recount(edit book, english, 3)
  expect copies_to_open(book, english) == 3
}

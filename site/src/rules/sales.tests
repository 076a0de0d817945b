import ./correction { CorrectionId, Withdrawal }
import ./fixtures { add_buyer, address, day, hat, hat_book, mistake }
import ./notices { Notice }
import ./shelf { Shelf }

const first = CorrectionId(1)
const english = EditionId(1)

fn sale(name: Str, delivery: Delivery) -> Sale {
  Sale { name, email: address(name), edition: english, delivery, date: day }
}

fn book_with_shelf() -> Book {
  var book = hat_book()
  book.corrections[first] = mistake(hat, 1)
  book.shelves[english] = Shelf { bare: 1, slipped: 1, slip: [first] }
  book
}

test "a slip stands in for a notice, and is followed up if it's withdrawn" {
  var book = book_with_shelf()
  record(edit book, sale("slip", :slipped_copy))
  record(edit book, sale("bare", :bare_copy))
  expect book.shelf(english) == Shelf {}
  expect notices.drafts(book) == [Notice { to: address("bare"), items: [:correction(first)] }]

  book.corrections[first].withdrawal = Withdrawal { date: day, reason: "" }
  expect notices.drafts(book) == [Notice { to: address("slip"), items: [:withdrawal(first)] }]
}

test "a copy that isn't on the shelf can't be sold from it" {
  var book = hat_book()
  expect record(edit book, sale("ann", :bare_copy)) fails Refusal { .. }
  record(edit book, sale("ann", :other_copy))
  record(edit book, sale("ANN", :download))
  expect book.buyers.map((_, buyer) => (buyer.name, buyer.purchases.size)) == [("ann", 2)]
}

test "joining two entries keeps every purchase, and all that either has heard" {
  var book = book_with_shelf()
  record(edit book, sale("old", :slipped_copy))
  add_buyer(edit book, "new", [2])
  change_details(edit book, address("old"), "Ann", address("new"))
  expect book.buyers.map((_, buyer) => (buyer.name, buyer.purchases.size)) == [("Ann", 2)]
  expect notices.drafts(book).is_empty()
}

test "striking out one of two like sales leaves the other, and its notice" {
  var book = book_with_shelf()
  for name in ["ann", "ann", "bo"] { record(edit book, sale(name, :download)) }
  strike_out(edit book, address("ann"), sale("ann", :download).purchase())
  expect notices.drafts(book).map(it => it.to) == [address("ann"), address("bo")]
  strike_out(edit book, address("ann"), sale("ann", :download).purchase())
  expect notices.drafts(book).map(it => it.to) == [address("bo")]
}

test "a new name at the same address changes nothing else" {
  var book = book_with_shelf()
  record(edit book, sale("ann", :slipped_copy))
  change_details(edit book, address("ann"), "Ann Ure", address("ann"))
  expect book.buyers.map((_, it) => (it.name, it.purchases.size, it.tellings().size))
    == [("Ann Ure", 1, 1)]
}

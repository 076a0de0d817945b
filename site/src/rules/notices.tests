import ./correction { Withdrawal }
import ./fixtures { add_buyer, address, day, hat, hat_book, mistake, send_all }

const first = CorrectionId(1)
const second = CorrectionId(2)

fn notice(name: Str, items: [News]) -> Notice { Notice { to: address(name), items } }

test "a buyer with two faulty copies hears once, and one with a fixed copy never" {
  var book = hat_book()
  book.corrections[first] = mistake(hat, 1, right_in: [3])
  add_buyer(edit book, "twice", [1, 2])
  add_buyer(edit book, "fixed", [3])
  add_buyer(edit book, "both", [3, 1])
  expect drafts(book)
    == [notice("twice", [:correction(first)]), notice("both", [:correction(first)])]

  send_all(edit book)
  expect drafts(book).is_empty()
}

test "a correction that comes after the draft is still owed once that is sent" {
  var book = hat_book()
  book.corrections[first] = mistake(hat, 1)
  add_buyer(edit book, "ann", [1])
  draft = drafts(book)[0]
  book.corrections[second] = mistake(hat, 1)
  mark_sent(edit book, draft, day)
  expect drafts(book) == [notice("ann", [:correction(second)])]
}

test "a withdrawal is followed up once, with just those who were told" {
  var book = hat_book()
  book.corrections[first] = mistake(hat, 1)
  add_buyer(edit book, "told", [1])
  send_all(edit book)
  add_buyer(edit book, "untold", [1])
  book.corrections[first].withdrawal = Withdrawal { date: day, reason: "I miscounted." }
  expect drafts(book) == [notice("told", [:withdrawal(first)])]

  send_all(edit book)
  expect drafts(book).is_empty()
}

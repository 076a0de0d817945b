// Records who has bought what.
import email { Email }
import time { Date }
import unicode
import ./book { Book, Refusal }
import ./buyer { Buyer, Format, News, Purchase, Telling }
import ./catalog { EditionId }
import ./correction { CorrectionId }
import ./shelf { Shelf }

pub table Delivery | label: Str                             | format: Format {
  download         | "A PDF"                                | :download
  slipped_copy     | "A copy from the shelf, with its slip" | :print
  bare_copy        | "A copy from the shelf, with no slip"  | :print
  other_copy       | "A printed copy that isn't counted on the shelf" | :print
}

pub data Sale { name: Text, email: Email, edition: EditionId, delivery: Delivery, date: Date }

// A buyer who is already in the book keeps their name. One who gets a slip has heard what's on it.
pub fn record(edit book: Book, sale: Sale) {
  claim if fails { identical(book, old book) }
  claim if succeeds {
    book.buyers.get(sale.email) is some(buyer)
      and buyer.purchases.last()?.edition == sale.edition
      and every id: CorrectionId {
        buyer.heard.has(:correction(id))
          == (((old book).buyers.get(sale.email) is some(was) and was.heard.has(:correction(id)))
            or (sale.delivery == :slipped_copy and (old book).shelf(sale.edition).slip.has(id)))
      }
  }

  shelf = copy book.shelf(sale.edition)
  has_slip = sale.delivery == :slipped_copy
  if has_slip or sale.delivery == :bare_copy {
    book.shelves[sale.edition] = shelf.without_one(has_slip)
      else fail Refusal { reason: "There's no such copy on the shelf." }
  }

  edit buyer = book.buyers.get_or_insert(sale.email, Buyer(sale.name))
  buyer.purchases.push(sale.purchase())
  if has_slip {
    buyer.hear(shelf.slip.map(id => News.correction(id)), Telling {
      date: sale.date,
      channel: :slip,
    })
  }
}

pub fn Sale.purchase(self) -> Purchase {
  Purchase { edition: @edition, format: @delivery.format, date: @date }
}

// What the buyer has heard stays, since a letter can't be unsent.
pub fn strike_out(edit book: Book, email: Email, purchase: Purchase) {
  if edit book.buyers.get(email) is some(buyer) and buyer.purchases.find(purchase) is some(at) {
    buyer.purchases.remove(at)
  }
}

// If the new address is already in the book, the two entries are one person and are joined.
pub fn change_details(edit book: Book, was: Email, name: Str, email: Email) {
  buyer = book.buyers.swap_remove(was)
    else fail Refusal { reason: "That buyer is no longer in the book." }
  edit joined = book.buyers.get_or_insert(email, Buyer(name))
  joined.absorb(buyer)
  joined.name = name
}

// The ways that a copy of this edition can be sold, given what's on its shelf.
pub fn deliveries(shelf: Shelf) -> List<Delivery> {
  Delivery.all.filter(delivery => match delivery {
    :slipped_copy => shelf.slipped > 0
    :bare_copy => shelf.bare > 0
    :download | :other_copy => true
  })
}

// Reads a buyer's name and address as they were typed.
pub fn read_person(name: Str, address: Str) -> (Text, Email) {
  if unicode.trim(name).is_empty() { fail Refusal { reason: "Give the buyer's name." } }
  email = Email.read(unicode.trim(address))
    else fail Refusal { reason: "Give an email address, such as ann@example.com." }
  (unicode.trim(name), email)
}

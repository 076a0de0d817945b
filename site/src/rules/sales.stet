// Records who has bought what.
import email { Email }
import time { Date }
import unicode
import ./book { Book, Refusal, keeps_each_address, keeps_other_buyers, keeps_other_shelves }
import ./buyer { Buyer, Format, News, Purchase, has_heard, purchases_of }
import ./catalog { EditionId }
import ./notices
import ./shelf { Shelf }

pub table Delivery | label: Str                             | format: Format {
  download         | "A PDF"                                | :download
  slipped_copy     | "A copy from the shelf, with its slip" | :print
  bare_copy        | "A copy from the shelf, with no slip"  | :print
  other_copy       | "A printed copy that isn't counted on the shelf" | :print
}

pub data Sale { name: Text, email: Email, edition: EditionId, delivery: Delivery, date: Date }

// A buyer who is already in the book, at that address now or before, keeps their name. One who gets
// a slip has heard what's on it.
pub fn record(edit book: Book, sale: Sale) {
  spec email = (old book).current_address(sale.email)
  spec known = (old book).buyers.get(email)
  spec stock = (old book).shelves.get(sale.edition) else Shelf {}
  claim fails
    == ((sale.delivery == :slipped_copy and stock.slipped == 0)
      or (sale.delivery == :bare_copy and stock.bare == 0))
  claim if fails { identical(book, old book) }

  // A lost purchase would be a buyer who is never told.
  claim if succeeds {
    purchases_of(book.buyers.get(email))
      == purchases_of(known) + [
        Purchase {
          edition: sale.edition,
          format: sale.delivery.format,
          date: sale.date,
          slip: if sale.delivery == :slipped_copy { stock.slip } else { [] },
        },
      ]
  }

  claim if succeeds {
    every news: News {
      has_heard(book.buyers.get(email), news)
        == (has_heard(known, news)
          or (sale.delivery == :slipped_copy and news is :correction(id) and stock.slip.has(id)))
    }
  }

  // The copy comes off its shelf, and the rest keep their slips.
  claim if succeeds {
    left = book.shelf(sale.edition)
    left.bare == stock.bare - (if sale.delivery == :bare_copy { 1 } else { 0 })
      and left.slipped == stock.slipped - (if sale.delivery == :slipped_copy { 1 } else { 0 })
      and (left.slipped == 0 or left.slip == stock.slip)
  }

  claim keeps_other_buyers(old book, book, [email])
  claim keeps_other_shelves(old book, book, sale.edition)
  claim if (old book).has_one_buyer_per_address() { book.has_one_buyer_per_address() }
  claim identical(book, Book { ..old book, buyers: book.buyers, shelves: book.shelves })

  shelf = copy book.shelf(sale.edition)
  has_slip = sale.delivery == :slipped_copy
  if has_slip or sale.delivery == :bare_copy {
    book.shelves[sale.edition] = shelf.without_one(has_slip)
      else fail Refusal { reason: "There's no such copy on the shelf." }
  }

  current = book.current_address(sale.email)
  edit buyer = book.buyers.get_or_insert(current, Buyer(sale.name))
  buyer.purchases.push(Purchase { ..sale.purchase(), slip: if has_slip { shelf.slip } else { [] } })
}

// An imported sale has no slip, and takes nothing off a shelf.
pub fn record_all(edit book: Book, sales: [Sale]) {
  require sales.all(sale => sale.delivery is :download | :other_copy)
  claim if succeeds {
    every email: Email {
      purchases_of(book.buyers.get(email))
        == purchases_of((old book).buyers.get(email))
          + sales
            .filter(sale => (old book).current_address(sale.email) == email)
            .map(sale => sale.purchase())
    }
  }

  claim every email: Email {
    every bought: Purchase {
      purchases_of(book.buyers.get(email)).count_of(bought)
        == purchases_of((old book).buyers.get(email)).count_of(bought) + sales.count(
          sale => (old book).current_address(sale.email) == email and sale.purchase() == bought
        )
    }
  }

  claim every email, was in old book.buyers {
    book.buyers.get(email) is some(now)
      and now.name == was.name
      and identical(now.heard, was.heard)
      and every news: News { now.knows(news) == was.knows(news) }
  }

  claim succeeds and identical(book, Book { ..old book, buyers: book.buyers })

  for sale in sales { record(edit book, sale) }
}

pub fn Sale.purchase(self) -> Purchase {
  Purchase { edition: @edition, format: @delivery.format, date: @date }
}

// Its slip goes with it. The notices stay, since a letter can't be unsent.
pub fn strike_out(edit book: Book, email: Email, purchase: Purchase) {
  // Just one copy goes, even if they bought two alike on the same day.
  claim every kept: Purchase {
    had = purchases_of((old book).buyers.get(email)).count_of(kept)
    purchases_of(book.buyers.get(email)).count_of(kept)
      == if kept == purchase and had > 0 { had - 1 } else { had }
  }

  claim identical(book.buyers.get(email)?.heard, (old book).buyers.get(email)?.heard)
  claim keeps_other_buyers(old book, book, [email])
  claim identical(book, Book { ..old book, buyers: book.buyers })

  if edit book.buyers.get(email) is some(buyer) and buyer.purchases.find(purchase) is some(at) {
    buyer.purchases.remove(at)
  }
}

// If the new address is another buyer's current one, the two entries are one person and are joined.
pub fn change_details(edit book: Book, was: Email, name: Str, email: Email) {
  spec moved = (old book).buyers.get(was)
  spec other = if email == was { none } else { (old book).buyers.get(email) }
  claim fails
    == (moved is none or ((old book).former_addresses.get(email) is some(owner) and owner != was))
  claim if fails { identical(book, old book) }

  // One entry is left, with all that either had bought and all that either had heard.
  claim if succeeds {
    (email == was or not book.buyers.has(was))
      and book.buyers.get(email)?.name == name
      and purchases_of(book.buyers.get(email)) == purchases_of(other) + purchases_of(moved)
  }

  claim if succeeds {
    every news: News {
      has_heard(book.buyers.get(email), news) == (has_heard(other, news) or has_heard(moved, news))
    }
  }

  // Every address that was theirs is now a former one, but for the one that they're given.
  claim if succeeds {
    every given: Email {
      owner = (old book).former_addresses.get(given)
      book.former_addresses.get(given)
        == if given == email {
          none
        } else if given == was or owner == was {
          some(email)
        } else {
          owner
        }
    }
  }

  // No address comes to have two buyers, or to mean someone who has bought or heard less.
  claim if (old book).has_one_buyer_per_address() {
    book.has_one_buyer_per_address() and keeps_each_address(old book, book)
  }

  claim keeps_other_buyers(old book, book, [was, email])
  claim changes_only_buyers(old book, book)

  if book.former_addresses.get(email) is some(owner) and owner != was {
    fail Refusal {
      reason: "That's a former address of {book.buyers[owner].name}, who is now at {owner}. If it isn't theirs, first forget it on their page.",
    }
  }

  buyer = book.buyers.swap_remove(was)
    else fail Refusal { reason: "That buyer is no longer in the book." }
  edit joined = book.buyers.get_or_insert(email, Buyer(name))
  joined.absorb(buyer)
  joined.name = name
  book.former_addresses[was] = email
  book.former_addresses.retain((former, _) => former != email)
  for _, edit current in book.former_addresses {
    if current == was { current = email }
  }

  if book.outbox.letters.swap_remove(was) is some(quotes) {
    book.outbox.letters.get_or_insert(email, []).append(quotes)
  }
}

// A mistyped address may be someone else's.
pub fn forget_address(edit book: Book, email: Email, former: Email) {
  claim fails == ((old book).former_addresses.get(former) != email)
  claim if fails { identical(book, old book) } else { not book.former_addresses.has(former) }
  claim every other: Email {
    other == former or book.former_addresses.get(other) == (old book).former_addresses.get(other)
  }

  claim identical(book, Book { ..old book, former_addresses: book.former_addresses })

  if book.former_addresses.get(former) != email {
    fail Refusal { reason: "That's no longer a former address of this buyer." }
  }

  book.former_addresses.retain((other, _) => other != former)
}

// `warned` is what the designer was told that they're still owed.
pub fn remove_buyer(edit book: Book, email: Email, warned: [News]) {
  // Nothing that's owed is dropped behind the designer's back.
  claim fails
    == ((old book).buyers.get(email) is some(buyer) and any news: News {
      notices.is_owed(old book, buyer, news) and not warned.has(news)
    })

  claim if fails { identical(book, old book) } else { not book.buyers.has(email) }
  claim if succeeds {
    every given: Email {
      owner = (old book).former_addresses.get(given)
      book.former_addresses.get(given) == if owner == email { none } else { owner }
    }
  }

  claim keeps_other_buyers(old book, book, [email])
  claim changes_only_buyers(old book, book)

  if book.buyers.get(email) is some(buyer)
      and not notices.owed(book, buyer).all(news => warned.has(news)) {
    fail Refusal { reason: "{buyer.name} is now owed more than when you were asked." }
  }

  book.buyers.retain((other, _) => other != email)
  book.former_addresses.retain((_, current) => current != email)
  book.outbox.letters.swap_remove(email)
}

// A buyer's former addresses go along with them, and so does a letter that isn't marked yet.
spec fn changes_only_buyers(before: Book, after: Book) -> Bool {
  identical(after, Book {
    ..before,
    buyers: after.buyers,
    former_addresses: after.former_addresses,
    outbox: after.outbox,
  }) and identical(after.outbox.slips, before.outbox.slips)
}

// The ways that a copy of this edition can be sold, given what's on its shelf.
pub fn deliveries(shelf: Shelf) -> List<Delivery> {
  Delivery.all.filter(delivery => match delivery {
    :slipped_copy => shelf.slipped > 0
    :bare_copy => shelf.bare > 0
    :download | :other_copy => true
  })
}

// Reads a buyer's name and address as they were typed.
pub fn read_person(name: Str, address: Str) -> (Text, Email) {
  if unicode.trim(name).is_empty() { fail Refusal { reason: "Give the buyer's name." } }
  email = Email.read(unicode.trim(address))
    else fail Refusal { reason: "Give an email address, such as ann@example.com." }
  (unicode.trim(name), email)
}

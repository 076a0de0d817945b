// What no change to the book may take back. links.revise claims it, so it's proved for each change
// that the page makes, including one that's added later.
import ./book { Book }
import ./buyer { Buyer, News, Purchase }
import ./correction { Correction, CorrectionId }

// Whether someone has heard of the correction, or can find it in a copy on the shelf.
pub spec fn is_out(book: Book, id: CorrectionId) -> Bool {
  (any _, buyer in book.buyers { buyer.was_given(id) or buyer.knows(:withdrawal(id)) })
    or (any _, shelf in book.shelves { shelf.slip.has(id) })
}

// Whether it has reached someone who has that part in this language, or a slip in such a copy.
pub spec fn is_out_in(book: Book, id: CorrectionId, language: Str) -> Bool {
  correction = book.corrections.get(id) else return false
  any number, edition in book.catalog.editions {
    edition.language == language
      and edition.prints(correction.part)
      and (book.shelf(number).slip.has(id)
        or any _, buyer in book.buyers { buyer.owns(number) and buyer.knows(:correction(id)) })
  }
}

// Whether `now` still says all that has gone out of a correction, in every language.
pub spec fn honors(book: Book, id: CorrectionId, now: Correction) -> Bool {
  was = book.corrections.get(id) else return false
  (if is_out(book, id) { says_the_same(was, now) })
    and every language, wording in was.translations {
      if is_out_in(book, id, language) { now.translations.get(language) == wording }
    }
}

// The one thing that it may gain is the answer about a pattern that shared its chart later.
spec fn says_the_same(was: Correction, now: Correction) -> Bool {
  now.part == was.part
    and now.wording == was.wording
    and now.sizes.is_empty() == was.sizes.is_empty()
    and (every size in was.sizes { now.sizes.has(size) })
    and every size in now.sizes { was.sizes.has(size) or was.unanswered.has(size.pattern) }
}

// A correction that has gone out stays in the book, with its wording and sizes.
pub spec fn keeps_what_went_out(before: Book, after: Book) -> Bool {
  every id, _ in before.corrections {
    if is_out(before, id) {
      after.corrections.get(id) is some(now) and honors(before, id, now)
    }
  }
}

// A withdrawn correction never stands again, and keeps its date and reason.
pub spec fn keeps_withdrawals(before: Book, after: Book) -> Bool {
  every id, was in before.corrections {
    if was.withdrawal is not none and after.corrections.get(id) is some(now) {
      now.withdrawal == was.withdrawal
    }
  }
}

// Someone who is still at the same address has forgotten nothing, but for the slip in a sale that's
// struck out. sales.change_details says what happens to one who has moved.
pub spec fn keeps_what_was_heard(before: Book, after: Book) -> Bool {
  every email, was in before.buyers {
    if after.buyers.get(email) is some(now) {
      (every news: News {
        if was.heard.has(news) { now.heard.has(news) }
      })
        and every bought in was.purchases {
          every id in bought.slip {
            now.knows(:correction(id)) or sales_like(now, bought) < sales_like(was, bought)
          }
        }
    }
  }
}

// How many of their purchases are of the same edition, format and day, whatever slips they have.
pub spec fn sales_like(buyer: Buyer, bought: Purchase) -> Int {
  buyer.purchases.count(
    it => (it.edition, it.format, it.date) == (bought.edition, bought.format, bought.date)
  )
}

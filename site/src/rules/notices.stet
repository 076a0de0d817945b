// Works out what each buyer still has to be told.
import email { Email }
import time { Date }
import ./book { Book, keeps_other_buyers }
import ./buyer { Buyer, News, Telling }
import ./catalog { EditionId }
import ./correction { Correction, CorrectionId }
import ./replacing
import ./trace
import ./trace_claims { has_mistake, trace_is_exact }

pub data Notice { key to: Email, items: List<News> }

// Whether an edition has a correction's mistake, in a size where nothing has taken its place.
pub spec fn is_needed(book: Book, id: CorrectionId, edition: EditionId) -> Bool {
  correction = book.corrections.get(id) else return false
  has_mistake(book.catalog, correction, edition) and not replacing.is_displaced(book, id, edition)
}

pub fn needs(book: Book, id: CorrectionId, edition: EditionId) -> Bool {
  claim result == is_needed(book, id, edition)

  correction = book.corrections.get(id) else return false
  proof trace_is_exact(book.catalog, correction, edition)
  trace.is_faulty(book.catalog, correction, edition)
    and not replacing.is_displaced(book, id, edition)
}

pub fn holds_faulty_copy(book: Book, id: CorrectionId, buyer: Buyer) -> Bool {
  claim result == any bought in buyer.purchases { is_needed(book, id, bought.edition) }

  buyer.purchases.any(bought => needs(book, id, bought.edition))
}

// Whether a reader who has both has to be told that `id` takes the reversal's place in this
// edition. That waits while the edition is to check. One that prints the fix for some sizes is just
// given the reversal for the rest.
pub fn takes_place_of(
  book: Book,
  id: CorrectionId,
  reversal: CorrectionId,
  edition: EditionId,
) -> Bool {
  claim if result { book.catalog.editions.has(edition) }

  replacing.displaces(book, id, reversal, edition)
    and trace.is_faulty(book.catalog, book.corrections[reversal], edition)
    and match trace.standing(book.catalog, book.corrections[id], edition) {
      :faulty => true
      :fixed => replacing.is_displaced(book, reversal, edition)
      else => false
    }
}

// Whether a buyer has the reversal or is about to, and no slip of theirs sets it beside `id`.
pub fn may_mistake(book: Book, buyer: Buyer, id: CorrectionId, reversal: CorrectionId) -> Bool {
  buyer.purchases.any(bought => takes_place_of(book, id, reversal, bought.edition))
    and (buyer.was_given(reversal) or holds_faulty_copy(book, reversal, buyer))
    and not buyer.purchases.any(
      bought => bought.slip.has(id)
        and bought.slip.has(reversal)
        and needs(book, reversal, bought.edition)
    )
}

// The reversals whose place a correction takes, as far as this buyer has to know.
pub fn reversals_replaced(book: Book, buyer: Buyer, id: CorrectionId) -> List<CorrectionId> {
  claim every other: CorrectionId { result.has(other) == may_mistake(book, buyer, id, other) }

  if book.corrections.get(id)?.replaces is none { return [] }
  book.corrections.keys().filter(
    other => book.corrections[other].reverses is not none and may_mistake(book, buyer, id, other)
  )
}

spec fn lacks_replacement(book: Book, buyer: Buyer, id: CorrectionId) -> Bool {
  not buyer.knows(:replacement(id))
    and any other: CorrectionId { may_mistake(book, buyer, id, other) }
}

// What a buyer is owed, in the words of the spec.
pub spec fn is_owed(book: Book, buyer: Buyer, news: News) -> Bool {
  correction = book.corrections.get(news.subject()) else return false
  not buyer.knows(news) and match news {
    :correction(id) => correction.withdrawal is none
      and not lacks_replacement(book, buyer, id)
      and any bought in buyer.purchases { is_needed(book, id, bought.edition) }
    :withdrawal(id) => correction.withdrawal is not none
      and (buyer.knows(:correction(id)) or buyer.knows(:unclear(id)))
    :replacement(id) => correction.withdrawal is none and lacks_replacement(book, buyer, id)
    :unclear(_) => false
  }
}

pub fn owed(book: Book, buyer: Buyer) -> List<News> {
  claim every news: News { result.has(news) == is_owed(book, buyer, news) }

  // No correction comes up twice in a notice, however many of the buyer's copies have it.
  claim every later in 0..result.size {
    every earlier in 0..later { result[earlier].subject() != result[later].subject() }
  }

  var items = List<News>()
  for id, correction in book.corrections {
    invariant every news: News {
      items.has(news) == (is_owed(book, buyer, news) and not _rest.has(news.subject()))
    }

    if news_of(book, id, correction, buyer) is some(news) { items.push(news) }
  }

  items
}

fn news_of(book: Book, id: CorrectionId, correction: Correction, buyer: Buyer) -> News? {
  if correction.is_withdrawn() {
    if buyer.was_given(id) and not buyer.knows(:withdrawal(id)) { return News.withdrawal(id) }
  } else if not reversals_replaced(book, buyer, id).is_empty()
      and not buyer.knows(:replacement(id)) {
    return News.replacement(id)
  } else if not buyer.knows(:correction(id)) and holds_faulty_copy(book, id, buyer) {
    return News.correction(id)
  }

  none
}

// One notice for each buyer who is owed anything.
pub fn drafts(book: Book) -> List<Notice> {
  claim every notice in result {
    book.buyers.get(notice.to) is some(buyer)
      and not notice.items.is_empty()
      and notice.items == owed(book, buyer)
  }

  claim every to, buyer in book.buyers {
    result.count(notice => notice.to == to) == if owed(book, buyer).is_empty() { 0 } else { 1 }
  }

  var notices = List<Notice>()
  for to, buyer in book.buyers {
    items = owed(book, buyer)
    if not items.is_empty() { notices.push(Notice { to, items }) }
  }

  notices
}

// Records just what the notice said. Anything that came up after it was drafted is still owed.
pub fn mark_sent(edit book: Book, notice: Notice, date: Date) {
  claim every to, was in old book.buyers {
    book.buyers.get(to) is some(now) and every news: News {
      now.heard.has(news) == (was.heard.has(news) or (to == notice.to and notice.items.has(news)))
    }
  }

  claim identical(
    book.buyers.get(notice.to)?.purchases,
    (old book).buyers.get(notice.to)?.purchases,
  )
  claim keeps_other_buyers(old book, book, [notice.to])
  claim identical(book, Book { ..old book, buyers: book.buyers })

  if edit book.buyers.get(notice.to) is some(buyer) {
    buyer.hear(notice.items, Telling { date, channel: :notice })
  }
}

pub fn mark_all_sent(edit book: Book, sent: [Notice], date: Date) {
  claim every to, was in old book.buyers {
    book.buyers.get(to) is some(now) and now.purchases == was.purchases and every news: News {
      now.heard.has(news)
        == (was.heard.has(news)
          or any notice in sent { notice.to == to and notice.items.has(news) })
    }
  }

  for notice in sent { mark_sent(edit book, notice, date) }
}

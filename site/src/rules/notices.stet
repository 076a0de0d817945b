// Works out what each buyer still has to be told.
import email { Email }
import time { Date }
import ./book { Book, keeps_other_buyers }
import ./buyer { Buyer, News, Telling }
import ./correction { Correction, CorrectionId }
import ./replacing { has_copy_that_needs, is_needed, may_knit_by_reversal, reversals_replaced }

pub data Notice { key to: Email, items: List<News> }

spec fn lacks_replacement(book: Book, buyer: Buyer, id: CorrectionId) -> Bool {
  not buyer.knows(:replacement(id))
    and any other: CorrectionId { may_knit_by_reversal(book, buyer, id, other) }
}

// What a buyer is owed, in the words of the spec.
pub spec fn is_owed(book: Book, buyer: Buyer, news: News) -> Bool {
  correction = book.corrections.get(news.subject()) else return false
  not buyer.knows(news) and match news {
    :correction(id) => correction.withdrawal is none
      and not lacks_replacement(book, buyer, id)
      and any bought in buyer.purchases { is_needed(book, id, bought.edition) }
    :withdrawal(id) => correction.withdrawal is not none
      and (buyer.knows(:correction(id)) or buyer.knows(:in_doubt(id)))
    :replacement(id) => correction.withdrawal is none and lacks_replacement(book, buyer, id)
    :in_doubt(_) => false
  }
}

pub fn owed(book: Book, buyer: Buyer) -> List<News> {
  claim every news: News { result.has(news) == is_owed(book, buyer, news) }

  // No correction comes up twice in a notice, however many of the buyer's copies have it.
  claim every later in 0..result.size {
    every earlier in 0..later { result[earlier].subject() != result[later].subject() }
  }

  var items = List<News>()
  for id, correction in book.corrections {
    invariant every news: News {
      items.has(news) == (is_owed(book, buyer, news) and not _rest.has(news.subject()))
    }

    if news_of(book, id, correction, buyer) is some(news) { items.push(news) }
  }

  items
}

fn news_of(book: Book, id: CorrectionId, correction: Correction, buyer: Buyer) -> News? {
  if correction.is_withdrawn() {
    if buyer.was_given(id) and not buyer.knows(:withdrawal(id)) { return News.withdrawal(id) }
  } else if not reversals_replaced(book, buyer, id).is_empty()
      and not buyer.knows(:replacement(id)) {
    return News.replacement(id)
  } else if not buyer.knows(:correction(id)) and has_copy_that_needs(book, id, buyer) {
    return News.correction(id)
  }

  none
}

// One notice for each buyer who is owed anything.
pub fn drafts(book: Book) -> List<Notice> {
  claim every notice in result {
    book.buyers.get(notice.to) is some(buyer)
      and not notice.items.is_empty()
      and notice.items == owed(book, buyer)
  }

  claim every to, buyer in book.buyers {
    result.count(notice => notice.to == to) == if owed(book, buyer).is_empty() { 0 } else { 1 }
  }

  var notices = List<Notice>()
  for to, buyer in book.buyers {
    items = owed(book, buyer)
    if not items.is_empty() { notices.push(Notice { to, items }) }
  }

  notices
}

// Records just what the notice said. Anything that came up after it was drafted is still owed.
pub fn mark_sent(edit book: Book, notice: Notice, date: Date) {
  claim every to, was in old book.buyers {
    book.buyers.get(to) is some(now) and every news: News {
      now.heard.has(news) == (was.heard.has(news) or (to == notice.to and notice.items.has(news)))
    }
  }

  claim identical(
    book.buyers.get(notice.to)?.purchases,
    (old book).buyers.get(notice.to)?.purchases,
  )
  claim keeps_other_buyers(old book, book, [notice.to])
  claim identical(book, Book { ..old book, buyers: book.buyers })

  if edit book.buyers.get(notice.to) is some(buyer) {
    buyer.hear(notice.items, Telling { date, channel: :notice })
  }
}

pub fn mark_all_sent(edit book: Book, sent: [Notice], date: Date) {
  claim every to, was in old book.buyers {
    book.buyers.get(to) is some(now) and now.purchases == was.purchases and every news: News {
      now.heard.has(news)
        == (was.heard.has(news)
          or any notice in sent { notice.to == to and notice.items.has(news) })
    }
  }

  for notice in sent { mark_sent(edit book, notice, date) }
}

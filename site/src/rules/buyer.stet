// What one person has bought, and what they've been told.
import json { Json }
import time { Date }
import ./catalog { EditionId }
import ./correction { CorrectionId }

pub table Format | label: Str {
  download       | "PDF"
  print          | "Printed copy"
}

pub Format is Json

pub data Purchase is Json {
  edition: EditionId,
  format: Format,
  date: Date,
  // What the slip inside it lists. If the sale is struck out, its slip goes too.
  slip: List<CorrectionId> = [],
}

// One thing that a buyer can be told.
pub type News =
  | correction(CorrectionId)
  | withdrawal(CorrectionId)
  // A correction, along with word that it takes the place of a reversal.
  | replacement(CorrectionId)
  // A letter gave this correction, but a later one gave it otherwise. So it's still owed.
  | in_doubt(CorrectionId)

// Saved books have the older name.
pub News is Json { in_doubt as "unclear" }

pub fn News.subject(self) -> CorrectionId {
  match self {
    :correction(id) | :withdrawal(id) | :replacement(id) | :in_doubt(id) => id
  }
}

pub fn News.gives(self, id: CorrectionId) -> Bool {
  self == :correction(id) or self == :replacement(id)
}

pub type Channel = notice | slip
pub Channel is Json

pub data Telling is Json { date: Date, channel: Channel }

// News is kept by the person and not by the copy, so a second copy brings no second notice.
pub type Buyer {
  pub name: Text,
  pub purchases: List<Purchase> = [],
  // The notices that they were sent, and in an older book their slips. To ask what they know, which
  // includes the slips in their purchases, use `knows`.
  pub readonly heard: Map<News, Telling> = Map(),
}
  // What a buyer has heard is never forgotten or rewritten.
  claim every method {
    every news, telling in old @heard { @heard.get(news) == telling }
  }

pub Buyer is Json

pub fn Buyer.new(name: Str) -> Buyer { Buyer { name } }

pub fn Buyer.owns(self, edition: EditionId) -> Bool {
  @purchases.any(bought => bought.edition == edition)
}

pub fn Buyer.knows(self, news: News) -> Bool {
  @heard.has(news)
    or (news is :correction(id)
      and (@heard.has(:replacement(id)) or @purchases.any(bought => bought.slip.has(id))))
}

// Whether they may be knitting by a correction, and so have to hear if it's taken back.
pub fn Buyer.was_given(self, id: CorrectionId) -> Bool {
  @knows(:correction(id)) or @knows(:in_doubt(id))
}

// How they came to know each thing.
pub fn Buyer.tellings(self) -> Map<News, Telling> {
  claim every news: News { result.has(news) == @knows(news) }

  var found = copy @heard
  for bought in @purchases {
    for id in bought.slip {
      if not found.has(:correction(id)) {
        found[:correction(id)] = Telling { date: bought.date, channel: :slip }
      }
    }
  }

  spec with_slips = found
  prove every it: News {
    with_slips.has(it)
      == (@heard.has(it)
        or (it is :correction(id) and @purchases.any(bought => bought.slip.has(id))))
  }

  for news, telling in @heard {
    invariant every it: News {
      found.has(it)
        == (with_slips.has(it)
          or (it is :correction(id)
            and @heard.has(:replacement(id))
            and not _rest.has(:replacement(id))))
    }

    if news is :replacement(id) and not found.has(:correction(id)) {
      found[:correction(id)] = telling
    }
  }

  found
}

pub fn Buyer.hear(edit self, items: [News], telling: Telling) {
  claim every news: News {
    @heard.has(news) == ((old @heard).has(news) or items.has(news))
  }

  claim @purchases == old @purchases and @name == old @name

  for news in items {
    if not @heard.has(news) { @heard[news] = telling }
  }
}

// Takes over the purchases and the news of another entry that turned out to be the same person.
pub fn Buyer.absorb(edit self, other: Buyer) {
  claim every news: News {
    @heard.has(news) == ((old @heard).has(news) or other.heard.has(news))
  }

  claim @purchases == old @purchases + other.purchases

  @purchases += other.purchases
  for news, telling in other.heard {
    if not @heard.has(news) { @heard[news] = telling }
  }
}

// A buyer as they stand in the book. Someone who isn't in it has bought and heard nothing.
pub spec fn purchases_of(buyer: Buyer?) -> [Purchase] {
  if buyer is some(it) { it.purchases } else { [] }
}

pub spec fn has_heard(buyer: Buyer?, news: News) -> Bool { buyer is some(it) and it.knows(news) }

// The whole register, which is saved as one value.
import email { Email }
import json { Json }
import ./buyer { Buyer, News, has_heard, purchases_of }
import ./catalog { Catalog, EditionId, PatternSize }
import ./correction { Correction, CorrectionId }
import ./product { Link }
import ./shelf { Shelf }

pub data Book is Json {
  // The name that signs each notice and slip.
  designer: Text = "",
  is_example: Bool = false,
  catalog: Catalog,
  corrections: Map<CorrectionId, Correction> = Map(),
  // An address is kept in lower case, so each person has one entry however it was typed.
  buyers: Map<Email, Buyer> = Map(),
  // Each address that a buyer used to have, with the one that they have now.
  former_addresses: Map<Email, Email> = Map(),
  shelves: Map<EditionId, Shelf> = Map(),
  outbox: Outbox = Outbox {},
  // What each of her shop's products is, by the key of its name.
  products: Map<Text, Link> = Map(),
}

// Every letter that has left the page for each buyer, and each edition's last slip, until it's
// marked.
pub data Outbox is Json {
  letters: Map<Email, List<Quote>> = Map(),
  slips: Map<EditionId, List<Quote>> = Map(),
}

// One entry of a letter or a slip that has left the page. Its correction may have gone since.
pub data Quote is Json {
  news: News,
  // The reader's copies at the time, and those of them that the entry was about.
  owned: List<EditionId>,
  named: List<EditionId>,
  // This stands for what it said, as outbox.Gist explains. A mail merge's own words wouldn't fit in
  // the browser's storage.
  digest: Text,
  // The sizes of those copies that it left to a replacement. Few have any, and none takes no room.
  left_out: List<(EditionId, PatternSize)>? = none,
  // A letter that left later has a higher turn, whoever it was to, since buyers can be joined.
  turn: Int = 0,
}

// Why a change wasn't made, in a sentence for the designer.
pub data Refusal { reason: Text }

// A form saves all of a record, so it would erase whatever was saved since it opened.
pub fn refuse_if_changed<T: Equal>(opened: T, now: T) {
  if now != opened {
    fail Refusal {
      reason: "Another tab has changed this since you opened it. Cancel, and open it again.",
    }
  }
}

pub fn Book.shelf(self, edition: EditionId) -> Shelf { @shelves.get(edition) else Shelf {} }

// For a number that comes from a form or a button. Another tab may have deleted its correction.
pub fn Book.existing_correction(self, id: CorrectionId) -> read Correction {
  @corrections.get(id) else fail Refusal { reason: "No. {id} has been removed." }
}

// Where the buyer that an address means is kept. Any address from outside the book needs this.
pub fn Book.current_address(self, email: Email) -> Email { @former_addresses.get(email) else email }

pub fn Book.former_addresses_of(self, email: Email) -> List<Email> {
  claim every former: Email {
    result.has(former) == (@former_addresses.get(former) == email)
  }

  @former_addresses.filter((_, current) => current == email).keys()
}

// Whether each former address belongs to a buyer, and isn't also someone's current one.
pub fn Book.has_one_buyer_per_address(self) -> Bool {
  @former_addresses.all((former, current) => @buyers.has(current) and not @buyers.has(former))
}

// Whether every buyer is as they were, apart from those at the given addresses.
pub spec fn keeps_other_buyers(before: Book, after: Book, changed: [Email]) -> Bool {
  every email: Email {
    changed.has(email) or identical(after.buyers.get(email), before.buyers.get(email))
  }
}

// Whether each address, current or former, still means someone who has bought and heard all that
// its buyer had.
pub spec fn keeps_each_address(before: Book, after: Book) -> Bool {
  every email: Email {
    was = before.buyers.get(before.current_address(email))
    now = after.buyers.get(after.current_address(email))
    (every bought in purchases_of(was) { purchases_of(now).has(bought) }) and every news: News {
      if has_heard(was, news) { has_heard(now, news) }
    }
  }
}

pub spec fn keeps_other_shelves(before: Book, after: Book, changed: EditionId) -> Bool {
  every edition: EditionId {
    edition == changed or identical(after.shelves.get(edition), before.shelves.get(edition))
  }
}

// Whether the rest of the book is as it was, apart from one correction.
pub spec fn changes_only_correction(before: Book, after: Book, id: CorrectionId) -> Bool {
  identical(after, Book { ..before, corrections: after.corrections })
    and every other: CorrectionId {
      other == id or identical(after.corrections.get(other), before.corrections.get(other))
    }
}

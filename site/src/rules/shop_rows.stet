// Decides what becomes of each row of a shop's export.
import email { Email }
import time { Date }
import ./book { Book, keeps_each_address }
import ./buyer { Format, Purchase, purchases_of }
import ./catalog { Catalog, EditionId }
import ./product { Link, Target }
import ./sales { Sale }
import ./shop_date { DateOrder }
import ./shop_file { Label, Line }
import ./title { recency, title_of }

// What the designer has said about a file. Links and statuses go by their label's id, and picks by
// their row's number.
pub data Answers {
  date_order: DateOrder? = none,
  links: Map<Text, Link> = Map(),
  statuses: Map<Text, Bool> = Map(),
  picks: Map<Int, EditionId> = Map(),
}

// Rows with no product have nothing in common, so they can't be linked.
pub fn link_of(book: Book, answers: Answers, id: Str) -> Link {
  if id.is_empty() { return Link {} }
  product.link_for(book.catalog, id, answers.links.get(id) else book.products.get(id))
}

pub fn is_ticked(answers: Answers, status: Label?) -> Bool {
  id = status?.id else return true
  answers.statuses.get(id) else ["refund", "cancel"].all(word => not id.contains(word))
}

// All that a match goes by, apart from the edition. The address is the buyer's current one.
pub data Occasion { email: Email, date: Date, format: Format }

pub fn occasion_of(email: Email, bought: Purchase) -> Occasion {
  Occasion { email, date: bought.date, format: bought.format }
}

// A row that says who bought which pattern, and when.
pub data Order {
  occasion: Occasion,
  name: Text,
  covers: List<EditionId>,
  // This is none if the designer has to pick it, and hasn't.
  edition: EditionId?,
  asks: Bool,
}

pub fn Order.matches(self, email: Email, bought: Purchase) -> Bool {
  occasion_of(email, bought) == @occasion and @covers.has(bought.edition)
}

fn Order.sale(self, edition: EditionId) -> Sale {
  Sale {
    name: @name,
    email: @occasion.email,
    edition,
    delivery: if @occasion.format == :print { :other_copy } else { :download },
    date: @occasion.date,
  }
}

pub table Reason | label: Str {
  no_link        | "No link for its product"
  no_address     | "No email address"
  no_date        | "No readable date"
  no_edition     | "No edition picked"
}

// A row by itself, before it's compared with the book or with other rows.
pub type Reading = not_a_pattern | unticked(Order?) | unreadable(Reason) | ticked(Order)

// Whether a row is read under the first heading that fits.
spec fn is_read_as(book: Book, answers: Answers, line: Line, link: Link, reading: Reading) -> Bool {
  is_pattern = link.target != Target.not_a_pattern
  counts = is_ticked(answers, line.status)
  lack: Reason? = if link.target is none {
    Reason.no_link
  } else if line.email is none {
    Reason.no_address
  } else if line.date.date(answers.date_order) is none {
    Reason.no_date
  } else {
    none
  }

  match reading {
    :not_a_pattern => not is_pattern
    :unticked(none) => is_pattern and not counts and lack is not none
    :unticked(some(order)) =>
      is_pattern and not counts and is_order_of(book, answers, line, link, order)
    :unreadable(reason) => is_pattern and counts and lack == reason
    :ticked(order) => is_pattern and counts and is_order_of(book, answers, line, link, order)
  }
}

// Whether an order is the one that its row tells of. Its edition is the one that's linked or that
// was current and can't be old stock, and only failing those the one that was picked.
spec fn is_order_of(book: Book, answers: Answers, line: Line, link: Link, order: Order) -> Bool {
  Occasion { email, date, format } = order.occasion
  line.email is some(written)
    and book.current_address(written) == email
    and line.date.date(answers.date_order) == date
    and link.format == format
    and link.target is not none
    and are_covers(book.catalog, link, order.covers)
    and (if order.edition is some(id) { order.covers.has(id) })
    and every id in order.covers {
      is_known = link.target == Target.edition(id)
        or (product.is_current(book.catalog, order.covers, id, date)
          and not (format == :print and has_only_older_stock(book, id)))
      if order.asks {
        not is_known and (order.edition == id) == (answers.picks.get(line.number) == id)
      } else {
        order.edition is not none and (order.edition == id) == is_known
      }
    }
}

// Whether the shelf has none of this edition, and some of an earlier one of its title.
pub spec fn has_only_older_stock(book: Book, id: EditionId) -> Bool {
  edition = book.catalog.editions.get(id) else return false
  book.shelf(id).copies() == 0 and any other, rival in book.catalog.editions {
    title_of(rival) == title_of(edition)
      and (rival.published, other) < (edition.published, id)
      and book.shelf(other).copies() > 0
  }
}

// `covers` has all the editions of one title.
fn may_be_old_stock(book: Book, covers: [EditionId], id: EditionId, format: Format) -> Bool {
  edition = book.catalog.editions.get(id) else return false
  format == :print and book.shelf(id).copies() == 0 and covers.any(other => {
    rival = book.catalog.editions.get(other) else return false
    recency(other, rival) < recency(id, edition) and book.shelf(other).copies() > 0
  })
}

spec fn are_covers(catalog: Catalog, link: Link, covers: [EditionId]) -> Bool {
  every id: EditionId {
    covers.has(id) == (link.target is some(target) and product.is_covered(catalog, target, id))
  }
}

pub fn readings(book: Book, answers: Answers, lines: [Line]) -> List<Reading> {
  claim result.size == lines.size
  claim every at, line in lines {
    is_read_as(book, answers, line, link_of(book, answers, line.product.id), result[at])
  }

  // A file has thousands of rows, but few products.
  var products = Map<Text, (Link, List<EditionId>)>(), found = List<Reading>()
  for at, line in lines {
    invariant every id, it in products {
      it.0 == link_of(book, answers, id) and are_covers(book.catalog, it.0, it.1)
    }

    invariant found.size == at and every above in 0..at {
      link = link_of(book, answers, lines[above].product.id)
      is_read_as(book, answers, lines[above], link, found[above])
    }

    id = line.product.id
    if not products.has(id) {
      link = link_of(book, answers, id)
      products[id] = (link, covers_of(book.catalog, link))
    }

    (link, covers) = products[id]
    found.push(read(book, answers, line, link, covers))
  }

  found
}

fn covers_of(catalog: Catalog, link: Link) -> List<EditionId> {
  product.covered(catalog, link.target else return [])
}

fn read(book: Book, answers: Answers, line: Line, link: Link, covers: [EditionId]) -> Reading {
  proved require are_covers(book.catalog, link, covers)
  claim is_read_as(book, answers, line, link, result)

  if link.target == Target.not_a_pattern { return :not_a_pattern }

  order = order_in(book, answers, line, link, covers)
  if not is_ticked(answers, line.status) { return :unticked(order) }
  if order is some(it) { return :ticked(it) }
  if link.target is none { return :unreadable(:no_link) }
  :unreadable(if line.email is none { :no_address } else { :no_date })
}

fn order_in(book: Book, answers: Answers, line: Line, link: Link, covers: [EditionId]) -> Order? {
  proved require are_covers(book.catalog, link, covers)
  claim if result is some(order) { is_order_of(book, answers, line, link, order) }

  (target, email, date) = (try link.target, try line.email, try line.date.date(answers.date_order))
  known = if target is :edition(_) {
    covers.first()
  } else if product.current(book.catalog, covers, date) is some(id)
      and not may_be_old_stock(book, covers, id, link.format) {
    some(id)
  } else {
    none
  }

  // A pick is passed over once its product is linked to something else.
  picked = covers.first_where(id => id == answers.picks.get(line.number))
  Order {
    occasion: Occasion { email: book.current_address(email), date, format: link.format },
    name: if line.name.is_empty() { email.local_part } else { line.name },
    covers,
    edition: known else picked,
    asks: known is none,
  }
}

pub type Outcome = not_a_pattern | not_a_sale | left_out(Reason) | repeat | new_sale(Sale)

pub spec fn is_in_book(book: Book, order: Order) -> Bool {
  email = order.occasion.email
  any bought in purchases_of(book.buyers.get(email)) { order.matches(email, bought) }
}

// A row for just the same editions is repeated even while it waits for a pick, since any would
// match.
spec fn repeats(order: Order, reading: Reading, outcome: Outcome) -> Bool {
  (outcome is :new_sale(sale) and order.matches(sale.email, sale.purchase()))
    or (reading is :ticked(other)
      and other.occasion == order.occasion
      and other.covers == order.covers)
}

// Whether a row is counted under the first heading that fits, given the rows above it.
pub spec fn is_counted(book: Book, rows: [Reading], outcomes: [Outcome], at: Int) -> Bool {
  outcomes[at] == match rows[at] {
    :not_a_pattern => Outcome.not_a_pattern
    :unticked(_) => :not_a_sale
    :unreadable(reason) => :left_out(reason)
    :ticked(order) => {
      if is_in_book(book, order)
          or any above in 0..at { repeats(order, rows[above], outcomes[above]) } {
        :repeat
      } else if order.edition is some(edition) {
        :new_sale(order.sale(edition))
      } else {
        :left_out(:no_edition)
      }
    }
  }
}

pub fn outcomes(book: Book, rows: [Reading]) -> List<Outcome> {
  claim result.size == rows.size
  claim every at in 0..rows.size { is_counted(book, rows, result, at) }

  var found = List<Outcome>()
  var ordered = Set<(Occasion, List<EditionId>)>(), sold = Set<(Occasion, EditionId)>()
  for at, reading in rows {
    invariant found.size == at and every above in 0..at { is_counted(book, rows, found, above) }
    invariant every occasion: Occasion {
      every covers: List<EditionId> {
        ordered.has((occasion, covers)) == any above in 0..at {
          rows[above] is :ticked(other) and other.occasion == occasion and other.covers == covers
        }
      }
    }

    invariant every occasion: Occasion {
      every id: EditionId {
        sold.has((occasion, id)) == any above in 0..at {
          found[above] is :new_sale(sale)
            and occasion_of(sale.email, sale.purchase()) == occasion
            and sale.edition == id
        }
      }
    }

    match reading {
      :not_a_pattern => found.push(:not_a_pattern)
      :unticked(_) => found.push(:not_a_sale)
      :unreadable(reason) => found.push(:left_out(reason))
      :ticked(order) => {
        if not ordered.add((order.occasion, copy order.covers))
            or order.covers.any(id => sold.has((order.occasion, id)))
            or has_bought(book, order) {
          found.push(:repeat)
        } else if order.edition is some(edition) {
          sold.add((order.occasion, edition))
          found.push(:new_sale(order.sale(edition)))
        } else {
          found.push(:left_out(:no_edition))
        }
      }
    }
  }

  found
}

fn has_bought(book: Book, order: Order) -> Bool {
  claim result == is_in_book(book, order)

  buyer = book.buyers.get(order.occasion.email) else return false
  buyer.purchases.any(bought => order.matches(order.occasion.email, bought))
}

pub spec fn are_counted(book: Book, rows: [Reading], found: [Outcome]) -> Bool {
  found.size == rows.size and every at in 0..rows.size { is_counted(book, rows, found, at) }
}

pub spec fn would_sell_nothing(book: Book, rows: [Reading]) -> Bool {
  every found: List<Outcome> {
    if are_counted(book, rows, found) {
      every outcome in found { outcome is not :new_sale(_) }
    }
  }
}

// Once the new sales are in the book, and no row has lost its match, each is a repeat.
pub proof fn second_time_sells_nothing(
  before: Book,
  after: Book,
  rows: [Reading],
  first: [Outcome],
) {
  require are_counted(before, rows, first)
  require every at in 0..rows.size {
    (if rows[at] is :ticked(order) {
      (if is_in_book(before, order) { is_in_book(after, order) })
        and if order.edition is some(id) { order.covers.has(id) }
    })
      and if first[at] is :new_sale(sale) {
        purchases_of(after.buyers.get(sale.email)).has(sale.purchase())
      }
  }

  claim would_sell_nothing(after, rows)
}

// A row that repeats a sale in the book still does after a change of address or a join, which
// sales.change_details claims to be changes like this.
pub proof fn repeat_survives_a_move(before: Book, after: Book, answers: Answers, lines: [Line]) {
  require keeps_each_address(before, after)
  require identical(after.catalog, before.catalog) and identical(after.products, before.products)
  claim every at in 0..lines.size {
    if readings(before, answers, lines)[at] is :ticked(was) and is_in_book(before, was) {
      readings(after, answers, lines)[at] is :ticked(now) and is_in_book(after, now)
    }
  }
}

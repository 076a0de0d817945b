// Decides what becomes of each row of a shop's export.
import email { Email }
import time { Date }
import ./book { Book }
import ./buyer { Format, Purchase, purchases_of }
import ./catalog { Catalog, EditionId }
import ./product { Link, Target }
import ./sales { Sale }
import ./shop_date { DateOrder }
import ./shop_file { Label, Line }

// What the designer has said about a file. Links and statuses go by their label's id, and picks by
// their row's number.
pub data Answers {
  date_order: DateOrder? = none,
  links: Map<Text, Link> = Map(),
  statuses: Map<Text, Bool> = Map(),
  picks: Map<Int, EditionId> = Map(),
}

// Rows with no product have nothing in common, so they can't be linked.
pub fn link_of(book: Book, answers: Answers, id: Str) -> Link {
  if id.is_empty() { return Link {} }
  product.link_for(book.catalog, id, answers.links.get(id) else book.products.get(id))
}

pub fn is_ticked(answers: Answers, status: Label?) -> Bool {
  id = status?.id else return true
  answers.statuses.get(id) else ["refund", "cancel"].all(word => not id.contains(word))
}

// All that a match goes by, apart from the edition.
pub data Occasion { email: Email, date: Date, format: Format }

pub fn occasion_of(email: Email, bought: Purchase) -> Occasion {
  Occasion { email, date: bought.date, format: bought.format }
}

// A row that says who bought which pattern, and when.
pub data Order {
  occasion: Occasion,
  name: Text,
  covers: List<EditionId>,
  // This is none if the designer has to pick it, and hasn't.
  edition: EditionId?,
  asks: Bool,
}

pub fn Order.matches(self, email: Email, bought: Purchase) -> Bool {
  occasion_of(email, bought) == @occasion and @covers.has(bought.edition)
}

fn Order.sale(self, edition: EditionId) -> Sale {
  Sale {
    name: @name,
    email: @occasion.email,
    edition,
    delivery: if @occasion.format == :print { :other_copy } else { :download },
    date: @occasion.date,
  }
}

pub table Reason | label: Str {
  no_link        | "No link for its product"
  no_address     | "No email address"
  no_date        | "No readable date"
  no_edition     | "No edition picked"
}

// A row by itself, before it's compared with the book or with other rows.
pub type Reading = not_a_pattern | unticked(Order?) | unreadable(Reason) | ticked(Order)

pub spec fn reading_of(book: Book, answers: Answers, line: Line) -> Reading {
  link = link_of(book, answers, line.product.id)
  read(book.catalog, answers, line, link, covers_of(book.catalog, link))
}

pub fn readings(book: Book, answers: Answers, lines: [Line]) -> List<Reading> {
  claim result == lines.map(line => reading_of(book, answers, line))

  // A file has thousands of rows, but few products.
  products = Map.of(Set.of(lines.map(line => line.product.id)).into_list(), id => {
    link = link_of(book, answers, id)
    (id, (link, covers_of(book.catalog, link)))
  })

  lines.map(line => {
    (link, covers) = products[line.product.id]
    read(book.catalog, answers, line, link, covers)
  })
}

fn covers_of(catalog: Catalog, link: Link) -> List<EditionId> {
  product.covered(catalog, link.target else return [])
}

fn read(
  catalog: Catalog,
  answers: Answers,
  line: Line,
  link: Link,
  covers: [EditionId],
) -> Reading {
  if link.target == Target.not_a_pattern { return :not_a_pattern }

  order = order_in(catalog, answers, line, link, covers)
  if not is_ticked(answers, line.status) { return :unticked(order) }
  if order is some(it) { return :ticked(it) }
  if link.target is none { return :unreadable(:no_link) }
  :unreadable(if line.email is none { :no_address } else { :no_date })
}

fn order_in(
  catalog: Catalog,
  answers: Answers,
  line: Line,
  link: Link,
  covers: [EditionId],
) -> Order? {
  (target, email, date) = (try link.target, try line.email, try line.date.date(answers.date_order))
  known = if target is :edition(id) { some(id) } else { product.current(catalog, covers, date) }

  // A pick is passed over once its product is linked to something else.
  picked = covers.first_where(id => id == answers.picks.get(line.number))
  Order {
    occasion: Occasion { email, date, format: link.format },
    name: if line.name.is_empty() { email.local_part } else { line.name },
    covers,
    edition: known else picked,
    asks: known is none,
  }
}

pub type Outcome = not_a_pattern | not_a_sale | left_out(Reason) | repeat | new_sale(Sale)

pub spec fn is_in_book(book: Book, order: Order) -> Bool {
  email = order.occasion.email
  any bought in purchases_of(book.buyers.get(email)) { order.matches(email, bought) }
}

// A row for just the same editions is repeated even while it waits for a pick, since any would
// match.
spec fn repeats(order: Order, reading: Reading, outcome: Outcome) -> Bool {
  (outcome is :new_sale(sale) and order.matches(sale.email, sale.purchase()))
    or (reading is :ticked(other)
      and other.occasion == order.occasion
      and other.covers == order.covers)
}

// Whether a row is counted under the first heading that fits, given the rows above it.
pub spec fn is_counted(book: Book, rows: [Reading], outcomes: [Outcome], at: Int) -> Bool {
  outcomes[at] == match rows[at] {
    :not_a_pattern => Outcome.not_a_pattern
    :unticked(_) => :not_a_sale
    :unreadable(reason) => :left_out(reason)
    :ticked(order) => {
      if is_in_book(book, order)
          or any above in 0..at { repeats(order, rows[above], outcomes[above]) } {
        :repeat
      } else if order.edition is some(edition) {
        :new_sale(order.sale(edition))
      } else {
        :left_out(:no_edition)
      }
    }
  }
}

pub fn outcomes(book: Book, rows: [Reading]) -> List<Outcome> {
  claim result.size == rows.size
  claim every at in 0..rows.size { is_counted(book, rows, result, at) }

  var found = List<Outcome>()
  var ordered = Set<(Occasion, List<EditionId>)>(), sold = Set<(Occasion, EditionId)>()
  for reading in rows {
    match reading {
      :not_a_pattern => found.push(:not_a_pattern)
      :unticked(_) => found.push(:not_a_sale)
      :unreadable(reason) => found.push(:left_out(reason))
      :ticked(order) => {
        if not ordered.add((order.occasion, copy order.covers))
            or order.covers.any(id => sold.has((order.occasion, id)))
            or has_bought(book, order) {
          found.push(:repeat)
        } else if order.edition is some(edition) {
          sold.add((order.occasion, edition))
          found.push(:new_sale(order.sale(edition)))
        } else {
          found.push(:left_out(:no_edition))
        }
      }
    }
  }

  found
}

fn has_bought(book: Book, order: Order) -> Bool {
  claim result == is_in_book(book, order)

  buyer = book.buyers.get(order.occasion.email) else return false
  buyer.purchases.any(bought => order.matches(order.occasion.email, bought))
}

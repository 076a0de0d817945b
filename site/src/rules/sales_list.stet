// Reads a list of sales that was exported from a shop, or pasted from a spreadsheet.
import csv
import email { Email }
import time { Date }
import unicode
import ./book { Book, Refusal }
import ./catalog { EditionId }
import ./sales { Sale }

pub data SalesList {
  sales: List<Sale> = [],
  // How many rows are for someone who already has the edition, or who is further up the list.
  repeats: Int = 0,
  // The rows with no address, or with several that could be the buyer's, counted from 1.
  unread: List<Int> = [],
}

// A row is an address, with a name and a date if it has them. A header can say which column is
// which.
pub fn read(book: Book, text: Str, edition: EditionId, today: Date) -> SalesList {
  separator = csv.guess_separator(text)
  rows = csv.rows(csv.repair(text, separator), separator) catch error {
    fail Refusal { reason: "That list can't be read: {error}" }
  }

  (header, start) = if header_row(rows) is some(at) { (copy rows[at], at + 1) } else { ([], 0) }
  var list = SalesList {}, seen = Set<Email>()
  for index, row in rows {
    if index < start or row.all(cell => cell.is_blank()) { continue }
    sale = read_row(book, header, row.map(cell => unicode.trim(cell)), edition, today) else {
      list.unread.push(index + 1)
      continue
    }

    if not seen.add(sale.email) or book.buyers.get(sale.email)?.owns(edition) == true {
      list.repeats += 1
    } else {
      list.sales.push(sale)
    }
  }

  list
}

// A title may come before the header, and even mention email, but it has fewer cells.
fn header_row(rows: [List<Text>]) -> Int? {
  above_addresses = rows.find_where(row => row.any(cell => cell.has('@'))) else rows.size
  List
    .filled_by(above_addresses, at => at)
    .filter(at => not columns(rows[at], "email").is_empty())
    .min_by(at => -rows[at].count(cell => not cell.is_blank()))
}

// A shop's export may also name the product or the seller, so the buyer's column is preferred.
fn columns(header: [Text], word: Str) -> List<Int> {
  titles = header.map(title => unicode.lower(title.trim()).replace("-", ""))
  best = titles.filter_map(title => rank(title, word)).min() else return []
  List.filled_by(titles.size, at => at).filter(at => rank(titles[at], word) == best)
}

fn rank(title: Str, word: Str) -> Int? {
  // "No email" is a note about a buyer, and not a column's title.
  if not title.contains(word) or title.starts_with("no ") { return none }
  if title.contains("buyer") or title.contains("customer") { return 1 }
  if title == word { 2 } else if is_about_product(title) { none } else { 3 }
}

fn is_about_product(title: Str) -> Bool {
  ["product", "item", "pattern", "seller"].any(word => title.contains(word))
}

fn read_row(book: Book, header: [Text], row: [Str], edition: EditionId, today: Date) -> Sale? {
  addresses =
    cells(header, row, "email").filter_map(cell => book.current_address(try Email.read(cell)))
  [email] = Set.of(addresses).into_list() else return none
  date = cells(header, row, "date").filter_map(date_in).first() else today
  name = cells(header, row, "name").first_where(is_name) else email.local_part
  Sale { name, email, edition, delivery: :download, date }
}

// The cells that the header names, or with no header, all of them.
fn cells(header: [Text], row: [Str], word: Str) -> List<Str> {
  if header.is_empty() { return row.list() }
  columns(header, word).filter_map(at => row.get(at))
}

// Any time of day after the date is passed over.
fn date_in(cell: Str) -> Date? { Date.parse(cell.first_bytes(10)) }

fn is_name(cell: Str) -> Bool {
  not cell.has('@') and date_in(cell) is none and cell.chars.any(unicode.is_letter)
}

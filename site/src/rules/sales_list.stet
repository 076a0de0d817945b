// Reads a list of sales that was exported from a shop, or pasted from a spreadsheet.
import csv
import email { Email }
import time { Date }
import unicode
import ./book { Book, Refusal }
import ./catalog { EditionId }
import ./sales { Sale }

pub data SalesList {
  sales: List<Sale> = [],
  // How many rows are for someone who already has the edition, or who is further up the list.
  repeats: Int = 0,
  // The rows with no address, counted from 1.
  unread: List<Int> = [],
}

// A row is an address, with a name and a date if it has them. A header can say which column is
// which.
pub fn read(book: Book, text: Str, edition: EditionId, today: Date) -> SalesList {
  separator = csv.guess_separator(text)
  rows = csv.rows(csv.repair(text, separator), separator) catch error {
    fail Refusal { reason: "That list can't be read: {error}" }
  }

  header = if rows.first() is some(first) and is_header(first) { first } else { [] }
  var list = SalesList {}, seen = Set<Email>()
  for index, row in rows {
    if (index == 0 and not header.is_empty()) or row.all(cell => cell.is_blank()) { continue }
    sale = read_row(header, row.map(cell => unicode.trim(cell)), edition, today) else {
      list.unread.push(index + 1)
      continue
    }

    if not seen.add(sale.email) or book.buyers.get(sale.email)?.owns(edition) == true {
      list.repeats += 1
    } else {
      list.sales.push(sale)
    }
  }

  list
}

fn is_header(row: [Text]) -> Bool {
  not row.any(cell => cell.has('@')) and column(row, "email") is not none
}

// A shop's export may also name the product or the seller, so the buyer's column is preferred.
fn column(header: [Text], word: Str) -> Int? {
  titles = header.map(title => unicode.lower(title.trim()).replace("-", ""))
  titles.find_where(it => it.contains(word) and (it.contains("buyer") or it.contains("customer")))
    else titles.find_where(it => it == word)
    else titles.find_where(it => it.contains(word) and not is_about_product(it))
}

fn is_about_product(title: Str) -> Bool {
  ["product", "item", "pattern", "seller"].any(word => title.contains(word))
}

fn read_row(header: [Text], row: [Str], edition: EditionId, today: Date) -> Sale? {
  email = try cells(header, row, "email").filter_map(cell => Email.read(cell)).first()
  date = cells(header, row, "date").filter_map(date_in).first() else today
  name = cells(header, row, "name").first_where(is_name) else email.local_part
  Sale { name, email, edition, delivery: :download, date }
}

// The cell that the header names, or with no header, all of them.
fn cells(header: [Text], row: [Str], word: Str) -> List<Str> {
  if header.is_empty() { return row.list() }
  [row.get(column(header, word) else return []) else return []]
}

// Any time of day after the date is passed over.
fn date_in(cell: Str) -> Date? { Date.parse(cell.first_bytes(10)) }

fn is_name(cell: Str) -> Bool {
  not cell.has('@') and date_in(cell) is none and cell.chars.any(unicode.is_letter)
}

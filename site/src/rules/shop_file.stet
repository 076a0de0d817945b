// Reads a shop's whole export into rows. shop_import.stet decides what becomes of each.
import csv
import email { Email }
import unicode
import ./book { Refusal }
import ./shop_date { WrittenDate }

// A row has the number that a spreadsheet would give it, if the header were row 1.
pub data Row { number: Int, cells: List<Text> }
pub data ShopFile { header: List<Text> = [], rows: List<Row> = [] }

// A blank row is passed over, and so is a title of one cell above the header.
pub fn read(text: Str) -> ShopFile {
  rows = filled_rows(text) catch error {
    fail Refusal { reason: "That file can't be read: {error}" }
  }

  at = rows.find_where(row => row.cells.count(is_filled) > 1) else 0
  header = rows.get(at) else return ShopFile {}
  ShopFile {
    header: header.cells,
    rows: rows[at + 1..].map(row => Row { ..row, number: row.number - header.number + 1 }),
  }
}

fn filled_rows(text: Str) -> List<Row> {
  separator = csv.guess_separator(text)

  // A product may be 12" needles.
  repaired = csv.repair(text, separator, csv.Leniency { quotes: :allow_stray })
  var reader = csv.reader(repaired, separator), rows = List<Row>()
  while reader.next() {
    if reader.row.any(is_filled) {
      rows.push(Row { number: reader.row_number, cells: reader.row.map(csv.unescape_formula) })
    }
  }

  rows
}

fn is_filled(cell: Text) -> Bool { not unicode.trim(cell).is_empty() }

// The header and some of the rows, as a file to mend in a spreadsheet and import again.
pub fn ShopFile.extract(self, numbers: Set<Int>) -> Text {
  var sheet = csv.Writer.for_people(',')
  sheet.write_row(@header)
  for row in @rows {
    if numbers.has(row.number) { sheet.write_row(row.cells) }
  }

  // Excel needs the mark at the start to read the file as UTF-8.
  "\u{feff}{sheet.take_text()}"
}

// Where each thing is in a row. `name` is the whole of it, or else comes before `last_name`.
pub data Columns {
  email: Int? = none,
  product: Int? = none,
  date: Int? = none,
  status: Int? = none,
  name: Int? = none,
  last_name: Int? = none,
}

pub fn Columns.has_required(self) -> Bool {
  @email is not none and @product is not none and @date is not none
}

// A column is known by the first of the `words` that a heading has, with none of those to `avoid`.
table Clue   | words: Str                                         | avoid: Str {
  email      | "buyeremail customeremail email"                   | "seller shop marketing"
  product    | "productname itemname patternname product item pattern title description" | "productid itemid sku code price quantity total date status"
  date       | "orderdate saledate purchasedate date created paidat time" | "update ship refund cancel"
  status     | "financialstatus paymentstatus orderstatus status" | "fulfil ship"
  first_name | "firstname givenname forename"                     | "seller"
  last_name  | "lastname surname familyname"                      | "seller"
  whole_name | "buyername customername fullname billingname name buyer customer" | "product item pattern seller shop mail user phone country address note buyerid customerid lastname surname familyname"
}

pub fn guess_columns(header: [Text]) -> Columns {
  headings = header.map(heading => {
    unicode.name_key(heading).replace(" ", "").replace("-", "").replace("_", "")
  })

  name = find(headings, :first_name) else find(headings, :whole_name)
  is_whole = name is some(at) and name != find(headings, :first_name) and headings[at] != "name"
  Columns {
    email: find(headings, :email),
    product: find(headings, :product),
    date: find(headings, :date),
    status: find(headings, :status),
    name,
    last_name: if is_whole { none } else { find(headings, :last_name) },
  }
}

fn find(headings: [Text], clue: Clue) -> Int? {
  for word in clue.words.split(' ') {
    found = headings.find_where(it => it == word) else headings.find_where(it => {
      it.contains(word) and not clue.avoid.split(' ').list().any(other => it.contains(other))
    })

    if found is not none { return found }
  }

  none
}

// A product or a status, which is the same whatever its capitals and outer spaces.
pub data Label { id: Text, shown: Text }

// A row, as its columns have it.
pub data Line {
  number: Int,
  email: Email?,
  name: Text,
  product: Label,
  date: WrittenDate,
  // This is none if the file has no such column.
  status: Label?,
}

pub fn ShopFile.lines(self, columns: Columns) -> List<Line> {
  claim result.map(line => line.number) == @rows.map(row => row.number)

  @rows.map(row => Line {
    number: row.number,
    email: Email.read(row.cell(columns.email)),
    name: "{row.cell(columns.name)} {row.cell(columns.last_name)}".trim(),
    product: label(row.cell(columns.product)),
    date: shop_date.read(row.cell(columns.date)),
    status: columns.status.map(at => label(row.cell(at))),
  })
}

// A row may leave off its last cells.
fn Row.cell(self, column: Int?) -> Str {
  unicode.trim(@cells.get(column else return "") else return "")
}

fn label(cell: Str) -> Label { Label { id: unicode.name_key(cell), shown: cell } }

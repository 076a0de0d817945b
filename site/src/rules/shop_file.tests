fn guessed(header: Str) -> List<Text> {
  headings = read(header).header
  it = guess_columns(headings)
  [it.email, it.product, it.date, it.status, it.name, it.last_name].map(
    column => if column is some(at) { headings[at] } else { "" }
  )
}

test "the columns are guessed from their headings" {
  expect guessed("Order date,Item,First name,Last name,Email,Status")
    == ["Email", "Item", "Order date", "Status", "First name", "Last name"]
  expect guessed("Date,Product,Email") == ["Email", "Product", "Date", "", "", ""]
  expect guessed("Name;Surname;E-mail;item_name")
    == ["E-mail", "item_name", "", "", "Name", "Surname"]
  expect guessed("Dato,Vare,Epost") == ["", "", "", "", "", ""]
}

test "the buyer's and the order's columns are preferred to others like them" {
  expect guessed(
    "Product ID,Product name,Seller email,Contact email,Updated,Ship date,Date paid,Full name,Surname"
  ) == ["Contact email", "Product name", "Date paid", "", "Full name", ""]
  expect guessed(
    "Name,Email,Fulfillment Status,Financial Status,Created at,Lineitem price,Lineitem name,Billing Name"
  ) == ["Email", "Lineitem name", "Created at", "Financial Status", "Billing Name", ""]
  expect guessed("Product name,Customer email,Date")
    == ["Customer email", "Product name", "Date", "", "", ""]
}

test "rows are numbered from the header, as a spreadsheet would, and blank ones are passed over" {
  above = each("", "\u{feff}", "\n\n", "Sales for March,,\n")
  file = read("{above}Item,Email\nKep,a\n\n , \n\"Two\nlines\",b\n12\" needles")
  expect file.header == ["Item", "Email"]
  expect file.rows.map(row => (row.number, row.cells[0]))
    == [(2, "Kep"), (5, "Two\nlines"), (6, "12\" needles")]
}

test "a file with nothing in it has no rows, and one with an open quote is refused" {
  expect read(" \n") == ShopFile {} and read("Email").rows.is_empty()
  expect read("Item,Email\n\"Kep,a\nYoke,b") fails Refusal { .. }
}

test "a row is read by its columns, even if it's short" {
  file = read(
    "Item\tFirst name\tSurname\tEmail\tStatus\n VOE Kep \tAnn\tUre\t Ann@Example.com\tPaid\nYoke\t\tLund"
  )
  expect file.lines(guess_columns(file.header))
      .map(it => (it.product.id, it.name, it.email.map(email => "{email}"), it.status?.id))
    == [
      ("voe kep", "Ann Ure", some("ann@example.com"), some("paid")),
      ("yoke", "Lund", none, some("")),
    ]
}

test "rows that are extracted read back as they were, and none can run as a formula" {
  file = read("Item;Name;Email\nKep;Ann;a\n=1+1;Ure, Bo;b\nYoke;Cy;c\n'Tis a hap;Åse;")
  text = file.extract(Set.of([3, 5]))
  expect text.contains("'=1+1") and read(text).header == file.header
  expect read(text).rows.map(row => row.cells) == [file.rows[1].cells, file.rows[3].cells]
}

test "any text is read or refused" (text: Text, columns: Columns) {
  file = read(text) catch _ { return }
  expect file.lines(columns).size == file.rows.size
}

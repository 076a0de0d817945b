import ./fixtures { catalog_of, edition, hat, star }

test "branches get rows of their own, and other parts are left out" {
  catalog = catalog_of([
    edition("English", hat, none),
    edition("English", hat, 1),
    edition("English", hat, none),
    edition("German", hat, 1),
    edition("French", hat, 2),
    edition("Dutch", hat, 2),
    edition("English", star, none),
  ])
  expect lay_out(catalog, hat)
      .map(it => (Int(it.edition), it.column, it.row, it.source_row else -1))
    == [(1, 0, 0, -1), (2, 1, 0, 0), (5, 2, 0, 0), (6, 2, 1, 0), (4, 1, 2, 0), (3, 0, 3, -1)]
}

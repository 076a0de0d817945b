import ./fixtures { catalog_of, edition, hat, mistake, size, standings, star }

test "a mistake runs down to copies and translations, and never up or sideways" {
  catalog = catalog_of([
    edition("English", hat, none),
    edition("English", hat, 1),
    edition("German", hat, 2),
    edition("French", hat, 1),
    edition("English", hat, none),
    edition("English", star, none),
  ])
  expect standings(catalog, mistake(hat, 2)) == [:clear, :faulty, :faulty, :clear, :clear, :clear]
  expect standings(catalog, mistake(hat, 1)) == [:faulty, :faulty, :faulty, :faulty, :clear, :clear]
}

test "a fix passes to reprints, and leaves a translation faulty or unchecked" {
  catalog = catalog_of([
    edition("English", hat, none),
    edition("German", hat, 1),
    edition("English", hat, 1),
    edition("English", hat, 3),
    edition("French", hat, 3),
    edition("French", hat, 5),
  ])
  expect standings(catalog, mistake(hat, 1, right_in: [3]))
    == [:faulty, :faulty, :fixed, :fixed, :unchecked, :unchecked]
  expect standings(catalog, mistake(hat, 1, right_in: [3, 5]))
    == [:faulty, :faulty, :fixed, :fixed, :fixed, :fixed]
}

test "a mistake can come back after it was fixed" {
  catalog = catalog_of([
    edition("English", hat, none),
    edition("English", hat, 1),
    edition("English", hat, 2),
  ])
  var correction = mistake(hat, 1, right_in: [2])
  correction.findings[EditionId(3)] = :has_mistake
  expect standings(catalog, correction) == [:faulty, :fixed, :faulty]
}

test "an edition without the size is spared, and still passes the mistake on" {
  catalog = catalog_of([
    edition("English", hat, none),
    edition("English", hat, 1, sizes: ["S"]),
    edition("English", hat, 2),
  ])
  correction = Correction { ..mistake(hat, 1), sizes: [size("L")] }
  expect standings(catalog, correction) == [:faulty, :other_sizes, :faulty]
}

test "a right edition doesn't fix another in its language that wasn't copied from it" {
  catalog = catalog_of([
    edition("English", hat, none),
    edition("English", hat, 1),
    edition("French", hat, 2),
    edition("French", hat, 2),
    edition("English", hat, 4),
  ])
  expect standings(catalog, mistake(hat, 1, right_in: [2, 3]))
    == [:faulty, :fixed, :fixed, :unchecked, :unchecked]
}

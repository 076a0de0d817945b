import ./example

test "a book reads back as it was written" {
  expect read(json.encode(example.book())) == example.book()
}

test "other JSON, or a book with a broken link or a circle, isn't read" {
  text = json.encode(example.book())
  expect read("\{}") is none and read("[1]") is none
  expect read(text.replace(`"origin":3`, `"origin":30`)) is none
  expect read(text.replace(`"source":5`, `"source":8`)) is none
}

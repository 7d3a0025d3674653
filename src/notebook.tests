import ./entries { stay }

test "a clash names the old entry that it's with, and isn't written down" {
  var book = Notebook.new()
  expect book.write(stay(:ashwick, 300, question: 1)) is none
  expect book.write(stay(:culver, 100, question: 2)) is none
  expect book.write(stay(:dunlin, 200, question: 3)) is none

  clash = book.write(stay(:brackby, 110, question: 4))
  expect clash?.earlier == stay(:culver, 100, question: 2)
    and clash?.later == stay(:brackby, 110, question: 4)
  expect book.entries.size == 3
}

test "of several entries that clash, he quotes the first written, whatever their times" {
  (first, second, third) = each((100, 105, 110), (110, 105, 100), (105, 110, 100))
  var book = Notebook.new()
  expect book.write(stay(:ashwick, 300, question: 1)) is none
  expect book.write(stay(:culver, first, question: 2)) is none
  expect book.write(stay(:culver, second, question: 3)) is none
  expect book.write(stay(:culver, third, question: 4)) is none
  expect book.write(stay(:brackby, 110, question: 5))?.earlier == stay(:culver, first, question: 2)
}

import ./facts { Company }
import ./times { Span }

fn said(question: Int, harbor: Harbor, minute: Minute) -> Entry {
  fact = Fact { span: Span.at(minute), whereabouts: :ashore(harbor, Company {}) }
  Entry { source: :answer(question), fact }
}

test "a clash names the old entry that it's with, and isn't written down" {
  var book = Notebook.new()
  expect book.write(said(1, :ashwick, 300)) is none
  expect book.write(said(2, :culver, 100)) is none
  expect book.write(said(3, :dunlin, 200)) is none

  clash = book.write(said(4, :brackby, 110))
  expect clash?.earlier == said(2, :culver, 100) and clash?.later == said(4, :brackby, 110)
  expect book.entries.size == 3
}

test "of several entries that clash, he quotes the first written, whatever their times" {
  (first, second, third) = each((100, 105, 110), (110, 105, 100), (105, 110, 100))
  var book = Notebook.new()
  expect book.write(said(1, :ashwick, 300)) is none
  expect book.write(said(2, :culver, first)) is none
  expect book.write(said(3, :culver, second)) is none
  expect book.write(said(4, :culver, third)) is none
  expect book.write(said(5, :brackby, 110))?.earlier == said(2, :culver, first)
}

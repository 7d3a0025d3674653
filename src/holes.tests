import random
import ./facts { Company, Fact, Whereabouts }
import ./notebook { Notebook }

fn said(whereabouts: Whereabouts, from: Minute, until: Minute) -> Entry {
  Entry { source: :answer(1), fact: Fact { span: Span { from, until }, whereabouts } }
}

fn stay(harbor: Harbor, from: Minute, until: Minute) -> Entry {
  said(:ashore(harbor, Company {}), from, until)
}

fn hole(from: Minute, until: Minute, spare_minutes: Int) -> Hole {
  Hole { missing: Span { from, until }, spare_minutes }
}

test "21 spare minutes are a hole, and 20 aren't" {
  (harbor, row) = each((Harbor.brackby, 0), (Harbor.culver, 25))
  expect find([stay(:brackby, 0, 10), stay(harbor, 30 + row, 90)]) == []
  expect find([stay(:brackby, 0, 10), stay(harbor, 31 + row, 90)]) == [hole(11, 30 + row, 21)]
}

test "only being ashore yourself fills a hole" {
  ends: List<Entry> = [stay(:culver, 0, 0), stay(:culver, 100, 100)]
  elsewhere: Whereabouts = each(:at_sea, :not_at(:dunlin), :other_at("Tom", :culver))
  expect find(ends + [said(elsewhere, 1, 99)]) == [hole(1, 99, 100)]
  expect find(ends + [Entry { ..stay(:culver, 80, 80), source: :witness("the sexton") }])
    == [hole(1, 79, 80)]
}

test "the widest hole goes by spare minutes and not by length, and the earliest wins a tie" {
  entries: List<Entry> = [
    stay(:dunlin, 200, 200),
    stay(:dunlin, 150, 150),
    stay(:dunlin, 100, 100),
    stay(:ashwick, 0, 0),
  ]
  expect find(entries) == [hole(1, 99, 45), hole(101, 149, 50), hole(151, 199, 50)]
  expect widest(entries) == hole(101, 149, 50) and widest([]) is none
}

test "the holes lie between the stays that have no other between them" (seed: Int) {
  var rng = random.new(seed), book = Notebook.new()
  for _ in 0..rng.below(16) {
    from = rng.below(dawn - 60)
    _ = book.write(stay(Harbor.all[rng.below(6)], from, from + rng.below(2) * rng.below(61)))
  }

  stays = book.entries.map(entry => entry.fact).sorted_by(fact => fact.span.until)
  var expected = List<Hole>()
  for before in stays {
    for after in stays {
      (some(from), some(to)) = (before.harbor(), after.harbor()) else panic("a stay has a harbor")
      spare = after.span.from - before.span.until - rowing_minutes(from, to)
      if spare <= 20 { continue }
      between = hole(before.span.until + 1, after.span.from - 1, spare)
      if not stays.any(other => other.span.overlaps(between.missing)) {
        expected.push_unique(between)
      }
    }
  }

  expect find(book.entries) == expected
}

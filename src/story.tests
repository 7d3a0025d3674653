import random
import ./chart { rowing_minutes }
import ./facts { Company, Fact, Whereabouts }
import ./notebook { Notebook }
import ./times { Minute, dawn }

fn said(whereabouts: Whereabouts, from: Minute, until: Minute, setting: Text? = none) -> Entry {
  Entry { source: :answer(1), fact: Fact { span: Span { from, until }, whereabouts }, setting }
}

const with_tom: Whereabouts = :ashore(:culver, Company { names: ["Tom"] })

test "mentions of one harbor make one stop, unless you were at sea between them" {
  entries: List<Entry> = [said(with_tom, 100, 120, "The Inn"), said(with_tom, 10, 20, "the inn")]
  expect stops(entries)
    == [Stop { harbor: :culver, span: Span { from: 10, until: 120 }, note: "the inn, with Tom" }]
  expect stops(entries + [said(:at_sea, 50, 50)]).size == 2
  expect review(entries) == "You made up 1 person and 1 place. Thin as whey, but it held."
}

test "the drawn night can be rowed, and agrees with all that you said" (seed: Int) {
  var rng = random.new(seed), book = Notebook.new()
  for _ in 0..40 {
    harbor = Harbor.all[rng.below(3)]
    kinds: List<Whereabouts> = [:ashore(harbor, Company {}), :at_sea, :not_at(harbor)]
    from = rng.below(dawn - 20)
    _ = book.write(said(kinds[rng.below(3)], from, from + rng.below(20)))
  }

  drawn = stops(book.entries)
  for at in 1..drawn.size {
    (left, reached) = (drawn[at - 1], drawn[at])
    expect reached.span.from - left.span.until
      >= max(1, rowing_minutes(left.harbor, reached.harbor))
  }

  for entry in book.entries {
    for minute in entry.fact.span.from..=entry.fact.span.until {
      place = drawn.first_where(stop => stop.span.covers(minute))?.harbor
      expect match entry.fact.whereabouts {
        :ashore(harbor, _) => place == harbor
        :not_at(harbor) => place != harbor
        else => place is none
      }
    }
  }
}

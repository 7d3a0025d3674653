import random

fn night_for(seed: Int) -> RealNight {
  var rng = random.new(seed)
  RealNight.new(edit rng)
}

fn you_at(harbor: Harbor, span: Span) -> Entry {
  Entry { source: :answer(1), fact: Fact { span, whereabouts: :ashore(harbor, Company {}) } }
}

test "the real night fills the night, and each crossing takes its rowing time" (seed: Int) {
  stops = night_for(seed).stops
  expect stops[0].span.from == dusk and stops.last()?.span.until == dawn
  for at in 1..stops.size {
    (left, reached) = (stops[at - 1], stops[at])
    expect reached.span.from - left.span.until == rowing_minutes(left.harbor, reached.harbor)
  }
}

test "every sighting is true, and only the oath is a lie" (seed: Int) {
  real = night_for(seed)
  for entry in real.evidence {
    expect real.stops.any(
      stop => entry.fact.harbor() == stop.harbor and stop.span.covers(entry.fact.span.from)
    )
  }

  for stop in real.stops {
    var book = real.opening_notebook()
    clash = book.write(you_at(stop.harbor, stop.span))
    expect clash?.earlier == if stop == real.landing { some(real.oath()) } else { none }
  }
}

test "every other harbor is open to an alibi" {
  for seed in 0..2000 {
    real = night_for(seed)
    for harbor in Harbor.all {
      var book = real.opening_notebook()
      clash = book.write(you_at(harbor, Span.at(middle(real.landing.span))))
      expect (clash is none) == (harbor != real.landing.harbor)
    }
  }
}

test "a witness can be your companion just where he could have rowed in time" (seed: Int) {
  real = night_for(seed)
  opening = real.opening_notebook()
  for name in witnesses + ["the harbor watch"] {
    seen = real.evidence.filter(entry => entry.source == :witness(name))
    for harbor in Harbor.all {
      for minute in dusk..=dawn by time_step {
        var book = copy opening
        if book.write(you_at(harbor, Span.at(minute))) is not none { continue }
        is_too_far = seen.any(
          entry => entry.fact.harbor() is some(post)
            and (minute - entry.fact.span.from).abs() < rowing_minutes(post, harbor)
        )
        together = Entry { ..sighting("", harbor, minute, [name]), source: :answer(2) }
        expect (book.write(together) is not none) == is_too_far
      }
    }
  }
}

import random
import ./chart { rowing_minutes }
import ./entries { said }
import ./interview { Interview }
import ./notebook { Notebook }
import ./times { Minute, dawn }

const with_tom: Whereabouts = :ashore(:culver, Company { names: ["Tom"] })

test "mentions of one harbor make one stop, unless you were at sea between them" {
  entries: List<Entry> = [said(with_tom, 100, 120, "The Inn"), said(with_tom, 10, 20, "the inn")]
  expect stops(entries)
    == [Stop { harbor: :culver, span: Span { from: 10, until: 120 }, note: "the inn, with Tom" }]
  expect stops(entries + [said(:at_sea, 50, 50)]).size == 2
  expect review(entries) == "You made up 1 person and 1 place. Thin as whey, but it held."
}

test "the drawn night can be rowed, and agrees with all that you said" (seed: Int) {
  var rng = random.new(seed), book = Notebook.new()
  for _ in 0..40 {
    harbor = Harbor.all[rng.below(3)]
    kinds: List<Whereabouts> = [:ashore(harbor, Company {}), :at_sea, :not_at(harbor)]
    from = rng.below(dawn - 20)
    _ = book.write(said(kinds[rng.below(3)], from, from + rng.below(20)))
  }

  drawn = stops(book.entries)
  for at in 1..drawn.size {
    (left, reached) = (drawn[at - 1], drawn[at])
    expect reached.span.from - left.span.until
      >= max(1, rowing_minutes(left.harbor, reached.harbor))
  }

  for entry in book.entries {
    for minute in entry.fact.span.from..=entry.fact.span.until {
      place = drawn.first_where(stop => stop.span.covers(minute))?.harbor
      expect match entry.fact.whereabouts {
        :ashore(harbor, _) => place == harbor
        :not_at(harbor) => place != harbor
        else => place is none
      }
    }
  }
}

// Returns the stop as the player reads it: a fact for the stay, and one for each stretch of
// company.
fn facts_shown(stop: Stop) -> List<Fact> {
  var shown: List<Fact> = [Fact { span: stop.span, whereabouts: :ashore(stop.harbor, Company {}) }]
  for name in ["Tom", "Ann"] {
    (_, some(rest)) = stop.note.cut_text(name) else continue
    spans: List<Span> = if rest.strip_prefix(" (") is some(bracketed) {
      bracketed.cut(')').0.split_text(", ").map(text => span_shown(text))
    } else {
      [stop.span]
    }

    for span in spans {
      shown.push(Fact { span, whereabouts: :ashore(stop.harbor, Company { names: [name] }) })
    }
  }

  shown
}

fn span_shown(text: Str) -> Span {
  (from, until) = text.cut_text("–")
  Span { from: minute_shown(from), until: minute_shown(until else from) }
}

fn minute_shown(text: Str) -> Minute {
  for minute in 0..=dawn {
    if times.digits(minute) == text { return minute }
  }

  panic("{text} isn't a time")
}

test "the drawn night could have happened, with all the company that you gave" (seed: Int) {
  var rng = random.new(seed), book = Notebook.new()
  for _ in 0..30 {
    harbor = Harbor.all[rng.below(2)]
    company = Company {
      names: rng.sample(["Tom", "Ann"], rng.below(3)).map(name => "{name}"),
      is_everyone: rng.chance(0.4),
    }

    kinds: List<Whereabouts> = [
      :ashore(:ashwick, company),
      :ashore(harbor, company),
      :other_at("Tom", harbor),
      :at_sea,
    ]
    from = rng.below(dawn - 20)
    _ = book.write(said(kinds[rng.below(kinds.size)], from, from + rng.below(2) * rng.below(20)))
  }

  // The notebook is proved to take just what can be true along with all that it holds.
  shown = stops(book.entries).flat_map(stop => facts_shown(stop))
  var with_drawing = copy book
  for fact in shown {
    expect with_drawing.write(Entry { source: :answer(2), fact }) is none
  }

  for entry in book.entries {
    :ashore(harbor, company) = entry.fact.whereabouts else continue
    for name in company.names {
      expect shown.any(
        fact => fact.whereabouts == :ashore(harbor, Company { names: [name] })
          and fact.span.from <= entry.fact.span.from
          and entry.fact.span.until <= fact.span.until
      )
    }
  }
}

test "a companion isn't shown for the part of a stay when he was seen elsewhere" {
  var game = Interview.new(7)
  game.answer("Brackby until 2:20 with Old Tom")
  game.answer("the inn for 0 minutes with Silas")
  expect stops(game.book.entries)[1] == Stop {
    harbor: :brackby,
    span: Span { from: 105, until: 320 },
    note: "the inn, with Silas (10:45) and Old Tom (1:45–2:20)",
  }
}

test "a companion stays between two mentions, unless the notebook rules that out" {
  entries: List<Entry> = [said(with_tom, 10, 20), said(with_tom, 100, 120)]
  away: Whereabouts =
    each(:other_at("Tom", :dunlin), :ashore(:culver, Company { is_everyone: true }))
  expect stops(entries).map(stop => stop.note) == ["with Tom"]
  expect stops(entries + [said(away, 60, 60)]).map(stop => stop.note)
    == ["with Tom (9:10–9:20, 10:40–11:00)"]
}

test "the ending counts each name once in each harbor that has it" (seed: Int) {
  var rng = random.new(seed), entries = List<Entry>(), places = Set<(Int, Int)>()
  names: List<Text> = ["the inn", "the chapel", "the café"]
  for minute in 0..rng.below(12) {
    (harbor, name) = (rng.below(Harbor.all.size), rng.below(names.size))
    spelled = if rng.chance(0.5) { unicode.upper(names[name]) } else { names[name] }
    whereabouts: Whereabouts = if rng.chance(0.8) {
      :ashore(Harbor.all[harbor], Company {})
    } else {
      :other_at("Tom", Harbor.all[harbor])
    }

    entries.push(said(whereabouts, minute, minute, spelled))
    _ = places.add((harbor, name))
  }

  expect review(entries).contains(" and {places.size.with_noun("place", "places")}.")
}

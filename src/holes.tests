import random
import ./entries { said, stay }
import ./facts { Whereabouts }
import ./notebook { Notebook }

fn hole(from: Minute, until: Minute, spare_minutes: Int) -> Hole {
  Hole { missing: Span { from, until }, spare_minutes }
}

test "21 spare minutes are a hole, and 20 aren't" {
  (harbor, row) = each((Harbor.brackby, 0), (Harbor.culver, 25))
  expect find([stay(:brackby, 0, 10), stay(harbor, 30 + row, 90)]) == []
  expect find([stay(:brackby, 0, 10), stay(harbor, 31 + row, 90)]) == [hole(11, 30 + row, 21)]
}

test "only being ashore yourself fills a hole" {
  ends: List<Entry> = [stay(:culver, 0, 0), stay(:culver, 100, 100)]
  elsewhere: Whereabouts = each(:at_sea, :not_at(:dunlin), :other_at("Tom", :culver))
  expect find(ends + [said(elsewhere, 1, 99)]) == [hole(1, 99, 100)]
  expect find(ends + [Entry { ..stay(:culver, 80, 80), source: :witness("the sexton") }])
    == [hole(1, 79, 80)]
}

test "the widest hole goes by spare minutes and not by length, and the earliest wins a tie" {
  entries: List<Entry> = [
    stay(:dunlin, 200, 200),
    stay(:dunlin, 150, 150),
    stay(:dunlin, 100, 100),
    stay(:ashwick, 0, 0),
  ]
  expect find(entries) == [hole(1, 99, 45), hole(101, 149, 50), hole(151, 199, 50)]
  expect widest(entries) == hole(101, 149, 50) and widest([]) is none
}

test "the holes lie between the stays that have no other between them" (seed: Int) {
  var rng = random.new(seed), book = Notebook.new()
  for _ in 0..rng.below(16) {
    from = rng.below(dawn - 60)
    _ = book.write(stay(Harbor.all[rng.below(6)], from, from + rng.below(2) * rng.below(61)))
  }

  stays = book.entries.map(entry => entry.fact).sorted_by(fact => fact.span.until)
  var expected = List<Hole>()
  for before in stays {
    for after in stays {
      (some(from), some(to)) = (before.harbor(), after.harbor()) else panic("a stay has a harbor")
      spare = after.span.from - before.span.until - rowing_minutes(from, to)
      if spare <= 20 { continue }
      between = hole(before.span.until + 1, after.span.from - 1, spare)
      if not stays.any(other => other.span.overlaps(between.missing)) {
        expected.push_unique(between)
      }
    }
  }

  expect find(book.entries) == expected
}

test "20 minutes at sea could block a hole, unless the row needs them" {
  ends: List<Entry> = [stay(:culver, 0, 0), stay(:culver, 100, 100)]
  expect not could_block_a_hole(said(:at_sea, 41, 59), ends)
  expect could_block_a_hole(said(:at_sea, 41, 60), ends)
  expect not could_block_a_hole(stay(:culver, 41, 60), ends)

  crossing: List<Entry> = [stay(:ashwick, 0, 0), stay(:dunlin, 80, 80)]
  expect not could_block_a_hole(said(:at_sea, 26, 54), crossing)
  expect could_block_a_hole(said(:at_sea, 1, 79), crossing)
}

// Tries every minute ashore on each side of the sea, and every minute between those two.
fn has_dead_end(sea: Span, book: Notebook, last: Minute) -> Bool {
  open = List.filled_by(last + 1, minute => Harbor.all.filter(harbor => {
    var tried = copy book
    tried.write(stay(harbor, minute, minute)) is none
  }))

  any left in 0..sea.from, from in open[left], back in sea.until + 1..=last, to in open[back] {
    back - left - rowing_minutes(from, to) > 20
      and every minute in left + 1..back, via in open[minute] {
        minute - left < rowing_minutes(from, via) or back - minute < rowing_minutes(via, to)
      }
  }
}

test "time at sea could block a hole just when some two stays would leave one with no answer" {
  set_time_limit(120s)
  var blocked = 0, long_but_safe = 0
  for seed in 0..2000 {
    var rng = random.new(seed), book = Notebook.new()
    last = 60 + rng.below(60)
    _ = book.write(stay(Harbor.all[rng.below(6)], 0, 0))
    _ = book.write(stay(Harbor.all[rng.below(6)], last, last))

    // The oath can cover either end of a hole, but not its middle alone, since it holds the alibi.
    edge = rng.below(last)
    sworn: Whereabouts = :not_at(Harbor.all[rng.below(6)])
    _ = book.write(if rng.chance(0.5) { said(sworn, 0, edge) } else { said(sworn, edge, last) })

    from = rng.between(1, last - 1)
    sea = said(:at_sea, from, min(from + rng.below(50), last - 1))
    is_blocked = could_block_a_hole(sea, book.entries)
    expect book.write(sea) is none and is_blocked == has_dead_end(sea.fact.span, book, last)
    if is_blocked { blocked += 1 } else if sea.fact.span.until - from >= 20 { long_but_safe += 1 }
  }

  expect blocked > 100 and long_but_safe > 100
}

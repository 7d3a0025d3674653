import ./chart
import ./entries { said }
import ./facts { Fact, Whereabouts, conflict }

fn seen(whereabouts: Whereabouts) -> Entry {
  Entry { source: :witness("the sexton"), fact: Fact { span: Span.at(60), whereabouts } }
}

fn explained(earlier: Entry, later: Entry) -> Text? {
  explanation(Clash { earlier, later, reason: try conflict(earlier.fact, later.fact) })
}

test "a statement says all that its fact does" {
  party = Company { names: ["Tom", "Ann", "my aunt"], is_everyone: true }
  expect sentence(said(:ashore(:culver, party), 60, 120, "the inn"))
    == "I was at Culver (the inn) from 10:00pm until 11:00pm, with Tom, Ann and my aunt and nobody else."
  expect sentence(said(:ashore(:culver, Company { is_everyone: true }), 0))
    == "I was at Culver at 9:00pm, alone."
  expect sentence(said(:at_sea, 60)) == "I was at sea at 10:00pm."
  expect sentence(said(:not_at(:dunlin), 60, 120))
    == "I was not at Dunlin at any time from 10:00pm until 11:00pm."
  expect sentence(said(:other_at("my aunt", :fulmar), 60)) == "My aunt was at Fulmar at 10:00pm."
}

test "a sighting names its witness" {
  expect sentence(seen(:ashore(:culver, Company { names: ["Osk"] })))
    == "The sexton saw you at Culver at 10:00pm, with Osk."
  expect sentence(seen(:other_at("Osk", :culver))) == "The sexton saw Osk at Culver at 10:00pm."
}

test "each kind of clash is explained" {
  visit = said(:ashore(:culver, Company { names: ["my aunt"] }), 60, 120)
  expect explained(visit, said(:ashore(:dunlin, Company {}), 121))
    == "It's 20 minutes' row between Culver and Dunlin, and you had 1 minute."
  expect explained(visit, said(:other_at("my aunt", :dunlin), 90))
    == "That puts your aunt at both Culver and Dunlin at 10:30pm."
  expect explained(visit, said(:at_sea, 0, 70))
    == "That puts you both ashore and at sea at 10:00pm."
  expect explained(visit, said(:not_at(:culver), 120))
    == "So at 11:00pm you were at Culver, and you weren't."
  expect explained(visit, said(:ashore(:culver, Company { is_everyone: true }), 60))
    == "So at 10:00pm your aunt was with you, and wasn't."
}

test "the explanation names whoever couldn't have rowed it, whichever entry came first" {
  party = said(:ashore(:ashwick, Company { names: ["Ann", "my aunt"] }), 60, 120)
  before = said(:other_at("my aunt", :dunlin), 0, 20)
  expect explained(party, before)
    == "It's 55 minutes' row between Ashwick and Dunlin, and your aunt had 40 minutes."
  expect explained(before, party)
    == "It's 55 minutes' row between Dunlin and Ashwick, and your aunt had 40 minutes."

  during = said(:ashore(:fulmar, Company { names: ["Ann"] }), 100, 200)
  expect explained(during, party) == "That puts you at both Fulmar and Ashwick at 10:40pm."
}

test "two different facts never read the same" {
  var kinds: List<Whereabouts> = [:at_sea]
  parties: List<List<Text>> = [[], ["Tom"], ["Ann"], ["Tom", "Ann"], ["Tom", "Jo", "Ann"]]
  for harbor in chart.Harbor.all {
    kinds.append([:not_at(harbor), :other_at("Tom", harbor), :other_at("Ann", harbor)])
    for names in parties {
      for is_everyone in [false, true] {
        kinds.push(:ashore(harbor, Company { names, is_everyone }))
      }
    }
  }

  spans = [
    Span.at(60),
    Span.at(61),
    Span { from: 60, until: 61 },
    Span { from: 61, until: 120 },
    Span { from: 60, until: 120 },
  ]
  var sentences = Set<Text>()
  for kind in kinds {
    for span in spans { sentences.add(sentence(said(kind, span.from, span.until))) }
  }

  expect sentences.size == kinds.size * spans.size
}

test "he says whose word each entry is" {
  expect attribution(seen(:at_sea)) == "My evidence says:"
  expect attribution(Entry { ..said(:at_sea, 60, 120), source: :oath }) == "You swore this morning:"
  expect attribution(said(:at_sea, 60, 120, question: 12)) == "At question 12 you told me:"
}

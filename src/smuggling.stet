// The real night, and the evidence that it left behind.
import random { Rng }
import ./chart { Harbor, rowing_minutes }
import ./facts { Company, Fact }
import ./notebook { Entry, Notebook, places_witnesses }
import ./times { Minute, Span, dawn, dusk }

// A stay in one harbor, and what you did there.
pub data Stop { harbor: Harbor, span: Span, note: Text }

// `landing` is one of the stops. `evidence` has the sightings in order of time, including the two
// that he asks about, and then where each witness was.
pub data RealNight {
  stops: List<Stop>,
  landing: Stop,
  cheese: Text,
  evidence: List<Entry>,
  early_sighting: Entry,
  late_sighting: Entry,
}

const cheeses: List<Text> = ["Stilton", "Gruyère", "Roquefort", "Gouda", "Camembert", "Limburger"]
const mates: List<Text> = ["Marta", "Silas", "Wren", "Osk", "Hetty", "Jory"]

const witnesses: List<Text> = [
  "a lamplighter", "the midwife", "a net mender", "the sexton", "a sleepless baker", "the ferryman",
]

// Times fall on multiples of this, to keep the player's sums easy.
pub const time_step = 5

// You stay at least this long at home, at each end of the night.
const least_at_home = 10

// You're at each other stop for at least this long before and after its middle, which is when you
// may be seen. That leaves an hour between the landing's middle and any sighting of you, so every
// harbor on the chart is open to an alibi for that minute.
const least_half_stay = 20

// Returns when you're at each harbor of a route that starts at dusk and ends at dawn.
fn timetable(route: [Harbor; 6], edit rng: Rng) -> List<Span> {
  last = route.size - 1
  rows = List.filled_by(last, leg => rowing_minutes(route[leg], route[leg + 1]))
  var stays = List.filled_by(route.size, stop => if 0 < stop < last {
    2 * least_half_stay
  } else {
    least_at_home
  })

  spare = dawn - dusk - rows.sum() - stays.sum()
  for _ in 0..spare / time_step { stays[rng.below(stays.size)] += time_step }

  var spans = List<Span>(), now = dusk
  for stop, stay in stays {
    spans.push(Span { from: now, until: now + stay })
    if stop < last { now += stay + rows[stop] }
  }

  spans
}

pub fn middle(span: Span) -> Minute {
  span.from + (span.until - span.from) / (2 * time_step) * time_step
}

fn sighting(witness: Str, harbor: Harbor, minute: Minute, names: [Text] = []) -> Entry {
  fact = Fact { span: Span.at(minute), whereabouts: :ashore(harbor, Company { names }) }
  Entry { source: :witness(witness), fact }
}

// A witness is a person like any other, who can't also be with you in another harbor.
fn with_witnesses_placed(sightings: [Entry]) -> List<Entry> {
  claim places_witnesses(result)
  claim every entry in result {
    any seen in sightings { entry.source == seen.source }
  }

  sightings + sightings.map(seen => witness_at(seen))
}

fn witness_at(seen: Entry) -> Entry {
  (:witness(name), some(harbor)) =
    (seen.source, seen.fact.harbor()) else panic("a sighting has a witness and a harbor")
  Entry { source: seen.source, fact: Fact { ..seen.fact, whereabouts: :other_at(name, harbor) } }
}

pub fn RealNight.new(edit rng: Rng) -> RealNight {
  claim places_witnesses(result.evidence)
  claim every entry in result.evidence { entry.source is :witness(_) }

  cheese = cheeses[rng.below(cheeses.size)]
  mate = mates[rng.below(mates.size)]
  seen_by = rng.sample(witnesses, 3)
  harbors = rng.sample(Harbor.all, 5)
  route = [harbors[0], harbors[1], harbors[2], harbors[3], harbors[4], harbors[0]]
  notes: List<Text> = [
    "muffled the oars",
    "fetched {mate}",
    "loaded the {cheese}",
    "landed the {cheese}",
    "hid the money",
    "came home",
  ]
  spans = timetable(route, edit rng)
  stops =
    List.filled_by(route.size, at => Stop { harbor: route[at], span: spans[at], note: notes[at] })

  // You're seen with your mate at one of the two stops before the landing.
  early = stops[1 + rng.below(2)]
  (landing, late) = (stops[3], stops[4])
  mate_at_landing = Fact {
    span: Span.at(middle(landing.span)),
    whereabouts: :other_at(mate, landing.harbor),
  }

  early_sighting = sighting(seen_by[0], early.harbor, middle(early.span), [mate])
  late_sighting = sighting(seen_by[2], late.harbor, middle(late.span))
  evidence = with_witnesses_placed([
    sighting("the harbor watch", route[0], dusk),
    early_sighting,
    Entry { source: :witness(seen_by[1]), fact: mate_at_landing },
    late_sighting,
    sighting("the harbor watch", route[0], dawn),
  ])

  RealNight { stops, landing, cheese, evidence, early_sighting, late_sighting }
}

// The one lie that you've told before the interview starts.
pub fn RealNight.oath(self) -> Entry {
  Entry { source: :oath, fact: Fact { span: @landing.span, whereabouts: :not_at(@landing.harbor) } }
}

pub fn RealNight.opening_notebook(self) -> Notebook {
  claim result.entries == @evidence + [@oath()]

  opening = @evidence + [@oath()]
  var book = Notebook.new()
  for at, entry in opening {
    invariant book.entries == opening[..at]

    if book.write(entry) is not none { panic("the officer's own evidence clashes") }
  }

  book
}

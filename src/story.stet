// The invented night, pieced together from the notebook.
import unicode
import ./cast
import ./chart { Harbor }
import ./facts { Company, Fact, Whereabouts, conflict }
import ./notebook { Entry }
import ./smuggling { Stop }
import ./times { Span }
import ./wording { listed }

data Visit { harbor: Harbor, span: Span, entries: List<Entry> }

fn visit_in(entry: Entry) -> Visit? {
  :ashore(harbor, _) = entry.fact.whereabouts else return none
  Visit { harbor, span: entry.fact.span, entries: [entry] }
}

fn denies(entry: Entry, harbor: Harbor, span: Span) -> Bool {
  whereabouts = entry.fact.whereabouts
  entry.fact.span.overlaps(span) and (whereabouts is :at_sea or whereabouts == :not_at(harbor))
}

fn settings_in(entries: [Entry]) -> List<Text> {
  var settings = List<Text>()
  for setting in entries.filter_map(entry => entry.setting) {
    if not settings.any(other => unicode.equals_no_case(other, setting)) { settings.push(setting) }
  }

  settings
}

// Returns when this person was with you during a visit. They're taken to have stayed between two
// mentions, unless that would clash with one of `entries`.
fn spans_with(name: Text, visit: Visit, entries: [Entry]) -> List<Span> {
  var spans = List<Span>()
  for mention in visit.entries {
    if not cast.names_in([mention]).has(name) { continue }
    if edit spans.last() is some(last) {
      together: Whereabouts = :ashore(visit.harbor, Company { names: [name] })
      joined = Fact { span: last.joined(mention.fact.span), whereabouts: together }
      if entries.all(entry => conflict(joined, entry.fact) is none) {
        last = joined.span
        continue
      }
    }

    spans.push(mention.fact.span)
  }

  spans
}

// A name without times means the whole visit.
fn companion(name: Text, visit: Visit, entries: [Entry]) -> Text {
  spans = spans_with(name, visit, entries)
  if spans == [visit.span] { return name }
  "{name} ({spans.map(span => span.digits()).join(", ")})"
}

fn note(visit: Visit, entries: [Entry]) -> Text {
  var parts = settings_in(visit.entries)
  names = cast.names_in(visit.entries).map(name => companion(name, visit, entries))
  if not names.is_empty() { parts.push("with {listed(names)}") }
  parts.join(", ")
}

// Returns your stays ashore, in order. Between two mentions of one harbor you're taken to have
// stayed put, unless you said otherwise.
pub fn stops(entries: [Entry]) -> List<Stop> {
  var visits = List<Visit>()
  for next in entries.filter_map(visit_in).sorted_by(visit => visit.span.from) {
    if edit visits.last() is some(last) and last.harbor == next.harbor {
      joined = last.span.joined(next.span)
      if not entries.any(entry => denies(entry, next.harbor, joined)) {
        last.span = joined
        last.entries.extend(next.entries)
        continue
      }
    }

    visits.push(next)
  }

  visits.map(visit => Stop { harbor: visit.harbor, span: visit.span, note: note(visit, entries) })
}

table flavor(inventions: Size) -> Str {
  0..=4 => "Thin as whey, but it held."
  5..=8 => "A good firm story, with no holes."
  else  => "Ripe. They'll be telling it for years."
}

// Rates the story by how much of it was made up, since a bare one is easier to keep straight.
pub fn review(entries: [Entry]) -> Text {
  real_people = cast.names_in(entries.filter(entry => entry.source is :witness(_)))
  people = cast.names_in(entries).size - real_people.size
  places = Harbor.all.sum(
    harbor => settings_in(entries.filter(entry => entry.fact.harbor() == harbor)).size
  )
  "You made up {people.with_noun("person", "people")} and {places.with_noun("place", "places")}. {flavor(people + places)}"
}

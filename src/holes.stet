// The stretches of your night that the notebook doesn't account for.
import ./chart { Harbor, rowing_minutes }
import ./notebook { Entry }
import ./times { Minute, Span, dawn, dusk }

// Any more spare minutes than this make a hole.
pub const most_spare_minutes = 20

// `missing` runs from the first to the last minute in which the notebook has you in no harbor.
pub data Hole { missing: Span, spare_minutes: Int }

fn your_harbor(entries: [Entry], minute: Minute) -> Harbor? {
  for entry in entries {
    if entry.fact.whereabouts is :ashore(harbor, _) and entry.fact.span.covers(minute) {
      return harbor
    }
  }

  none
}

// Returns the holes in order of time. You're seen at dusk and at dawn, so each has two ends.
pub fn find(entries: [Entry]) -> List<Hole> {
  var holes = List<Hole>(), last_ashore: (Minute, Harbor)? = none
  for minute in dusk..=dawn {
    harbor = your_harbor(entries, minute) else continue
    if last_ashore is some((left, from)) {
      spare_minutes = minute - left - rowing_minutes(from, harbor)
      if spare_minutes > most_spare_minutes {
        holes.push(Hole { missing: Span { from: left + 1, until: minute - 1 }, spare_minutes })
      }
    }

    last_ashore = (minute, harbor)
  }

  holes
}

// Returns the hole with most spare minutes, or the earliest of equals.
pub fn widest(entries: [Entry]) -> Hole? { find(entries).min_by(hole => -hole.spare_minutes) }

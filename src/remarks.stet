// What the officer says as he writes a statement down. None of it is an accusation, and none of it
// gives an old answer away.
import random { Rng }
import ./cast
import ./chart { rowing_minutes }
import ./notebook { Entry }
import ./wording { as_he_says, capitalized, pick }

// A crossing with this many minutes to spare, or fewer, catches his eye.
const narrow_margin = 5

fn harbor_of_stay(entry: Entry) -> chart.Harbor? {
  if entry.fact.whereabouts is :ashore(harbor, _) { harbor } else { none }
}

fn is_narrow_crossing(a: Entry, b: Entry) -> Bool {
  (some(from), some(to)) = (harbor_of_stay(a), harbor_of_stay(b)) else return false
  from != to and a.fact.span.gap_to(b.fact.span) <= rowing_minutes(from, to) + narrow_margin
}

// Two harbors can each have an inn of one name, so this is no clash.
fn is_namesake(a: Entry, b: Entry) -> Bool {
  (some(first), some(second)) = (a.setting, b.setting) else return false
  first.equals_no_case_ascii(second) and a.fact.harbor() != b.fact.harbor()
}

// `earlier` is the notebook before this entry.
pub fn remark(entry: Entry, earlier: [Entry], edit rng: Rng) -> Text {
  if entry.fact.whereabouts is :at_sea { return "“Open water. How convenient.”" }
  if entry.fact.whereabouts is :not_at(_) { return "“No? My mistake, I'm sure.”" }
  if earlier.any(other => is_namesake(other, entry)) {
    return "“Two places of that name on one coast. Well, it's no crime.”"
  }

  known = cast.names_in(earlier)
  newcomer = cast.names_in([entry]).first_where(name => not known.has(name))
  is_retold =
    earlier.any(other => other.source is :answer(_) and other.fact.span.overlaps(entry.fact.span))
  if is_retold and newcomer is none {
    return pick(
      [
        "He turns back a few pages, and nods.",
        "He checks an old page, and looks a little disappointed.",
        "He runs a finger down his notes. It doesn't stop.",
      ],
      edit rng,
    )
  }

  if earlier.any(other => is_narrow_crossing(other, entry)) {
    return pick(
      ["“You must be a strong rower.”", "He walks his dividers across the chart. “Just.”"],
      edit rng,
    )
  }

  if newcomer is some(name) {
    said = capitalized(as_he_says(name))
    return pick(["“{said}.” He underlines it.", "“{said}. I'll remember that.”"], edit rng)
  }

  pick(
    [
      "He writes it down.",
      "His pen scratches.",
      "He sniffs the air, and writes it down.",
      "A mouse has taken an interest in your coat. He pretends not to see.",
    ],
    edit rng,
  )
}

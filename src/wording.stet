// Puts the notebook's entries, and the clashes between them, into words.
import random { Rng }
import unicode
import ./facts { Company, Person }
import ./notebook { Clash, Entry }
import ./times { Span, clock }

pub fn pick(choices: [Text], edit rng: Rng) -> Text { choices[rng.below(choices.size)] }

pub fn capitalized(text: Str) -> Text {
  first = text.chars.first() else return ""
  "{unicode.title_char(first)}{text[first.utf8_size()..]}"
}

// Returns a name as the officer says it, so that "my aunt" is "your aunt".
pub fn as_he_says(name: Str) -> Text {
  if name.strip_prefix("my ") is some(rest) { "your {rest}" } else { name }
}

pub fn listed(names: [Text]) -> Text {
  if names.size <= 2 { return names.join(" and ") }
  "{names[..names.size - 1].join(", ")} and {names[names.size - 1]}"
}

pub fn when(span: Span) -> Text {
  if span.from == span.until { return "at {clock(span.from)}" }
  "from {clock(span.from)} until {clock(span.until)}"
}

// Returns the end of a sentence, such as ", with Tom", or nothing if no company was mentioned.
pub fn with_whom(company: Company) -> Text {
  if company.names.is_empty() {
    return if company.is_everyone { ", alone" } else { "" }
  }

  ", with {listed(company.names)}{if company.is_everyone { " and nobody else" } else { "" }}"
}

pub fn aside(setting: Text?) -> Text {
  if setting is some(words) { " ({words})" } else { "" }
}

// Returns the entry as it stands in the notebook: in your voice if you said it, and else in his.
pub fn sentence(entry: Entry) -> Text {
  witness: Text? = if entry.source is :witness(name) { capitalized(name) } else { none }
  subject = if witness is some(name) { "{name} saw you" } else { "I was" }
  time = when(entry.fact.span)
  match entry.fact.whereabouts {
    :ashore(harbor, company) =>
      "{subject} at {harbor.title}{aside(entry.setting)} {time}{with_whom(company)}."
    :at_sea => "{subject} at sea {time}."
    :not_at(harbor) => {
      is_brief = entry.fact.span.from == entry.fact.span.until
      "{subject} not at {harbor.title} {if is_brief { "" } else { "at any time " }}{time}."
    }
    :other_at(other, harbor) => {
      start = if witness is some(name) and entry.placed_witness() is none {
        "{name} saw {other}"
      } else {
        "{capitalized(other)} was"
      }

      "{start} at {harbor.title}{aside(entry.setting)} {time}."
    }
  }
}

pub fn attribution(entry: Entry) -> Text {
  match entry.source {
    :witness(_) => "My evidence says:"
    :oath => "You swore this morning:"
    :answer(question) => "At question {question} you told me:"
  }
}

pub fn strike_notice(question: Int) -> Text { "He strikes out your answer to question {question}." }

fn who(person: Person) -> Text {
  if person is :named(name) { as_he_says(name) } else { "you" }
}

// Returns what the officer says after he has quoted both entries.
pub fn explanation(clash: Clash) -> Text {
  match clash.reason {
    :in_two_harbors(person, first, second, minute) =>
      "That puts {who(person)} at both {first.title} and {second.title} at {clock(minute)}."
    :too_far(person, crossing) => {
      allowed = crossing.allowed.with_noun("minute", "minutes")
      "It's {crossing.needed} minutes' row between {crossing.from.title} and {crossing.to.title}, and {who(person)} had {allowed}."
    }
    :ashore_and_at_sea(minute) => "That puts you both ashore and at sea at {clock(minute)}."
    :there_and_not_there(harbor, minute) =>
      "So at {clock(minute)} you were at {harbor.title}, and you weren't."
    :extra_companion(name, minute) =>
      "So at {clock(minute)} {as_he_says(name)} was with you, and wasn't."
  }
}

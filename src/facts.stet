// What a statement or a sighting says, and whether two of them can both be true.
import ./chart { Harbor, rowing_minutes }
import ./nights { can_both_be_true, Night, is_fair_reason, is_possible, is_true }
import ./times { Minute, Span }

pub type Person = you | named(Text)

// Who was with you. If `is_everyone` is false, others may have been there too.
pub data Company { names: List<Text> = [], is_everyone: Bool = false }

pub type Whereabouts =
  | ashore(Harbor, Company)  // You were in this harbor, and so was your company.
  | at_sea                   // You were in no harbor.
  | not_at(Harbor)           // You were anywhere else.
  | other_at(Text, Harbor)   // This person was in this harbor, with you or without.

// The whereabouts hold for every minute of the span.
pub data Fact { span: Span, whereabouts: Whereabouts }

// `needed` is the rowing time, and `allowed` is the minutes that two facts leave for it.
pub data Crossing { from: Harbor, to: Harbor, needed: Int, allowed: Int }

// Why two facts can't both be true. It has every name and number that the officer gives for that.
pub type Conflict =
  | in_two_harbors(Person, Harbor, Harbor, Minute)
  | too_far(Person, Crossing)
  | ashore_and_at_sea(Minute)
  | there_and_not_there(Harbor, Minute)
  | extra_companion(Text, Minute)  // One fact has them with you, and the other rules them out.

pub fn Fact.harbor(self) -> Harbor? {
  match @whereabouts {
    :ashore(harbor, _) | :other_at(_, harbor) => harbor
    :at_sea | :not_at(_) => none
  }
}

// Returns whether the fact puts this person in its harbor.
fn Fact.places(self, name: Str) -> Bool {
  match @whereabouts {
    :ashore(_, company) => company.names.any(each => each == name)
    :other_at(other, _) => other == name
    :at_sea | :not_at(_) => false
  }
}

// Returns someone whom both facts put in a harbor.
fn person_in_both(a: Fact, b: Fact) -> Person? {
  match a.whereabouts {
    :ashore(_, company) => {
      if b.whereabouts is :ashore(_, _) { return :you }
      :named(try company.names.first_where(name => b.places(name)))
    }
    :other_at(name, _) if b.places(name) => :named(name)
    else => none
  }
}

fn travel_conflict(a: Fact, b: Fact) -> Conflict? {
  (from, to) = (try a.harbor(), try b.harbor())
  (needed, allowed) = (rowing_minutes(from, to), a.span.gap_to(b.span))
  if allowed >= needed { return none }

  person = try person_in_both(a, b)
  if a.span.first_shared_minute(b.span) is some(minute) {
    :in_two_harbors(person, from, to, minute)
  } else {
    :too_far(person, Crossing { from, to, needed, allowed })
  }
}

// Returns how `denial` rules out something that `visit` says of the same minute.
fn denial_conflict(visit: Fact, denial: Fact) -> Conflict? {
  :ashore(harbor, company) = visit.whereabouts else return none
  minute = try visit.span.first_shared_minute(denial.span)
  match denial.whereabouts {
    :at_sea => :ashore_and_at_sea(minute)
    :not_at(denied) if denied == harbor => :there_and_not_there(harbor, minute)
    :ashore(_, listed) if listed.is_everyone =>
      :extra_companion(try company.names.first_where(name => not listed.names.has(name)), minute)
    else => none
  }
}

pub fn conflict(a: Fact, b: Fact) -> Conflict? {
  claim if result is not none { not can_both_be_true(a, b) }
  claim if result is some(reason) { is_fair_reason(reason, a, b) }

  travel_conflict(a, b) else denial_conflict(a, b) else denial_conflict(b, a)
}

// What it means for facts to be true together. The officer's reasoning is proved against this
// module, so it must never call that reasoning.
import ./chart { Harbor, rowing_minutes }
import ./facts { Conflict, Fact, Person }
import ./times { Minute }

// One person in one harbor, for these minutes.
pub spec data Stay { person: Person, harbor: Harbor, from: Int, until: Int }

// Someone at your side, for these minutes.
pub spec data Meeting { name: Text, from: Int, until: Int }

// All that happened in one night. Whoever isn't in a harbor is at sea.
pub spec data Night { stays: List<Stay>, meetings: List<Meeting> }

pub spec fn is_at(night: Night, person: Person, harbor: Harbor, minute: Int) -> Bool {
  any stay in night.stays {
    stay.person == person and stay.harbor == harbor and stay.from <= minute <= stay.until
  }
}

pub spec fn is_with_you(night: Night, name: Text, minute: Int) -> Bool {
  any meeting in night.meetings {
    meeting.name == name and meeting.from <= minute <= meeting.until
  }
}

// Nobody gets from one harbor to another in less than the rowing time.
pub spec fn is_possible(night: Night) -> Bool {
  every person: Person {
    every from: Harbor {
      every to: Harbor {
        every left: Minute {
          every arrived: Minute {
            if left <= arrived
                and is_at(night, person, from, left)
                and is_at(night, person, to, arrived) {
              arrived - left >= rowing_minutes(from, to)
            }
          }
        }
      }
    }
  }
}

pub spec fn is_true_at(fact: Fact, night: Night, minute: Int) -> Bool {
  match fact.whereabouts {
    :ashore(harbor, company) => is_at(night, :you, harbor, minute)
      and every name in company.names {
        is_with_you(night, name, minute) and is_at(night, :named(name), harbor, minute)
      }
      and every name: Text {
        if company.is_everyone and is_with_you(night, name, minute) { company.names.has(name) }
      }
    :at_sea => every harbor: Harbor { not is_at(night, :you, harbor, minute) }
    :not_at(harbor) => not is_at(night, :you, harbor, minute)
    :other_at(name, harbor) => is_at(night, :named(name), harbor, minute)
  }
}

pub spec fn is_true(fact: Fact, night: Night) -> Bool {
  every minute in fact.span.from..=fact.span.until { is_true_at(fact, night, minute) }
}

pub spec fn can_both_be_true(a: Fact, b: Fact) -> Bool {
  any night: Night {
    is_possible(night) and is_true(a, night) and is_true(b, night)
  }
}

// A fact says something if that's so in every night in which the fact is true.
spec fn says_at(fact: Fact, person: Person, harbor: Harbor, minute: Int) -> Bool {
  every night: Night {
    if is_true(fact, night) { is_at(night, person, harbor, minute) }
  }
}

spec fn says_not_at(fact: Fact, harbor: Harbor, minute: Int) -> Bool {
  every night: Night {
    if is_true(fact, night) { not is_at(night, :you, harbor, minute) }
  }
}

spec fn says_with(fact: Fact, name: Text, minute: Int) -> Bool {
  every night: Night {
    if is_true(fact, night) { is_with_you(night, name, minute) }
  }
}

spec fn says_without(fact: Fact, name: Text, minute: Int) -> Bool {
  every night: Night {
    if is_true(fact, night) { not is_with_you(night, name, minute) }
  }
}

spec fn says_ashore(fact: Fact, minute: Int) -> Bool {
  fact.whereabouts is :ashore(harbor, _) and says_at(fact, :you, harbor, minute)
}

spec fn says_at_sea(fact: Fact, minute: Int) -> Bool {
  every harbor: Harbor { says_not_at(fact, harbor, minute) }
}

// All that the reason tells the player is said by the two facts, or by the rowing times.
pub spec fn is_fair_reason(reason: Conflict, a: Fact, b: Fact) -> Bool {
  match reason {
    :in_two_harbors(person, first, second, minute) =>
      first != second and says_at(a, person, first, minute) and says_at(b, person, second, minute)
    :too_far(person, crossing) => {
      // The time allowed runs from the last minute of one fact to the first minute of the other.
      is_in_order = a.span.until < b.span.from
      in_a = if is_in_order { a.span.until } else { a.span.from }
      in_b = if is_in_order { b.span.from } else { b.span.until }
      says_at(a, person, crossing.from, in_a)
        and says_at(b, person, crossing.to, in_b)
        and crossing.allowed == (if is_in_order { in_b - in_a } else { in_a - in_b })
        and crossing.needed == rowing_minutes(crossing.from, crossing.to)
        and 0 < crossing.allowed < crossing.needed
    }
    :ashore_and_at_sea(minute) => says_ashore(a, minute) and says_at_sea(b, minute)
      or says_ashore(b, minute) and says_at_sea(a, minute)
    :there_and_not_there(harbor, minute) => says_at(a, :you, harbor, minute)
        and says_not_at(b, harbor, minute)
      or says_at(b, :you, harbor, minute) and says_not_at(a, harbor, minute)
    :extra_companion(name, minute) => says_with(a, name, minute) and says_without(b, name, minute)
      or says_with(b, name, minute) and says_without(a, name, minute)
  }
}

// What it means for facts to be true together. The officer's reasoning is proved against this
// module, so it must never call that reasoning.
import ./chart { Harbor, rowing_minutes }
import ./facts { Fact, Person }
import ./times { Minute }

// One person in one harbor, for these minutes.
pub spec data Stay { person: Person, harbor: Harbor, from: Int, until: Int }

// Someone at your side, for these minutes.
pub spec data Meeting { name: Text, from: Int, until: Int }

// All that happened in one night. Whoever isn't in a harbor is at sea.
pub spec data Night { stays: List<Stay>, meetings: List<Meeting> }

pub spec fn is_at(night: Night, person: Person, harbor: Harbor, minute: Int) -> Bool {
  any stay in night.stays {
    stay.person == person and stay.harbor == harbor and stay.from <= minute <= stay.until
  }
}

pub spec fn is_with_you(night: Night, name: Text, minute: Int) -> Bool {
  any meeting in night.meetings {
    meeting.name == name and meeting.from <= minute <= meeting.until
  }
}

// Nobody gets from one harbor to another in less than the rowing time.
pub spec fn is_possible(night: Night) -> Bool {
  every person: Person {
    every from: Harbor {
      every to: Harbor {
        every left: Minute {
          every arrived: Minute {
            if left <= arrived
                and is_at(night, person, from, left)
                and is_at(night, person, to, arrived) {
              arrived - left >= rowing_minutes(from, to)
            }
          }
        }
      }
    }
  }
}

pub spec fn is_true_at(fact: Fact, night: Night, minute: Int) -> Bool {
  match fact.whereabouts {
    :ashore(harbor, company) => is_at(night, :you, harbor, minute)
      and every name in company.names {
        is_with_you(night, name, minute) and is_at(night, :named(name), harbor, minute)
      }
      and every name: Text {
        if company.is_everyone and is_with_you(night, name, minute) { company.names.has(name) }
      }
    :at_sea => every harbor: Harbor { not is_at(night, :you, harbor, minute) }
    :not_at(harbor) => not is_at(night, :you, harbor, minute)
    :other_at(name, harbor) => is_at(night, :named(name), harbor, minute)
  }
}

pub spec fn is_true(fact: Fact, night: Night) -> Bool {
  every minute in fact.span.from..=fact.span.until { is_true_at(fact, night, minute) }
}

pub spec fn can_both_be_true(a: Fact, b: Fact) -> Bool {
  any night: Night {
    is_possible(night) and is_true(a, night) and is_true(b, night)
  }
}

// Proves that if no two entries clash, some night makes them all true. In that night, everyone is
// ashore just when an entry says so, and at sea for the rest of it.
part of notebook

spec fn puts(fact: Fact, person: Person, harbor: Harbor, minute: Int) -> Bool {
  fact.span.from <= minute <= fact.span.until and match fact.whereabouts {
    :ashore(at, company) =>
      at == harbor and (person is :you or (person is :named(name) and company.names.has(name)))
    :other_at(name, at) => at == harbor and person == :named(name)
    :at_sea | :not_at(_) => false
  }
}

spec fn joins(fact: Fact, name: Text, minute: Int) -> Bool {
  fact.span.from <= minute <= fact.span.until
    and fact.whereabouts is :ashore(_, company)
    and company.names.has(name)
}

spec fn stays_in(fact: Fact) -> [Stay] {
  (from, until) = (fact.span.from, fact.span.until)
  match fact.whereabouts {
    :ashore(harbor, company) => [Stay { person: :you, harbor, from, until }]
      + company.names.map(name => Stay { person: :named(name), harbor, from, until })
    :other_at(name, harbor) => [Stay { person: :named(name), harbor, from, until }]
    :at_sea | :not_at(_) => []
  }
}

spec fn meetings_in(fact: Fact) -> [Meeting] {
  :ashore(_, company) = fact.whereabouts else return []
  company.names.map(name => Meeting { name, from: fact.span.from, until: fact.span.until })
}

spec fn night_of(entries: [Entry]) -> Night {
  claim every person: Person {
    every harbor: Harbor {
      every minute: Minute {
        is_at(result, person, harbor, minute)
          == any entry in entries { puts(entry.fact, person, harbor, minute) }
      }
    }
  }

  claim every name: Text {
    every minute: Minute {
      is_with_you(result, name, minute) == any entry in entries { joins(entry.fact, name, minute) }
    }
  }

  last = entries.last() else return Night { stays: [], meetings: [] }
  rest = night_of(entries[..entries.size - 1])
  Night {
    stays: rest.stays + stays_in(last.fact),
    meetings: rest.meetings + meetings_in(last.fact),
  }
}

spec fn agree(entries: [Entry]) -> Bool {
  every a in entries {
    every b in entries { conflict(a.fact, b.fact) is none }
  }
}

proof fn leaves_time_to_row(
  a: Fact,
  b: Fact,
  person: Person,
  from: Harbor,
  to: Harbor,
  left: Minute,
  arrived: Minute,
) {
  require conflict(a, b) is none, left <= arrived
  require puts(a, person, from, left), puts(b, person, to, arrived)
  claim arrived - left >= rowing_minutes(from, to)
}

proof fn crossing_is_possible(
  entries: [Entry],
  person: Person,
  from: Harbor,
  to: Harbor,
  left: Minute,
  arrived: Minute,
) {
  require agree(entries), left <= arrived
  require is_at(night_of(entries), person, from, left),
    is_at(night_of(entries), person, to, arrived)
  claim arrived - left >= rowing_minutes(from, to)

  if entries.first_where(entry => puts(entry.fact, person, from, left)) is some(a) {
    if entries.first_where(entry => puts(entry.fact, person, to, arrived)) is some(b) {
      leaves_time_to_row(a.fact, b.fact, person, from, to, left, arrived)
    }
  }
}

proof fn entry_is_true_at(entries: [Entry], entry: Entry, minute: Minute) {
  require agree(entries), entries.has(entry), entry.fact.span.covers(minute)
  claim is_true_at(entry.fact, night_of(entries), minute)

  match entry.fact.whereabouts {
    :ashore(harbor, company) => {
      prove every other in entries {
        every name: Text {
          if company.is_everyone and joins(other.fact, name, minute) { company.names.has(name) }
        }
      }
    }
    :at_sea => {
      prove every other in entries {
        every harbor: Harbor { not puts(other.fact, :you, harbor, minute) }
      }
    }
    :not_at(harbor) => {
      prove every other in entries { not puts(other.fact, :you, harbor, minute) }
    }
    :other_at(name, harbor) => {}
  }
}

proof fn agreeing_entries_can_be_true(entries: [Entry]) {
  require agree(entries)
  claim can_all_be_true(entries)

  night = night_of(entries)
  prove every person: Person {
    every from: Harbor {
      every to: Harbor {
        every left: Minute {
          every arrived: Minute {
            if left <= arrived
                and is_at(night, person, from, left)
                and is_at(night, person, to, arrived) {
              arrived - left >= rowing_minutes(from, to)
            }
          }
        }
      }
    }
  } by {
    crossing_is_possible(entries, person, from, to, left, arrived)
  }

  prove every entry in entries {
    every minute in entry.fact.span.from..=entry.fact.span.until {
      is_true_at(entry.fact, night, minute)
    }
  } by {
    entry_is_true_at(entries, entry, minute)
  }
}

proof fn agreeing_pair_can_be_true(a: Entry, b: Entry) {
  require conflict(a.fact, b.fact) is none
  claim can_both_be_true(a.fact, b.fact)

  agreeing_entries_can_be_true([a, b])
}

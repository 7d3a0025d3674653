// The stretches of your night that the notebook doesn't account for.
import ./chart { Harbor, rowing_minutes }
import ./facts { Company, Fact, conflict }
import ./nights { Night, is_at, is_possible, is_true }
import ./notebook { Entry, can_all_be_true }
import ./times { Minute, Span, dawn, dusk }

// Any more spare minutes than this make a hole.
pub const most_spare_minutes = 20

// `missing` runs from the first to the last minute in which the notebook has you in no harbor.
pub data Hole { missing: Span, spare_minutes: Int }

spec fn has_you_at(entries: [Entry], harbor: Harbor, minute: Int) -> Bool {
  any entry in entries {
    entry.fact.whereabouts is :ashore(at, _)
      and at == harbor
      and entry.fact.span.from <= minute <= entry.fact.span.until
  }
}

pub spec fn has_you_nowhere(entries: [Entry], minute: Int) -> Bool {
  every harbor: Harbor { not has_you_at(entries, harbor, minute) }
}

// From your last minute ashore to your next, more than 20 minutes pass that the row doesn't need.
pub spec fn is_hole(hole: Hole, entries: [Entry]) -> Bool {
  (left, back) = (hole.missing.from - 1, hole.missing.until + 1)
  hole.spare_minutes > 20
    and every minute in left + 1..back { has_you_nowhere(entries, minute) }
    and any from: Harbor, to: Harbor {
      has_you_at(entries, from, left)
        and has_you_at(entries, to, back)
        and hole.spare_minutes == back - left - rowing_minutes(from, to)
    }
}

pub spec fn has_no_hole(entries: [Entry]) -> Bool {
  every hole: Hole { not is_hole(hole, entries) }
}

spec fn has_one_harbor_at_a_time(entries: [Entry]) -> Bool {
  every a: Harbor, b: Harbor, minute: Minute {
    if has_you_at(entries, a, minute) and has_you_at(entries, b, minute) { a == b }
  }
}

proof fn nobody_is_in_two_harbors(entries: [Entry]) {
  claim if can_all_be_true(entries) { has_one_harbor_at_a_time(entries) }
}

fn your_harbor(entries: [Entry], minute: Minute) -> Harbor? {
  claim if result is some(harbor) {
    has_you_at(entries, harbor, minute)
  } else {
    has_you_nowhere(entries, minute)
  }

  for entry in entries {
    if entry.fact.whereabouts is :ashore(harbor, _) and entry.fact.span.covers(minute) {
      return harbor
    }
  }

  none
}

// Returns the holes in order of time. You're seen at dusk and at dawn, so each has two ends.
pub fn find(entries: [Entry]) -> List<Hole> {
  claim every hole in result { is_hole(hole, entries) }
  claim if can_all_be_true(entries) {
    every hole: Hole {
      if is_hole(hole, entries) { result.has(hole) }
    }
  }

  claim every a in 0..result.size, b in a + 1..result.size {
    result[a].missing.from < result[b].missing.from
  }

  proof nobody_is_in_two_harbors(entries)
  var holes = List<Hole>(), last_ashore: (Minute, Harbor)? = none
  for minute in dusk..dawn + 1 {
    invariant if last_ashore is some((left, from)) {
      left < minute
        and has_you_at(entries, from, left)
        and every since in left + 1..minute { has_you_nowhere(entries, since) }
        and every hole in holes { hole.missing.until < left }
    } else {
      holes.is_empty() and every earlier in dusk..minute { has_you_nowhere(entries, earlier) }
    }

    invariant if has_one_harbor_at_a_time(entries) {
      every hole: Hole {
        if is_hole(hole, entries) and hole.missing.until + 1 < minute { holes.has(hole) }
      }
    }

    harbor = your_harbor(entries, minute) else continue
    if last_ashore is some((left, from)) {
      spare_minutes = minute - left - rowing_minutes(from, harbor)
      if spare_minutes > most_spare_minutes {
        holes.push(Hole { missing: Span { from: left + 1, until: minute - 1 }, spare_minutes })
      }
    }

    last_ashore = (minute, harbor)
  }

  holes
}

// Returns the hole with most spare minutes, or the earliest of equals.
pub fn widest(entries: [Entry]) -> Hole? {
  claim if result is some(hole) { is_hole(hole, entries) }
  claim if can_all_be_true(entries) {
    every other: Hole {
      if is_hole(other, entries) {
        result is some(hole)
          and (other.spare_minutes < hole.spare_minutes
            or other.spare_minutes == hole.spare_minutes
              and hole.missing.from <= other.missing.from)
      }
    }
  }

  find(entries).min_by(hole => -hole.spare_minutes)
}

// One minute ashore, which is the least that can go towards filling a hole.
data Call { harbor: Harbor, minute: Minute }

fn Call.fact(self) -> Fact {
  Fact { span: Span.at(@minute), whereabouts: :ashore(@harbor, Company {}) }
}

fn Call.spare_minutes_to(self, next: Call) -> Int {
  next.minute - @minute - rowing_minutes(@harbor, next.harbor)
}

// Returns the calls that clash with no entry, in order of time, from the minute before the hole to
// the minute after it.
fn open_calls(hole: Hole, entries: [Entry]) -> List<Call> {
  var calls = List<Call>()
  for minute in hole.missing.from - 1..=hole.missing.until + 1 {
    calls.append(Harbor.all.map(harbor => Call { harbor, minute }))
  }

  calls.filter(call => entries.all(entry => conflict(entry.fact, call.fact()) is none))
}

// Returns whether this statement has you so long at sea that stays on each side of it could leave
// a hole in which every stay would clash.
pub fn could_block_a_hole(statement: Entry, others: [Entry]) -> Bool {
  if statement.fact.whereabouts is not :at_sea { return false }
  sea = statement.fact.span
  hole = find(others).first_where(each => each.missing.contains(sea)) else return false
  calls = open_calls(hole, others + [statement])

  // You can stay on in a harbor until its last call before the sea, or come at its first after it.
  lasts = Harbor.all.filter_map(
    harbor => calls.filter(call => call.harbor == harbor and call.minute < sea.from).last()
  )
  firsts = Harbor.all.filter_map(
    harbor => calls.filter(call => call.harbor == harbor and call.minute > sea.until).first()
  )
  lasts.any(left => firsts.any(back => is_blocked(left, back, calls)))
}

// Returns whether there's a hole between two calls, and none of `calls` fits into it.
fn is_blocked(left: Call, back: Call, calls: [Call]) -> Bool {
  left.spare_minutes_to(back) > most_spare_minutes
    and not calls.any(
      call => left.minute < call.minute < back.minute
        and left.spare_minutes_to(call) >= 0
        and call.spare_minutes_to(back) >= 0
    )
}

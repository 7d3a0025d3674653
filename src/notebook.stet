// The officer's notebook. It holds his evidence and your statements, and takes no entry that
// clashes with another.
part proofs/notebook

import ./chart { Harbor, rowing_minutes }
import ./facts { Conflict, Fact, Person, conflict }
import ./nights {
  Meeting, Night, Stay, can_both_be_true, is_at, is_fair_reason, is_possible, is_true, is_true_at,
  is_with_you,
}
import ./times { Minute }

pub type Source =
  | witness(Text)  // Someone saw it.
  | oath           // You swore it before the interview.
  | answer(Int)    // You said it in answer to the question with this number.

// `setting` is the player's own description of the place, such as "the Drowned Rat".
pub data Entry { source: Source, fact: Fact, setting: Text? = none }

// Returns the witness's name, if the entry says only where he was himself.
pub fn Entry.placed_witness(self) -> Text? {
  (:witness(name), :other_at(placed, _)) = (@source, @fact.whereabouts) else return none
  if placed == name { name } else { none }
}

pub data Clash { earlier: Entry, later: Entry, reason: Conflict }

pub spec fn can_all_be_true(entries: [Entry]) -> Bool {
  any night: Night {
    is_possible(night) and every entry in entries { is_true(entry.fact, night) }
  }
}

// Whoever saw something in a harbor is written down as having been there.
pub spec fn places_witnesses(entries: [Entry]) -> Bool {
  every seen in entries {
    if seen.source is :witness(name) and seen.fact.harbor() is some(harbor) {
      any entry in entries {
        entry.fact == Fact { span: seen.fact.span, whereabouts: :other_at(name, harbor) }
      }
    }
  }
}

// The clash quotes the first of the entries that can't be true along with the new statement.
pub spec fn is_first_clash(clash: Clash, entries: [Entry]) -> Bool {
  not can_both_be_true(clash.earlier.fact, clash.later.fact) and any at in 0..entries.size {
    entries[at] == clash.earlier
      and every before in 0..at { can_both_be_true(entries[before].fact, clash.later.fact) }
  }
}

pub type Notebook { pub readonly entries: List<Entry> = [] }
  claim can_all_be_true(@entries)

pub fn Notebook.new() -> Notebook {
  proof agreeing_entries_can_be_true([])
  Notebook {}
}

// Adds the entry, or else returns its clash with the earliest entry that it can't stand beside.
pub fn Notebook.write(edit self, entry: Entry) -> Clash? {
  claim (result is none) == can_all_be_true(old @entries + [entry])
  claim @entries == if result is none { old @entries + [entry] } else { old @entries }
  claim if result is some(clash) { clash.later == entry and is_first_clash(clash, @entries) }
  claim if result is some(clash) { is_fair_reason(clash.reason, clash.earlier.fact, entry.fact) }

  for at, earlier in @entries {
    if conflict(earlier.fact, entry.fact) is some(reason) {
      prove every before in 0..at { can_both_be_true(@entries[before].fact, entry.fact) } by {
        agreeing_pair_can_be_true(@entries[before], entry)
      }

      return Clash { earlier, later: entry, reason }
    }
  }

  proof agreeing_entries_can_be_true(@entries + [entry])
  @entries.push(entry)
  none
}

pub spec fn without(question: Int, entries: [Entry]) -> [Entry] {
  entries.filter(entry => entry.source != :answer(question))
}

// Removes your answer to this question, as if it had never been given.
pub fn Notebook.strike_out(edit self, question: Int) {
  claim @entries == without(question, old @entries)

  @entries.retain(entry => entry.source != :answer(question))
}

// Any one entry could be true by itself, so both halves of a clash are needed.
pub proof fn no_entry_is_impossible_alone(entry: Entry) {
  claim can_all_be_true([entry])

  agreeing_entries_can_be_true([entry])
}

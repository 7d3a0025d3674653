// Answers for night 7, on which most tests of whole interviews are played.

fn alibi_with(companion: Str) -> Text { "Culver until 2 with only {companion}" }

const at_early_sighting = "the inn until 11 with only Silas"
const at_late_sighting = "the chapel until 3:10 alone"

// After these, the officer's question 7 asks who was with you at 1:55am, and that was just
// `companion`.
pub fn officers_first_six(companion: Str = "Tom") -> List<Text> {
  [alibi_with(companion), at_early_sighting, "at sea", at_late_sighting, "Brackby", "at sea"]
}

// After these, the Inspector asks about his first hole. The rest of this file follows them.
pub const inspectors_first_three: List<Text> = [
  alibi_with("Tom"),
  at_early_sighting,
  at_late_sighting,
]

// These fill every hole.
pub const five_stays: List<Text> = [
  "Brackby from 11:05 until 12:05 with Ann",
  "Culver from 12:30 until 1:30 with Dick",
  "Fulmar from 9:05 until 10:05 with Bess",
  "Dunlin from 3:15 until 4:10 with Cole",
  "Dunlin from 2:20 until 2:50 with Eve",
]

// This leaves no time to row from the inn of question 2.
pub const too_soon = "Culver from 11:10 until midnight with Ann"

// The second of these is too soon after both the inn and the first.
pub const too_soon_twice: List<Text> = [
  "Brackby from 11:05 until 11:10 with Ann",
  "Culver from 11:15 until midnight with Dick",
]

// These fill every hole once `too_soon` has replaced the inn.
pub const four_stays: List<Text> = [
  "Dunlin from 12:25 until 1:20 with Dick",
  "Fulmar from 9:05 until 10:05 with Bess",
  "Dunlin from 3:15 until 4:10 with Cole",
  "Dunlin from 2:20 until 2:50 with Eve",
]

test "yes and no" {
  expect agreement("Aye, I was") == true and agreement("no.") == false
  expect agreement(each("", "Culver", "nobody")) is none
}

test "an answer is a yes or a no just when all of it is" {
  ayes: List<Text> = ["yes", "Aye", "indeed", "I was", "that's right"]
  noes: List<Text> = ["no", "Nope", "never", "I wasn't", "I was not"]
  others: List<Text> = ["idea", "doubt", "mind", "or", "maybe", "at Dunlin", "I don't recall"]
  pieces = ayes + noes + others + ["sir"]
  for first in ayes[..3] + noes[..3] {
    for second in pieces {
      for third in pieces {
        side = if ayes.has(first) { ayes } else { noes }
        is_plain = [second, third].all(piece => side.has(piece) or piece == "sir")
        expect agreement("{first}, {second} {third}.")
          == if is_plain { some(ayes.has(first)) } else { none }
      }
    }
  }
}

// Each test shows a difference between two lists that look alike.
import ./cast { identify_all }
import ./phrase { Phrase, parse }

fn names(text: Str) -> List<Text> { parse(text, expects_names: true).names }

test "his needs a noun, but her and some can stand alone" {
  expect names("his singing teacher") == ["his singing teacher"]
  expect names("her singing teacher") fails :pronoun
  expect names("some singing teacher") == ["some"]
}

test "a name gets capitals after our or their, but not after his, her or some" {
  expect names("our cook, their cook, His cook, Her cook and Some cook")
    == ["Our Cook", "Their Cook", "his cook", "her cook", "some cook"]
}

test "part of a name can leave out our, but not their" {
  expect identify_all(["Ann"], ["Our Ann"]) == ["Our Ann"]
  expect identify_all(["Ann"], ["Their Ann"]) == ["Ann"]
}

test "the is ignored anywhere in a name, but a only at its start" {
  expect identify_all(["Tom the Baker", "a cook"], ["Tom Baker", "Cook"]) == ["Tom Baker", "Cook"]
  expect identify_all(["Tom A Baker"], ["Tom Baker"]) == ["Tom A Baker"]
}

test "til brings an end, but doesn't settle the words before it as till does" {
  expect parse("cul till 2", false) == Phrase { harbor: :culver, until: 300 }
  expect parse("cul til 2", false) == Phrase { setting: "cul", until: 300 }
  expect parse("from ten to one till 2", false) == Phrase { from: 230, until: 300 }
  expect parse("from ten to one til 2", false) == Phrase { setting: "to one", from: 60, until: 300 }
}

test "a pastime cuts a name, but doesn't make a number before it stand alone" {
  expect names("Tom dancing") == ["Tom"]
  expect parse("Three Dancing Bears", false) == Phrase { setting: "Three Dancing Bears" }
  expect parse("three in Culver", false) == Phrase { harbor: :culver, at: 360 }
}

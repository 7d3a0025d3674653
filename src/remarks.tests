import ./entries { stay }

fn remark_on(entry: Entry, earlier: Entry) -> Text {
  var rng = random.new(0)
  remark(entry, [earlier], edit rng)
}

test "he notices a new name, a narrow crossing and a namesake" {
  expect remark_on(stay(:culver, 200, names: ["my aunt"]), stay(:dunlin, 0))
    .starts_with("“Your aunt.")

  narrow = remark_on(stay(:culver, 25), stay(:dunlin, 0))
  expect narrow.contains("rower") or narrow.contains("dividers")
  expect remark_on(stay(:culver, 26), stay(:dunlin, 0))
    == remark_on(stay(:culver, 200), stay(:dunlin, 0))

  first_inn = Entry { ..stay(:dunlin, 0), setting: "the Inn" }
  expect remark_on(Entry { ..stay(:culver, 200), setting: "the inn" }, first_inn)
    .contains("no crime")
}

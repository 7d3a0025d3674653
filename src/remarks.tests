import ./facts { Company, Fact }
import ./times { Minute, Span }

fn said(harbor: chart.Harbor, minute: Minute, names: [Text] = []) -> Entry {
  fact = Fact { span: Span.at(minute), whereabouts: :ashore(harbor, Company { names }) }
  Entry { source: :answer(1), fact }
}

fn remark_on(entry: Entry, earlier: Entry) -> Text {
  var rng = random.new(0)
  remark(entry, [earlier], edit rng)
}

test "he notices a new name, a narrow crossing and a namesake" {
  expect remark_on(said(:culver, 200, ["my aunt"]), said(:dunlin, 0)).starts_with("“Your aunt.")

  narrow = remark_on(said(:culver, 25), said(:dunlin, 0))
  expect narrow.contains("rower") or narrow.contains("dividers")
  expect remark_on(said(:culver, 26), said(:dunlin, 0))
    == remark_on(said(:culver, 200), said(:dunlin, 0))

  first_inn = Entry { ..said(:dunlin, 0), setting: "the Inn" }
  expect remark_on(Entry { ..said(:culver, 200), setting: "the inn" }, first_inn)
    .contains("no crime")
}

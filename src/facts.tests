fn you_at(harbor: Harbor, span: Span, company: Company = Company {}) -> Fact {
  Fact { span, whereabouts: :ashore(harbor, company) }
}

fn tom_at(harbor: Harbor, span: Span) -> Fact {
  Fact { span, whereabouts: :other_at("Tom", harbor) }
}

const first_hour = Span { from: 0, until: 60 }

test "a crossing can be made to the minute, and no quicker" {
  start = you_at(:ashwick, first_hour)
  expect conflict(start, you_at(:brackby, Span.at(85))) is none
  expect conflict(start, you_at(:brackby, Span.at(84)))
    == :too_far(:you, Crossing { from: :ashwick, to: :brackby, needed: 25, allowed: 24 })
  expect conflict(you_at(:brackby, Span.at(84)), start)
    == :too_far(:you, Crossing { from: :brackby, to: :ashwick, needed: 25, allowed: 24 })
}

test "a companion has to row too, but can be elsewhere if he isn't with you" {
  with_tom = you_at(:ashwick, first_hour, Company { names: ["Tom"] })
  expect conflict(with_tom, tom_at(:fulmar, Span.at(79)))
    == :too_far(:named("Tom"), Crossing { from: :ashwick, to: :fulmar, needed: 20, allowed: 19 })
  expect conflict(with_tom, tom_at(:fulmar, Span.at(80))) is none
  expect conflict(you_at(:ashwick, first_hour), tom_at(:fulmar, first_hour)) is none
}

test "different companions clash only if one list was said to be everyone" {
  with_tom = you_at(:culver, first_hour, Company { names: ["Tom"] })
  expect conflict(with_tom, you_at(:culver, first_hour, Company { names: ["Ann"] })) is none

  only_ann = Company { names: ["Ann"], is_everyone: true }
  expect conflict(with_tom, you_at(:culver, Span.at(60), only_ann)) == :extra_companion("Tom", 60)
  expect conflict(with_tom, you_at(:culver, Span.at(61), only_ann)) is none
}

test "you can be alone in the same harbor as someone else" {
  alone = you_at(:culver, first_hour, Company { is_everyone: true })
  expect conflict(alone, tom_at(:culver, first_hour)) is none
}

test "a denial rules out just its own harbor and minutes" {
  denial = Fact { span: first_hour, whereabouts: :not_at(:dunlin) }
  expect conflict(denial, you_at(:dunlin, Span.at(60))) == :there_and_not_there(:dunlin, 60)
  expect conflict(denial, you_at(:dunlin, Span.at(61))) is none
  expect conflict(denial, you_at(:culver, first_hour)) is none

  rowing = Fact { span: first_hour, whereabouts: :at_sea }
  expect conflict(you_at(:culver, Span.at(0)), rowing) == :ashore_and_at_sea(0)
  expect conflict(denial, rowing) is none
}

import ./chart { Harbor }
import ./liar { Liar }

fn alibi_harbor(game: Interview) -> Harbor {
  Harbor.all.first_where(harbor => harbor != game.real.landing.harbor)
    else panic("there's one harbor")
}

test "a liar who keeps to one possible story always survives" {
  for seed in 0..300 {
    var game = Interview.new(seed)
    Liar.new(game.real, seed).play(edit game)
    expect game.stage is :cleared and game.number == agenda.size
  }
}

test "telling the truth clashes with the oath" (seed: Int) {
  var game = Interview.new(seed)
  game.answer("{game.real.landing.harbor.title} for 5 minutes with Tom")
  expect game.stage is :accused(clash) and clash.earlier == game.real.oath()
}

test "your mate was seen at the landing, so can't be your witness" (seed: Int) {
  var game = Interview.new(seed)
  mate = cast.names_in(game.real.evidence)[0]
  game.answer("{alibi_harbor(game).title} for 0 minutes with {mate.lower_ascii()}")
  expect game.stage is :accused(clash)
    and clash.earlier.fact.whereabouts == :other_at(mate, game.real.landing.harbor)
}

test "an answer can be taken back until it's written down" {
  var game = Interview.new(1)
  game.answer(game.real.landing.harbor.title)
  game.start_over()
  game.answer("{alibi_harbor(game).title} for 5 minutes with Tom")
  expect game.number == 2
}

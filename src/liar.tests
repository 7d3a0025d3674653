// A player for tests, who invents a whole night before the interview and answers only from that.
// It works from the rowing times alone, and uses none of the officer's reasoning.
import random
import ./chart { Harbor, rowing_minutes }
import ./draft { Draft }
import ./interview { Interview }
import ./smuggling { RealNight }
import ./times { Span, clock }

data Scene { harbor: Harbor, span: Span, companion: Text?, setting: Text }

pub type Liar { scenes: List<Scene> }

const inventions: List<(Text, Text)> = [
  ("Old Tom", "the Drowned Rat"),
  ("my aunt", "the chapel"),
  ("Captain Quill", "the rope walk"),
]

// The story keeps to the real night, except that it swaps the landing for some other harbor, and
// stays there for every minute that the rowing times allow. `flourish` ends each made-up name.
pub fn Liar.new(real: RealNight, seed: Int, flourish: Str = "") -> Liar {
  var rng = random.new(seed)
  elsewhere = Harbor.all.filter(harbor => harbor != real.landing.harbor)
  harbor = elsewhere[rng.below(elsewhere.size)]
  var scenes = real.stops.map(stop => {
    (name, setting) = inventions[rng.below(inventions.size)]
    Scene {
      harbor: stop.harbor,
      span: stop.span,
      companion: if rng.chance(0.6) { some(name + flourish) } else { none },
      setting: setting + flourish,
    }
  })

  early = real.early_sighting.fact
  for edit scene in scenes {
    if scene.span.overlaps(early.span) and early.whereabouts is :ashore(_, company) {
      // The mate has to be let go in time to be seen at the landing.
      (scene.companion, scene.span) =
        (company.names[0], Span { ..scene.span, until: early.span.from })
    }
  }

  scenes[2].span = Span { ..scenes[2].span, until: smuggling.middle(real.stops[2].span) }
  scenes[4].span = Span { ..scenes[4].span, from: real.late_sighting.fact.span.from }

  // Two scenes in one harbor mustn't share a minute, since their company differs.
  from = scenes[2].span.until + max(1, rowing_minutes(scenes[2].harbor, harbor))
  until = scenes[4].span.from - max(1, rowing_minutes(harbor, scenes[4].harbor))
  scenes[3] = Scene {
    harbor,
    span: Span { from, until },
    companion: "the vicar{flourish}",
    setting: "the vestry{flourish}",
  }

  Liar { scenes }
}

fn Liar.scene_for(self, draft: Draft) -> Scene? {
  if draft.span() is some(span) {
    return @scenes.first_where(scene => scene.span.covers(span.from))
  }

  @scenes.first_where(scene => scene.companion == draft.company.names.first())
}

pub fn Liar.reply(self, game: Interview) -> Text {
  :asking(_, draft) = game.stage else panic("the interview is over")
  scene = @scene_for(draft) else return "at sea"
  match draft.next_blank() else panic("nothing was asked") {
    :place => scene.harbor.title
    :setting => scene.setting
    :time | :start => clock(scene.span.from)
    :end => "from {clock(scene.span.from)} until {clock(scene.span.until)}"
    :company | :witness => scene.companion else "alone"
    :agreement => if draft.place == :harbor(scene.harbor) { "yes" } else { "no" }
  }
}

// Answers until the verdict, or until the question with this number has been put.
pub fn Liar.play(self, edit game: Interview, stop_at: Int? = none) {
  while game.stage is :asking(_, _) and game.number != stop_at { game.answer(@reply(game)) }
}

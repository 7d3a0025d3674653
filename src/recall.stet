// Questions that come back to an old answer from a new angle. Each has a safe answer, which is to
// say the same as before.
import random { Rng }
import ./chart { Harbor }
import ./draft { Draft, Question }
import ./facts { Company }
import ./notebook { Entry }
import ./smuggling { time_step }
import ./times { Minute, Span, clock }
import ./wording { as_he_says, pick }

// The transcript shows this many questions before the current one. The rest have scrolled away.
pub const questions_in_sight = 2

pub table Angle     | needs_companion: Bool {
  harbor_again      | false
  company_again     | false
  companions_harbor | true
  companions_time   | true
  leading           | false
}

// A stay ashore that the player has told him about.
data Scene { harbor: Harbor, span: Span, company: Company, setting: Text? }

fn scene_in(entry: Entry) -> Scene? {
  if entry.source is not :answer(_) { return none }
  :ashore(harbor, company) = entry.fact.whereabouts else return none
  Scene { harbor, span: entry.fact.span, company, setting: entry.setting }
}

// Leaves out each scene that only goes back over part of an earlier one.
fn first_tellings(entries: [Entry]) -> List<Scene> {
  var scenes = List<Scene>()
  for scene in entries.filter_map(scene_in) {
    is_retelling =
      scenes.any(told => told.span.covers(scene.span.from) and told.span.covers(scene.span.until))
    if not is_retelling { scenes.push(scene) }
  }

  scenes
}

// He prefers a scene that has scrolled away, and then one that he has been over the least.
fn choose_scene(angle: Angle, number: Int, entries: [Entry], edit rng: Rng) -> Scene {
  var scenes = first_tellings(entries)
  if angle.needs_companion { scenes.retain(scene => not scene.company.names.is_empty()) }
  rng.shuffle(edit scenes)
  scenes.min_by(scene => {
    retellings = entries.filter_map(
      entry => if entry.source is :answer(question) and entry.fact.span.overlaps(scene.span) {
        some(question)
      } else {
        none
      }
    )
    (retellings.any(question => question >= number - questions_in_sight), retellings.size)
  }) else panic("the alibi always gives him a scene with a companion")
}

// Avoids the scene's first minute if it can, since he has usually asked about that one.
fn minute_within(span: Span, edit rng: Rng) -> Minute {
  steps = (span.until - span.from) / time_step
  if steps == 0 { span.until } else { span.from + time_step * (1 + rng.below(steps)) }
}

fn harbor_again(scene: Scene, minute: Minute, edit rng: Rng) -> Question {
  time = clock(minute)
  draft = Draft.about(minute, [:place])
  if scene.setting is some(setting) {
    prompt =
      "You mentioned “{setting}”, and by my notes that was at {time}. Which harbor would that be?"
    return Question { prompt, draft: Draft { ..draft, setting } }
  }

  prompt = pick(
    [
      "The tide turned at {time}. Where were you standing?",
      "A rocket went up at {time}. From which harbor did you see it?",
      "I've blotted my page, and can't read where you were at {time}. Remind me?",
    ],
    edit rng,
  )
  Question { prompt, draft: Draft { ..draft, allows_sea: true } }
}

fn company_again(minute: Minute, edit rng: Rng) -> Question {
  time = clock(minute)
  prompt = pick(
    [
      "Suppose you'd sneezed at {time}. Who was there to bless you? Name everyone.",
      "The fog thinned for a moment at {time}. Who was with you? Name everyone.",
      "I'm drawing up a list of witnesses. Who was with you at {time}? Name everyone.",
    ],
    edit rng,
  )
  Question { prompt, draft: Draft.about(minute, [:company, :place]) }
}

fn companions_harbor(name: Text, minute: Minute, edit rng: Rng) -> Question {
  (who, time) = (as_he_says(name), clock(minute))
  prompt = pick(
    [
      "Never mind you for a moment. Where was {who} at {time}?",
      "I may call on {who} this afternoon. Where will they say they were at {time}?",
    ],
    edit rng,
  )
  Question { prompt, draft: Draft { ..Draft.about(minute, [:place]), subject: name } }
}

fn companions_time(name: Text) -> Question {
  prompt = "I keep thinking about {as_he_says(name)}. At what time were you together?"
  Question { prompt, draft: Draft { wants: [:time, :place], company: Company { names: [name] } } }
}

// Half the time he suggests the wrong harbor.
fn leading(scene: Scene, minute: Minute, edit rng: Rng) -> Question {
  others = Harbor.all.filter(harbor => harbor != scene.harbor)
  harbor = if rng.chance(0.5) { scene.harbor } else { others[rng.below(others.size)] }
  prompt = pick(
    [
      "So at {clock(minute)} you were at {harbor.title}. That's right, isn't it?",
      "Just a formality. {harbor.title}, at {clock(minute)}: were you there?",
    ],
    edit rng,
  )
  Question { prompt, draft: Draft { ..Draft.about(minute, [:agreement]), place: :harbor(harbor) } }
}

fn ask_about(scene: Scene, angle: Angle, edit rng: Rng) -> Question {
  minute = minute_within(scene.span, edit rng)
  match angle {
    :harbor_again => harbor_again(scene, minute, edit rng)
    :company_again => company_again(minute, edit rng)
    :companions_harbor => companions_harbor(pick(scene.company.names, edit rng), minute, edit rng)
    :companions_time => companions_time(pick(scene.company.names, edit rng))
    :leading => leading(scene, minute, edit rng)
  }
}

// `number` is the new question's, and `entries` is the notebook so far.
pub fn ask(angle: Angle, number: Int, entries: [Entry], edit rng: Rng) -> Question {
  scene = choose_scene(angle, number, entries, edit rng)
  ask_about(scene, angle, edit rng)
}

// Returns the companions who weren't with you at any other time.
fn met_only_in(scene: Scene, entries: [Entry]) -> List<Text> {
  scene.company.names.filter(
    name => not entries.any(
      entry => entry.fact.whereabouts is :ashore(_, company)
        and company.names.has(name)
        and not scene.span.contains(entry.fact.span)
    )
  )
}

// Goes back over the stay that you gave at this question, from any angle that suits it.
pub fn revisit(question: Int, entries: [Entry], edit rng: Rng) -> Question {
  told = entries.first_where(entry => entry.source == :answer(question))
    else panic("that question wasn't answered")
  scene = scene_in(told) else panic("that answer wasn't a stay")

  // Asking when you were together names no time, so only the name can say which stay he means.
  met_once = met_only_in(scene, entries)
  angles = Angle.all.filter(angle => if angle is :companions_time {
    not met_once.is_empty()
  } else {
    not angle.needs_companion or not scene.company.names.is_empty()
  })

  angle = angles[rng.below(angles.size)]
  if angle is :companions_time { return companions_time(pick(met_once, edit rng)) }
  ask_about(scene, angle, edit rng)
}

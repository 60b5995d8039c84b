// Draws whole projects for run_model.tests to judge, and writes out their files.
import json { Json, quote }
import random { Rng }
import server/scenarios { CommandResult, run_command }
import ./drafts { Language, Part, draw_parts, draw_translation, text_of }
import ./run_model { Locale, Plan, Source, Version, czech_plurals, object_of }
import ./runs { ProjectFiles, with_project }

// White space around a name is part of it, and a zero-width space isn't white space.
const groups: List<Text> = ["group", " group", "\u{200b}"]
const blank_groups: List<Text> = ["", " ", "\t\n", "\u{a0}\u{3000}"]

pub const keys: List<Text> = ["a", "b.c", "B", `"é"\`, "", "two\nlines"]

pub fn shuffled<T: Copy>(edit rng: Rng, items: [T]) -> List<T> {
  var mixed = copy items
  rng.shuffle(edit mixed)
  mixed
}

pub fn draw_plan(edit rng: Rng) -> Plan {
  locales = shuffled(edit rng, Locale.all)
  var plan = Plan { source: locales[0], ships_out_of_date: rng.chance(0.5) }
  names = shuffled(edit rng, groups)
  blank = blank_groups[rng.below(blank_groups.size)]
  for key in shuffled(edit rng, keys) {
    if rng.chance(0.2) { continue }
    plan.sources[key] = Source {
      parts: draw_parts(edit rng, plan.source.language, depth: rng.below(3)),
      group: if rng.chance(0.5) { names[rng.below(2)] } else { none },
      blank_group: if rng.chance(0.6) { blank } else { none },
      note: if rng.chance(0.2) { "A \"note\"" } else { none },
    }
  }

  // Each locale falls back to an earlier one, but they're listed in any order.
  for at in shuffled(edit rng, List.filled_by(rng.between(2, 5), index => index + 1)) {
    plan.fallbacks[locales[at]] = locales[if rng.chance(0.5) { at - 1 } else { rng.below(at) }]
    plan.versions[locales[at]] = draw_versions(edit rng, plan.sources, locales[at].language)
  }

  // Half of the projects have no marks. A group is marked just if its first message is.
  if rng.chance(0.5) {
    for key in plan.sources.keys() {
      if rng.chance(0.5) { plan.sources[key].translate = rng.chance(0.4) }
      is_group_marked = plan.is_marked(plan.together(key)[0])
      if plan.is_marked(key) != is_group_marked {
        plan.sources[key].translate = not is_group_marked
      }
    }
  }

  plan
}

// Some of these are for keys that the source doesn't have.
fn draw_versions(
  edit rng: Rng,
  sources: Map<Text, Source>,
  language: Language,
) -> Map<Text, Version> {
  var versions = Map<Text, Version>()
  for key in shuffled(edit rng, keys) {
    if rng.chance(0.25) { continue }
    original: List<Part> = sources.get(key)?.parts else [:word("Gone")]
    versions[key] = Version {
      parts: draw_translation(edit rng, original, language, risk: 0.04),
      has_stray_brace: rng.chance(0.05),
      made_from: match rng.below(10) {
        0 => none
        1 => "Older words"
        else => text_of(original)
      },
    }
  }

  versions
}

data Member is Json {
  text: Text,
  source: Text? = none,
  group: Text? = none,
  note: Text? = none,
  translate: Bool? = none,
}

fn Member.written(self) -> Text {
  if self == Member { text: @text } { quote(@text) } else { json.encode(self) }
}

const listed_rules = `"plurals": {"fr": {"one": "i = 0,1"}, "fr-CA": {"one": "i = 0..1"}, `
  + `"fr-HT": {}, "ja": {}, "cs": `
  + czech_plurals
  + `}, `
  + `"ordinals": {"fr": {"one": "n = 1"}, "fr-HT": {}, "ja": {}, "cs": {}}`

fn files_of(plan: Plan) -> ProjectFiles {
  fallbacks = object_of(plan.fallbacks.map((from, to) => ("{from.tag}", quote(to.tag))))
  policy = if plan.ships_out_of_date { "" } else { `, "out_of_date": "pass_over"` }
  sources = plan.sources.map((key, source) => {
    group = source.group else source.blank_group
    text = text_of(source.parts)
    (key, Member { text, group, note: source.note, translate: source.translate }.written())
  })

  translations = plan.versions.map((locale, versions) => {
    members = versions.map(
      (key, each) => (key, Member { text: each.text(), source: each.made_from }.written())
    )
    ("{locale.tag}", object_of(members))
  })

  ProjectFiles {
    locales: "\{\"source\": {quote(plan.source.tag)}, \"fallbacks\": {fallbacks}, "
      + "{listed_rules}{policy}}",
    messages: object_of(sources),
    translations,
  }
}

// Builds the project that the seed draws, and passes it to `check` with the build's result.
pub fn with_drawn_project(seed: u64, check: fn(Plan, CommandResult)) {
  var rng = random.new(seed)
  plan = draw_plan(edit rng)
  with_project(files_of(plan), () => check(plan, run_command("app out")))
}

test "some drawn marks are on a translated message that shares its group" {
  var rng = random.new(1)
  plans = List.filled_by(40, _ => draw_plan(edit rng))
  expect plans.any(
    plan => plan.sources.keys().any(
      key => plan.is_marked(key)
        and plan.versions.any((_, versions) => versions.has(key))
        and plan.together(key).size > 1
    )
  )
}

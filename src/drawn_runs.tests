// Draws whole projects, and compares all that a run prints and writes with a plain reading of
// README.md, which calls none of the program's rules.
import json { Json, quote }
import random { Rng }
import server/scenarios { CommandResult, read_file, run_command, write_file }
import ./drafts { Arm, Fork, Language, Part, draw_parts, draw_translation, forks_in, text_of }
import ./main
import ./readings { expected_problems }

const czech = `{"one":"i = 1 and v = 0","few":"i = 2..4 and v = 0","many":"v != 0"}`

// The conditions that each locale should end up with, whether they're its own or its language's.
pub table Locale | tag: Str | language: Language | plurals: Str         | ordinals: Str {
  fr             | "fr"     | :french            | `{"one":"i = 0,1"}`  | `{"one":"n = 1"}`
  fr_be          | "fr-BE"  | :french            | `{"one":"i = 0,1"}`  | `{"one":"n = 1"}`
  fr_ca          | "fr-CA"  | :french            | `{"one":"i = 0..1"}` | `{"one":"n = 1"}`
  fr_ht          | "fr-HT"  | :japanese          | `{}`                 | `{}`
  cs             | "cs"     | :czech             | czech                | `{}`
  ja_jp          | "ja-JP"  | :japanese          | `{}`                 | `{}`
}

const listed_rules = `"plurals": {"fr": {"one": "i = 0,1"}, "fr-CA": {"one": "i = 0..1"}, `
  + `"fr-HT": {}, "ja": {}, "cs": `
  + czech
  + `}, `
  + `"ordinals": {"fr": {"one": "n = 1"}, "fr-HT": {}, "ja": {}, "cs": {}}`

// A message that has no group may be written with a `blank_group`.
pub data Source {
  parts: List<Part>,
  group: Text?,
  blank_group: Text?,
  note: Text?,
  translate: Bool? = none,
}

// White space around a name is part of it, and a zero-width space isn't white space.
const groups: List<Text> = ["group", " group", "\u{200b}"]
const blank_groups: List<Text> = ["", " ", "\t\n", "\u{a0}\u{3000}"]

// `made_from` is the source's text as the translator saw it.
pub data Version { parts: List<Part>, has_stray_brace: Bool, made_from: Text? }

pub fn Version.text(self) -> Text {
  text_of(@parts, gap: " ") + if @has_stray_brace { "}" } else { "" }
}

pub data Plan {
  source: Locale,
  fallbacks: Map<Locale, Locale> = Map(),
  ships_out_of_date: Bool,
  sources: Map<Text, Source> = Map(),
  versions: Map<Locale, Map<Text, Version>> = Map(),
}

pub const keys: List<Text> = ["a", "b.c", "B", `"é"\`, "", "two\nlines"]

pub fn shuffled<T: Copy>(edit rng: Rng, items: [T]) -> List<T> {
  var mixed = copy items
  rng.shuffle(edit mixed)
  mixed
}

pub fn draw_plan(edit rng: Rng) -> Plan {
  locales = shuffled(edit rng, Locale.all)
  var plan = Plan { source: locales[0], ships_out_of_date: rng.chance(0.5) }
  names = shuffled(edit rng, groups)
  blank = blank_groups[rng.below(blank_groups.size)]
  for key in shuffled(edit rng, keys) {
    if rng.chance(0.2) { continue }
    plan.sources[key] = Source {
      parts: draw_parts(edit rng, plan.source.language, depth: rng.below(3)),
      group: if rng.chance(0.5) { names[rng.below(2)] } else { none },
      blank_group: if rng.chance(0.6) { blank } else { none },
      note: if rng.chance(0.2) { "A \"note\"" } else { none },
    }
  }

  // Each locale falls back to an earlier one, but they're listed in any order.
  for at in shuffled(edit rng, List.filled_by(rng.between(2, 5), index => index + 1)) {
    plan.fallbacks[locales[at]] = locales[if rng.chance(0.5) { at - 1 } else { rng.below(at) }]
    plan.versions[locales[at]] = draw_versions(edit rng, plan.sources, locales[at].language)
  }

  // Half of the projects have no marks. A group is marked just if its first message is.
  if rng.chance(0.5) {
    for key in plan.sources.keys() {
      if rng.chance(0.5) { plan.sources[key].translate = rng.chance(0.4) }
      is_group_marked = plan.is_marked(plan.together(key)[0])
      if plan.is_marked(key) != is_group_marked {
        plan.sources[key].translate = not is_group_marked
      }
    }
  }

  plan
}

pub fn Plan.is_marked(self, key: Str) -> Bool { @sources.get(key)?.translate == false }

// The keys of the messages that are to be translated.
pub fn Plan.unmarked(self) -> List<Text> { @sources.keys().filter(key => not @is_marked(key)) }

// Some of these are for keys that the source doesn't have.
fn draw_versions(
  edit rng: Rng,
  sources: Map<Text, Source>,
  language: Language,
) -> Map<Text, Version> {
  var versions = Map<Text, Version>()
  for key in shuffled(edit rng, keys) {
    if rng.chance(0.25) { continue }
    original: List<Part> = sources.get(key)?.parts else [:word("Gone")]
    versions[key] = Version {
      parts: draw_translation(edit rng, original, language, risk: 0.04),
      has_stray_brace: rng.chance(0.05),
      made_from: match rng.below(10) {
        0 => none
        1 => "Older words"
        else => text_of(original)
      },
    }
  }

  versions
}

data Member is Json {
  text: Text,
  source: Text? = none,
  group: Text? = none,
  note: Text? = none,
  translate: Bool? = none,
}

fn Member.written(self) -> Text {
  if self == Member { text: @text } { quote(@text) } else { json.encode(self) }
}

// Each value is JSON already.
fn object_of(members: [(Text, Text)]) -> Text {
  "\{" + members.map(((name, value)) => "{quote(name)}:{value}").join(",") + "}"
}

fn Plan.write(self) {
  fallbacks = object_of(@fallbacks.map((from, to) => ("{from.tag}", quote(to.tag))))
  policy = if @ships_out_of_date { "" } else { `, "out_of_date": "pass_over"` }
  write_file(
    "app/locales.json",
    "\{\"source\": {quote(@source.tag)}, \"fallbacks\": {fallbacks}, {listed_rules}{policy}}",
  )

  sources = @sources.map((key, source) => {
    group = source.group else source.blank_group
    text = text_of(source.parts)
    (key, Member { text, group, note: source.note, translate: source.translate }.written())
  })

  write_file("app/messages.json", object_of(sources))
  for locale, versions in @versions {
    members = versions.map(
      (key, each) => (key, Member { text: each.text(), source: each.made_from }.written())
    )
    write_file("app/translations/{locale.tag}.json", object_of(members))
  }
}

// The locale, its fallbacks, and last the source.
pub fn Plan.chain(self, locale: Locale) -> List<Locale> {
  if locale == @source { [locale] } else { [locale] + @chain(@fallbacks[locale]) }
}

pub fn is_blank(parts: [Part]) -> Bool { parts.all(part => part is :space(_)) }

// A blank isn't a translation, unless its source is blank too. A marked message's is ignored.
pub fn Plan.version(self, locale: Locale, key: Str) -> Version? {
  if @is_marked(key) { return none }

  version = try @versions[locale].get(key)
  is_source_blank = @sources.get(key) is some(source) and is_blank(source.parts)
  if is_blank(version.parts) and not version.has_stray_brace and not is_source_blank {
    none
  } else {
    version
  }
}

pub fn Plan.problems(self, locale: Locale, key: Str, version: Version) -> List<Text> {
  if version.has_stray_brace {
    return [
      "can't be read: this } has nothing to close, at character {version.text().char_count()}",
    ]
  }

  expected_problems(version.parts, @sources[key].parts, locale.language, @source.language)
}

pub fn Plan.is_current(self, key: Str, version: Version) -> Bool {
  version.made_from == text_of(@sources[key].parts)
}

// The message's key, and those of the rest of its group.
pub fn Plan.together(self, key: Str) -> List<Text> {
  group = @sources[key].group
  @sources.keys()
    .filter(other => other == key or (group is not none and @sources[other].group == group))
}

// The locale that the message should be shipped from.
fn Plan.origin(self, locale: Locale, key: Str) -> Locale {
  if locale == @source { return locale }

  is_usable = @together(key).all(
    each => @version(locale, each) is some(version)
      and (@ships_out_of_date or @is_current(each, version))
      and @problems(locale, each, version).is_empty()
  )
  if is_usable { locale } else { @origin(@fallbacks[locale], key) }
}

fn Plan.rules(self, locale: Locale) -> List<(Text, Text)> {
  plurals = object_of(@chain(locale).map(each => ("{each.tag}", "{each.plurals}")))
  ordinals = object_of(@chain(locale).map(each => ("{each.tag}", "{each.ordinals}")))
  has_ordinal =
    @sources.any((_, source) => forks_in(source.parts).any(fork => fork.head == :n_ordinal))
  if has_ordinal { [("plurals", plurals), ("ordinals", ordinals)] } else { [("plurals", plurals)] }
}

fn Plan.bundle(self, locale: Locale) -> Text {
  messages = @sources.map((key, source) => {
    from = @origin(locale, key)
    text = if from == @source { text_of(source.parts) } else { @versions[from][key].text() }
    (key, object_of([("text", quote(text)), ("locale", quote(from.tag))]))
  })

  object_of([("locale", quote(locale.tag))] + @rules(locale) + [("messages", object_of(messages))])
}

fn output(name: Str) -> Text { read_file("out/{name}") else panic("it wasn't written") }

fn without_letters(parts: [Part]) -> List<Part> {
  parts.map(part => match part {
    :word(text) => :word(keep(text, c => c is not 'a'..='z'))
    :fork(fork) => :fork(Fork {
      ..fork,
      arms: fork.arms.map(arm => Arm { ..arm, parts: without_letters(arm.parts) }),
    })
    else => part
  })
}

fn keep(text: Str, is_kept: fn(Char) -> Bool) -> Text {
  text.char_list().filter(is_kept).map(c => "{c}").join("")
}

// Leaves out all that could be an accented letter, padding or a bracket.
fn unstretched(text: Str) -> Text {
  keep(text, c => Int(c) < 128 and c is not ' ' | '~' | '[' | ']')
}

fn Plan.expect_test_language(self) {
  tag = "{@source.tag[..2]}-XA"
  written = json.parse(output("{tag}.json"))
  messages = @sources.map((key, source) => {
    text = written.at("messages").at(key).at("text").text()
    if @is_marked(key) {
      expect text == text_of(source.parts)
    } else {
      expect unstretched(text) == unstretched(text_of(without_letters(source.parts)))
    }

    (key, object_of([("text", quote(text)), ("locale", quote(@source.tag))]))
  })

  expect written.json()
    == object_of([("locale", quote(tag))] + @rules(@source) + [("messages", object_of(messages))])
}

pub fn with_drawn_project(seed: u64, check: fn(Plan, CommandResult)) {
  var rng = random.new(seed)
  plan = draw_plan(edit rng)
  scenarios.run(main.main, autostart: false, () => {
    plan.write()
    check(plan, run_command("app out"))
  })
}

test "a drawn project's bundles have the model's messages and conditions" (seed: u64)
    with scenarios {
  with_drawn_project(seed, (plan, result) => {
    expect result.exit_code == 0
    for locale in [plan.source] + plan.fallbacks.keys() {
      expect json.parse(output("{locale.tag}.json")).json() == plan.bundle(locale)
    }

    plan.expect_test_language()
  })
}

// What's left to do for a message, or none if it's marked, or finished and shipped.
pub fn Plan.need(self, locale: Locale, key: Str) -> Text? {
  if @is_marked(key) { return none }

  from = @origin(locale, key)
  version = @version(locale, key) else {
    is_started = @together(key).any(each => @version(locale, each) is not none)
    return if from.tag[..2] == locale.tag[..2] and not is_started { "inherited" } else { "missing" }
  }

  if not @problems(locale, key, version).is_empty() { return "broken" }
  if not @is_current(key, version) { return "out of date" }

  if from == locale { none } else { "held back by its group" }
}

const needs: List<Text> = [
  "missing",
  "inherited",
  "broken",
  "out of date",
  "held back by its group",
]

fn Plan.summary(self, locale: Locale) -> Text {
  own = @unmarked().count(key => @origin(locale, key) == locale)
  var line = "{locale.tag}: {own} of {@unmarked().size} from its own translations"
  for need in needs {
    count = @sources.count((key, _) => @need(locale, key) == need)
    if count > 0 { line += ", {count} {need}" }
  }

  line
}

fn Plan.item(self, locale: Locale, key: Str, need: Str) -> List<Text> {
  source = @sources[key]
  from = @origin(locale, key)
  shown = if from == locale { "still shown" } else { "{from.tag} is shown instead" }
  var lines: List<Text> = [
    "",
    "{quote(key)}: {need} ({shown})",
    "  source:  {quote(text_of(source.parts))}",
  ]
  if source.note is some(note) { lines.push("  note:    {quote(note)}") }
  if source.group is some(group) { lines.push("  group:   {quote(group)}") }

  version = @version(locale, key) else return lines
  if not @is_current(key, version) {
    lines.push("  was:     {version.made_from.map(text => quote(text)) else "not recorded"}")
  }

  lines.push("  text:    {quote(version.text())}")
  lines + @problems(locale, key, version).map(problem => "  problem: {problem}")
}

fn Plan.worklist(self) -> List<Text> {
  var lines: List<Text> = ["Work list for translators. Each build replaces this file."]
  for locale, _ in @fallbacks {
    lines += ["", "== {@summary(locale)}"]
    for key, _ in @sources {
      if @need(locale, key) is some(need) and need != "inherited" {
        lines += @item(locale, key, need)
      }
    }

    inherited = @sources.keys().filter(key => @need(locale, key) == "inherited")
    dropped = @versions[locale].keys()
      .filter(key => not @sources.has(key) and @version(locale, key) is not none)
    for (title, listed) in [
      ("Taken from another locale of the same language, which may be enough:", inherited),
      ("No longer in the source:", dropped),
    ] {
      if not listed.is_empty() { lines += ["", title] + listed.map(key => "  {quote(key)}") }
    }
  }

  lines
}

// No rule gives the order of most problems, so they're compared in alphabetical order.
fn with_problems_sorted(worklist: Str) -> List<Text> {
  lines = worklist.lines().map(line => "{line}")
  lines
    .chunks_by(line => line.starts_with("  problem: "))
    .flat_map(run => if run[0].starts_with("  problem: ") { run.sorted() } else { copy run })
}

test "a drawn project's summary and work list are the model's" (seed: u64) with scenarios {
  with_drawn_project(seed, (plan, result) => {
    summary = plan.fallbacks.map((locale, _) => plan.summary(locale) + "\n").join("")
    expect result == CommandResult {
      stdout: "{summary}Wrote {plan.fallbacks.size + 2} bundles and a work list.\n",
    }

    expect with_problems_sorted(output("worklist.txt")) == plan.worklist()
  })
}

// Otherwise the two tests above could pass without trying these.
test "the drawn projects have every need, and ship every kind of message from a fallback" {
  var rng = random.new(1), listed = "", from_fallbacks = ""
  for _ in 0..40 {
    plan = draw_plan(edit rng)
    listed += plan.worklist().join("\n")
    for locale, _ in plan.fallbacks {
      for key, _ in plan.sources {
        from = plan.origin(locale, key)
        if from != locale and from != plan.source {
          from_fallbacks += plan.versions[from][key].text()
        }
      }
    }
  }

  for need in needs { expect listed.contains(", 1 {need}") }
  for text in ["No longer in the source", "still shown", "not recorded", "can't be read"] {
    expect listed.contains(text)
  }

  for text in ["select ,", "selectordinal", "=0", "offset:"] {
    expect from_fallbacks.contains(text)
  }
}

test "some drawn marks are on a translated message that shares its group" {
  var rng = random.new(1)
  plans = List.filled_by(40, _ => draw_plan(edit rng))
  expect plans.any(
    plan => plan.sources.keys().any(
      key => plan.is_marked(key)
        and plan.versions.any((_, versions) => versions.has(key))
        and plan.together(key).size > 1
    )
  )
}

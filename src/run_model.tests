// The model of a whole run. It works out a project's bundles, summary and work list by a plain
// reading of README.md, and calls none of the program's rules. The tests of sheets build on it.
import json { quote }
import ./drafts { Language, Part, forks_in, text_of }
import ./reading_model { expected_problems }

pub const czech_plurals = `{"one":"i = 1 and v = 0","few":"i = 2..4 and v = 0","many":"v != 0"}`

// The conditions that each locale should end up with, whether they're its own or its language's.
pub table Locale | tag: Str | language: Language | plurals: Str         | ordinals: Str {
  fr             | "fr"     | :french            | `{"one":"i = 0,1"}`  | `{"one":"n = 1"}`
  fr_be          | "fr-BE"  | :french            | `{"one":"i = 0,1"}`  | `{"one":"n = 1"}`
  fr_ca          | "fr-CA"  | :french            | `{"one":"i = 0..1"}` | `{"one":"n = 1"}`
  fr_ht          | "fr-HT"  | :japanese          | `{}`                 | `{}`
  cs             | "cs"     | :czech             | czech_plurals        | `{}`
  ja_jp          | "ja-JP"  | :japanese          | `{}`                 | `{}`
}

// A message that has no group may be written with a `blank_group`.
pub data Source {
  parts: List<Part>,
  group: Text?,
  blank_group: Text?,
  note: Text?,
  translate: Bool? = none,
}

// `made_from` is the source's text as the translator saw it.
pub data Version { parts: List<Part>, has_stray_brace: Bool, made_from: Text? }

pub fn Version.text(self) -> Text {
  text_of(@parts, gap: " ") + if @has_stray_brace { "}" } else { "" }
}

// A whole project.
pub data Plan {
  source: Locale,
  fallbacks: Map<Locale, Locale> = Map(),
  ships_out_of_date: Bool,
  sources: Map<Text, Source> = Map(),
  versions: Map<Locale, Map<Text, Version>> = Map(),
}

pub fn Plan.is_marked(self, key: Str) -> Bool { @sources.get(key)?.translate == false }

// The keys of the messages that are to be translated.
pub fn Plan.unmarked(self) -> List<Text> { @sources.keys().filter(key => not @is_marked(key)) }

// Each value is JSON already.
pub fn object_of(members: [(Text, Text)]) -> Text {
  "\{" + members.map(((name, value)) => "{quote(name)}:{value}").join(",") + "}"
}

// The locale, its fallbacks, and last the source.
pub fn Plan.chain(self, locale: Locale) -> List<Locale> {
  if locale == @source { [locale] } else { [locale] + @chain(@fallbacks[locale]) }
}

pub fn is_blank(parts: [Part]) -> Bool { parts.all(part => part is :space(_)) }

// A blank isn't a translation, unless its source is blank too. A marked message's is ignored.
pub fn Plan.version(self, locale: Locale, key: Str) -> Version? {
  if @is_marked(key) { return none }

  version = try @versions[locale].get(key)
  is_source_blank = @sources.get(key) is some(source) and is_blank(source.parts)
  if is_blank(version.parts) and not version.has_stray_brace and not is_source_blank {
    none
  } else {
    version
  }
}

pub fn Plan.problems(self, locale: Locale, key: Str, version: Version) -> List<Text> {
  if version.has_stray_brace {
    return [
      "can't be read: this } has nothing to close, at character {version.text().char_count()}",
    ]
  }

  expected_problems(version.parts, @sources[key].parts, locale.language, @source.language)
}

pub fn Plan.is_current(self, key: Str, version: Version) -> Bool {
  version.made_from == text_of(@sources[key].parts)
}

// The message's key, and those of the rest of its group.
pub fn Plan.together(self, key: Str) -> List<Text> {
  group = @sources[key].group
  @sources.keys()
    .filter(other => other == key or (group is not none and @sources[other].group == group))
}

// The locale that the message should be shipped from.
pub fn Plan.origin(self, locale: Locale, key: Str) -> Locale {
  if locale == @source { return locale }

  is_usable = @together(key).all(
    each => @version(locale, each) is some(version)
      and (@ships_out_of_date or @is_current(each, version))
      and @problems(locale, each, version).is_empty()
  )
  if is_usable { locale } else { @origin(@fallbacks[locale], key) }
}

pub fn Plan.rules(self, locale: Locale) -> List<(Text, Text)> {
  plurals = object_of(@chain(locale).map(each => ("{each.tag}", "{each.plurals}")))
  ordinals = object_of(@chain(locale).map(each => ("{each.tag}", "{each.ordinals}")))
  has_ordinal =
    @sources.any((_, source) => forks_in(source.parts).any(fork => fork.head == :n_ordinal))
  if has_ordinal { [("plurals", plurals), ("ordinals", ordinals)] } else { [("plurals", plurals)] }
}

pub fn Plan.bundle(self, locale: Locale) -> Text {
  messages = @sources.map((key, source) => {
    from = @origin(locale, key)
    text = if from == @source { text_of(source.parts) } else { @versions[from][key].text() }
    (key, object_of([("text", quote(text)), ("locale", quote(from.tag))]))
  })

  object_of([("locale", quote(locale.tag))] + @rules(locale) + [("messages", object_of(messages))])
}

// What's left to do for a message, or none if it's marked, or finished and shipped.
pub fn Plan.need(self, locale: Locale, key: Str) -> Text? {
  if @is_marked(key) { return none }

  from = @origin(locale, key)
  version = @version(locale, key) else {
    is_started = @together(key).any(each => @version(locale, each) is not none)
    return if from.tag[..2] == locale.tag[..2] and not is_started { "inherited" } else { "missing" }
  }

  if not @problems(locale, key, version).is_empty() { return "broken" }
  if not @is_current(key, version) { return "out of date" }

  if from == locale { none } else { "held back by its group" }
}

pub const needs: List<Text> = [
  "missing",
  "inherited",
  "broken",
  "out of date",
  "held back by its group",
]

pub fn Plan.summary(self, locale: Locale) -> Text {
  own = @unmarked().count(key => @origin(locale, key) == locale)
  var line = "{locale.tag}: {own} of {@unmarked().size} from its own translations"
  for need in needs {
    count = @sources.count((key, _) => @need(locale, key) == need)
    if count > 0 { line += ", {count} {need}" }
  }

  line
}

fn Plan.item(self, locale: Locale, key: Str, need: Str) -> List<Text> {
  source = @sources[key]
  from = @origin(locale, key)
  shown = if from == locale { "still shown" } else { "{from.tag} is shown instead" }
  var lines: List<Text> = [
    "",
    "{quote(key)}: {need} ({shown})",
    "  source:  {quote(text_of(source.parts))}",
  ]
  if source.note is some(note) { lines.push("  note:    {quote(note)}") }
  if source.group is some(group) { lines.push("  group:   {quote(group)}") }

  version = @version(locale, key) else return lines
  if not @is_current(key, version) {
    lines.push("  was:     {version.made_from.map(text => quote(text)) else "not recorded"}")
  }

  lines.push("  text:    {quote(version.text())}")
  lines + @problems(locale, key, version).map(problem => "  problem: {problem}")
}

pub fn Plan.worklist(self) -> List<Text> {
  var lines: List<Text> = ["Work list for translators. Each build replaces this file."]
  for locale, _ in @fallbacks {
    lines += ["", "== {@summary(locale)}"]
    for key, _ in @sources {
      if @need(locale, key) is some(need) and need != "inherited" {
        lines += @item(locale, key, need)
      }
    }

    inherited = @sources.keys().filter(key => @need(locale, key) == "inherited")
    dropped = @versions[locale].keys()
      .filter(key => not @sources.has(key) and @version(locale, key) is not none)
    for (title, listed) in [
      ("Taken from another locale of the same language, which may be enough:", inherited),
      ("No longer in the source:", dropped),
    ] {
      if not listed.is_empty() { lines += ["", title] + listed.map(key => "  {quote(key)}") }
    }
  }

  lines
}

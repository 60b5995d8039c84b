// Small projects that the tests of whole runs start from.
import json
import ./runs { ProjectFiles }

const example_folder = embed "../example/"

pub fn example_file(name: Str) -> Text {
  file = example_folder.first_where(each => each.0 == name) else panic("example/ lacks it")
  file.1.utf8_lossy()
}

// The project that README.md shows.
pub const example = ProjectFiles {
  locales: example_file("locales.json"),
  messages: example_file("messages.json"),
  translations: ["fr", "fr-CA", "pl"].map(
    tag => ("{tag}", example_file("translations/{tag}.json"))
  ),
}

// It has a message with each status but "inherited". Its forms aren't listed in their order.
pub const half_polish = ProjectFiles {
  locales: `{"source": "en", "fallbacks": {"pl": "en"}, "plurals": {`
    + `"en": {"one": "i = 1 and v = 0"}, "pl": {"many": "v = 0 and i != 1 and i % 10 = 0..1 `
    + `or v = 0 and i % 10 = 5..9 or v = 0 and i % 100 = 12..14", "one": "i = 1 and v = 0", `
    + `"few": "v = 0 and i % 10 = 2..4 and i % 100 != 12..14"}}}`,
  messages: `{"title": "Inbox", "files": "{n, plural, one {# file} other {# files}}", `
    + `"hello": "Hello, {name}!", "send": {"text": "Send now", "note": "The \"big\" button"}, `
    + `"ask": {"text": "Delete it?", "group": "delete"}, `
    + `"keep": {"text": "Keep it", "group": "delete"}, `
    + `"on": {"text": "On", "group": "switch"}, "off": {"text": "Off", "group": "switch"}}`,
  translations: [
    (
      "pl",
      `{"old": "Stare", "title": {"source": "Inbox", "text": "Odebrane"}, `
        + `"hello": {"source": "Hello, {name}!", "text": "Witaj {imie}!"}, `
        + `"send": {"source": "Send", "text": "Wyślij"}, `
        + `"ask": {"source": "Delete it?", "text": "Usunąć?"}, "keep": null, `
        + `"on": {"source": "On", "text": "Wł."}, "off": "Wył."}`,
    ),
  ],
}

// Its locales are fr and fr-CA.
pub const untranslated = ProjectFiles {
  locales: `{"source": "en", "fallbacks": {"fr": "en", "fr-CA": "fr"}, `
    + `"plurals": {"en": {"one": "i = 1 and v = 0"}, "fr": {"one": "i = 0,1"}}, `
    + `"ordinals": {"en": {"one": "n % 10 = 1 and n % 100 != 11"}, "fr": {"one": "n = 1"}}}`,
  messages: `{"mail": "Send email", "label": "Name: ", "two": "Sorry.\nTry \"again\".", "place": `
    + `"{p, selectordinal, one {#st} other {#th}} of {n, plural, one {# runner} other {# runners}}"}`,
}

const plurals = `{"en": {"one": "i = 1 and v = 0"}, "fr": {"one": "i = 0,1"}, "ja": {}, `
  + `"cs": {"one": "i = 1 and v = 0", "few": "i = 2..4 and v = 0", "many": "v != 0"}, `
  + `"it": {"one": "i = 1 and v = 0"}, "he": {"one": "i = 1 and v = 0", "two": "i = 2 and v = 0"}, `
  + `"pl": {"one": "i = 1 and v = 0", "few": "v = 0 and i % 10 = 2..4 and i % 100 != 12..14", "many": `
  + `"v = 0 and i != 1 and i % 10 = 0..1 or v = 0 and i % 10 = 5..9 or v = 0 and i % 100 = 12..14"}, `
  + `"ru": {"one": "v = 0 and i % 10 = 1 and i % 100 != 11", `
  + `"few": "v = 0 and i % 10 = 2..4 and i % 100 != 12..14", `
  + `"many": "v = 0 and i % 10 = 0 or v = 0 and i % 10 = 5..9 or v = 0 and i % 100 = 11..14"}}`

// An English message. `texts` has an up-to-date translation for each locale, or else is empty.
pub data Phrase { key: Text, source: Text, texts: List<Text> }

pub fn Phrase.new(key: Str, source: Str, texts: [Text] = []) -> Phrase {
  Phrase { key, source, texts }
}

// A regional locale falls back to its language, and any other to English.
pub fn project_of(tags: [Text], phrases: [Phrase], group: Text? = none) -> ProjectFiles {
  var fallbacks = json.object(), sources = json.object(), translations = List<(Text, Text)>()
  for phrase in phrases {
    sources = if group is some(name) {
      sources.put(phrase.key, Map.of_pairs([("text", phrase.source), ("group", name)]))
    } else {
      sources.put(phrase.key, phrase.source)
    }
  }

  for at, tag in tags {
    (language, region) = tag.cut('-')
    fallbacks = fallbacks.put(tag, if region is none { "en" } else { language })

    var file = json.object()
    for phrase in phrases {
      Phrase { key, source, texts } = phrase
      if texts.is_empty() { continue }
      file = file.put(key, Map.of_pairs([("source", source), ("text", texts[at])]))
    }

    translations.push((tag, file.finish()))
  }

  ProjectFiles {
    locales: "\{\"source\": \"en\", \"fallbacks\": {fallbacks.finish()}, \"plurals\": {plurals}}",
    messages: sources.finish(),
    translations,
  }
}

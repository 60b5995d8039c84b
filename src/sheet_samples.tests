// Small projects in app/, for the tests of exporting and importing.
import server/scenarios { write_file }
import ./main

pub data Sample { locales: Text, messages: Text, translations: List<(Text, Text)> = [] }

pub fn with_sample(sample: Sample, scene: fn()) {
  scenarios.run(main.main, autostart: false, () => {
    write_file("app/locales.json", sample.locales)
    write_file("app/messages.json", sample.messages)
    for (tag, contents) in sample.translations {
      write_file("app/translations/{tag}.json", contents)
    }

    scene()
  })
}

pub fn lines(each_line: [Text]) -> Text { each_line.map(line => line + "\n").join("") }

pub const header =
  "\u{feff}locale,key,status,group,note,forms,source,was,problems,current,translation"

// It has a message with each status but "inherited". Its forms aren't listed in their order.
pub const polish = Sample {
  locales: `{"source": "en", "fallbacks": {"pl": "en"}, "plurals": {`
    + `"en": {"one": "i = 1 and v = 0"}, "pl": {"many": "v = 0 and i != 1 and i % 10 = 0..1 `
    + `or v = 0 and i % 10 = 5..9 or v = 0 and i % 100 = 12..14", "one": "i = 1 and v = 0", `
    + `"few": "v = 0 and i % 10 = 2..4 and i % 100 != 12..14"}}}`,
  messages: `{"title": "Inbox", "files": "{n, plural, one {# file} other {# files}}", `
    + `"hello": "Hello, {name}!", "send": {"text": "Send now", "note": "The \"big\" button"}, `
    + `"ask": {"text": "Delete it?", "group": "delete"}, `
    + `"keep": {"text": "Keep it", "group": "delete"}, `
    + `"on": {"text": "On", "group": "switch"}, "off": {"text": "Off", "group": "switch"}}`,
  translations: [
    (
      "pl",
      `{"old": "Stare", "title": {"source": "Inbox", "text": "Odebrane"}, `
        + `"hello": {"source": "Hello, {name}!", "text": "Witaj {imie}!"}, `
        + `"send": {"source": "Send", "text": "Wyślij"}, `
        + `"ask": {"source": "Delete it?", "text": "Usunąć?"}, "keep": null, `
        + `"on": {"source": "On", "text": "Wł."}, "off": "Wył."}`,
    ),
  ],
}

// Nothing has been translated yet.
pub const french = Sample {
  locales: `{"source": "en", "fallbacks": {"fr": "en", "fr-CA": "fr"}, `
    + `"plurals": {"en": {"one": "i = 1 and v = 0"}, "fr": {"one": "i = 0,1"}}, `
    + `"ordinals": {"en": {"one": "n % 10 = 1 and n % 100 != 11"}, "fr": {"one": "n = 1"}}}`,
  messages: `{"mail": "Send email", "label": "Name: ", "two": "Sorry.\nTry \"again\".", "place": `
    + `"{p, selectordinal, one {#st} other {#th}} of {n, plural, one {# runner} other {# runners}}"}`,
}

// Whole runs on messages that an app reads differently from how they look.
import json
import server/scenarios { CommandResult, read_file, run_command, write_file }
import ./bundle { Bundle }
import ./sheet_samples { Sample, lines, with_sample }

// Each message has a key, a source and perhaps a translation into the locale `tag`.
fn project_of(tag: Str, messages: [(Text, Text, Text?)]) -> Sample {
  var sources = json.object(), translations = json.object()
  for (key, source, translation) in messages {
    sources = sources.put(key, source)
    if translation is some(text) {
      translations = translations.put(key, Map.of_pairs([("source", source), ("text", text)]))
    }
  }

  Sample {
    locales: "\{\"source\": \"en\", \"fallbacks\": \{\"{tag}\": \"en\"}, "
      + `"plurals": {"en": {"one": "i = 1 and v = 0"}, "fr": {"one": "i = 0,1"}, `
      + `"it": {"one": "i = 1 and v = 0"}, "he": {"one": "i = 1 and v = 0", "two": "i = 2 and v = 0"}}}`,
    messages: sources.finish(),
    translations: [("{tag}", translations.finish())],
  }
}

fn expect_summary(line: Str) {
  expect run_command("app out")
    == CommandResult { stdout: "{line}\nWrote 3 bundles and a work list.\n" }
}

fn output(name: Str) -> Text { read_file("out/{name}") else panic("it wasn't written") }

fn shipped(tag: Str, key: Str) -> Text {
  json.decode_strict<Bundle>(output("{tag}.json")).messages[key].text
}

fn problems() -> List<Text> {
  output("worklist.txt")
    .lines()
    .filter_map(line => line.strip_prefix("  problem: "))
    .map(problem => "{problem}")
}

const crash = `{a} crashed. Restart {a}?`
const hides = "has an apostrophe that hides a brace or # (write '')"

test "two apostrophes that hide a placeholder break a translation" with scenarios {
  sample = project_of("fr", [
    ("crash", crash, `{a} a planté. Relancer l'{a} aujourd'hui ?`),
    ("doubled", crash, `{a} a planté. Relancer l''{a} aujourd'hui ?`),
    ("curly", crash, `{a} a planté. Relancer l’{a} aujourd’hui ?`),
    ("braces", `Type '{'name'}' here`, `Tapez '{'nom'}' ici`),
    ("today", "Today", "Aujourd'hui"),
  ])
  with_sample(sample, () => {
    expect_summary("fr: 4 of 5 from its own translations, 1 broken")
    expect shipped("fr", "crash") == crash and problems() == [hides]
  })
}

test "so do two that hide a count" with scenarios {
  days = `{n, plural, one {# day left} other {# days left}}`
  italian = `{n, plural, one {Resta l'# giorno dell'anno} other {Restano # giorni}}`
  with_sample(project_of("it", [("days", days, italian)]), () => {
    expect_summary("it: 0 of 1 from its own translations, 1 broken")
    expect shipped("it", "days") == days and problems() == [hides]
  })
}

test "an import gives that reason once, after any others" with scenarios {
  sample =
    project_of("it", [("crash", crash, none), ("doubled", crash, none), ("curly", crash, none)])
  with_sample(sample, () => {
    write_file("it.csv", lines([
      "locale,key,source,current,translation",
      "it,crash,{crash},," + `{a} è in errore. Riavvia l'{a} dell'utente e l'{a} dell'ospite?`,
      "it,doubled,{crash},," + `{a} è in errore. Riavvia l''{a} dell'utente?`,
      "it,curly,{crash},," + `Riavvia l'{a} dell'utente?`,
    ]))
    expect run_command("--import it.csv app") == CommandResult {
      exit_code: 4,
      stdout: lines([
        `"crash": refused: ` + hides,
        `"curly": refused: lacks the placeholder {a}`,
        `"curly": refused: ` + hides,
        "1 saved, 2 refused, 0 unchanged",
      ]),
    }
  })
}

test "a translation that can't be read has only that problem, whatever it quotes" with scenarios {
  with_sample(project_of("fr", [("crash", crash, `l'{a} d'hier {a`)]), () => {
    expect_summary("fr: 0 of 1 from its own translations, 1 broken")
    expect problems() == ["can't be read: expected }, at character 16"]
  })
}

const files = `{n, plural, one {# file} other {# files}}`

test "a direction mark may go wherever a space may, and ships as it's written" with scenarios {
  hebrew = "\{n,\u{200f} plural,\u{2028}one\u{200e} \{קובץ #}\u{200e} "
    + "two \{# קבצים}\u{200f}other \{# קבצים}\u{200e}}"
  sample = project_of("he", [
    ("files", files, hebrew),
    ("hello", `Hello, {name}!`, "שלום, \{\u{200f}name\u{200e}}!"),
    ("bye", `Bye, {name}!`, "להתראות, \{na\u{200f}me}!"),
  ])
  with_sample(sample, () => {
    expect_summary("he: 2 of 3 from its own translations, 1 broken")
    expect shipped("he", "files") == hebrew
    expect problems() == ["can't be read: expected }, at character 14"]
  })
}

test "so it may in a source, and at the ends of a style" with scenarios {
  size = "\{\u{200e}n, number, integer} KB"
  with_sample(
    project_of("he", [("size", size, "\{n, number, \u{200f}integer\u{200e}} ק\u{05f4}ב")]),
    () => {
      expect_summary("he: 1 of 1 from its own translations")
      expect shipped("en", "size") == size
      expect shipped("en-XA", "size") == "[\{\u{200e}n, number, integer} ĶƁ ~~]"
    },
  )
}

test "a branch that has only a direction mark still isn't blank" with scenarios {
  french = "\{n, plural, one \{\u{200e}} other \{# fichiers}}"
  with_sample(project_of("fr", [("files", files, french)]), () => {
    expect_summary("fr: 1 of 1 from its own translations")
  })
}

test "a style may have quoted text, which a translation has to keep" with scenarios {
  sample = project_of("fr", [
    ("sent", `Sent {d, date, MMM d 'at' h:mm}`, `Envoyé le {d, date, MMM d 'at' h:mm}`),
    ("weight", `Weight: {n, number, #,##0.00 'kg'}`, `Poids : {n,number,#,##0.00 'kg' }`),
    ("hour", `At {d, time, h 'o''clock'}`, `À {d, time, h 'o''clock'}, l'{d} d'hier`),
    ("year", `Year {d, date, '{'y'}'}`, `Année {d, date, '{'y'}'}`),
    ("due", `Due {d, date, MMM d 'at' h:mm}`, `Pour le {d, date, MMM d 'à' h:mm}`),
  ])
  with_sample(sample, () => {
    expect_summary("fr: 3 of 5 from its own translations, 2 broken")
    expect problems() == [
      hides,
      `lacks the placeholder {d, date, MMM d 'at' h:mm}`,
      `has the placeholder {d, date, MMM d 'à' h:mm}, which the source doesn't`,
    ]
    expect shipped("en-XA", "sent") == `[Šéñţ {d, date, MMM d 'at' h:mm} ~~~~]`
  })
}

test "quoted text that never ends can't be read" with scenarios {
  with_sample(project_of("fr", [("hour", `At {d, time, h o'clock}`, none)]), () => {
    expect run_command("app out") == CommandResult {
      exit_code: 1,
      stderr: "bundles: messages.json: \"hour\" can't be read: expected }, at character 17\n",
    }
  })
}

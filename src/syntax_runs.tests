// Whole runs on messages that an app reads differently from how they look.
import server/scenarios { CommandResult, run_command }
import ./runs {
  bundle_of, expect_summary, import_rows, lines, listed_problems, origins, with_project,
}
import ./sample_projects { Phrase, project_of }

const crash = `{a} crashed. Restart {a}?`
const hides = "has an apostrophe that hides a brace or # (write '')"

test "two apostrophes that hide a placeholder break a translation" with scenarios {
  phrases = [
    Phrase("crash", crash, [`{a} a planté. Relancer l'{a} aujourd'hui ?`]),
    Phrase("doubled", crash, [`{a} a planté. Relancer l''{a} aujourd'hui ?`]),
    Phrase("curly", crash, [`{a} a planté. Relancer l’{a} aujourd’hui ?`]),
    Phrase("braces", `Type '{'name'}' here`, [`Tapez '{'nom'}' ici`]),
    Phrase("today", "Today", ["Aujourd'hui"]),
  ]
  with_project(project_of(["fr"], phrases), () => {
    expect_summary(["fr: 4 of 5 from its own translations, 1 broken"])
    expect bundle_of("fr").messages["crash"].text == crash and listed_problems() == [hides]
  })
}

test "two apostrophes that hide a count break a translation" with scenarios {
  days = `{n, plural, one {# day left} other {# days left}}`
  italian = `{n, plural, one {Resta l'# giorno dell'anno} other {Restano # giorni}}`
  with_project(project_of(["it"], [Phrase("days", days, [italian])]), () => {
    expect_summary(["it: 0 of 1 from its own translations, 1 broken"])
    expect bundle_of("it").messages["days"].text == days and listed_problems() == [hides]
  })
}

test "an import names an apostrophe that hides a brace once, after any other reason"
    with scenarios {
  project =
    project_of(["it"], [Phrase("crash", crash), Phrase("doubled", crash), Phrase("curly", crash)])
  with_project(project, () => {
    result = import_rows([
      "it,crash,{crash},," + `{a} è in errore. Riavvia l'{a} dell'utente e l'{a} dell'ospite?`,
      "it,doubled,{crash},," + `{a} è in errore. Riavvia l''{a} dell'utente?`,
      "it,curly,{crash},," + `Riavvia l'{a} dell'utente?`,
    ])
    expect result == CommandResult {
      exit_code: 4,
      stdout: lines([
        `"crash": refused: ` + hides,
        `"curly": refused: lacks the placeholder {a}`,
        `"curly": refused: ` + hides,
        "1 saved, 2 refused, 0 unchanged",
      ]),
    }
  })
}

test "a translation that can't be read has only that problem, whatever it quotes" with scenarios {
  with_project(project_of(["fr"], [Phrase("crash", crash, [`l'{a} d'hier {a`])]), () => {
    expect_summary(["fr: 0 of 1 from its own translations, 1 broken"])
    expect listed_problems() == ["can't be read: expected }, at character 16"]
  })
}

test "an =0 that's written with a space is passed over, since ICU can't read it" with scenarios {
  source = `{n, plural, =0 {No files} one {# file} other {# files}}`
  french = `{n, plural, = 0 {Aucun} one {# fichier} other {# fichiers}}`
  with_project(project_of(["fr"], [Phrase("files", source, [french])]), () => {
    expect_summary(["fr: 0 of 1 from its own translations, 1 broken"])
    expect origins("fr") == "en"
    expect listed_problems()
      == ["can't be read: expected a number straight after =, at character 14"]
  })
}

const files = `{n, plural, one {# file} other {# files}}`

test "a direction mark may go wherever a space may, and ships as it's written" with scenarios {
  hebrew = "\{n,\u{200f} plural,\u{2028}one\u{200e} \{קובץ #}\u{200e} "
    + "two \{# קבצים}\u{200f}other \{# קבצים}\u{200e}}"
  phrases = [
    Phrase("files", files, [hebrew]),
    Phrase("hello", `Hello, {name}!`, ["שלום, \{\u{200f}name\u{200e}}!"]),
    Phrase("bye", `Bye, {name}!`, ["להתראות, \{na\u{200f}me}!"]),
  ]
  with_project(project_of(["he"], phrases), () => {
    expect_summary(["he: 2 of 3 from its own translations, 1 broken"])
    expect bundle_of("he").messages["files"].text == hebrew
    expect listed_problems() == ["can't be read: expected }, at character 14"]
  })
}

test "a direction mark may go in a source, and at the ends of a style" with scenarios {
  size = "\{\u{200e}n, number, integer} KB"
  hebrew = "\{n, number, \u{200f}integer\u{200e}} ק\u{05f4}ב"
  with_project(project_of(["he"], [Phrase("size", size, [hebrew])]), () => {
    expect_summary(["he: 1 of 1 from its own translations"])
    expect bundle_of("en").messages["size"].text == size
    expect bundle_of("en-XA").messages["size"].text == "[\{\u{200e}n, number, integer} ĶƁ ~~]"
  })
}

test "a branch that has only a direction mark isn't blank" with scenarios {
  french = "\{n, plural, one \{\u{200e}} other \{# fichiers}}"
  with_project(project_of(["fr"], [Phrase("files", files, [french])]), () => {
    expect_summary(["fr: 1 of 1 from its own translations"])
  })
}

test "a style may have quoted text, which a translation has to keep" with scenarios {
  phrases = [
    Phrase("sent", `Sent {d, date, MMM d 'at' h:mm}`, [`Envoyé le {d, date, MMM d 'at' h:mm}`]),
    Phrase("weight", `Weight: {n, number, #,##0.00 'kg'}`, [`Poids : {n,number,#,##0.00 'kg' }`]),
    Phrase("hour", `At {d, time, h 'o''clock'}`, [`À {d, time, h 'o''clock'}, l'{d} d'hier`]),
    Phrase("year", `Year {d, date, '{'y'}'}`, [`Année {d, date, '{'y'}'}`]),
    Phrase("due", `Due {d, date, MMM d 'at' h:mm}`, [`Pour le {d, date, MMM d 'à' h:mm}`]),
  ]
  with_project(project_of(["fr"], phrases), () => {
    expect_summary(["fr: 3 of 5 from its own translations, 2 broken"])
    expect listed_problems() == [
      hides,
      `lacks the placeholder {d, date, MMM d 'at' h:mm}`,
      `has the placeholder {d, date, MMM d 'à' h:mm}, which the source doesn't`,
    ]
    expect bundle_of("en-XA").messages["sent"].text == `[Šéñţ {d, date, MMM d 'at' h:mm} ~~~~]`
  })
}

test "quoted text that never ends can't be read" with scenarios {
  with_project(project_of(["fr"], [Phrase("hour", `At {d, time, h o'clock}`)]), () => {
    expect run_command("app out") == CommandResult {
      exit_code: 1,
      stderr: "bundles: messages.json: \"hour\" can't be read: expected }, at character 17\n",
    }
  })
}

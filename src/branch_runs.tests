// Whole runs on translations whose branches are finished, or all but finished.
import json
import server/scenarios { CommandResult, read_file, run_command, write_file }
import ./main

const plurals = `{"en": {"one": "i = 1 and v = 0"}, "fr": {"one": "i = 0,1"}, "ja": {}, "pl": {`
  + `"one": "i = 1 and v = 0", "few": "v = 0 and i % 10 = 2..4 and i % 100 != 12..14", "many": `
  + `"v = 0 and i != 1 and i % 10 = 0..1 or v = 0 and i % 10 = 5..9 or v = 0 and i % 100 = 12..14"}, `
  + `"ru": {"one": "v = 0 and i % 10 = 1 and i % 100 != 11", `
  + `"few": "v = 0 and i % 10 = 2..4 and i % 100 != 12..14", `
  + `"many": "v = 0 and i % 10 = 0 or v = 0 and i % 10 = 5..9 or v = 0 and i % 100 = 11..14"}}`

const files = `{n, plural, one {# file} other {# files}}`

// The messages get the keys m0, m1 and so on.
fn with_project(fallbacks: Str, sources: [Text], scene: fn(), group: Text? = none) {
  scenarios.run(main.main, autostart: false, () => {
    write_file(
      "app/locales.json",
      `{"source": "en", "fallbacks": ` + fallbacks + `, "plurals": ` + plurals + "}",
    )

    var messages = json.object()
    for at, text in sources {
      var source = Map.of_pairs([("text", text)])
      if group is some(name) { source["group"] = name }
      messages = messages.put("m{at}", source)
    }

    write_file("app/messages.json", messages.finish())
    scene()
  })
}

fn translate(tag: Str, sources: [Text], texts: [Text]) {
  var translations = json.object()
  for at, text in texts {
    translations =
      translations.put("m{at}", Map.of_pairs([("source", sources[at]), ("text", text)]))
  }

  write_file("app/translations/{tag}.json", translations.finish())
}

fn expect_summary(lines: [Text]) {
  expect run_command("app out") == CommandResult {
    stdout: "{lines.join("\n")}\nWrote {lines.size + 2} bundles and a work list.\n",
  }
}

fn output(name: Str) -> Text { read_file("out/{name}") else panic("it wasn't written") }

fn origin(tag: Str, key: Str) -> Text {
  json.parse(output("{tag}.json")).at("messages").at(key).at("locale").text()
}

fn problems() -> List<Text> {
  output("worklist.txt")
    .lines()
    .filter_map(line => line.strip_prefix("  problem: "))
    .map(p => "{p}")
}

test "a blank plural form is passed over and listed" with scenarios {
  with_project(`{"pl": "en"}`, [files], () => {
    translate("pl", [files], [`{n, plural, one {# plik} few {} many { } other {# pliku}}`])
    expect_summary(["pl: 0 of 1 from its own translations, 1 broken"])
    expect origin("pl", "m0") == "en"
    expect problems() == [`has a blank branch "few" for {n}`, `has a blank branch "many" for {n}`]
  })
}

test "a blank branch holds its group back" with scenarios {
  sources: List<Text> = [`{g, select, female {Invite her?} other {Invite them?}}`, "Send email"]
  with_project(`{"fr": "en", "fr-CA": "fr"}`, sources, group: "invite", scene: () => {
    translate("fr", sources, [
      `{g, select, female {Inviter cette amie ?} other {Inviter cet ami ?}}`,
      "Envoyer un e-mail",
    ])
    translate("fr-CA", sources, [
      `{g, select, female {} other {Inviter cet ami?}}`,
      "Envoyer un courriel",
    ])
    expect_summary([
      "fr: 2 of 2 from its own translations",
      "fr-CA: 0 of 2 from its own translations, 1 broken, 1 held back by its group",
    ])
    expect origin("fr-CA", "m0") == "fr" and origin("fr-CA", "m1") == "fr"
    expect problems() == [`has a blank branch "female" for {g}`]
  })
}

const sent = `{n, plural, one {{who} sent # file} other {{who} sent # files}}`

test "a name that's lost from one branch is passed over and listed" with scenarios {
  with_project(`{"fr": "en"}`, [sent], () => {
    translate(
      "fr",
      [sent],
      [`{n, plural, one {{who} a envoyé # fichier} other {a envoyé # fichiers}}`],
    )
    expect_summary(["fr: 0 of 1 from its own translations, 1 broken"])
    expect origin("fr", "m0") == "en"
    expect problems() == [`lacks the placeholder {who} in some branches`]
  })
}

test "only the branches that a language can take have to be finished" with scenarios {
  sources: List<Text> = [files, `{n} file{n, plural, one {} other {s}}`, sent]
  with_project(`{"fr": "en", "ja": "en"}`, sources, () => {
    translate("fr", sources, [
      `{n} fichier{n, plural, one {} other {s}}`,
      `{n} fichier{n, plural, one {} other {s}}`,
      `{n, plural, =0 {Aucun fichier} one {{who} a envoyé # fichier} other {{who} a envoyé # fichiers}}`,
    ])
    translate("ja", sources, [
      `{n, plural, one {} other {#件}}`,
      `{n}件{n, plural, other {}}`,
      `{n, plural, one {1件} other {{who}が#件送信}}`,
    ])
    expect_summary([
      "fr: 1 of 3 from its own translations, 2 broken",
      "ja: 3 of 3 from its own translations",
    ])
    expect origin("fr", "m1") == "fr"
    expect problems()
      == [`has a blank branch "one" for {n}`, `lacks the placeholder {who} in some branches`]
  })
}

const has_files = `{g, select, `
  + `female {{n, plural, =0 {She has no files} one {She has # file} other {She has # files}}} `
  + `other {{n, plural, =0 {They have no files} one {They have # file} other {They have # files}}}}`

test "an =0 that's lost for one gender is passed over and listed" with scenarios {
  with_project(`{"fr": "en"}`, [has_files], () => {
    translate(
      "fr",
      [has_files],
      [
        `{g, select, female {{n, plural, =0 {Elle n’a aucun fichier} one {Elle a # fichier} `
          + `other {Elle a # fichiers}}} other {{n, plural, one {Il a # fichier} other {Il a # fichiers}}}}`,
      ],
    )
    expect_summary(["fr: 0 of 1 from its own translations, 1 broken"])
    expect origin("fr", "m0") == "en"
    expect problems() == [`lacks the branch =0 for {n}`]
  })
}

test "a translation may arrange its branches in its own way" with scenarios {
  sources: List<Text> = [
    sent,
    `{who} sent {n, plural, one {# file} other {# files}}`,
    `{n, plural, =0 {No files} one {# file from {who}} other {# files from {who}}}`,
    has_files,
  ]
  with_project(`{"fr": "en"}`, sources, () => {
    translate("fr", sources, [
      `{who} a envoyé {n, plural, =0 {zéro fichier} one {un fichier} other {# fichiers}}`,
      `{n, plural, one {{who} a envoyé # fichier} other {{who} a envoyé # fichiers}}`,
      `{n, plural, =0 {Aucun fichier} one {# fichier de {who}} other {# fichiers de {who}}}`,
      `{g, select, female {Elle} other {Il}} `
        + `{n, plural, =0 {n’a aucun fichier} one {a # fichier} other {a # fichiers}}`,
    ])
    expect_summary(["fr: 4 of 4 from its own translations"])
    expect problems().is_empty()
  })
}

test "an =0 that's written with a space is passed over, since ICU can't read it" with scenarios {
  source = `{n, plural, =0 {No files} one {# file} other {# files}}`
  with_project(`{"fr": "en"}`, [source], () => {
    translate("fr", [source], [`{n, plural, = 0 {Aucun} one {# fichier} other {# fichiers}}`])
    expect_summary(["fr: 0 of 1 from its own translations, 1 broken"])
    expect origin("fr", "m0") == "en"
    expect problems() == ["can't be read: expected a number straight after =, at character 14"]
  })
}

const lost_who = `lacks the placeholder {who} in some branches`
const files_from = `{n, plural, =0 {No files} one {# file from {who}} other {# files from {who}}}`

test "a name that's lost beside an =0 is passed over and listed" with scenarios {
  sources: List<Text> = [files_from, files_from, files_from]
  with_project(`{"fr": "en"}`, sources, () => {
    translate("fr", sources, [
      `{n, plural, =0 {Aucun fichier} one {# fichier de {who}} other {# fichiers}}`,
      `{n, plural, =0 {Aucun fichier} one {# fichier de {who}} other {# fichiers d'{who} qu'on a}}`,
      `{n, plural, =0 {Aucun fichier} =1 {Un fichier} one {# fichier de {who}} `
        + `other {# fichiers de {who}}}`,
    ])
    expect_summary(["fr: 0 of 3 from its own translations, 3 broken"])
    expect problems()
      == [lost_who, lost_who, "has an apostrophe that hides a brace or # (write '')", lost_who]
  })
}

const likes = `{n, plural, offset:1 =0 {No likes} =1 {{who} likes it} `
  + `one {{who} and {second} like it} other {{who} and # others like it}}`

test "a name that's lost under one label or =N is passed over and listed" with scenarios {
  sources: List<Text> = [
    `{g, select, female {{who} shared her list} male {{who} shared his list} `
      + `other {A list was shared}}`,
    likes,
  ]
  with_project(`{"fr": "en"}`, sources, () => {
    translate("fr", sources, [
      `{g, select, female {{who} a partagé sa liste} male {Il a partagé sa liste} `
        + `other {Une liste a été partagée}}`,
      `{n, plural, offset:1 =0 {Personne} =1 {Une personne aime} `
        + `one {{who} et {second} aiment} other {{who} et # autres aiment}}`,
    ])
    expect_summary(["fr: 0 of 2 from its own translations, 2 broken"])
    expect problems() == [lost_who, lost_who]
  })
}

const she_has = `{g, select, female {{n, plural, one {She has # file} other {She has # files}}} `
  + `other {{n, plural, one {They have # file} other {They have # files}}}}`

test "a translation may keep its names and plurals in other branches" with scenarios {
  sources: List<Text> = [files_from, likes, she_has]
  with_project(`{"ru": "en", "fr": "en"}`, sources, () => {
    whose = `У {g, select, female {неё} other {них}}`
    translate("ru", sources, [
      `{n, plural, =0 {Нет файлов} one {# файл от {who}} few {# файла от {who}} `
        + `many {# файлов от {who}} other {# файла от {who}}}`,
      `{n, plural, offset:1 =0 {Никому} =1 {Нравится {who}} =2 {Нравится {who} и {second}} `
        + `one {Нравится {who} и ещё #} few {Нравится {who} и ещё #} `
        + `many {Нравится {who} и ещё #} other {Нравится {who} и ещё #}}`,
      "\{n, plural, one \{{whose} # файл} few \{{whose} # файла} "
        + "many \{{whose} # файлов} other \{{whose} # файла}}",
    ])
    translate("fr", sources, [
      `{who} : {n, plural, =0 {aucun fichier} one {un fichier} other {# fichiers}}`,
      `{n, plural, offset:1 =0 {Personne} =1 {{who} aime} `
        + `one {{who} et {second} aiment} other {{who} et # autres aiment}}`,
      `{n, plural, one {Un fichier} other {{g, select, female {Elle a} other {Il a}} # fichiers}}`,
    ])
    expect_summary(["ru: 3 of 3 from its own translations", "fr: 3 of 3 from its own translations"])
    expect problems().is_empty()
  })
}

test "a whole plural that's lost from one branch is passed over and listed" with scenarios {
  sources: List<Text> = [
    she_has,
    "\{a, plural, =0 \{No folders} one \{A folder of {files}} other \{# folders of {files}}}",
  ]
  with_project(`{"fr": "en"}`, sources, () => {
    translate("fr", sources, [
      `{g, select, female {{n, plural, one {Elle a # fichier} other {Elle a # fichiers}}} `
        + `other {TODO}}`,
      `{a, plural, =0 {Aucun dossier} `
        + `one {Un dossier de {n, plural, one {# fichier} other {# fichiers}}} other {# dossiers}}`,
    ])
    expect_summary(["fr: 0 of 2 from its own translations, 2 broken"])
    lost_plural = `lacks the placeholder {n, plural} in some branches`
    expect problems() == [lost_plural, lost_plural]
  })
}

test "a count or a name that's only where nobody sees it is passed over and listed" with scenarios {
  sources: List<Text> = [files, `{n, plural, one {{who} sent a file} other {# files}}`]
  with_project(`{"ja": "en", "fr": "en"}`, sources, () => {
    translate("ja", sources, [
      `{n, plural, one {# file} other {ファイル}}`,
      `{n, plural, =1 {{who}が1件送信} other {#件}}`,
    ])
    translate("fr", sources, [
      `{n, plural, one {un fichier} few {} other {# fichiers}}`,
      `{n, plural, one {un fichier} few {{who}} other {# fichiers}}`,
    ])
    expect_summary([
      "ja: 1 of 2 from its own translations, 1 broken",
      "fr: 1 of 2 from its own translations, 1 broken",
    ])
    expect origin("ja", "m0") == "en" and origin("fr", "m1") == "en"
    expect problems() == [
      `has the placeholder {n} only where it's never shown`,
      `has the placeholder {who} only where it's never shown`,
    ]
  })
}

test "a translation that can show nothing is passed over, unless its source can" with scenarios {
  sources: List<Text> = [
    `{n} file{n, plural, one {} other {s}}`,
    `{n, plural, =0 {} one {# new} other {# new}}`,
  ]
  with_project(`{"fr": "en", "ja": "en"}`, sources, () => {
    translate("fr", sources, [
      `{n, plural, one {} other {# fichiers}}`,
      `{n, plural, =0 {} one {# nouveau} other {# nouveaux}}`,
    ])
    translate("ja", sources, [`{n}件{n, plural, other {}}`, `{n, plural, =0 { } other {新着#件}}`])
    expect_summary([
      "fr: 1 of 2 from its own translations, 1 broken",
      "ja: 2 of 2 from its own translations",
    ])
    expect origin("fr", "m0") == "en"
    expect problems() == ["can show nothing at all"]
  })
}

test "a group that's empty or only white space holds nothing back" with scenarios {
  with_project(`{"fr": "en"}`, [], () => {
    write_file(
      "app/messages.json",
      `{"a": {"text": "Open", "group": ""}, "b": {"text": "Save", "group": ""}, `
        + `"c": {"text": "Close", "group": " "}, "d": {"text": "Print", "group": " "}, `
        + `"e": {"text": "Yes", "group": "ask"}, "f": {"text": "No", "group": "ask"}}`,
    )
    write_file(
      "app/translations/fr.json",
      `{"a": {"source": "Open", "text": "Ouvrir"}, "c": {"source": "Close", "text": "Fermer"}, `
        + `"e": {"source": "Yes", "text": "Oui"}}`,
    )
    expect_summary(["fr: 2 of 6 from its own translations, 3 missing, 1 held back by its group"])
    expect origin("fr", "a") == "fr" and origin("fr", "c") == "fr" and origin("fr", "e") == "en"
    expect output("worklist.txt").lines().filter(line => line.starts_with("  group:"))
      == [`  group:   "ask"`, `  group:   "ask"`]
  })
}

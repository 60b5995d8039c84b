// Whole runs of --import.
import csv
import file_details
import io
import json
import server/scenarios {
  CommandResult, check_all_or_nothing, check_concurrent, run_command, write_file,
}
import ./runs {
  ProjectFiles, expect_rows, expect_summary, import_rows, import_sheet, lines, sheet_header,
  short_header, translations_of, with_project,
}
import ./sample_projects { Phrase, example, example_file, half_polish, project_of, untranslated }

test "the rows that fit are saved, and the next build ships them" with scenarios {
  sheet = lines([
    sheet_header,
    `pl,files,missing,,,plural: one few many other,"{n, plural, one {# file} other {# files}}",,,,`
      + `"{n, plural, one {# plik} other {# pliku}}"`,
    `pl,hello,broken,,,,"Hello, {name}!",,"lacks the placeholder {name}`,
    `has the placeholder {imie}, which the source doesn't",Witaj {imie}!,"Witaj, {name}!"`,
    `pl,send,out of date,,"The ""big"" button",,Send now,Send,,Wyślij,Wyślij teraz`,
    `pl,ask,held back by its group,delete,,,Delete it?,,,Usunąć?, `,
    `pl,keep,missing,delete,,,Keep it,,,,Zachowaj`,
    `pl,on,done,switch,,,On,,,Wł.,`,
    `pl,off,out of date,switch,,,Off,,,Wył.,Wył.`,
  ])
  with_project(half_polish, () => {
    expect import_sheet(sheet) == CommandResult {
      exit_code: 4,
      stdout: lines([
        `"files": refused: lacks the plural form "few" for {n}, as for 2, 3, 4, 22, 23`,
        `"files": refused: lacks the plural form "many" for {n}, as for 0, 5, 6, 7, 8`,
        "4 saved, 1 refused, 2 unchanged",
      ]),
    }

    expect translations_of("pl") == lines([
      `{`,
      `  "old": "Stare",`,
      `  "title": {"source": "Inbox", "text": "Odebrane"},`,
      `  "hello": { "source": "Hello, {name}!", "text": "Witaj, {name}!" },`,
      `  "send": { "source": "Send now", "text": "Wyślij teraz" },`,
      `  "ask": {"source": "Delete it?", "text": "Usunąć?"},`,
      `  "keep": { "source": "Keep it", "text": "Zachowaj" },`,
      `  "on": {"source": "On", "text": "Wł."},`,
      `  "off": { "source": "Off", "text": "Wył." }`,
      `}`,
    ])
    expect_summary(["pl: 7 of 8 from its own translations, 1 missing"])
  })
}

test "the example's sheet is its export, filled in, and imports as README.md shows" with scenarios {
  filled = example_file("pl_filled.csv")
  with_project(example, () => {
    exported = run_command("--export pl app").stdout
    expect csv.rows(filled, ',').map(row => copy row[..row.size - 1])
      == csv.rows(exported, ',').map(row => copy row[..row.size - 1])
    expect import_sheet(filled) == CommandResult {
      exit_code: 4,
      stdout: lines([
        `"inbox.count": refused: lacks the plural form "many" for {count}, as for 0, 5, 6, 7, 8`,
        "3 saved, 1 refused, 0 unchanged",
      ]),
    }
  })
}

test "a spreadsheet's own layout is read, and the locale's file and folder are made"
    with scenarios {
  sheet = "\u{feff}translation;key;my comment;current;source;locale\r\n"
    + "Envoyer un e-mail;mail;;;Send mail;fr\r\n;;;;;\r\nNom, prénom : ;label;ok?;;Name: ;fr\r\n"
    + "\"Désolé ;\nréessayez \"\"vite\"\".\";two;;;\"Sorry.\nTry \"\"again\"\".\";fr\r\n"
  place = `place,missing,,,"plural: one other`
    + "\n"
    + `selectordinal: one other",`
    + `"{p, selectordinal, one {#st} other {#th}} of {n, plural, one {# runner} other {# runners}}",,,,`
  with_project(untranslated, () => {
    expect import_sheet(sheet) == CommandResult {
      stdout: "\"mail\": saved, but out of date\n3 saved, 0 refused, 0 unchanged\n",
    }

    expect io.list_names("app/translations") == ["fr.json"]
    expect_rows("--export fr --all app", [
      `fr,mail,out of date,,,,Send email,Send mail,,Envoyer un e-mail,`,
      `fr,label,done,,,,Name: ,,,"Nom, prénom : ",`,
      `fr,two,done,,,,"Sorry.`,
      `Try ""again"".",,,"Désolé ;`,
      `réessayez ""vite"".",`,
      "fr,{place}",
    ])
    expect_rows("--export fr-CA app", ["fr-CA,{place}"])
  })
}

const begun_file = `{"save": {"source": "Save", "text": "Enregistrer"}, `
  + `"open": {"source": "Open", "text": "Ouvrir"}, "send": {"source": "Send now", "text": "Envoyer"}}`

const begun = ProjectFiles {
  locales: `{"source": "en", "fallbacks": {"fr": "en"}, "out_of_date": "pass_over", `
    + `"plurals": {"en": {"one": "i = 1 and v = 0"}, "fr": {"one": "i = 0,1"}}}`,
  messages: `{"save": "Save", "open": "Open", "send": "Send now", "bye": "Bye, {who}", "help": "Help"}`,
  translations: [("fr", begun_file)],
}

test "refusals are printed in the sheet's order" with scenarios {
  with_project(begun, () => {
    result = import_rows([
      "fr,gone,Archive,,Archiver",
      "fr,save,Save,,Sauver",
      "fr,open,Open,,Ouvrir",
      "fr,send,Send,Envoyer,Expédier",
      "fr,bye,Bye,,Au revoir",
      "fr,help,Help,,Aide",
      "fr,lost,Lost,,",
    ])
    expect result == CommandResult {
      exit_code: 4,
      stdout: lines([
        `"gone": refused: no longer in the source`,
        `"save": refused: changed since the sheet was made`,
        `"send": refused: made from another source text`,
        `"bye": refused: lacks the placeholder {who}`,
        "1 saved, 4 refused, 2 unchanged",
      ]),
    }
  })
}

test "a refusal names each placeholder with its type, and an offset's count as #" with scenarios {
  nth = `{n, selectordinal, one {#st} other {#th}}`
  phrases = [
    Phrase("try", "\{g, select, female \{Her {nth} try} other \{Their {nth} try}}", [
      `{g, select, female {Son {n, selectordinal, one {#er} other {#e}} essai} other {Leur essai}}`,
    ]),
    Phrase(
      "has",
      `{g, select, female {She has} other {They have}} {n, plural, one {# file} other {# files}}`,
      [
        `{n, plural, one {Un fichier} other {{g, select, female {Elle a} other {Il a}} {n, number} fichiers}}`,
      ],
    ),
    Phrase("likes", `{n, plural, offset:1 one {You and # other} other {You and # others}}`, [
      `{n, plural, offset:1 one {Vous et {n} autre} other {Vous et {n} autres}}`,
    ]),
    Phrase("size", `Size: {size, number}`, [`Taille : {size}`]),
  ]
  messages = project_of(["fr"], phrases).messages
  rows = phrases.map(each => "fr,{each.key},\"{each.source}\",,\"{each.texts[0]}\"")
  with_project(ProjectFiles { ..untranslated, messages }, () => {
    expect import_rows(rows) == CommandResult {
      exit_code: 4,
      stdout: lines([
        `"try": refused: lacks the placeholder {n, selectordinal} in some branches`,
        `"likes": refused: lacks the placeholder {n, #}`,
        `"likes": refused: has the placeholder {n}, which the source doesn't`,
        `"size": refused: lacks the placeholder {size, number}`,
        `"size": refused: has the placeholder {size}, which the source doesn't`,
        "1 saved, 3 refused, 0 unchanged",
      ]),
    }
  })
}

test "a sheet that has only empty rows imports nothing" with scenarios {
  with_project(begun, () => {
    expect import_rows([",,,,"]) == CommandResult { stdout: "0 saved, 0 refused, 0 unchanged\n" }
  })
}

test "a sheet with a mistake changes nothing, even with a good row" with scenarios {
  (rows, reason) = each<(List<Text>, Text)>(
    (["fr,help,Help,,Aide", "fr,help,Help,,Secours"], `row 3 repeats the key "help"`),
    (["en,help,Help,,Aide"], `"en" isn't in fallbacks`),
    (["../messages,help,Help,,Aide"], `"../messages" isn't in fallbacks`),
    (["de,help,Help,,"], `"de" isn't in fallbacks`),
  )
  with_project(begun, () => {
    expect import_rows(rows)
      == CommandResult { exit_code: 1, stderr: "bundles: the sheet: {reason}\n" }
    expect translations_of("fr") == begun_file and io.list_names("app/translations") == ["fr.json"]
  })
}

const japanese = ProjectFiles {
  locales: `{"source": "en", "fallbacks": {"ja": "en"}, `
    + `"plurals": {"en": {"one": "i = 1 and v = 0"}, "ja": {}}}`,
  messages: `{"day": "Day", "delete": "Delete", "ok": "OK"}`,
}

test "a sheet that has lost its letters changes nothing, so its good copy is saved" with scenarios {
  western = "{short_header}\r\nja,day,Day,,?\r\nja,delete,Delete,,??\r\nja,ok,OK,,OK\r\n"
  with_project(japanese, () => {
    expect import_sheet(western) == CommandResult {
      exit_code: 1,
      stderr: `bundles: the sheet: "delete" has lost its letters (??), `
        + "so go back to a copy that has them, and save the sheet as UTF-8\n",
    }

    expect not io.exists("app/translations")
    expect import_rows(["ja,day,Day,,日", "ja,delete,Delete,,削除", "ja,ok,OK,,OK??"])
      == CommandResult { stdout: "3 saved, 0 refused, 0 unchanged\n" }
  })
}

test "a mistake in another locale's file stops an import" with scenarios {
  with_project(ProjectFiles { ..untranslated, translations: [("fr-CA", "[]")] }, () => {
    expect import_rows(["fr,mail,Send email,,Envoyer"]) == CommandResult {
      exit_code: 1,
      stderr: "bundles: translations/fr-CA.json: must be an object\n",
    }

    expect translations_of("fr") is none
  })
}

test "unless a row is saved, no file is rewritten and no folder is made" with scenarios {
  with_project(begun, () => {
    expect import_rows(["fr,open,Open,,Ouvrir", "fr,save,Save,,Sauver"]).exit_code == 4
    expect translations_of("fr") == begun_file

    io.remove_tree("app/translations")
    expect import_rows([]) == CommandResult { stdout: "0 saved, 0 refused, 0 unchanged\n" }
    expect import_rows(["fr,open,Open,,", "fr,gone,Gone,,Parti"]).exit_code == 4
    expect not io.exists("app/translations")
  })
}

test "an unreadable sheet or a wrong command line exits with 2" with scenarios {
  arguments = each(
    "nowhere.csv app",
    "app app",
    "sheet.csv app out",
    "sheet.csv --all app",
    "sheet.csv --export fr app",
  )
  with_project(begun, () => {
    write_file("sheet.csv", "{short_header}\nfr,help,Help,,Aide\n")
    result = run_command("--import {arguments}")
    expect result.exit_code == 2 and result.stdout == ""
    expect translations_of("fr") == begun_file
  })
}

test "a full disk exits with 3, and doesn't say that anything was saved" with scenarios {
  with_project(begun, () => {
    write_file("sheet.csv", "{short_header}\nfr,help,Help,,Aide\n")
    scenarios.main_host().edit_disk(disk => disk.free_bytes = 0)
    result = run_command("--import sheet.csv app")
    expect result.exit_code == 3 and result.stdout == ""
    expect translations_of("fr") == begun_file
  })
}

test "a file that two locales share through a link is never saved" with scenarios {
  (tag, other) = each(("fr", "fr-CA"), ("fr-CA", "fr"))
  with_project(ProjectFiles { ..untranslated, translations: [("fr", `{}`)] }, () => {
    file_details.make_symlink("fr.json", at: "app/translations/fr-CA.json")
    expect import_rows(["{tag},mail,Send email,,Envoyer"]) == CommandResult {
      exit_code: 3,
      stderr: "bundles: {tag} and {other} share a file of translations, so give each its own\n",
    }

    expect translations_of("fr") == `{}`
  })
}

test "a file of translations that's a link to any other file is never saved" with scenarios {
  with_project(ProjectFiles { ..untranslated, translations: [("draft", `{}`)] }, () => {
    file_details.make_symlink("draft.json", at: "app/translations/fr.json")
    expect import_rows(["fr,mail,Send email,,Envoyer"]).exit_code == 3
    expect translations_of("draft") == `{}`
  })
}

// In one case the second sheet has just the key that they both have, so it may save nothing.
test "two imports at once act as if one ran after the other" with scenarios {
  project = each(begun, ProjectFiles { ..begun, translations: [] })
  own_row = each("fr,bye,\"Bye, \{who}\",,Salut \{who}", "")
  with_project(project, () => {
    write_file("a.csv", lines([
      short_header,
      "fr,help,Help,,Aide",
      "fr,save,Save,Enregistrer,Sauver",
    ]))
    write_file("b.csv", lines([short_header, "fr,help,Help,,Secours", own_row]))
    (first, second) = each(("a.csv", "b.csv"), ("b.csv", "a.csv"))
    check_concurrent("--import {first} app", "--import {second} app")
  })
}

test "an import that's cut short saves all of its rows or none" with scenarios {
  with_project(each(begun, ProjectFiles { ..begun, translations: [] }), () => {
    write_file("sheet.csv", lines([short_header, "fr,help,Help,,Aide", "fr,open,Open,,Ouvrir"]))
    check_all_or_nothing("--import sheet.csv app", reads: ["--export fr --all app"])
  })
}

test "a problem has no control characters, in a refusal or in a sheet" with scenarios {
  text = "\{n, number, a\n\u{1b}b}"
  problem = "has the placeholder \{n, number, a\u{fffd}\u{fffd}b}, which the source doesn't"
  with_project(
    ProjectFiles { ..begun, translations: [("fr", "\{\"help\": {json.quote(text)}}")] },
    () => {
      expect run_command("--export fr app").stdout.contains("Help,,\"{problem}\",\"{text}\",\n")
      expect import_rows(["fr,help,Help,,\"{text}\""]).stdout
        == "\"help\": refused: {problem}\n0 saved, 1 refused, 0 unchanged\n"
    },
  )
}

// Whole runs of a build, most of them on the example project.
import file_details
import io
import json
import server/scenarios {
  CommandResult, check_concurrent, read_file, remove_file, run_command, write_file,
}
import ./runs {
  ProjectFiles, built_file, bundle_of, expect_summary, lines, origins, run_build, with_project,
}
import ./sample_projects { Phrase, example, project_of }

test "each locale of the example gets a whole bundle" with scenarios {
  with_project(example, () => {
    run_build()
    expect origins("en") == "en en en en en"
    expect origins("fr") == "fr fr fr fr fr"
    expect origins("fr-CA") == "fr fr-CA fr fr fr"
    expect origins("pl") == "pl en en en en"
    expect bundle_of("fr-CA").messages["greeting"].text == `Bonjour, {name} !`
    expect bundle_of("fr-CA").plurals.keys() == ["fr-CA", "fr", "en"]
    expect bundle_of("en-XA").messages["greeting"].text == `[Ĥéļļó, {name}! ~~~~~ ~]`
  })
}

test "a bundle has the plural rules that its messages need" with scenarios {
  with_project(example, () => {
    write_file("app/messages.json", `{"place": "{n, selectordinal, one {#st} other {#th}}"}`)
    write_file(
      "app/locales.json",
      `{"source": "en", "plurals": {"en": {}}, "ordinals": {"en": {"one": "n = 1"}}}`,
    )
    run_build()
    expect json.normalize(read_file("out/en.json") else "") == json.normalize(
      `{"locale": "en", "plurals": {"en": {}}, "ordinals": {"en": {"one": "n = 1"}}, "messages": {`
        + `"place": {"text": "{n, selectordinal, one {#st} other {#th}}", "locale": "en"}}}`
    )
  })
}

test "a fallback's messages come with its own plural and ordinal conditions" with scenarios {
  with_project(example, () => {
    write_file(
      "app/messages.json",
      `{"place": "{n, selectordinal, one {#st} two {#nd} other {#th}}"}`,
    )
    write_file(
      "app/locales.json",
      `{"source": "en", "fallbacks": {"fr-CA": "fr", "fr": "en", "pl": "en"}, "plurals": {`
        + `"en": {"one": "i = 1"}, "fr": {"one": "i = 0,1 @integer 0, 1", "other": ""}, `
        + `"fr-CA": {"many": "e = 6", "one": "n = 0..1"}, "pl": {"few": "i = 2..4"}}, "ordinals": {`
        + `"en": {"one": "n % 10 = 1", "two": "n % 10 = 2"}, "fr": {"one": "n = 1"}, "pl": {}}}`,
    )
    run_build()
    expect json.encode(bundle_of("fr-CA").plurals)
      == `{"fr-CA":{"one":"n = 0..1","many":"e = 6"},"fr":{"one":"i = 0,1"},"en":{"one":"i = 1"}}`

    english = `"en":{"one":"n % 10 = 1","two":"n % 10 = 2"}}`
    expect json.encode(bundle_of("fr-CA").ordinals)
      == `{"fr-CA":{"one":"n = 1"},"fr":{"one":"n = 1"},` + english
    expect json.encode(bundle_of("pl").ordinals) == `{"pl":{},` + english
    expect json.encode(bundle_of("en-XA").ordinals) == `{` + english
    expect json.encode(bundle_of("en-XA").plurals) == `{"en":{"one":"i = 1"}}`
  })
}

test "a locale with no file yet gets its fallback's messages" with scenarios {
  with_project(example, () => {
    remove_file("app/translations/fr-CA.json")
    run_build()
    expect origins("fr-CA") == "fr fr fr fr fr"
  })
}

test "a group that's empty or only white space holds nothing back" with scenarios {
  files = ProjectFiles {
    ..project_of(["fr"], []),
    messages: `{"a": {"text": "Open", "group": ""}, "b": {"text": "Save", "group": ""}, `
      + `"c": {"text": "Close", "group": " "}, "d": {"text": "Print", "group": " "}, `
      + `"e": {"text": "Yes", "group": "ask"}, "f": {"text": "No", "group": "ask"}}`,
  }

  with_project(files, () => {
    write_file(
      "app/translations/fr.json",
      `{"a": {"source": "Open", "text": "Ouvrir"}, "c": {"source": "Close", "text": "Fermer"}, `
        + `"e": {"source": "Yes", "text": "Oui"}}`,
    )
    expect_summary(["fr: 2 of 6 from its own translations, 3 missing, 1 held back by its group"])
    expect origins("fr") == "fr en fr en en en"
    expect built_file("worklist.txt").lines().filter(line => line.starts_with("  group:"))
      == [`  group:   "ask"`, `  group:   "ask"`]
  })
}

test "a mistake in any file stops the build before it writes" with scenarios {
  file = each("locales.json", "messages.json", "translations/pl.json")
  with_project(example, () => {
    write_file("app/{file}", "[]")
    expect run_command("app out")
      == CommandResult { exit_code: 1, stderr: "bundles: {file}: must be an object\n" }
    expect read_file("out/en.json") is none
  })
}

test "a build exits with 2 if it lacks OUT or its project, and 3 if OUT is a file" with scenarios {
  with_project(example, () => {
    expect run_command("--help").stdout.contains("usage")
    expect run_command("app").exit_code == 2
    expect run_command("nowhere out") == CommandResult {
      exit_code: 2,
      stderr: "bundles: \"nowhere/locales.json\": no such file or folder\n",
    }

    write_file("out", "a file")
    expect run_command("app out").exit_code == 3
  })
}

const example_worklist: [u8] = embed "../test/example_worklist.txt"

test "the example's summary and work list are as README.md gives them" with scenarios {
  with_project(example, () => {
    expect run_command("app out") == CommandResult {
      stdout: """
        fr: 5 of 5 from its own translations, 1 out of date
        fr-CA: 1 of 5 from its own translations, 1 missing, 1 inherited, 1 broken, 1 held back by its group
        pl: 1 of 5 from its own translations, 3 missing, 1 broken
        Wrote 5 bundles and a work list.

        """,
    }

    expect read_file("out/worklist.txt") == example_worklist.utf8_lossy()
  })
}

test "a translation that doesn't record its source is listed as out of date" with scenarios {
  with_project(example, () => {
    write_file("app/translations/fr.json", `{"inbox.send": "Envoyer"}`)
    run_build()
    listed = read_file("out/worklist.txt") else ""
    expect listed.contains(`"inbox.send": out of date (still shown)`)
    expect listed.contains("was:     not recorded")
  })
}

const only_english = `{"source": "en", "plurals": {"en": {"one": "n = 1"}}}`

test "a dropped locale's bundle is removed, and other files are left" with scenarios {
  with_project(example, () => {
    run_build()
    others = [("de.json", read_file("out/fr.json") else ""), ("it.json", `{}`), ("notes.txt", "Hi")]
    for (name, text) in others { write_file("out/{name}", text) }
    write_file("app/locales.json", only_english)
    expect run_command("app out").stdout.contains("Removed the bundle for fr-CA,")
    for tag in ["fr", "fr-CA", "pl"] { expect read_file("out/{tag}.json") is none }
    for (name, text) in others { expect read_file("out/{name}") == text }
    expect origins("en-XA") == "en en en en en"
  })
}

const inbox = ProjectFiles {
  locales: `{"source": "en", "fallbacks": {"fr": "en", "fr-CA": "fr"}, "out_of_date": "pass_over", `
    + `"plurals": {"en": {"one": "i = 1 and v = 0"}, "fr": {"one": "i = 0,1"}}}`,
  messages: `{"title": "Inbox", "send": "Send now", `
    + `"ask": {"text": "Delete it?", "group": "delete"}, "keep": {"text": "Keep it", "group": "delete"}}`,
  translations: [
    (
      "fr",
      `{"old": "Ancien", "title": {"source": "Inbox", "text": "Boîte de réception"}, `
        + `"send": {"source": "Send", "text": "Envoyer"}, `
        + `"ask": {"source": "Delete it?", "text": "Le supprimer ?"}, "keep": "Le garder"}`,
    ),
    ("fr-CA", `{"send": {"source": "Send now", "text": "Envoyer maintenant"}}`),
    ("fr_BE", `{}`),
  ],
}

const only_title = project_of(["fr"], [Phrase("title", "Inbox")])

test "a translation that's passed over as out of date holds its group back" with scenarios {
  with_project(inbox, () => {
    expect run_command("app out") == CommandResult {
      stdout: lines([
        "fr: 1 of 4 from its own translations, 2 out of date, 1 held back by its group",
        "fr-CA: 1 of 4 from its own translations, 2 missing, 1 inherited",
        "Wrote 4 bundles and a work list.",
      ]),
      stderr: "bundles: translations/fr_BE.json wasn't read, as it isn't for a locale in fallbacks\n",
    }
  })
}

test "another project's build into the same folder says which bundle it removed" with scenarios {
  with_project(inbox, () => {
    run_build()
    write_file("small/locales.json", only_title.locales)
    write_file("small/messages.json", only_title.messages)
    expect run_command("small out") == CommandResult {
      stdout: lines([
        "fr: 0 of 1 from its own translations, 1 missing",
        "Removed the bundle for fr-CA, which is no longer a locale.",
        "Wrote 3 bundles and a work list.",
      ]),
    }

    expect io.list_names("out") == ["en-XA.json", "en.json", "fr.json", "worklist.txt"]
  })
}

test "a build that finds a hand-made file in its way writes nothing at all" with scenarios {
  by_hand = `{"title": "Fait à la main"}`
  with_project(only_title, () => {
    write_file("out/fr.json", by_hand)
    expect run_command("app out") == CommandResult {
      exit_code: 3,
      stderr: "bundles: OUT has a fr.json that no build wrote, so move or delete it\n",
    }

    expect io.list_names("out") == ["fr.json"] and built_file("fr.json") == by_hand
  })
}

test "fallbacks that go in a circle stop the build" with scenarios {
  locales = inbox.locales.replace(`"fr": "en"`, `"fr": "fr-CA"`)
  with_project(ProjectFiles { ..only_title, locales }, () => {
    expect run_command("app out") == CommandResult {
      exit_code: 1,
      stderr: "bundles: locales.json: the fallbacks go in a circle: fr, fr-CA, fr\n",
    }
  })
}

test "a folder, or a bundle whose name isn't a tag, is never removed" with scenarios {
  with_project(example, () => {
    backup = `{"locale": "fr backup", "plurals": {}, "messages": {}}`
    write_file("out/fr backup.json", backup)
    write_file("out/de.json/notes.txt", "Hi")
    run_build()
    expect read_file("out/fr backup.json") == backup
    expect read_file("out/de.json/notes.txt") == "Hi"
  })
}

test "a source message that lacks a plural form leaves the last build as it was" with scenarios {
  with_project(example, () => {
    run_build()
    names = ["en.json", "fr.json", "fr-CA.json", "pl.json", "en-XA.json", "worklist.txt"]
    before = names.map(name => read_file("out/{name}"))
    write_file("app/messages.json", `{"files": "{n, plural, other {# files}}"}`)
    expect run_command("app out") == CommandResult {
      exit_code: 1,
      stderr: `bundles: messages.json: "files" lacks the plural form "one" for {n}, as for 1`
        + "\n",
    }

    expect names.map(name => read_file("out/{name}")) == before
  })
}

test "a link to translations that have gone stops the build" with scenarios {
  with_project(example, () => {
    run_build()
    remove_file("app/translations/fr.json")
    file_details.make_symlink("moved.json", at: "app/translations/fr.json")
    expect run_command("app out") == CommandResult {
      exit_code: 2,
      stderr: "bundles: \"app/translations/fr.json\": no such file or folder\n",
    }

    expect origins("fr") == "fr fr fr fr fr"
  })
}

test "a link to a folder of translations that has gone stops the build" with scenarios {
  with_project(example, () => {
    run_build()
    io.remove_tree("app/translations")
    file_details.make_symlink("vendor", at: "app/translations")
    expect run_command("app out") == CommandResult {
      exit_code: 2,
      stderr: "bundles: \"app/translations\": no such file or folder\n",
    }

    expect origins("fr") == "fr fr fr fr fr"
  })
}

test "no command follows translations/ out of the project" with scenarios {
  command = each("app out", "--export fr app", "--import sheet.csv app")
  with_project(example, () => {
    write_file("sheet.csv", "locale,key,source,current,translation\npl,inbox.send,Send now,,Wyślij")
    io.rename("app/translations", "far")
    file_details.make_symlink("../far", at: "app/translations")
    expect run_command(command)
      == CommandResult { exit_code: 2, stderr: "bundles: \"app/translations\": access is denied\n" }
  })
}

test "a link to nothing in the output folder is someone else's" with scenarios {
  name = each("pl.json", "worklist.txt")
  with_project(example, () => {
    io.make_folders("out")
    file_details.make_symlink("elsewhere", at: "out/{name}")
    expect run_command("app out") == CommandResult {
      exit_code: 3,
      stderr: "bundles: OUT has a {name} that no build wrote, so move or delete it\n",
    }

    expect io.list_names("out") == [name]
  })
}

test "a file that no build wrote is never replaced" with scenarios {
  name = each("pl.json", "en-XA.json", "worklist.txt")
  with_project(example, () => {
    write_file("out/{name}", `{"greeting": "by hand"}`)
    expect run_command("app out") == CommandResult {
      exit_code: 3,
      stderr: "bundles: OUT has a {name} that no build wrote, so move or delete it\n",
    }

    expect read_file("out/{name}") == `{"greeting": "by hand"}`
    expect read_file("out/en.json") is none
  })
}

test "bundles are never put among the translations" with scenarios {
  with_project(example, () => {
    for tag in ["fr", "fr-CA", "pl"] { remove_file("app/translations/{tag}.json") }
    expect run_command("app app/translations") == CommandResult {
      exit_code: 3,
      stderr: "bundles: OUT can't be in the folder of translations\n",
    }
  })
}

test "two builds into one folder act as if one ran after the other" with scenarios {
  with_project(example, () => {
    write_file("other/locales.json", only_english)
    write_file("other/messages.json", `{"only": "One"}`)
    check_concurrent("app out", "other out")
  })
}

test "whatever fails, each bundle is whole, and the next build finishes the work" with scenarios {
  with_project(example, () => {
    run_build()
    write_file("app/messages.json", `{"only": "One"}`)
    simulate(() => _ = run_command("app out"))
    tags = ["en", "fr", "fr-CA", "pl", "en-XA"]
    for tag in tags { expect bundle_of(tag).messages.size is 1 | 5 }
    run_build()
    for tag in tags { expect bundle_of(tag).messages.keys() == ["only"] }
  })
}

test "a file of translations that no locale claims gets a warning" with scenarios {
  with_project(example, () => {
    write_file("app/translations/fr_CA.json", `{}`)
    result = run_command("app out")
    expect result.exit_code == 0
    expect result.stderr
      == "bundles: translations/fr_CA.json wasn't read, as it isn't for a locale in fallbacks\n"
  })
}

test "a file of translations whose extension has capitals gets a warning" with scenarios {
  name = each("fr.JSON", "fr.Json")
  with_project(example, () => {
    remove_file("app/translations/fr.json")
    write_file("app/translations/{name}", `{"inbox.send": "Envoyer"}`)
    expect run_command("app out").stderr
      == "bundles: translations/{name} wasn't read, as it isn't for a locale in fallbacks\n"
  })
}

// Changes one byte of one of the example's files, or cuts the file off there.
test "damaged input is refused, or else makes whole bundles" (
  file: u8,
  position: u16,
  new_byte: u8?,
) with scenarios {
  files = example.all()
  (name, contents) = files[Int(file) % files.size]
  var damaged = copy contents.bytes
  at = Int(position) % damaged.size
  if new_byte is some(byte) { damaged[at] = byte } else { damaged.truncate(at) }
  with_project(example, () => {
    write_file("app/{name}", damaged)
    result = run_command("app out")
    if result.exit_code == 0 {
      expect bundle_of("fr").messages.keys() == bundle_of("en").messages.keys()
    } else {
      expect result.exit_code == 1 and read_file("out/en.json") is none
    }
  })
}

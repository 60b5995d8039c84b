// Whole runs on projects with messages that are marked as not to be translated.
import csv
import json
import random
import server/scenarios { CommandResult, read_file, run_command, write_file }
import ./runs {
  ProjectFiles, built_file, bundle_of, expect_rows, expect_summary, import_rows, lines, run_build,
  translations_of, with_project,
}
import ./sample_projects { untranslated }
import ./selection { Entry }

const help = `https://example.com/help?v={version}`

// Its marked messages have no translations.
const untouched = ProjectFiles {
  ..untranslated,
  messages: `{"name": {"text": "Postbox", "translate": false}, "hello": "Hello, {name}!", `
    + `"help": {"text": "https://example.com/help?v={version}", "translate": false}, "send": "Send"}`,
  translations: [("fr", `{"hello": {"source": "Hello, {name}!", "text": "Bonjour, {name} !"}}`)],
}

const translated_file = `{"name": {"source": "Postbox", "text": "Boîte"}, `
  + `"version": {"source": "v{version}", "text": "v{numero}"}, `
  + `"plan": {"source": "Postbox Plus", "text": "Boîte Plus"}, "yes": {"source": "Yes", "text": "Oui"}}`

// Its marked messages have a good translation, a broken one and one that's out of date.
const translated = ProjectFiles {
  locales: `{"source": "en", "fallbacks": {"fr": "en"}, `
    + `"plurals": {"en": {"one": "i = 1 and v = 0"}, "fr": {"one": "i = 0,1"}}}`,
  messages: `{"name": {"text": "Postbox", "translate": false}, `
    + `"version": {"text": "v{version}", "translate": false}, `
    + `"plan": {"text": "Postbox Pro", "translate": false}, `
    + `"yes": {"text": "Yes", "translate": true}, "no": {"text": "No", "translate": null}}`,
  translations: [("fr", translated_file)],
}

// Both messages of its group are marked, and fr has translated one.
const grouped = ProjectFiles {
  ..translated,
  messages: `{"name": {"text": "Postbox", "group": "legal", "translate": false}, `
    + `"firm": {"text": "Postbox Ltd", "group": "legal", "translate": false}}`,
  translations: [("fr", `{"name": {"source": "Postbox", "text": "Boîte"}}`)],
}

test "every bundle has a marked message just as the source does" with scenarios {
  with_project(untouched, () => {
    run_build()
    for tag in ["en", "fr", "fr-CA", "en-XA"] {
      expect bundle_of(tag).messages["name"] == Entry { text: "Postbox", locale: "en" }
      expect bundle_of(tag).messages["help"] == Entry { text: help, locale: "en" }
    }

    expect bundle_of("en-XA").messages["hello"].text == `[Ĥéļļó, {name}! ~~~~~ ~]`
  })
}

test "a marked message's translation is kept, and ships only once the mark is removed"
    with scenarios {
  with_project(translated, () => {
    run_build()
    expect bundle_of("fr").messages.map((_, entry) => "{entry.locale} {entry.text}")
      == ["en Postbox", `en v{version}`, "en Postbox Pro", "fr Oui", "en No"]
    expect translations_of("fr") == translated_file

    write_file("app/messages.json", translated.messages.replace("false", "true"))
    run_build()
    expect bundle_of("fr").messages["name"] == Entry { text: "Boîte", locale: "fr" }
  })
}

test "a group that's all marked comes from the source, and needs no work" with scenarios {
  with_project(grouped, () => {
    run_build()
    expect bundle_of("fr").messages == bundle_of("en").messages
      and bundle_of("en-XA").messages == bundle_of("en").messages
    expect listed() == "== fr: 0 of 0 from its own translations\n"
    expect_rows("--export fr app", [])
  })
}

fn expect_mistake(messages: Text, reason: Str) {
  with_project(ProjectFiles { ..untranslated, messages }, () => {
    expect run_command("app out")
      == CommandResult { exit_code: 1, stderr: "bundles: messages.json: {reason}\n" }
  })
}

test "a mark that isn't true, false or null is a mistake" with scenarios {
  value = each(`"no"`, `"false"`, `""`, "0", "[]", `{}`)
  expect_mistake(
    `{"name": {"text": "Postbox", "translate": ` + value + "}}",
    `"name.translate": must be true or false`,
  )
}

test "a marked text is checked as any source's is" with scenarios {
  expect_mistake(
    `{"version": {"text": "v{version", "translate": false}}`,
    `"version" can't be read: expected }, at character 10`,
  )
  expect_mistake(
    `{"size": {"text": "{n, plural, other {# MB}}", "translate": false}}`,
    `"size" lacks the plural form "one" for {n}, as for 1`,
  )
}

test "a group with both marked and unmarked messages is a mistake, for each command"
    with scenarios {
  messages = `{"about.name": {"text": "Postbox", "translate": false, "group": "about"}, `
    + `"about.close": {"text": "Close", "group": "about"}}`
  with_project(ProjectFiles { ..untranslated, messages }, () => {
    write_file("fr.csv", "locale,key,source,current,translation\nfr,about.close,Close,,Fermer\n")
    expect run_command(each("app out", "--export fr app", "--import fr.csv app")) == CommandResult {
      exit_code: 1,
      stderr: `bundles: messages.json: the group "about" has "about.name", which is marked `
        + `"translate": false, and "about.close", which isn't`
        + "\n",
    }

    expect read_file("out/fr.json") is none and translations_of("fr") is none
  })
}

test "a summary leaves a marked message out of every count" with scenarios {
  with_project(untouched, () => {
    expect_summary([
      "fr: 1 of 2 from its own translations, 1 missing",
      "fr-CA: 0 of 2 from its own translations, 1 missing, 1 inherited",
    ])
  })
}

// The work list, below its heading.
fn listed() -> Text { built_file("worklist.txt").cut_text("\n\n").1 else "" }

test "a marked message is nowhere on the work list, whatever its translation" with scenarios {
  with_project(translated, () => {
    expect_summary(["fr: 1 of 2 from its own translations, 1 missing"])

    expect listed() == lines([
      "== fr: 1 of 2 from its own translations, 1 missing",
      "",
      `"no": missing (en is shown instead)`,
      `  source:  "No"`,
    ])
  })
}

test "a marked message has no row on a sheet, even with --all" with scenarios {
  with_project(untouched, () => {
    expect_rows("--export fr --all app", [
      `fr,hello,done,,,,"Hello, {name}!",,,"Bonjour, {name} !",`,
      "fr,send,missing,,,,Send,,,,",
    ])
  })
}

test "a blank message can be marked, and so can every message" with scenarios {
  messages = `{"spacer": {"text": "", "translate": false}, `
    + `"name": {"text": "Postbox", "translate": false}}`
  with_project(ProjectFiles { ..translated, messages, translations: [] }, () => {
    expect_rows("--export fr app", [])
    expect_summary(["fr: 0 of 0 from its own translations"])
  })
}

test "a marked message's row is refused for the mark alone, unless the row is blank"
    with scenarios {
  with_project(translated, () => {
    result = import_rows([
      "fr,name,Postbox,Boîte,Boîte",
      `fr,version,v{version},v{numero},v{`,
      "fr,plan,Postbox Pro,Boîte Plus,",
      "fr,no,No,,Non",
    ])
    expect result == CommandResult {
      exit_code: 4,
      stdout: lines([
        `"name": refused: not to be translated`,
        `"version": refused: not to be translated`,
        "1 saved, 2 refused, 1 unchanged",
      ]),
    }

    expect translations_of("fr") == lines([
      `{`,
      `  "name": {"source": "Postbox", "text": "Boîte"},`,
      `  "version": {"source": "v{version}", "text": "v{numero}"},`,
      `  "plan": {"source": "Postbox Plus", "text": "Boîte Plus"},`,
      `  "yes": {"source": "Yes", "text": "Oui"},`,
      `  "no": { "source": "No", "text": "Non" }`,
      `}`,
    ])
    expect_summary(["fr: 2 of 2 from its own translations"])
  })
}

data Drawn is json.Json { text: Text = "Words", group: Text?, translate: Bool? }

// The errors that could be given for these messages. A blank group is no group.
fn mixtures_in(messages: Map<Text, Drawn>) -> List<Text> {
  var found = List<Text>()
  for key, marked in messages {
    for other_key, other in messages {
      if marked.translate == false
          and other.translate != false
          and marked.group is some(group)
          and group != ""
          and other.group == group {
        found.push(
          "bundles: messages.json: the group \"{group}\" has \"{key}\", which is marked "
            + "\"translate\": false, and \"{other_key}\", which isn't\n"
        )
      }
    }
  }

  found
}

test "whatever is grouped and marked, all that a sheet asks for is shown once it's done" (seed: u64)
    with scenarios {
  groups: List<Text?> = [none, "", "a", "a", " a"]
  marks: List<Bool?> = [none, true, false]
  var rng = random.new(seed), messages = Map<Text, Drawn>()
  for at in 0..rng.between(2, 6) {
    messages["m{at}"] = Drawn {
      group: groups[rng.below(groups.size)],
      translate: marks[rng.below(marks.size)],
    }
  }

  with_project(ProjectFiles { ..untranslated, messages: json.encode(messages) }, () => {
    exported = run_command("--export fr app")
    if exported.exit_code != 0 {
      expect exported.exit_code == 1 and mixtures_in(messages).has(exported.stderr)
      return
    }

    asked = csv.rows(exported.stdout, ',')[1..].map(row => row[1])
    expect asked == messages.keys().filter(key => messages[key].translate != false)
    expect import_rows(asked.map(key => "fr,{key},Words,,Mots")).exit_code == 0
    run_build()
    for key in asked {
      expect bundle_of("fr").messages[key] == Entry { text: "Mots", locale: "fr" }
    }
  })
}

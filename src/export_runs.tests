// Whole runs of --export.
import json { quote }
import server/scenarios { CommandResult, run_command, write_file }
import ./runs { ProjectFiles, expect_rows, with_project }
import ./sample_projects { Phrase, half_polish, project_of, untranslated }

const polish_rows: List<Text> = [
  `pl,files,missing,,,plural: one few many other,"{n, plural, one {# file} other {# files}}",,,,`,
  `pl,hello,broken,,,,"Hello, {name}!",,"lacks the placeholder {name}`,
  `has the placeholder {imie}, which the source doesn't",Witaj {imie}!,`,
  `pl,send,out of date,,"The ""big"" button",,Send now,Send,,Wyślij,`,
  `pl,ask,held back by its group,delete,,,Delete it?,,,Usunąć?,`,
  `pl,keep,missing,delete,,,Keep it,,,,`,
  `pl,on,done,switch,,,On,,,Wł.,`,
  `pl,off,out of date,switch,,,Off,,,Wył.,`,
]

test "a sheet has what's left to do, and the rest of its groups" with scenarios {
  with_project(half_polish, () => expect_rows("--export pl app", polish_rows))
}

test "with --all, a sheet has every message" with scenarios {
  with_project(half_polish, () => {
    expect_rows("--export pl --all app", ["pl,title,done,,,,Inbox,,,Odebrane,"] + polish_rows)
  })
}

test "an inherited message has a row only with --all, and no text of its own" with scenarios {
  with_project(ProjectFiles { ..untranslated, messages: `{"mail": "Send email"}` }, () => {
    write_file("app/translations/fr.json", `{"mail": "Envoyer"}`)
    expect_rows("--export fr-CA app", [])
    expect_rows("--export fr-CA --all app", ["fr-CA,mail,inherited,,,,Send email,,,,"])
  })
}

fn broken_czech_row(phrase: Phrase, problems: Str) -> Text {
  "cs,{phrase.key},broken,,,plural: one few many other,"
    + "\"{phrase.source}\",,{problems},\"{phrase.texts[0]}\","
}

fn lines_cell(lines: [Text]) -> Text { "\"{lines.join("\n")}\"" }

// No rule gives the order of most problems, but a translator would notice if it changed.
test "a sheet lists a translation's problems in the usual order" with scenarios {
  all = Phrase(
    "all",
    `{who} has {n, plural, =0 {no files} one {# file} other {# files}} in {dir}`,
    [`{n, plural, one {{who} má # soubor} few {} other {# souborů}} v {slozka} '{x}'`],
  )
  exact = Phrase("exact", `{n, plural, =0 {No files} =1 {One file} one {# file} other {# files}}`, [
    `{n, plural, =0 {Žádný} one {#} few {#} many {#} other {#}} `
      + `{n, plural, one {soubor} few {soubory} many {souboru} other {souborů}}`,
  ])
  three_days = `{n, plural, =3 {three days} one {# day} other {# days}}`
  unseen = Phrase("unseen", `{n, plural, one {# day} few {` + three_days + `} other {# days}}`, [
    `{n, plural, one {# den} few {# dny} many {# dne} other {# dní}}`,
  ])
  with_project(project_of(["cs"], [all, exact, unseen]), () => {
    expect_rows("--export cs app", [
      broken_czech_row(all, lines_cell([
        `lacks the placeholder {dir}`,
        `has the placeholder {slozka}, which the source doesn't`,
        `lacks the plural form ""many"" for {n}, as for 0.1, 0.2, 0.3, 0.4, 0.5`,
        `lacks the branch =0 for {n}`,
        `has a blank branch ""few"" for {n}`,
        `lacks the placeholder {who} in some branches`,
        "has an apostrophe that hides a brace or # (write '')",
      ])),
      broken_czech_row(exact, lines_cell([
        `lacks the branch =1 for {n}`,
        `lacks the branch =0 for {n}`,
      ])),
      broken_czech_row(unseen, `lacks the branch =3 for {n}`),
    ])
  })
}

test "a cell is quoted just when it has a comma, a double quote, CR or LF" with scenarios {
  (text, cell) = each(
    ("a,b", `"a,b"`),
    (`a"b`, `"a""b"`),
    ("a\rb", "\"a\rb\""),
    ("a\nb", "\"a\nb\""),
    (" a;b\t", " a;b\t"),
    ("\u{feff}a", "\u{feff}a"),
    ("=1+1", "=1+1"),
  )
  with_project(ProjectFiles { ..untranslated, messages: "\{{quote(text)}: {quote(text)}}" }, () => {
    expect_rows("--export fr app", ["fr,{cell},missing,,,,{cell},,,,"])
  })
}

test "only a locale that's in fallbacks can be exported" with scenarios {
  tag = each("de", "en", "en-XA", "PL")
  with_project(half_polish, () => {
    expect run_command("--export {tag} app")
      == CommandResult { exit_code: 2, stderr: "bundles: \"{tag}\" isn't in fallbacks\n" }
  })
}

test "a mistake in any locale's file stops an export" with scenarios {
  with_project(ProjectFiles { ..untranslated, translations: [("fr-CA", "[]")] }, () => {
    expect run_command("--export fr app") == CommandResult {
      exit_code: 1,
      stderr: "bundles: translations/fr-CA.json: must be an object\n",
    }
  })
}

test "an export takes no OUT, and a build takes no --all" with scenarios {
  with_project(half_polish, () => {
    result = run_command(each("--export pl app out", "--export pl", "--all app out"))
    expect result.exit_code == 2 and result.stdout == ""
  })
}

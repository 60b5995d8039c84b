// Whole runs of --export.
import json { quote }
import server/scenarios { CommandResult, run_command, write_file }
import ./runs { ProjectFiles, expect_rows, with_project }
import ./sample_projects { half_polish, untranslated }

const polish_rows: List<Text> = [
  `pl,files,missing,,,plural: one few many other,"{n, plural, one {# file} other {# files}}",,,,`,
  `pl,hello,broken,,,,"Hello, {name}!",,"lacks the placeholder {name}`,
  `has the placeholder {imie}, which the source doesn't",Witaj {imie}!,`,
  `pl,send,out of date,,"The ""big"" button",,Send now,Send,,Wyślij,`,
  `pl,ask,held back by its group,delete,,,Delete it?,,,Usunąć?,`,
  `pl,keep,missing,delete,,,Keep it,,,,`,
  `pl,on,done,switch,,,On,,,Wł.,`,
  `pl,off,out of date,switch,,,Off,,,Wył.,`,
]

test "a sheet has what's left to do, and the rest of its groups" with scenarios {
  with_project(half_polish, () => expect_rows("--export pl app", polish_rows))
}

test "with --all, a sheet has every message" with scenarios {
  with_project(half_polish, () => {
    expect_rows("--export pl --all app", ["pl,title,done,,,,Inbox,,,Odebrane,"] + polish_rows)
  })
}

test "an inherited message has a row only with --all, and no text of its own" with scenarios {
  with_project(ProjectFiles { ..untranslated, messages: `{"mail": "Send email"}` }, () => {
    write_file("app/translations/fr.json", `{"mail": "Envoyer"}`)
    expect_rows("--export fr-CA app", [])
    expect_rows("--export fr-CA --all app", ["fr-CA,mail,inherited,,,,Send email,,,,"])
  })
}

test "a cell is quoted just when it has a comma, a double quote, CR or LF" with scenarios {
  (text, cell) = each(
    ("a,b", `"a,b"`),
    (`a"b`, `"a""b"`),
    ("a\rb", "\"a\rb\""),
    ("a\nb", "\"a\nb\""),
    (" a;b\t", " a;b\t"),
    ("\u{feff}a", "\u{feff}a"),
    ("=1+1", "=1+1"),
  )
  with_project(ProjectFiles { ..untranslated, messages: "\{{quote(text)}: {quote(text)}}" }, () => {
    expect_rows("--export fr app", ["fr,{cell},missing,,,,{cell},,,,"])
  })
}

test "only a locale that's in fallbacks can be exported" with scenarios {
  tag = each("de", "en", "en-XA", "PL")
  with_project(half_polish, () => {
    expect run_command("--export {tag} app")
      == CommandResult { exit_code: 2, stderr: "bundles: \"{tag}\" isn't in fallbacks\n" }
  })
}

test "a mistake in any locale's file stops an export" with scenarios {
  with_project(ProjectFiles { ..untranslated, translations: [("fr-CA", "[]")] }, () => {
    expect run_command("--export fr app") == CommandResult {
      exit_code: 1,
      stderr: "bundles: translations/fr-CA.json: must be an object\n",
    }
  })
}

test "an export takes no OUT, and a build takes no --all" with scenarios {
  with_project(half_polish, () => {
    result = run_command(each("--export pl app out", "--export pl", "--all app out"))
    expect result.exit_code == 2 and result.stdout == ""
  })
}

// Compares the sheets of drawn projects with a plain reading of README.md, which calls none of the
// program's rules.
import csv
import server/scenarios { run_command }
import ./drafts { forks_in, text_of }
import ./drawn_projects { with_drawn_project }
import ./run_model { Locale, Plan }
import ./runs { sheet_header }

fn expected_forms(plan: Plan, locale: Locale, key: Str) -> Text {
  keywords = forks_in(plan.sources[key].parts).map(fork => fork.head.keyword)
  var forms = List<Text>()
  if keywords.has("plural") { forms.push("plural: {locale.language.plurals}") }
  if keywords.has("selectordinal") { forms.push("selectordinal: {locale.language.ordinals}") }
  forms.join("\n")
}

fn expected_cells(plan: Plan, locale: Locale, key: Str) -> List<Text> {
  source = plan.sources[key]
  version = plan.version(locale, key)
  was: Text? = if version is some(own) and not plan.is_current(key, own) {
    own.made_from
  } else {
    none
  }

  [
    locale.tag,
    key,
    plan.need(locale, key) else "done",
    source.group else "",
    source.note else "",
    expected_forms(plan, locale, key),
    text_of(source.parts),
    was else "",
    version.map(own => plan.problems(locale, key, own).join("\n")) else "",
    version?.text() else "",
    "",
  ]
}

fn is_sent(plan: Plan, locale: Locale, key: Str) -> Bool {
  plan.together(key)
    .any(each => plan.need(locale, each) is some("missing" | "broken" | "out of date"))
}

const problems_column = 8

// No rule gives the order of most problems, so they're compared in alphabetical order.
fn exported_rows(arguments: Str) -> List<List<Text>> {
  result = run_command("--export {arguments} app")
  expect result.exit_code == 0 and result.stdout.starts_with("{sheet_header}\n")
  var rows = csv.rows(result.stdout, ',')
  _ = rows.remove(0)
  for edit row in rows {
    row[problems_column] = row[problems_column].lines().sorted().join("\n")
  }

  rows
}

test "a drawn project's sheets are the model's" (seed: u64) with scenarios {
  with_drawn_project(seed, (plan, _) => {
    for locale, _ in plan.fallbacks {
      keys = plan.unmarked()
      expect exported_rows("{locale.tag} --all")
        == keys.map(key => expected_cells(plan, locale, key))
      expect exported_rows(locale.tag) == keys
        .filter(key => is_sent(plan, locale, key))
        .map(key => expected_cells(plan, locale, key))
    }
  })
}

// Imports drawn sheets into drawn projects. The outcome is compared with a plain reading of
// README.md, which calls none of the program's rules, and is checked for the harms in NOTES.md.
import csv
import json { quote }
import random { Rng }
import server/scenarios
import ./drafts { Part, draw_translation, text_of }
import ./drawn_projects { draw_plan, keys, shuffled, with_drawn_project }
import ./run_model { Locale, Plan, Version, is_blank }
import ./runs { bundle_of, import_sheet, run_build, translations_of }

// The row's `source` is its version's `made_from`.
data Row { key: Text, current: Text, version: Version }
data Sheet { locale: Locale, rows: List<Row> }

fn draw_sheet(edit rng: Rng, plan: Plan) -> Sheet {
  locale = plan.fallbacks.keys()[rng.below(plan.fallbacks.size)]
  var rows = List<Row>()
  for key in shuffled(edit rng, keys) {
    original: List<Part> = plan.sources.get(key)?.parts else [:word("Gone")]
    existing = plan.version(locale, key)
    parts = if existing is some(own) and rng.chance(0.3) {
      own.parts
    } else {
      draw_translation(edit rng, original, locale.language, risk: 0.04)
    }

    made_from: Text = if rng.chance(0.6) { text_of(original) } else { "Older words" }
    current: Text = if rng.chance(0.8) {
      existing?.text() else ""
    } else if rng.chance(0.5) {
      ""
    } else {
      "Other"
    }

    rows.push(Row {
      key,
      current,
      version: Version { parts, has_stray_brace: rng.chance(0.03), made_from },
    })
  }

  Sheet { locale, rows }
}

// With either separator, and the columns in any order.
fn csv_of(edit rng: Rng, sheet: Sheet) -> Text {
  var writer = csv.Writer.for_programs(if rng.chance(0.5) { ',' } else { ';' })
  order = shuffled(edit rng, [0, 1, 2, 3, 4])
  var grid: List<List<Text>> = [["locale", "key", "source", "current", "translation"]]
  for row in sheet.rows {
    grid.push([
      sheet.locale.tag,
      row.key,
      row.version.made_from else "",
      row.current,
      row.version.text(),
    ])
  }

  for cells in grid { writer.write_row(order.map(at => cells[at])) }
  writer.take_text()
}

// The number of the first of README.md's rules that applies.
fn rule_for(plan: Plan, locale: Locale, row: Row) -> Int {
  Row { key, current, version } = row
  own = plan.version(locale, key)
  if is_blank(version.parts) and not version.has_stray_brace { return 1 }
  if not plan.sources.has(key) { return 2 }
  if plan.is_marked(key) { return 3 }
  if not plan.problems(locale, key, version).is_empty() { return 4 }
  if own?.text() == version.text() and own?.made_from == version.made_from { return 5 }
  if (own?.text() else "") != current { return 6 }

  is_finished =
    own is some(had) and plan.is_current(key, had) and plan.problems(locale, key, had).is_empty()
  if is_finished and not plan.is_current(key, version) { 7 } else { 8 }
}

fn remarks_on(plan: Plan, locale: Locale, row: Row) -> List<Text> {
  match rule_for(plan, locale, row) {
    2 => ["refused: no longer in the source"]
    3 => ["refused: not to be translated"]
    4 => plan.problems(locale, row.key, row.version).map(problem => "refused: {problem}")
    6 => ["refused: changed since the sheet was made"]
    7 => ["refused: made from another source text"]
    8 if not plan.is_current(row.key, row.version) => ["saved, but out of date"]
    else => []
  }
}

// Each entry of the locale's file, in order.
fn entries(locale: Locale) -> Map<Text, Text> {
  document = json.parse(translations_of(locale.tag) else panic("it has gone"))
  var found = Map<Text, Text>()
  for member in document.root().entries() { found[member.name] = member.value.json() }
  found
}

test "a drawn import prints and saves what the model does" (seed: u64, sheet_seed: u64)
    with scenarios {
  with_drawn_project(seed, (plan, _) => {
    var rng = random.new(sheet_seed)
    sheet = draw_sheet(edit rng, plan)
    var files = Map.of(plan.fallbacks.keys(), locale => (locale, entries(locale)))
    var printed = List<Text>(), saved = 0, refused = 0, unchanged = 0
    for row in sheet.rows {
      printed += remarks_on(plan, sheet.locale, row).map(remark => "{quote(row.key)}: {remark}")
      match rule_for(plan, sheet.locale, row) {
        1 | 5 => unchanged += 1
        8 => {
          saved += 1
          files[sheet.locale][row.key] = json.object()
            .put("source", row.version.made_from)
            .put("text", row.version.text())
            .finish()
        }
        else => refused += 1
      }
    }

    // No rule gives the order of most problems, so a row's are compared in alphabetical order.
    result = import_sheet(csv_of(edit rng, sheet))
    lines = result.stdout.lines().map(line => "{line}")
    expect lines.chunks_by(line => line.cut(':').0).flat_map(run => run.sorted())
      == printed + ["{saved} saved, {refused} refused, {unchanged} unchanged"]
    expect result.exit_code == if refused > 0 { 4 } else { 0 }
    for locale, expected in files { expect entries(locale).entry_list() == expected.entry_list() }
  })
}

// How far down its chain each message of each bundle comes from, after a new build.
fn depths(plan: Plan) -> List<Int> {
  run_build()
  var found = List<Int>()
  for locale, _ in plan.fallbacks {
    bundle = bundle_of(locale.tag)
    for key, _ in plan.sources {
      from = bundle.messages[key].locale
      found.push(
        plan.chain(locale).find_where(each => each.tag == from) else panic("it's off the chain")
      )
    }
  }

  found
}

test "a drawn import makes no message fall further, and loses no text that it didn't show" (
  seed: u64,
  sheet_seed: u64,
) with scenarios {
  with_drawn_project(seed, (plan, _) => {
    var rng = random.new(sheet_seed)
    sheet = draw_sheet(edit rng, plan)
    (depths_before, entries_before) = (depths(plan), entries(sheet.locale))
    _ = import_sheet(csv_of(edit rng, sheet))
    for at, depth in depths(plan) { expect depth <= depths_before[at] }

    entries_after = entries(sheet.locale)
    for row in sheet.rows {
      if plan.version(sheet.locale, row.key) is some(own) and own.text() != row.current {
        expect entries_after[row.key] == entries_before[row.key]
      }

      if plan.is_marked(row.key) {
        expect entries_after.get(row.key) == entries_before.get(row.key)
      }
    }
  })
}

// Otherwise the two tests above could pass without trying one.
test "each of an import's rules settles some drawn row" {
  var rng = random.new(1), rules = Set<Int>()
  for _ in 0..20 {
    plan = draw_plan(edit rng)
    sheet = draw_sheet(edit rng, plan)
    for row in sheet.rows { rules.add(rule_for(plan, sheet.locale, row)) }
  }

  expect rules.keys().sorted() == [1, 2, 3, 4, 5, 6, 7, 8]
}

// Makes the CSV sheet that's sent to a locale's translators.
import ./catalog { Catalog, Locale, Source }
import ./message { Counting }
import ./plural_rules { Grammar }
import ./selection
import ./work { Need }

// Without the byte order mark, a spreadsheet may not take the file as UTF-8.
const header =
  "\u{feff}locale,key,status,group,note,forms,source,was,problems,current,translation\n"

// `chain` is the locale itself and then its fallbacks.
pub fn text(catalog: Catalog, chain: [Frozen<Locale>], has_all_rows: Bool) -> Text {
  locale = chain[0]
  needs = work.needs(catalog, locale, selection.select(catalog, chain))
  open_groups = Set.of(needs.filter_map((key, need) => if is_to_do(need) {
    catalog.sources[key].group
  } else {
    none
  }))

  var sheet: Text = header
  for key, source in catalog.sources {
    if source.is_verbatim { continue }

    need = needs.get(key)
    is_in_open_group = source.group is some(group) and open_groups.has(group)
    if has_all_rows or is_to_do(need) or is_in_open_group {
      sheet += cells(catalog, locale, key, source, need).map(cell => quoted(cell)).join(",") + "\n"
    }
  }

  sheet
}

fn is_to_do(need: Need?) -> Bool { need is some(:missing | :broken | :out_of_date) }

// In the header's order.
fn cells(catalog: Catalog, locale: Locale, key: Str, source: Source, need: Need?) -> List<Text> {
  var was = "", problems = "", current = ""
  if locale.translations.get(key) is some(translation) {
    if translation.is_out_of_date(source) { was = translation.made_from else "" }
    faults = catalog.faults(locale, translation, source)
    problems = faults.map(fault => fault.explain(locale.grammar)).join("\n")
    current = translation.written()
  }

  [
    locale.tag,
    key,
    need?.label else "done",
    source.group else "",
    source.note else "",
    forms(source, locale.grammar),
    source.message.text,
    was,
    problems,
    current,
    "",
  ]
}

// A line such as "plural: one other" for each way in which the source counts.
fn forms(source: Source, grammar: Grammar) -> Text {
  Counting.all
    .filter(counting => source.message.plurals.any(plural => plural.counting == counting))
    .map(counting => {
      names = grammar.rules(counting).forms().map(form => form.name)
      "{counting.keyword}: {names.join(" ")}"
    })
    .join("\n")
}

const needs_quotes = ascii_set(",\"\r\n")

// The csv library's writer would also quote a cell that starts with a byte order mark.
fn quoted(cell: Str) -> Text {
  if cell.find_in(needs_quotes) is none { cell } else { "\"{cell.replace("\"", "\"\"")}\"" }
}

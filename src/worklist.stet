// Words the work list. Keys and texts are quoted as JSON, so they can be pasted into a translation.
import json { quote }
import ./catalog { Catalog, Locale, Source }
import ./selection { Entry }
import ./work { Need }

// One locale's part of the list. `summary` is one line.
pub data Section { summary: Text, details: Text }

// `shipped` is the messages of the locale's bundle.
pub fn section(catalog: Catalog, locale: Locale, shipped: Map<Text, Entry>) -> Section {
  needs = work.needs(catalog, locale, shipped)
  var details = "", inherited = List<Text>()
  for key, need in needs {
    if need == :inherited {
      inherited.push(key)
    } else {
      details += describe(catalog, locale, key, catalog.sources[key], need, shipped[key].locale)
    }
  }

  details += key_list(
    "Taken from another locale of the same language, which may be enough",
    inherited,
  )
  details += key_list("No longer in the source", work.obsolete_keys(catalog, locale))
  Section { summary: summarize(catalog, locale, shipped, needs), details }
}

fn summarize(
  catalog: Catalog,
  locale: Locale,
  shipped: Map<Text, Entry>,
  needs: Map<Text, Need>,
) -> Text {
  own = shipped.count((_, entry) => entry.locale == locale.tag)
  total = catalog.sources.count((_, source) => not source.is_verbatim)
  var summary = "{locale.tag}: {own} of {total} from its own translations"
  for need in Need.all {
    count = needs.count((_, each) => each == need)
    if count > 0 { summary += ", {count} {need.label}" }
  }

  summary
}

fn describe(
  catalog: Catalog,
  locale: Locale,
  key: Str,
  source: Source,
  need: Need,
  shipped_from: Str,
) -> Text {
  shown = if shipped_from == locale.tag { "still shown" } else { "{shipped_from} is shown instead" }
  var item =
    "\n{quote(key)}: {need.label} ({shown})\n" + field("source", quote(source.message.text))
  if source.note is some(note) { item += field("note", quote(note)) }
  if source.group is some(group) { item += field("group", quote(group)) }

  translation = locale.translations.get(key) else return item
  if translation.is_out_of_date(source) {
    item += field("was", translation.made_from.map(text => quote(text)) else "not recorded")
  }

  item += field("text", quote(translation.written()))
  for fault in catalog.faults(locale, translation, source) {
    item += field("problem", fault.explain(locale.grammar))
  }

  item
}

fn field(name: Str, value: Str) -> Text { "  {(name + ":").pad_end(9)}{value}\n" }

fn key_list(title: Str, keys: [Text]) -> Text {
  if keys.is_empty() { return "" }

  "\n{title}:\n" + keys.map(key => "  {quote(key)}\n").join("")
}

pub const heading = "Work list for translators. Each build replaces this file."

pub fn file_text(sections: [Section]) -> Text {
  "{heading}\n" + sections.map(each => "\n== {each.summary}\n{each.details}").join("")
}

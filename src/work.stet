// Finds what a locale's translators have left to do.
import ./catalog { Catalog, Locale, Source, does_fit, is_up_to_date }
import ./config { language_of }
import ./selection { Entry }

pub table Need | label: Str {
  missing      | "missing"
  inherited    | "inherited"  // missing, but taken from a locale of the same language
  broken       | "broken"
  out_of_date  | "out of date"
  held_back    | "held back by its group"
}

// Whether the translation fits, and was made from the source as it's worded now.
spec fn is_finished(catalog: Catalog, locale: Locale, key: Str, source: Source) -> Bool {
  locale.translations.get(key) is some(translation)
    and does_fit(catalog, locale, translation, source)
    and is_up_to_date(translation, source)
}

// Whether the need says what's wrong. A translation that's both broken and out of date is broken.
spec fn is_right_need(
  need: Need,
  catalog: Catalog,
  locale: Locale,
  key: Str,
  source: Source,
) -> Bool {
  translation = locale.translations.get(key) else return need is :missing | :inherited
  if not does_fit(catalog, locale, translation, source) { return need == :broken }

  need == if is_up_to_date(translation, source) { :held_back } else { :out_of_date }
}

// `shipped` is the messages of the locale's bundle.
pub fn needs(catalog: Catalog, locale: Locale, shipped: Map<Text, Entry>) -> Map<Text, Need> {
  // A message is left off the list only if it's verbatim, or is finished and in use.
  claim every key, source in catalog.sources {
    result.has(key)
      == not (source.is_verbatim
        or (is_finished(catalog, locale, key, source) and shipped.get(key)?.locale == locale.tag))
  }

  claim every key, need in result {
    catalog.sources.get(key) is some(source) and is_right_need(need, catalog, locale, key, source)
  }

  started = started_groups(catalog, locale)
  var found = Map<Text, Need>()
  for key, source in catalog.sources {
    if source.is_verbatim { continue }
    if need_of(catalog, locale, key, source, shipped[key].locale, started) is some(need) {
      found[key] = need
    }
  }

  found
}

fn started_groups(catalog: Catalog, locale: Locale) -> Set<Text> {
  var groups = Set<Text>()
  for key, source in catalog.sources {
    if source.group is some(group) and locale.translations.has(key) { groups.add(group) }
  }

  groups
}

fn need_of(
  catalog: Catalog,
  locale: Locale,
  key: Str,
  source: Source,
  shipped_from: Str,
  started: Set<Text>,
) -> Need? {
  claim (result is none)
    == (is_finished(catalog, locale, key, source) and shipped_from == locale.tag)
  claim if result is some(need) { is_right_need(need, catalog, locale, key, source) }

  translation = locale.translations.get(key) else {
    // A regional locale often changes only a few messages, but it has to finish a group it starts.
    holds_others_back = source.group is some(group) and started.has(group)
    is_same_language = language_of(shipped_from) == language_of(locale.tag)
    return if is_same_language and not holds_others_back { :inherited } else { :missing }
  }

  if not catalog.faults(locale, translation, source).is_empty() { return :broken }
  if translation.is_out_of_date(source) { return :out_of_date }

  if shipped_from == locale.tag { none } else { :held_back }
}

// The keys that the locale translates and the source no longer has.
pub fn obsolete_keys(catalog: Catalog, locale: Locale) -> List<Text> {
  claim every key: Text {
    result.has(key) == (locale.translations.has(key) and not catalog.sources.has(key))
  }

  locale.translations.keys().filter(key => not catalog.sources.has(key))
}

// Selects the version of each message that a locale ships.
import json { Json }
import ./catalog { Catalog, Locale, Source, is_usable }

// `locale` is the one that the text is written in, whose plural rules it has to be formatted with.
pub data Entry is Json { text: Text, locale: Text }

// Whether the entry is from the first locale of the chain that can supply it, or else the source.
spec fn is_first_choice(
  entry: Entry,
  catalog: Catalog,
  chain: [Frozen<Locale>],
  key: Str,
  source: Source,
) -> Bool {
  match chain.find_where(locale => is_usable(catalog, locale, key, source)) {
    some(at) => entry.locale == chain[at].tag
      and chain[at].translations.get(key) is some(translation)
      and translation.wording is :parsed(parsed)
      and entry.text == parsed.text
    none => entry.locale == catalog.tag and entry.text == source.message.text
  }
}

// `chain` is the locale itself and then its fallbacks, without the source's locale.
pub fn select(catalog: Catalog, chain: [Frozen<Locale>]) -> Map<Text, Entry> {
  claim every key: Text { result.has(key) == catalog.sources.has(key) }
  claim every key, source in catalog.sources {
    result.get(key) is some(entry) and is_first_choice(entry, catalog, chain, key, source)
  }

  var entries = Map<Text, Entry>()
  for key, source in catalog.sources { entries[key] = select_one(catalog, chain, key, source) }
  entries
}

fn select_one(catalog: Catalog, chain: [Frozen<Locale>], key: Str, source: Source) -> Entry {
  claim is_first_choice(result, catalog, chain, key, source)

  for locale in chain {
    if catalog.can_use(locale, key, source) {
      return Entry { text: locale.translations[key].written(), locale: locale.tag }
    }
  }

  Entry { text: source.message.text, locale: catalog.tag }
}

// Proves that an import makes no bundle worse.
part of sheet_import

// Whether `after` is `before` with these translations put in.
spec fn is_updated(before: Locale, saved: Map<Text, Translation>, after: Locale) -> Bool {
  after.tag == before.tag and identical(after.grammar, before.grammar) and every key: Text {
    if saved.has(key) {
      identical(after.translations.get(key), saved.get(key))
    } else {
      identical(after.translations.get(key), before.translations.get(key))
    }
  }
}

// How far down the chain a locale is. The source is below them all.
spec fn depth_of(tag: Str, chain: [Frozen<Locale>]) -> Int {
  chain.find_where(locale => locale.tag == tag) else chain.size
}

// Whichever locale of a chain the rows are for, and whatever they hold, no message of the chain's
// bundle comes from further down than before.
pub proof fn no_message_falls_further(
  catalog: Catalog,
  before: [Frozen<Locale>],
  after: [Frozen<Locale>],
  at: Size,
  rows: Map<Text, Row>,
  shipped_before: Map<Text, Entry>,
  shipped_after: Map<Text, Entry>,
  key: Text,
) {
  require is_chain(catalog, before),
    catalog.sources.has(key),
    at < before.size,
    after.size == before.size
  require every other in 0..before.size { other == at or identical(after[other], before[other]) }
  require is_updated(before[at], settle(catalog, before[at], rows).saved, after[at])
  require has_first_choices(shipped_before, catalog, before),
    has_first_choices(shipped_after, catalog, after)

  claim depth_of(shipped_after[key].locale, after) <= depth_of(shipped_before[key].locale, before)

  still_supplies(catalog, before[at], settle(catalog, before[at], rows).saved, after[at], key)
}

proof fn still_supplies(
  catalog: Catalog,
  before: Locale,
  saved: Map<Text, Translation>,
  after: Locale,
  key: Text,
) {
  require catalog.sources.has(key), is_updated(before, saved, after)
  require every each, translation in saved { is_no_worse(catalog, before, each, translation) }

  claim if can_supply(catalog, before, key, catalog.sources[key]) {
    can_supply(catalog, after, key, catalog.sources[key])
  }

  prove every each, source in catalog.sources {
    if is_usable(catalog, before, each, source) { is_usable(catalog, after, each, source) }
  }
}

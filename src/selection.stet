// Selects the version of each message that a locale ships.
import json { Json }
import ./catalog { Catalog, Locale, Source, are_grouped, has_unmixed_groups, is_usable }

// `locale` is the one that the text is written in, whose plural rules it has to be formatted with.
pub data Entry is Json { text: Text, locale: Text }

// A locale can supply a message only along with all the others in its group.
pub spec fn can_supply(catalog: Catalog, locale: Locale, key: Str, source: Source) -> Bool {
  is_usable(catalog, locale, key, source) and every other_key, other in catalog.sources {
    if are_grouped(source, other) { is_usable(catalog, locale, other_key, other) }
  }
}

// Whether the entry is from the first locale of the chain that can supply it, or else the source.
spec fn is_first_choice(
  entry: Entry,
  catalog: Catalog,
  chain: [Frozen<Locale>],
  key: Str,
  source: Source,
) -> Bool {
  match chain.find_where(locale => can_supply(catalog, locale, key, source)) {
    some(at) => entry.locale == chain[at].tag
      and chain[at].translations.get(key) is some(translation)
      and translation.wording is :parsed(parsed)
      and entry.text == parsed.text
    none => entry.locale == catalog.tag and entry.text == source.message.text
  }
}

pub spec fn has_source_keys(entries: Map<Text, Entry>, catalog: Catalog) -> Bool {
  every key: Text { entries.has(key) == catalog.sources.has(key) }
}

pub spec fn has_first_choices(
  entries: Map<Text, Entry>,
  catalog: Catalog,
  chain: [Frozen<Locale>],
) -> Bool {
  every key, source in catalog.sources {
    entries.get(key) is some(entry) and is_first_choice(entry, catalog, chain, key, source)
  }
}

// Whether no group is a mixture of languages.
pub spec fn keeps_groups_whole(entries: Map<Text, Entry>, catalog: Catalog) -> Bool {
  every key, source in catalog.sources {
    every other_key, other in catalog.sources {
      if are_grouped(source, other) { entries.get(key)?.locale == entries.get(other_key)?.locale }
    }
  }
}

// Whether each message that's not to be translated is just as the source has it.
pub spec fn keeps_verbatim(entries: Map<Text, Entry>, catalog: Catalog) -> Bool {
  every key, source in catalog.sources {
    if source.is_verbatim {
      entries.get(key) is some(entry)
        and entry.text == source.message.text
        and entry.locale == catalog.tag
    }
  }
}

// Nobody translates in vain. A usable translation is shown, unless it's waiting for another of its
// group that can be translated too.
pub proof fn only_open_work_holds_back(
  entries: Map<Text, Entry>,
  catalog: Catalog,
  chain: [Frozen<Locale>],
  key: Text,
) {
  require has_unmixed_groups(catalog.sources), has_first_choices(entries, catalog, chain)
  require chain.size > 0, catalog.sources.has(key)
  require is_usable(catalog, chain[0], key, catalog.sources[key])

  claim entries[key].locale == chain[0].tag or any other_key, other in catalog.sources {
    are_grouped(catalog.sources[key], other)
      and not other.is_verbatim
      and not is_usable(catalog, chain[0], other_key, other)
  }
}

// The groups in which the locale has a message that's missing or unusable.
pub fn unfinished_groups(catalog: Catalog, locale: Locale) -> Set<Text> {
  claim every group: Text {
    result.has(group) == any key, source in catalog.sources {
      source.group == group and not is_usable(catalog, locale, key, source)
    }
  }

  var groups = Set<Text>()
  for key, source in catalog.sources {
    if source.group is some(group) and not catalog.can_use(locale, key, source) {
      groups.add(group)
    }
  }

  groups
}

// The keys of the messages that the locale can supply.
fn supply_of(catalog: Catalog, locale: Locale) -> Set<Text> {
  claim every key, source in catalog.sources {
    result.has(key) == can_supply(catalog, locale, key, source)
  }

  unfinished = unfinished_groups(catalog, locale)
  var keys = Set<Text>()
  for key, source in catalog.sources {
    if source.group is some(group) and unfinished.has(group) { continue }
    if catalog.can_use(locale, key, source) { keys.add(key) }
  }

  keys
}

// `chain` is the locale itself and then its fallbacks, without the source's locale.
pub fn select(catalog: Catalog, chain: [Frozen<Locale>]) -> Map<Text, Entry> {
  claim has_source_keys(result, catalog)
  claim has_first_choices(result, catalog, chain)
  claim keeps_groups_whole(result, catalog)
  claim keeps_verbatim(result, catalog)

  supplies = chain.map(locale => supply_of(catalog, locale))
  var entries = Map<Text, Entry>()
  for key, source in catalog.sources {
    entries[key] = select_one(catalog, chain, supplies, key, source)
  }

  entries
}

// `supplies` has the keys that each locale of the chain can supply.
fn select_one(
  catalog: Catalog,
  chain: [Frozen<Locale>],
  supplies: [Set<Text>],
  key: Str,
  source: Source,
) -> Entry {
  proved require supplies.size == chain.size
  proved require every at in 0..chain.size {
    supplies[at].has(key) == can_supply(catalog, chain[at], key, source)
  }

  claim is_first_choice(result, catalog, chain, key, source)

  match supplies.find_where(supply => supply.has(key)) {
    some(at) => Entry { text: chain[at].translations[key].written(), locale: chain[at].tag }
    none => Entry { text: source.message.text, locale: catalog.tag }
  }
}

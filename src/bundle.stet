// The file that an app loads for one locale.
import json { Json }
import ./catalog { Catalog, Locale, Source, is_chain, uses_ordinals }
import ./fit
import ./message { Counting, Message }
import ./pseudo
import ./selection {
  Entry, can_supply, has_first_choices, has_source_keys, keeps_groups_whole, keeps_verbatim,
}

// For each locale, each plural form's condition.
type RulesByLocale = Map<Text, Map<Text, Text>>

// A message keeps the plural rules of the locale that it came from. By French rules, an English
// fallback would read "0 file". So a bundle has the rules of its whole chain.
pub data Bundle is Json {
  locale: Text,
  plurals: RulesByLocale,
  ordinals: RulesByLocale?,
  messages: Map<Text, Entry>,
}

// Whether the source and each locale of the chain have their own conditions, and no others are
// there.
spec fn are_rules_of(
  rules: RulesByLocale,
  catalog: Catalog,
  chain: [Frozen<Locale>],
  counting: Counting,
) -> Bool {
  rules.get(catalog.tag) is some(conditions)
    and catalog.grammar.rules(counting).are_written_as(conditions)
    and (every locale in chain {
      rules.get(locale.tag) is some(own) and locale.grammar.rules(counting).are_written_as(own)
    })
    and every tag, _ in rules {
      tag == catalog.tag or any locale in chain { locale.tag == tag }
    }
}

spec fn Bundle.has_rules_of(self, catalog: Catalog, chain: [Frozen<Locale>]) -> Bool {
  are_rules_of(@plurals, catalog, chain, :cardinal) and match @ordinals {
    some(rules) => are_rules_of(rules, catalog, chain, :ordinal)
    none => every _, source in catalog.sources {
      every plural in source.message.plurals { plural.counting != :ordinal }
    }
  }
}

// All that's promised of the bundle for a chain's first locale, or for the source if it's empty.
pub spec fn Bundle.is_for(self, catalog: Catalog, chain: [Frozen<Locale>]) -> Bool {
  opaque

  @locale == (chain.first()?.tag else catalog.tag)
    and has_source_keys(@messages, catalog)
    and has_first_choices(@messages, catalog, chain)
    and keeps_groups_whole(@messages, catalog)
    and keeps_verbatim(@messages, catalog)
    and @has_rules_of(catalog, chain)
}

// An app picks a form by the bundle's conditions for the message's locale. Whichever it picks, each
// of the message's plurals has words for it.
pub proof fn every_count_has_words(
  bundle: Bundle,
  catalog: Catalog,
  chain: [Frozen<Locale>],
  key: Text,
) {
  require bundle.is_for(catalog, chain), catalog.sources.has(key)
  require fit.has_all_forms(catalog.sources[key].message, catalog.grammar)

  claim bundle.messages.get(key) is some(entry)
    and parsed_for(catalog, chain, key) is some(message)
    and message.text == entry.text
    and bundle.has_words_for(message, entry.locale)

  source = catalog.sources[key]
  entry = bundle.messages[key]
  match chain.find_where(locale => can_supply(catalog, locale, key, source)) {
    some(at) => if chain[at].translations[key].wording is :parsed(parsed) {
      prove fit.has_all_forms(parsed, chain[at].grammar)
      prove parsed.text == entry.text and bundle.has_words_for(parsed, entry.locale)
    }
    none => prove source.message.text == entry.text and bundle.has_words_for(source.message, entry.locale)
  }
}

// The first choice for this key, as the parser read it. Just any Message with that text wouldn't
// do, since nothing in the type ties its plurals to its text.
spec fn parsed_for(catalog: Catalog, chain: [Frozen<Locale>], key: Str) -> Message? {
  source = try catalog.sources.get(key)
  at = chain.find_where(locale => can_supply(catalog, locale, key, source))
    else return source.message
  translation = try chain[at].translations.get(key)
  if translation.wording is :parsed(parsed) { parsed } else { none }
}

spec fn Bundle.has_words_for(self, message: Message, tag: Str) -> Bool {
  every plural in message.plurals {
    rules = if plural.counting == :cardinal { @plurals.get(tag) } else { @ordinals?.get(tag) }
    if rules is some(conditions) {
      plural.forms.has(:other) and every name, _ in conditions {
        any form in plural.forms { form.name == name }
      }
    }
  }
}

// `chain` is the locale itself and then its fallbacks. It's empty for the source's own locale.
pub fn for_locale(catalog: Catalog, chain: [Frozen<Locale>]) -> Bundle {
  proved require is_chain(catalog, chain)
  claim result.is_for(catalog, chain)

  tag = chain.first()?.tag else catalog.tag
  Bundle.with_rules(tag, selection.select(catalog, chain), catalog, chain)
}

// All that's promised of the test language's bundle. Its messages go by the source's plural rules.
pub spec fn Bundle.is_test_language(self, catalog: Catalog, tag: Str) -> Bool {
  opaque

  @locale == tag
    and has_source_keys(@messages, catalog)
    and keeps_verbatim(@messages, catalog)
    and @has_rules_of(catalog, [])
    and every key, source in catalog.sources {
      @messages.get(key) is some(entry)
        and entry.locale == catalog.tag
        and (source.is_verbatim or pseudo.is_stretched(entry.text, source.message))
    }
}

pub fn for_test_language(catalog: Catalog, tag: Str) -> Bundle {
  claim result.is_test_language(catalog, tag)

  var messages = Map<Text, Entry>()
  for key, source in catalog.sources {
    messages[key] = Entry { text: test_text(source), locale: catalog.tag }
  }

  Bundle.with_rules(tag, messages, catalog, chain: [])
}

fn test_text(source: Source) -> Text {
  claim if source.is_verbatim {
    result == source.message.text
  } else {
    pseudo.is_stretched(result, source.message)
  }

  if source.is_verbatim { source.message.text } else { pseudo.stretch(source.message) }
}

fn Bundle.with_rules(
  tag: Str,
  take messages: Map<Text, Entry>,
  catalog: Catalog,
  chain: [Frozen<Locale>],
) -> Bundle {
  proved require is_chain(catalog, chain)
  claim result.locale == tag and identical(result.messages, old messages)
  claim result.has_rules_of(catalog, chain)

  Bundle {
    locale: tag,
    plurals: rules_of(catalog, chain, :cardinal),
    ordinals: if uses_ordinals(catalog.sources) {
      rules_of(catalog, chain, :ordinal)
    } else {
      none
    },
    messages,
  }
}

fn rules_of(catalog: Catalog, chain: [Frozen<Locale>], counting: Counting) -> RulesByLocale {
  proved require is_chain(catalog, chain)
  claim are_rules_of(result, catalog, chain, counting)

  var rules = Map<Text, Map<Text, Text>>()
  for locale in chain {
    rules[locale.tag] = locale.grammar.rules(counting).conditions()
  }

  rules[catalog.tag] = catalog.grammar.rules(counting).conditions()
  rules
}

pub fn Bundle.file_text(self) -> Text {
  claim json.means(result, self)

  json.pretty(json.encode(self)) + "\n"
}

// The file that an app loads for one locale.
import json { Json }
import ./catalog { Catalog, Locale, uses_ordinals }
import ./message { Counting }
import ./pseudo
import ./selection { Entry }

// For each locale, each plural form's condition.
type RulesByLocale = Map<Text, Map<Text, Text>>

// A message keeps the plural rules of the locale that it came from. By French rules, an English
// fallback would read "0 file". So a bundle has the rules of its whole chain.
pub data Bundle is Json {
  locale: Text,
  plurals: RulesByLocale,
  ordinals: RulesByLocale?,
  messages: Map<Text, Entry>,
}

// `chain` is the locale itself and then its fallbacks. It's empty for the source's own locale.
pub fn for_locale(catalog: Catalog, chain: [Frozen<Locale>]) -> Bundle {
  claim every key: Text { result.messages.has(key) == catalog.sources.has(key) }

  tag = chain.first()?.tag else catalog.tag
  Bundle.with_rules(tag, selection.select(catalog, chain), catalog, chain)
}

pub fn for_test_language(catalog: Catalog, tag: Str) -> Bundle {
  claim every key: Text { result.messages.has(key) == catalog.sources.has(key) }

  var messages = Map<Text, Entry>()
  for key, source in catalog.sources {
    messages[key] = Entry { text: pseudo.stretch(source.message), locale: catalog.tag }
  }

  Bundle.with_rules(tag, messages, catalog, chain: [])
}

fn Bundle.with_rules(
  tag: Str,
  take messages: Map<Text, Entry>,
  catalog: Catalog,
  chain: [Frozen<Locale>],
) -> Bundle {
  Bundle {
    locale: tag,
    plurals: rules_of(catalog, chain, :cardinal),
    ordinals: if uses_ordinals(catalog.sources) {
      rules_of(catalog, chain, :ordinal)
    } else {
      none
    },
    messages,
  }
}

fn rules_of(catalog: Catalog, chain: [Frozen<Locale>], counting: Counting) -> RulesByLocale {
  var rules = Map.of(chain, locale => (locale.tag, locale.grammar.rules(counting).conditions()))
  rules[catalog.tag] = catalog.grammar.rules(counting).conditions()
  rules
}

pub fn Bundle.file_text(self) -> Text { json.pretty(json.encode(self)) + "\n" }

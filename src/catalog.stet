// The source messages, and each locale's translations of them.
import ./fit { Fault }
import ./message { Message }
import ./plural_rules { Grammar }
import ./shown { View, view_of }

// Messages that have the same `group` always come from the same locale. `note` is for translators.
// A verbatim message is one that's marked as not to be translated.
pub data Source {
  message: Message,
  group: Text? = none,
  note: Text? = none,
  is_verbatim: Bool = false,
}

pub fn uses_ordinals(sources: Map<Text, Source>) -> Bool {
  sources.any((_, source) => source.message.plurals.any(plural => plural.counting == :ordinal))
}

pub spec fn are_grouped(a: Source, b: Source) -> Bool { a.group is not none and a.group == b.group }

// Whether each group's messages are all verbatim, or all to be translated.
pub spec fn has_unmixed_groups(sources: Map<Text, Source>) -> Bool {
  every _, source in sources {
    every _, other in sources {
      if are_grouped(source, other) { source.is_verbatim == other.is_verbatim }
    }
  }
}

// What to do with a translation that still fits, though its source has been reworded.
pub type OutOfDate = ship | pass_over

pub data Catalog { tag: Text, grammar: Grammar, sources: Map<Text, Source>, out_of_date: OutOfDate }

pub type Wording = parsed(Message) | malformed(text: Text, reason: Text)

// `made_from` is the source's text as the translator saw it.
pub data Translation { wording: Wording, made_from: Text? }

pub fn Translation.new(text: Str, take made_from: Text?) -> Translation {
  parsed = message.parse(text) catch e {
    return Translation { wording: :malformed(text, e.reason), made_from }
  }

  Translation { wording: :parsed(parsed), made_from }
}

pub fn Translation.written(self) -> Str {
  match @wording {
    :parsed(parsed) => parsed.text
    :malformed(text, _) => text
  }
}

pub fn Translation.is_out_of_date(self, source: Source) -> Bool {
  @made_from != source.message.text
}

pub data Locale { tag: Text, grammar: Grammar, translations: Map<Text, Translation> }

// Whether a tag is enough to tell which of these locales a text came from, or that it's the
// source's.
pub spec fn is_chain(catalog: Catalog, chain: [Frozen<Locale>]) -> Bool {
  chain.all_distinct(locale => locale.tag) and every locale in chain { locale.tag != catalog.tag }
}

// Whether the translation can be read, and can stand in for its source in this locale.
pub spec fn does_fit(
  catalog: Catalog,
  locale: Locale,
  translation: Translation,
  source: Source,
) -> Bool {
  translation.wording is :parsed(parsed)
    and fit.fits(view_of(parsed, locale.grammar), view_of(source.message, catalog.grammar))
}

// Whether the translation was made from the source as it's worded now.
pub spec fn is_up_to_date(translation: Translation, source: Source) -> Bool {
  translation.made_from == source.message.text
}

// Whether the translation is up to date, if the project asks for that.
pub spec fn is_recent_enough(catalog: Catalog, translation: Translation, source: Source) -> Bool {
  catalog.out_of_date == :ship or is_up_to_date(translation, source)
}

// Whether the locale has a translation of this message that's good enough to ship.
pub spec fn is_usable(catalog: Catalog, locale: Locale, key: Str, source: Source) -> Bool {
  not source.is_verbatim
    and locale.translations.get(key) is some(translation)
    and does_fit(catalog, locale, translation, source)
    and is_recent_enough(catalog, translation, source)
}

// All that keeps the translation from standing in for its source in this locale.
pub fn Catalog.faults(
  self,
  locale: Locale,
  translation: Translation,
  source: Source,
) -> List<Fault> {
  claim result.is_empty() == does_fit(self, locale, translation, source)

  match translation.wording {
    :parsed(parsed) => fit.faults(View(parsed, locale.grammar), View(source.message, @grammar))
    :malformed(_, reason) => [:malformed(reason)]
  }
}

pub fn Catalog.can_use(self, locale: Locale, key: Str, source: Source) -> Bool {
  claim result == is_usable(self, locale, key, source)

  if source.is_verbatim { return false }

  translation = locale.translations.get(key) else return false
  if @out_of_date == :pass_over and translation.is_out_of_date(source) { return false }

  @faults(locale, translation, source).is_empty()
}

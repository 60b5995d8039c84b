// Decides which rows of a sheet are saved, and words the answer.
part sheet_import_proofs

import json { quote }
import ./catalog {
  Catalog, Locale, Source, Translation, does_fit, is_chain, is_recent_enough, is_up_to_date,
  is_usable,
}
import ./fit { Fault }
import ./message { is_blank }
import ./plural_rules { Grammar }
import ./selection { Entry, can_supply, has_first_choices }
import ./sheet_reader { Row }

pub type Refusal = key_gone | verbatim | broken(List<Fault>) | text_changed | other_source

pub type Verdict = unchanged | refused(Refusal) | saved(is_out_of_date: Bool)

// Both are by key, in the sheet's order.
pub data Outcome { verdicts: Map<Text, Verdict> = Map(), saved: Map<Text, Translation> = Map() }

spec fn text_in(locale: Locale, key: Str) -> Str { locale.translations.get(key)?.written() else "" }

// Whether the translation fits, and could be shipped if the one that it replaces could.
spec fn is_no_worse(catalog: Catalog, locale: Locale, key: Str, translation: Translation) -> Bool {
  catalog.sources.get(key) is some(source)
    and does_fit(catalog, locale, translation, source)
    and if is_usable(catalog, locale, key, source) {
      is_recent_enough(catalog, translation, source)
    }
}

// Whether it's a new text that fits, from a translator who saw the project as it is today.
spec fn is_good_work(
  catalog: Catalog,
  locale: Locale,
  key: Str,
  offered: Translation,
  shown: Str,
) -> Bool {
  catalog.sources.get(key) is some(source)
    and not source.is_verbatim
    and is_up_to_date(offered, source)
    and shown == text_in(locale, key)
    and offered.written() != shown
    and not is_blank(offered.written())
    and does_fit(catalog, locale, offered, source)
}

pub fn settle(catalog: Catalog, locale: Locale, rows: Map<Text, Row>) -> Outcome {
  // A translation is saved as made from the text that its translator saw, and replaces only a text
  // that they saw. A blank would read back as no translation at all.
  claim every key, translation in result.saved {
    rows.get(key) is some(row)
      and translation.written() == row.translation
      and translation.made_from == row.source
      and text_in(locale, key) == row.current
      and not is_blank(row.translation)
  }

  claim every key, translation in result.saved { is_no_worse(catalog, locale, key, translation) }
  claim every key, source in catalog.sources {
    if source.is_verbatim { not result.saved.has(key) }
  }

  claim every key, row in rows {
    if is_good_work(catalog, locale, key, Translation(row.translation, row.source), row.current) {
      result.saved.has(key)
    }
  }

  var outcome = Outcome {}
  for key, row in rows {
    offered = Translation(row.translation, made_from: row.source)
    verdict = verdict_on(catalog, locale, key, offered, row.current)
    if verdict is :saved(_) { outcome.saved[key] = offered }
    outcome.verdicts[key] = verdict
  }

  outcome
}

// `shown` is the locale's text as the sheet gave it.
fn verdict_on(
  catalog: Catalog,
  locale: Locale,
  key: Str,
  offered: Translation,
  shown: Str,
) -> Verdict {
  claim if result is :saved(_) {
    is_no_worse(catalog, locale, key, offered)
      and not catalog.sources[key].is_verbatim
      and text_in(locale, key) == shown
      and not is_blank(offered.written())
  }

  claim if is_good_work(catalog, locale, key, offered, shown) { result is :saved(_) }

  if is_blank(offered.written()) { return :unchanged }

  source = catalog.sources.get(key) else return :refused(:key_gone)
  if source.is_verbatim { return :refused(:verbatim) }

  faults = catalog.faults(locale, offered, source)
  if not faults.is_empty() { return :refused(:broken(faults)) }

  is_out_of_date = offered.is_out_of_date(source)
  existing = locale.translations.get(key) else {
    return if shown.is_empty() { :saved(is_out_of_date) } else { :refused(:text_changed) }
  }

  if existing.written() == offered.written() and existing.made_from == offered.made_from {
    return :unchanged
  }

  if existing.written() != shown { return :refused(:text_changed) }
  if is_out_of_date
      and not existing.is_out_of_date(source)
      and catalog.faults(locale, existing, source).is_empty() {
    return :refused(:other_source)
  }

  :saved(is_out_of_date)
}

pub fn Outcome.refused_count(self) -> Int {
  @verdicts.count((_, verdict) => verdict is :refused(_))
}

// A line for each thing that the importer should know about a row.
pub fn Outcome.remarks(self, grammar: Grammar) -> List<Text> {
  var lines = List<Text>()
  for key, verdict in @verdicts {
    match verdict {
      :refused(refusal) => for reason in refusal.reasons(grammar) {
        lines.push("{quote(key)}: refused: {reason}")
      }
      :saved(true) => lines.push("{quote(key)}: saved, but out of date")
      :saved(false) | :unchanged => {}
    }
  }

  lines
}

fn Refusal.reasons(self, grammar: Grammar) -> List<Text> {
  match self {
    :key_gone => ["no longer in the source"]
    :verbatim => ["not to be translated"]
    :broken(faults) => faults.map(fault => fault.explain(grammar))
    :text_changed => ["changed since the sheet was made"]
    :other_source => ["made from another source text"]
  }
}

pub fn Outcome.summary(self) -> Text {
  unchanged = @verdicts.count((_, verdict) => verdict is :unchanged)
  "{@saved.size} saved, {@refused_count()} refused, {unchanged} unchanged"
}

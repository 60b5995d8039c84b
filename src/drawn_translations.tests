// Draws sources and translations, and compares what becomes of each with reading_model.tests.
import random { Rng }
import ./catalog { Catalog, Locale, Source, Translation }
import ./drafts { Arm, Fork, Head, Language, Part, Value, draw_parts, draw_translation, text_of }
import ./message
import ./plural_rules { Grammar }
import ./reading_model { branch_problems, expected_problems, quotation_problems, readings }
import ./runs { problems_in }
import ./selection
import ./worklist

// Which locale's text is shipped, and the problems on the work list.
fn outcome(
  translation: Str,
  source: Str,
  grammar: Grammar,
  source_grammar: Grammar,
) -> (Text, List<Text>) {
  sources: Map<Text, Source> = Map.of_pairs([("key", Source { message: message.parse(source) })])
  catalog = Catalog { tag: "en", grammar: source_grammar, sources, out_of_date: :ship }
  translations: Map<Text, Translation> =
    Map.of_pairs([("key", Translation(translation, made_from: source))])
  locale = Frozen.of(Locale { tag: "xx", grammar, translations })
  shipped = selection.select(catalog, [locale])
  details = worklist.section(catalog, locale, shipped).details
  (shipped["key"].locale, problems_in(details).sorted())
}

// This has all that could be drawn, so two messages that end with it are alike when each is taken
// as a whole. But that's under a form which none of the languages uses, so nobody sees it.
fn ending() -> Text {
  var everything = Value.all.map(value => Part.value(value))
  for head in Head.all {
    for variant in 0..2 {
      labels = if head.is_select() {
        ["female other", "female male other"][variant]
      } else {
        "=0 =1 one few many other"
      }

      arms = labels.words().map(label => Arm { label, parts: [:hash] })
      everything.push(:fork(Fork {
        head,
        offset: if head.is_select() { 0 } else { variant },
        arms,
      }))
    }
  }

  `{z, plural, zero {` + text_of(everything) + `} one {.} few {.} many {.} other {.}}`
}

test "a translation ships unless some reading of it is unfinished, and then it's listed" (
  seed: u64,
  language: Language,
  source_language: Language,
) {
  var rng = random.new(seed)
  for _ in 0..20 {
    source = draw_parts(edit rng, source_language, depth: 2)
    translation = draw_parts(edit rng, language, depth: 2)

    // The ending has a plural on n, and shows a full stop.
    unfinished = branch_problems(
      readings(translation + [:word(".")], language, is_n_counted: true),
      readings(source + [:word(".")], source_language, is_n_counted: true),
    )
    problems = (unfinished.keys() + quotation_problems(translation, source)).sorted()
    expect outcome(
      text_of(translation) + ending(),
      text_of(source) + ending(),
      language.grammar(),
      source_language.grammar(),
    ) == (if problems.is_empty() { "xx" } else { "en" }, problems)
  }
}

// Checks what becomes of a translation, and returns its problems.
fn check(
  translation: [Part],
  source: [Part],
  language: Language,
  source_language: Language,
) -> List<Text> {
  problems = expected_problems(translation, source, language, source_language)
  expect outcome(
    text_of(translation, gap: " "),
    text_of(source),
    language.grammar(),
    source_language.grammar(),
  ) == (if problems.is_empty() { "xx" } else { "en" }, problems)

  problems
}

// Draws a translation that's close to its source, and checks it.
fn try_translation(edit rng: Rng, language: Language, source_language: Language) -> List<Text> {
  source = draw_parts(edit rng, source_language, depth: 2)
  check(draw_translation(edit rng, source, language, risk: 0.08), source, language, source_language)
}

test "a translation with slips is judged both as a whole and by its readings" (
  seed: u64,
  language: Language,
  source_language: Language,
) {
  var rng = random.new(seed)
  for _ in 0..10 { _ = try_translation(edit rng, language, source_language) }
}

// The same parts, with some of the words and values rubbed out.
fn thinned(edit rng: Rng, parts: [Part]) -> List<Part> {
  var kept = List<Part>()
  for part in parts {
    if part is :fork(fork) {
      arms = fork.arms.map(arm => Arm { ..arm, parts: thinned(edit rng, arm.parts) })
      kept.push(:fork(Fork { ..fork, arms }))
    } else if rng.chance(0.7) {
      kept.push(part)
    }
  }

  kept
}

// Draws a source and a translation that are blank in different places, and checks them.
fn try_blanks(edit rng: Rng, language: Language) -> List<Text> {
  parts = draw_parts(edit rng, language, depth: 2)
  check(thinned(edit rng, parts), thinned(edit rng, parts), language, language)
}

test "a translation of a source with many blank branches is judged by its readings" (
  seed: u64,
  language: Language,
) {
  var rng = random.new(seed)
  for _ in 0..10 { _ = try_blanks(edit rng, language) }
}

fn by_gender(female: [Part], other: [Part]) -> List<Part> {
  arms: List<Arm> = [Arm { label: "female", parts: female }, Arm { label: "other", parts: other }]
  [:fork(Fork { head: :g_select, arms })]
}

// Draws a source that's the same for each gender, and checks a translation that's cut short for
// one.
fn try_shortened(edit rng: Rng, language: Language) -> List<Text> {
  parts = draw_parts(edit rng, language, depth: 1)
  shortened = parts[..rng.below(parts.size + 1)] + [:word("mot")]
  check(by_gender(parts, shortened), by_gender(parts, parts), language, language)
}

test "a translation with one branch cut short is judged by its readings" (
  seed: u64,
  language: Language,
) {
  var rng = random.new(seed)
  for _ in 0..10 { _ = try_shortened(edit rng, language) }
}

// Otherwise the tests above could pass without trying one of the checks.
test "the drawn slips give each kind of problem by itself" {
  var rng = random.new(1), alone = List<Text>()
  for language in [Language.czech, Language.japanese] {
    for _ in 0..600 {
      if try_translation(edit rng, language, :french) is [problem] { alone.push(problem) }
      if try_blanks(edit rng, language) is [problem] { alone.push(problem) }
      if try_shortened(edit rng, language) is [problem] { alone.push(problem) }
    }
  }

  for (start, end) in [
    ("lacks the placeholder", "}"),
    ("has the placeholder", "which the source doesn't"),
    ("lacks the plural form", ""),
    ("lacks the branch =", ""),
    ("has a blank branch", ""),
    ("can show nothing at all", ""),
    (`lacks the placeholder {who}`, "in some branches"),
    ("lacks the placeholder", "plural} in some branches"),
    ("has the placeholder", "only where it's never shown"),
    ("has an apostrophe", ""),
  ] {
    expect alone.any(problem => problem.starts_with(start) and problem.ends_with(end))
  }
}

// Draws a source and a translation, writes out every way in which each can be read, and judges the
// translation by those readings. The model uses neither the program's parser nor its rules.
import random { Rng }
import ./catalog { Catalog, Locale, Source, Translation }
import ./drafts {
  Arm, Fork, Head, Language, Part, Value, counts_n, draw_parts, draw_translation, forks_in,
  has_quotation, placeholders_in, text_of,
}
import ./message
import ./plural_rules { Grammar }
import ./selection
import ./worklist

// This has all that could be drawn, so two messages that end with it are alike when each is taken
// as a whole. But that's under a form which none of the languages uses, so nobody sees it.
fn ending() -> Text {
  var everything = Value.all.map(value => Part.value(value))
  for head in Head.all {
    for variant in 0..2 {
      labels = if head.is_select() {
        ["female other", "female male other"][variant]
      } else {
        "=0 =1 one few many other"
      }

      arms = labels.words().map(label => Arm { label, parts: [:hash] })
      everything.push(:fork(Fork {
        head,
        offset: if head.is_select() { 0 } else { variant },
        arms,
      }))
    }
  }

  `{z, plural, zero {` + text_of(everything) + `} one {.} few {.} many {.} other {.}}`
}

// One thing that happens as a message is formatted.
type Step =
  | takes(head: Head, label: Text, is_blank: Bool)
  | offers(head: Head, labels: List<Text>)
  | shows_words
  | shows(Value)
  | shows_count(placeholder: Text)
  | comes_to(head: Head, placeholder: Text)

type Reading = List<Step>

fn readings(parts: [Part], language: Language, is_n_counted: Bool) -> List<Reading> {
  var so_far: List<Reading> = [[]]
  for part in parts {
    endings: List<Reading> = match part {
      :space(_) => [[]]
      :word(_) | :hash => [[:shows_words]]
      :value(value) => [[:shows(value.spelling(is_n_counted))]]
      :fork(fork) => fork.arms
        .filter(arm => language.can_take(fork.head, arm.label))
        .flat_map(arm => {
          step = Step.takes(fork.head, arm.label, arm.parts.all(inner => inner is :space(_)))
          var start: Reading = [
            :comes_to(fork.head, fork.placeholder()),
            :offers(fork.head, fork.labels()),
            step,
          ]
          if fork.shows_count(arm) { start.push(:shows_count(fork.count())) }
          readings(arm.parts, language, is_n_counted).map(rest => start + rest)
        })
    }

    so_far = so_far.flat_map(start => endings.map(end => start + end))
  }

  so_far
}

fn steps_in(all: [Reading]) -> Set<Step> { Set.of(all.flat_map(reading => reading)) }

fn placeholders_met(steps: Set<Step>) -> Set<Text> {
  var found = Set<Text>()
  for step in steps {
    match step {
      :shows(value) => found.add(value.written)
      :shows_count(placeholder) | :comes_to(_, placeholder) => found.add(placeholder)
      :takes(_, _, _) | :offers(_, _) | :shows_words => continue
    }
  }

  found
}

fn is_met_with(steps: Set<Step>, head: Head, label: Str) -> Bool {
  steps.any(step => step is :offers(met, labels) and met == head and labels.has(label))
}

fn is_met_without(steps: Set<Step>, head: Head, label: Str) -> Bool {
  steps.any(step => step is :offers(met, labels) and met == head and not labels.has(label))
}

// A value that the app may pass for the choices of one name and type. It's a select's label or an
// `=N`, or none for a number that isn't among the `listed` ones.
data Argument { head: Head, label: Text?, listed: List<Text> }

fn arguments_of(source: [Reading]) -> List<Argument> {
  steps = steps_in(source)
  var found = List<Argument>()
  for head in Head.all {
    listed: List<Text> = (if head.is_select() { "female male other" } else { "=0 =1" }).words()
      .map(label => "{label}")
      .filter(label => is_met_with(steps, head, label))
    for label in listed { found.push(Argument { head, label, listed }) }
    if not head.is_select() { found.push(Argument { head, label: none, listed }) }
  }

  found
}

// Whether a reader can be shown this, when the app passes that argument.
fn is_possible(reading: Reading, argument: Argument) -> Bool {
  for at, step in reading {
    :offers(head, labels) = step else continue
    :takes(_, taken, _) = reading[at + 1] else panic("a branch is taken after each offer")
    if head != argument.head { continue }

    is_right = match argument.label {
      none => not argument.listed.has(taken)
      some(label) if labels.has(label) => taken == label
      some(_) if head.is_select() => taken == "other"
      some(_) => not taken.starts_with("=")
    }

    if not is_right { return false }
  }

  true
}

fn is_lost(step: Step, translation: [Reading], source: [Reading]) -> Bool {
  source.all(reading => reading.has(step)) and translation.any(reading => not reading.has(step))
}

fn shows_nothing(reading: Reading) -> Bool {
  not reading.any(step => step is :shows_words | :shows(_))
}

fn branch_problems(translation: [Reading], source: [Reading]) -> Set<Text> {
  ours = steps_in(translation)
  theirs = steps_in(source)
  var problems = Set<Text>()
  for step in ours {
    if step is :takes(head, label, true)
        and not theirs.any(other => other is :takes(other_head, _, true) and other_head == head) {
      problems.add("has a blank branch \"{label}\" for \{{head.variable}}")
    }
  }

  // So far, only blank branches have been listed.
  if problems.is_empty() and translation.any(shows_nothing) and not source.any(shows_nothing) {
    problems.add("can show nothing at all")
  }

  is_n_counted = ours.union(theirs).any(step => step is :takes(:n_plural | :n_ordinal, _, _))
  var cases: List<(List<Reading>, List<Reading>)> = [(copy translation, copy source)]
  for argument in arguments_of(source) {
    cases.push(
      (
        translation.filter(reading => is_possible(reading, argument)),
        source.filter(reading => is_possible(reading, argument)),
      )
    )
  }

  unseen = placeholders_met(theirs).difference(placeholders_met(ours))
  for placeholder in unseen {
    problems.add("has the placeholder {placeholder} only where it's never shown")
  }

  for step in theirs {
    placeholder: Text = match step {
      :shows(:count | :number) if is_n_counted => continue
      :shows(value) => value.written
      :comes_to(head, written) if not head.is_select() => written
      else => continue
    }

    if not unseen.has(placeholder)
        and cases.any(((translated, original)) => is_lost(step, translated, original)) {
      problems.add("lacks the placeholder {placeholder} in some branches")
    }
  }

  for head in Head.all {
    for exact in ["=0", "=1"] {
      is_always_offered = theirs.any(step => step is :offers(met, _) and met == head)
        and not is_met_without(theirs, head, exact)
      if (is_always_offered and is_met_without(ours, head, exact))
          or (is_met_with(theirs, head, exact) and not is_met_with(ours, head, exact)) {
        problems.add("lacks the branch {exact} for \{{head.variable}}")
      }
    }
  }

  problems
}

table examples(language: Language, keyword: Str, form: Str) -> Str {
  :french | "plural"        | "one"  => "0, 1"
  :french | "selectordinal" | "one"  => "1"
  :czech  | "plural"        | "one"  => "1"
  :czech  | "plural"        | "few"  => "2, 3, 4"
  :czech  | "plural"        | "many" => "0.1, 0.2, 0.3, 0.4, 0.5"
  _       | _               | _      => ""
}

fn quotation_problems(translation: [Part], source: [Part]) -> List<Text> {
  if has_quotation(source) or not has_quotation(translation) { return [] }

  ["has an apostrophe that hides a brace or # (write '')"]
}

// The checks on the whole message, which count every branch, even one that's never shown.
fn whole_problems(translation: [Part], source: [Part], language: Language) -> List<Text> {
  ours = placeholders_in(translation)
  theirs = placeholders_in(source)
  var problems = theirs.difference(ours).map(each => "lacks the placeholder {each}")
    + ours.difference(theirs).map(each => "has the placeholder {each}, which the source doesn't")

  plurals = forks_in(translation).filter(fork => not fork.head.is_select())
  for fork in plurals {
    for form in language.labels(fork.head).words() {
      if fork.labels().has(form) { continue }
      hint = examples(language, fork.head.keyword, form)
      problems.push("lacks the plural form \"{form}\" for \{{fork.head.variable}}, as for {hint}")
    }
  }

  for fork in forks_in(source) {
    name = fork.head.variable
    for exact in ["=0", "=1"] {
      is_kept = plurals.any(other => other.head == fork.head and other.labels().has(exact))
      if fork.labels().has(exact) and not is_kept {
        problems.push("lacks the branch {exact} for \{{name}}")
      }
    }
  }

  problems + quotation_problems(translation, source)
}

// All that the work list should say is wrong with a translation, in alphabetical order.
pub fn expected_problems(
  translation: [Part],
  source: [Part],
  language: Language,
  source_language: Language,
) -> List<Text> {
  var problems = branch_problems(
    readings(translation, language, counts_n(translation)),
    readings(source, source_language, counts_n(source)),
  )

  for problem in whole_problems(translation, source, language) {
    problems.add(problem)

    // A placeholder that's absent altogether is listed just as lacking.
    if problem.strip_prefix("lacks the placeholder ") is some(placeholder) {
      problems.swap_remove("has the placeholder {placeholder} only where it's never shown")
    }
  }

  problems.keys().sorted()
}

// Which locale's text is shipped, and the problems on the work list.
fn outcome(
  translation: Str,
  source: Str,
  grammar: Grammar,
  source_grammar: Grammar,
) -> (Text, List<Text>) {
  sources: Map<Text, Source> = Map.of_pairs([("key", Source { message: message.parse(source) })])
  catalog = Catalog { tag: "en", grammar: source_grammar, sources, out_of_date: :ship }
  translations: Map<Text, Translation> =
    Map.of_pairs([("key", Translation(translation, made_from: source))])
  locale = Frozen.of(Locale { tag: "xx", grammar, translations })
  shipped = selection.select(catalog, [locale])
  details = worklist.section(catalog, locale, shipped).details
  problems = details.lines().filter_map(line => line.strip_prefix("  problem: "))
  (shipped["key"].locale, problems.map(problem => "{problem}").sorted())
}

test "a translation ships unless some reading of it is unfinished, and then it's listed" (
  seed: u64,
  language: Language,
  source_language: Language,
) {
  var rng = random.new(seed)
  for _ in 0..20 {
    source = draw_parts(edit rng, source_language, depth: 2)
    translation = draw_parts(edit rng, language, depth: 2)

    // The ending has a plural on n, and shows a full stop.
    unfinished = branch_problems(
      readings(translation + [:word(".")], language, is_n_counted: true),
      readings(source + [:word(".")], source_language, is_n_counted: true),
    )
    problems = (unfinished.keys() + quotation_problems(translation, source)).sorted()
    expect outcome(
      text_of(translation) + ending(),
      text_of(source) + ending(),
      language.grammar(),
      source_language.grammar(),
    ) == (if problems.is_empty() { "xx" } else { "en" }, problems)
  }
}

// Checks what becomes of a translation, and returns its problems.
fn check(
  translation: [Part],
  source: [Part],
  language: Language,
  source_language: Language,
) -> List<Text> {
  problems = expected_problems(translation, source, language, source_language)
  expect outcome(
    text_of(translation, gap: " "),
    text_of(source),
    language.grammar(),
    source_language.grammar(),
  ) == (if problems.is_empty() { "xx" } else { "en" }, problems)

  problems
}

// Draws a translation that's close to its source, and checks it.
fn try_translation(edit rng: Rng, language: Language, source_language: Language) -> List<Text> {
  source = draw_parts(edit rng, source_language, depth: 2)
  check(draw_translation(edit rng, source, language, risk: 0.08), source, language, source_language)
}

test "a translation with slips is judged both as a whole and by its readings" (
  seed: u64,
  language: Language,
  source_language: Language,
) {
  var rng = random.new(seed)
  for _ in 0..10 { _ = try_translation(edit rng, language, source_language) }
}

// The same parts, with some of the words and values rubbed out.
fn thinned(edit rng: Rng, parts: [Part]) -> List<Part> {
  var kept = List<Part>()
  for part in parts {
    if part is :fork(fork) {
      arms = fork.arms.map(arm => Arm { ..arm, parts: thinned(edit rng, arm.parts) })
      kept.push(:fork(Fork { ..fork, arms }))
    } else if rng.chance(0.7) {
      kept.push(part)
    }
  }

  kept
}

// Draws a source and a translation that are blank in different places, and checks them.
fn try_blanks(edit rng: Rng, language: Language) -> List<Text> {
  parts = draw_parts(edit rng, language, depth: 2)
  check(thinned(edit rng, parts), thinned(edit rng, parts), language, language)
}

test "a translation of a source with many blank branches is judged by its readings" (
  seed: u64,
  language: Language,
) {
  var rng = random.new(seed)
  for _ in 0..10 { _ = try_blanks(edit rng, language) }
}

fn by_gender(female: [Part], other: [Part]) -> List<Part> {
  arms: List<Arm> = [Arm { label: "female", parts: female }, Arm { label: "other", parts: other }]
  [:fork(Fork { head: :g_select, arms })]
}

// Draws a source that's the same for each gender, and checks a translation that's cut short for
// one.
fn try_shortened(edit rng: Rng, language: Language) -> List<Text> {
  parts = draw_parts(edit rng, language, depth: 1)
  shortened = parts[..rng.below(parts.size + 1)] + [:word("mot")]
  check(by_gender(parts, shortened), by_gender(parts, parts), language, language)
}

test "a translation with one branch cut short is judged by its readings" (
  seed: u64,
  language: Language,
) {
  var rng = random.new(seed)
  for _ in 0..10 { _ = try_shortened(edit rng, language) }
}

// Otherwise the tests above could pass without trying one of the checks.
test "the drawn slips give each kind of problem by itself" {
  var rng = random.new(1), alone = List<Text>()
  for language in [Language.czech, Language.japanese] {
    for _ in 0..600 {
      if try_translation(edit rng, language, :french) is [problem] { alone.push(problem) }
      if try_blanks(edit rng, language) is [problem] { alone.push(problem) }
      if try_shortened(edit rng, language) is [problem] { alone.push(problem) }
    }
  }

  for (start, end) in [
    ("lacks the placeholder", "}"),
    ("has the placeholder", "which the source doesn't"),
    ("lacks the plural form", ""),
    ("lacks the branch =", ""),
    ("has a blank branch", ""),
    ("can show nothing at all", ""),
    (`lacks the placeholder {who}`, "in some branches"),
    ("lacks the placeholder", "plural} in some branches"),
    ("has the placeholder", "only where it's never shown"),
    ("has an apostrophe", ""),
  ] {
    expect alone.any(problem => problem.starts_with(start) and problem.ends_with(end))
  }
}

// Draws a source and a translation, writes out every way in which each can be read, and judges the
// translation by those readings. The model uses neither the program's parser nor its rules.
import random
import ./catalog { Catalog, Locale, Source, Translation }
import ./drafts { Arm, Fork, Head, Language, Part, Value, draw_parts, text_of }
import ./message
import ./plural_rules { Grammar }
import ./selection
import ./worklist

// Both messages end with this. It has all that could be drawn, so they're alike when each is taken
// as a whole. But that's under a form which none of the languages uses, so nobody sees it.
fn ending() -> Text {
  var everything = Value.all.map(value => Part.value(value))
  for head in Head.all {
    for variant in 0..2 {
      labels = if head.is_select() {
        ["female other", "female male other"][variant]
      } else {
        "=0 =1 one few many other"
      }

      arms = labels.words().map(label => Arm { label, parts: [:hash] })
      everything.push(:fork(Fork {
        head,
        offset: if head.is_select() { 0 } else { variant },
        arms,
      }))
    }
  }

  `{z, plural, zero {` + text_of(everything) + `} one {.} few {.} many {.} other {.}}`
}

// One thing that happens as a message is formatted.
type Step =
  | takes(head: Head, label: Text, is_blank: Bool)
  | offers(head: Head, labels: List<Text>)
  | shows(Value)

type Reading = List<Step>

fn readings(parts: [Part], language: Language) -> List<Reading> {
  var so_far: List<Reading> = [[]]
  for part in parts {
    endings: List<Reading> = match part {
      :space(_) | :word(_) | :hash => [[]]
      // The ending has a plural on n, which makes `{n, number}` another way to write `{n}`.
      :value(value) => [[:shows(if value == :number { :count } else { value })]]
      :fork(fork) => fork.arms
        .filter(arm => language.can_take(fork.head, arm.label))
        .flat_map(arm => {
          step = Step.takes(fork.head, arm.label, arm.parts.all(inner => inner is :space(_)))
          readings(arm.parts, language)
            .map(rest => [:offers(fork.head, fork.labels()), step] + rest)
        })
    }

    so_far = so_far.flat_map(start => endings.map(end => start + end))
  }

  so_far
}

fn steps_in(all: [Reading]) -> Set<Step> { Set.of(all.flat_map(reading => reading)) }

fn is_met_without(steps: Set<Step>, head: Head, label: Str) -> Bool {
  steps.any(step => step is :offers(met, labels) and met == head and not labels.has(label))
}

fn expected_problems(translation: [Reading], source: [Reading]) -> List<Text> {
  ours = steps_in(translation)
  theirs = steps_in(source)
  var problems = Set<Text>()
  for step in ours {
    if step is :takes(head, label, true)
        and not theirs.any(other => other is :takes(other_head, _, true) and other_head == head) {
      problems.add("has a blank branch \"{label}\" for \{{head.variable}}")
    }
  }

  is_n_counted = ours.union(theirs).any(step => step is :takes(:n_plural | :n_ordinal, _, _))
  for value in Value.all {
    if value == :count and is_n_counted { continue }
    if source.all(reading => reading.has(:shows(value)))
        and translation.any(reading => not reading.has(:shows(value))) {
      problems.add("lacks the placeholder {value.written} in some branches")
    }
  }

  for head in Head.all {
    for exact in ["=0", "=1"] {
      is_always_offered = theirs.any(step => step is :offers(met, _) and met == head)
        and not is_met_without(theirs, head, exact)
      if is_always_offered and is_met_without(ours, head, exact) {
        problems.add("lacks the branch {exact} for \{{head.variable}}")
      }
    }
  }

  problems.keys().sorted()
}

// Which locale's text is shipped, and the problems on the work list.
fn outcome(
  translation: Str,
  source: Str,
  grammar: Grammar,
  source_grammar: Grammar,
) -> (Text, List<Text>) {
  sources: Map<Text, Source> = Map.of_pairs([("key", Source { message: message.parse(source) })])
  catalog = Catalog { tag: "en", grammar: source_grammar, sources, out_of_date: :ship }
  translations: Map<Text, Translation> =
    Map.of_pairs([("key", Translation(translation, made_from: source))])
  locale = Frozen.of(Locale { tag: "xx", grammar, translations })
  shipped = selection.select(catalog, [locale])
  details = worklist.section(catalog, locale, shipped).details
  problems = details.lines().filter_map(line => line.strip_prefix("  problem: "))
  (shipped["key"].locale, problems.map(problem => "{problem}").sorted())
}

test "a translation ships unless some reading of it is unfinished, and then it's listed" (
  seed: u64,
  language: Language,
  source_language: Language,
) {
  var rng = random.new(seed)
  for _ in 0..20 {
    source = draw_parts(edit rng, source_language, depth: 2)
    translation = draw_parts(edit rng, language, depth: 2)
    problems = expected_problems(readings(translation, language), readings(source, source_language))
    expect outcome(
      text_of(translation) + ending(),
      text_of(source) + ending(),
      language.grammar(),
      source_language.grammar(),
    ) == (if problems.is_empty() { "xx" } else { "en" }, problems)
  }
}

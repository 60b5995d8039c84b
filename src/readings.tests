// Draws a source and a translation, writes out every way in which each can be read, and judges the
// translation by those readings. The model uses neither the program's parser nor its rules.
import random { Rng }
import ./catalog { Catalog, Locale, Source, Translation }
import ./message
import ./plural_rules { Grammar }
import ./samples { czech, french, japanese }
import ./selection
import ./worklist

table Language | plurals: Str         | ordinals: Str {
  french       | "one other"          | "one other"
  czech        | "one few many other" | "other"
  japanese     | "other"              | "other"
}

fn Language.grammar(self) -> Grammar {
  match self {
    :french => french()
    :czech => czech()
    :japanese => japanese()
  }
}

// There are few names, so that choices often share one.
table Head  | variable: Str | keyword: Str {
  n_plural  | "n"           | "plural"
  n_ordinal | "n"           | "selectordinal"
  n_select  | "n"           | "select"
  m_plural  | "m"           | "plural"
  g_select  | "g"           | "select"
}

table Value | written: Str {
  who       | `{who}`
  day       | `{day, date, short}`
  gender    | `{g}`
  count     | `{n}`
  number    | `{n, number}`
}

type Part = space(Text) | word | value(Value) | choice(Head, List<Arm>)
data Arm { label: Text, parts: List<Part> }

fn Language.labels(self, head: Head) -> Str {
  match head.keyword {
    "plural" => @plurals
    "selectordinal" => @ordinals
    else => "female other"
  }
}

fn Language.can_take(self, head: Head, label: Str) -> Bool {
  label.starts_with("=") or @labels(head).words().has(label)
}

fn draw_parts(edit rng: Rng, language: Language, depth: Int) -> List<Part> {
  var parts = List<Part>()
  for _ in 0..if rng.chance(0.03) { 0 } else { rng.between(1, 2) } {
    parts.push(
      if depth > 0 and rng.chance(0.3 * F64(depth)) {
        draw_choice(edit rng, language, depth - 1)
      } else if rng.chance(0.1) {
        :space([" ", "\n\t", "\u{a0}", "\u{3000}"][rng.below(4)])
      } else if rng.chance(0.2) {
        :word
      } else {
        :value(if rng.chance(0.5) { :who } else { Value.all[rng.below(Value.all.size)] })
      }
    )
  }

  parts
}

fn draw_choice(edit rng: Rng, language: Language, depth: Int) -> Part {
  head: Head = if rng.chance(0.4) { :n_plural } else { Head.all[rng.below(Head.all.size)] }
  var labels: List<Text> = language.labels(head).words().map(label => "{label}")
  if head.keyword != "select" {
    for label in ["=0", "=1", "one", "few"] {
      if rng.chance(0.3) { labels.push_unique(label) }
    }
  }

  :choice(head, labels.map(label => Arm { label, parts: draw_parts(edit rng, language, depth) }))
}

fn text_of(parts: [Part]) -> Text {
  parts
    .map(part => match part {
      :space(text) => text
      :word => "word"
      :value(value) => "{value.written}"
      :choice(head, arms) => {
        branches = arms.map(arm => " {arm.label} \{{text_of(arm.parts)}}").join("")
        "\{{head.variable}, {head.keyword},{branches}}"
      }
    })
    .join("")
}

// Both messages end with this. It has all that could be drawn, so they're alike when each is taken
// as a whole. But that's under a form which none of the languages uses, so nobody sees it.
fn ending() -> Text {
  everything = Value.all.map(value => Part.value(value)) + Head.all.map(head => {
    labels = if head.keyword == "select" { "female other" } else { "=0 =1 one few many other" }
    Part.choice(head, labels.words().map(label => Arm { label, parts: [] }))
  })

  `{z, plural, zero {` + text_of(everything) + `} one {.} few {.} many {.} other {.}}`
}

// One thing that happens as a message is formatted.
type Step =
  | takes(head: Head, label: Text, is_blank: Bool)
  | offers(head: Head, labels: List<Text>)
  | shows(Value)

type Reading = List<Step>

fn readings(parts: [Part], language: Language) -> List<Reading> {
  var so_far: List<Reading> = [[]]
  for part in parts {
    endings: List<Reading> = match part {
      :space(_) | :word => [[]]
      // The ending has a plural on n, which makes `{n, number}` another way to write `{n}`.
      :value(value) => [[:shows(if value == :number { :count } else { value })]]
      :choice(head, arms) => arms
        .filter(arm => language.can_take(head, arm.label))
        .flat_map(arm => {
          step = Step.takes(head, arm.label, arm.parts.all(inner => inner is :space(_)))
          readings(arm.parts, language)
            .map(rest => [:offers(head, arms.map(each => each.label)), step] + rest)
        })
    }

    so_far = so_far.flat_map(start => endings.map(end => start + end))
  }

  so_far
}

fn steps_in(all: [Reading]) -> Set<Step> { Set.of(all.flat_map(reading => reading)) }

fn is_met_without(steps: Set<Step>, head: Head, label: Str) -> Bool {
  steps.any(step => step is :offers(met, labels) and met == head and not labels.has(label))
}

fn expected_problems(translation: [Reading], source: [Reading]) -> List<Text> {
  ours = steps_in(translation)
  theirs = steps_in(source)
  var problems = Set<Text>()
  for step in ours {
    if step is :takes(head, label, true)
        and not theirs.any(other => other is :takes(other_head, _, true) and other_head == head) {
      problems.add("has a blank branch \"{label}\" for \{{head.variable}}")
    }
  }

  is_n_counted = ours.union(theirs).any(step => step is :takes(:n_plural | :n_ordinal, _, _))
  for value in Value.all {
    if value == :count and is_n_counted { continue }
    if source.all(reading => reading.has(:shows(value)))
        and translation.any(reading => not reading.has(:shows(value))) {
      problems.add("lacks the placeholder {value.written} in some branches")
    }
  }

  for head in Head.all {
    for exact in ["=0", "=1"] {
      is_always_offered = theirs.any(step => step is :offers(met, _) and met == head)
        and not is_met_without(theirs, head, exact)
      if is_always_offered and is_met_without(ours, head, exact) {
        problems.add("lacks the branch {exact} for \{{head.variable}}")
      }
    }
  }

  problems.keys().sorted()
}

// Which locale's text is shipped, and the problems on the work list.
fn outcome(
  translation: Str,
  source: Str,
  grammar: Grammar,
  source_grammar: Grammar,
) -> (Text, List<Text>) {
  sources: Map<Text, Source> = Map.of_pairs([("key", Source { message: message.parse(source) })])
  catalog = Catalog { tag: "en", grammar: source_grammar, sources, out_of_date: :ship }
  translations: Map<Text, Translation> =
    Map.of_pairs([("key", Translation(translation, made_from: source))])
  locale = Frozen.of(Locale { tag: "xx", grammar, translations })
  shipped = selection.select(catalog, [locale])
  details = worklist.section(catalog, locale, shipped).details
  problems = details.lines().filter_map(line => line.strip_prefix("  problem: "))
  (shipped["key"].locale, problems.map(problem => "{problem}").sorted())
}

test "a translation ships unless some reading of it is unfinished, and then it's listed" (
  seed: u64,
  language: Language,
  source_language: Language,
) {
  var rng = random.new(seed)
  for _ in 0..20 {
    source = draw_parts(edit rng, source_language, depth: 2)
    translation = draw_parts(edit rng, language, depth: 2)
    problems = expected_problems(readings(translation, language), readings(source, source_language))
    expect outcome(
      text_of(translation) + ending(),
      text_of(source) + ending(),
      language.grammar(),
      source_language.grammar(),
    ) == (if problems.is_empty() { "xx" } else { "en" }, problems)
  }
}

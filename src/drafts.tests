// Messages that are drawn as trees, and then written out. A test knows what's in one without asking
// the program's parser.
import random { Rng }
import ./plural_rules { Grammar }
import ./samples { czech, french, japanese }

pub table Language | plurals: Str         | ordinals: Str {
  french           | "one other"          | "one other"
  czech            | "one few many other" | "other"
  japanese         | "other"              | "other"
}

pub fn Language.grammar(self) -> Grammar {
  match self {
    :french => french()
    :czech => czech()
    :japanese => japanese()
  }
}

// There are few names, so that choices often share one.
pub table Head | variable: Str | keyword: Str {
  n_plural     | "n"           | "plural"
  n_ordinal    | "n"           | "selectordinal"
  n_select     | "n"           | "select"
  m_plural     | "m"           | "plural"
  g_select     | "g"           | "select"
}

pub table Value | written: Str {
  who           | `{who}`
  day           | `{day, date, short}`
  hour          | `{day, time, h 'o''clock'}`
  gender        | `{g}`
  count         | `{n}`
  number        | `{n, number}`
}

// `hash` is a #, which is just a word unless it's directly in a plural.
pub type Part = space(Text) | word(Text) | hash | value(Value) | fork(Fork)

// A plural, a selectordinal or a select.
pub data Fork { head: Head, offset: Int = 0, arms: List<Arm> }
pub data Arm { label: Text, parts: List<Part> }

pub fn Fork.labels(self) -> List<Text> { @arms.map(arm => arm.label) }

pub fn Head.is_select(self) -> Bool { @keyword == "select" }

pub fn Language.labels(self, head: Head) -> Str {
  match head.keyword {
    "plural" => @plurals
    "selectordinal" => @ordinals
    else => "female other"
  }
}

pub fn Language.can_take(self, head: Head, label: Str) -> Bool {
  head.is_select() or label.starts_with("=") or @labels(head).words().has(label)
}

const spaces: List<Text> = [" ", "\n\t", "\u{a0}", "\u{3000}"]
const words: List<Text> = ["word", "it's", "''", `'{day}'`, "'#' ", `é日"\`]

pub fn draw_parts(edit rng: Rng, language: Language, depth: Int) -> List<Part> {
  var parts = List<Part>()
  for _ in 0..if rng.chance(0.03) { 0 } else { rng.between(1, 2) } {
    parts.push(
      if depth > 0 and rng.chance(0.3 * F64(depth)) {
        :fork(draw_fork(edit rng, language, depth - 1))
      } else if rng.chance(0.1) {
        :space(spaces[rng.below(spaces.size)])
      } else if rng.chance(0.2) {
        if rng.chance(0.4) { :hash } else { :word(words[rng.below(words.size)]) }
      } else {
        :value(if rng.chance(0.5) { :who } else { Value.all[rng.below(Value.all.size)] })
      }
    )
  }

  parts
}

fn draw_fork(edit rng: Rng, language: Language, depth: Int) -> Fork {
  head: Head = if rng.chance(0.4) { :n_plural } else { Head.all[rng.below(Head.all.size)] }
  var labels: List<Text> = language.labels(head).words().map(label => "{label}")
  for label in (if head.is_select() { "male" } else { "=0 =1 one few" }).words() {
    if rng.chance(0.3) { labels.push_unique(label) }
  }

  // A real message often has the same plural, or the same name, in each of its branches.
  common: List<Part> = if rng.chance(0.2) { draw_parts(edit rng, language, depth) } else { [] }
  rng.shuffle(edit labels)
  Fork {
    head,
    offset: if not head.is_select() and rng.chance(0.2) { 1 } else { 0 },
    arms: labels.map(label => Arm {
      label,
      parts: if common.is_empty() { draw_parts(edit rng, language, depth) } else { common },
    }),
  }
}

// All that ICU takes as white space in a message's syntax.
pub const icu_spaces = "\t\n\u{b}\u{c}\r \u{85}\u{200e}\u{200f}\u{2028}\u{2029}"

// `gap` goes wherever white space is optional.
pub fn text_of(parts: [Part], gap: Str = "") -> Text {
  parts
    .map(part => match part {
      :space(text) | :word(text) => text
      :hash => "#"
      :value(value) =>
        value.written.replace(", ", "{gap},{gap}").replace("\{", "\{{gap}").replace("}", "{gap}}")
      :fork(fork) => {
        offset = if fork.offset == 0 { "" } else { "{gap}offset:{gap}{fork.offset} " }
        head = [fork.head.variable, fork.head.keyword].map(word => "{gap}{word}{gap},").join("")
        arms = fork.arms.map(arm => "{gap}{arm.label}{gap}\{{text_of(arm.parts, gap)}}").join("")
        "\{{head}{offset}{arms}{gap}}"
      }
    })
    .join("")
}

// The forks at any depth, each after those that are inside it.
pub fn forks_in(parts: [Part]) -> List<Fork> {
  var found = List<Fork>()
  for part in parts {
    :fork(fork) = part else continue
    for arm in fork.arms { found.append(forks_in(arm.parts)) }
    found.push(fork)
  }

  found
}

// Whether any branch has an apostrophe before a brace, or before a # that would be the count.
pub fn has_quotation(parts: [Part], is_in_plural: Bool = false) -> Bool {
  parts.any(part => match part {
    :word(text) => text.starts_with("'\{") or (is_in_plural and text.starts_with("'#"))
    :fork(fork) => fork.arms.any(arm => has_quotation(arm.parts, not fork.head.is_select()))
    else => false
  })
}

// Whether the message has a plural or selectordinal on n, which makes `{n, number}` another way to
// write `{n}`.
pub fn counts_n(parts: [Part]) -> Bool {
  forks_in(parts).any(fork => fork.head is :n_plural | :n_ordinal)
}

pub fn Value.spelling(self, is_n_counted: Bool) -> Value {
  if self == :number and is_n_counted { :count } else { self }
}

fn values_in(parts: [Part]) -> List<Value> {
  parts.flat_map(part => match part {
    :space(_) | :word(_) | :hash => List<Value>()
    :value(value) => [value]
    :fork(fork) => fork.arms.flat_map(arm => values_in(arm.parts))
  })
}

// The fork's own placeholder, as the work list writes it.
pub fn Fork.placeholder(self) -> Text {
  details = if @head.is_select() {
    ", {@labels().sorted().join(" ")}"
  } else if @offset != 0 {
    ", offset:{@offset}"
  } else {
    ""
  }

  "\{{@head.variable}, {@head.keyword}{details}}"
}

pub fn Fork.shows_count(self, arm: Arm) -> Bool { not @head.is_select() and arm.parts.has(:hash) }

// What a # in the fork stands for, as the work list writes it.
pub fn Fork.count(self) -> Text { "\{{@head.variable}{if @offset == 0 { "" } else { ", #" }}}" }

// All of a whole message's placeholders, as the work list writes them.
pub fn placeholders_in(parts: [Part]) -> Set<Text> {
  var found = Set<Text>()
  for value in values_in(parts) { found.add(value.spelling(counts_n(parts)).written) }
  for fork in forks_in(parts) {
    found.add(fork.placeholder())
    if fork.arms.any(arm => fork.shows_count(arm)) { found.add(fork.count()) }
  }

  found
}

// The source as a translator might rewrite it. `risk` is the chance of a slip at each step.
pub fn draw_translation(
  edit rng: Rng,
  source: [Part],
  language: Language,
  risk: F64,
) -> List<Part> {
  var parts = List<Part>()
  for part in source {
    if rng.chance(risk) {
      parts.append(draw_parts(edit rng, language, depth: rng.below(2)))
      continue
    }

    parts.push(match part {
      :fork(fork) => :fork(translate_fork(edit rng, fork, language, risk))
      :value(:number) if rng.chance(0.3) => :value(:count)
      :word(_) if rng.chance(0.7) => :word("mot")
      else => part
    })
  }

  rng.shuffle(edit parts)
  parts
}

fn translate_fork(edit rng: Rng, source: Fork, language: Language, risk: F64) -> Fork {
  var labels = source.labels()
  for label in language.labels(source.head).words() { labels.push_unique(label) }
  if rng.chance(risk) {
    labels.push_unique(if source.head.is_select() { "male" } else { "=0" })
  }

  var fork = Fork { head: source.head, offset: source.offset, arms: [] }
  if not fork.head.is_select() and rng.chance(risk) { fork.offset = 1 - fork.offset }
  for label in labels {
    if label != "other" and rng.chance(risk) { continue }
    model = source.arms.first_where(arm => arm.label == label)
      else source.arms.first_where(arm => arm.label == "other")
      else panic("every fork has the branch other")
    fork.arms.push(Arm { label, parts: draw_translation(edit rng, model.parts, language, risk) })
  }

  fork
}

import random
import ./drafts { Fork, Head, Language, Part, counts_n, draw_parts, forks_in, text_of }
import ./samples { Sample, sample_text }

fn placeholders_of(text: Str) -> Text {
  parse(text).placeholders.map(placeholder => "{placeholder}").sorted().join(" ")
}

fn mistake_in(text: Str) -> Text {
  _ = parse(text) catch e { return e.reason }
  "none"
}

test "placeholders are found in every branch, however they're spaced" {
  expect placeholders_of("") == ""
  expect placeholders_of(`{ b } and {a}, {b}`) == `{a} {b}`
  expect placeholders_of(`{p,number , percent } {d, date}`) == `{d, date} {p, number, percent}`
  expect placeholders_of(`{g, select, other {{a}} male {{n, plural, other {{b}}}}}`)
    == `{a} {b} {g, select, male other} {n, plural}`
}

test "a plural's count is one placeholder, however it's shown" {
  shown = each("#", `{n}`, `{n, number}`)
  expect placeholders_of(`{n, plural, other {` + shown + "}}") == `{n, plural} {n}`
}

test "# is a count only directly inside a plural, and an offset changes it" {
  expect placeholders_of("#1") == ""
  expect placeholders_of(`{n, plural, other {{g, select, other {#}}}}`)
    == `{g, select, other} {n, plural}`
  expect placeholders_of(`{n, plural, offset:1 other {#}}`) == `{n, #} {n, plural, offset:1}`
}

test "apostrophes quote only syntax" {
  expect placeholders_of(`it's {a}'s`) == `{a}`
  expect placeholders_of(`l''{a}`) == `{a}`
  expect placeholders_of(`'{a} it''s {b}' {c}`) == `{c}`
  expect placeholders_of(`{n, plural, other {'#'}}`) == `{n, plural}`
  expect placeholders_of(`'#{a}`) == `{a}`
}

test "each plural lists its branches" {
  message = parse(`{n, plural, =0 {} one {{r, selectordinal, two {} other {}}} other {}}`)
  expect message.plurals == [
    Plural { name: "r", counting: :ordinal, forms: [:two, :other], exact: [] },
    Plural { name: "n", counting: :cardinal, forms: [:one, :other], exact: [0] },
  ]
}

test "a mistake is explained, with its place" {
  expect mistake_in(`é {a`) == "expected }, at character 5"
  expect mistake_in("a}") == "this } has nothing to close, at character 2"
  expect mistake_in(`{}`) == "expected a placeholder's name, at character 2"
  expect mistake_in(`{a, nombre}`).starts_with("expected number, date, time, plural")
  expect mistake_in(`{a, date, }`) == "expected a style, at character 11"
  expect mistake_in(`l'{a}`).starts_with("the apostrophe before this starts a quotation")
  expect mistake_in(`{n, plural, un {}}`) == "un isn't a plural form, at character 15"
  expect mistake_in(`{n, plural, one {} one {}}`).starts_with("the branch one appears twice")
  expect mistake_in(`{n, plural, =1 {} =01 {}}`).starts_with("the branch =1 appears twice")
  expect mistake_in(`{n, plural, =99999999999999999999 {}}`).starts_with("expected a whole")
  expect mistake_in(each(`{n, plural, one {#}}`, `{n, plural, one {'} other {'}}`))
    .starts_with("a plural needs the branch other")
  expect mistake_in(`{g, select, a {} a {}}`).starts_with("the branch a appears twice")
  expect mistake_in(`{g, select, a {}}`).starts_with("a select needs the branch other")
  expect mistake_in(`{g, select, other {`.repeat(5000)).starts_with("choices are nested too")
}

test "quoted text that never ends is reported where it starts" {
  expect mistake_in(`l'{a} it''s`).ends_with("never ends (write ''), at character 3")
  expect mistake_in(`{d, time, 'at}`) == "expected a style, at character 11"
  expect mistake_in(`{d, time, h 'o''clock}`) == "expected }, at character 16"
}

test "choices nest up to 99 levels" {
  expect mistake_in(`{g, select, other {`.repeat(99) + "}}".repeat(99)) == "none"
  expect mistake_in(`{g, select, other {`.repeat(100) + "}}".repeat(100))
    .starts_with("choices are nested too deeply")
}

test "a name of digits alone has to be a number that ICU takes" {
  expect mistake_in(each(`{0}`, `{10}`, `{32767}`, `{01a}`, `{40000_}`)) == "none"
  expect mistake_in(each(`{00}`, `{01}`, `{32768}`, `{99999999999999999999, number}`))
    .starts_with("a numbered placeholder has to be from 0 to 32767, with no leading zero")
}

test "a message's pieces add up to its text" (samples: List<Sample>) {
  text = sample_text(samples)
  message = parse(text) catch _ { return }
  expect message.pieces.map(piece => piece.written()).join("") == text
}

test "any text is read or refused" (text: Text) { _ = mistake_in(text) }

fn Plural.outline(self) -> Text {
  "{@name} {@counting.keyword} {@forms.map(form => form.name)} {@exact.map(n => "={n}")}"
}

fn plural_outline(fork: Fork) -> Text {
  forms = fork.labels().filter(label => not label.starts_with("="))
  exact = fork.labels().filter(label => label.starts_with("="))
  "{fork.head.variable} {fork.head.keyword} {forms} {exact}"
}

// Whether the tree has just what was drawn, and each thing in the branch where it was drawn.
fn is_tree_of(content: Content, parts: [Part], is_n_counted: Bool) -> Bool {
  var values = List<Text>(), forks = List<Fork>()
  for part in parts {
    if part is :value(value) { values.push(value.spelling(is_n_counted).written) }
    if part is :fork(fork) { forks.push(fork) }
  }

  has_words = parts.any(part => part is :word(_) or (part is :hash and not content.shows_count))
  if content.is_blank() != parts.all(part => part is :space(_))
      or content.has_words != has_words
      or content.values.map(value => "{value}") != values
      or content.choices.size != forks.size {
    return false
  }

  for at, choice in content.choices {
    fork = forks[at]
    if choice.name != fork.head.variable
        or (choice.counting()?.keyword else "select") != fork.head.keyword
        or "{choice.placeholder()}" != fork.placeholder()
        or "{choice.count()}" != fork.count()
        or choice.branches.map(branch => branch.label.written()) != fork.labels() {
      return false
    }

    for place, branch in choice.branches {
      if branch.label is :form(counting, _) and counting != choice.counting() { return false }
      inner = fork.arms[place].parts
      if branch.content.shows_count != (inner.has(:hash) and not fork.head.is_select())
          or not is_tree_of(branch.content, inner, is_n_counted) {
        return false
      }
    }
  }

  true
}

// All that a reader could see, in any branch.
fn words_in(parts: [Part], is_in_plural: Bool) -> Text {
  parts
    .map(part => match part {
      :space(text) | :word(text) => text
      :hash => if is_in_plural { "" } else { "#" }
      :value(_) => ""
      :fork(fork) => fork.arms.map(arm => words_in(arm.parts, not fork.head.is_select())).join("")
    })
    .join("")
}

test "a drawn message's lists, tree and pieces each have just what was drawn" (
  seed: u64,
  language: Language,
) {
  var rng = random.new(seed)
  for gap in ["", " ", "\n\t", drafts.icu_spaces] {
    parts = draw_parts(edit rng, language, depth: 3)
    message = parse(text_of(parts, gap))
    expect Set.of(message.placeholders.map(each => "{each}")) == drafts.placeholders_in(parts)
    expect message.plurals.map(plural => plural.outline())
      == forks_in(parts).filter(fork => not fork.head.is_select()).map(plural_outline)
    expect is_tree_of(message.content, parts, counts_n(parts))

    words = message.pieces.filter(piece => piece is :words(_))
    expect words.map(piece => piece.written()).join("") == words_in(parts, is_in_plural: false)
    expect message.pieces.map(piece => piece.written()).join("") == text_of(parts, gap)
  }
}

// A message that's accepted gets shipped, so an app has to be able to read it. This follows the
// grammar of ICU's MessagePattern, and uses none of the program's parser.
import random { Rng }
import scan { Scanner }
import ./drafts { Language, draw_parts, icu_spaces, text_of }
import ./fit
import ./message
import ./shown { View }

const spaces = icu_spaces.char_list()
const digits = ascii_set("0123456789")
const word_bytes = ascii_set_where(c => c is 'a'..='z' | 'A'..='Z' | '0'..='9' | '_')

data Refused {}

fn need(is_met: Bool) {
  if not is_met { fail Refused {} }
}

fn skip_spaces(edit input: Scanner) { _ = input.eat_chars_while(c => spaces.has(c)) }

// Each rule skips white space just where ICU does.
fn read_wording(edit input: Scanner, edit quotations: Int, is_in_plural: Bool) {
  while input.peek_byte() is some(byte) and byte != '}' {
    if input.eat("''") { continue }
    if input.eat("'\{") or input.eat("'}") or (is_in_plural and input.eat("'#")) {
      quotations += 1
      _ = input.eat_until('\'')
      while input.eat("''") { _ = input.eat_until('\'') }
      _ = input.eat("'")
    } else if input.next() == '{' {
      read_argument(edit input, edit quotations)
    }
  }
}

fn read_word(edit input: Scanner) -> Text {
  skip_spaces(edit input)
  word: Text = input.eat_while(word_bytes)
  need(not word.is_empty())
  skip_spaces(edit input)
  word
}

fn read_argument(edit input: Scanner, edit quotations: Int) {
  name = read_word(edit input)
  if name.bytes.all(byte => byte.is_digit()) {
    need(name == "0" or (not name.starts_with("0") and name.size <= 5))
    need(name.size < 5 or name <= "32767")
  }

  if input.eat(",") {
    keyword = read_word(edit input)
    if keyword is "plural" | "selectordinal" | "select" {
      need(input.eat(","))
      read_branches(edit input, edit quotations, is_plural: keyword != "select")
    } else if input.eat(",") {
      read_style(edit input)
    }
  }

  need(input.eat("}"))
}

fn read_style(edit input: Scanner) {
  var is_quoted = false, depth = 0
  while is_quoted or depth > 0 or input.peek_byte() != '}' {
    match input.next() {
      none => fail Refused {}
      some('\'') => is_quoted = not is_quoted
      some('{') if not is_quoted => depth += 1
      some('}') if not is_quoted => depth -= 1
      else => {}
    }
  }
}

fn read_branches(edit input: Scanner, edit quotations: Int, is_plural: Bool) {
  skip_spaces(edit input)
  if is_plural and input.eat("offset:") {
    skip_spaces(edit input)
    need(not input.eat_while(digits).is_empty())
    skip_spaces(edit input)
  }

  var has_other = false
  while input.peek_byte() != '}' {
    if is_plural and input.eat("=") {
      need(not input.eat_while(digits).is_empty())
      skip_spaces(edit input)
    } else if read_word(edit input) == "other" {
      has_other = true
    }

    need(input.eat("\{"))
    read_wording(edit input, edit quotations, is_plural)
    need(input.eat("}"))
    skip_spaces(edit input)
  }

  need(has_other)
}

// Returns none if ICU can't read the text.
fn quotations_in(text: Str) -> Int? {
  var input = scan.new(text), quotations = 0
  read_wording(edit input, edit quotations, is_in_plural: false) catch _ { return none }
  if input.is_at_end() { quotations } else { none }
}

fn is_icu(text: Str) -> Bool { quotations_in(text) is not none }

fn is_accepted(text: Str) -> Bool {
  _ = message.parse(text) catch _ { return false }
  true
}

const slips = " \n\u{200e}\u{a0}\u{61c}\u{200b}\{}',#=:-.09a".char_list()

// The text with one character left out, or one put in, at this place.
fn mistyped(text: Str, at: Size) -> List<Text> {
  chars = text.char_list().map(c => "{c}")
  before = chars[..at].join("")
  after = chars[at..].join("")
  slips.map(slip => "{before}{slip}{after}") + [before + chars[at + 1..].join("")]
}

// Between them, these have every part of the syntax.
const specimens: List<Text> = [
  `{n, plural, offset:1 =0 {no} =12 {'#'} one {#} other {# {who}}}`,
  `{n,selectordinal,=1{a}other{#''}}`,
  `{g, select, female {it's {0}} other {'{x}'}}.`,
  `{1, number, percent} {3276, date} {32767}`,
  `{d, time, h 'o''clock' '{'a'}'} l'an`,
]

test "no slip in any part of the syntax lets through what ICU can't read" {
  text = specimens[each(0..specimens.size)]
  expect is_accepted(text) and is_icu(text)
  for at in 0..text.char_count() {
    expect mistyped(text, at).filter(typed => is_accepted(typed) and not is_icu(typed)) == []
  }
}

test "no slip in a drawn message lets through what ICU can't read" (seed: u64, language: Language) {
  var rng = random.new(seed)
  text = text_of(draw_parts(edit rng, language, depth: 2), gap: " ".repeat(rng.below(2))) + "."
  expect is_accepted(text) and is_icu(text)
  for _ in 0..5 {
    at = rng.below(text.char_count())
    expect mistyped(text, at).filter(typed => is_accepted(typed) and not is_icu(typed)) == []
  }
}

// The placeholders and plurals that are found with a space put in at this place, or else the
// mistake. A space that's part of a style is given as a plain one.
fn reading_with(space: Char, text: Str, at: Size) -> Text {
  var chars = text.char_list()
  chars.insert(at, space)
  parsed = message.parse(chars.map(c => "{c}").join("")) catch e { return e.reason }
  "{parsed.placeholders.map(each => "{each}".replace("{space}", " "))} {parsed.plurals}"
}

test "at every place, each of ICU's spaces is read as a plain one is" {
  text = specimens[each(0..specimens.size)]
  for at in 0..=text.char_count() {
    for space in spaces {
      expect reading_with(space, text, at) == reading_with(' ', text, at)
    }
  }
}

// The text with apostrophes put in anywhere, but mostly before a brace or a #.
fn with_apostrophes(edit rng: Rng, text: Str) -> Text {
  var typed = ""
  for c in text.chars {
    if rng.chance(if c is '{' | '}' | '#' { 0.1 } else { 0.005 }) { typed.add("'") }
    typed.push_char(c)
  }

  typed + if rng.chance(0.5) { " d'hier" } else { "" }
}

test "wherever its apostrophes are, a translation quotes only if its source does" (
  seed: u64,
  language: Language,
) {
  var rng = random.new(seed)
  grammar = language.grammar()
  for _ in 0..10 {
    original = text_of(draw_parts(edit rng, language, depth: rng.below(3)))
    source = message.parse(original)
    typed = with_apostrophes(edit rng, original.repeat(rng.between(1, 2)))
    if not is_accepted(typed) { continue }

    is_garbled = quotations_in(typed) != 0 and quotations_in(original) == 0
    translation = message.parse(typed)
    problems = fit.faults(View(translation, grammar), View(source, grammar))
      .map(fault => fault.explain(grammar))
    expect problems.find("has an apostrophe that hides a brace or # (write '')")
      == if is_garbled { problems.size - 1 } else { none }
  }
}

import messages
import random { Rng }
import ./samples { Sample, sample_text }

fn stretched(text: Str) -> Text { stretch(message.parse(text)) }

test "words are accented, padded and bracketed" {
  expect stretched("Save") == "[Šáṽé ~~~]"
  expect stretched("") == "[]"
  expect stretched(`Hello, {name}!`) == `[Ĥéļļó, {name}! ~~~~~ ~]`
  expect stretched("日本") == "[日本 ~]"
}

test "each branch is padded for its own words" {
  expect stretched(`Got {n, plural, offset:1 =0 {no} other {# files, {d, date, short}}}`)
    == `[Ĝóţ {n, plural, offset:1 =0 {ñó ~} other {# ƒíļéš, {d, date, short} ~~~~~ ~}} ~~~]`
}

test "every letter has an accented one of its own" {
  letters = "abcdefghijklmnopqrstuvwxyzABCDEFGHIJKLMNOPQRSTUVWXYZ"
  expect Set.of(accent(letters).char_list().filter(c => Int(c) > 127)).size == 52
}

test "short text doubles, and long text grows by 40%" {
  for length in 0..300 {
    growth = stretched("a".repeat(length)).char_count() - "[]".size - length
    expect growth * 100 >= length * 40
    expect if length <= 10 { growth >= length } else { growth <= max(11, length * 40 / 100 + 2) }
  }
}

fn written_syntax(parsed: Message) -> List<Piece> {
  parsed.pieces.filter(piece => piece is not :words(_))
}

test "a stretched message reads back with the same placeholders and branches" (
  samples: List<Sample>,
) {
  original = message.parse(sample_text(samples)) catch _ { return }
  expect written_syntax(message.parse(stretch(original))) == written_syntax(original)
}

// For each branch, in the order in which they start, whether it's a select's.
fn are_selected(content: message.Content) -> List<Bool> {
  content.choices.flat_map(
    choice => choice.branches.flat_map(
      branch => [choice.kind is :select(_)] + are_selected(branch.content)
    )
  )
}

// In ICU a # in a select is a word, but the library takes it as the count of any plural around it.
// So those are given to the library as another sign.
fn for_library(parsed: Message) -> Text {
  var upcoming = are_selected(parsed.content).reversed(), open = List<Bool>(), text = ""
  for piece in parsed.pieces {
    if piece is :branch_start { open.push(upcoming.pop() else panic("it's in the tree too")) }
    if piece is :branch_end { _ = open.pop() }
    text.add(if open.last() == true { piece.written().replace("#", "*") } else { piece.written() })
  }

  text
}

// The placeholders and branches that the standard library's ICU parser finds, which are in braces.
fn library_steps(text: Str) -> List<Text> {
  code = messages.Wording.parse(for_library(message.parse(text))).code
  code.split('{').list()[1..].map(step => "{step.cut('}').0}")
}

test "another parser finds the same placeholders and branches in a stretched message" (
  samples: List<Sample>,
) {
  text = sample_text(samples)
  original = message.parse(text) catch _ { return }
  expect library_steps(stretch(original)) == library_steps(text)
}

test "an apostrophe before # in a select quotes nothing, even inside a plural" {
  text = `{n, plural, other {{who, select, other {'#}} '#' #}}`
  expect stretched(text) == `[{n, plural, other {{who, select, other {'# ~}} '#' # ~~~~}}]`
  expect library_steps(stretched(text)) == library_steps(text)
}

const bare_scraps: List<Text> = ["h", "MMM d", "#,##0.00", "é"]
const quoted_scraps: List<Text> = ["at", " ", "\u{200e}", "#", "\{", "}", `{who}`]

fn draw_style(edit rng: Rng) -> Text {
  var style = ""
  for _ in 0..rng.between(1, 4) {
    if rng.chance(0.4) {
      style += bare_scraps[rng.below(bare_scraps.size)]
    } else {
      quoted = List.filled_by(rng.below(4), _ => quoted_scraps[rng.below(quoted_scraps.size)])
      style += "'{quoted.join("")}'"
    }
  }

  style
}

test "whatever a style quotes, it's all one placeholder, which is left untouched" (seed: u64) {
  var rng = random.new(seed)
  for keyword in ["number", "date", "time"] {
    format = "{keyword}, {draw_style(edit rng)}"
    placeholder = "\{v, {format} }"
    parsed = message.parse("\{n, plural, other \{{placeholder}it's}}")
    expect parsed.placeholders.map(each => "{each}") == ["\{v, {format}}", `{n, plural}`]
    expect not parsed.has_quotation
    expect stretch(parsed) == "[\{n, plural, other \{{placeholder}íţ'š ~~~}}]"
    expect message.parse("\{v, {format}'}") fails message.Malformed { .. }
  }
}

// Reads a message in ICU MessageFormat, such as
//
//     {name} has {count, plural, =0 {no files} one {# file} other {# files}}
part message_lists

import scan
import unicode

// The part of a number's grammar that a choice depends on: "1 file", or "1st file".
pub table Counting | keyword: Str {
  cardinal         | "plural"
  ordinal          | "selectordinal"
}

// The plural forms that Unicode's CLDR names. Each language uses `other` and some of the rest.
pub type Form = zero | one | two | few | many | other

// One way in which a message uses a value. `format` is what follows the name, with uniform spacing
// and without the branches' words: "", "number, percent", "plural" or "select, female other".
pub data Placeholder { name: Text, format: Text }

pub Placeholder is Shown {
  fn text(self) -> Text {
    if @format.is_empty() { "\{{@name}}" } else { "\{{@name}, {@format}}" }
  }
}

// One choice by number, with the branches that it has. `exact` holds the N of each `=N`.
pub data Plural { name: Text, counting: Counting, forms: List<Form>, exact: List<Int> }

// What a whole message or one branch holds. It's blank if that's nothing but white space.
// `values` are its own plain, number, date and time placeholders. `shows_count` is for `#`.
pub data Content {
  is_blank: Bool = true,
  shows_count: Bool = false,
  values: List<Placeholder> = [],
  choices: List<Choice> = [],
}

// A plural, a selectordinal or a select, which has no `counting`. `format` is as in a Placeholder.
pub data Choice {
  name: Text,
  format: ChoiceFormat,
  counting: Counting?,
  offset: Int = 0,
  branches: List<Branch>,
}

pub type ChoiceFormat = Text where it.starts_with("plural") or it.starts_with("select")

// What `#` shows. With an offset, that's a different number from `{name}`.
fn count_of(name: Str, offset: Int) -> Placeholder {
  Placeholder { name, format: if offset == 0 { "" } else { "#" } }
}

pub data Branch { label: Label, content: Content }

pub type Label = form(Counting, Form) | exact(Int) | selected(Text)

pub fn Label.written(self) -> Text {
  match self {
    :form(_, form) => form.name
    :exact(number) => "={number}"
    :selected(word) => word
  }
}

pub fn is_blank(text: Str) -> Bool { unicode.trim(text).is_empty() }

// A stretch of a message, exactly as it's written.
pub type Piece =
  | words(Text)   // what the reader sees, with any quoting apostrophes
  | syntax(Text)  // a placeholder, or the names and labels between a choice's branches
  | branch_start
  | branch_end

pub fn Piece.written(self) -> Str {
  match self {
    :words(text) | :syntax(text) => text
    :branch_start => "\{"
    :branch_end => "}"
  }
}

pub spec fn joined(pieces: [Piece]) -> [u8] { pieces.flat_map(piece => piece.written().bytes) }

// `placeholders` and `plurals` cover all of the branches, at any depth. `content` says what's in
// which.
pub type Message {
  pub readonly text: Text,
  pub readonly pieces: List<Piece>,
  pub readonly placeholders: Set<Placeholder>,
  pub readonly plurals: List<Plural>,
  pub readonly content: Content,
}
  // The lists have all that's in the tree, and nothing else.
  claim every each: Placeholder {
    @placeholders.has(each) == placeholders_in(@content).has(each)
  }
  claim @plurals.map(plural => outline_of(plural)) == plurals_in(@content)
  // No part of the text is lost, repeated or moved in the pieces.
  claim joined(@pieces) == @text.bytes

pub data Malformed { reason: Text }

pub fn parse(text: Str) -> Message {
  claim if succeeds { result.text == text }

  var parser = Parser { input: scan.new(text) }
  var content = parser.read_wording(count: none) catch TooDeep(_) {
    fail parser.error("choices are nested too deeply")
  }

  if not parser.input.is_at_end() { fail parser.error("this } has nothing to close") }

  merge_counts(edit parser.placeholders, parser.plurals)
  content.merge_counts(parser.placeholders)
  Parser { pieces, placeholders, plurals, .. } = take parser
  Message { text, pieces, placeholders, plurals, content }
}

// How a placeholder is spelled once the counts have been merged into these.
spec fn respelled(each: Placeholder, merged: Set<Placeholder>) -> Placeholder {
  if each.format == "number" and not merged.has(each) {
    Placeholder { name: each.name, format: "" }
  } else {
    each
  }
}

// A plural's count may be shown as `#`, `{n}` or `{n, number}`, and they're all one placeholder.
fn merge_counts(edit placeholders: Set<Placeholder>, plurals: [Plural]) {
  claim every each in old placeholders { placeholders.has(respelled(each, placeholders)) }
  claim every each in placeholders {
    number = Placeholder { name: each.name, format: "number" }
    (old placeholders).has(each)
      or (each.format == "" and (old placeholders).has(number) and not placeholders.has(number))
  }

  for plural in plurals {
    if placeholders.swap_remove(Placeholder { name: plural.name, format: "number" }) {
      placeholders.add(Placeholder { name: plural.name, format: "" })
    }
  }
}

// Respells each `{n, number}` that's no longer among the message's placeholders.
fn Content.merge_counts(edit self, merged: Set<Placeholder>) {
  claim placeholders_in(self) == placeholders_in(old self).map(each => respelled(each, merged))
  claim plurals_in(self) == plurals_in(old self) and @shows_count == old @shows_count

  for at, edit value in @values {
    invariant @values.size == (old @values).size and @values[at..] == (old @values)[at..]
    invariant @values[..at] == (old @values)[..at].map(each => respelled(each, merged))

    if value.format == "number" and not merged.has(value) { value.format = "" }
  }

  for at, edit choice in @choices {
    invariant @choices.size == (old @choices).size
    invariant every i in at..@choices.size { @choices[i] == (old @choices)[i] }
    invariant @choices[..at].flat_map(each => placeholders_of(each))
      == (old @choices)[..at]
        .flat_map(each => placeholders_of(each))
        .map(each => respelled(each, merged))
    invariant @choices[..at].flat_map(each => plurals_of(each))
      == (old @choices)[..at].flat_map(each => plurals_of(each))

    choice.merge_counts(merged)
  }
}

fn Choice.merge_counts(edit self, merged: Set<Placeholder>) {
  claim placeholders_of(self) == placeholders_of(old self).map(each => respelled(each, merged))
  claim plurals_of(self) == plurals_of(old self)

  spec count = count_of(@name, @offset)
  prove @format != "number"
  prove respelled(count, merged) == count
  for at, edit branch in @branches {
    invariant @branches.size == (old @branches).size
    invariant every i in at..@branches.size { @branches[i] == (old @branches)[i] }
    invariant placeholders_under(@branches[..at], count)
      == placeholders_under((old @branches)[..at], count).map(each => respelled(each, merged))
    invariant plurals_under(@branches[..at]) == plurals_under((old @branches)[..at])
    invariant @branches.map(each => each.label) == (old @branches).map(each => each.label)

    branch.content.merge_counts(merged)
  }
}

type Parser {
  input: scan.Scanner,
  pieces: List<Piece> = [],
  placeholders: Set<Placeholder> = Set(),
  plurals: List<Plural> = [],
}
  claim every method {
    @input.text == old @input.text and @input.offset() >= old @input.offset()
  }

// Whether the parser has listed just these since `before`.
spec fn has_listed(
  parser: Parser,
  before: Parser,
  placeholders: [Placeholder],
  plurals: [Outline],
) -> Bool {
  parser.plurals.map(plural => outline_of(plural))
      == before.plurals.map(plural => outline_of(plural)) + plurals
    and every each: Placeholder {
      parser.placeholders.has(each) == (before.placeholders.has(each) or placeholders.has(each))
    }
}

// Whether the pieces are the text up to `end`, which the parser has reached.
spec fn is_split_to(parser: Parser, end: Int) -> Bool {
  0 <= end <= parser.input.offset() and joined(parser.pieces) == parser.input.text.bytes[..end]
}

// What's between a pair of braces.
type Argument = value(Placeholder) | choice(Choice)

const name_bytes = ascii_set_where(c => c is 'a'..='z' | 'A'..='Z' | '0'..='9' | '_')
const digits = ascii_set("0123456789")
const style_ends = ascii_set("\{}'")

// The prover can't tell which part of the text the scanner's own `text_since` returns.
fn Parser.text_since(self, start: Size) -> Str { @input.text[start..@input.offset()] }

fn Parser.error(self, reason: Str) -> Malformed {
  position = @input.text[..@input.offset()].char_count() + 1
  Malformed { reason: "{reason}, at character {position}" }
}

spec fn has_listed_wording(
  parser: Parser,
  before: Parser,
  content: Content,
  count: Placeholder?,
) -> Bool {
  if not content.shows_count {
    return has_listed(parser, before, placeholders_in(content), plurals_in(content))
  }

  count is some(shown)
    and has_listed(parser, before, placeholders_in(content) + [shown], plurals_in(content))
}

// Reads a whole message or one branch. `count` is what `#` shows, if this is a plural's branch.
fn Parser.read_wording(edit self, count: Placeholder?) -> Content {
  max_depth 100  // This only protects the stack. Real messages nest two or three deep.
  proved require is_split_to(self, @input.offset())
  claim if succeeds { is_split_to(self, @input.offset()) }
  claim if succeeds { has_listed_wording(self, old self, result, count) }

  var content = Content {}
  loop {
    invariant is_split_to(self, @input.offset())
    invariant has_listed_wording(self, old self, content, count)

    @read_words(edit content.is_blank, is_in_plural: count is not none)
    if @input.peek_byte() == '{' {
      match @read_argument() {
        :value(value) => content.values.push(value)
        :choice(choice) => content.choices.push(choice)
      }
    } else if count is some(placeholder) and @input.peek_byte() == '#' {
      @read_mark(:syntax("#"))
      @placeholders.add(placeholder)
      content.shows_count = true
    } else {
      return content
    }

    content.is_blank = false
  }
}

fn is_syntax(byte: u8?, is_in_plural: Bool) -> Bool {
  byte == '{' or byte == '}' or (is_in_plural and byte == '#')
}

// Two apostrophes show as one. A single one starts a quotation only if syntax follows it.
fn Parser.read_words(edit self, edit is_all_blank: Bool, is_in_plural: Bool) {
  proved require is_split_to(self, @input.offset())
  claim if succeeds { is_split_to(self, @input.offset()) }

  start = @input.offset()
  while not @input.is_at_end() and not is_syntax(@input.peek_byte(), is_in_plural) {
    invariant @input.text == old @input.text and start <= @input.offset()

    if @input.eat("''") { continue }
    if @input.next() == '\'' and is_syntax(@input.peek_byte(), is_in_plural) { @read_quotation() }
  }

  words = @text_since(start)
  if not is_blank(words) { is_all_blank = false }
  prove words.bytes == @input.text.bytes[start..@input.offset()]
  prove @input.text.bytes[..@input.offset()] == @input.text.bytes[..start] + words.bytes
  if not words.is_empty() { @pieces.push(:words(words)) }
}

fn Parser.read_quotation(edit self) {
  var rest = copy @input
  loop {
    invariant rest.text == @input.text and rest.rest.size <= @input.rest.size

    _ = rest.eat_until('\'')
    if not rest.eat("'") {
      fail @error("the apostrophe before this starts a quotation that never ends (write '')")
    }

    if not rest.eat("'") { break }
  }

  @input = rest
}

fn Parser.read_argument(edit self) -> Argument {
  proved require is_split_to(self, @input.offset())
  claim if succeeds { is_split_to(self, @input.offset()) }
  claim if succeeds {
    match result {
      :value(value) => has_listed(self, old self, [value], [])
      :choice(choice) => has_listed(self, old self, placeholders_of(choice), plurals_of(choice))
    }
  }

  var start = @input.offset()
  @expect_token("\{")
  name = @read_name("a placeholder's name")
  argument: Argument = if @input.eat_token(",") {
    @read_format(name, edit start)
  } else {
    :value(Placeholder { name, format: "" })
  }

  @expect_token("}")
  @pieces.push(:syntax(@text_since(start)))
  match argument {
    :value(value) => @placeholders.add(value)
    :choice(choice) => @placeholders.add(Placeholder { name: choice.name, format: choice.format })
  }

  argument
}

// Whether the parser has listed all of the choice since `before`, apart from its own placeholder.
spec fn has_listed_branches(parser: Parser, before: Parser, choice: Choice) -> Bool {
  inner = placeholders_under(choice.branches, count_of(choice.name, choice.offset))
  has_listed(parser, before, inner, plurals_of(choice))
}

// Reads what follows a placeholder's name. `start` is where the syntax that isn't yet a piece
// begins.
fn Parser.read_format(edit self, name: Str, edit start: Size) -> Argument {
  proved require is_split_to(self, start)
  claim if succeeds { is_split_to(self, start) }
  claim if succeeds {
    match result {
      :value(_) => has_listed(self, old self, [], [])
      :choice(choice) => has_listed_branches(self, old self, choice)
    }
  }

  keyword = @read_name("a placeholder's type")
  if Counting.all.first_where(counting => counting.keyword == keyword) is some(counting) {
    return :choice(@read_plural(name, counting, edit start))
  }

  if keyword == "select" { return :choice(@read_select(name, edit start)) }
  if keyword is not "number" | "date" | "time" {
    fail @error("expected number, date, time, plural, selectordinal or select before this")
  }

  if not @input.eat_token(",") { return :value(Placeholder { name, format: keyword }) }
  style = @input.eat_until_one_of(style_ends).trim()
  if style.is_empty() { fail @error("expected a style") }

  :value(Placeholder { name, format: "{keyword}, {style}" })
}

fn Parser.read_plural(edit self, name: Str, counting: Counting, edit start: Size) -> Choice {
  proved require is_split_to(self, start)
  claim if succeeds { is_split_to(self, start) }
  claim if succeeds { has_listed_branches(self, old self, result) }

  @expect_token(",")
  offset = if @input.eat_token("offset:") { @read_number() } else { 0 }
  count = count_of(name, offset)
  var forms = List<Form>(), exact = List<Int>(), branches = List<Branch>()
  while @has_another_branch() {
    invariant is_split_to(self, start)
    invariant has_listed(
      self,
      old self,
      placeholders_under(branches, count),
      plurals_under(branches),
    )
    invariant forms == forms_in(branches.map(branch => branch.label))
    invariant exact == exact_in(branches.map(branch => branch.label))

    label: Label = if @input.eat("=") {
      number = @read_number()
      if exact.has(number) { fail @error("the branch ={number} appears twice") }
      exact.push(number)
      :exact(number)
    } else {
      word = @read_name("a plural form")
      form = Form.from_name(word) else fail @error("{word} isn't a plural form")
      if forms.has(form) { fail @error("the branch {word} appears twice") }
      forms.push(form)
      :form(counting, form)
    }

    branches.push(Branch { label, content: @read_branch(count, edit start) })
  }

  if not forms.has(:other) { fail @error("a plural needs the branch other") }

  @plurals.push(Plural { name, counting, forms, exact })
  format: Text = if offset == 0 { counting.keyword } else { "{counting.keyword}, offset:{offset}" }
  Choice { name, format, counting, offset, branches }
}

fn Parser.read_select(edit self, name: Str, edit start: Size) -> Choice {
  proved require is_split_to(self, start)
  claim if succeeds { is_split_to(self, start) }
  claim if succeeds { has_listed_branches(self, old self, result) }

  @expect_token(",")
  var labels = Set<Text>(), branches = List<Branch>()
  while @has_another_branch() {
    invariant is_split_to(self, start)
    invariant has_listed(
      self,
      old self,
      placeholders_under(branches, count_of(name, 0)),
      plurals_under(branches),
    )

    label = @read_name("a branch's label")
    if labels.has(label) { fail @error("the branch {label} appears twice") }
    labels.add(label)
    branches.push(Branch {
      label: :selected(label),
      content: @read_branch(count: none, edit start),
    })
  }

  if not labels.has("other") { fail @error("a select needs the branch other") }

  Choice { name, format: "select, {labels.keys().sorted().join(" ")}", counting: none, branches }
}

fn Parser.has_another_branch(edit self) -> Bool {
  @input.skip_to_token() is some(byte) and byte != '}'
}

fn Parser.read_branch(edit self, count: Placeholder?, edit start: Size) -> Content {
  proved require is_split_to(self, start)
  claim if succeeds { is_split_to(self, start) }
  claim if succeeds { has_listed_wording(self, old self, result, count) }

  _ = @input.skip_to_token()
  @pieces.push(:syntax(@text_since(start)))
  @read_mark(:branch_start)
  content = @read_wording(count)
  @read_mark(:branch_end)
  start = @input.offset()
  content
}

// Reads a piece that's always written the same way.
fn Parser.read_mark(edit self, take mark: Piece) {
  proved require is_split_to(self, @input.offset())
  claim if succeeds { is_split_to(self, @input.offset()) }

  start = @input.offset()
  _ = @input.eat(mark.written())
  if @text_since(start) != mark.written() { fail @error("expected {mark.written()}") }

  @pieces.push(mark)
}

fn Parser.read_name(edit self, what: Str) -> Text {
  name: Text = @input.eat_word(name_bytes)
  if name.is_empty() { fail @error("expected {what}") }

  name
}

fn Parser.read_number(edit self) -> Int {
  number = @input.eat_word(digits).to_int()
  number else fail @error("expected a whole number")
}

fn Parser.expect_token(edit self, token: Str) {
  if not @input.eat_token(token) { fail @error("expected {token}") }
}

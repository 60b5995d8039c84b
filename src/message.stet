// Reads a message in ICU MessageFormat, such as
//
//     {name} has {count, plural, =0 {no files} one {# file} other {# files}}
import scan
import unicode

// The part of a number's grammar that a choice depends on: "1 file", or "1st file".
pub table Counting | keyword: Str {
  cardinal         | "plural"
  ordinal          | "selectordinal"
}

// The plural forms that Unicode's CLDR names. Each language uses `other` and some of the rest.
pub type Form = zero | one | two | few | many | other

// One way in which a message uses a value. `format` is what follows the name, with uniform spacing
// and without the branches' words: "", "number, percent", "plural" or "select, female other".
pub data Placeholder { name: Text, format: Text }

pub Placeholder is Shown {
  fn text(self) -> Text {
    if @format.is_empty() { "\{{@name}}" } else { "\{{@name}, {@format}}" }
  }
}

// One choice by number, with the branches that it has. `exact` holds the N of each `=N`.
pub data Plural { name: Text, counting: Counting, forms: List<Form>, exact: List<Int> }

// What a whole message or one branch holds. It's blank if that's nothing but white space.
// `values` are its own plain, number, date and time placeholders, without `#`.
pub data Content {
  is_blank: Bool = true,
  values: List<Placeholder> = [],
  choices: List<Choice> = [],
}

// A plural, a selectordinal or a select, which has no `counting`.
pub data Choice { name: Text, counting: Counting?, branches: List<Branch> = [] }

pub data Branch { label: Label, content: Content }

pub type Label = form(Counting, Form) | exact(Int) | selected(Text)

pub fn Label.written(self) -> Text {
  match self {
    :form(_, form) => form.name
    :exact(number) => "={number}"
    :selected(word) => word
  }
}

pub fn is_blank(text: Str) -> Bool { unicode.trim(text).is_empty() }

// A stretch of a message, exactly as it's written.
pub type Piece =
  | words(Text)   // what the reader sees, with any quoting apostrophes
  | syntax(Text)  // a placeholder, or the names and labels between a choice's branches
  | branch_start
  | branch_end

pub fn Piece.written(self) -> Str {
  match self {
    :words(text) | :syntax(text) => text
    :branch_start => "\{"
    :branch_end => "}"
  }
}

// `placeholders` and `plurals` cover all of the branches, at any depth. `content` says what's in
// which.
pub type Message {
  pub readonly text: Text,
  pub readonly pieces: List<Piece> = [],
  pub readonly placeholders: Set<Placeholder> = Set(),
  pub readonly plurals: List<Plural> = [],
  pub readonly content: Content = Content {},
}

pub data Malformed { reason: Text }

pub fn parse(text: Str) -> Message {
  var parser = Parser { input: scan.new(text), message: Message { text } }
  content = parser.read_wording(count: none) catch TooDeep(_) {
    fail parser.error("choices are nested too deeply")
  }

  if not parser.input.is_at_end() { fail parser.error("this } has nothing to close") }

  var message = take parser.message
  message.content = content
  message.merge_counts()
  message
}

// A plural's count may be shown as `#`, `{n}` or `{n, number}`, and they're all one placeholder.
fn Message.merge_counts(edit self) {
  for plural in @plurals {
    if @placeholders.swap_remove(Placeholder { name: plural.name, format: "number" }) {
      @placeholders.add(Placeholder { name: plural.name, format: "" })
    }
  }

  @content.merge_counts(@placeholders)
}

// Respells each `{n, number}` that's no longer among the message's placeholders.
fn Content.merge_counts(edit self, placeholders: Set<Placeholder>) {
  for edit value in @values {
    if value.format == "number" and not placeholders.has(value) { value.format = "" }
  }

  for edit choice in @choices {
    for edit branch in choice.branches { branch.content.merge_counts(placeholders) }
  }
}

type Parser { input: scan.Scanner, message: Message }

const name_bytes = ascii_set_where(c => c is 'a'..='z' | 'A'..='Z' | '0'..='9' | '_')
const digits = ascii_set("0123456789")
const style_ends = ascii_set("\{}'")

fn Parser.error(self, reason: Str) -> Malformed {
  position = @input.text[..@input.offset()].char_count() + 1
  Malformed { reason: "{reason}, at character {position}" }
}

// Reads a whole message or one branch. `count` is what `#` shows, if this is a plural's branch.
fn Parser.read_wording(edit self, count: Placeholder?) -> Content {
  max_depth 100  // This only protects the stack. Real messages nest two or three deep.

  var content = Content {}
  loop {
    @read_words(edit content, is_in_plural: count is not none)
    if @input.peek_byte() == '{' {
      @read_argument(edit content)
    } else if count is some(placeholder) and @input.eat("#") {
      @message.pieces.push(:syntax("#"))
      @message.placeholders.add(placeholder)
    } else {
      return content
    }

    content.is_blank = false
  }
}

fn is_syntax(byte: u8?, is_in_plural: Bool) -> Bool {
  byte == '{' or byte == '}' or (is_in_plural and byte == '#')
}

// Two apostrophes show as one. A single one starts a quotation only if syntax follows it.
fn Parser.read_words(edit self, edit content: Content, is_in_plural: Bool) {
  start = @input.offset()
  while not @input.is_at_end() and not is_syntax(@input.peek_byte(), is_in_plural) {
    if @input.eat("''") { continue }
    if @input.next() == '\'' and is_syntax(@input.peek_byte(), is_in_plural) { @read_quotation() }
  }

  words = @input.text_since(start)
  if not is_blank(words) { content.is_blank = false }
  if not words.is_empty() { @message.pieces.push(:words(words)) }
}

fn Parser.read_quotation(edit self) {
  var rest = copy @input
  loop {
    _ = rest.eat_until('\'')
    if not rest.eat("'") {
      fail @error("the apostrophe before this starts a quotation that never ends (write '')")
    }

    if not rest.eat("'") { break }
  }

  @input = rest
}

fn Parser.read_argument(edit self, edit content: Content) {
  var start = @input.offset()
  @expect_token("\{")
  name = @read_name("a placeholder's name")
  (format, choice): (Text, Choice?) = if @input.eat_token(",") {
    @read_format(name, edit start)
  } else {
    ("", none)
  }

  @expect_token("}")
  @message.pieces.push(:syntax(@input.text_since(start)))

  placeholder = Placeholder { name, format }
  @message.placeholders.add(placeholder)
  match take choice {
    some(found) => content.choices.push(found)
    none => content.values.push(placeholder)
  }
}

// Reads what follows a placeholder's name, and returns its format and any choice that it makes.
// `start` is where the syntax that isn't yet a piece begins.
fn Parser.read_format(edit self, name: Str, edit start: Size) -> (Text, Choice?) {
  keyword = @read_name("a placeholder's type")
  if Counting.all.first_where(counting => counting.keyword == keyword) is some(counting) {
    return @read_plural(name, counting, edit start)
  }

  if keyword == "select" { return @read_select(name, edit start) }
  if keyword is not "number" | "date" | "time" {
    fail @error("expected number, date, time, plural, selectordinal or select before this")
  }

  if not @input.eat_token(",") { return (keyword, none) }
  style = @input.eat_until_one_of(style_ends).trim()
  if style.is_empty() { fail @error("expected a style") }

  ("{keyword}, {style}", none)
}

fn Parser.read_plural(
  edit self,
  name: Str,
  counting: Counting,
  edit start: Size,
) -> (Text, Choice?) {
  @expect_token(",")
  offset = if @input.eat_token("offset:") { @read_number() } else { 0 }

  // With an offset, `#` shows a different number from `{name}`.
  count = Placeholder { name, format: if offset == 0 { "" } else { "#" } }
  var plural = Plural { name, counting, forms: [], exact: [] }
  var choice = Choice { name, counting }
  while @has_another_branch() {
    label: Label = if @input.eat("=") {
      number = @read_number()
      if plural.exact.has(number) { fail @error("the branch ={number} appears twice") }
      plural.exact.push(number)
      :exact(number)
    } else {
      word = @read_name("a plural form")
      form = Form.from_name(word) else fail @error("{word} isn't a plural form")
      if plural.forms.has(form) { fail @error("the branch {word} appears twice") }
      plural.forms.push(form)
      :form(counting, form)
    }

    choice.branches.push(@read_branch(label, count, edit start))
  }

  if not plural.forms.has(:other) { fail @error("a plural needs the branch other") }

  @message.plurals.push(plural)
  (if offset == 0 { counting.keyword } else { "{counting.keyword}, offset:{offset}" }, choice)
}

fn Parser.read_select(edit self, name: Str, edit start: Size) -> (Text, Choice?) {
  @expect_token(",")
  var labels = Set<Text>(), choice = Choice { name, counting: none }
  while @has_another_branch() {
    label = @read_name("a branch's label")
    if labels.has(label) { fail @error("the branch {label} appears twice") }
    labels.add(label)
    choice.branches.push(@read_branch(:selected(label), count: none, edit start))
  }

  if not labels.has("other") { fail @error("a select needs the branch other") }

  ("select, {labels.keys().sorted().join(" ")}", choice)
}

fn Parser.has_another_branch(edit self) -> Bool {
  @input.skip_to_token() is some(byte) and byte != '}'
}

fn Parser.read_branch(
  edit self,
  take label: Label,
  count: Placeholder?,
  edit start: Size,
) -> Branch {
  _ = @input.skip_to_token()
  @message.pieces.push(:syntax(@input.text_since(start)))
  @expect_token("\{")
  @message.pieces.push(:branch_start)
  content = @read_wording(count)
  @expect_token("}")
  @message.pieces.push(:branch_end)
  start = @input.offset()
  Branch { label, content }
}

fn Parser.read_name(edit self, what: Str) -> Text {
  name: Text = @input.eat_word(name_bytes)
  if name.is_empty() { fail @error("expected {what}") }

  name
}

fn Parser.read_number(edit self) -> Int {
  number = @input.eat_word(digits).to_int()
  number else fail @error("expected a whole number")
}

fn Parser.expect_token(edit self, token: Str) {
  if not @input.eat_token(token) { fail @error("expected {token}") }
}

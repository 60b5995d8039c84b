// Reads a message's text once, and makes its pieces, its lists and its tree together.
part of message

type Parser {
  input: scan.Scanner,
  pieces: List<Piece> = [],
  placeholders: Set<Placeholder> = Set(),
  plurals: List<Plural> = [],
  has_quotation: Bool = false,
}
  claim every method {
    @input.text == old @input.text and @input.offset() >= old @input.offset()
  }

// What's between a pair of braces.
type Argument = value(Placeholder) | choice(Choice)

const name_bytes = ascii_set_where(c => c is 'a'..='z' | 'A'..='Z' | '0'..='9' | '_')
const digits = ascii_set("0123456789")
const style_ends = ascii_set("\{}'")

// The prover can't tell which part of the text the scanner's own `text_since` returns.
fn Parser.text_since(self, start: Size) -> Str { @input.text[start..@input.offset()] }

fn Parser.error(self, reason: Str) -> Malformed {
  position = @input.text[..@input.offset()].char_count() + 1
  Malformed { reason: "{reason}, at character {position}" }
}

// Reads a whole message or one branch. `count` is what `#` shows, if this is a plural's branch.
fn Parser.read_wording(edit self, count: Placeholder?) -> Content {
  max_depth 100  // This only protects the stack. Real messages nest two or three deep.
  proved require is_split_to(self, @input.offset())
  claim if succeeds { is_split_to(self, @input.offset()) }
  claim if succeeds { has_listed_wording(self, old self, result, count) }

  var content = Content {}
  loop {
    invariant is_split_to(self, @input.offset())
    invariant has_listed_wording(self, old self, content, count)

    @read_words(edit content.has_words, is_in_plural: count is not none)
    if @input.peek_byte() == '{' {
      match @read_argument() {
        :value(value) => content.values.push(value)
        :choice(choice) => content.choices.push(choice)
      }
    } else if count is some(placeholder) and @input.peek_byte() == '#' {
      @read_mark(:syntax("#"))
      @placeholders.add(placeholder)
      content.shows_count = true
    } else {
      return content
    }
  }
}

fn is_syntax(byte: u8?, is_in_plural: Bool) -> Bool {
  byte == '{' or byte == '}' or (is_in_plural and byte == '#')
}

// Two apostrophes show as one. A single one starts a quotation only if syntax follows it.
fn Parser.read_words(edit self, edit has_words: Bool, is_in_plural: Bool) {
  proved require is_split_to(self, @input.offset())
  claim if succeeds { is_split_to(self, @input.offset()) }

  start = @input.offset()
  while not @input.is_at_end() and not is_syntax(@input.peek_byte(), is_in_plural) {
    invariant @input.text == old @input.text and start <= @input.offset()

    if @input.eat("''") { continue }
    if @input.next() == '\'' and is_syntax(@input.peek_byte(), is_in_plural) { @read_quotation() }
  }

  words = @text_since(start)
  if not is_blank(words) { has_words = true }
  if not words.is_empty() { @pieces.push(:words(words)) }
}

// Returns a scanner that's just past the next apostrophe. It looks ahead on a copy, so that if
// quoted text never ends, the parser is still at its start, which is where the error should point.
fn past_next_apostrophe(input: scan.Scanner) -> scan.Scanner? {
  var ahead = copy input
  _ = ahead.eat_until('\'')
  if ahead.eat("'") { ahead } else { none }
}

// The opening apostrophe has been read. Two together show as one, and don't end the quotation.
fn Parser.read_quotation(edit self) {
  var ahead = copy @input
  loop {
    ahead = past_next_apostrophe(ahead)
      else fail @error("the apostrophe before this starts a quotation that never ends (write '')")
    if not ahead.eat("'") { break }
  }

  @input = ahead
  @has_quotation = true
}

fn Parser.read_argument(edit self) -> Argument {
  proved require is_split_to(self, @input.offset())
  claim if succeeds { is_split_to(self, @input.offset()) }
  claim if succeeds {
    match result {
      :value(value) => has_listed(self, old self, [value], [])
      :choice(choice) => has_listed(self, old self, placeholders_of(choice), plurals_of(choice))
    }
  }

  var start = @input.offset()
  @expect_token("\{")
  name = @read_name("a placeholder's name")
  if is_bad_number(name) {
    fail @error("a numbered placeholder has to be from 0 to {max_number}, with no leading zero")
  }

  argument: Argument = if @eat_token(",") {
    @read_format(name, edit start)
  } else {
    :value(Placeholder { name, format: :plain })
  }

  @expect_token("}")
  @pieces.push(:syntax(@text_since(start)))
  match argument {
    :value(value) => @placeholders.add(value)
    :choice(choice) => @placeholders.add(choice.placeholder())
  }

  argument
}

const max_number = 32767  // This limit is ICU's.

// ICU takes a name that's all digits as the number of an argument.
fn is_bad_number(name: Str) -> Bool {
  name.bytes.all(byte => byte.is_digit())
    and not (name.to_int() is some(number) and number <= max_number and name == "{number}")
}

// Reads what follows a placeholder's name. `start` is where the syntax that isn't yet a piece
// begins.
fn Parser.read_format(edit self, name: Str, edit start: Size) -> Argument {
  proved require is_split_to(self, start)
  claim if succeeds { is_split_to(self, start) }
  claim if succeeds {
    match result {
      :value(_) => has_listed(self, old self, [], [])
      :choice(choice) => has_listed_branches(self, old self, choice)
    }
  }

  keyword = @read_name("a placeholder's type")
  if Counting.all.first_where(counting => counting.keyword == keyword) is some(counting) {
    return :choice(@read_plural(name, counting, edit start))
  }

  if keyword == "select" { return :choice(@read_select(name, edit start)) }

  value_type = ValueType.from_name(keyword)
    else fail @error("expected number, date, time, plural, selectordinal or select before this")
  style = if @eat_token(",") { Frozen.of(@read_style()) } else { none }
  :value(Placeholder { name, format: :typed(value_type, style) })
}

// Here any apostrophe starts quoted text, which runs to the next one. A style stops short of one
// that has no next.
fn Parser.read_style(edit self) -> Text {
  @skip_spaces()
  start = @input.offset()
  loop {
    _ = @input.eat_until_one_of(style_ends)
    if @input.peek_byte() != '\'' { break }

    past_opening = past_next_apostrophe(@input) else break
    @input = past_next_apostrophe(past_opening) else break
  }

  style = without_final_spaces(@text_since(start))
  if style.is_empty() { fail @error("expected a style") }

  style
}

fn Parser.read_plural(edit self, name: Str, counting: Counting, edit start: Size) -> Choice {
  proved require is_split_to(self, start)
  claim if succeeds { is_split_to(self, start) }
  claim if succeeds { has_listed_branches(self, old self, result) }

  @expect_token(",")
  offset = if @eat_token("offset:") { @read_number() } else { 0 }
  count = count_of(name, offset)
  var forms = List<Form>(), exact = List<Int>(), branches = List<Branch>()
  while @has_another_branch() {
    invariant has_listed(
      self,
      old self,
      placeholders_under(branches, count),
      plurals_under(branches),
    )
    invariant forms == forms_in(branches.map(branch => branch.label))
    invariant exact == exact_in(branches.map(branch => branch.label))

    label: Label = if @input.eat("=") {
      if not (@input.peek_byte() is some(byte) and byte.is_digit()) {
        fail @error("expected a number straight after =")
      }

      number = @read_number()
      if exact.has(number) { fail @error("the branch ={number} appears twice") }
      exact.push(number)
      :exact(number)
    } else {
      word = @read_name("a plural form")
      form = Form.from_name(word) else fail @error("{word} isn't a plural form")
      if forms.has(form) { fail @error("the branch {word} appears twice") }
      forms.push(form)
      :form(counting, form)
    }

    branches.push(Branch { label, content: @read_branch(count, edit start) })
  }

  if not forms.has(:other) { fail @error("a plural needs the branch other") }

  @plurals.push(Plural { name, counting, forms, exact })
  Choice { name, kind: :plural(counting, offset), branches }
}

fn Parser.read_select(edit self, name: Str, edit start: Size) -> Choice {
  proved require is_split_to(self, start)
  claim if succeeds { is_split_to(self, start) }
  claim if succeeds { has_listed_branches(self, old self, result) }

  @expect_token(",")
  var labels = Set<Text>(), branches = List<Branch>()
  while @has_another_branch() {
    invariant has_listed(
      self,
      old self,
      placeholders_under(branches, count_of(name, 0)),
      plurals_under(branches),
    )

    label = @read_name("a branch's label")
    if labels.has(label) { fail @error("the branch {label} appears twice") }
    labels.add(label)
    branches.push(Branch {
      label: :selected(label),
      content: @read_branch(count: none, edit start),
    })
  }

  if not labels.has("other") { fail @error("a select needs the branch other") }

  Choice { name, kind: :select(Frozen.of(labels.keys().sorted())), branches }
}

fn Parser.has_another_branch(edit self) -> Bool {
  @skip_spaces()
  @input.peek_byte() is some(byte) and byte != '}'
}

fn Parser.read_branch(edit self, count: Placeholder?, edit start: Size) -> Content {
  proved require is_split_to(self, start)
  claim if succeeds { is_split_to(self, start) }
  claim if succeeds { has_listed_wording(self, old self, result, count) }

  @skip_spaces()
  @pieces.push(:syntax(@text_since(start)))
  @read_mark(:branch_start)
  content = @read_wording(count)
  @read_mark(:branch_end)
  start = @input.offset()
  content
}

// Reads a piece that's always written the same way.
fn Parser.read_mark(edit self, take mark: Piece) {
  proved require is_split_to(self, @input.offset())
  claim if succeeds { is_split_to(self, @input.offset()) }

  start = @input.offset()
  _ = @input.eat(mark.written())
  if @text_since(start) != mark.written() { fail @error("expected {mark.written()}") }

  @pieces.push(mark)
}

fn Parser.read_name(edit self, what: Str) -> Text {
  @skip_spaces()
  name: Text = @input.eat_while(name_bytes)
  if name.is_empty() { fail @error("expected {what}") }

  name
}

fn Parser.read_number(edit self) -> Int {
  @skip_spaces()
  number = @input.eat_while(digits).to_int()
  number else fail @error("expected a whole number")
}

fn Parser.expect_token(edit self, token: Str) {
  if not @eat_token(token) { fail @error("expected {token}") }
}

fn Parser.eat_token(edit self, token: Str) -> Bool {
  @skip_spaces()
  @input.eat(token)
}

// What ICU skips between the parts of its syntax. The scanner's own tokens skip only ASCII's.
fn is_syntax_space(c: Char) -> Bool {
  c is '\t'..='\r' | ' ' | '\u{85}' | '\u{200e}' | '\u{200f}' | '\u{2028}' | '\u{2029}'
}

fn Parser.skip_spaces(edit self) { _ = @input.eat_chars_while(is_syntax_space) }

fn without_final_spaces(text: Str) -> Str {
  var end = 0
  for (at, c) in unicode.char_indices(text) {
    if not is_syntax_space(c) { end = at + c.utf8_size() }
  }

  text[..end]
}

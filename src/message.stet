// Reads a message in ICU MessageFormat, such as
//
//     {name} has {count, plural, =0 {no files} one {# file} other {# files}}
part message_parser, message_specs

import scan
import unicode

// The part of a number's grammar that a choice depends on: "1 file", or "1st file".
pub table Counting | keyword: Str {
  cardinal         | "plural"
  ordinal          | "selectordinal"
}

// The plural forms that Unicode's CLDR names. Each language uses `other` and some of the rest.
pub type Form = zero | one | two | few | many | other

pub type ValueType = number | date | time

// What a choice goes by. A plural's `counting` says whether it's written `plural` or
// `selectordinal`. A select's labels are sorted, since their order means nothing.
pub type ChoiceKind = plural(counting: Counting, offset: Int) | select(labels: Frozen<List<Text>>)

// All that follows a placeholder's name, apart from spaces and the words of its branches. A large
// project holds a million of these, so labels and styles are Frozen to keep each one small.
pub type Format =
  | plain                                   // `{n}`, or the `#` of a plural with no offset
  | offset_count                            // the `#` of a plural with an offset
  | typed(ValueType, style: Frozen<Text>?)  // `{n, number}` or `{d, date, short}`
  | choice(ChoiceKind)

// One way in which a message uses a value.
pub data Placeholder { name: Text, format: Format }

pub Placeholder is Shown {
  fn text(self) -> Text {
    details: Text = match @format {
      :plain => ""
      :offset_count => ", #"
      :typed(value_type, none) => ", {value_type.name}"
      :typed(value_type, some(style)) => ", {value_type.name}, {style}"
      :choice(:plural(counting, 0)) => ", {counting.keyword}"
      :choice(:plural(counting, offset)) => ", {counting.keyword}, offset:{offset}"
      :choice(:select(labels)) => ", select, {labels.join(" ")}"
    }

    "\{{@name}{details}}"
  }
}

pub fn Placeholder.is_plural(self) -> Bool { @format is :choice(:plural(_, _)) }

pub fn Placeholder.is_select(self) -> Bool { @format is :choice(:select(_)) }

// A choice's name and type. Choices with the same subject are made by the same value, in the same
// way. A select has no `counting`.
pub data Subject { name: Str, counting: Counting? }

// One choice by number, with the branches that it has. `exact` holds the N of each `=N`.
pub data Plural { name: Text, counting: Counting, forms: List<Form>, exact: List<Int> }

pub fn Plural.subject(self) -> Subject { Subject { name: @name, counting: @counting } }

// What a whole message or one branch holds, outside its own branches. White space isn't words.
// `values` are its own plain, number, date and time placeholders. `shows_count` is for `#`.
pub data Content {
  has_words: Bool = false,
  shows_count: Bool = false,
  values: List<Placeholder> = [],
  choices: List<Choice> = [],
}

// Whether it shows anything apart from what its choices do.
pub fn Content.has_own_text(self) -> Bool { @has_words or @shows_count or not @values.is_empty() }

pub fn Content.is_blank(self) -> Bool { not @has_own_text() and @choices.is_empty() }

// A plural, a selectordinal or a select.
pub data Choice { name: Text, kind: ChoiceKind, branches: List<Branch> }

// Returns none for a select.
pub fn Choice.counting(self) -> Counting? {
  if @kind is :plural(counting, _) { counting } else { none }
}

pub fn Choice.subject(self) -> Subject { Subject { name: @name, counting: @counting() } }

fn Choice.placeholder(self) -> Placeholder { Placeholder { name: @name, format: :choice(@kind) } }

pub fn Choice.is_written_as(self, placeholder: Placeholder) -> Bool {
  @name == placeholder.name and placeholder.format is :choice(kind) and kind == @kind
}

pub fn Choice.count(self) -> Placeholder {
  count_of(@name, if @kind is :plural(_, offset) { offset } else { 0 })
}

// What `#` shows. With an offset, that's a different number from `{name}`.
fn count_of(name: Str, offset: Int) -> Placeholder {
  Placeholder { name, format: if offset == 0 { :plain } else { :offset_count } }
}

pub data Branch { label: Label, content: Content }

pub type Label = form(Counting, Form) | exact(Int) | selected(Text)

pub fn Label.written(self) -> Text {
  match self {
    :form(_, form) => form.name
    :exact(number) => "={number}"
    :selected(word) => word
  }
}

pub fn is_blank(text: Str) -> Bool { unicode.trim(text).is_empty() }

// A stretch of a message, exactly as it's written.
pub type Piece =
  | words(Text)   // what the reader sees, with any quoting apostrophes
  | syntax(Text)  // a placeholder, or the names and labels between a choice's branches
  | branch_start
  | branch_end

pub fn Piece.written(self) -> Str {
  match self {
    :words(text) | :syntax(text) => text
    :branch_start => "\{"
    :branch_end => "}"
  }
}

// `placeholders`, `plurals` and `has_quotation` cover all of the branches, at any depth. `content`
// says what's in which.
pub type Message {
  pub readonly text: Text,
  pub readonly pieces: List<Piece>,
  pub readonly placeholders: Set<Placeholder>,
  pub readonly plurals: List<Plural>,
  pub readonly has_quotation: Bool,
  pub readonly content: Content,
}
  // The lists have all that's in the tree, and nothing else.
  claim every each: Placeholder {
    @placeholders.has(each) == placeholders_in(@content).has(each)
  }
  claim @plurals.map(plural => outline_of(plural)) == plurals_in(@content)
  // No part of the text is lost, repeated or moved in the pieces.
  claim joined(@pieces) == @text.bytes

pub data Malformed { reason: Text }

pub fn parse(text: Str) -> Message {
  claim if succeeds { result.text == text }

  var parser = Parser { input: scan.new(text) }
  var content = parser.read_wording(count: none) catch TooDeep(_) {
    fail parser.error("choices are nested too deeply")
  }

  if not parser.input.is_at_end() { fail parser.error("this } has nothing to close") }

  merge_counts(edit parser.placeholders, parser.plurals)
  content.merge_counts(parser.placeholders)
  Parser { pieces, placeholders, plurals, has_quotation, .. } = take parser
  Message { text, pieces, placeholders, plurals, has_quotation, content }
}

// A plural's count may be shown as `#`, `{n}` or `{n, number}`, and they're all one placeholder.
fn merge_counts(edit placeholders: Set<Placeholder>, plurals: [Plural]) {
  claim every each in old placeholders { placeholders.has(respelled(each, placeholders)) }
  claim every each in placeholders {
    number = Placeholder { name: each.name, format: :typed(:number, none) }
    (old placeholders).has(each)
      or (each.format == :plain and (old placeholders).has(number) and not placeholders.has(number))
  }

  for plural in plurals {
    if placeholders.swap_remove(Placeholder { name: plural.name, format: :typed(:number, none) }) {
      placeholders.add(Placeholder { name: plural.name, format: :plain })
    }
  }
}

// Respells each `{n, number}` that's no longer among the message's placeholders.
fn Content.merge_counts(edit self, merged: Set<Placeholder>) {
  claim placeholders_in(self) == placeholders_in(old self).map(each => respelled(each, merged))
  claim plurals_in(self) == plurals_in(old self) and @shows_count == old @shows_count

  for at, edit value in @values {
    invariant @values.size == (old @values).size and @values[at..] == (old @values)[at..]
    invariant @values[..at] == (old @values)[..at].map(each => respelled(each, merged))

    if value.format is :typed(:number, none) and not merged.has(value) { value.format = :plain }
  }

  for at, edit choice in @choices {
    invariant @choices.size == (old @choices).size
    invariant every i in at..@choices.size { @choices[i] == (old @choices)[i] }
    invariant @choices[..at].flat_map(each => placeholders_of(each))
      == (old @choices)[..at]
        .flat_map(each => placeholders_of(each))
        .map(each => respelled(each, merged))
    invariant @choices[..at].flat_map(each => plurals_of(each))
      == (old @choices)[..at].flat_map(each => plurals_of(each))

    choice.merge_counts(merged)
  }
}

fn Choice.merge_counts(edit self, merged: Set<Placeholder>) {
  claim placeholders_of(self) == placeholders_of(old self).map(each => respelled(each, merged))
  claim plurals_of(self) == plurals_of(old self)

  spec count = @count()
  prove respelled(count, merged) == count
  for at, edit branch in @branches {
    invariant @branches.size == (old @branches).size
    invariant every i in at..@branches.size { @branches[i] == (old @branches)[i] }
    invariant placeholders_under(@branches[..at], count)
      == placeholders_under((old @branches)[..at], count).map(each => respelled(each, merged))
    invariant plurals_under(@branches[..at]) == plurals_under((old @branches)[..at])
    invariant @branches.map(each => each.label) == (old @branches).map(each => each.label)

    branch.content.merge_counts(merged)
  }
}

// The terms in which claims compare a message's text, pieces, lists and tree.
part of message

pub spec fn joined(pieces: [Piece]) -> [u8] { pieces.flat_map(piece => piece.written().bytes) }

// The placeholders of the tree, at any depth.
pub spec fn placeholders_in(content: Content) -> [Placeholder] {
  content.values + content.choices.flat_map(choice => placeholders_of(choice))
}

spec fn placeholders_of(choice: Choice) -> [Placeholder] {
  [choice.placeholder()] + placeholders_under(choice.branches, choice.count())
}

spec fn placeholders_under(branches: [Branch], count: Placeholder) -> [Placeholder] {
  branches.flat_map(
    branch => placeholders_in(branch.content)
      + if branch.content.shows_count { [count] } else { [] }
  )
}

// A Plural, as a proof can build it.
pub spec data Outline { name: Text, counting: Counting, forms: List<Form>, exact: List<Int> }

spec fn outline_of(plural: Plural) -> Outline {
  Outline { name: plural.name, counting: plural.counting, forms: plural.forms, exact: plural.exact }
}

// The plurals of the tree, each after those that are inside it.
pub spec fn plurals_in(content: Content) -> [Outline] {
  content.choices.flat_map(choice => plurals_of(choice))
}

spec fn plurals_of(choice: Choice) -> [Outline] {
  inner = plurals_under(choice.branches)
  counting = choice.counting() else return inner
  labels = choice.branches.map(branch => branch.label)
  inner
    + [Outline { name: choice.name, counting, forms: forms_in(labels), exact: exact_in(labels) }]
}

spec fn plurals_under(branches: [Branch]) -> [Outline] {
  branches.flat_map(branch => plurals_in(branch.content))
}

spec fn forms_in(labels: [Label]) -> [Form] {
  labels.flat_map(label => if label is :form(_, form) { [form] } else { [] })
}

spec fn exact_in(labels: [Label]) -> [Int] {
  labels.flat_map(label => if label is :exact(number) { [number] } else { [] })
}

// How a placeholder is spelled once the counts have been merged into these.
spec fn respelled(each: Placeholder, merged: Set<Placeholder>) -> Placeholder {
  if each.format is :typed(:number, none) and not merged.has(each) {
    Placeholder { name: each.name, format: :plain }
  } else {
    each
  }
}

// Whether the parser has listed just these since `before`.
spec fn has_listed(
  parser: Parser,
  before: Parser,
  placeholders: [Placeholder],
  plurals: [Outline],
) -> Bool {
  parser.plurals.map(plural => outline_of(plural))
      == before.plurals.map(plural => outline_of(plural)) + plurals
    and every each: Placeholder {
      parser.placeholders.has(each) == (before.placeholders.has(each) or placeholders.has(each))
    }
}

// Whether the pieces are the text up to `end`, which the parser has reached.
spec fn is_split_to(parser: Parser, end: Int) -> Bool {
  0 <= end <= parser.input.offset() and joined(parser.pieces) == parser.input.text.bytes[..end]
}

spec fn has_listed_wording(
  parser: Parser,
  before: Parser,
  content: Content,
  count: Placeholder?,
) -> Bool {
  if not content.shows_count {
    return has_listed(parser, before, placeholders_in(content), plurals_in(content))
  }

  count is some(shown)
    and has_listed(parser, before, placeholders_in(content) + [shown], plurals_in(content))
}

// Whether the parser has listed all of the choice since `before`, apart from its own placeholder.
spec fn has_listed_branches(parser: Parser, before: Parser, choice: Choice) -> Bool {
  inner = placeholders_under(choice.branches, choice.count())
  has_listed(parser, before, inner, plurals_of(choice))
}

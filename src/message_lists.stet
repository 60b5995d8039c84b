// What a message's lists should have, given its tree. Only claims use these.
part of message

// The placeholders of the tree, at any depth.
pub spec fn placeholders_in(content: Content) -> [Placeholder] {
  content.values + content.choices.flat_map(choice => placeholders_of(choice))
}

spec fn placeholders_of(choice: Choice) -> [Placeholder] {
  [Placeholder { name: choice.name, format: choice.format }]
    + placeholders_under(choice.branches, count_of(choice.name, choice.offset))
}

spec fn placeholders_under(branches: [Branch], count: Placeholder) -> [Placeholder] {
  branches.flat_map(
    branch => placeholders_in(branch.content)
      + if branch.content.shows_count { [count] } else { [] }
  )
}

// A Plural, as a proof can build it.
pub spec data Outline { name: Text, counting: Counting, forms: List<Form>, exact: List<Int> }

spec fn outline_of(plural: Plural) -> Outline {
  Outline { name: plural.name, counting: plural.counting, forms: plural.forms, exact: plural.exact }
}

// The plurals of the tree, each after those that are inside it.
pub spec fn plurals_in(content: Content) -> [Outline] {
  content.choices.flat_map(choice => plurals_of(choice))
}

spec fn plurals_of(choice: Choice) -> [Outline] {
  inner = plurals_under(choice.branches)
  counting = choice.counting else return inner
  labels = choice.branches.map(branch => branch.label)
  inner
    + [Outline { name: choice.name, counting, forms: forms_in(labels), exact: exact_in(labels) }]
}

spec fn plurals_under(branches: [Branch]) -> [Outline] {
  branches.flat_map(branch => plurals_in(branch.content))
}

spec fn forms_in(labels: [Label]) -> [Form] {
  labels.flat_map(label => if label is :form(_, form) { [form] } else { [] })
}

spec fn exact_in(labels: [Label]) -> [Int] {
  labels.flat_map(label => if label is :exact(number) { [number] } else { [] })
}

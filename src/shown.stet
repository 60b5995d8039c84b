// Finds what a reader can be shown of a message. A branch for a plural form that the language
// doesn't use is never taken, so it doesn't count, and nor does anything in it.
import ./message { Branch, Choice, Content, Label, Message, Placeholder, Subject }
import ./plural_rules { Grammar }

// A message as its readers can be shown it. `choices` are those that they can come to, at any
// depth.
pub type View {
  pub readonly message: read Message,
  pub readonly grammar: read Grammar,
  pub readonly choices: List<read Choice>,
}

// `grammar` is that of the message's own language.
pub fn View.new(message: Message, grammar: Grammar) -> View {
  claim identical(result, view_of(message, grammar))

  View { message, grammar, choices: choices_in(message.content, grammar) }
}

// Claims use this, since a proof knows nothing of what `View.new` returns until it has been called.
pub spec fn view_of(message: Message, grammar: Grammar) -> View {
  View { message, grammar, choices: choices_in(message.content, grammar) }
}

fn can_take(branch: Branch, grammar: Grammar) -> Bool {
  match branch.label {
    :form(counting, form) => grammar.rules(counting).has_form(form)
    :exact(_) | :selected(_) => true
  }
}

fn choices_in(content: Content, grammar: Grammar) -> List<read Choice> {
  from content

  var found = List<read Choice>()
  for choice in content.choices {
    found.push(choice)
    for branch in choice.branches {
      if can_take(branch, grammar) { found.append(choices_in(branch.content, grammar)) }
    }
  }

  found
}

// Whether a reader can come to the placeholder, which may be a count or a choice.
pub fn View.has(self, value: Placeholder) -> Bool { has(@message.content, value, @grammar) }

fn has(content: Content, value: Placeholder, grammar: Grammar) -> Bool {
  content.values.has(value) or content.choices.any(choice => choice_has(choice, value, grammar))
}

fn choice_has(choice: Choice, value: Placeholder, grammar: Grammar) -> Bool {
  choice.is_written_as(value)
    or choice.branches.any(
      branch => can_take(branch, grammar)
        and ((branch.content.shows_count and choice.count() == value)
          or has(branch.content, value, grammar))
    )
}

// Whether one of its branches is blank, and can be taken.
pub fn View.shows_blank(self, branch: Branch) -> Bool {
  branch.content.is_blank() and can_take(branch, @grammar)
}

// Whether some way through the branches shows only white space, or nothing.
pub fn View.can_be_blank(self) -> Bool { can_be_blank(@message.content, @grammar) }

fn can_be_blank(content: Content, grammar: Grammar) -> Bool {
  not content.has_own_text()
    and content.choices.all(
      choice => choice.branches.any(
        branch => can_take(branch, grammar) and can_be_blank(branch.content, grammar)
      )
    )
}

// What's known of the value that the app passes for one subject.
pub type Given =
  | nothing
  | label(Subject, Label)              // a select's label, or an `=N`
  | other_number(Subject, Set<Label>)  // a number that's none of these

// The cases to check a placeholder in: with nothing given, and with each label and number that the
// message tells apart. A subject can't affect the placeholder unless one of its choices has it.
pub fn View.givens(self, value: Placeholder) -> List<Given> {
  var labels_of = Map<Subject, Set<Label>>()
  for choice in @choices {
    if choice_has(choice, value, @grammar) { labels_of[choice.subject()] = Set() }
  }

  for choice in @choices {
    edit labels = labels_of.get(choice.subject()) else continue
    for branch in choice.branches {
      if branch.label is :exact(_) | :selected(_) { labels.add(branch.label) }
    }
  }

  var found: List<Given> = [:nothing]
  for subject, labels in labels_of {
    for label in labels { found.push(:label(subject, label)) }
    if subject.counting is not none { found.push(:other_number(subject, labels)) }
  }

  found
}

fn Given.allows(self, choice: Choice, branch: Branch) -> Bool {
  match self {
    :label(subject, label) if subject == choice.subject() => branch.label == label
      or (is_default(branch.label) and not choice.branches.any(each => each.label == label))
    :other_number(subject, labels) if subject == choice.subject() => not labels.has(branch.label)
    else => true
  }
}

// Whether the branch may be taken for a value that has none of its own.
fn is_default(label: Label) -> Bool {
  match label {
    :form(_, _) => true
    :exact(_) => false
    :selected(word) => word == "other"
  }
}

// Whether a reader comes to the placeholder whichever of the allowed branches are taken.
pub fn View.always_has(self, value: Placeholder, given: Given) -> Bool {
  always_has(@message.content, value, @grammar, given)
}

// Each choice is made on its own, so if none of them has the placeholder in all of its allowed
// branches, there's a way past them all.
fn always_has(content: Content, value: Placeholder, grammar: Grammar, given: Given) -> Bool {
  content.values.has(value)
    or content.choices.any(
      choice => choice.is_written_as(value)
        or choice.branches.all(
          branch => not (given.allows(choice, branch) and can_take(branch, grammar))
            or always_has(branch.content, value, grammar, given)
        )
    )
}

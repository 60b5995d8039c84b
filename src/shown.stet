// Finds what a reader can be shown of a message. A branch for a plural form that the language
// doesn't use is never taken, so it doesn't count, and nor does anything in it.
import ./message { Branch, Choice, Content, Placeholder }
import ./plural_rules { Grammar }

pub fn can_take(branch: Branch, grammar: Grammar) -> Bool {
  match branch.label {
    :form(counting, form) => grammar.rules(counting).has_form(form)
    :exact(_) | :selected(_) => true
  }
}

// The choices that a reader can come to, at any depth.
pub fn choices(content: Content, grammar: Grammar) -> List<read Choice> {
  from content

  var found = List<read Choice>()
  for choice in content.choices {
    found.push(choice)
    for branch in choice.branches {
      if can_take(branch, grammar) { found.append(choices(branch.content, grammar)) }
    }
  }

  found
}

// Whether the value is shown whichever branches are taken. Each choice is made on its own, so if
// none of them has it in all of its branches, there's a way past them all.
pub fn always_has(content: Content, value: Placeholder, grammar: Grammar) -> Bool {
  content.values.has(value)
    or content.choices.any(
      choice => choice.branches.all(
        branch => not can_take(branch, grammar) or always_has(branch.content, value, grammar)
      )
    )
}

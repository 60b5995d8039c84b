// Decides whether a translation can stand in for its source message.
import ./message { Counting, Form, Message, Placeholder }
import ./plural_rules { Grammar }

pub type Fault =
  | malformed(reason: Text)
  | lacks_placeholder(Placeholder)
  | adds_placeholder(Placeholder)
  | lacks_form(name: Text, counting: Counting, form: Form)
  | lacks_exact_branch(name: Text, number: Int)

// Whether each of the message's plurals has every form that the language uses.
pub spec fn has_all_forms(message: Message, grammar: Grammar) -> Bool {
  every plural in message.plurals {
    every form in grammar.rules(plural.counting).forms() { plural.forms.has(form) }
  }
}

// Whether the translation has each `=N` branch that the source has.
spec fn has_exact_branches(translation: Message, source: Message) -> Bool {
  every plural in source.plurals {
    every number in plural.exact {
      any other in translation.plurals { other.name == plural.name and other.exact.has(number) }
    }
  }
}

pub spec fn fits(translation: Message, source: Message, grammar: Grammar) -> Bool {
  translation.placeholders == source.placeholders
    and has_all_forms(translation, grammar)
    and has_exact_branches(translation, source)
}

// All that's wrong with a translation, so that its translator can mend it in one go.
pub fn faults(translation: Message, source: Message, grammar: Grammar) -> List<Fault> {
  claim result.is_empty() == fits(translation, source, grammar)

  placeholder_faults(translation, source)
    + form_faults(translation, grammar)
    + exact_branch_faults(translation, source)
}

fn placeholder_faults(translation: Message, source: Message) -> List<Fault> {
  claim result.is_empty() == (translation.placeholders == source.placeholders)

  if translation.placeholders == source.placeholders { return [] }

  lacked = source.placeholders.difference(translation.placeholders).keys()
  added = translation.placeholders.difference(source.placeholders).keys()
  lacked.map(each => Fault.lacks_placeholder(each))
    + added.map(each => Fault.adds_placeholder(each))
}

pub fn form_faults(message: Message, grammar: Grammar) -> List<Fault> {
  claim result.is_empty() == has_all_forms(message, grammar)

  var found = List<Fault>()
  for plural in message.plurals {
    for form in grammar.rules(plural.counting).forms() {
      if not plural.forms.has(form) {
        found.push_unique(:lacks_form(plural.name, plural.counting, form))
      }
    }
  }

  found
}

fn exact_branch_faults(translation: Message, source: Message) -> List<Fault> {
  claim result.is_empty() == has_exact_branches(translation, source)

  var found = List<Fault>()
  for plural in source.plurals {
    for number in plural.exact {
      if not translation.plurals.any(
        other => other.name == plural.name and other.exact.has(number)
      ) {
        found.push_unique(:lacks_exact_branch(plural.name, number))
      }
    }
  }

  found
}

// Words the fault for whoever has to mend it.
pub fn Fault.explain(self, grammar: Grammar) -> Text {
  match self {
    :malformed(reason) => "can't be read: {reason}"
    :lacks_placeholder(placeholder) => "lacks the placeholder {placeholder}"
    :adds_placeholder(placeholder) => "has the placeholder {placeholder}, which the source doesn't"
    :lacks_exact_branch(name, number) => "lacks the branch ={number} for \{{name}}"
    :lacks_form(name, counting, form) => {
      examples = grammar.rules(counting).examples(form)
      hint = if examples.is_empty() { "" } else { ", as for {examples.join(", ")}" }
      "lacks the plural form \"{form.name}\" for \{{name}}{hint}"
    }
  }
}

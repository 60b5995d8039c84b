// Decides whether a translation can stand in for its source message. `faults` runs each
// check, and each check comes after the spec that it's proved to meet.
import printf
import ./message {
  Choice, Counting, Form, Message, Placeholder, Subject, placeholders_in, plurals_in,
}
import ./plural_rules { Grammar, Rules }
import ./shown { View }

pub type Fault =
  | malformed(reason: Text)
  | lacks_placeholder(Placeholder)
  | adds_placeholder(Placeholder)
  | lacks_form(name: Text, counting: Counting, form: Form)
  | lacks_exact_branch(name: Text, number: Int)
  | has_blank_branch(name: Text, label: Text)
  | can_show_nothing
  | sometimes_lacks_placeholder(Placeholder)
  | never_shows_placeholder(Placeholder)
  | adds_quotation

// Words the fault for whoever has to mend it. That's one line, even if a style has line breaks.
pub fn Fault.explain(self, grammar: Grammar) -> Text {
  words: Text = match self {
    :malformed(reason) => "can't be read: {reason}"
    :lacks_placeholder(placeholder) => "lacks the placeholder {placeholder}"
    :sometimes_lacks_placeholder(value) => "lacks the placeholder {value} in some branches"
    :never_shows_placeholder(value) => "has the placeholder {value} only where it's never shown"
    :adds_placeholder(placeholder) => "has the placeholder {placeholder}, which the source doesn't"
    :lacks_exact_branch(name, number) => "lacks the branch ={number} for \{{name}}"
    :has_blank_branch(name, label) => "has a blank branch \"{label}\" for \{{name}}"
    :can_show_nothing => "can show nothing at all"
    :adds_quotation => "has an apostrophe that hides a brace or # (write '')"
    :lacks_form(name, counting, form) => {
      examples = grammar.rules(counting).examples(form)
      hint = if examples.is_empty() { "" } else { ", as for {examples.join(", ")}" }
      "lacks the plural form \"{form.name}\" for \{{name}}{hint}"
    }
  }

  printf.replace_control_chars(words)
}

pub spec fn fits(translation: View, source: View) -> Bool {
  opaque

  translation.message.placeholders == source.message.placeholders
    and has_all_forms(translation.message, translation.grammar)
    and keeps_written_exact_branches(translation, source)
    and keeps_shown_exact_branches(translation, source)
    and has_only_source_blanks(translation, source)
    and shows_something_if_source_does(translation, source)
    and keeps_values(translation, source)
    and hides_no_placeholder(translation, source)
    and quotes_only_if_source_does(translation, source)
}

// All that's wrong with a translation, so that its translator can mend it in one go.
pub fn faults(translation: View, source: View) -> List<Fault> {
  claim result.is_empty() == fits(translation, source)

  placeholder_faults(translation, source)
    + form_faults(translation.message, translation.grammar)
    + exact_faults(translation, source)
    + blank_faults(translation, source)
    + value_faults(translation, source)
    + quotation_faults(translation, source)
}

// Some checks read a message's lists, but what they find is true of its tree. So no branch, however
// deep, can hide a placeholder that the app won't supply, or a plural with no words for a number.
pub proof fn no_branch_escapes_the_checks(translation: View, source: View) {
  require fits(translation, source)

  claim every each: Placeholder {
    placeholders_in(translation.message.content).has(each)
      == placeholders_in(source.message.content).has(each)
  }

  claim every plural in plurals_in(translation.message.content) {
    has_forms_of(translation.grammar.rules(plural.counting), plural.forms)
  }

  claim every plural in plurals_in(source.message.content) {
    every number in plural.exact {
      any other in plurals_in(translation.message.content) {
        other.name == plural.name and other.counting == plural.counting and other.exact.has(number)
      }
    }
  }
}

fn placeholder_faults(translation: View, source: View) -> List<Fault> {
  claim result.is_empty() == (translation.message.placeholders == source.message.placeholders)

  if translation.message.placeholders == source.message.placeholders { return [] }

  lacked = source.message.placeholders.difference(translation.message.placeholders).keys()
  added = translation.message.placeholders.difference(source.message.placeholders).keys()
  lacked.map(each => Fault.lacks_placeholder(each))
    + added.map(each => Fault.adds_placeholder(each))
}

// Whether each of the message's plurals has every form that the language uses.
pub spec fn has_all_forms(message: Message, grammar: Grammar) -> Bool {
  every plural in message.plurals { has_forms_of(grammar.rules(plural.counting), plural.forms) }
}

spec fn has_forms_of(rules: Rules, forms: [Form]) -> Bool {
  every form: Form {
    if rules.has_form(form) { forms.has(form) }
  }
}

pub fn form_faults(message: Message, grammar: Grammar) -> List<Fault> {
  claim result.is_empty() == has_all_forms(message, grammar)

  var found = List<Fault>()
  for plural in message.plurals {
    needed = grammar.rules(plural.counting).forms()
    spec was_empty = found.is_empty()
    for i, form in needed {
      invariant found.is_empty() == (was_empty and needed[..i].all(each => plural.forms.has(each)))

      if not plural.forms.has(form) {
        found.push_unique(:lacks_form(plural.name, plural.counting, form))
      }
    }
  }

  found
}

// An `=N` that's absent altogether is found by both checks, and is listed once.
fn exact_faults(translation: View, source: View) -> List<Fault> {
  claim result.is_empty()
    == (keeps_written_exact_branches(translation, source)
      and keeps_shown_exact_branches(translation, source))

  written = written_exact_faults(translation, source)
  shown_only = shown_exact_faults(translation, source).filter(fault => not written.has(fault))
  written + shown_only
}

// Whether each `=N` that the source has is in one of the translation's choices of that name and
// type. In both messages, this counts every branch that's written, even one that's never shown.
spec fn keeps_written_exact_branches(translation: View, source: View) -> Bool {
  every plural in source.message.plurals {
    every number in plural.exact {
      any other in translation.message.plurals {
        other.name == plural.name and other.counting == plural.counting and other.exact.has(number)
      }
    }
  }
}

fn written_exact_faults(translation: View, source: View) -> List<Fault> {
  claim result.is_empty() == keeps_written_exact_branches(translation, source)

  var found = List<Fault>()
  for plural in source.message.plurals {
    for number in plural.exact {
      if not translation.message.plurals.any(
        other => other.subject() == plural.subject() and other.exact.has(number)
      ) {
        found.push_unique(:lacks_exact_branch(plural.name, number))
      }
    }
  }

  found
}

// Whether an `=N` that's in one of the source's choices of a name and type is in one of the
// translation's, and one that's in all of them is in all of the translation's. In both messages,
// this counts only the choices that can be shown.
spec fn keeps_shown_exact_branches(translation: View, source: View) -> Bool {
  every choice in source.choices {
    every branch in choice.branches {
      if branch.label is :exact(number) {
        any_has_exact(translation, choice.subject(), number)
          and if all_have_exact(source, choice.subject(), number) {
            all_have_exact(translation, choice.subject(), number)
          }
      }
    }
  }
}

fn shown_exact_faults(translation: View, source: View) -> List<Fault> {
  claim result.is_empty() == keeps_shown_exact_branches(translation, source)

  var found = List<Fault>()
  for choice in source.choices {
    for branch in choice.branches {
      if branch.label is :exact(number)
          and (not any_has_exact(translation, choice.subject(), number)
            or (all_have_exact(source, choice.subject(), number)
              and not all_have_exact(translation, choice.subject(), number))) {
        found.push_unique(:lacks_exact_branch(choice.name, number))
      }
    }
  }

  found
}

// Whether each of the choices with this subject has the branch `=number`.
fn all_have_exact(view: View, subject: Subject, number: Int) -> Bool {
  view.choices.all(
    other => other.subject() != subject
      or other.branches.any(branch => branch.label == :exact(number))
  )
}

fn any_has_exact(view: View, subject: Subject, number: Int) -> Bool {
  view.choices.any(
    other => other.subject() == subject
      and other.branches.any(branch => branch.label == :exact(number))
  )
}

// If a blank branch is listed, that already tells the translator where to look.
fn blank_faults(translation: View, source: View) -> List<Fault> {
  claim result.is_empty()
    == (has_only_source_blanks(translation, source)
      and shows_something_if_source_does(translation, source))

  branches = blank_branch_faults(translation, source)
  if branches.is_empty() { blank_message_faults(translation, source) } else { branches }
}

// Whether a reader can meet a blank branch only where the source has one in a choice of that
// subject.
spec fn has_only_source_blanks(translation: View, source: View) -> Bool {
  every choice in translation.choices {
    every branch in choice.branches {
      if translation.shows_blank(branch) {
        any other in source.choices {
          other.subject() == choice.subject()
            and any each in other.branches { source.shows_blank(each) }
        }
      }
    }
  }
}

fn blank_branch_faults(translation: View, source: View) -> List<Fault> {
  claim result.is_empty() == has_only_source_blanks(translation, source)

  var found = List<Fault>()
  for choice in translation.choices {
    for branch in choice.branches {
      if translation.shows_blank(branch)
          and not source.choices.any(
            other => other.subject() == choice.subject()
              and other.branches.any(each => source.shows_blank(each))
          ) {
        found.push_unique(:has_blank_branch(choice.name, branch.label.written()))
      }
    }
  }

  found
}

spec fn shows_something_if_source_does(translation: View, source: View) -> Bool {
  source.can_be_blank() or not translation.can_be_blank()
}

fn blank_message_faults(translation: View, source: View) -> List<Fault> {
  claim result.is_empty() == shows_something_if_source_does(translation, source)

  if translation.can_be_blank() and not source.can_be_blank() { [:can_show_nothing] } else { [] }
}

// Whether the translation always comes to each value and plural that the source always comes to.
// That goes for each label and number that the app may pass, too.
spec fn keeps_values(translation: View, source: View) -> Bool {
  every value in source.message.placeholders {
    translation.always_has(value, :nothing)
      or may_leave_out(value, translation, source)
      or every given in source.givens(value) {
        if source.always_has(value, given) { translation.always_has(value, given) }
      }
  }
}

// Whether a reader can come to each placeholder that a reader of the source can.
spec fn hides_no_placeholder(translation: View, source: View) -> Bool {
  every value in source.message.placeholders {
    if source.has(value) { translation.has(value) }
  }
}

// A value that the translation lacks altogether is left to `placeholder_faults`.
fn value_faults(translation: View, source: View) -> List<Fault> {
  claim if translation.message.placeholders == source.message.placeholders {
    result.is_empty()
      == (keeps_values(translation, source) and hides_no_placeholder(translation, source))
  }

  var found = List<Fault>()
  for value in source.message.placeholders {
    if not translation.message.placeholders.has(value) { continue }

    if not translation.has(value) and source.has(value) {
      found.push(:never_shows_placeholder(value))
    } else if not translation.always_has(value, :nothing)
        and not may_leave_out(value, translation, source)
        and source.givens(value).any(
          given => source.always_has(value, given) and not translation.always_has(value, given)
        ) {
      found.push(:sometimes_lacks_placeholder(value))
    }
  }

  found
}

fn is_count(value: Placeholder, view: View) -> Bool {
  not value.is_plural()
    and view.choices.any(choice => choice.name == value.name and choice.counting() is not none)
}

// A branch may put a count in words, as in "un fichier", and may have no need of a select.
fn may_leave_out(value: Placeholder, translation: View, source: View) -> Bool {
  value.is_select() or is_count(value, source) or is_count(value, translation)
}

spec fn quotes_only_if_source_does(translation: View, source: View) -> Bool {
  source.message.has_quotation or not translation.message.has_quotation
}

// Where the source has no need of a quotation, one is most likely a slip, as in `l'{a} d'hier`.
fn quotation_faults(translation: View, source: View) -> List<Fault> {
  claim result.is_empty() == quotes_only_if_source_does(translation, source)

  is_added = translation.message.has_quotation and not source.message.has_quotation
  if is_added { [:adds_quotation] } else { [] }
}

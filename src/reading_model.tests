// The model of what's wrong with a translation. It writes out every way in which a translation and
// its source can be read, and judges by those. It uses neither the program's parser nor its rules.
import ./drafts { Head, Language, Part, Value, counts_n, forks_in, has_quotation, placeholders_in }

// One thing that happens as a message is formatted.
pub type Step =
  | takes(head: Head, label: Text, is_blank: Bool)
  | offers(head: Head, labels: List<Text>)
  | shows_words
  | shows(Value)
  | shows_count(placeholder: Text)
  | comes_to(head: Head, placeholder: Text)

pub type Reading = List<Step>

pub fn readings(parts: [Part], language: Language, is_n_counted: Bool) -> List<Reading> {
  var so_far: List<Reading> = [[]]
  for part in parts {
    endings: List<Reading> = match part {
      :space(_) => [[]]
      :word(_) | :hash => [[:shows_words]]
      :value(value) => [[:shows(value.spelling(is_n_counted))]]
      :fork(fork) => fork.arms
        .filter(arm => language.can_take(fork.head, arm.label))
        .flat_map(arm => {
          step = Step.takes(fork.head, arm.label, arm.parts.all(inner => inner is :space(_)))
          var start: Reading = [
            :comes_to(fork.head, fork.placeholder()),
            :offers(fork.head, fork.labels()),
            step,
          ]
          if fork.shows_count(arm) { start.push(:shows_count(fork.count())) }
          readings(arm.parts, language, is_n_counted).map(rest => start + rest)
        })
    }

    so_far = so_far.flat_map(start => endings.map(end => start + end))
  }

  so_far
}

fn steps_in(all: [Reading]) -> Set<Step> { Set.of(all.flat_map(reading => reading)) }

fn placeholders_met(steps: Set<Step>) -> Set<Text> {
  var found = Set<Text>()
  for step in steps {
    match step {
      :shows(value) => found.add(value.written)
      :shows_count(placeholder) | :comes_to(_, placeholder) => found.add(placeholder)
      :takes(_, _, _) | :offers(_, _) | :shows_words => continue
    }
  }

  found
}

fn is_met_with(steps: Set<Step>, head: Head, label: Str) -> Bool {
  steps.any(step => step is :offers(met, labels) and met == head and labels.has(label))
}

fn is_met_without(steps: Set<Step>, head: Head, label: Str) -> Bool {
  steps.any(step => step is :offers(met, labels) and met == head and not labels.has(label))
}

// A value that the app may pass for the choices of one name and type. It's a select's label or an
// `=N`, or none for a number that isn't among the `listed` ones.
data Argument { head: Head, label: Text?, listed: List<Text> }

fn arguments_of(source: [Reading]) -> List<Argument> {
  steps = steps_in(source)
  var found = List<Argument>()
  for head in Head.all {
    listed: List<Text> = (if head.is_select() { "female male other" } else { "=0 =1" }).words()
      .map(label => "{label}")
      .filter(label => is_met_with(steps, head, label))
    for label in listed { found.push(Argument { head, label, listed }) }
    if not head.is_select() { found.push(Argument { head, label: none, listed }) }
  }

  found
}

// Whether a reader can be shown this, when the app passes that argument.
fn is_possible(reading: Reading, argument: Argument) -> Bool {
  for at, step in reading {
    :offers(head, labels) = step else continue
    :takes(_, taken, _) = reading[at + 1] else panic("a branch is taken after each offer")
    if head != argument.head { continue }

    is_right = match argument.label {
      none => not argument.listed.has(taken)
      some(label) if labels.has(label) => taken == label
      some(_) if head.is_select() => taken == "other"
      some(_) => not taken.starts_with("=")
    }

    if not is_right { return false }
  }

  true
}

fn is_lost(step: Step, translation: [Reading], source: [Reading]) -> Bool {
  source.all(reading => reading.has(step)) and translation.any(reading => not reading.has(step))
}

fn shows_nothing(reading: Reading) -> Bool {
  not reading.any(step => step is :shows_words | :shows(_))
}

pub fn branch_problems(translation: [Reading], source: [Reading]) -> Set<Text> {
  ours = steps_in(translation)
  theirs = steps_in(source)
  var problems = Set<Text>()
  for step in ours {
    if step is :takes(head, label, true)
        and not theirs.any(other => other is :takes(other_head, _, true) and other_head == head) {
      problems.add("has a blank branch \"{label}\" for \{{head.variable}}")
    }
  }

  // So far, only blank branches have been listed.
  if problems.is_empty() and translation.any(shows_nothing) and not source.any(shows_nothing) {
    problems.add("can show nothing at all")
  }

  is_n_counted = ours.union(theirs).any(step => step is :takes(:n_plural | :n_ordinal, _, _))
  var cases: List<(List<Reading>, List<Reading>)> = [(copy translation, copy source)]
  for argument in arguments_of(source) {
    cases.push(
      (
        translation.filter(reading => is_possible(reading, argument)),
        source.filter(reading => is_possible(reading, argument)),
      )
    )
  }

  unseen = placeholders_met(theirs).difference(placeholders_met(ours))
  for placeholder in unseen {
    problems.add("has the placeholder {placeholder} only where it's never shown")
  }

  for step in theirs {
    placeholder: Text = match step {
      :shows(:count | :number) if is_n_counted => continue
      :shows(value) => value.written
      :comes_to(head, written) if not head.is_select() => written
      else => continue
    }

    if not unseen.has(placeholder)
        and cases.any(((translated, original)) => is_lost(step, translated, original)) {
      problems.add("lacks the placeholder {placeholder} in some branches")
    }
  }

  for head in Head.all {
    for exact in ["=0", "=1"] {
      is_always_offered = theirs.any(step => step is :offers(met, _) and met == head)
        and not is_met_without(theirs, head, exact)
      if (is_always_offered and is_met_without(ours, head, exact))
          or (is_met_with(theirs, head, exact) and not is_met_with(ours, head, exact)) {
        problems.add("lacks the branch {exact} for \{{head.variable}}")
      }
    }
  }

  problems
}

table examples(language: Language, keyword: Str, form: Str) -> Str {
  :french | "plural"        | "one"  => "0, 1"
  :french | "selectordinal" | "one"  => "1"
  :czech  | "plural"        | "one"  => "1"
  :czech  | "plural"        | "few"  => "2, 3, 4"
  :czech  | "plural"        | "many" => "0.1, 0.2, 0.3, 0.4, 0.5"
  _       | _               | _      => ""
}

pub fn quotation_problems(translation: [Part], source: [Part]) -> List<Text> {
  if has_quotation(source) or not has_quotation(translation) { return [] }

  ["has an apostrophe that hides a brace or # (write '')"]
}

// The checks on the whole message, which count every branch, even one that's never shown.
fn whole_problems(translation: [Part], source: [Part], language: Language) -> List<Text> {
  ours = placeholders_in(translation)
  theirs = placeholders_in(source)
  var problems = theirs.difference(ours).map(each => "lacks the placeholder {each}")
    + ours.difference(theirs).map(each => "has the placeholder {each}, which the source doesn't")

  plurals = forks_in(translation).filter(fork => not fork.head.is_select())
  for fork in plurals {
    for form in language.labels(fork.head).words() {
      if fork.labels().has(form) { continue }
      hint = examples(language, fork.head.keyword, form)
      problems.push("lacks the plural form \"{form}\" for \{{fork.head.variable}}, as for {hint}")
    }
  }

  for fork in forks_in(source) {
    name = fork.head.variable
    for exact in ["=0", "=1"] {
      is_kept = plurals.any(other => other.head == fork.head and other.labels().has(exact))
      if fork.labels().has(exact) and not is_kept {
        problems.push("lacks the branch {exact} for \{{name}}")
      }
    }
  }

  problems + quotation_problems(translation, source)
}

// All that the work list should say is wrong with a translation, in alphabetical order.
pub fn expected_problems(
  translation: [Part],
  source: [Part],
  language: Language,
  source_language: Language,
) -> List<Text> {
  var problems = branch_problems(
    readings(translation, language, counts_n(translation)),
    readings(source, source_language, counts_n(source)),
  )

  for problem in whole_problems(translation, source, language) {
    problems.add(problem)

    // A placeholder that's absent altogether is listed just as lacking.
    if problem.strip_prefix("lacks the placeholder ") is some(placeholder) {
      problems.swap_remove("has the placeholder {placeholder} only where it's never shown")
    }
  }

  problems.keys().sorted()
}

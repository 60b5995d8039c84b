// A language's plural rules, in the syntax of Unicode's CLDR (UTS 35, part 3), such as
//
//     few: v = 0 and i % 10 = 2..4 and i % 100 != 12..14
import scan
import ./message { Counting, Form }

// The rules for one way of counting. A number takes the first form whose condition it meets.
pub type Rules { rules: List<Rule> }

type Rule { form: Form, written: Text, alternatives: List<List<Relation>> }

type Relation { operand: Operand, modulus: Modulus?, is_negated: Bool, ranges: List<(Int, Int)> }

type Modulus = Int where it > 0

type Operand =
  | n  // the number itself
  | i  // its whole part
  | v  // how many digits follow the point
  | w  // the same, without trailing zeros
  | f  // those digits as a number
  | t  // the same, without trailing zeros
  | c  // the exponent in a compact number, such as 1.2M
  | e  // an older name for c

pub fn Rules.only_other() -> Rules { Rules { rules: [] } }

pub data BadRule { reason: Text }

spec fn Rule.is_read_from(self, conditions: Map<Text, Text>) -> Bool {
  conditions.get(@form.name) is some(condition) and @written == condition.cut('@').0.trim()
}

// Whether there's a rule for just the forms that are listed, each with that form's own condition.
pub spec fn Rules.are_read_from(self, conditions: Map<Text, Text>) -> Bool {
  (every rule in @rules { rule.is_read_from(conditions) }) and every name, _ in conditions {
    name == "other" or any rule in @rules { rule.form.name == name }
  }
}

// Takes each form's name and condition. `other` has no condition, and needn't be listed.
pub fn parse(conditions: Map<Text, Text>) -> Rules {
  claim if succeeds { result.are_read_from(conditions) }

  var rules = List<Rule>()
  for name, condition in conditions {
    invariant every rule in rules { rule.is_read_from(conditions) }
    invariant every each, _ in conditions {
      _rest.has(each) or each == "other" or any rule in rules { rule.form.name == each }
    }

    form = Form.from_name(name)
      else fail BadRule { reason: "{name} isn't zero, one, two, few, many or other" }

    // CLDR's own files follow each condition with examples, as in "@integer 2~4".
    written = condition.cut('@').0.trim()
    if form == :other {
      if not written.is_empty() { fail BadRule { reason: "other can't have a condition" } }
      continue
    }

    alternatives = parse_condition(written) catch e {
      fail BadRule { reason: "{name}: {e.message}, at character {e.column}" }
    }

    rules.push(Rule { form, written, alternatives })
  }

  rules.sort_by(rule => Int(rule.form))
  Rules { rules }
}

fn parse_condition(written: Str) -> List<List<Relation>> {
  var input = scan.new(written), alternatives = List<List<Relation>>()
  loop {
    var relations: List<Relation> = [read_relation(edit input)]
    while input.eat_keyword("and", letters) { relations.push(read_relation(edit input)) }
    alternatives.push(relations)
    if not input.eat_keyword("or", letters) { break }
  }

  input.expect_end()
  alternatives
}

const letters = ascii_set_where(c => c is 'a'..='z')
const digits = ascii_set("0123456789")

fn read_relation(edit input: scan.Scanner) -> Relation {
  name: Text = input.eat_word(letters)
  operand = Operand.from_name(name) else fail input.error("expected n, i, v, w, f, t, c or e")
  var modulus: Modulus? = none
  if input.eat_token("%") {
    modulus = Modulus.of(read_number(edit input))
    if modulus is none { fail input.error("can't divide by 0") }
  }

  is_negated = input.eat_token("!=")
  if not is_negated { input.expect_token("=") }

  var ranges = List<(Int, Int)>()
  loop {
    low = read_number(edit input)
    high = if input.eat_token("..") { read_number(edit input) } else { low }
    if high < low { fail input.error("the range runs backward") }
    ranges.push((low, high))
    if not input.eat_token(",") { return Relation { operand, modulus, is_negated, ranges } }
  }
}

fn read_number(edit input: scan.Scanner) -> Int {
  number = input.eat_word(digits).to_int()
  number else fail input.error("expected a whole number")
}

// The forms that a plural in this language has to have.
pub fn Rules.forms(self) -> List<Form> {
  claim result.has(:other)
  claim every form: Form { result.has(form) == @has_form(form) }

  var forms = @rules.map(rule => rule.form)
  forms.push(:other)
  forms
}

pub fn Rules.has_form(self, form: Form) -> Bool {
  form == :other or @rules.any(rule => rule.form == form)
}

// Whether these are the rules' conditions, with none left out, added or put under another form.
pub spec fn Rules.are_written_as(self, conditions: Map<Text, Text>) -> Bool {
  (every rule in @rules { conditions.has(rule.form.name) })
    and every name, condition in conditions {
      any rule in @rules { rule.form.name == name and rule.written == condition }
    }
}

// Each form's name and condition, as `parse` takes them.
pub fn Rules.conditions(self) -> Map<Text, Text> {
  claim @are_written_as(result)

  Map.of(@rules, rule => (rule.form.name, rule.written))
}

// A number as it's shown. 1 and 1.0 differ, as in "1 mile" and "1.0 miles".
data Number { whole: Int, tenths: Int? = none }

Number is Shown {
  fn text(self) -> Text {
    if @tenths is some(digit) { "{@whole}.{digit}" } else { "{@whole}" }
  }
}

// Returns none for a value that isn't whole, since no range holds one.
fn Number.value_of(self, operand: Operand) -> Int? {
  fraction = @tenths else 0
  match operand {
    :n => if fraction == 0 { @whole } else { none }
    :i => @whole
    :v => if @tenths is none { 0 } else { 1 }
    :w => if fraction == 0 { 0 } else { 1 }
    :f | :t => fraction
    :c | :e => 0
  }
}

fn Relation.holds_for(self, number: Number) -> Bool {
  value = number.value_of(@operand) else return @is_negated
  reduced = if @modulus is some(modulus) { value % modulus } else { value }
  @ranges.any(((low, high)) => low <= reduced <= high) != @is_negated
}

fn Rules.form_of(self, number: Number) -> Form {
  rule = @rules.first_where(
    rule => rule.alternatives.any(
      relations => relations.all(relation => relation.holds_for(number))
    )
  )
  rule?.form else :other
}

const example_count = 5

// A few numbers that take this form, to show a translator what it's for. Fractions are given only
// for a form that no whole number takes.
pub fn Rules.examples(self, form: Form) -> List<Text> {
  wholes = List.filled_by(200, whole => Number { whole })
    + [1000, 10_000, 100_000, 1_000_000].map(whole => Number { whole })
  var found = wholes.filter(number => @form_of(number) == form)
  if found.is_empty() {
    fractions = List.filled_by(30, at => Number { whole: (at + 1) / 10, tenths: (at + 1) % 10 })
    found = fractions.filter(number => @form_of(number) == form)
  }

  found.first_items(example_count).map(number => "{number}")
}

// One language's rules for both ways of counting.
pub data Grammar { cardinal: Rules, ordinal: Rules }

pub fn Grammar.rules(self, counting: Counting) -> read Rules {
  match counting {
    :cardinal => @cardinal
    :ordinal => @ordinal
  }
}

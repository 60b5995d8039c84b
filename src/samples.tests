// Languages and generated message texts, for the tests of several modules.
import ./plural_rules { Grammar, Rules }

// Put side by side at random, these make both good messages and most kinds of bad one.
pub table Fragment | text: Str {
  word             | "Save"
  space            | " "
  accented         | "é日"
  apostrophe       | "'"
  quotation        | "'\{a}'"
  hash             | "#"
  open             | "\{"
  close            | "}"
  value            | "\{name}"
  styled           | "\{ rate ,number, percent }"
}

pub type Sample =
  | fragment(Fragment)
  | plural(one: List<Sample>, other: List<Sample>)
  | select(female: List<Sample>, other: List<Sample>)

pub fn sample_text(samples: [Sample]) -> Text {
  samples
    .map(sample => match sample {
      :fragment(fragment) => "{fragment.text}"
      :plural(one, other) => "\{n, plural, one \{{sample_text(one)}} other\{{sample_text(other)}}}"
      :select(female, other) =>
        "\{who,select,female \{{sample_text(female)}}\nother \{{sample_text(other)}} }"
    })
    .join("")
}

fn rules_of(conditions: [(Text, Text)]) -> Rules {
  plural_rules.parse(Map.of_pairs(conditions)) catch e { panic("{e.reason}") }
}

pub fn french() -> Grammar {
  Grammar { cardinal: rules_of([("one", "i = 0,1")]), ordinal: rules_of([("one", "n = 1")]) }
}

pub fn czech() -> Grammar {
  cardinal =
    rules_of([("one", "i = 1 and v = 0"), ("few", "i = 2..4 and v = 0"), ("many", "v != 0")])
  Grammar { cardinal, ordinal: rules_of([]) }
}

pub fn japanese() -> Grammar { Grammar { cardinal: rules_of([]), ordinal: rules_of([]) } }

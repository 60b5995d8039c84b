// Generated message texts, for the tests of several modules.

// Put side by side at random, these make both good messages and most kinds of bad one.
pub table Fragment | text: Str {
  word             | "Save"
  space            | " "
  accented         | "é日"
  apostrophe       | "'"
  quotation        | "'\{a}'"
  hash             | "#"
  open             | "\{"
  close            | "}"
  value            | "\{name}"
  styled           | "\{ rate ,number, percent }"
}

pub type Sample =
  | fragment(Fragment)
  | plural(one: List<Sample>, other: List<Sample>)
  | select(female: List<Sample>, other: List<Sample>)

pub fn sample_text(samples: [Sample]) -> Text {
  samples
    .map(sample => match sample {
      :fragment(fragment) => "{fragment.text}"
      :plural(one, other) => "\{n, plural, one \{{sample_text(one)}} other\{{sample_text(other)}}}"
      :select(female, other) =>
        "\{who,select,female \{{sample_text(female)}}\nother \{{sample_text(other)}} }"
    })
    .join("")
}

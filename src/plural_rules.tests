fn examples_in(conditions: [(Text, Text)]) -> Text {
  rules = parse(Map.of_pairs(conditions))
  rules.forms().map(form => "{form.name}: {rules.examples(form).join(" ")}").join("; ")
}

fn mistake_in(name: Str, condition: Str) -> Text {
  _ = parse(Map.of_pairs([(name, condition)])) catch e { return e.reason }
  "none"
}

test "Japanese has only the form other" { expect examples_in([]) == "other: 0 1 2 3 4" }

test "French has a form for millions" {
  expect examples_in([
    ("many", "e = 0 and i != 0 and i % 1000000 = 0 and v = 0 or e != 0..5"),
    ("one", "i = 0,1"),
  ]) == "one: 0 1; many: 1000000; other: 2 3 4 5 6"
}

test "Polish uses other only for fractions" {
  expect examples_in([
    ("one", "i = 1 and v = 0"),
    ("few", "v = 0 and i % 10 = 2..4 and i % 100 != 12..14"),
    (
      "many",
      "v = 0 and i != 1 and i % 10 = 0..1 or v = 0 and i % 10 = 5..9 or v = 0 and i % 100 = 12..14",
    ),
  ]) == "one: 1; few: 2 3 4 22 23; many: 0 5 6 7 8; other: 0.1 0.2 0.3 0.4 0.5"
}

test "in Lithuanian, a fraction is in no range of n" {
  expect examples_in([
    ("one", "n % 10 = 1 and n % 100 != 11..19"),
    ("few", "n % 10 = 2..9 and n % 100 != 11..19"),
    ("many", "f != 0"),
  ]) == "one: 1 21 31 41 51; few: 2 3 4 5 6; many: 0.1 0.2 0.3 0.4 0.5; other: 0 10 11 12 13"
}

test "each operand reads its own part of a number" {
  expect examples_in([("one", each("w = 1", "v = 1"))])
    == "one: 0.1 0.2 0.3 0.4 0.5; other: 0 1 2 3 4"
  expect examples_in([("one", each("f = 3", "t = 3"))]) == "one: 0.3 1.3 2.3; other: 0 1 2 3 4"
  expect examples_in([("one", "v = 1 and w = 0")]) == "one: 1.0 2.0 3.0; other: 0 1 2 3 4"
  expect examples_in([("one", each("c = 6", "e = 6"))]) == "one: ; other: 0 1 2 3 4"
}

test "rules can be pasted from CLDR with their examples" {
  rules = parse(Map.of_pairs([("one", "n = 1 @integer 1"), ("other", " @integer 0, 2~16")]))
  expect rules.conditions() == Map.of_pairs([("one", "n = 1")])
}

test "a bad rule is explained" {
  expect mistake_in("some", "n = 1") == "some isn't zero, one, two, few, many or other"
  expect mistake_in("other", "n = 1") == "other can't have a condition"
  expect mistake_in("one", "") == "one: expected n, i, v, w, f, t, c or e, at character 1"
  expect mistake_in("one", "n % 0 = 1") == "one: can't divide by 0, at character 6"
  expect mistake_in("one", "n = 4..2") == "one: the range runs backward, at character 9"
  expect mistake_in("one", "n = 1,") == "one: expected a whole number, at character 7"
  expect mistake_in("one", each("n > 1", "n = 1 n = 2", "n = 1 or")) != "none"
}

test "any condition is read or refused" (condition: Text) { _ = mistake_in("one", condition) }

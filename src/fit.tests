import ./samples { czech, french, japanese }

fn verdict(source: Str, translation: Str, grammar: Grammar = french()) -> Text {
  found = faults(message.parse(translation), message.parse(source), grammar)
  found.map(fault => fault.explain(grammar)).join("; ")
}

const files = `{n, plural, one {# file} other {# files}}`

test "placeholders may be moved and repeated" {
  expect verdict(`{a} to {b}`, `{b} de { a }, {b}`) == ""
}

test "placeholders may not be lost, added, renamed or given another format" {
  expect verdict(`Hi {name}`, "Salut") == `lacks the placeholder {name}`
  expect verdict("Hi", `Salut {nom}`) == `has the placeholder {nom}, which the source doesn't`
  expect verdict(`{name}`, `{Name}`)
    == `lacks the placeholder {name}; has the placeholder {Name}, which the source doesn't`
  expect verdict(`{p, number, percent}`, `{p, number}`).starts_with("lacks the placeholder")
  expect verdict(`{name}`, `'{name}'`) == `lacks the placeholder {name}`
}

test "a plural has to keep its choice, its count and its offset" {
  expect verdict(files, `{n} fichiers`) == `lacks the placeholder {n, plural}`
  expect verdict(files, `{n, plural, one {un} other {des}}`) == `lacks the placeholder {n}`
  expect verdict(files, `{n, plural, one {un} other {{n}}}`) == ""
  expect verdict(files, `{n, plural, offset:1 one {#} other {#}}`) != ""
}

test "the forms that are needed are those of the translation's language" {
  expect verdict(files, `{n, plural, other {#}}`, japanese()) == ""
  expect verdict(files, files, japanese()) == ""
  expect verdict(files, `{n, plural, one {#} many {#} other {#}}`, czech())
    == `lacks the plural form "few" for {n}, as for 2, 3, 4`
  expect verdict(files, `{n, plural, =1 {#} other {#}}`)
    == `lacks the plural form "one" for {n}, as for 0, 1`
}

test "an ordinal has its own forms" {
  place = `{n, selectordinal, other {#.}}`
  expect verdict(place, place, czech()) == ""
  expect verdict(place, place, french()) == `lacks the plural form "one" for {n}, as for 1`
}

test "every plural needs its forms, even in one branch of a select" {
  source = `{g, select, male {` + files + `} other {` + files + "}}"
  expect verdict(source, `{g, select, male {{n, plural, other {#}}} other {` + files + "}}")
    == `lacks the plural form "one" for {n}, as for 0, 1`
}

test "a select keeps its labels" {
  expect verdict(`{g, select, male {} other {}}`, `{g, select, other {} male {}}`) == ""
  expect verdict(`{g, select, male {} other {}}`, `{g, select, homme {} other {}}`) != ""
}

test "an exact branch may be added, but not lost" {
  with_zero = `{n, plural, =0 {none} one {#} other {#}}`
  expect verdict(files, with_zero) == ""
  expect verdict(with_zero, files) == `lacks the branch =0 for {n}`
}

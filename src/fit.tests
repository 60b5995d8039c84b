import ./samples { czech, french, japanese }

fn verdict(source: Str, translation: Str, grammar: Grammar = french()) -> Text {
  (translated, original) = (message.parse(translation), message.parse(source))
  source_grammar = french()
  found = faults(View(translated, grammar), View(original, source_grammar))
  found.map(fault => fault.explain(grammar)).join("; ")
}

const files = `{n, plural, one {# file} other {# files}}`
const hides = "has an apostrophe that hides a brace or # (write '')"

test "placeholders may be moved and repeated" {
  expect verdict(`{a} to {b}`, `{b} de { a }, {b}`) == ""
}

test "placeholders may not be lost, added, renamed or given another format" {
  expect verdict(`Hi {name}`, "Salut") == `lacks the placeholder {name}`
  expect verdict("Hi", `Salut {nom}`) == `has the placeholder {nom}, which the source doesn't`
  expect verdict(`{name}`, `{Name}`)
    == `lacks the placeholder {name}; has the placeholder {Name}, which the source doesn't`
  expect verdict(`{p, number, percent}`, `{p, number}`).starts_with("lacks the placeholder")
  expect verdict(`{name}`, `'{name}'`) == `lacks the placeholder {name}; ` + hides
}

test "a plural has to keep its choice, its count and its offset" {
  expect verdict(files, `{n} fichiers`) == `lacks the placeholder {n, plural}`
  expect verdict(files, `{n, plural, one {un} other {des}}`) == `lacks the placeholder {n}`
  expect verdict(files, `{n, plural, one {un} other {{n}}}`) == ""
  expect verdict(files, `{n, plural, offset:1 one {#} other {#}}`) != ""
}

test "the forms that are needed are those of the translation's language" {
  expect verdict(files, `{n, plural, other {#}}`, japanese()) == ""
  expect verdict(files, files, japanese()) == ""
  expect verdict(files, `{n, plural, one {#} many {#} other {#}}`, czech())
    == `lacks the plural form "few" for {n}, as for 2, 3, 4`
  expect verdict(files, `{n, plural, =1 {#} other {#}}`)
    == `lacks the plural form "one" for {n}, as for 0, 1`
}

test "an ordinal has its own forms" {
  place = `{n, selectordinal, other {#.}}`
  expect verdict(place, place, czech()) == ""
  expect verdict(place, place, french()) == `lacks the plural form "one" for {n}, as for 1`
}

test "every plural needs its forms, even in one branch of a select" {
  source = `{g, select, male {` + files + `} other {` + files + "}}"
  expect verdict(source, `{g, select, male {{n, plural, other {#}}} other {` + files + "}}")
    == `lacks the plural form "one" for {n}, as for 0, 1`
}

test "a select keeps its labels" {
  expect verdict(`{g, select, male {} other {}}`, `{g, select, other {} male {}}`) == ""
  expect verdict(`{g, select, male {} other {}}`, `{g, select, homme {} other {}}`) != ""
}

test "an exact branch may be added, but not lost" {
  with_zero = `{n, plural, =0 {none} one {#} other {#}}`
  expect verdict(files, with_zero) == ""
  expect verdict(with_zero, files) == `lacks the branch =0 for {n}`
}

test "a branch is blank if it has nothing but white space" {
  blank = each("", " ", "\n\t", "\u{a0}\u{3000}")
  expect verdict(files, `{n, plural, =00 {` + blank + `} one {#} other {#}}`)
    == `has a blank branch "=0" for {n}`

  filled = each(".", " # ", `{n}`, "''", `{n, plural, one {#} other {#}}`)
  expect verdict(files, `{n, plural, one {` + filled + `} other {#}}`) == ""
  expect verdict(files, `{n, plural, one {'#'} other {#}}`) == hides
}

test "a blank is allowed if the source has one in a choice of that name and type" {
  suffix = `file{n, plural, one {} other {s}}`
  expect verdict(suffix, `mot{n, plural, =0 {} one {a} other {}}`) == ""
  expect verdict(suffix, `{n, plural, =0 {} one {a} other {}}`) == "can show nothing at all"
  expect verdict(
    suffix + `{m, plural, one {a} other {b}}{n, selectordinal, one {a} other {b}}`,
    suffix + `{m, plural, one {} other {b}}{n, selectordinal, one {a} other {}}`,
  ) == `has a blank branch "one" for {m}; has a blank branch "other" for {n}`
}

test "a blank is reported once for each name and label" {
  expect verdict(
    files + `{n, selectordinal, one {#} other {#}}`,
    `{n, plural, one {} other {#}}`.repeat(2) + `{n, selectordinal, one {} other {#}}`,
  ) == `has a blank branch "one" for {n}`
}

test "a blank that its language never shows is neither a fault nor an excuse" {
  blank_one = `{n, plural, one {} other {#}}`
  expect verdict(files, blank_one, japanese()) == ""
  expect verdict(files, `{n, plural, one {#} few {` + blank_one + `} other {#}}`) == ""
  expect verdict(
    `{n, plural, one {#} few {} other {#}}`,
    `{n, plural, one {#} few {} many {#} other {#}}`,
    czech(),
  ) == `has a blank branch "few" for {n}`
}

test "a value that the source always shows can't be lost from a branch" {
  value = each(`{who}`, `{g}`, `{size, number}`, `{day, date, short}`, `{at, time}`)
  expect verdict(
    value + `{g, select, female {a} other {b}}`,
    `{g, select, female {` + value + `} other {b}}`,
  ) == "lacks the placeholder {value} in some branches"
}

test "a value may move into or out of the branches" {
  inside = `{n, plural, one {{who} #} other {{who} #}}`
  expect verdict(inside, `{who}` + files) == ""
  expect verdict(`{who}` + files, inside) == ""
}

test "a value that the source only sometimes shows may be in any branch" {
  expect verdict(`{n, plural, one {{who}} other {#}}`, `{n, plural, one {#} other {{who}}}`) == ""
}

test "two choices are independent, even if they have one name" {
  split = `{n, plural, one {{who}} other {#}}{n, plural, one {#} other {{who}}}`
  expect verdict(`{who}` + files, split) == `lacks the placeholder {who} in some branches`
  expect verdict(split, `{n, plural, one {{who}} other {#}}`) == ""
}

test "a count may be left out of a branch, however it's written" {
  count = each(`{n}`, `{n, number}`, `{n, number, integer}`)
  keyword = each("plural", "selectordinal")
  expect verdict(
    count + "\{n, {keyword}, " + `one {file} other {files}}`,
    "\{n, {keyword}, " + `one {un fichier} other {` + count + "}}",
  ) == ""
}

test "a value that's absent is reported once, and one that's never shown is lost" {
  expect verdict(`{who}` + files, files) == `lacks the placeholder {who}`
  expect verdict(`{who}` + files, `{n, plural, one {{who}} other {#}}`, japanese())
    == `has the placeholder {who} only where it's never shown`
}

test "a source's branch that's never shown doesn't excuse a lost value" {
  expect verdict(
    `{n, plural, one {{who}} few {#} other {{who}}}`,
    `{n, plural, one {{who}} other {#}}`,
  ) == `lacks the placeholder {who} in some branches`
}

const with_none = `{n, plural, =0 {none} one {#} other {#}}`

test "an exact branch that all of the source's choices have is needed in all" {
  expect verdict(with_none, with_none + files + files) == `lacks the branch =0 for {n}`
  expect verdict(with_none + with_none, with_none) == ""
}

test "an exact branch that only some of the source's choices have is needed once" {
  expect verdict(with_none + files, files + files + with_none) == ""
  expect verdict(with_none + files, files + files) == `lacks the branch =0 for {n}`
}

test "a plural and an ordinal of one name each have their own exact branches" {
  place = `{n, selectordinal, one {#} other {#}}`
  expect verdict(with_none + place, with_none + place) == ""
  expect verdict(with_none + place, files + `{n, selectordinal, =0 {none} one {#} other {#}}`)
    == `lacks the branch =0 for {n}`
}

test "a plural's exact branch never stands in for an ordinal's, nor the other way round" {
  place = `{n, selectordinal, one {#} other {#}}`
  no_place = `{n, selectordinal, =0 {none} one {#} other {#}}`
  expect verdict(with_none + files + place, files + no_place) == `lacks the branch =0 for {n}`
  expect verdict(no_place + place + files, place + with_none) == `lacks the branch =0 for {n}`
}

test "a plural that's never shown neither needs an exact branch nor excuses its loss" {
  hiding = `{n, plural, =0 {none} one {#} few {` + files + `} other {#}}`
  expect verdict(with_none, hiding) == ""
  expect verdict(hiding, with_none + files) == `lacks the branch =0 for {n}`
}

test "what only some of the source's branches have has to be where it can be shown" {
  hidden = `{n, plural, one {#} few {{who}` + with_none + `} other {#}}`
  expect verdict(`{n, plural, one {{who}} other {#}}`, hidden)
    == `has the placeholder {who} only where it's never shown`
  expect verdict(`{n, plural, one {{who}} other {#}}` + with_none, hidden)
    == `lacks the branch =0 for {n}; has the placeholder {who} only where it's never shown`
}

test "a count, however it's written, or a choice has to be where it can be shown" {
  expect verdict(files, `{n, plural, one {{n, number}} other {ファイル}}`, japanese())
    == `has the placeholder {n} only where it's never shown`

  others = `{n, plural, offset:1 one {a} other {#}}`
  expect verdict(others, `{n, plural, offset:1 one {#} other {a}}`, japanese())
    == `has the placeholder {n, #} only where it's never shown`

  gendered = `{n, plural, one {{g, select, female {a} other {b}}} other {#}}`
  expect verdict(gendered, gendered, japanese())
    == `has the placeholder {g, select, female other} only where it's never shown`
}

test "what the source never shows needn't be shown" {
  hidden = `{n, plural, one {#} few {{who}` + with_none + `} other {#}}`
  expect verdict(hidden, hidden) == ""
}

test "a form is checked even if an =N takes all of its numbers" {
  source = `{n, plural, one {{who}} other {{who} #}}`
  expect verdict(source, `{n, plural, =0 {{who}} =1 {{who}} one {a} other {{who} #}}`) == lost_who
}

const from_who = `{n, plural, =0 {No files} one {# from {who}} other {# from {who}}}`
const lost_who = `lacks the placeholder {who} in some branches`

test "a value that the source has in all but its =0 can't be lost from a form, or quoted" {
  (rest, problems) =
    each<(Text, Text)>(("# fichiers", lost_who), (`# d'{who} qu'on a`, "{lost_who}; {hides}"))
  expect verdict(from_who, `{n, plural, =0 {Aucun} one {# de {who}} other {` + rest + "}}")
    == problems
}

test "a choice that hasn't the given branch takes other, or any form" {
  her = `{g, select, female {{who}} other {a}}`
  expect verdict(her, her + `{g, select, female {a} other {b}}`) == ""
  expect verdict(
    her + `{g, select, male {a} other {b}}`,
    `{g, select, female {a} other {b}}{g, select, male {a} other {{who}}}`,
  ) == ""

  source = `{n, plural, =0 {{who}} one {#} other {#}}` + files
  expect verdict(source, with_none + `{n, plural, =1 {a} one {{who}} other {{who}}}`) == ""
  expect verdict(source, with_none + `{n, plural, one {a} other {{who}}}`) == lost_who
}

test "a value is given for one name and type at a time" {
  nested = `{g, select, female {{n, plural, =0 {{who}} one {#} other {#}}} other {a}}`
  moved = `{g, select, female {{n, plural, =0 {a} one {{who}} other {#}}} other {a}}`
  expect verdict(nested, moved) == ""

  expect verdict(
    from_who + `{n, selectordinal, =0 {a} one {b} other {c}}`,
    with_none + `{n, selectordinal, =0 {a} one {{who}} other {{who}}}`,
  ) == lost_who
}

test "an =N that the source never shows is one of the other numbers" {
  hidden = `few {{n, plural, =1 {a} one {#} other {#}}}`
  expect verdict(
    `{n, plural, =0 {a} one {{who}} ` + hidden + ` other {{who}}}`,
    `{n, plural, =0 {a} =1 {b} one {{who}} other {{who} #}}`,
  ) == lost_who
}

const for_each_gender = `{g, select, female {` + with_none + `} other {` + with_none + "}}"

test "a plural that the source always comes to can't be lost from a branch" {
  expect verdict(for_each_gender, `{g, select, female {` + with_none + `} other {TODO}}`)
    == `lacks the placeholder {n, plural} in some branches`

  place = `{n, selectordinal, offset:1 one {a} other {b}}`
  expect verdict(
    `{g, select, female {` + place + `} other {a}}`,
    `{g, select, female {a} other {` + place + "}}",
  ) == `lacks the placeholder {n, selectordinal, offset:1} in some branches`
}

test "a select may be left out of a branch, and a count may be moved into one" {
  inner = `{g, select, female {Elle en a #} other {Il en a #}}`
  expect verdict(for_each_gender, `{n, plural, =0 {0} one {#} other {` + inner + "}}") == ""
}

const suffixed = `{n} file{n, plural, one {} other {s}}`

test "a blank ending in the source doesn't allow a blank message" {
  space = each("", " ", "\u{a0}")
  expect verdict(suffixed, space + `{n, plural, one {} other {# fichiers}}` + space)
    == "can show nothing at all"
  expect verdict(suffixed, `{n, plural, one {{n, plural, one {a} other { }}} other {#}}`)
    == "can show nothing at all"
  expect verdict(suffixed, `{n, plural, one {} other {#}}{n, plural, one {#} other {}}`)
    == "can show nothing at all"

  filled = each(".", "''", "#", `{n}`, `{n, plural, one {#} other {a}}`)
  expect verdict(suffixed, `{n, plural, one {} other {# fichiers}}` + filled) == ""
}

test "a translation may show nothing only if its source can, in its own language" {
  blank_one = `{n, plural, one {} other {#}}`
  expect verdict(`{n, plural, =0 {} one {#} other {#}}`, `{n, plural, =0 {a} one {} other {#}}`)
    == ""
  expect verdict(suffixed, blank_one, japanese()) == ""
  expect verdict(`{n, plural, one {a} few {} other {` + suffixed + "}}", blank_one)
    == "can show nothing at all"
}

test "showing nothing isn't listed beside a blank branch" {
  other = `{m, plural, one {a} other {b}}`
  expect verdict(suffixed + other, `{n, plural, one {} other {#}}{m, plural, one {} other {b}}`)
    == `has a blank branch "one" for {m}`
}

test "a quotation counts even where it's never shown, in either message" {
  hidden = `{n, plural, one {#} few {'#'} other {#}}`
  expect verdict(files, hidden) == hides
  expect verdict(hidden, files + "'}'") == ""
}

test "an apostrophe before a # that isn't the count is no quotation" {
  in_select = `{n, plural, one {#} other {{g, select, other {l'# d'hier}}}}`
  expect verdict(files + `{g, select, other {a}}`, in_select + "l'# d'hier") == ""
}

test "printf's placeholders and markup may be lost" {
  expect verdict("Hello, <b>%s</b>", "Bonjour") == ""
}

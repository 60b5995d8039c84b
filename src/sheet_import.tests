import ./catalog { Source }
import ./message
import ./samples { french }

const today = `Hi, {name}`
const older = `Hello, {name}`
const salut = `Salut, {name}`
const bonjour = `Bonjour, {name}`

// The source has just the key "a".
fn settle_row(existing: Translation?, row: Row, key: Text = "a") -> Outcome {
  sources: Map<Text, Source> = Map.of_pairs([("a", Source { message: message.parse(today) })])
  catalog = Catalog { tag: "en", grammar: french(), sources, out_of_date: each(:ship, :pass_over) }
  var locale = Locale { tag: "fr", grammar: french(), translations: Map() }
  if existing is some(translation) { locale.translations[key] = translation }
  settle(catalog, locale, Map.of_pairs([(key, row)]))
}

fn expect_unchanged(outcome: Outcome) {
  expect outcome.remarks(french()).is_empty()
  expect outcome.summary() == "0 saved, 0 refused, 1 unchanged"
}

fn expect_refused(outcome: Outcome, lines: [Text]) {
  expect outcome.remarks(french()) == lines
  expect outcome.summary() == "0 saved, 1 refused, 0 unchanged"
}

test "a blank translation changes nothing, even if its key has gone" {
  row = Row { source: older, current: "?", translation: each("", " \n", "\u{a0}") }
  expect_unchanged(settle_row(none, row, key: each("a", "gone")))
}

test "a key that has gone is refused, even if the project has this very translation" {
  row = Row { source: today, current: salut, translation: salut }
  expect_refused(settle_row(Translation(salut, today), row, key: "two\nlines"), [
    `"two\nlines": refused: no longer in the source`,
  ])
}

test "a row that doesn't fit today's source is refused, with each problem" {
  row = Row { source: `Hi, {nom}`, current: "?", translation: `Salut, {nom}` }
  expect_refused(settle_row(each(none, Translation(row.translation, row.source)), row), [
    `"a": refused: lacks the placeholder {name}`,
    `"a": refused: has the placeholder {nom}, which the source doesn't`,
  ])
}

test "a row that has been imported already is unchanged" {
  source: Text = each(today, older)
  row = Row { source, current: each("", bonjour), translation: salut }
  expect_unchanged(settle_row(Translation(salut, source), row))
}

test "a text that the sheet didn't show is kept, even if it's broken or out of date" {
  (existing, current) = each<(Translation?, Text)>(
    (Translation(bonjour, today), ""),
    (Translation(bonjour, none), bonjour + " "),
    (Translation("Cassé", today), ""),
    (Translation(salut, "Hey"), bonjour),
    (none, bonjour),
  )
  row = Row { source: each(today, older), current, translation: salut }
  expect_refused(settle_row(existing, row), [`"a": refused: changed since the sheet was made`])
}

test "a finished translation isn't replaced by one of another source text" {
  row = Row { source: older, current: bonjour, translation: each(salut, bonjour) }
  expect_refused(settle_row(Translation(bonjour, today), row), [
    `"a": refused: made from another source text`,
  ])
}

test "a row of another source text replaces an unfinished translation, and is out of date" {
  existing: Translation? =
    each(none, Translation("Cassé", today), Translation(bonjour, older), Translation(salut, none))
  outcome = settle_row(existing, Row {
    source: older,
    current: existing?.written() else "",
    translation: salut,
  })

  expect outcome.saved["a"] == Translation(salut, made_from: older)
  expect outcome.remarks(french()) == [`"a": saved, but out of date`]
  expect outcome.summary() == "1 saved, 0 refused, 0 unchanged"
}

test "a row of today's source replaces or confirms the text that it showed" {
  existing = each(Translation(bonjour, today), Translation(salut, older), Translation(salut, none))
  outcome =
    settle_row(existing, Row { source: today, current: existing.written(), translation: salut })
  expect outcome.saved["a"] == Translation(salut, made_from: today)
  expect outcome.remarks(french()).is_empty()
}

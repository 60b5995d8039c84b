import ./catalog { OutOfDate, Translation }
import ./samples { french }
import ./message

const greeting = `Hello, {name}`

fn catalog_of(keys: [Text], out_of_date: OutOfDate = :ship) -> Catalog {
  source = Source { message: message.parse(greeting) }
  Catalog { tag: "en", grammar: french(), sources: Map.of(keys, key => (key, source)), out_of_date }
}

fn locale_of(tag: Str, texts: [(Text, Text)], made_from: Text? = greeting) -> Frozen<Locale> {
  translations = Map.of(texts, ((key, text)) => (key, Translation(text, made_from)))
  Frozen.of(Locale { tag, grammar: french(), translations })
}

fn origins(catalog: Catalog, chain: [Frozen<Locale>]) -> Text {
  select(catalog, chain).map((key, entry) => "{key}:{entry.locale}").join(" ")
}

test "Canadian French falls back to French, and then to English" {
  canadian = locale_of("fr-CA", [("a", `Allô, {name}`), ("gone", "Parti")])
  standard = locale_of("fr", [("b", `Salut, {name}`), ("a", `Bonjour, {name}`)])
  expect select(catalog_of(["a", "b", "c"]), [canadian, standard]) == Map.of_pairs([
    ("a", Entry { text: `Allô, {name}`, locale: "fr-CA" }),
    ("b", Entry { text: `Salut, {name}`, locale: "fr" }),
    ("c", Entry { text: greeting, locale: "en" }),
  ])
}

test "a translation that doesn't fit is passed over for the next fallback" {
  canadian = locale_of("fr-CA", [("a", each("Allô", `Allô, {nom}`, `Allô, {name`))])
  standard = locale_of("fr", [("a", `Bonjour, {name}`)])
  expect origins(catalog_of(["a"]), [canadian, standard]) == "a:fr"
}

test "the project decides whether an out-of-date translation ships" {
  standard = locale_of("fr", [("a", `Salut, {name}`)], made_from: each(`Hi, {name}`, none))
  expect origins(catalog_of(["a"], :ship), [standard]) == "a:fr"
  expect origins(catalog_of(["a"], :pass_over), [standard]) == "a:en"
}

test "the source's own bundle keeps its order" {
  expect origins(catalog_of(["b", "a"]), []) == "b:en a:en"
}

fn with_group(take catalog: Catalog, group: Str, keys: [Text]) -> Catalog {
  for key in keys { catalog.sources[key].group = group }
  catalog
}

test "a group comes whole from the first locale that has all of it" {
  text = `Salut, {name}`
  canadian = locale_of("fr-CA", [("yes", text), ("no", "broken"), ("alone", text)])
  standard = locale_of("fr", [("yes", text), ("no", text)])
  dialog = with_group(catalog_of(["yes", "alone", "no"]), "dialog", ["yes", "no"])
  expect origins(dialog, [canadian, standard]) == "yes:fr alone:fr-CA no:fr"
}

test "two locales can't make up a group between them" {
  text = `Salut, {name}`
  chain = [locale_of("fr-CA", [("yes", text)]), locale_of("fr", [("no", text), ("ok", text)])]
  dialog = with_group(catalog_of(["yes", "no", "ok"]), "dialog", ["yes", "no"])
  expect origins(with_group(dialog, "alert", ["ok"]), chain) == "yes:en no:en ok:fr"
}

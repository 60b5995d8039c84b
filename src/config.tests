const usual_plurals = `{"en": {"one": "n = 1"}, "fr": {"one": "i = 0,1"}, "fr-HT": {}, "ht": {}}`

fn config_of(fallbacks: Str, plurals: Str = usual_plurals, needs_ordinals: Bool = false) -> Config {
  parse("\{\"source\": \"en\", \"fallbacks\": {fallbacks}, \"plurals\": {plurals}}", needs_ordinals)
}

fn mistake_in(fallbacks: Str, plurals: Str = usual_plurals, needs_ordinals: Bool = false) -> Text {
  _ = config_of(fallbacks, plurals, needs_ordinals) catch e { return e.reason }
  "none"
}

test "a chain follows the fallbacks to the source, in whatever order they're listed" {
  config = config_of(`{"ht": "fr-CA", "fr": "en", "fr-CA": "fr"}`)
  expect config.targets.map(target => target.chain.join(" ")) == ["ht fr-CA fr", "fr", "fr-CA fr"]
  expect config.test_tag == "en-XA"
}

test "a locale has its own plural rules, or else its language's, and never its fallback's" {
  config = config_of(`{"fr-CA": "en", "fr-HT": "fr-CA", "ht": "fr-CA"}`)
  expect config.targets.map(target => target.grammar.cardinal.forms().size) == [2, 1, 1]
  expect mistake_in(`{"fr": "en", "br": "fr"}`) == "plurals has no rules for br"
}

test "a chain has to reach the source" {
  expect mistake_in(`{"fr": "fr"}`) == "the fallbacks go in a circle: fr, fr"
  expect mistake_in(`{"ht": "fr", "fr": "fr-CA", "fr-CA": "fr"}`)
    == "the fallbacks go in a circle: ht, fr, fr-CA, fr"
  expect mistake_in(`{"fr-CA": "fr"}`) == `fr-CA falls back to "fr", which isn't listed`
  expect mistake_in(`{"en": "fr", "fr": "en"}`) == "en is the source, so it can't have a fallback"
}

test "a bad tag, rule or field in locales.json is explained" {
  expect mistake_in(`{"en-XA": "en"}`) == "en-XA is kept for the test language"
  expect mistake_in(`{"fr_CA": "en"}`) == `"fr_CA" isn't written like fr, fr-CA or zh-Hant-TW`
  expect mistake_in(`{}`, `{"en": {"one": "x"}}`).starts_with("plurals.en: one: expected")
  expect mistake_in(`{}`, needs_ordinals: true)
    == "ordinals has no rules for en, and a message uses selectordinal"
  expect mistake_in(`{}, "fallback": {}`).contains("fallback")
}

test "a tag has one spelling, and can't name another folder" {
  for tag in ["fr", "fil", "fr-CA", "es-419", "zh-Hant-TW", "de-CH-1996", "en-x-test"] {
    expect is_tag(tag)
  }

  for tag in ["", "f", "FR", "fr-ca", "zh-hant", "fr-", "-CA", "french", "../fr", "fr-C/", "fr-é"] {
    expect not is_tag(tag)
  }
}

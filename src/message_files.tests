fn mistake_in_sources(contents: Str) -> Text {
  _ = parse_sources(contents) catch e { return e.reason }
  "none"
}

fn mistake_in_translations(contents: Str) -> Text {
  _ = parse_translations(contents, Map()) catch e { return e.reason }
  "none"
}

test "a source message is a text, or has a group or a note too" {
  sources = parse_sources(`{"b": "B", "a": {"text": "A", "group": "g", "note": "A letter"}}`)
  expect sources.keys() == ["b", "a"]
  expect sources["b"] == Source { message: message.parse("B") }
  expect sources["a"] == Source { message: message.parse("A"), group: "g", note: "A letter" }
}

test "a source message has to be readable" {
  expect mistake_in_sources(`{"a": "{name"}`) == `"a" can't be read: expected }, at character 6`
}

test "ordinals are noticed" {
  expect catalog.uses_ordinals(parse_sources(`{"a": "", "b": "{n, selectordinal, other {#}}"}`))
  expect not catalog.uses_ordinals(parse_sources(`{"a": "{n, plural, other {#}}"}`))
}

test "a translation may say what it was made from, and needn't be readable" {
  translations = parse_translations(`{"a": {"source": "A", "text": "À"}, "b": "{"}`, Map())
  expect translations["a"] == Translation("À", made_from: "A")
  expect translations["b"].made_from is none and translations["b"].wording is :malformed(_, _)
}

test "a blank isn't a translation, unless its source is blank too" {
  sources = parse_sources(`{"a": "A", "gap": " "}`)
  blank = each(`""`, `" \u00a0"`, "null", `{"source": "A"}`, `{"source": "A", "text": ""}`)
  expect parse_translations(`{"gap": "", "a": ` + blank + "}", sources).keys() == ["gap"]
}

test "a damaged file is refused" {
  contents = each(
    "",
    "[]",
    `{"a": "x",`,
    `{"a": "x", "a": "y"}`,
    `{"a": {"text": "x", "text": "y"}}`,
    `{"a": 1}`,
    `{"a": {"text": "x", "gruop": "g"}}`,
    `{"\ud83d": "x"}`,
  )
  expect mistake_in_sources(contents) != "none"
  expect mistake_in_translations(contents) != "none"
}

test "a repeated key is named" {
  expect mistake_in_translations(`{"a": "x", "b": "y", "a": "z"}`) == `"a" appears twice`
}

test "rewriting keeps the other entries as they were, and puts new ones last" {
  before = `{"gone": "\u00e9", "b": null, "none": null, "half": {"source": "H"}, "tall": {`
    + "\n    \"text\": \" \"\n  }, \"a\": \"Old\"}"
  keys: List<Text> = ["z", "a", "y", "b"]
  changes = Map.of(keys, key => (key, Translation("T{key}", "S")))
  expect with_translations(before, changes).lines() == [
    `{`,
    `  "gone": "é",`,
    `  "b": { "source": "S", "text": "Tb" },`,
    `  "none": null,`,
    `  "half": {"source": "H"},`,
    `  "tall": {`,
    `    "text": " "`,
    `  },`,
    `  "a": { "source": "S", "text": "Ta" },`,
    `  "z": { "source": "S", "text": "Tz" },`,
    `  "y": { "source": "S", "text": "Ty" }`,
    `}`,
  ]
}

fn expect_read_back(key: Text, text: Text, made_from: Text) {
  changes = Map.of_pairs([(key, Translation("x{text}", made_from))])
  written = with_translations(`{}`, changes)
  expect parse_translations(written, Map()) == changes
  expect with_translations(written, Map()) == written
}

test "any translation that's written reads back" (key: Text, text: Text, made_from: Text) {
  expect_read_back(key, text, made_from)
}

test "a translation that looks like JSON's escapes, or needs them, reads back" {
  odd: Text = each(`\ud83d`, `\\ud83d"`, "\u{0}\u{1b}\r\n", "\u{feff}\u{2028}\u{ffff}😀")
  expect_read_back(odd, odd, odd)
}

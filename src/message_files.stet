// Reads messages.json, and reads and rewrites the files of translations. Each is an object with a
// member for each key, whose value is a text, or an object that has `text` and says more about it.
import json { Json }
import ./catalog { Source, Translation }
import ./message { is_blank }

data WrittenSource is Json {
  text: Text,
  group: Text? = none,
  note: Text? = none,
  translate: Bool? = none,
}

data WrittenTranslation is Json { text: Text? = none, source: Text? = none }

pub data BadFile { reason: Text }

fn bad_message(key: Str, reason: Str) -> BadFile {
  BadFile { reason: "{json.quote(key)} {reason}" }
}

// A source message is the last fallback, so one that can't be read is a mistake in the project.
pub fn parse_sources(contents: [u8]) -> Map<Text, Source> {
  var sources = Map<Text, Source>()
  for_each_member(contents, (key, value) => {
    written = match value.as_text() {
      some(text) => WrittenSource { text }
      none => value.decode_strict<WrittenSource>()
    }

    parsed = message.parse(written.text) catch e {
      fail bad_message(key, "can't be read: {e.reason}")
    }

    // A spreadsheet's export gives an empty group to each message that has none.
    group = if written.group is some(name) and is_blank(name) { none } else { written.group }
    is_verbatim = written.translate == false
    sources[key] = Source { message: parsed, group, note: written.note, is_verbatim }
  })

  sources
}

// Leaves out the entries that haven't been filled in yet.
pub fn parse_translations(contents: [u8], sources: Map<Text, Source>) -> Map<Text, Translation> {
  var translations = Map<Text, Translation>()
  for_each_member(contents, (key, value) => {
    written = match value.value() {
      :text(text) => WrittenTranslation { text }
      :null => WrittenTranslation {}
      else => value.decode_strict<WrittenTranslation>()
    }

    text = written.text else return
    is_source_blank = sources.get(key) is some(source) and is_blank(source.message.text)
    if is_source_blank or not is_blank(text) {
      translations[key] = Translation(text, made_from: written.source)
    }
  })

  translations
}

// Returns a file of translations with these put in, each in its key's place or else last. Other
// values keep their layout, so that a review shows just what has changed.
pub fn with_translations(contents: [u8], changes: Map<Text, Translation>) -> Text {
  var values = Map<Text, Text>()
  for_each_member(contents, (key, value) => values[key] = value.raw().text())
  for key, translation in changes {
    source = json.encode(translation.made_from)
    values[key] = "\{ \"source\": {source}, \"text\": {json.quote(translation.written())} }"
  }

  "\{" + values.map((key, value) => "\n  {json.quote(key)}: {value}").join(",") + "\n}\n"
}

fn for_each_member(contents: [u8], visit: fn(Str, json.Node) fails json.Error | BadFile) {
  // The parser would put U+FFFD in its place, which could change a key.
  if json.has_lone_surrogate(contents) { fail BadFile { reason: "it has half a surrogate pair" } }

  {
    // The parser could refuse a repeated key too, but it wouldn't say which.
    document = json.parse_with(contents, json.Options { allow_duplicates: true })
    var seen = Set<Str>()
    for member in document.root().entries() {
      if not seen.add(member.name) { fail bad_message(member.name, "appears twice") }
      visit(member.name, member.value)
    }
  } catch json.Error(e) {
    fail BadFile { reason: e.public_message() }
  }
}

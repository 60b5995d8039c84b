// Checks what the projects drawn for run_model.tests never have: more than six messages, groups as
// large as that, `"out_of_date": "ship"` spelled out, and a placeholder that's never closed. Each
// translation is one of a few fixed texts, and what's expected calls none of the program's rules.
import json
import server/scenarios
import ./runs { ProjectFiles, built_file, bundle_of, run_build, with_project }

// Czech needs more plural forms than the languages that it falls back to.
const chain = ["cs", "fr-CA", "fr"]
const source_text = `{name}: {n, plural, one {#} other {#}}`

table Version | text: Str {
  absent      | ""
  whole       | `{name} {n, plural, one {#} few {#} other {#}}`
  stale       | `{name} {n, plural, one {#} few {#} other {#}}`
  two_forms   | `{name} {n, plural, one {#} other {#}}`
  unclosed    | `{name`
}

type Group = red | blue

// One message, with its version in each locale of the chain.
data Row { group: Group?, versions: [Version; 3] }

fn text_of(version: Version, tag: Str, index: Int) -> Text { "{tag} {index} {version.text}" }

fn files_of(rows: [Row], ships_stale: Bool) -> ProjectFiles {
  locales = """
    \{
      "source": "en",
      "fallbacks": \{"cs": "fr-CA", "fr-CA": "fr", "fr": "en"},
      "plurals": \{
        "en": \{"one": "n = 1"}, "fr": \{"one": "i = 0,1"}, "cs": \{"one": "n = 1", "few": "n = 2..4"}
      },
      "out_of_date": "{if ships_stale { "ship" } else { "pass_over" }}"
    }
    """

  var sources = json.object()
  for index, row in rows {
    var source = Map.of_pairs([("text", source_text + "")])
    if row.group is some(group) { source["group"] = group.name }
    sources = sources.put("m{index}", source)
  }

  var files = ProjectFiles { locales, messages: sources.finish() }
  for level, tag in chain {
    var translations = Map<Text, Map<Text, Text>>()
    for index, row in rows {
      version = row.versions[level]
      if version == :absent { continue }
      made_from: Text = if version == :stale { "Older words" } else { source_text }
      translations["m{index}"] =
        Map.of_pairs([("source", made_from), ("text", text_of(version, tag, index))])
    }

    files.translations.push((tag, json.encode(translations)))
  }

  files
}

fn is_broken(version: Version, level: Int) -> Bool {
  version == :unclosed or (version == :two_forms and chain[level] == "cs")
}

// The level of the chain that a message should come from, or none for the source.
fn expected_level(rows: [Row], index: Int, first_level: Int, ships_stale: Bool) -> Int? {
  group = rows[index].group
  together = if group is none { [rows[index]] } else { rows.filter(row => row.group == group) }
  for level in first_level..chain.size {
    is_usable = together.all(row => {
      version = row.versions[level]
      version != :absent and not is_broken(version, level) and (ships_stale or version != :stale)
    })

    if is_usable { return level }
  }

  none
}

// What the work list should have for the message, or none if it shouldn't be there.
fn expected_line(rows: [Row], index: Int, level: Int, from: Int?) -> Text? {
  row = rows[index]
  version = row.versions[level]
  if version == :absent {
    is_started = rows.any(
      other => row.group is not none
        and other.group == row.group
        and other.versions[level] != :absent
    )
    if chain[level] == "fr-CA" and from is not none and not is_started { return "  \"m{index}\"\n" }
    return "\"m{index}\": missing"
  }

  if is_broken(version, level) { return "\"m{index}\": broken" }
  if version == :stale { return "\"m{index}\": out of date" }

  if from == level { none } else { "\"m{index}\": held back" }
}

test "a project of any size ships and lists each message as it should" (
  rows: List<Row>,
  ships_stale: Bool,
) with scenarios {
  with_project(files_of(rows, ships_stale), () => {
    run_build()
    for level, tag in chain {
      messages = bundle_of(tag).messages
      expect messages.size == rows.size
      section: Text = built_file("worklist.txt")
          .split_text("\n== ")
          .first_where(part => part.starts_with("{tag}:"))
        else panic("the locale has no section")
      for index in 0..rows.size {
        entry = messages["m{index}"]
        from = expected_level(rows, index, level, ships_stale)
        if from is some(at) {
          expect entry.locale == chain[at]
          expect entry.text == text_of(rows[index].versions[at], chain[at], index)
        } else {
          expect entry.locale == "en" and entry.text == source_text
        }

        match expected_line(rows, index, level, from) {
          some(line) => expect section.contains(line)
          none => expect not section.contains("\"m{index}\"")
        }
      }
    }
  })
}

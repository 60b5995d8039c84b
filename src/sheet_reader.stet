// Reads a sheet that a translator has sent back.
import csv
import json { quote }

// `source` and `current` are the texts that the translator was shown.
pub data Row { source: Text, current: Text, translation: Text }

// `rows` are by key, in the sheet's order. A sheet with no rows has no `tag`.
pub data Sheet { tag: Text? = none, rows: Map<Text, Row> = Map() }

pub data BadSheet { reason: Text }

pub fn parse(contents: [u8]) -> Sheet {
  // Only a sheet that shows that it can hold other letters may bring in a `??` of its own.
  claim if succeeds and contents.is_ascii() {
    every _, row in result.rows {
      row.source.contains("??") or not row.translation.contains("??")
    }
  }

  text = contents.utf8() else fail BadSheet { reason: "it isn't UTF-8" }
  first_line = text.cut('\n').0
  separator: csv.Separator = if first_line.has(';') and not first_line.has(',') { ';' } else { ',' }
  var reader = csv.reader(text, separator)

  header: List<Text> = if next_filled_row(edit reader) { reader.row } else { [] }
  locale_at = find_column(header, "locale")
  key_at = find_column(header, "key")
  source_at = find_column(header, "source")
  current_at = find_column(header, "current")
  translation_at = find_column(header, "translation")

  var sheet = Sheet {}
  while next_filled_row(edit reader) {
    cells = reader.row
    if cells.size != header.size {
      fail bad_row(
        reader,
        "has {cells.size.with_noun("cell", "cells")}, and the header has {header.size}",
      )
    }

    (tag, key) = (cells[locale_at], cells[key_at])
    if sheet.tag is some(earlier) and tag != earlier {
      fail bad_row(reader, "is for {quote(tag)}, and those above it are for {quote(earlier)}")
    }

    if sheet.rows.has(key) { fail bad_row(reader, "repeats the key {quote(key)}") }

    sheet.tag = tag
    sheet.rows[key] = Row {
      source: cells[source_at],
      current: cells[current_at],
      translation: cells[translation_at],
    }
  }

  if contents.is_ascii() { check_letters(sheet.rows) }  // A byte order mark isn't ASCII.

  sheet
}

// A code page saves each letter that it lacks as a `?`.
fn check_letters(rows: Map<Text, Row>) {
  for key, row in rows {
    if row.translation.contains("??") and not row.source.contains("??") {
      fail BadSheet {
        reason: "{quote(key)} has lost its letters (??), "
          + "so go back to a copy that has them, and save the sheet as UTF-8",
      }
    }
  }
}

// Skips rows of empty cells. Returns false at the end of the sheet.
fn next_filled_row(edit reader: csv.Reader) -> Bool {
  loop {
    has_row = reader.next() catch e {
      fail BadSheet { reason: "it isn't CSV: {e.kind.message()}, on line {e.line}" }
    }

    if not has_row { return false }
    if reader.row.any(cell => not cell.is_empty()) { return true }
  }
}

fn find_column(header: [Text], name: Str) -> Int {
  if header.count(each => each == name) > 1 {
    fail BadSheet { reason: "it repeats the column {quote(name)}" }
  }

  header.find(name) else fail BadSheet { reason: "it lacks the column {quote(name)}" }
}

// The row's number is the one that a spreadsheet shows.
fn bad_row(reader: csv.Reader, reason: Str) -> BadSheet {
  BadSheet { reason: "row {reader.row_number} {reason}" }
}

import random { Rng }

const header = "locale,key,source,current,translation"

fn sheet_of(key: Str, source: Str, current: Str, translation: Str) -> Sheet {
  Sheet { tag: "fr", rows: Map.of_pairs([("{key}", Row { source, current, translation })]) }
}

test "columns are found by name, and others are ignored, even if they're repeated" {
  expect parse("note,translation,current,,note,source,key,locale\n1,T,C,2,3,S,K,fr")
    == sheet_of("K", "S", "C", "T")
}

test "a byte order mark, CRLF and semicolons are accepted" {
  text = each("", "\u{feff}") + "\"locale\",key,source,current,translation\nfr,K,S,C,T\n"
  expect parse(text.replace(",", each(",", ";")).replace("\n", each("\n", "\r\n")))
    == sheet_of("K", "S", "C", "T")
}

test "only the first line chooses the separator, and a comma there wins" {
  expect parse("{header},a;b\nfr,K;,S;,C;,T;,;") == sheet_of("K;", "S;", "C;", "T;")
  expect parse("{header.replace(",", ";")}\nfr;K,;S,;C,;T,") == sheet_of("K,", "S,", "C,", "T,")
}

test "rows of empty cells are skipped, wherever they are and however long" {
  empty = each("", ",", ",,,,", `"",""`, ",,,,,,,")
  expect parse("{empty}\n{header}\n{empty}\nfr,K,S,C,T\n{empty}") == sheet_of("K", "S", "C", "T")
  expect parse("{header}\n{empty}\n") == Sheet {}
}

test "nothing is trimmed, and a cell keeps its line breaks" {
  expect parse("{header}\r\nfr, K ,\"a\r\nb\n\",\t,\" \"\"\r\"\r\n")
    == sheet_of(" K ", "a\r\nb\n", "\t", " \"\r")
}

test "a sheet that's refused says why" {
  (text, reason) = each(
    ("", `it lacks the column "locale"`),
    ("locale,key,source,current, translation", `it lacks the column "translation"`),
    ("locale,Key,source,current,translation", `it lacks the column "key"`),
    ("{header},source", `it repeats the column "source"`),
    ("{header}\nfr,a,A,,\n ", "row 3 has 1 cell, and the header has 5"),
    ("{header}\nfr,a,\"A\nB\",,\nfr,b,B,,,", "row 3 has 6 cells, and the header has 5"),
    ("{header}\nfr,a,A,,\nfr,a,A,,", `row 3 repeats the key "a"`),
    ("{header}\nfr,a,A,,\nde,b,B,,", `row 3 is for "de", and those above it are for "fr"`),
    ("{header}\nfr,a,A,,\n,b,B,,", `row 3 is for "", and those above it are for "fr"`),
    ("{header}\nfr,a,A,,\"Cut sho", "it isn't CSV: a quote isn't closed, on line 2"),
  )
  expect parse(text) fails BadSheet { reason }
}

test "a stray quote or CR isn't CSV" {
  cell = each(`a"b`, `"a"b`, "a\rb")
  _ = parse("{header}\nfr,a,A,,{cell}\n") catch e {
    expect e.reason.starts_with("it isn't CSV: ")
    return
  }

  expect false
}

test "a sheet in another encoding is refused" {
  latin: [u8; 1] = [0xe9]
  expect parse(concat(["{header}\nfr,a,A,,", latin])) fails BadSheet { reason: "it isn't UTF-8" }
}

const scraps: List<Text> = ["", "", "a", " ", "?", "é", "削除"]

fn draw_cell(edit rng: Rng) -> Text {
  List.filled_by(2, _ => scraps[rng.below(scraps.size)]).join("")
}

// The text as a code page with no other letters than ASCII's would save it.
fn in_ascii(text: Str) -> Text {
  text.char_list().map(c => if Int(c) < 128 { "{c}" } else { "?" }).join("")
}

fn has_two_marks(cell: Str) -> Bool {
  chars = cell.char_list()
  List.filled_by(chars.size, at => at).any(at => chars[at] == '?' and chars.get(at + 1) == '?')
}

test "a drawn sheet is refused just if it has lost its letters, and else is read whole" (
  seed: u64,
  is_lossy: Bool,
  has_byte_order_mark: Bool,
) {
  var rng = random.new(seed), rows = Map<Text, Row>(), text: Text = header
  for key in ["b", "??", "a"] {
    drawn = List.filled_by(3, _ => draw_cell(edit rng))
    cells = if is_lossy { drawn.map(cell => in_ascii(cell)) } else { drawn }
    rows[key] = Row { source: cells[0], current: cells[1], translation: cells[2] }
    text += "\nja,{key},{cells.join(",")}"
  }

  contents = if has_byte_order_mark { "\u{feff}" + text } else { text }
  garbled = rows.keys().first_where(
    key => has_two_marks(rows[key].translation) and not has_two_marks(rows[key].source)
  )
  if garbled is some(key) and contents == in_ascii(contents) {
    expect parse(contents) fails BadSheet {
      reason: "\"{key}\" has lost its letters (??), "
        + "so go back to a copy that has them, and save the sheet as UTF-8",
    }
  } else {
    expect parse(contents) == Sheet { tag: "ja", rows }
  }
}

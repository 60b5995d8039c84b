// Writes the test language. Accents show up text that was never put in a bundle, padding shows up
// layouts that are too tight, and brackets show up text that's cut off or glued together.
import ./message { Message, Piece, joined }

// XA is the region that Android and browsers use for an accented test language.
pub fn tag_for(language: Str) -> Text { "{language}-XA" }

// Whether the text has the original's placeholders and labels, as they're written and in their
// order, with only words between them.
pub spec fn is_stretched(text: Str, original: Message) -> Bool {
  opaque

  marks_in(text.bytes) == marks_in(original.text.bytes) and any pieces: List<Piece> {
    joined(pieces) == text.bytes and syntax_of(pieces) == syntax_of(original.pieces)
  }
}

// The bytes that can mean something in a message. Words that gained or lost one could be read as a
// placeholder, or hide one in a quotation.
spec fn marks_in(text: [u8]) -> [u8] { text.filter(byte => byte is '{' | '}' | '#' | '\'') }

pub fn stretch(original: Message) -> Text {
  claim is_stretched(result, original)

  pieces = stretch_pieces(original.pieces)
  var text = ""
  for at, piece in pieces {
    invariant text.bytes == joined(pieces[..at])

    text.add(piece.written())
  }

  text
}

pub spec fn syntax_of(pieces: [Piece]) -> [Piece] { pieces.filter(piece => piece is not :words(_)) }

// Each branch is padded for its own words, so the text is longer whichever branches are shown.
fn stretch_pieces(pieces: [Piece]) -> List<Piece> {
  // Only words change. All else is kept as it's written, and in its order.
  claim syntax_of(result) == syntax_of(pieces)
  claim marks_in(joined(result)) == marks_in(joined(pieces))

  var stretched: List<Piece> = [:words("[")], length = 0, outer_lengths = List<Int>()
  for at, piece in pieces {
    invariant syntax_of(stretched) == syntax_of(pieces[..at])
    invariant marks_in(joined(stretched)) == marks_in(joined(pieces[..at]))

    match piece {
      :words(text) => {
        length += text.char_count()
        stretched.push(:words(accent(text)))
        continue
      }
      :syntax(_) => {}
      :branch_start => outer_lengths.push(replace(edit length, 0))
      :branch_end => {
        stretched.push(:words(padding_for(length)))
        length = outer_lengths.pop() else panic("a parsed message's branches are balanced")
      }
    }

    stretched.push(piece)
  }

  stretched.push(:words("{padding_for(length)}]"))
  stretched
}

const accented_lower = "áƀçđéƒĝĥíĵķļɱñóþǫŕšţúṽŵẋýž".char_list()
const accented_upper = "ÅƁÇĐÉƑĜĤÍĴĶĻṀÑÖÞǪŔŠŢÛṼŴẊÝŽ".char_list()

// Only letters change, so apostrophes still quote what they did.
fn accent(text: Str) -> Text {
  claim marks_in(result.bytes) == marks_in(text.bytes)

  var accented = ""
  for c in text.chars {
    invariant marks_in(accented.bytes) + marks_in(_rest.bytes) == marks_in(text.bytes)

    accented.push_char(match c {
      'a'..='z' => accented_lower[Int(c) - Int('a')]
      'A'..='Z' => accented_upper[Int(c) - Int('A')]
      else => c
    })
  }

  accented
}

const growth_percent = 40
const short_length = 10  // Short labels grow the most in translation, so up to here they double.
const padding_word = " ~~~~~"

// The padding is broken into words, so that it wraps as a real sentence would.
fn padding_for(length: Int) -> Text {
  claim marks_in(result.bytes).is_empty()

  size = max((length * growth_percent).ceil_div(100), min(length, short_length))
  var padding = padding_word.repeat(size.ceil_div(padding_word.size))
  padding.truncate(size)
  if padding.ends_with(" ") { padding.push('~') }  // A space at the end would take up no room.
  padding
}

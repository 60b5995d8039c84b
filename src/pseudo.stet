// Writes the test language. Accents show up text that was never put in a bundle, padding shows up
// layouts that are too tight, and brackets show up text that's cut off or glued together.
import ./message { Message, Piece }

// XA is the region that Android and browsers use for an accented test language.
pub fn tag_for(language: Str) -> Text { "{language}-XA" }

pub fn stretch(original: Message) -> Text {
  stretch_pieces(original.pieces).map(piece => piece.written()).join("")
}

pub spec fn syntax_of(pieces: [Piece]) -> [Piece] { pieces.filter(piece => piece is not :words(_)) }

// Each branch is padded for its own words, so the text is longer whichever branches are shown.
fn stretch_pieces(pieces: [Piece]) -> List<Piece> {
  // Only words change. All else is kept as it's written, and in its order.
  claim syntax_of(result) == syntax_of(pieces)

  var stretched: List<Piece> = [:words("[")], length = 0, outer_lengths = List<Int>()
  for at, piece in pieces {
    invariant syntax_of(stretched) == syntax_of(pieces[..at])

    match piece {
      :words(text) => {
        length += text.char_count()
        stretched.push(:words(accent(text)))
        continue
      }
      :syntax(_) => {}
      :branch_start => outer_lengths.push(replace(edit length, 0))
      :branch_end => {
        stretched.push(:words(padding_for(length)))
        length = outer_lengths.pop() else panic("a parsed message's branches are balanced")
      }
    }

    stretched.push(piece)
  }

  stretched.push(:words("{padding_for(length)}]"))
  stretched
}

const accented_lower = "áƀçđéƒĝĥíĵķļɱñóþǫŕšţúṽŵẋýž".char_list()
const accented_upper = "ÅƁÇĐÉƑĜĤÍĴĶĻṀÑÖÞǪŔŠŢÛṼŴẊÝŽ".char_list()

// Only letters change, so apostrophes still quote what they did.
fn accent(text: Str) -> Text {
  var accented = ""
  for c in text.chars {
    accented.push_char(match c {
      'a'..='z' => accented_lower[Int(c) - Int('a')]
      'A'..='Z' => accented_upper[Int(c) - Int('A')]
      else => c
    })
  }

  accented
}

const growth_percent = 40
const short_length = 10  // Short labels grow the most in translation, so up to here they double.
const padding_word = " ~~~~~"

// The padding is broken into words, so that it wraps as a real sentence would.
fn padding_for(length: Int) -> Text {
  size = max((length * growth_percent).ceil_div(100), min(length, short_length))
  var padding = padding_word.repeat(size.ceil_div(padding_word.size))
  padding.truncate(size)
  if padding.ends_with(" ") { padding.push('~') }  // A space at the end would take up no room.
  padding
}

// Inserts text in a file.

// The offset is in the file as it was before any insertion.
pub data Insertion { at: Size, text: Text }

// A stretch of the original file, and what's added after it.
data Piece { kept: List<u8>, added: List<u8> }

pub fn apply(source: [u8], insertions: [Insertion]) -> List<u8> {
  cut(source, insertions.sorted_by(insertion => insertion.at))
    .flat_map(piece => piece.kept + piece.added)
}

fn cut(source: [u8], insertions: [Insertion]) -> List<Piece> {
  // Every byte of the file is kept, once and in order.
  claim result.flat_map(piece => piece.kept) == source

  var pieces = List<Piece>(), done: Size = 0
  for insertion in insertions {
    pieces.push(Piece { kept: source[done..insertion.at], added: insertion.text.bytes })
    done = insertion.at
  }

  pieces.push(Piece { kept: source[done..], added: [] })
  pieces
}

// Puts whole lines before the token at this offset, indented as its line is.
pub fn lines_before(source: [u8], at: Size, lines: [Text]) -> Insertion {
  line_start = if source[..at].find_last('\n') is some(end) { end + 1 } else { 0 }
  indent_end = source.skip(line_start, blank)
  indent = source[line_start..indent_end].utf8() else panic("blanks are ASCII")
  newline = newline_of(source)
  text = lines.map(line => "{indent}{line}{newline}").join("")
  if indent_end == at { return Insertion { at: line_start, text } }
  Insertion { at, text: "{newline}{text}{indent}" }
}

// Puts a blank line and then these lines after the token that ends at this offset.
pub fn lines_after(source: [u8], at: Size, lines: [Text]) -> Insertion {
  newline = newline_of(source)
  Insertion { at, text: "{newline}{newline}{lines.join(newline)}" }
}

const blank = ascii_set(" \t")

fn newline_of(source: [u8]) -> Text {
  if source.cut('\n').0.ends_with("\r") { "\r\n" } else { "\n" }
}

// Inserts text in a file.

// The offset is in the file as it was before any insertion.
pub data Insertion { at: Size, text: Text }

// A stretch of the original file, and what's added after it.
data Piece { kept: List<u8>, added: List<u8> }

// Deleting bytes from `after` can give `before`. So every byte of `before` is there, in order.
pub spec fn only_adds(before: [u8], after: [u8]) -> Bool {
  decreases after.size

  if before.size == 0 { return true }
  if after.size == 0 { return false }
  earlier = after[..after.size - 1]
  only_adds(before, earlier)
    or (before[before.size - 1] == after[after.size - 1]
      and only_adds(before[..before.size - 1], earlier))
}

pub fn apply(source: [u8], insertions: [Insertion]) -> List<u8> {
  // Nothing of the file is lost or moved, and it grows by just the size of the insertions.
  claim only_adds(source, result)
  claim result.size == source.size + insertions.sum(insertion => insertion.text.size)

  pieces = cut(source, insertions.sorted_by(insertion => insertion.at))
  proof joining_only_adds(pieces)
  pieces.flat_map(piece => piece.kept + piece.added)
}

fn cut(source: [u8], insertions: [Insertion]) -> List<Piece> {
  // Every byte of the file is kept, once and in order.
  claim result.flat_map(piece => piece.kept) == source
  claim result.sum(piece => piece.added.size) == insertions.sum(insertion => insertion.text.size)

  var pieces = List<Piece>(), done: Size = 0
  for insertion in insertions {
    pieces.push(Piece { kept: source[done..insertion.at], added: insertion.text.bytes })
    done = insertion.at
  }

  pieces.push(Piece { kept: source[done..], added: [] })
  pieces
}

// Puts whole lines before the token at this offset, indented as its line is.
pub fn lines_before(source: [u8], at: Size, lines: [Text]) -> Insertion {
  line_start = if source[..at].find_last('\n') is some(end) { end + 1 } else { 0 }
  indent_end = source.skip(line_start, blank)
  indent = source[line_start..indent_end].utf8() else panic("blanks are ASCII")
  newline = newline_of(source)
  text = lines.map(line => "{indent}{line}{newline}").join("")
  if indent_end == at { return Insertion { at: line_start, text } }
  Insertion { at, text: "{newline}{text}{indent}" }
}

// Puts a blank line and then these lines after the token that ends at this offset.
pub fn lines_after(source: [u8], at: Size, lines: [Text]) -> Insertion {
  newline = newline_of(source)
  Insertion { at, text: "{newline}{newline}{lines.join(newline)}" }
}

const blank = ascii_set(" \t")

fn newline_of(source: [u8]) -> Text {
  if source.cut('\n').0.ends_with("\r") { "\r\n" } else { "\n" }
}

proof fn joining_only_adds(pieces: [Piece]) {
  claim only_adds(
    pieces.flat_map(piece => piece.kept),
    pieces.flat_map(piece => piece.kept + piece.added),
  )

  claim pieces.flat_map(piece => piece.kept + piece.added).size
    == pieces.flat_map(piece => piece.kept).size + pieces.sum(piece => piece.added.size)

  if pieces.last() is some(last) {
    earlier = pieces[..pieces.size - 1]
    joining_only_adds(earlier)
    before = earlier.flat_map(piece => piece.kept)
    after = earlier.flat_map(piece => piece.kept + piece.added)
    adding_only_adds(before + last.kept, after + last.kept, last.added)
  }
}

proof fn adding_only_adds(before: [u8], after: [u8], added: [u8]) {
  require only_adds(before, after)
  claim only_adds(before, after + added)

  if added.size > 0 { adding_only_adds(before, after, added[..added.size - 1]) }
}

pub proof fn adding_nothing_only_adds(source: [u8]) { claim only_adds(source, source) }

pub proof fn adding_twice_only_adds(first: [u8], second: [u8], third: [u8]) {
  require only_adds(first, second), only_adds(second, third)
  claim only_adds(first, third)
  decreases third.size

  if first.size == 0 or second.size == 0 or third.size == 0 { return }
  (shorter_second, shorter_third) = (second[..second.size - 1], third[..third.size - 1])
  if only_adds(second, shorter_third) {
    adding_twice_only_adds(first, second, shorter_third)
  } else if only_adds(first, shorter_second) {
    adding_twice_only_adds(first, shorter_second, shorter_third)
  } else {
    adding_twice_only_adds(first[..first.size - 1], shorter_second, shorter_third)
  }
}

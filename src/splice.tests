// The | in the source marks the offset.
fn with_lines_before(marked: Str) -> Text {
  source = marked.replace("|", "")
  at = marked.find('|') else panic("no mark")
  apply(source, [lines_before(source, at, ["a", "\tb"])]).utf8_lossy()
}

test with_lines_before {
  "(\n\t|)\n"     => "(\n\ta\n\t\tb\n\t)\n"
  "(\r\n  |)\r\n" => "(\r\n  a\r\n  \tb\r\n  )\r\n"
  "\n\t(|) // c"  => "\n\t(\n\ta\n\t\tb\n\t) // c"
}

test "insertions go at their offsets in the original, in any order" {
  insertions = [
    Insertion { at: 2, text: "-" },
    lines_after("ab", 1, ["x", "y"]),
    Insertion { at: 0, text: "+" },
  ]

  expect apply("ab", insertions) == "+a\n\nx\nyb-".bytes
}

// The claims say that nothing is lost. This also checks where each insertion goes.
test "apply agrees with copying a byte at a time" (source: List<u8>, drawn: List<Insertion>) {
  insertions =
    drawn.map(insertion => Insertion { ..insertion, at: insertion.at % (source.size + 1) })
  var expected = List<u8>()
  for at in 0..=source.size {
    for insertion in insertions {
      if insertion.at == at { expected.extend(insertion.text) }
    }

    if at < source.size { expected.push(source[at]) }
  }

  expect apply(source, insertions) == expected
}

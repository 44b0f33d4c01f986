// Reads what a go.mod says about the module's own files.
import scan
import ./golang { Go }

pub type GoMod { pub readonly import_path: Text, ignored: List<Text> }

pub data NoModulePath {}

pub fn parse(text: Str) -> GoMod {
  paths = arguments_of(text, "module")
  import_path = paths.first() else fail NoModulePath {}
  GoMod { import_path, ignored: arguments_of(text, "ignore") }
}

// ./x is that folder at the root, and x is one at any depth, each with all that's below it.
pub fn GoMod.ignores(self, folder: Str) -> Bool {
  path = "/{folder}/"
  not folder.is_empty() and @ignored.any(pattern => {
    if pattern.strip_prefix("./") is some(from_root) {
      path.starts_with(between_slashes(from_root))
    } else {
      path.contains(between_slashes(pattern))
    }
  })
}

fn between_slashes(pattern: Str) -> Text { "/{pattern.trim_prefix("/")}".trim_suffix("/") + "/" }

// For a directive that takes one argument, on a line of its own or on each line of a block.
fn arguments_of(text: Str, directive: Str) -> List<Text> {
  var arguments = List<Text>()
  var block: Str? = none
  for line in text.lines() {
    match words_of(line) {
      [verb, "("] => block = verb
      [")"] => block = none
      [word] if block == directive => arguments.push(Go.unquote(word))
      [verb, word] if block is none and verb == directive => arguments.push(Go.unquote(word))
      else => {}
    }
  }

  arguments
}

const word_ends = ascii_set(" \t\r()")

fn words_of(line: Str) -> List<Str> {
  var scanner = scan.new(line, scan.Comments { line: "//" }), words = List<Str>()
  while scanner.skip_to_token() is some(first) {
    start = scanner.offset()
    _ = scanner.next()
    if first == '"' {
      while scanner.next() is some(inside) and inside != '"' {
        if inside == '\\' { _ = scanner.next() }
      }
    } else if first is not '(' | ')' {
      _ = scanner.eat_until_one_of(word_ends)

      // A comment needs no space before it.
      if scanner.text_since(start).cut_text("//") is (word, some(_)) { return words + [word] }
    }

    words.push(scanner.text_since(start))
  }

  words
}

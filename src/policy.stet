// The team's policy, which says which omissions are excused. Each line of its file is a rule.
import ./folders

pub const grammar = "`allow default [for SET] [in PATH]` or `ignore [MEMBER of] SET [in PATH]`"

pub type Policy {
  pub readonly defaults: List<Scope> = [],
  pub readonly ignored: List<Ignored> = [],
}

// The switches that a rule is about. None means any set, or anywhere.
pub data Scope { set: Text?, path: Text? }

// With no member, the whole set is ignored.
pub data Ignored { member: Text?, scope: Scope }

pub data BadRule { line: Int }

pub fn parse(text: Str) -> Policy {
  var policy = Policy {}
  for index, line in text.lines() {
    bad_rule = BadRule { line: index + 1 }
    var words = words_of(line.cut('#').0) else fail bad_rule
    var path: Text? = none
    if words.size > 2 and words[words.size - 2] == "in" {
      path = parse_path(words[words.size - 1]) else fail bad_rule
      words.truncate(words.size - 2)
    }

    match words {
      [] => {}
      ["allow", "default"] => policy.defaults.push(Scope { set: none, path })
      ["allow", "default", "for", set] => policy.defaults.push(Scope { set, path })
      ["ignore", set] => policy.ignored.push(Ignored { member: none, scope: Scope { set, path } })
      ["ignore", member, "of", set] => {
        policy.ignored.push(Ignored { member, scope: Scope { set, path } })
      }
      else => fail bad_rule
    }
  }

  policy
}

// A name such as Pair[K, V] or struct{Box; n int} is one word. It's none if a bracket is left open.
fn words_of(line: Str) -> List<Text>? {
  var words = List<Text>(), word = ""
  for part in line.words() {
    word.add(part)
    if word.count("[") + word.count("\{") > word.count("]") + word.count("}") {
      word.add(" ")
    } else {
      words.push(replace(edit word, ""))
    }
  }

  if word.is_empty() { words } else { none }
}

// A path that could never match is refused, so that nobody thinks that its rule is in force.
fn parse_path(word: Str) -> Text? {
  path = word.trim_prefix("./").trim_suffix("/")
  if path.split('/').any(name => name is "" | "." | ".." | "..." or name.has('*')) { return none }
  path
}

// The path names this file, or a folder above it: "in old" leaves out older/a.go.
spec fn is_within(file: [u8], path: [u8]) -> Bool {
  path.is_prefix_of(file) and (file.size == path.size or file[path.size] == '/')
}

spec fn Scope.is_about(self, set_name: [u8], file: [u8]) -> Bool {
  (if @set is some(set) { set.bytes == set_name })
    and (if @path is some(path) { is_within(file, path) })
}

// Some rule lets a default stand in, for this set in this file.
pub spec fn Policy.has_default_rule(self, set_name: [u8], file: [u8]) -> Bool {
  any scope in @defaults { scope.is_about(set_name, file) }
}

// Each of a member's names has a rule, for that very name or for its whole set, in this file.
pub spec fn Policy.has_ignore_rules(self, names: [Text], set_name: [u8], file: [u8]) -> Bool {
  names.size > 0 and every name in names {
    any rule in @ignored {
      rule.scope.is_about(set_name, file) and if rule.member is some(member) { member == name }
    }
  }
}

fn Scope.covers(self, set_name: Str, file: Str) -> Bool {
  // A rule reaches its own set under its own path, and nothing else.
  claim result == @is_about(set_name, file)

  if @set is some(set) and set != set_name { return false }
  path = @path else return true
  file == path or folders.is_below(file, path)
}

pub fn Policy.allows_default(self, set_name: Str, file: Str) -> Bool {
  claim result == @has_default_rule(set_name, file)

  @defaults.any(scope => scope.covers(set_name, file))
}

// A member is ignored only if all its names are, so ignoring `last` in `const last = Shipped`
// doesn't hide Shipped.
pub fn Policy.ignores(self, names: [Text], set_name: Str, file: Str) -> Bool {
  claim result == @has_ignore_rules(names, set_name, file)

  // Rules that name other members never hide this one.
  claim every name in names {
    if @ignored.all(rule => rule.member is some(member) and member != name) { not result }
  }

  not names.is_empty() and names.all(name => {
    @ignored.any(
      rule => (rule.member is none or rule.member == name) and rule.scope.covers(set_name, file)
    )
  })
}

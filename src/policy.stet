// The team's policy, which says which omissions are excused. Each line of its file is a rule.

pub const grammar = "`allow default [for SET] [in PATH]` or `ignore [MEMBER of] SET [in PATH]`"

pub type Policy {
  pub readonly defaults: List<Scope> = [],
  pub readonly ignored: List<Ignored> = [],
}

// The switches that a rule is about. None means any set, or anywhere.
pub data Scope { set: Text?, place: Text? }

// With no member, the whole set is ignored.
pub data Ignored { member: Text?, scope: Scope }

pub data BadRule { line: Int }

pub fn parse(text: Str) -> Policy {
  var policy = Policy {}
  for index, line in text.lines() {
    bad_rule = BadRule { line: index + 1 }
    var words = line.cut('#').0.words().list()
    var place: Text? = none
    if words.size > 2 and words[words.size - 2] == "in" {
      place = parse_place(words[words.size - 1]) else fail bad_rule
      words.truncate(words.size - 2)
    }

    match words {
      [] => {}
      ["allow", "default"] => policy.defaults.push(Scope { set: none, place })
      ["allow", "default", "for", set] => policy.defaults.push(Scope { set, place })
      ["ignore", set] => policy.ignored.push(Ignored { member: none, scope: Scope { set, place } })
      ["ignore", member, "of", set] => {
        policy.ignored.push(Ignored { member, scope: Scope { set, place } })
      }
      else => fail bad_rule
    }
  }

  policy
}

// A path that could never match is refused, so that nobody thinks that its rule is in force.
fn parse_place(word: Str) -> Text? {
  place = word.trim_prefix("./").trim_suffix("/")
  if place.split('/').any(name => name is "" | "." | ".." | "..." or name.has('*')) { return none }
  place
}

pub fn Scope.covers(self, set_name: Str, path: Str) -> Bool {
  // A rule never reaches another set, or a file outside its place: "in old" leaves out older/a.go.
  claim if result and @set is some(set) { set == set_name }
  claim if result and @place is some(place) {
    path.starts_with(place) and (path.size == place.size or path[place.size] == '/')
  }

  if @set is some(set) and set != set_name { return false }
  place = @place else return true
  below = path.strip_prefix(place) else return false
  below.is_empty() or below.starts_with("/")
}

pub fn Policy.allows_default(self, set_name: Str, path: Str) -> Bool {
  claim result == any scope in @defaults { scope.covers(set_name, path) }

  @defaults.any(scope => scope.covers(set_name, path))
}

// A member is ignored only if all its names are, so ignoring `last` in `const last = Shipped`
// doesn't hide Shipped.
pub fn Policy.ignores(self, names: [Text], set_name: Str, path: Str) -> Bool {
  claim if result {
    any rule in @ignored { rule.scope.covers(set_name, path) }
  }

  not names.is_empty() and names.all(name => {
    @ignored.any(
      rule => (rule.member is none or rule.member == name) and rule.scope.covers(set_name, path)
    )
  })
}

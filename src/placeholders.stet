// Adds a placeholder case for each missing member that can be named.
import ./findings { Finding }
import ./golang { File, Module, Opening, Spelling }
import ./splice { Insertion }

// A file as it was read, and with the placeholders that it has gained so far.
pub type Change {
  pub readonly path: Text,
  pub readonly before: List<u8>,
  pub readonly after: List<u8>,
  pub readonly case_count: Size,
}
  claim splice.only_adds(@before, @after)
  claim if @case_count == 0 { @after == @before }

pub fn Change.new(file: File) -> Change {
  proof splice.adding_nothing_only_adds(file.source)
  Change { path: file.path, before: file.source, after: file.source, case_count: 0 }
}

// The offsets are in `after`.
pub fn Change.insert(edit self, insertions: [Insertion], case_count: Size) {
  require case_count > 0

  longer = splice.apply(@after, insertions)
  proof splice.adding_twice_only_adds(@before, @after, longer)
  @after = longer
  @case_count += case_count
}

// Returns the paths of the files that gained a case. The module has to be loaded from the changes'
// `after`, and the findings have to be from its latest survey. A linked file is shared with
// another, where the same case might not compile.
pub fn add(
  edit module: Module,
  edit changes: [Change],
  omissions: [Finding],
  linked: Set<Text>,
) -> List<Text> {
  claim changes.size == (old changes).size and every at, change in changes {
    change.path == (old changes)[at].path and change.before == (old changes)[at].before
  }

  // Only a file that has one of the findings gains anything.
  claim every at, change in changes {
    change == (old changes)[at] or any finding in omissions { finding.switch.path == change.path }
  }

  claim every at, change in changes {
    if linked.has(change.path) { change == (old changes)[at] }
  }

  claim if result.is_empty() { changes == old changes }

  by_path = omissions.group_by(finding => finding.switch.path)
  var paths = List<Text>()
  for edit change in changes {
    if linked.has(change.path) { continue }
    in_file = by_path.get(change.path) else continue
    if add_to_file(edit module, edit change, in_file) { paths.push(change.path) }
  }

  paths
}

// Returns false if no case can be written.
fn add_to_file(edit module: Module, edit change: Change, omissions: [Finding]) -> Bool {
  var insertions = List<Insertion>()
  var imports = Set<Text>()
  var imports_at: Size = 0
  var case_count: Size = 0
  for finding in omissions {
    opening = module.opening(finding.index, finding.missing.keys())
    spellings = opening.spellings.filter_map(spelling => spelling)
    if opening.is_generated or spellings.is_empty() { continue }
    cases = spellings.flat_map(spelling => lines_for(spelling, opening))
    insertions.push(splice.lines_before(change.after, opening.cases_at, cases))
    for spelling in spellings { imports.extend(spelling.imports) }
    imports_at = opening.imports_at
    case_count += spellings.size
  }

  if case_count == 0 { return false }
  if not imports.is_empty() {
    lines = imports.keys().map(spec => "import {spec}")
    insertions.push(splice.lines_after(change.after, imports_at, lines))
  }

  change.insert(insertions, case_count)
  true
}

// An empty case would go on ignoring the member, and could leave its function without a return.
fn lines_for(spelling: Spelling, opening: Opening) -> List<Text> {
  name = spelling.code.replace("\\", "\\\\").replace("\"", "\\\"")
  ["case {opening.prefix}{spelling.code}{opening.suffix}:", "\tpanic(\"TODO: handle {name}\")"]
}

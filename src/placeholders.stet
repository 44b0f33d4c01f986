// Adds a placeholder case for each missing member that can be named.
import ./findings { Finding }
import ./golang { File, Module, Spelling }
import ./splice { Insertion }

pub type Change {
  pub readonly path: Text,
  pub readonly before: List<u8>,
  pub readonly after: List<u8>,
  pub readonly case_count: Size,
}
  claim splice.only_adds(@before, @after)

pub fn Change.new(file: File, insertions: [Insertion], case_count: Size) -> Change {
  after = splice.apply(file.source, insertions)
  Change { path: file.path, before: file.source, after, case_count }
}

// Returns the files that would change. The findings have to be from the module's latest survey.
pub fn add(edit module: Module, files: [File], omissions: [Finding]) -> List<Change> {
  by_path = omissions.group_by(finding => finding.switch.path)
  var changes = List<Change>()
  for file in files {
    change = add_to_file(edit module, file, by_path.get(file.path) else continue)
    if change.case_count > 0 { changes.push(change) }
  }

  changes
}

fn add_to_file(edit module: Module, file: File, omissions: [Finding]) -> Change {
  var insertions = List<Insertion>()
  var imports = Set<Text>()
  var imports_at: Size = 0
  var case_count: Size = 0
  for finding in omissions {
    opening = module.opening(finding.index, finding.missing.keys())
    spellings = opening.spellings.filter_map(spelling => spelling)
    if opening.is_generated or spellings.is_empty() { continue }
    insertions.push(
      splice.lines_before(file.source, opening.cases_at, spellings.flat_map(s => lines_for(s)))
    )
    for spelling in spellings { imports.extend(spelling.imports) }
    imports_at = opening.imports_at
    case_count += spellings.size
  }

  if not imports.is_empty() {
    lines = imports.keys().map(spec => "import {spec}")
    insertions.push(splice.lines_after(file.source, imports_at, lines))
  }

  Change(file, insertions, case_count)
}

// An empty case would go on ignoring the member, and could leave its function without a return.
fn lines_for(spelling: Spelling) -> List<Text> {
  name = spelling.code.replace("\\", "\\\\").replace("\"", "\\\"")
  ["case {spelling.code}:", "\tpanic(\"TODO: handle {name}\")"]
}

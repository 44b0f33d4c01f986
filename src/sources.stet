// Finds and reads the files of a Go module's build, and loads them.
import file_details
import grants
import io
import ./go_mod { GoMod }
import ./golang { File, Go, Module, Survey }
import ./policy { Policy }

pub data Sources {
  goroot: Path,  // where Go's standard library is
  tags: List<Text>,
  import_path: Text,
  files: List<File>,
  // the files that are symbolic links, in any build, and those that they lead to
  linked: Set<Text>,
  policy: Policy,
}

pub fn read(root: Path, goroot: Path, tags: [Text]) -> Sources {
  module = go_mod.parse(io.read_text("{root}/go.mod"))
  import_path = module.import_path
  var entries = io.walk(root, folder => is_listed(root, module, folder))

  // The vendor folder is always entered, but its own files may be ignored.
  if module.ignores("vendor") { entries.retain(entry => parent_of(entry.name) != "vendor") }
  var linked = Set<Text>()
  var files = read_files(root, entries, edit linked)

  // Go builds a package in a folder such as testdata too, once something imports it.
  var folders = Set.of(files.map(file => Text(parent_of(file.path))))
  var imports = Go.imports_of(files, tags)
  while imports.pop() is some(imported) {
    folder = imported.strip_prefix("{import_path}/") else continue
    if not folders.add(folder) { continue }
    more = read_files(root, list_imported(root, folder), edit linked)
    imports.append(Go.imports_of(more, tags))
    files.append(more)
  }

  files.sort_by(file => file.path[..])
  rules = io.read_text("{root}/missingcase.policy") catch io.Error { reason: :missing, .. } { "" }
  Sources { goroot, tags, import_path, files, linked, policy: policy.parse(rules) }
}

// Type-checks this build, with these files in it.
pub fn Sources.load(self, files: [File]) -> Module {
  Module.load(grants.readable(@goroot), @import_path, files, @tags)
}

pub fn Sources.survey(self) -> Survey {
  // It's the survey of the files as they were read.
  claim if succeeds {
    any Module.load(_, _, loaded, _) returned _ { loaded == @files }
      and any Module.survey(_) returned surveyed { identical(result, surveyed) }
  }

  var module = @load(@files)
  module.survey()
}

// The paths of the build's files that import "C", in order, apart from those in the vendor folder.
pub fn Sources.importers_of_c(self) -> List<Text> {
  var paths = List<Text>()
  for file in @files {
    if not file.path.starts_with("vendor/") and Go.imports_of([file], @tags).has("C") {
      paths.push(file.path)
    }
  }

  paths
}

// Those of these files that are there, but aren't among the checked ones.
pub fn unchecked_among(root: Path, paths: Set<Text>, checked: Set<Text>) -> Set<Text> {
  paths.filter(path => not checked.has(path) and may_be_there(root, path))
}

fn may_be_there(root: Path, path: Str) -> Bool {
  inside = root.inside(path) else return false
  stat = io.stat(inside) catch e {
    match e.reason {
      :denied => return true    // as it is behind a link that leaves the module
      :invalid => return false  // No file could have this path.
      else => fail e
    }
  }

  stat is some(found) and found.kind is not :folder
}

fn read_files(root: Path, entries: [io.WalkEntry], edit linked: Set<Text>) -> List<File> {
  var files = List<File>()
  for entry in entries {
    is_source = entry.name.ends_with(".go") and not is_hidden(last_name(entry.name))
    if is_source and entry.stat.kind is not :folder {
      files.push(File { path: entry.name, source: io.read(entry.path) })
      if entry.stat.kind is :link {
        linked.add(entry.name)
        linked.add(file_details.resolve_inside_text(root, entry.name, :follow))
      }
    }
  }

  files
}

// Lists one folder's package without its tests, unless that's behind a link or in another module.
fn list_imported(root: Path, folder: Str) -> List<io.WalkEntry> {
  entries =
    io.walk(root, above => "{folder}/".starts_with("{above}/") and not has_go_mod(root, above))
  entries.filter(entry => parent_of(entry.name) == folder and not entry.name.ends_with("_test.go"))
}

// These are the folders that Go's own pattern ./... enters, and the packages that are vendored.
fn is_listed(root: Path, module: GoMod, folder: Str) -> Bool {
  name = last_name(folder)
  if not is_hidden(name) and folder.cut('/').0 == "vendor" { return true }
  if is_hidden(name) or name == "testdata" or module.ignores(folder) { return false }

  // Further down, a folder called vendor is a package like any other, but what's below it isn't.
  if last_name(parent_of(folder)) == "vendor" { return false }
  not has_go_mod(root, folder)
}

fn has_go_mod(root: Path, folder: Str) -> Bool {
  io.exists(root.inside("{folder}/go.mod") else panic("a walk gives paths inside its folder"))
}

fn last_name(path: Str) -> Str { path.cut_last('/').1 else path }

fn parent_of(path: Str) -> Str {
  if path.has('/') { path.cut_last('/').0 } else { "" }
}

fn is_hidden(name: Str) -> Bool { name.starts_with(".") or name.starts_with("_") }

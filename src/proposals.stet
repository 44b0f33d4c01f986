// Tries the placeholders before anyone sees them, and saves them.
import file_changes
import grants
import ./findings { Finding }
import ./golang { DoesNotCompile, File, Module }
import ./placeholders { Change }
import ./sources { Sources }

// Only `make` creates one. So the module compiles with these changes, and then nothing is missing
// but `remaining`, for which no case can be written.
pub type Proposal { pub readonly changes: List<Change>, pub readonly remaining: List<Finding> }

pub data FailedTrial { problems: List<Text> }

pub fn make(goroot: grants.Readable, given: Sources, tags: [Text]) -> Proposal {
  (omissions, changes) = examine(goroot, given, tags)
  if changes.is_empty() { return Proposal { changes, remaining: omissions } }

  // Go's type checker also refuses a case that's there twice.
  (remaining, more) = examine(goroot, with_changes(given, changes), tags) catch DoesNotCompile(e) {
    fail FailedTrial { problems: e.problems }
  }

  if not more.is_empty() {
    fail FailedTrial { problems: more.map(change => "{change.path}: cases would still be missing") }
  }

  Proposal { changes, remaining }
}

fn examine(goroot: grants.Readable, given: Sources, tags: [Text]) -> (List<Finding>, List<Change>) {
  var module = Module.load(goroot, given.import_path, given.files, tags)
  omissions = findings.of(module.survey(), given.policy)
  changes = placeholders.add(edit module, given.files, omissions)
  (omissions, changes)
}

fn with_changes(given: Sources, changes: [Change]) -> Sources {
  changed = Map.of(changes, change => (change.path, change.after))
  files = given.files.map(file => File {
    path: file.path,
    source: changed.get(file.path) else file.source,
  })

  Sources { ..given, files }
}

// Each file is replaced whole, and only if it's still as it was read. If this stops partway the
// module still compiles, since no file's placeholders need another's, and another run adds the
// rest.
pub fn Proposal.save(self, root: Path) {
  // What's saved is a change's text, in that change's file.
  claim before file_changes.Snapshot.replace_if_unchanged(seen, path, saved, _) {
    any change in @changes {
      root.inside(change.path) == path and seen.bytes == change.before and saved == change.after
    }
  }

  // It succeeds only if it has saved them all.
  claim if succeeds {
    every change in @changes {
      any file_changes.Snapshot.replace_if_unchanged(_, path, saved, _) returned _ {
        root.inside(change.path) == path and saved == change.after
      }
    }
  }

  for change in @changes {
    path = root.inside(change.path) else panic("it was read from there")
    file_changes.Snapshot { bytes: change.before }.replace_if_unchanged(path, change.after)
  }
}

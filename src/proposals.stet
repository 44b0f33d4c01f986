// Tries the placeholders before anyone sees them, and saves them.
import file_changes
import ./accepted
import ./findings { Finding }
import ./golang { DoesNotCompile, File, Module }
import ./placeholders { Change }
import ./places { Place, Selection }
import ./record { Record }
import ./sources { Sources }

// Only `make` creates one. So the module compiles with these changes, and then nothing is missing
// in its place but what's accepted and `remaining`, for which no case can be written.
pub type Proposal { pub readonly changes: List<Change>, pub readonly remaining: List<Finding> }

pub data FailedTrial { problems: List<Text> }

// A placeholder that names a T or a *T can make it a member of another interface, whose switches
// then need a round of their own. A module that never settles is refused.
const max_rounds = 4

pub fn make(given: Sources, record: Record, place: Place?) -> Proposal {
  // The module that last passed Go's type checker is the given one with just these changes.
  claim if succeeds {
    last Module.load(_, _, tried, _) returned _ and is_applied(result.changes, given.files, tried)
  }

  // What that module's selected switches are missing beyond the record is `remaining`, and no case
  // could be written for any of it.
  claim if succeeds {
    last Module.survey(_) returned survey
      and last places.select(_, _) returned selected
      and identical(
        result.remaining,
        selected.narrow(accepted.pass_over(findings.of(survey, given.policy), record)),
      )
  }

  claim if succeeds {
    last placeholders.add(_, _, _, _) returned unsettled and unsettled.is_empty()
  }

  // The switches are selected by the place, in the module as it was given.
  claim before places.select(wanted, surveyed) {
    wanted == place
      and last Module.survey(_) returned survey
      and identical(surveyed, survey)
      and last Module.load(_, _, loaded, _) returned _
      and loaded == given.files
  }

  // No other switch is given a placeholder, and no file outside the place is changed.
  claim before placeholders.add(_, _, omissions, _) {
    last places.select(_, _) returned selected
      and every finding in omissions { selected.keeps(finding) }
  }

  claim if succeeds and place is some(wanted) {
    every change in result.changes { wanted.holds_file(change.path) }
  }

  // Nor is a linked one.
  claim if succeeds {
    every change in result.changes { not given.linked.has(change.path) }
  }

  var changes = given.files.map(file => Change(file)), round = 0
  var selection = Selection.everything
  loop {
    invariant round >= 0
    invariant if round == 0 {
      every change in changes { change.case_count == 0 }
    }

    invariant if round > 0 {
      last places.select(_, _) returned selected and identical(selected, selection)
    }

    invariant if round > 0 and place is some(wanted) {
      selection is :only(chosen, _) and chosen == wanted
    }

    invariant if place is some(wanted) {
      every change in changes { change.case_count == 0 or wanted.holds_file(change.path) }
    }

    invariant every change in changes {
      change.case_count == 0 or not given.linked.has(change.path)
    }

    files = changes.map(change => File { path: change.path, source: change.after })

    // Go's type checker also refuses a case that's there twice.
    var module = given.load(files) catch DoesNotCompile(e) {
      if round == 0 { fail e }
      fail FailedTrial { problems: e.problems }
    }

    survey = module.survey()

    // A place's numbers are those of the file before it has any placeholder.
    if round == 0 { selection = places.select(place, survey) }
    remaining = selection.narrow(accepted.pass_over(findings.of(survey, given.policy), record))
    unsettled = placeholders.add(edit module, edit changes, remaining, given.linked)
    if unsettled.is_empty() {
      changes.retain(change => change.case_count > 0)
      return Proposal { changes, remaining }
    }

    round += 1
    if round > max_rounds {
      fail FailedTrial { problems: unsettled.map(path => "{path}: cases would still be missing") }
    }
  }
}

spec fn is_applied(changes: [Change], old_files: [File], new_files: [File]) -> Bool {
  new_files.size == old_files.size
    and (every at, file in old_files {
      new_files[at] == file or any change in changes { turns(change, file, new_files[at]) }
    })
    and every change in changes {
      any at, file in old_files { turns(change, file, new_files[at]) }
    }
}

spec fn turns(change: Change, from: File, into: File) -> Bool {
  from.path == change.path
    and from.source == change.before
    and into.path == change.path
    and into.source == change.after
}

// Each file is replaced whole, and only if it's still as it was read. If this stops partway the
// module still compiles, since no file's placeholders need another's, and another run adds the
// rest.
pub fn Proposal.save(self, root: Path) {
  // What's saved is a change's text, in that change's file.
  claim before file_changes.Snapshot.replace_if_unchanged(seen, path, saved, _) {
    any change in @changes {
      root.inside(change.path) == path and seen.bytes == change.before and saved == change.after
    }
  }

  // It succeeds only if it has saved them all.
  claim if succeeds {
    every change in @changes {
      any file_changes.Snapshot.replace_if_unchanged(_, path, saved, _) returned _ {
        root.inside(change.path) == path and saved == change.after
      }
    }
  }

  for change in @changes {
    path = root.inside(change.path) else panic("it was read from there")
    file_changes.Snapshot { bytes: change.before }.replace_if_unchanged(path, change.after)
  }
}

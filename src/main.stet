// The command line, and the messages and exit code for each way that a run can end.
import cli
import file_changes
import io
import settings
import system
import ./accepted { Revision }
import ./findings { Finding }
import ./go_mod
import ./golang { DoesNotCompile, Module }
import ./places { Place }
import ./policy
import ./proposals { Proposal }
import ./record { Record, RecordFile }
import ./report
import ./sources
import ./splice

// Finds the switches in a Go module that forget a constant or a type.
data Options {
  tags: Text = "",  // build tags, with commas between them
  all: Bool,        // have check, diff and write disregard missingcase.accepted
  place: Place?,    // keep those three to a folder, a file or FILE:LINE[:COLUMN]
  command: Command,
}
  where place is none or command is :check(_) | :diff(_) | :write(_),
    "--in is only for check, diff and write"

type Command =
  | check(folder: cli.File)   // report the missing cases
  | diff(folder: cli.File)    // show placeholders for them, as a patch
  | write(folder: cli.File)   // add those placeholders to the files
  | sets(folder: cli.File)    // list the closed sets and their members
  | accept(folder: cli.File)  // record the missing cases, so that only new ones are reported
  | prune(folder: cli.File)   // take what's no longer missing out of that record

Options is cli.Cli {
  tags as "--tags TAGS", all as "--all", place as "--in PLACE", command as "COMMAND"
}

const exit_trouble: u8 = 2

const tag_separators = ascii_set(", ")  // The go command takes either.

// A file is only ever replaced if it's still as it was read. Unless it's the record, the new one
// has all of its bytes.
claim never uses files except [files.read, file_changes.Snapshot.replace_if_unchanged]

claim before file_changes.Snapshot.replace_if_unchanged(seen, path, saved, _) {
  (seen.bytes is some(before) and splice.only_adds(before, saved))
    or any sources.read(root, _, _) returned _ { root.inside("missingcase.accepted") == path }
}

fn run(options: Options) -> u8 {
  // Only write, accept and prune change a file. Write only adds to one, and the others change only
  // the record.
  claim if options.command is not :write(_) | :accept(_) | :prune(_) {
    file_changes.Snapshot.replace_if_unchanged never called
  }

  claim before file_changes.Snapshot.replace_if_unchanged(seen, path, saved, _) {
    if options.command is :write(_) {
      seen.bytes is some(before) and splice.only_adds(before, saved)
    } else {
      any sources.read(folder, _, _) returned _ { folder.inside("missingcase.accepted") == path }
    }
  }

  // With --in, no file outside the place is changed.
  claim before file_changes.Snapshot.replace_if_unchanged(_, path, _, _) {
    if options.place is some(place) {
      any sources.read(folder, _, _) returned _ {
        any file: Text { place.holds_file(file) and folder.inside(file) == path }
      }
    }
  }

  // Write never saves a file that was found to be a link, or to have one that leads to it.
  claim before file_changes.Snapshot.replace_if_unchanged(_, path, _, _) {
    if options.command is :write(_) {
      any sources.read(folder, _, _) returned read {
        any file: Text { not read.linked.has(file) and folder.inside(file) == path }
      }
    }
  }

  // A check judges the module by its own policy and record, prints every finding in its place that
  // isn't accepted, and passes only with none.
  claim if succeeds and options.command is :check(_) {
    any sources.read(_, _, _) returned read {
      any Module.load(_, _, files, _) returned _ { files == read.files }
        and any Module.survey(_) returned survey {
          any record_for(_, _) returned kept {
            any places.select(place, surveyed) returned selection {
              spec omissions =
                selection.narrow(accepted.pass_over(findings.of(survey, read.policy), kept.record))
              place == options.place
                and identical(surveyed, survey)
                and io.printed() == report.of_findings(omissions).bytes
                and (result == 0) == omissions.is_empty()
            }
          }
        }
    }
  }

  // The record is the one in the module's folder.
  claim before record_for(asked, folder) {
    identical(asked, options) and sources.read(folder, _, _) returned _
  }

  // Accept and prune revise that record by all of the findings.
  claim if succeeds and options.command is :accept(_) | :prune(_) {
    any sources.read(_, _, _) returned read {
      any Module.load(_, _, files, _) returned _ { files == read.files }
        and any Module.survey(_) returned survey {
          any record_for(_, _) returned kept {
            any revise(_, revised, revision, _) returned _ {
              identical(revised, kept)
                and if options.command is :accept(_) {
                  identical(
                    revision,
                    accepted.accept(findings.of(survey, read.policy), kept.record),
                  )
                } else {
                  any sources.unchecked_among(_, _, _) returned unchecked {
                    identical(
                      revision,
                      accepted.prune(findings.of(survey, read.policy), kept.record, unchecked),
                    )
                  }
                }
            }
          }
        }
    }
  }

  // A write passes only if it has saved its proposal, and that leaves nothing missing in its place.
  claim if succeeds and options.command is :write(_) {
    any proposals.make(_, _, _) returned made {
      (result == 0) == made.remaining.is_empty()
        and any Proposal.save(saved, _) returned _ { identical(saved, made) }
    }
  }

  // What it proposes from is the module, the policy and the record that it read, for the place
  // that it was given, and it saves in that folder.
  claim before proposals.make(proposed_from, lines, place) {
    place == options.place
      and last sources.read(_, _, _) returned read
      and identical(proposed_from, read)
      and last record_for(_, _) returned kept
      and identical(lines, kept.record)
  }

  claim before Proposal.save(_, folder) { sources.read(folder, _, _) returned _ }

  root = match options.command {
    :check(folder) | :diff(folder) | :write(folder) | :sets(folder) => folder.path()
    :accept(folder) | :prune(folder) => folder.path()
  }

  goroot = settings.path("GOROOT") else "/usr/local/go"
  tags = options.tags.split_in(tag_separators).map(tag => Text(tag))
  given = sources.read(root, goroot, tags)
  kept = record_for(options, root)
  warn_of_c(given)
  is_complete = match options.command {
    :check(_) => {
      survey = given.survey()
      selection = places.select(options.place, survey)
      found = findings.of(survey, given.policy)
      revision = pruned(root, survey.paths, found, kept.record)
      omissions = selection.narrow(accepted.pass_over(found, kept.record))
      io.write_stdout(report.of_findings(omissions))
      warn_of_stale(revision)
      omissions.is_empty()
    }
    :diff(_) => {
      proposal = proposals.make(given, kept.record, options.place)
      io.write_stdout(report.as_diff(proposal.changes))
      warn_of_remaining(proposal)
      proposal.changes.is_empty() and proposal.remaining.is_empty()
    }
    :write(_) => {
      proposal = proposals.make(given, kept.record, options.place)
      proposal.save(root)
      io.write_stdout(report.of_changes(proposal.changes))
      warn_of_remaining(proposal)
      proposal.remaining.is_empty()
    }
    :sets(_) => {
      var module = given.load(given.files)
      io.write_stdout(report.of_sets(module.sets()))
      true
    }
    :accept(_) => {
      revision = accepted.accept(findings.of(given.survey(), given.policy), kept.record)
      revise(root, kept, revision, report.of_accept(revision))
      true
    }
    :prune(_) => {
      survey = given.survey()
      revision = pruned(root, survey.paths, findings.of(survey, given.policy), kept.record)
      revise(root, kept, revision, report.of_prune(revision))
      true
    }
  }

  if is_complete { 0 } else { 1 }
}

fn record_for(options: Options, root: Path) -> RecordFile {
  // With --all, check, diff and write accept nothing.
  claim if options.all and options.command is :check(_) | :diff(_) | :write(_) {
    succeeds and result.record.is_empty()
  }

  // Otherwise the record is the one in that folder, for every command but sets.
  claim if succeeds
      and (options.command is :accept(_) | :prune(_)
        or (not options.all and options.command is not :sets(_))) {
    any record.read(folder) returned read { folder == root and identical(result, read) }
  }

  is_read = match options.command {
    :check(_) | :diff(_) | :write(_) => not options.all
    :accept(_) | :prune(_) => true
    :sets(_) => false
  }

  if is_read { record.read(root) } else { RecordFile.absent() }
}

fn pruned(root: Path, checked: Set<Text>, found: [Finding], lines: Record) -> Revision {
  paths = Set.of(lines.map((omission, _) => omission.path))
  accepted.prune(found, lines, sources.unchecked_among(root, paths, checked))
}

fn revise(root: Path, kept: RecordFile, revision: Revision, summary: Str) {
  // It saves the revision, and leaves the file alone if that has no changes.
  claim if revision.size() == 0 { file_changes.Snapshot.replace_if_unchanged never called }
  claim if succeeds and revision.size() > 0 {
    any RecordFile.replace(_, _, saved) returned _ { identical(saved, revision.record) }
  }

  if revision.size() > 0 { kept.replace(root, revision.record) }

  // The job is done, and exiting with 2 would say that nothing had changed.
  io.write_stdout(summary) catch e { io.print_error("missingcase: {e.unquoted()}") }
}

// Only cgo could say what comes from C, and that isn't run.
fn warn_of_c(given: sources.Sources) {
  for path in given.importers_of_c() {
    io.print_error("missingcase: {path} imports C, so some cases may go unseen")
  }
}

fn warn_of_remaining(proposal: Proposal) {
  if proposal.remaining.is_empty() { return }
  io.print_error("missingcase: no placeholder can be written for these:")
  io.print_error(report.of_findings(proposal.remaining).trim_end())
}

fn warn_of_stale(revision: Revision) {
  if revision.size() == 0 { return }
  io.print_error("missingcase: prune would change {revision.size()} of the accepted lines")
}

fn trouble(message: Str, details: [Text] = []) -> u8 {
  for detail in details { io.print_error(detail) }
  io.report(exit_trouble, "missingcase: {system.unquoted_line(message)}")
}

pub fn main() -> u8 {
  options = cli.read<Options>("missingcase") catch e { return cli.report(e) }

  // The last would quietly take over from the others. (`reject_repeats` would refuse --tags too.)
  if Env.args().count(arg => arg == "--in" or arg.starts_with("--in=")) > 1 {
    return cli.report(cli.invalid("missingcase", "--in was given twice"))
  }

  run(options) catch failure {
    match failure {
      io.Error(e) => trouble("{e.unquoted()}")
      settings.Invalid(e) => settings.report(e)
      go_mod.NoModulePath(_) => trouble("go.mod has no module line")
      policy.BadRule(e) => trouble("missingcase.policy:{e.line}: expected {policy.grammar}")
      record.BadLine(e) => trouble("{record.file_name}:{e.line}: {e.problem.message}")
      record.UnwritablePath(e) => trouble(
        "{record.file_name} can't hold a line for {e.path}, because of a tab or a line break"
      )
      places.NothingChecked(e) => trouble("nothing is checked in {e.place.given}")
      DoesNotCompile(e) => trouble("the module doesn't compile, so it wasn't checked", e.problems)
      proposals.FailedTrial(e) =>
        trouble("the placeholders wouldn't work, so none is proposed", e.problems)
    }
  }
}

// The command line, and the messages and exit code for each way that a run can end.
import cli
import file_changes
import io
import settings
import system
import ./commands { Job, accept, check, diff, prune, sets, write }
import ./go_mod
import ./golang { DoesNotCompile }
import ./places { Place }
import ./policy
import ./proposals
import ./record { RecordFile }
import ./sources

// Finds the switches in a Go module that forget a constant or a type.
data Options {
  tags: Text = "",  // build tags, with commas between them
  all: Bool,        // have check, diff and write disregard missingcase.accepted
  place: Place?,    // keep those three to a folder, a file or FILE:LINE[:COLUMN]
  command: Command,
}
  where place is none or command is :check(_) | :diff(_) | :write(_),
    "--in is only for check, diff and write"

type Command =
  | check(folder: cli.File)   // report the missing cases
  | diff(folder: cli.File)    // show placeholders for them, as a patch
  | write(folder: cli.File)   // add those placeholders to the files
  | sets(folder: cli.File)    // list the closed sets and their members
  | accept(folder: cli.File)  // record the missing cases, so that only new ones are reported
  | prune(folder: cli.File)   // take what's no longer missing out of that record

Options is cli.Cli {
  tags as "--tags TAGS", all as "--all", place as "--in PLACE", command as "COMMAND"
}

const exit_trouble: u8 = 2

const tag_separators = ascii_set(", ")  // The go command takes either.

// A file is only ever replaced if it's still as it was read.
claim never uses files except [files.read, file_changes.Snapshot.replace_if_unchanged]
claim never uses file_changes.Snapshot.replace_if_unchanged except [run]

fn run(options: Options) -> u8 {
  // Only these commands change a file, and nothing but a command prints to standard output.
  claim never uses file_changes.Snapshot.replace_if_unchanged except [write, accept, prune]
  claim never uses Stdout except [check, diff, write, sets, accept, prune]

  // No command is run but the one that's asked for, and it's given the job for these options.
  claim before check(job) { options.command is :check(_) and is_job_for(options, job) }
  claim before diff(job) { options.command is :diff(_) and is_job_for(options, job) }
  claim before write(job) { options.command is :write(_) and is_job_for(options, job) }
  claim before sets(job) { options.command is :sets(_) and is_job_for(options, job) }
  claim before accept(job) { options.command is :accept(_) and is_job_for(options, job) }
  claim before prune(job) { options.command is :prune(_) and is_job_for(options, job) }

  // The exit code is that command's, and a report is printed only once.
  claim if succeeds {
    match options.command {
      :check(_) => check returned result and check.calls.size == 1
      :diff(_) => diff returned result
      :write(_) => write returned result
      :sets(_) => sets returned result
      :accept(_) => accept returned result
      :prune(_) => prune returned result
    }
  }

  job = read_job(options)
  warn_of_c(job.given)
  match options.command {
    :check(_) => check(job)
    :diff(_) => diff(job)
    :write(_) => write(job)
    :sets(_) => sets(job)
    :accept(_) => accept(job)
    :prune(_) => prune(job)
  }
}

spec fn is_job_for(options: Options, job: Job) -> Bool {
  last read_job(asked) returned read and identical(asked, options) and identical(job, read)
}

fn read_job(options: Options) -> Job {
  // The sources, the policy and the record are all from one folder.
  claim if succeeds {
    result.place == options.place
      and any sources.read(root, _, _) returned given {
        root == result.root and identical(result.given, given)
      }
      and any record_for(asked, root) returned kept {
        identical(asked, options) and root == result.root and identical(result.kept, kept)
      }
  }

  root = match options.command {
    :check(folder) | :diff(folder) | :write(folder) | :sets(folder) => folder.path()
    :accept(folder) | :prune(folder) => folder.path()
  }

  goroot = settings.path("GOROOT") else "/usr/local/go"
  tags = options.tags.split_in(tag_separators).map(tag => Text(tag))
  given = sources.read(root, goroot, tags)
  Job { root, given, kept: record_for(options, root), place: options.place }
}

fn record_for(options: Options, root: Path) -> RecordFile {
  // With --all, check, diff and write accept nothing.
  claim if options.all and options.command is :check(_) | :diff(_) | :write(_) {
    succeeds and result.record.is_empty()
  }

  // Otherwise the record is the one in that folder, for every command but sets.
  claim if succeeds
      and (options.command is :accept(_) | :prune(_)
        or (not options.all and options.command is not :sets(_))) {
    any record.read(folder) returned read { folder == root and identical(result, read) }
  }

  is_read = match options.command {
    :check(_) | :diff(_) | :write(_) => not options.all
    :accept(_) | :prune(_) => true
    :sets(_) => false
  }

  if is_read { record.read(root) } else { RecordFile.absent() }
}

// Only cgo could say what comes from C, and that isn't run.
fn warn_of_c(given: sources.Sources) {
  for path in given.importers_of_c() {
    io.print_error("missingcase: {path} imports C, so some cases may go unseen")
  }
}

fn trouble(message: Str, details: [Text] = []) -> u8 {
  for detail in details { io.print_error(detail) }
  io.report(exit_trouble, "missingcase: {system.unquoted_line(message)}")
}

pub fn main() -> u8 {
  options = cli.read<Options>("missingcase") catch e { return cli.report(e) }

  // The last would quietly take over from the others. (`reject_repeats` would refuse --tags too.)
  if Env.args().count(arg => arg == "--in" or arg.starts_with("--in=")) > 1 {
    return cli.report(cli.invalid("missingcase", "--in was given twice"))
  }

  run(options) catch failure {
    match failure {
      io.Error(e) => trouble("{e.unquoted()}")
      settings.Invalid(e) => settings.report(e)
      go_mod.NoModulePath(_) => trouble("go.mod has no module line")
      policy.BadRule(e) => trouble("missingcase.policy:{e.line}: expected {policy.grammar}")
      record.BadLine(e) => trouble("{record.file_name}:{e.line}: {e.problem.message}")
      record.UnwritablePath(e) => trouble(
        "{record.file_name} can't hold a line for {e.path}, because of a tab or a line break"
      )
      places.NothingChecked(e) => trouble("nothing is checked in {e.place.given}")
      DoesNotCompile(e) => trouble("the module doesn't compile, so it wasn't checked", e.problems)
      proposals.FailedTrial(e) =>
        trouble("the placeholders wouldn't work, so none is proposed", e.problems)
    }
  }
}

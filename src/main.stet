// The command line, and the messages and exit code for each way that a run can end.
import cli
import grants
import io
import settings
import system
import ./findings
import ./golang { DoesNotCompile, Module }
import ./placeholders
import ./policy
import ./report
import ./sources

// Finds the switches in a Go module that forget a constant or a type.
data Options {
  tags: Text = "",  // build tags, with commas between them
  command: Command,
}

type Command =
  | check(folder: cli.File)  // report the missing cases
  | diff(folder: cli.File)   // show placeholders for them, as a patch
  | sets(folder: cli.File)   // list the closed sets and their members

Options is cli.Cli { tags as "--tags TAGS", command as "COMMAND" }

const exit_missing: u8 = 1
const exit_trouble: u8 = 2

fn run(options: Options) -> u8 {
  root = match options.command {
    :check(folder) | :diff(folder) | :sets(folder) => folder.path()
  }

  goroot = grants.readable(settings.path("GOROOT") else "/usr/local/go")
  tags = options.tags.split(',').map(tag => Text(tag))
  found = sources.read(root)
  var module = Module.load(goroot, found.import_path, found.files, tags)
  match options.command {
    :check(_) => {
      omissions = findings.of(module.survey(), found.policy)
      io.write_stdout(report.of_findings(omissions))
      if omissions.is_empty() { 0 } else { exit_missing }
    }
    :diff(_) => {
      omissions = findings.of(module.survey(), found.policy)
      io.write_stdout(report.as_diff(placeholders.add(edit module, found.files, omissions)))
      if omissions.is_empty() { 0 } else { exit_missing }
    }
    :sets(_) => {
      io.write_stdout(report.of_sets(module.sets()))
      0
    }
  }
}

fn trouble(message: Str) -> u8 {
  io.report(exit_trouble, "missingcase: {system.unquoted_line(message)}")
}

pub fn main() -> u8 {
  options = cli.read<Options>("missingcase") catch e { return cli.report(e) }
  run(options) catch failure {
    match failure {
      io.Error(e) => trouble("{e.unquoted()}")
      settings.Invalid(e) => settings.report(e)
      sources.NoModulePath(_) => trouble("go.mod has no module line")
      policy.BadRule(e) => trouble("missingcase.policy:{e.line}: expected {policy.grammar}")
      DoesNotCompile(e) => {
        for problem in e.problems { io.print_error(problem) }
        trouble("the module doesn't compile, so it wasn't checked")
      }
    }
  }
}

// The text that the commands print.
import diff
import ./accepted { Revision }
import ./findings { Finding }
import ./golang { ClosedSet, Switch }
import ./members
import ./placeholders { Change }
import ./record

pub fn of_sets(sets: [ClosedSet]) -> Text {
  var text = ""
  for set in sets {
    text.add("{set.name}\n")
    for _, names in members.of(set) { text.add("  {members.label(names)}\n") }
  }

  text
}

pub fn of_findings(found: [Finding]) -> Text {
  var text = ""
  for finding in found {
    labels = finding.missing.map((_, names) => members.label(names)).join(", ")
    text.add("{position(finding.switch)}: switch on {finding.set_name} is missing {labels}")
    text.add(
      if finding.switch.has_default {
        " (the policy doesn't let its default stand in)\n"
      } else {
        "\n"
      }
    )
  }

  text
}

// `git apply` and `patch -p1` take this, in the module's folder.
pub fn as_diff(changes: [Change]) -> List<u8> {
  changes.flat_map(change => {
    // The tab tells them where a name that has a space ends.
    path = if change.path.has(' ') { "{change.path}\t" } else { change.path }
    concat(["--- a/{path}\n+++ b/{path}\n", diff.unified(change.before, change.after, 3)])
  })
}

fn position(switch: Switch) -> Text { "{switch.path}:{switch.line}:{switch.column}" }

pub fn of_changes(changes: [Change]) -> Text {
  changes
    .map(change => "{change.path}: added {change.case_count.with_noun("case", "cases")}\n")
    .join("")
}

pub fn of_accept(revision: Revision) -> Text {
  "{record.file_name}: added {revision.line_changes}, raised {revision.count_changes}\n"
}

pub fn of_prune(revision: Revision) -> Text {
  "{record.file_name}: removed {revision.line_changes}, lowered {revision.count_changes}\n"
}

// The text that the commands print.
import ./findings { Finding }
import ./golang { ClosedSet, Switch }
import ./members

pub fn of_sets(sets: [ClosedSet]) -> Text {
  var text = ""
  for set in sets {
    text.add("{set.name}\n")
    for _, names in members.of(set) { text.add("  {members.label(names)}\n") }
  }

  text
}

pub fn of_findings(found: [Finding]) -> Text {
  var text = ""
  for finding in found {
    labels = finding.missing.map((_, names) => members.label(names)).join(", ")
    text.add("{place(finding.switch)}: switch on {finding.set_name} is missing {labels}")
    text.add(
      if finding.switch.has_default {
        " (the policy doesn't let its default stand in)\n"
      } else {
        "\n"
      }
    )
  }

  text
}

fn place(switch: Switch) -> Text { "{switch.path}:{switch.line}:{switch.column}" }

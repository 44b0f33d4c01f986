// The text that the commands print.
import ./golang { ClosedSet }
import ./members

pub fn of_sets(sets: [ClosedSet]) -> Text {
  var text = ""
  for set in sets {
    text.add("{set.name}\n")
    for _, names in members.of(set) { text.add("  {members.label(names)}\n") }
  }

  text
}

// Decides what the members of a closed set are.
import ./golang { ClosedSet, Constant }

// Each member's names, by its key, in the order of their declarations.
pub type Members = Map<Text, List<Text>>

pub fn of(set: ClosedSet) -> Members { of_constants(set.constants) }

fn of_constants(constants: [Constant]) -> Members {
  // There's one member for each value, however many constants have it.
  claim every key: Text {
    result.has(key) == constants.any(constant => constant.key == key)
  }

  var members = Members()
  for constant in constants { members.get_or_insert(constant.key, []).push(constant.name) }
  members
}

// Shows a member as in "Canceled (or Cancelled)".
pub fn label(names: [Text]) -> Text {
  [first, ..] = names else panic("every member has a name")
  if names.size == 1 { first } else { "{first} (or {names[1..].join(", ")})" }
}

test label {
  ["Paid"]                  => "Paid"
  ["Void", "Null", "Empty"] => "Void (or Null, Empty)"
}

// Decides what the members of a closed set are.
import ./golang { ClosedSet, Constant, Implementer }

// Each member's names, by its key, in the order of their declarations.
pub type Members = Map<Text, List<Text>>

pub fn of(set: ClosedSet) -> Members {
  match set.declared {
    :constants(constants) => of_constants(constants)
    :types(implementers) => of_types(implementers)
  }
}

fn of_constants(constants: [Constant]) -> Members {
  // There's one member for each value, however many constants have it.
  claim every key: Text {
    result.has(key) == constants.any(constant => constant.key == key)
  }

  var members = Members()
  for constant in constants { members.get_or_insert(constant.key, []).push(constant.name) }
  members
}

fn of_types(implementers: [Implementer]) -> Members {
  var members = Members()
  for implementer in implementers {
    if not is_meant_as_member(implementer) { continue }
    if implementer.value is some(value) {
      members[value.key] = [implementer.name]
    } else {
      members[implementer.pointer.key] = ["*{implementer.name}"]
    }
  }

  members
}

// A private type that others embed is usually just there to give them the private method.
fn is_meant_as_member(implementer: Implementer) -> Bool {
  implementer.is_home and (implementer.is_exported or not implementer.is_embedded)
}

// Shows a member as in "Canceled (or Cancelled)".
pub fn label(names: [Text]) -> Text {
  [first, ..] = names else panic("every member has a name")
  if names.size == 1 { first } else { "{first} (or {names[1..].join(", ")})" }
}

test label {
  ["Paid"]                  => "Paid"
  ["Void", "Null", "Empty"] => "Void (or Null, Empty)"
}

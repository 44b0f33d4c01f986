// Decides what the members of a closed set are.
import ./golang { ClosedSet, Constant, Implementer }

// Each member's names, by its key, in the order of their declarations.
pub type Members = Map<Text, List<Text>>

pub fn of(set: ClosedSet) -> Members {
  match set.declared {
    :constants(constants) => of_constants(constants)
    :types(implementers) => of_types(implementers)
  }
}

fn of_constants(constants: [Constant]) -> Members {
  // There's one member for each value, however many constants have it.
  claim every key: Text {
    result.has(key) == constants.any(constant => constant.key == key)
  }

  var members = Members()
  for constant in constants { members.get_or_insert(constant.key, []).push(constant.name) }
  members
}

fn of_types(implementers: [Implementer]) -> Members {
  // Whatever the module puts in the interface is a member.
  claim every implementer in implementers {
    if implementer.pointer.is_stored { result.has(implementer.pointer.key) }
  }

  claim every implementer in implementers {
    if implementer.value is some(value) and value.is_stored { result.has(value.key) }
  }

  var members = Members()
  for implementer in implementers {
    (by_value, by_pointer) = forms_of(implementer)
    if by_value and implementer.value is some(value) { members[value.key] = [implementer.name] }
    if by_pointer { members[implementer.pointer.key] = ["*{implementer.name}"] }
  }

  members
}

// Says whether T and *T are members. Where T implements the interface *T does too, but asking for
// both would flag nearly every switch. So go by the best evidence that the module gives.
fn forms_of(implementer: Implementer) -> (Bool, Bool) {
  pointer = implementer.pointer
  is_value_stored = implementer.value?.is_stored else false
  is_value_named = implementer.value?.is_named else false
  if is_value_stored or pointer.is_stored { return (is_value_stored, pointer.is_stored) }
  if is_value_named or pointer.is_named { return (is_value_named, pointer.is_named) }
  if not is_meant_as_member(implementer) { return (false, false) }
  (implementer.value is not none, implementer.value is none)
}

// A private type that others embed is usually just there to give them the private method.
fn is_meant_as_member(implementer: Implementer) -> Bool {
  implementer.is_home and (implementer.is_exported or not implementer.is_embedded)
}

// Shows a member as in "Canceled (or Cancelled)".
pub fn label(names: [Text]) -> Text {
  [first, ..] = names else panic("every member has a name")
  if names.size == 1 { first } else { "{first} (or {names[1..].join(", ")})" }
}

test label {
  ["Paid"]                  => "Paid"
  ["Void", "Null", "Empty"] => "Void (or Null, Empty)"
}

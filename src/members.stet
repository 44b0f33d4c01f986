// Decides what the members of a closed set are.
import ./golang { ClosedSet, Constant, Implementer }

// Each member's names, by its key, in the order of their declarations.
pub type Members = Map<Text, List<Text>>

// The module has a constant with this value, or puts this T or *T in the interface.
pub spec fn is_in_use(set: ClosedSet, key: Text) -> Bool {
  match set.declared {
    :constants(constants) => any constant in constants { constant.key == key }
    :types(implementers) => any implementer in implementers {
      (implementer.pointer.is_stored and implementer.pointer.key == key)
        or (implementer.value is some(value) and value.is_stored and value.key == key)
    }
  }
}

pub fn of(set: ClosedSet) -> Members {
  // Whatever is in use is a member.
  claim every key: Text {
    if is_in_use(set, key) { result.has(key) }
  }

  // A public type beside the interface is a member in some form, even if nothing stores it yet.
  claim if set.declared is :types(implementers) {
    every implementer in implementers {
      if implementer.is_home and implementer.is_exported {
        result.has(implementer.pointer.key)
          or (implementer.value is some(value) and result.has(value.key))
      }
    }
  }

  // A group has one member for each value, with the names of just the constants that have it.
  claim if set.declared is :constants(constants) {
    every key, names in result { names.size > 0 and names == names_with_value(constants, key) }
  }

  // An interface's members are forms of its implementers, each under its own name.
  claim if set.declared is :types(implementers) {
    every key, names in result {
      any implementer in implementers { is_form_of(implementer, key, names) }
    }
  }

  match set.declared {
    :constants(constants) => of_constants(constants)
    :types(implementers) => of_types(implementers)
  }
}

spec fn names_with_value(constants: [Constant], key: Text) -> [Text] {
  constants.filter(constant => constant.key == key).map(constant => constant.name)
}

spec fn is_form_of(implementer: Implementer, key: Text, names: [Text]) -> Bool {
  names.size == 1
    and ((implementer.value is some(value) and value.key == key and names[0] == implementer.name)
      or (implementer.pointer.key == key and names[0].bytes == ['*'] + implementer.name.bytes))
}

fn of_constants(constants: [Constant]) -> Members {
  // There's one member for each value, however many constants have it.
  claim every key: Text {
    result.has(key) == constants.any(constant => constant.key == key)
  }

  claim every key, names in result { names.size > 0 and names == names_with_value(constants, key) }

  var members = Members()
  for at, constant in constants {
    invariant every key: Text {
      (members.get(key) else []) == names_with_value(constants[..at], key)
    }

    invariant every _, names in members { names.size > 0 }

    members.get_or_insert(constant.key, []).push(constant.name)
  }

  members
}

fn of_types(implementers: [Implementer]) -> Members {
  // Whatever the module puts in the interface is a member.
  claim every implementer in implementers {
    if implementer.pointer.is_stored { result.has(implementer.pointer.key) }
  }

  claim every implementer in implementers {
    if implementer.value is some(value) and value.is_stored { result.has(value.key) }
  }

  var members = Members()
  for implementer in implementers {
    (by_value, by_pointer) = forms_of(implementer)
    if by_value and implementer.value is some(value) { members[value.key] = [implementer.name] }
    if by_pointer { members[implementer.pointer.key] = ["*{implementer.name}"] }
  }

  members
}

// Says whether T and *T are members. Where T implements the interface *T does too, but asking for
// both would flag nearly every switch. So go by the best evidence that the module gives.
fn forms_of(implementer: Implementer) -> (Bool, Bool) {
  pointer = implementer.pointer
  is_value_stored = implementer.value?.is_stored else false
  is_value_named = implementer.value?.is_named else false
  if is_value_stored or pointer.is_stored { return (is_value_stored, pointer.is_stored) }
  if is_value_named or pointer.is_named { return (is_value_named, pointer.is_named) }
  if not is_meant_as_member(implementer) { return (false, false) }
  (implementer.value is not none, implementer.value is none)
}

// A private type that others embed is usually just there to give them the private method.
fn is_meant_as_member(implementer: Implementer) -> Bool {
  implementer.is_home and (implementer.is_exported or not implementer.is_embedded)
}

// Shows a member as in "Canceled (or Cancelled)".
pub fn label(names: [Text]) -> Text {
  [first, ..] = names else panic("every member has a name")
  if names.size == 1 { first } else { "{first} (or {names[1..].join(", ")})" }
}

test label {
  ["Paid"]                  => "Paid"
  ["Void", "Null", "Empty"] => "Void (or Null, Empty)"
}

// Compares today's omissions with those that the record accepts.
import big
import ./findings { Finding, are_in_order, are_named }
import ./members { Members }
import ./record { Omission, Record }

// How many switches have each omission today.
type Counts = Map<Omission, Size>

// The finding is for a switch in that file and function, on that set, which is missing that name.
pub spec fn shows(finding: Finding, omission: Omission) -> Bool {
  finding.switch.path == omission.path
    and finding.switch.function == omission.function
    and finding.set_name == omission.set_name
    and any _, names in finding.missing { names.has(omission.name) }
}

pub spec fn count_in(found: [Finding], omission: Omission) -> Int {
  found.count(finding => shows(finding, omission))
}

// The count on an omission's line, or 0 if it has none.
pub spec fn allowance(record: Record, omission: Omission) -> Int {
  if record.get(omission) is some(count) { count.value() } else { 0 }
}

// In the finding's function, each of a member's names has a count that's at least today's.
pub spec fn is_accepted(found: [Finding], record: Record, finding: Finding, names: [Text]) -> Bool {
  every name in names {
    allowance(record, omission_of(finding, name)) >= count_in(found, omission_of(finding, name))
  }
}

fn omission_of(finding: Finding, name: Text) -> Omission {
  switch = finding.switch
  Omission { path: switch.path, function: switch.function, set_name: finding.set_name, name }
}

fn tally(found: [Finding]) -> Counts {
  claim every omission: Omission { (result.get(omission) else 0) == count_in(found, omission) }

  var counts = Counts()
  for at, finding in found {
    invariant every omission: Omission {
      (counts.get(omission) else 0) == count_in(found[..at], omission)
    }

    count_switch(edit counts, finding)
  }

  counts
}

fn count_switch(edit counts: Counts, finding: Finding) {
  claim every omission: Omission {
    counts.get(omission)
      == if shows(finding, omission) {
        some(((old counts).get(omission) else 0) + 1)
      } else {
        (old counts).get(omission)
      }
  }

  spec before = counts
  names = names_in(finding)
  for name in names {
    invariant every omission: Omission {
      counts.get(omission)
        == if shows(finding, omission) and not _rest.has(omission.name) {
          some((before.get(omission) else 0) + 1)
        } else {
          before.get(omission)
        }
    }

    counts.get_or_insert(omission_of(finding, name), 0) += 1
  }
}

// Two members of an interface can share a name, and their switch still counts once.
fn names_in(finding: Finding) -> Set<Text> {
  claim every name: Text {
    result.has(name) == any _, names in finding.missing { names.has(name) }
  }

  var all = Set<Text>()
  for _, names in finding.missing { all.extend(names) }
  all
}

fn covers(record: Record, omission: Omission, count: Size) -> Bool {
  claim result == (allowance(record, omission) >= count)

  allowed = record.get(omission) else return count == 0
  allowed.compare(big.Nat.from_u64(u64(count))) >= 0
}

// The findings without their accepted members.
pub fn pass_over(take found: List<Finding>, record: Record) -> List<Finding> {
  // Whatever isn't accepted is still reported.
  claim every finding in old found {
    every key, names in finding.missing {
      if not is_accepted(old found, record, finding, names) {
        findings.reports(result, finding.index, key)
      }
    }
  }

  // Nothing else is.
  claim if are_named(old found) {
    every left in result {
      any finding in old found { is_rest_of(left, finding, old found, record) }
    }
  }

  // The switches stay in order, so none is there twice.
  claim if are_in_order(old found) { are_in_order(result) }

  claim if record.is_empty() { identical(result, old found) }

  if record.is_empty() { return found }  // This saves counting.
  today = tally(found)
  var left = List<Finding>()
  for at, finding in found {
    invariant every kept in left {
      any done in found[..at] { is_rest_of(kept, done, found, record) }
    }

    missing = unaccepted_in(finding, today, record)
    prove every _, names in finding.missing {
      is_covered(today, record, finding, names) == is_accepted(found, record, finding, names)
    }

    if not missing.is_empty() { left.push(Finding { ..finding, missing }) }
  }

  left
}

fn unaccepted_in(finding: Finding, today: Counts, record: Record) -> Members {
  claim every key, names in result {
    finding.missing.get(key) == names and not is_covered(today, record, finding, names)
  }

  claim every key, names in finding.missing {
    is_covered(today, record, finding, names) or result.has(key)
  }

  var missing = Members()
  for key, names in finding.missing {
    are_covered = names.all(name => {
      omission = omission_of(finding, name)
      covers(record, omission, today.get(omission) else panic("it was counted"))
    })

    if not are_covered { missing[key] = names }
  }

  missing
}

spec fn is_covered(today: Counts, record: Record, finding: Finding, names: [Text]) -> Bool {
  every name in names {
    allowance(record, omission_of(finding, name)) >= (today.get(omission_of(finding, name)) else 0)
  }
}

// It's the same finding, with one or more of the members that aren't accepted.
pub spec fn is_rest_of(left: Finding, finding: Finding, found: [Finding], record: Record) -> Bool {
  left.index == finding.index
    and identical(left.switch, finding.switch)
    and left.set_name == finding.set_name
    and not left.missing.is_empty()
    and every key, names in left.missing {
      finding.missing.get(key) == names and not is_accepted(found, record, finding, names)
    }
}

// A record after `accept` or `prune`, with how many lines came or went, and how many counts moved.
pub data Revision { record: Record, line_changes: Size = 0, count_changes: Size = 0 }

pub fn Revision.size(self) -> Int { @line_changes + @count_changes }

// Adds a line for each omission that has none, and raises each count that's too low.
pub fn accept(found: [Finding], record: Record) -> Revision {
  claim every omission: Omission {
    allowance(result.record, omission)
      == max(allowance(record, omission), count_in(found, omission))
  }

  claim if result.size() == 0 { identical(result.record, record) }

  var revision = Revision { record }
  for omission, count in tally(found) {
    if covers(record, omission, count) { continue }
    if record.has(omission) { revision.count_changes += 1 } else { revision.line_changes += 1 }
    revision.record[omission] = big.Nat.from_u64(u64(count))
  }

  revision
}

// Lowers each count that's too high, and removes the lines that reach 0. This build says nothing
// about the unchecked files, so their lines stay.
pub fn prune(found: [Finding], record: Record, unchecked: Set<Text>) -> Revision {
  claim every omission: Omission {
    allowance(result.record, omission)
      == if unchecked.has(omission.path) {
        allowance(record, omission)
      } else {
        min(allowance(record, omission), count_in(found, omission))
      }
  }

  claim if result.size() == 0 { identical(result.record, record) }

  if record.is_empty() { return Revision { record } }  // This saves counting.
  today = tally(found)
  var revision = Revision { record }
  for omission, _ in record {
    invariant every other: Omission {
      allowance(revision.record, other)
        == if _rest.has(other) or unchecked.has(other.path) {
          allowance(record, other)
        } else {
          min(allowance(record, other), count_in(found, other))
        }
    }

    count = today.get(omission) else 0
    if unchecked.has(omission.path) or not covers(record, omission, count + 1) { continue }
    if count == 0 {
      _ = revision.record.swap_remove(omission)
      revision.line_changes += 1
    } else {
      revision.record[omission] = big.Nat.from_u64(u64(count))
      revision.count_changes += 1
    }
  }

  revision
}

// Straight after `accept`, nothing is reported.
pub proof fn accept_leaves_nothing(found: List<Finding>, record: Record) {
  require are_named(found)
  claim pass_over(found, accept(found, record).record).is_empty()

  spec revised = accept(found, record).record
  prove every finding in found {
    every _, names in finding.missing { is_accepted(found, revised, finding, names) }
  }

  spec left = pass_over(found, revised)
  prove if left.size > 0 {
    any finding in found { is_rest_of(left[0], finding, found, revised) }
  }

  prove if left.size > 0 { left[0].missing.has(left[0].missing.keys()[0]) }
}

// The same switches are reported for the same members after `prune` as before it.
pub proof fn prune_changes_no_report(
  found: List<Finding>,
  record: Record,
  unchecked: Set<Text>,
  index: Int,
  key: Text,
) {
  require are_named(found)
  claim findings.reports(pass_over(found, prune(found, record, unchecked).record), index, key)
    == findings.reports(pass_over(found, record), index, key)
}

// Whatever else the record holds, a name that it never mentions is reported.
pub proof fn new_member_is_reported(
  found: List<Finding>,
  record: Record,
  at: Size,
  key: Text,
  name: Text,
) {
  require at < found.size and found[at].missing.get(key) is some(names) and names.has(name)
  require every omission, _ in record { omission.name != name }
  claim findings.reports(pass_over(found, record), found[at].index, key)
}

// No more switches go unreported for an omission than its line allows.
pub proof fn excess_is_reported(found: List<Finding>, record: Record, omission: Omission) {
  claim count_in(found, omission) <= allowance(record, omission) or every finding in found {
    if shows(finding, omission) {
      every key, names in finding.missing {
        if names.has(omission.name) {
          findings.reports(pass_over(found, record), finding.index, key)
        }
      }
    }
  }
}

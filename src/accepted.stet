// Compares today's omissions with those that the record accepts.
import big
import ./findings { Finding }
import ./record { Omission, Record }

// How many switches have each omission today.
type Counts = Map<Omission, Size>

fn omission_of(finding: Finding, name: Text) -> Omission {
  switch = finding.switch
  Omission { path: switch.path, function: switch.function, set_name: finding.set_name, name }
}

fn tally(found: [Finding]) -> Counts {
  var counts = Counts()
  for finding in found {
    for name in names_in(finding) { counts.get_or_insert(omission_of(finding, name), 0) += 1 }
  }

  counts
}

// Two members of an interface can share a name, and their switch still counts once.
fn names_in(finding: Finding) -> Set<Text> {
  var all = Set<Text>()
  for _, names in finding.missing { all.extend(names) }
  all
}

fn covers(record: Record, omission: Omission, count: Size) -> Bool {
  record.get(omission) is some(allowed) and allowed.compare(big.Nat.from_u64(u64(count))) >= 0
}

// The findings without their accepted members.
pub fn pass_over(take found: List<Finding>, record: Record) -> List<Finding> {
  if record.is_empty() { return found }  // This saves counting.
  today = tally(found)
  var left = List<Finding>()
  for finding in found {
    var missing = finding.missing
    missing.retain((_, names) => not names.all(name => {
      omission = omission_of(finding, name)
      covers(record, omission, today.get(omission) else panic("it was counted"))
    }))

    if not missing.is_empty() { left.push(Finding { ..finding, missing }) }
  }

  left
}

// A record after `accept` or `prune`, with how many lines came or went, and how many counts moved.
pub data Revision { record: Record, line_changes: Size = 0, count_changes: Size = 0 }

pub fn Revision.size(self) -> Int { @line_changes + @count_changes }

// Adds a line for each omission that has none, and raises each count that's too low.
pub fn accept(found: [Finding], record: Record) -> Revision {
  var revision = Revision { record }
  for omission, count in tally(found) {
    if covers(record, omission, count) { continue }
    if record.has(omission) { revision.count_changes += 1 } else { revision.line_changes += 1 }
    revision.record[omission] = big.Nat.from_u64(u64(count))
  }

  revision
}

// Lowers each count that's too high, and removes the lines that reach 0. This build says nothing
// about the unchecked files, so their lines stay.
pub fn prune(found: [Finding], record: Record, unchecked: Set<Text>) -> Revision {
  if record.is_empty() { return Revision { record } }  // This saves counting.
  today = tally(found)
  var revision = Revision { record }
  for omission, _ in record {
    count = today.get(omission) else 0
    if unchecked.has(omission.path) or not covers(record, omission, count + 1) { continue }
    if count == 0 {
      _ = revision.record.swap_remove(omission)
      revision.line_changes += 1
    } else {
      revision.record[omission] = big.Nat.from_u64(u64(count))
      revision.count_changes += 1
    }
  }

  revision
}

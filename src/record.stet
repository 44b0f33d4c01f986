// The record of accepted omissions, as it's kept in a file beside go.mod.
import big
import file_changes
import system

pub const file_name = "missingcase.accepted"

const byte_order_mark = "\u{feff}"

// One name of a member, and where it's missing. These are a line's first four fields.
pub data Omission { path: Text, function: Text, set_name: Text, name: Text }

Omission is Ordered

// How many switches may have each omission. The format puts no limit on a count.
pub type Record = Map<Omission, big.Nat>

// The file as it was read. By default there's none, and so nothing is accepted.
pub type RecordFile {
  pub readonly seen: file_changes.Snapshot = file_changes.Snapshot { bytes: none },
  pub readonly record: Record = Record(),
}

pub table Problem | message: Str {
  not_utf8        | "this line isn't UTF-8"
  bad_fields      | "expected a file, a function, a set, a member and a count, with tabs between them"
  bad_count       | "the count isn't a positive whole number"
  repeated        | "an earlier line has the same file, function, set and member"
}

pub data BadLine { line: Int, problem: Problem }

// A line with this path couldn't be read back.
pub data UnwritablePath { path: Text }

pub fn RecordFile.absent() -> RecordFile { RecordFile {} }

pub fn read(root: Path) -> RecordFile {
  seen = file_changes.snapshot("{root}/{file_name}")
  RecordFile { seen, record: parse(seen.bytes else []) }
}

// Replaces the file whole, and only if it's still as it was read. A new one's mode is left to
// the umask.
pub fn RecordFile.replace(self, root: Path, record: Record) {
  path = root.inside(file_name) else panic("it's a plain name")
  @seen.replace_if_unchanged(path, format(record), mode: 0o666)
}

fn format(record: Record) -> Text {
  var text = ""
  for line in record.entry_list().sorted_by(line => line.key) {
    Omission { path, function, set_name, name } = line.key
    if [path, function, set_name, name].any(field => field.has('\t') or field.has('\n')) {
      fail UnwritablePath { path }
    }

    text.add("{path}\t{function}\t{set_name}\t{name}\t{line.value}\n")
  }

  // A mark at the start is passed over, so a path that begins with one needs another before it.
  if text.starts_with(byte_order_mark) { byte_order_mark + text } else { text }
}

fn parse(contents: [u8]) -> Record {
  var record = Record(), line = 0
  for bytes in (contents.strip_prefix(byte_order_mark) else contents).split('\n') {
    line += 1
    text = bytes.utf8() else fail BadLine { line, problem: :not_utf8 }
    if text.is_blank() { continue }
    fields = text.trim_suffix("\r").split('\t').list()
    [path, function, set_name, name, digits] = fields
      else fail BadLine { line, problem: :bad_fields }
    if fields.has("") { fail BadLine { line, problem: :bad_fields } }
    count = parse_count(digits) else fail BadLine { line, problem: :bad_count }
    omission = Omission { path, function, set_name, name }
    if record.has(omission) { fail BadLine { line, problem: :repeated } }
    record[omission] = count
  }

  record
}

fn parse_count(digits: Str) -> big.Nat? {
  count = try big.Nat.parse_decimal(digits, system.no_limit)
  if count.is_zero() { none } else { count }
}

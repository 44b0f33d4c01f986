// The place that --in names, and the switches that are in it.
import ./findings { Finding }
import ./golang { Survey, Switch }

pub data Place { given: Text, extent: Extent }

pub type Extent =
  | whole_module
  | path(Text)  // of a file or a folder, though only a folder's may end with a slash
  | position(file: Text, line: Int, column: Int?)

// Any text is a place, though nothing may be there.
pub Place is FromText {
  fn read(text: Str) -> Place? { Place { given: text, extent: extent_of(text) } }
}

pub Place is Shown {
  fn text(self) -> Text { @given }
}

fn extent_of(given: Str) -> Extent {
  var name = given
  while name != "./" and name.strip_prefix("./") is some(rest) { name = rest }
  if name is "." | "./" { return :whole_module }
  position_in(name) else :path(name)
}

fn position_in(name: Str) -> Extent? {
  (before, last) = try cut_number(name)
  if before.ends_with(".go") { return :position(before, last, none) }
  (file, line) = try cut_number(before)
  if file.ends_with(".go") { :position(file, line, last) } else { none }
}

// Returns ("a.go", 7) for a.go:7.
fn cut_number(text: Str) -> (Str, Int)? {
  (before, some(digits)) = text.cut_last(':') else return none
  (before, try digits.parse_digits(10))
}

// All or part of this file is in the place.
fn Place.has_file(self, path: Str) -> Bool {
  match @extent {
    :whole_module => true
    :path(name) => path.strip_prefix(name) is some(below)
      and (below.is_empty() or below.starts_with("/") or name.ends_with("/"))
    :position(file, _, _) => path == file
  }
}

fn Place.has_switch(self, switch: Switch) -> Bool {
  if not @has_file(switch.path) { return false }
  :position(_, line, column) = @extent else return true
  switch.line == line and (column is none or column == switch.column)
}

pub data NothingChecked { place: Place }

// The switches that a command is about. Placeholders move a switch to another line but not to
// another index in the survey, so they're kept by index.
pub type Selection = everything | only(Place, Set<Size>)

pub fn select(wanted: Place?, survey: Survey) -> Selection {
  place = wanted else return :everything
  var indexes = Set<Size>()
  for index, switch in survey.switches {
    if place.has_switch(switch) { indexes.add(index) }
  }

  is_checked = if place.extent is :position(_, _, _) {
    not indexes.is_empty()
  } else {
    survey.paths.any(path => place.has_file(path))
  }

  if not is_checked { fail NothingChecked { place } }
  :only(place, indexes)
}

pub fn Selection.narrow(self, take found: List<Finding>) -> List<Finding> {
  :only(place, indexes) = self else return found
  found.filter(finding => indexes.has(finding.index) and place.has_file(finding.switch.path))
}

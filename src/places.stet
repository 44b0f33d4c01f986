// The place that --in names, and the switches that are in it.
import ./accepted
import ./findings { Finding }
import ./folders
import ./golang { Survey, Switch }
import ./policy { Policy }
import ./record { Record }

pub data Place { given: Text, extent: Extent }

pub type Extent =
  | whole_module
  | path(Text)  // of a file or a folder, though only a folder's may end with a slash
  | position(file: Text, line: Int, column: Int?)

// Any text is a place, though nothing may be there.
pub Place is FromText {
  fn read(text: Str) -> Place? { Place { given: text, extent: extent_of(text) } }
}

pub Place is Shown {
  fn text(self) -> Text { @given }
}

fn extent_of(given: Str) -> Extent {
  var name = given
  while name != "./" and name.strip_prefix("./") is some(rest) { name = rest }
  if name is "." | "./" { return :whole_module }
  position_in(name) else :path(name)
}

fn position_in(name: Str) -> Extent? {
  (before, last) = try cut_number(name)
  if before.ends_with(".go") { return :position(before, last, none) }
  (file, line) = try cut_number(before)
  if file.ends_with(".go") { :position(file, line, last) } else { none }
}

// Returns ("a.go", 7) for a.go:7.
fn cut_number(text: Str) -> (Str, Int)? {
  (before, some(digits)) = text.cut_last(':') else return none
  (before, try digits.parse_digits(10))
}

// All or part of this file is in the place. A folder's name is followed by a slash, so bill leaves
// out billing/a.go.
pub spec fn Place.holds_file(self, path: [u8]) -> Bool {
  match @extent {
    :whole_module => true
    :path(name) => path == name.bytes
      or (if name.bytes.last() == '/' { name.bytes } else { name.bytes + ['/'] }).is_prefix_of(path)
    :position(file, _, _) => path == file.bytes
  }
}

// At a position, only where a switch begins counts, and not what it's nested in.
pub spec fn Place.holds(self, switch: Switch) -> Bool {
  @holds_file(switch.path)
    and if @extent is :position(_, line, column) {
      switch.line == line and if column is some(wanted) { switch.column == wanted }
    }
}

fn Place.has_file(self, path: Str) -> Bool {
  claim result == @holds_file(path)

  match @extent {
    :whole_module => true
    :path(name) => path == name or folders.is_below(path, name.trim_suffix("/"))
    :position(file, _, _) => path == file
  }
}

fn Place.has_switch(self, switch: Switch) -> Bool {
  claim result == @holds(switch)

  if not @has_file(switch.path) { return false }
  :position(_, line, column) = @extent else return true
  switch.line == line and (column is none or column == switch.column)
}

// The place has a checked file, or a switch begins at its position.
pub spec fn Place.is_checked_in(self, survey: Survey) -> Bool {
  if @extent is :position(_, _, _) {
    any switch in survey.switches { @holds(switch) }
  } else {
    any path in survey.paths { @holds_file(path) }
  }
}

pub data NothingChecked { place: Place }

// The switches that a command is about. Placeholders move a switch to another line but not to
// another index in the survey, so they're kept by index.
pub type Selection = everything | only(Place, Set<Size>)

pub spec fn Selection.keeps(self, finding: Finding) -> Bool {
  if self is :only(place, indexes) {
    indexes.has(finding.index) and place.holds_file(finding.switch.path)
  }
}

pub fn select(wanted: Place?, survey: Survey) -> Selection {
  claim if wanted is none { succeeds and result is :everything }
  claim if wanted is some(place) { succeeds == place.is_checked_in(survey) }

  // Just the place's switches are selected.
  claim if succeeds and wanted is some(place) {
    result is :only(chosen, indexes) and chosen == place and every index: Size {
      indexes.has(index) == (index < survey.switches.size and place.holds(survey.switches[index]))
    }
  }

  place = wanted else return :everything
  var indexes = Set<Size>()
  for index, switch in survey.switches {
    if place.has_switch(switch) { indexes.add(index) }
  }

  is_checked = if place.extent is :position(_, _, _) {
    not indexes.is_empty()
  } else {
    survey.paths.any(path => place.has_file(path))
  }

  if not is_checked { fail NothingChecked { place } }
  :only(place, indexes)
}

pub fn Selection.narrow(self, take found: List<Finding>) -> List<Finding> {
  claim identical(result, (old found).filter(finding => @keeps(finding)))
  claim if self is :everything { identical(result, old found) }

  :only(place, indexes) = self else return found
  found.retain(finding => indexes.has(finding.index) and place.has_file(finding.switch.path))
  found
}

// With a place, a member is reported just if it would be without one, and its switch is there.
pub proof fn reports_just_the_place(
  place: Place,
  survey: Survey,
  policy: Policy,
  record: Record,
  index: Size,
  key: Text,
) {
  require index < survey.switches.size

  spec omissions = accepted.pass_over(findings.of(survey, policy), record)
  claim if select(place, survey) returns selection {
    findings.reports(selection.narrow(omissions), index, key)
      == (findings.reports(omissions, index, key) and place.holds(survey.switches[index]))
  }
}

// The six commands, each with what's claimed of it. Each returns its exit code.
import file_changes { Snapshot }
import io
import ./accepted { Revision }
import ./findings { Finding }
import ./places { Place }
import ./proposals { Proposal }
import ./record { Record, RecordFile }
import ./report
import ./sources { Sources }
import ./splice

// What was read from the module's folder, and the place that --in names.
pub data Job { root: Path, given: Sources, kept: RecordFile, place: Place? }

pub fn check(job: Job) -> u8 {
  // It judges the module by its own policy and record, prints every finding in its place that isn't
  // accepted, and passes only with none.
  claim if succeeds {
    any Sources.survey(given) returned survey {
      any places.select(place, surveyed) returned selection {
        spec found = findings.of(survey, job.given.policy)
        spec omissions = selection.narrow(accepted.pass_over(found, job.kept.record))
        identical(given, job.given)
          and place == job.place
          and identical(surveyed, survey)
          and io.printed() == report.of_findings(omissions).bytes
          and (result == 0) == omissions.is_empty()
      }
    }
  }

  survey = job.given.survey()
  selection = places.select(job.place, survey)
  found = findings.of(survey, job.given.policy)
  revision = pruned(job.root, survey.paths, found, job.kept.record)
  omissions = selection.narrow(accepted.pass_over(found, job.kept.record))
  io.write_stdout(report.of_findings(omissions))
  warn_of_stale(revision)
  if omissions.is_empty() { 0 } else { 1 }
}

pub fn diff(job: Job) -> u8 {
  claim before proposals.make(given, lines, place) { job.is_made_of(given, lines, place) }

  proposal = proposals.make(job.given, job.kept.record, job.place)
  io.write_stdout(report.as_diff(proposal.changes))
  warn_of_remaining(proposal)
  if proposal.changes.is_empty() and proposal.remaining.is_empty() { 0 } else { 1 }
}

pub fn write(job: Job) -> u8 {
  // It proposes from what was read, for the place that it was given, and saves in that folder.
  claim before proposals.make(given, lines, place) { job.is_made_of(given, lines, place) }
  claim before Proposal.save(_, folder) { folder == job.root }

  // It only adds to a file.
  claim before Snapshot.replace_if_unchanged(seen, _, saved, _) {
    seen.bytes is some(before) and splice.only_adds(before, saved)
  }

  // With --in, no file outside the place is changed.
  claim before Snapshot.replace_if_unchanged(_, path, _, _) {
    if job.place is some(place) {
      any file: Text { place.holds_file(file) and job.root.inside(file) == path }
    }
  }

  // It never saves a file that was found to be a link, or to have one that leads to it.
  claim before Snapshot.replace_if_unchanged(_, path, _, _) {
    any file: Text {
      not job.given.linked.has(file) and job.root.inside(file) == path
    }
  }

  // It passes only if it has saved its proposal, and that leaves nothing missing in its place.
  claim if succeeds {
    any proposals.make(_, _, _) returned made {
      (result == 0) == made.remaining.is_empty()
        and any Proposal.save(saved, _) returned _ { identical(saved, made) }
    }
  }

  proposal = proposals.make(job.given, job.kept.record, job.place)
  proposal.save(job.root)
  io.write_stdout(report.of_changes(proposal.changes))
  warn_of_remaining(proposal)
  if proposal.remaining.is_empty() { 0 } else { 1 }
}

spec fn Job.is_made_of(self, given: Sources, lines: Record, place: Place?) -> Bool {
  identical(given, @given) and identical(lines, @kept.record) and place == @place
}

pub fn sets(job: Job) -> u8 {
  var module = job.given.load(job.given.files)
  io.write_stdout(report.of_sets(module.sets()))
  0
}

pub fn accept(job: Job) -> u8 {
  // It changes only the record, and revises that by all of the findings.
  claim before Snapshot.replace_if_unchanged(_, path, _, _) { job.has_record_at(path) }
  claim if succeeds {
    any Sources.survey(given) returned survey {
      spec found = findings.of(survey, job.given.policy)
      identical(given, job.given) and job.is_revised_to(accepted.accept(found, job.kept.record))
    }
  }

  revision = accepted.accept(findings.of(job.given.survey(), job.given.policy), job.kept.record)
  revise(job.root, job.kept, revision, report.of_accept(revision))
  0
}

pub fn prune(job: Job) -> u8 {
  // It changes only the record, and revises that by all of the findings.
  claim before Snapshot.replace_if_unchanged(_, path, _, _) { job.has_record_at(path) }
  claim if succeeds {
    any Sources.survey(given) returned survey {
      any sources.unchecked_among(_, _, _) returned unchecked {
        spec found = findings.of(survey, job.given.policy)
        identical(given, job.given)
          and job.is_revised_to(accepted.prune(found, job.kept.record, unchecked))
      }
    }
  }

  survey = job.given.survey()
  revision = pruned(job.root, survey.paths, findings.of(survey, job.given.policy), job.kept.record)
  revise(job.root, job.kept, revision, report.of_prune(revision))
  0
}

spec fn Job.has_record_at(self, path: Path) -> Bool { @root.inside("missingcase.accepted") == path }

spec fn Job.is_revised_to(self, expected: Revision) -> Bool {
  any revise(_, kept, revision, _) returned _ {
    identical(kept, @kept) and identical(revision, expected)
  }
}

fn pruned(root: Path, checked: Set<Text>, found: [Finding], lines: Record) -> Revision {
  paths = Set.of(lines.map((omission, _) => omission.path))
  accepted.prune(found, lines, sources.unchecked_among(root, paths, checked))
}

fn revise(root: Path, kept: RecordFile, revision: Revision, summary: Str) {
  // It saves the revision, and leaves the file alone if that has no changes.
  claim if revision.size() == 0 { Snapshot.replace_if_unchanged never called }
  claim if succeeds and revision.size() > 0 {
    any RecordFile.replace(_, _, saved) returned _ { identical(saved, revision.record) }
  }

  if revision.size() > 0 { kept.replace(root, revision.record) }

  // The job is done, and exiting with 2 would say that nothing had changed.
  io.write_stdout(summary) catch e { io.print_error("missingcase: {e.unquoted()}") }
}

fn warn_of_remaining(proposal: Proposal) {
  if proposal.remaining.is_empty() { return }
  io.print_error("missingcase: no placeholder can be written for these:")
  io.print_error(report.of_findings(proposal.remaining).trim_end())
}

fn warn_of_stale(revision: Revision) {
  if revision.size() == 0 { return }
  io.print_error("missingcase: prune would change {revision.size()} of the accepted lines")
}

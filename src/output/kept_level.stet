// Tells a level that an earlier run saved under its entry's name from a file that has to be spared.
part of main

// Returns the level that an earlier run saved with this job's report, perhaps with another
// extension. Only that report tells it from someone's original.
fn kept_level_of(job: Job) -> Path? {
  if io.stat(job.report)?.kind != :file { return none }
  name = try report.name_in_headline(io.read(job.report), stem_of(job.file_name))
  path: Path = "{job.out}/{name}"
  if io.stat_no_follow(path)?.kind != :file { return none }

  // A level named `a.report.txt` may since have been replaced by the report that `a.map` needs.
  other_stem = stem_of_report(name) else return path
  if report.name_in_headline(io.read(path), other_stem) is none { path } else { none }
}

// True if the entry's own name leads to anything but the kept level.
fn is_name_taken(job: Job, kept: Path?) -> Bool {
  if not io.exists(job.own_name) { return false }
  earlier = kept?.display() else return true
  if earlier == job.own_name.display() { return false }

  // On a disk that ignores case, E1M1.map leads to a kept E1M1.MAP, but isn't listed.
  not earlier.equals_no_case_ascii(job.own_name.display())
    or io.list_names(job.out).has(job.file_name)
}

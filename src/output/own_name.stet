// The way of saving for --keep-names, in which the cleaned level has its entry's own name.
part of main

// A kept level is only known by its report, and without that it would be in the next run's way. So
// the old level goes before its report, and the new level comes after its own. `saved` holds the
// levels that this run has saved so far.
fn check_to_own_name(job: Job, style: Style, edit saved: Set<FileId>) -> Outcome {
  // A file under the entry's own name is never overwritten, and only goes if it's a kept level.
  claim before io.save(path, _, _) { identical(path, job.report) }
  claim before io.save_new(path, _, _) { identical(path, job.own_name) and job.saved_report() }
  claim before io.remove(path, _) {
    identical(path, job.report) or identical(path, job.clean_map) or job.has_kept_level(path)
  }

  // Nothing changes for an entry that can't be read, and no old level is left beside a new report.
  claim before io.remove(_, _) { job.was_read() }
  claim before io.save(_, _, _) {
    job.was_read() and job.lost_kept_level() and job.lost_clean_map(old saved)
  }

  claim before entry.check(text) { job.was_read_as(text) }
  claim if succeeds and result is not :failed { job.saved_results(job.own_name, style) }

  text = io.read(job.source)
  kept = kept_level_of(job)
  if is_name_taken(job, kept) {
    why = "{job.own_name.display()} isn't known to be a cleaned level, so move it away"
    return complain("{job.source.display()}: {why}")
  }

  fail_if_out_of_reach([job.report, job.own_name, job.clean_map])
  if kept is some(path) { io.remove(path) }
  io.remove(job.report)

  // For `a.map`, this may be the level that an entry `a.clean.map` has just been given.
  if not is_among(job.clean_map, saved) { io.remove(job.clean_map) }

  results = results_of(job, text, style) catch e { return refuse(job, e.reason) }
  {
    io.save(job.report, results.report.saved_text())
    io.save_new(job.own_name, results.cleaned)
  } catch e {
    // A save can fail with its file in place. The report only stays if it has its level.
    if e.reason is :exists or not io.exists(job.own_name) { io.remove(job.report) }
    fail e
  }

  if file_at(job.own_name) is some(file) { saved.add(file) }
  announce(results.report)
}

// All that `check_to_own_name` may save or remove for these jobs.
fn own_name_results(jobs: [Job]) -> List<Path> {
  kept_levels = jobs.filter_map(job => {
    kept_level_of(job) catch io.Error { reason: :denied | :invalid, .. } { none }
  })

  new_results = jobs.flat_map(job => [job.report, job.own_name])
  new_results + jobs.map(job => job.clean_map) + kept_levels
}

spec fn Job.saved_report(self) -> Bool {
  any io.save(path, _, _) returned _ { identical(path, @report) }
}

spec fn Job.has_kept_level(self, path: Path) -> Bool {
  any kept_level_of(job) returned some(kept) { identical(job, self) and identical(path, kept) }
}

spec fn Job.lost_kept_level(self) -> Bool {
  any kept_level_of(job) returned kept {
    identical(job, self) and (kept is none or (kept is some(path) and was_removed(path)))
  }
}

spec fn Job.lost_clean_map(self, saved: Set<FileId>) -> Bool {
  was_removed(@clean_map)
    or any is_among(path, files) returned true { identical(path, @clean_map) and files == saved }
}

// Finds out, before anything is saved, whether a run's files would be in each other's places.
part of main

// Says why the run would write over an entry, or over another entry's results, if it would.
fn clash_among(jobs: [Job], naming: Naming) -> Text? {
  match naming {
    :clean_map => shared_report(jobs) else entry_among(jobs, clean_map_results(jobs))
    :own_name => shared_report(jobs)
      else level_named_as_report(jobs)
      else entry_among(jobs, own_name_results(jobs))
  }
}

// Looks for two entries whose reports would have one name.
fn shared_report(jobs: [Job]) -> Text? {
  var firsts = Map<Text, Size>()
  for at, job in jobs {
    first = firsts.get_or_insert(job.report_key(), at)
    if first != at {
      both = "{jobs[first].source.display()} and {job.source.display()}"
      return "{both} would share a report, so rename one"
    }
  }

  none
}

// Looks for an entry whose own name is needed for a report.
fn level_named_as_report(jobs: [Job]) -> Text? {
  reported_on = Map.of(jobs, job => (job.report_key(), job.source.display()))
  for job in jobs {
    if reported_on.get(key_of(job.file_name)) is some(other) {
      return "{job.source.display()} has the name of the report on {other}, so rename one"
    }
  }

  none
}

// Looks for an entry that's the same file as one of the results, under whatever name.
fn entry_among(jobs: [Job], results: [Path]) -> Text? {
  files = Set.of(results.filter_map(path => file_at(path)))
  for job in jobs {
    if is_among(job.source, files) {
      return "{job.source.display()} would be overwritten, so choose another --out"
    }
  }

  none
}

fn Job.report_key(self) -> Text { key_of(report_name_of(@file_name)) }

// Some disks don't tell upper case from lower. The slashes keep the key from being trimmed.
fn key_of(name: Str) -> Text { unicode.name_key("/{name}/") }

data FileId { device: Int, inode: Int }

// A path that's out of reach has none, and only fails its own entry, when that one's turn comes. A
// failing disk stops the run, since it may hide an entry that would be overwritten.
fn file_at(path: Path) -> FileId? {
  found = io.stat(path) catch io.Error { reason: :denied | :invalid, .. } { return none }
  found.map(file => FileId { device: file.device, inode: file.inode })
}

// This goes by the file and not its name, since a link or another case may lead to the same one.
fn is_among(path: Path, files: Set<FileId>) -> Bool {
  file_at(path) is some(file) and files.has(file)
}

// The search for clashes can't see a result that's out of reach, and that may be an entry.
fn fail_if_out_of_reach(paths: [Path]) {
  for path in paths { _ = io.stat(path) }
}

spec fn Job.has_no_clash(self, naming: Naming) -> Bool {
  any clash_among(jobs, searched) returned none {
    searched == naming and any job in jobs { identical(job, self) }
  }
}

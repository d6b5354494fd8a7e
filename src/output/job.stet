// One entry's job, and the steps that both ways of saving share.
part of main

// An entry, and the places in the output folder where its results may be.
data Job {
  source: Path,
  file_name: Text,
  out: Path,
  report: Path,     // NAME.report.txt
  clean_map: Path,  // NAME.clean.map
  own_name: Path,   // The entry's own file name, which is only used with --keep-names.
}

fn Job.new(file: cli.File, out: Path) -> Job {
  (before, after) = file.text().cut_last('/')
  file_name = after else before
  Job {
    source: file.path(),
    file_name,
    out,
    report: "{out}/{report_name_of(file_name)}",
    clean_map: "{out}/{clean_map_name_of(file_name)}",
    own_name: "{out}/{file_name}",
  }
}

data Results { cleaned: List<u8>, report: Report }

// Why an entry's text can't be checked.
data Refusal { reason: Text }

fn results_of(job: Job, text: [u8], style: Style) -> Results {
  checked = entry.check(text) catch e {
    fail Refusal { reason: "{job.source.display()}: line {e.line}: {e.mistake.message}" }
  }

  Results { report: report.report_on(job.file_name, checked, style), cleaned: checked.cleaned() }
}

// Gives the reason both in the entry's report and on the terminal.
fn refuse(job: Job, reason: Str) -> Outcome {
  io.save(job.report, report.not_checked_text(reason))
  complain(reason)
}

// The rest is for claims, and says what a job has done so far.

spec fn Job.was_read(self) -> Bool {
  any io.read(path, _) returned _ { identical(path, @source) }
}

spec fn Job.was_read_as(self, text: [u8]) -> Bool {
  any io.read(path, _) returned bytes { identical(path, @source) and bytes == text }
}

// True if a report and a level, at `level`, were saved from one checking of an entry.
spec fn Job.saved_results(self, level: Path, style: Style) -> Bool {
  any entry.check(_) returned checked {
    any report.report_on(_, described, used) returned found {
      identical(described, checked)
        and used == style
        and was_saved(level, checked.cleaned())
        and any Report.saved_text(worded) returned text {
          worded == found and was_saved(@report, text.bytes)
        }
    }
  }
}

spec fn was_removed(file: Path) -> Bool {
  any io.remove(path, _) returned _ { identical(path, file) }
}

spec fn was_saved(file: Path, contents: [u8]) -> Bool {
  (any io.save(path, bytes, _) returned _ { identical(path, file) and bytes == contents })
    or any io.save_new(path, bytes, _) returned _ { identical(path, file) and bytes == contents }
}

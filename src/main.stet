// The command: it reads each entry, and writes its report and its cleaned level.
import cli
import io
import printf
import system
import unicode
import ./entry
import ./file_names { clean_map_name_of, report_name_of, stem_of, stem_of_report }
import ./level
import ./report { Style }
import ./shape
import ./width { Width }

// Only `check_entry` saves or removes a file, and only a result or an old level that
// `clash_among` has found to be no entry.
claim never uses files except [
  io.make_folders,
  io.lock,
  io.exists,
  io.list_names,
  io.stat,
  io.stat_no_follow,
  io.read,
  io.save,
  io.save_new,
  io.remove,
]

claim never uses io.save except [check_entry]
claim never uses io.save_new except [check_entry]
claim never uses io.remove except [check_entry]

claim before check_entry(job, _, _) {
  any clash_among(jobs) returned none {
    any cleared in jobs { identical(cleared, job) }
  }
}

// Checks the blocks of Quake .map files. For each NAME.map, it writes NAME.report.txt and
// NAME.clean.map.
data Options {
  entries: Entries,
  out: cli.File,         // the folder to write to
  grid: shape.Grid = 1,  // the distance between grid points
  corners: Bool,         // list every block's corners and faces too
  cracks: Width?,        // list the corners that make seams, or gaps up to this wide
  keep_names: Bool,      // give each cleaned level its entry's own name, and remove NAME.clean.map
}

type Entries = List<cli.File> where it.size > 0, "needs at least one file"

Options is cli.Cli {
  entries as "ENTRY", out as "-o --out DIR", grid as "-g --grid N", cracks as "--cracks WIDTH"
}

// A run ends with the worst of its entries' codes.
table Outcome  | exit_code: u8 {
  sound        | 0
  has_problems | 1
  failed       | 2
}

data Job {
  source: Path,
  file_name: Text,
  out: Path,
  report: Path,
  cleaned: Path,
  leftover: Path? = none,  // NAME.clean.map, if the cleaned level keeps the entry's name instead
}

fn Job.keeps_name(self) -> Bool { @leftover is not none }

spec fn Job.may_replace(self, path: Path) -> Bool {
  identical(path, @report) or (identical(path, @cleaned) and not @keeps_name())
}

spec fn Job.has_leftover(self, path: Path) -> Bool {
  @leftover is some(leftover) and identical(path, leftover)
}

spec fn Job.was_read(self) -> Bool {
  any io.read(path, _) returned _ { identical(path, @source) }
}

spec fn Job.has_kept_level(self, path: Path) -> Bool {
  any kept_level_of(job) returned some(kept) { identical(job, self) and identical(path, kept) }
}

spec fn Job.lost_kept_level(self) -> Bool {
  any kept_level_of(job) returned kept {
    identical(job, self) and (kept is none or (kept is some(path) and was_removed(path)))
  }
}

spec fn was_removed(file: Path) -> Bool {
  any io.remove(path, _) returned _ { identical(path, file) }
}

spec fn was_saved(file: Path, contents: [u8]) -> Bool {
  (any io.save(path, bytes, _) returned _ { identical(path, file) and bytes == contents })
    or any io.save_new(path, bytes, _) returned _ { identical(path, file) and bytes == contents }
}

fn file_name_of(file: cli.File) -> Text {
  (before, after) = file.text().cut_last('/')
  after else before
}

fn job_for(file: cli.File, out: Path, keeps_name: Bool) -> Job {
  file_name = file_name_of(file)
  (report, cleaned) = (report_name_of(file_name), clean_map_name_of(file_name))
  job = Job {
    source: file.path(),
    file_name,
    out,
    report: "{out}/{report}",
    cleaned: "{out}/{cleaned}",
  }

  if not keeps_name { return job }
  Job { ..job, cleaned: "{out}/{file_name}", leftover: job.cleaned }
}

// Returns the level that an earlier run saved with this job's report, perhaps with another
// extension. Only that report tells it from someone's original.
fn kept_level_of(job: Job) -> Path? {
  claim if succeeds and not job.keeps_name() { result is none }

  if not job.keeps_name() or io.stat(job.report)?.kind != :file { return none }
  name = try report.name_in_headline(io.read(job.report), stem_of(job.file_name))
  path: Path = "{job.out}/{name}"
  if io.stat_no_follow(path)?.kind != :file { return none }

  // A level named `a.report.txt` may since have been replaced by the report that `a.map` needs.
  other_stem = stem_of_report(name) else return path
  if report.name_in_headline(io.read(path), other_stem) is none { path } else { none }
}

// True if the entry's own name leads to anything but the kept level.
fn is_name_taken(job: Job, kept: Path?) -> Bool {
  if not io.exists(job.cleaned) { return false }
  earlier = kept?.display() else return true
  if earlier == job.cleaned.display() { return false }

  // On a disk that ignores case, E1M1.map leads to a kept E1M1.MAP, but isn't listed.
  not earlier.equals_no_case_ascii(job.cleaned.display())
    or io.list_names(job.out).has(job.file_name)
}

data FileId { device: Int, inode: Int }

// A path that's out of reach has none, and only fails its own entry, when that one's turn comes. A
// failing disk stops the run, since it may hide an entry that would be overwritten.
fn file_at(path: Path) -> FileId? {
  found = io.stat(path) catch io.Error { reason: :denied | :invalid, .. } { return none }
  found.map(file => FileId { device: file.device, inode: file.inode })
}

// This goes by the file and not its name, since only some disks tell upper case from lower.
fn is_among(path: Path, files: Set<FileId>) -> Bool {
  file_at(path) is some(file) and files.has(file)
}

// Some disks don't tell upper case from lower. The slashes keep the key from being trimmed.
fn key_of(name: Str) -> Text { unicode.name_key("/{name}/") }

// Says why the run would write over an entry, or over another entry's results, if it would.
fn clash_among(jobs: [Job]) -> Text? {
  var taken = Map<Text, Size>()
  for at, job in jobs {
    first = taken.get_or_insert(key_of(report_name_of(job.file_name)), at)
    if first != at {
      both = "{jobs[first].source.display()} and {job.source.display()}"
      return "{both} would share a report, so rename one"
    }
  }

  for job in jobs {
    if job.keeps_name() and taken.get(key_of(job.file_name)) is some(at) {
      other = jobs[at].source.display()
      return "{job.source.display()} has the name of the report on {other}, so rename one"
    }
  }

  var outputs = Set<FileId>()
  leftovers = jobs.filter_map(job => job.leftover)
  kept_levels = jobs.filter_map(job => {
    kept_level_of(job) catch io.Error { reason: :denied | :invalid, .. } { none }
  })

  for path in jobs.flat_map(job => [job.report, job.cleaned]) + leftovers + kept_levels {
    if file_at(path) is some(file) { outputs.add(file) }
  }

  for job in jobs {
    if file_at(job.source) is some(file) and outputs.has(file) {
      return "{job.source.display()} would be overwritten, so choose another --out"
    }
  }

  none
}

// The old report goes before anything is saved. So if there's a report, the cleaned level beside it
// is the one that it describes. `saved` holds the levels that this run has saved so far.
fn check_entry(job: Job, style: Style, edit saved: Set<FileId>) -> Outcome {
  // A file under the entry's own name is never overwritten, and only goes if it's a kept level.
  claim before io.save(path, _, _) { job.may_replace(path) }
  claim before io.save_new(path, _, _) { identical(path, job.cleaned) }
  claim before io.remove(path, _) {
    job.may_replace(path) or job.has_leftover(path) or job.has_kept_level(path)
  }

  // If it keeps its name, nothing changes for an entry that can't be read.
  claim before io.remove(_, _) { not job.keeps_name() or job.was_read() }
  claim before io.save(_, _, _) { not job.keeps_name() or job.was_read() }

  // A level that keeps its name has its report from the start.
  claim before io.save_new(_, _, _) {
    any io.save(path, _, _) returned _ { identical(path, job.report) }
  }

  // No earlier level is left beside the new report, under either name.
  claim before io.save(_, _, _) {
    job.leftover is none
      or (any io.remove(path, _) returned _ { job.has_leftover(path) })
      or any is_among(path, files) returned true { job.has_leftover(path) and files == old saved }
  }

  claim before io.save(_, _, _) { not job.keeps_name() or job.lost_kept_level() }
  claim if succeeds and result is :failed and not job.keeps_name() { was_removed(job.cleaned) }

  // The level that's saved is the entry's, and is cleaned just as the report says.
  claim before entry.check(text) {
    any io.read(path, _) returned bytes { identical(path, job.source) and bytes == text }
  }

  claim if succeeds and result is not :failed {
    any entry.check(_) returned checked {
      any report.report_on(_, described, used) returned found {
        identical(described, checked)
          and used == style
          and was_saved(job.cleaned, checked.cleaned())
          and any report.Report.saved_text(worded) returned text {
            worded == found and was_saved(job.report, text.bytes)
          }
      }
    }
  }

  text = if job.keeps_name() {
    contents = io.read(job.source)
    kept = kept_level_of(job)
    if is_name_taken(job, kept) {
      why = "{job.cleaned.display()} isn't known to be a cleaned level, so move it away"
      return complain("{job.source.display()}: {why}")
    }

    clear_results(job, kept, saved)
    contents
  } else {
    clear_results(job, none, saved)
    io.read(job.source) catch e { return refuse(job, e.unquoted()) }
  }

  checked = entry.check(text) catch e {
    return refuse(job, "{job.source.display()}: line {e.line}: {e.mistake.message}")
  }

  found = report.report_on(job.file_name, checked, style)
  save_results(job, checked.cleaned(), found.saved_text())
  if file_at(job.cleaned) is some(file) { saved.add(file) }

  for line in found.printed_lines() { Console.print(line) }
  if found.has_problems { :has_problems } else { :sound }
}

// A kept level goes before its report does. Alone, it would be in the next run's way.
fn clear_results(job: Job, kept: Path?, saved: Set<FileId>) {
  // The search for clashes couldn't see a result that's out of reach, so this entry stops here.
  _ = io.stat(job.report)
  _ = io.stat(job.cleaned)
  if job.leftover is some(path) { _ = io.stat(path) }

  if kept is some(path) { io.remove(path) }
  io.remove(job.report)

  // The leftover of `a.map` has the same name as the new level of an entry `a.clean.map`.
  if job.leftover is some(path) and not is_among(path, saved) { io.remove(path) }
}

// For the same reason, a level that keeps its name is saved after its report.
fn save_results(job: Job, cleaned: [u8], report_text: Str) {
  if job.keeps_name() {
    {
      io.save(job.report, report_text)
      io.save_new(job.cleaned, cleaned)
    } catch e {
      // A save can fail with its file in place. The report only stays if it has its level.
      if e.reason is :exists or not io.exists(job.cleaned) { io.remove(job.report) }
      fail e
    }
  } else {
    io.save(job.cleaned, cleaned)
    io.save(job.report, report_text)
  }
}

// An earlier run's cleaned level mustn't be taken for this one's. A kept one has already gone.
fn refuse(job: Job, reason: Str) -> Outcome {
  if not job.keeps_name() { io.remove(job.cleaned) }
  io.save(job.report, report.not_checked_text(reason))
  complain(reason)
}

fn complain(message: Str) -> Outcome {
  io.print_error("brushcheck: {printf.replace_control_chars(message)}")
  :failed
}

fn run(options: Options) -> u8 {
  claim clash_among.calls.size <= 1  // So it sees all of the entries that get checked, together.
  claim before check_entry(_, style, _) {
    style.grid == options.grid and style.crack_width == options.cracks
  }

  claim before check_entry(job, _, _) { options.keep_names or job.leftover is none }

  out = options.out.path()
  jobs = options.entries.map(file => job_for(file, out, options.keep_names))
  io.make_folders(out)
  _lock = io.lock(out)  // Two runs at once could pair one's report with the other's level.
  if clash_among(jobs) is some(clash) { return complain(clash).exit_code }

  style = Style { grid: options.grid, lists_corners: options.corners, crack_width: options.cracks }
  var exit_code: u8 = 0, saved = Set<FileId>()
  for job in jobs {
    outcome = check_entry(job, style, edit saved) catch e { complain(e.unquoted()) }
    exit_code = max(exit_code, outcome.exit_code)
  }

  exit_code
}

fn main() -> u8 {
  options = cli.read<Options>("brushcheck") catch e { return cli.report(e) }
  run(options) catch e { complain(e.unquoted()).exit_code }
}

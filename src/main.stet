// The command: it reads each entry, and writes its report and its cleaned level.
import cli
import io
import printf
import system
import unicode
import ./entry
import ./file_names { clean_map_name_of, report_name_of, stem_of, stem_of_report }
import ./level
import ./report { Report, Style }
import ./shape
import ./width { Width }

// Only the two ways of saving change a file, and each claims which files those may be. Neither
// starts until `clash_among` has found that none of them is an entry.
claim never uses files except [
  io.make_folders,
  io.lock,
  io.exists,
  io.list_names,
  io.stat,
  io.stat_no_follow,
  io.read,
  io.save,
  io.save_new,
  io.remove,
]

claim never uses io.save except [check_to_clean_map, check_to_own_name]
claim never uses io.save_new except [check_to_own_name]
claim never uses io.remove except [check_to_clean_map, check_to_own_name]
claim before check_to_clean_map(job, _) { job.has_no_clash(:clean_map) }
claim before check_to_own_name(job, _, _) { job.has_no_clash(:own_name) }

// Checks the blocks of Quake .map files. For each NAME.map, it writes NAME.report.txt and
// NAME.clean.map.
data Options {
  entries: Entries,
  out: cli.File,         // the folder to write to
  grid: shape.Grid = 1,  // the distance between grid points
  corners: Bool,         // list every block's corners and faces too
  cracks: Width?,        // list the corners that make seams, or gaps up to this wide
  keep_names: Bool,      // give each cleaned level its entry's own name, and remove NAME.clean.map
}

type Entries = List<cli.File> where it.size > 0, "needs at least one file"

Options is cli.Cli {
  entries as "ENTRY", out as "-o --out DIR", grid as "-g --grid N", cracks as "--cracks WIDTH"
}

// A run ends with the worst of its entries' codes.
table Outcome  | exit_code: u8 {
  sound        | 0
  has_problems | 1
  failed       | 2
}

// What a run calls its cleaned levels. Each naming has its own way of saving.
type Naming = clean_map | own_name

// An entry, and the places in the output folder where its results may be.
data Job {
  source: Path,
  file_name: Text,
  out: Path,
  report: Path,     // NAME.report.txt
  clean_map: Path,  // NAME.clean.map
  own_name: Path,   // The entry's own file name, which is only used with --keep-names.
}

spec fn Job.has_no_clash(self, naming: Naming) -> Bool {
  any clash_among(jobs, searched) returned none {
    searched == naming and any job in jobs { identical(job, self) }
  }
}

spec fn Job.was_read(self) -> Bool {
  any io.read(path, _) returned _ { identical(path, @source) }
}

spec fn Job.was_read_as(self, text: [u8]) -> Bool {
  any io.read(path, _) returned bytes { identical(path, @source) and bytes == text }
}

// True if a report and a level, at `level`, were saved from one checking of an entry.
spec fn Job.saved_results(self, level: Path, style: Style) -> Bool {
  any entry.check(_) returned checked {
    any report.report_on(_, described, used) returned found {
      identical(described, checked)
        and used == style
        and was_saved(level, checked.cleaned())
        and any Report.saved_text(worded) returned text {
          worded == found and was_saved(@report, text.bytes)
        }
    }
  }
}

spec fn Job.saved_report(self) -> Bool {
  any io.save(path, _, _) returned _ { identical(path, @report) }
}

spec fn Job.has_kept_level(self, path: Path) -> Bool {
  any kept_level_of(job) returned some(kept) { identical(job, self) and identical(path, kept) }
}

spec fn Job.lost_kept_level(self) -> Bool {
  any kept_level_of(job) returned kept {
    identical(job, self) and (kept is none or (kept is some(path) and was_removed(path)))
  }
}

spec fn Job.lost_clean_map(self, saved: Set<FileId>) -> Bool {
  was_removed(@clean_map)
    or any is_among(path, files) returned true { identical(path, @clean_map) and files == saved }
}

spec fn was_removed(file: Path) -> Bool {
  any io.remove(path, _) returned _ { identical(path, file) }
}

spec fn was_saved(file: Path, contents: [u8]) -> Bool {
  (any io.save(path, bytes, _) returned _ { identical(path, file) and bytes == contents })
    or any io.save_new(path, bytes, _) returned _ { identical(path, file) and bytes == contents }
}

fn Job.new(file: cli.File, out: Path) -> Job {
  (before, after) = file.text().cut_last('/')
  file_name = after else before
  Job {
    source: file.path(),
    file_name,
    out,
    report: "{out}/{report_name_of(file_name)}",
    clean_map: "{out}/{clean_map_name_of(file_name)}",
    own_name: "{out}/{file_name}",
  }
}

// Returns the level that an earlier run saved with this job's report, perhaps with another
// extension. Only that report tells it from someone's original.
fn kept_level_of(job: Job) -> Path? {
  if io.stat(job.report)?.kind != :file { return none }
  name = try report.name_in_headline(io.read(job.report), stem_of(job.file_name))
  path: Path = "{job.out}/{name}"
  if io.stat_no_follow(path)?.kind != :file { return none }

  // A level named `a.report.txt` may since have been replaced by the report that `a.map` needs.
  other_stem = stem_of_report(name) else return path
  if report.name_in_headline(io.read(path), other_stem) is none { path } else { none }
}

// True if the entry's own name leads to anything but the kept level.
fn is_name_taken(job: Job, kept: Path?) -> Bool {
  if not io.exists(job.own_name) { return false }
  earlier = kept?.display() else return true
  if earlier == job.own_name.display() { return false }

  // On a disk that ignores case, E1M1.map leads to a kept E1M1.MAP, but isn't listed.
  not earlier.equals_no_case_ascii(job.own_name.display())
    or io.list_names(job.out).has(job.file_name)
}

data FileId { device: Int, inode: Int }

// A path that's out of reach has none, and only fails its own entry, when that one's turn comes. A
// failing disk stops the run, since it may hide an entry that would be overwritten.
fn file_at(path: Path) -> FileId? {
  found = io.stat(path) catch io.Error { reason: :denied | :invalid, .. } { return none }
  found.map(file => FileId { device: file.device, inode: file.inode })
}

// This goes by the file and not its name, since only some disks tell upper case from lower.
fn is_among(path: Path, files: Set<FileId>) -> Bool {
  file_at(path) is some(file) and files.has(file)
}

// Says why the run would write over an entry, or over another entry's results, if it would.
fn clash_among(jobs: [Job], naming: Naming) -> Text? {
  match naming {
    :clean_map => shared_report(jobs) else entry_among(jobs, clean_map_results(jobs))
    :own_name => shared_report(jobs)
      else level_named_as_report(jobs)
      else entry_among(jobs, own_name_results(jobs))
  }
}

// Looks for two entries whose reports would have one name.
fn shared_report(jobs: [Job]) -> Text? {
  var firsts = Map<Text, Size>()
  for at, job in jobs {
    first = firsts.get_or_insert(job.report_key(), at)
    if first != at {
      both = "{jobs[first].source.display()} and {job.source.display()}"
      return "{both} would share a report, so rename one"
    }
  }

  none
}

// Looks for an entry whose own name is needed for a report.
fn level_named_as_report(jobs: [Job]) -> Text? {
  reported_on = Map.of(jobs, job => (job.report_key(), job.source.display()))
  for job in jobs {
    if reported_on.get(key_of(job.file_name)) is some(other) {
      return "{job.source.display()} has the name of the report on {other}, so rename one"
    }
  }

  none
}

// Looks for an entry that's the same file as one of the results, under whatever name.
fn entry_among(jobs: [Job], results: [Path]) -> Text? {
  files = Set.of(results.filter_map(path => file_at(path)))
  for job in jobs {
    if is_among(job.source, files) {
      return "{job.source.display()} would be overwritten, so choose another --out"
    }
  }

  none
}

fn Job.report_key(self) -> Text { key_of(report_name_of(@file_name)) }

// Some disks don't tell upper case from lower. The slashes keep the key from being trimmed.
fn key_of(name: Str) -> Text { unicode.name_key("/{name}/") }

// All that `check_to_clean_map` may save or remove for these jobs.
fn clean_map_results(jobs: [Job]) -> List<Path> {
  jobs.flat_map(job => [job.report, job.clean_map])
}

// The usual way, which saves the level as NAME.clean.map. The old report is the first to go and the
// new one is the last to come, so a report is never beside a NAME.clean.map from another run.
fn check_to_clean_map(job: Job, style: Style) -> Outcome {
  claim before io.save(path, _, _) {
    identical(path, job.report) or identical(path, job.clean_map)
  }

  claim before io.remove(path, _) {
    identical(path, job.report) or identical(path, job.clean_map)
  }

  claim before entry.check(text) { job.was_read_as(text) }
  claim if succeeds {
    if result is :failed {
      was_removed(job.clean_map)
    } else {
      job.saved_results(job.clean_map, style)
    }
  }

  fail_if_out_of_reach([job.report, job.clean_map])
  io.remove(job.report)
  results = results_of(job, io.read(job.source), style) catch e {
    io.remove(job.clean_map)
    return match e {
      io.Error(error) => refuse(job, error.unquoted())
      Refusal(refusal) => refuse(job, refusal.reason)
    }
  }

  io.save(job.clean_map, results.cleaned)
  io.save(job.report, results.report.saved_text())
  announce(results.report)
}

// All that `check_to_own_name` may save or remove for these jobs.
fn own_name_results(jobs: [Job]) -> List<Path> {
  kept_levels = jobs.filter_map(job => {
    kept_level_of(job) catch io.Error { reason: :denied | :invalid, .. } { none }
  })

  new_results = jobs.flat_map(job => [job.report, job.own_name])
  new_results + jobs.map(job => job.clean_map) + kept_levels
}

// The way of --keep-names. A kept level is only known by its report, and without that it would be
// in the next run's way. So the old level goes before its report, and the new one comes after its
// own. `saved` holds the levels that this run has saved so far.
fn check_to_own_name(job: Job, style: Style, edit saved: Set<FileId>) -> Outcome {
  // A file under the entry's own name is never overwritten, and only goes if it's a kept level.
  claim before io.save(path, _, _) { identical(path, job.report) }
  claim before io.save_new(path, _, _) { identical(path, job.own_name) and job.saved_report() }
  claim before io.remove(path, _) {
    identical(path, job.report) or identical(path, job.clean_map) or job.has_kept_level(path)
  }

  // Nothing changes for an entry that can't be read, and no old level is left beside a new report.
  claim before io.remove(_, _) { job.was_read() }
  claim before io.save(_, _, _) {
    job.was_read() and job.lost_kept_level() and job.lost_clean_map(old saved)
  }

  claim before entry.check(text) { job.was_read_as(text) }
  claim if succeeds and result is not :failed { job.saved_results(job.own_name, style) }

  text = io.read(job.source)
  kept = kept_level_of(job)
  if is_name_taken(job, kept) {
    why = "{job.own_name.display()} isn't known to be a cleaned level, so move it away"
    return complain("{job.source.display()}: {why}")
  }

  fail_if_out_of_reach([job.report, job.own_name, job.clean_map])
  if kept is some(path) { io.remove(path) }
  io.remove(job.report)

  // For `a.map`, this may be the level that an entry `a.clean.map` has just been given.
  if not is_among(job.clean_map, saved) { io.remove(job.clean_map) }

  results = results_of(job, text, style) catch e { return refuse(job, e.reason) }
  {
    io.save(job.report, results.report.saved_text())
    io.save_new(job.own_name, results.cleaned)
  } catch e {
    // A save can fail with its file in place. The report only stays if it has its level.
    if e.reason is :exists or not io.exists(job.own_name) { io.remove(job.report) }
    fail e
  }

  if file_at(job.own_name) is some(file) { saved.add(file) }
  announce(results.report)
}

// The search for clashes can't see a result that's out of reach, and that may be an entry.
fn fail_if_out_of_reach(paths: [Path]) {
  for path in paths { _ = io.stat(path) }
}

data Results { cleaned: List<u8>, report: Report }

// Why an entry's text can't be checked.
data Refusal { reason: Text }

fn results_of(job: Job, text: [u8], style: Style) -> Results {
  checked = entry.check(text) catch e {
    fail Refusal { reason: "{job.source.display()}: line {e.line}: {e.mistake.message}" }
  }

  Results { report: report.report_on(job.file_name, checked, style), cleaned: checked.cleaned() }
}

// Gives the reason both in the entry's report and on the terminal.
fn refuse(job: Job, reason: Str) -> Outcome {
  io.save(job.report, report.not_checked_text(reason))
  complain(reason)
}

fn announce(found: Report) -> Outcome {
  for line in found.printed_lines() { Console.print(line) }
  if found.has_problems { :has_problems } else { :sound }
}

fn complain(message: Str) -> Outcome {
  io.print_error("brushcheck: {printf.replace_control_chars(message)}")
  :failed
}

spec fn Options.asks_for(self, style: Style) -> Bool {
  style.grid == @grid and style.crack_width == @cracks
}

fn run(options: Options) -> u8 {
  claim clash_among.calls.size <= 1  // So it sees all of the entries that get checked, together.
  claim before check_to_clean_map(_, style) { not options.keep_names and options.asks_for(style) }
  claim before check_to_own_name(_, style, _) { options.keep_names and options.asks_for(style) }

  out = options.out.path()
  jobs = options.entries.map(file => Job(file, out))
  naming: Naming = if options.keep_names { :own_name } else { :clean_map }
  io.make_folders(out)
  _lock = io.lock(out)  // Two runs at once could pair one's report with the other's level.
  if clash_among(jobs, naming) is some(clash) { return complain(clash).exit_code }

  style = Style { grid: options.grid, lists_corners: options.corners, crack_width: options.cracks }
  var exit_code: u8 = 0, saved = Set<FileId>()
  for job in jobs {
    outcome = match naming {
      :clean_map => check_to_clean_map(job, style)
      :own_name => check_to_own_name(job, style, edit saved)
    } catch e {
      complain(e.unquoted())
    }

    exit_code = max(exit_code, outcome.exit_code)
  }

  exit_code
}

fn main() -> u8 {
  options = cli.read<Options>("brushcheck") catch e { return cli.report(e) }
  run(options) catch e { complain(e.unquoted()).exit_code }
}

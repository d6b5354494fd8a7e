// The command: it reads each entry, and writes its report and its cleaned level. The files in
// output/ are parts of this module, which is the only one that may use the disk.
part output/job, output/clashes, output/clean_map, output/own_name, output/kept_level

import cli
import io
import printf
import system
import unicode
import ./entry
import ./file_names { clean_map_name_of, report_name_of, stem_of, stem_of_report }
import ./level
import ./report { Report, Style }
import ./shape
import ./width { Width }

// Only the two ways of saving change a file, and each claims which files those may be. Neither
// starts until `clash_among` has found that none of them is an entry.
claim never uses files except [
  io.make_folders,
  io.lock,
  io.exists,
  io.list_names,
  io.stat,
  io.stat_no_follow,
  io.read,
  io.save,
  io.save_new,
  io.remove,
]

claim never uses io.save except [check_to_clean_map, check_to_own_name]
claim never uses io.save_new except [check_to_own_name]
claim never uses io.remove except [check_to_clean_map, check_to_own_name]
claim before check_to_clean_map(job, _) { job.has_no_clash(:clean_map) }
claim before check_to_own_name(job, _, _) { job.has_no_clash(:own_name) }

// Checks the blocks of Quake .map files. For each NAME.map, it writes NAME.report.txt and
// NAME.clean.map.
data Options {
  entries: Entries,
  out: cli.File,         // the folder to write to
  grid: shape.Grid = 1,  // the distance between grid points
  corners: Bool,         // list every block's corners and faces too
  cracks: Width?,        // list the corners that make seams, or gaps up to this wide
  keep_names: Bool,      // give each cleaned level its entry's own name, and remove NAME.clean.map
}

type Entries = List<cli.File> where it.size > 0, "needs at least one file"

Options is cli.Cli {
  entries as "ENTRY", out as "-o --out DIR", grid as "-g --grid N", cracks as "--cracks WIDTH"
}

spec fn Options.asks_for(self, style: Style) -> Bool {
  style.grid == @grid and style.crack_width == @cracks
}

// What a run calls its cleaned levels. Each naming has its own way of saving.
type Naming = clean_map | own_name

// A run ends with the worst of its entries' codes.
table Outcome  | exit_code: u8 {
  sound        | 0
  has_problems | 1
  failed       | 2
}

fn run(options: Options) -> u8 {
  claim clash_among.calls.size <= 1  // So it sees all of the entries that get checked, together.
  claim before check_to_clean_map(_, style) { not options.keep_names and options.asks_for(style) }
  claim before check_to_own_name(_, style, _) { options.keep_names and options.asks_for(style) }

  out = options.out.path()
  jobs = options.entries.map(file => Job(file, out))
  naming: Naming = if options.keep_names { :own_name } else { :clean_map }
  io.make_folders(out)
  _lock = io.lock(out)  // Two runs at once could pair one's report with the other's level.
  if clash_among(jobs, naming) is some(clash) { return complain(clash).exit_code }

  style = Style { grid: options.grid, lists_corners: options.corners, crack_width: options.cracks }
  var exit_code: u8 = 0, saved = Set<FileId>()
  for job in jobs {
    outcome = match naming {
      :clean_map => check_to_clean_map(job, style)
      :own_name => check_to_own_name(job, style, edit saved)
    } catch e {
      complain(e.unquoted())
    }

    exit_code = max(exit_code, outcome.exit_code)
  }

  exit_code
}

fn main() -> u8 {
  options = cli.read<Options>("brushcheck") catch e { return cli.report(e) }
  run(options) catch e { complain(e.unquoted()).exit_code }
}

fn announce(found: Report) -> Outcome {
  for line in found.printed_lines() { Console.print(line) }
  if found.has_problems { :has_problems } else { :sound }
}

fn complain(message: Str) -> Outcome {
  io.print_error("brushcheck: {printf.replace_control_chars(message)}")
  :failed
}

// The usual way of saving, in which the cleaned level is NAME.clean.map.
part of main

// The old report is the first to go and the new one is the last to come. So wherever this stops,
// neither of the files that it saves is left beside an old copy of the other.
fn check_to_clean_map(job: Job, style: Style) -> Outcome {
  claim before io.save(path, _, _) {
    identical(path, job.report) or identical(path, job.clean_map)
  }

  claim before io.remove(path, _) {
    identical(path, job.report) or identical(path, job.clean_map)
  }

  claim before entry.check(text) { job.was_read_as(text) }
  claim if succeeds {
    if result is :failed {
      was_removed(job.clean_map)
    } else {
      job.saved_results(job.clean_map, style)
    }
  }

  fail_if_out_of_reach([job.report, job.clean_map])
  io.remove(job.report)
  results = results_of(job, io.read(job.source), style) catch e {
    io.remove(job.clean_map)
    return match e {
      io.Error(error) => refuse(job, error.unquoted())
      Refusal(refusal) => refuse(job, refusal.reason)
    }
  }

  io.save(job.clean_map, results.cleaned)
  io.save(job.report, results.report.saved_text())
  announce(results.report)
}

// All that `check_to_clean_map` may save or remove for these jobs.
fn clean_map_results(jobs: [Job]) -> List<Path> {
  jobs.flat_map(job => [job.report, job.clean_map])
}

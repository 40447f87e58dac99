// The line-ratings command. README.md describes its files and its reports.
import cli
import io
import system
import tasks { Exit }
import unix { Stderr }
import ./inputs { read_study }
import ./options { Options, report_usage }
import ./report
import ./summary { Summary }
import ./warnings { has_lost_warning, has_warned }

fn main() -> u8 {
  // Input that's refused prints no ratings.
  claim never uses Stdout except [cli.read, cli.report, report.print]
  claim if read_study failed _ { result == 2 and report.print never called }

  // A report that's incomplete never passes for one that's whole.
  claim if report.print failed _ { result is 3 | 141 }

  // Nor does a run that prints no report, unless it asks for help and nothing else. Quitting would
  // get past every claim on the result.
  claim Exit.quit never called
  claim if result is 0 | 1 {
    report.print returned _
      or any Env.args() returned words {
        words.size == 1 and (words[0] == "-h" or words[0] == "--help")
      }
  }

  // A run that ends with 0 or 1 has lost nothing from standard error. Log wouldn't say if it had.
  claim if result is 0 | 1 {
    Log.line never called
      and Log.record never called
      and every Stderr.write(_) returned outcome { outcome is :done }
  }

  // The exit code and the count on standard error go by the overloads of the Study that's printed.
  claim every report.print(study, _) returned _ {
    result == if has_lost_warning() { 3 } else { Int(study.overloads().size > 0) }
  }

  claim after report.print(study, _) returned _ {
    has_lost_warning()
      or any warnings.print(summary, _) returned _ { summary.overloaded == study.overloads().size }
  }

  // With --flows, a run that ends with 0 or 1 has checked a flow, and has said how many ratings had
  // none to check, if any.
  claim every read_study(options) returned study {
    if result is 0 | 1 and options.flows is not none { study.checked().size > 0 }
  }

  claim after read_study(options) returned study {
    (rated, checked) = (study.rated().size, study.checked().size)
    if result is 0 | 1 and options.flows is not none and checked < rated {
      has_warned("ratings with no planned flow: {rated - checked} of {rated}")
    }
  }

  options = cli.read<Options>("line-ratings", reject_repeats: true, prints_help: false) catch e {
    return report_usage(e)
  }

  study = read_study(options) catch e {
    return io.report(2, "line-ratings: {system.unquoted_line(e.message)}")
  }

  report.print(study, options.report) catch e {
    // As after `| head`. A C program would be ended by SIGPIPE, which a shell reports as 141.
    if e.reason is :closed { return 141 }
    return io.report(3, "line-ratings: the report is incomplete: {e}")
  }

  summary = Summary.of(study)
  warnings.print(summary, options.flows is not none) catch _ { return 3 }
  if summary.overloaded > 0 { 1 } else { 0 }
}

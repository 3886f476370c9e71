// merge-reports REPORT... --out FILE [--baseline REPORT] [--retry FILE]
//
// Reads the reports, saves any plan and the merged report, prints the summary, and exits with the
// verdict.
import cli
import io
import system { Setting }
import ./inputs { Inputs }
import ./meaning
import ./merged
import ./plans { Plan }
import ./renesting { Renested }
import ./reports { Report }
import ./runs { Rules, Run }
import ./summary
import ./workers { Worker }

// Merges JUnit XML reports from parallel workers and reruns into one verdict. Exits with 0 if the
// run passed, 1 if it failed, 3 if it's incomplete, and 2 if there's no verdict.
data Options {
  reports: Files,  // a report, or a folder with .xml files below it
  out: cli.File,  // where to write the merged report
  baseline: List<cli.File>,  // a report of the last good run, whose tests are all expected
  removed: List<Text>,  // a class, or a test as the summary names it, that's no longer expected
  separate: List<Text>,  // a suite or host, such as firefox, that tells tests apart
  fail_on_flaky: Bool,  // fail the run if a test is flaky
  retry: cli.File?,  // where to write a plan of what to rerun, as JSON
  workers: Worker?,  // how many workers share the plan's retries, if more than one
} where workers is none or retry is not none, "--workers needs --retry"

type Files = List<cli.File> where it.size > 0

Options is cli.Cli {
  reports as "REPORT",
  out as "-o --out FILE",
  baseline as "--baseline REPORT",
  removed as "--removed NAME",
  separate as "--separate SUITE",
  retry as "--retry FILE",
  workers as "--workers N"
}

const no_verdict: u8 = 2

// Each check of the command line fails with one of these, before anything is saved.
type Refusal = baseline_pattern(report: Setting) | overlap(reason: LogLine) | unknown_suite(Text)

const pattern_warning =
  "comes straight after a baseline in its folder, and would be read as part of this run."
    + " For several baselines, repeat --baseline or name their folder."
    + " If it is a report of this run, write --baseline=FILE."

// Each line has its own prefix, since a name that began a LogLine would always be quoted.
fn Refusal.log_line(self) -> LogLine {
  match self {
    :baseline_pattern(report) => "merge-reports: {report} {system.unquoted_line(pattern_warning)}"
    :overlap(reason) => "merge-reports: {reason}"
    :unknown_suite(name) => "merge-reports: --separate {name} isn't the suite or host of any test"
  }
}

// The shell turns `--baseline old/*.xml` into a baseline and then some reports. Options don't show
// their order, so this reads the arguments, which cli has found valid.
fn check_baseline_pattern(arguments: [Setting]) {
  for at, argument in arguments {
    if argument == "--" { break }
    if argument == "--baseline"
        and arguments[at + 1..] is [good, next, ..]
        and not next.starts_with("-")
        and inputs.are_files_in_one_folder("{good}", "{next}") {
      fail Refusal.baseline_pattern(next)
    }
  }
}

// Refuses files that mustn't be used together.
fn check_overlaps(options: Options) {
  for report in options.reports {
    // The next run would read this one's results as attempts.
    if io.is_within(options.out.path(), report.path()) {
      fail Refusal.overlap("--out is among the reports")
    }

    // The baseline's passes would make this run's failures look flaky.
    for good in options.baseline {
      if io.is_within(good.path(), report.path()) or io.is_within(report.path(), good.path()) {
        fail Refusal.overlap("--baseline is among the reports")
      }
    }
  }

  // A bad run would replace the last good one.
  for good in options.baseline {
    if io.is_within(options.out.path(), good.path()) {
      fail Refusal.overlap("--out is in the baseline")
    }
  }

  // The plan would replace that file, or be read with it next time.
  plan = options.retry?.path() else return
  if io.is_within(plan, options.out.path()) {
    fail Refusal.overlap("--retry is the same file as --out")
  }

  for report in options.reports {
    if io.is_within(plan, report.path()) { fail Refusal.overlap("--retry is among the reports") }
  }

  for good in options.baseline {
    if io.is_within(plan, good.path()) { fail Refusal.overlap("--retry is in the baseline") }
  }
}

fn check_separate(names: [Text], current: [Report], baseline: [Report]) {
  if unknown_suite(names, current, baseline) is some(name) { fail Refusal.unknown_suite(name) }
}

// Returns the first name that no test is in. It would tell nothing apart, so one browser's pass
// could hide another's failure. There's none if anything is damaged, since that suite may have been
// lost.
fn unknown_suite(names: [Text], current: [Report], baseline: [Report]) -> Text? {
  spec both = current + baseline
  claim (result is none)
    == ((any report in both { not meaning.is_whole(report) }) or every name in names {
      any report in both { report.surroundings.has(name) }
    })

  if not runs.damage_of(current, baseline).is_empty() { return none }
  names.first_where(name => not has_suite(current, name) and not has_suite(baseline, name))
}

fn has_suite(all: [Report], name: Text) -> Bool { all.any(report => report.surroundings.has(name)) }

fn merge_reports(reports: [Report], take given_baseline: List<Report>, options: Options) -> Run {
  Renested { baseline, naming } = renesting.renest(given_baseline, reports, options.separate)
  check_separate(options.separate, reports, baseline)

  rules = Rules { fails_on_flaky: options.fail_on_flaky, removed: Set.of(options.removed) }
  runs.merge(reports, baseline, naming, rules)
}

// Returns the plan that it saved, if the command line asks for one.
fn save_plan(run: Run, reports: [Report], options: Options) -> Plan? {
  file = try options.retry
  plan = plans.plan(run, reports, options.workers else 1)
  io.save(file.path(), plan.json())
  plan
}

fn merge_files(options: Options) -> u8 {
  // The exit code is 0 only for a run that passed and was saved.
  claim if succeeds and result == 0 {
    (any runs.merge(_, _, _, _) returned run { run.verdict == :passed })
      and last io.save(_, contents) returned _
      and last merged.xml returned xml
      and xml.bytes == contents
  }

  // **A plan never changes the verdict.**
  claim runs.merge.calls.size <= 1
  claim if succeeds and last runs.merge returned run { result == run.verdict.exit_code }

  // The run is merged from what the command line names, and under its options.
  claim before runs.merge(reports, baseline, naming, rules) {
    (any inputs.read_all(files) returned read {
      identical(files, options.reports) and read.reports == reports
    })
      and (any inputs.read_all(files) returned read {
        identical(files, options.baseline) and renesting.are_renested(baseline, read.reports)
      })
      and rules.fails_on_flaky == options.fail_on_flaky
      and every name: Text {
        naming.separates(name) == options.separate.has(name)
          and rules.removed.has(name) == options.removed.has(name)
      }
  }

  // **A mistyped `--separate` gets no verdict.**
  claim before runs.merge(reports, baseline, _, _) {
    unknown_suite(options.separate, reports, baseline) is none
  }

  // What's saved is any plan, and then that run's report.
  claim before merged.xml(written) { last runs.merge returned run and identical(run, written) }
  claim before io.save(_, contents) {
    (last merged.xml returned xml and xml.bytes == contents)
      or (merged.xml never called and last Plan.json returned json and json.bytes == contents)
  }

  // Any plan is for that run, and for the reports that it was merged from.
  claim before plans.plan(planned, listed, _) {
    any runs.merge(reports, _, _, _) returned run { identical(run, planned) and reports == listed }
  }

  check_baseline_pattern(Env.args())
  check_overlaps(options)

  Inputs { reports, ignored } = inputs.read_all(options.reports)
  Inputs { reports: baseline, ignored: ignored_in_baseline } = inputs.read_all(options.baseline)
  run = merge_reports(reports, baseline, options)

  // The plan is saved first, since the merged report gives a verdict and there's none without it.
  plan = save_plan(run, reports, options)
  io.save(options.out.path(), merged.xml(run))
  io.write_stdout(summary.text(run, plan, ignored + ignored_in_baseline))
  run.verdict.exit_code
}

fn main() -> u8 {
  // A refusal, or a file that can't be read or written, never exits with 0.
  claim if result == 0 and merge_files called { last merge_files returned 0 }

  options = cli.read<Options>("merge-reports") catch e { return cli.report(e) }
  merge_files(options) catch e {
    match e {
      Refusal(refusal) => io.report(no_verdict, refusal.log_line())
      io.Error(error) => io.report(no_verdict, "merge-reports: {error}")
    }
  }
}

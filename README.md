# merge-reports
When a test run is split across many machines, and its failures are retried, it leaves many
JUnit-style XML reports. This command turns them into one verdict. It writes one merged report, in
which each test appears once. It also prints a summary that separates real failures, flaky tests and
tests that silently never ran, and it can plan the retry.

## Running it
You need Stet, Go 1.23 or later and a C compiler. Run these two commands in this folder. The first
builds the program in out/, and you ship that whole folder. The second merges the example's reports,
and compares them with its last good run.

```sh
stet release -o out/merge-reports
out/merge-reports example/reports --baseline example/last-good.xml --out merged.xml
```

It writes merged.xml, prints this summary, and exits with 1 because two tests failed. Failures are
grouped by their messages, with numbers and paths masked. A test that both failed and passed is
*flaky*. A test that's in the last good run, or *baseline*, and has no result in this one *never
ran*.

```
Failed (2):
  can't open <path> after <n> tries (2)
    shop.Cart > loads (failed in example/reports/shard-1.xml)
    shop.Cart > saves (failed in example/reports/shard-1.xml)

Flaky (1):
  timed out after <n>ms (1)
    shop.Cart > totals (failed in example/reports/shard-1.xml; passed in example/reports/retry.xml)

Never ran (1):
  shop.Orders > refunds

Since the last good run: 0 new tests
FAILED: 5 tests, 1 passed, 1 flaky, 2 failed, 1 never ran
```

For your own runs, name each report, or a folder with .xml files below it. When a run passes, keep
its merged report as the next baseline. If each browser or platform has its own report, name its
suite with `--separate`, or a pass on one will make a failure on another look flaky.

| Option | Meaning |
|-|-|
| `-o, --out FILE` | Where to write the merged report. |
| `--baseline REPORT` | The last good run, merged or not. Without it, a lost worker may go unnoticed. |
| `--removed NAME` | A class, or a test such as `'shop.Orders > refunds'`, that's no longer expected. |
| `--separate SUITE` | A suite or host, such as `firefox`, that tells tests apart. |
| `--fail-on-flaky` | Fail the run if a test is flaky. |
| `--retry FILE` | Where to write [a plan](#planning-the-retry) of what to rerun. |
| `--workers N` | How many workers share that plan's retries, from 1, the default, to 1000. |

You can repeat `--baseline`, `--removed` and `--separate`.

| Exit code | Verdict |
|-|-|
| 0 | Passed, perhaps with flaky tests. |
| 1 | Failed: a test failed and never passed, or was flaky under `--fail-on-flaky`. |
| 2 | None: the command line is wrong, or a file couldn't be read or written. |
| 3 | Incomplete: a report is truncated, damaged or missing, a test never ran, or nothing ran. |

A run that's both failed and incomplete exits with 1. Read [the limits](#limits) before you let the
verdict gate a release.

## What's proved and what's only tested
Go's encoding/xml parses each file, in a sandbox with no files and no network. The proofs begin with
what it returns, and end with what's handed to the XML writer. For one merge, these are proved:
- Each entry is read with the name, class and outcome that the rules below give it.
- Every distinct test appears once, and each suite's totals equal the tests beneath it.
- A test is called flaky exactly when it both failed and passed.
- A run doesn't pass if a test failed and never passed, a test that the baseline expects has no
  result, or Go couldn't read a report to its end. The command exits with 0 after a merge only if
  the run passed and its report was saved.
- A plan retries every test that's called failed or never ran, or says that it's stuck.

Finding and parsing the files is only tested, and that includes Go noticing a cut. So are the text
of the XML and the JSON, the summary and its masking, reading a merged report back, and anything
that takes several merges. [The last section](#the-proofs-and-tests-in-detail) says exactly where
the proofs stop.

## The rules
NOTES.md has the finer points that these leave out.

### The command line
The reports, the baseline, `--out` and `--retry` must be kept apart. A command line that puts one of
those four among another's files is refused.

Don't give `--baseline` a pattern, such as `old/*.xml`, since the shell makes all but its first
match reports of this run. Name the folder, or repeat the option. To catch that slip, a report is
refused if it's the very next argument after `--baseline FILE`, and both are files in one folder.
One after `--baseline=FILE` isn't.

Each `--separate` must be the name of a suite around some test, at any depth, or some test's host,
in a report or a baseline. Otherwise there's no verdict, and `--out` is left as it was. If any
report or baseline is damaged, nothing is refused, since that suite may be what was lost.

### Damaged reports and ignored files
A report is *damaged* if it's missing, has several root elements, declares more tests than it lists,
or can't be read to its end. That covers a file that's empty, cut, malformed, or not in UTF-8, ASCII
or ISO-8859-1. The tests that a damaged report does list still count. A report is *whole* unless
it's damaged or lists damage, as a merged report may.

Build tools leave other XML beside their reports, such as coverage.xml. A file that's found in a
folder, even a baseline's, is *ignored* if it can be read to its end and has elements, but no
`<testsuites>`, `<testsuite>` or `<testcase>` at any depth. Those words in a comment or in text
don't count. The summary lists such files under `Ignored files`, and they're in no count, merged
report or plan.

Such a file is a damaged report if it's named on the command line. So is a folder on the command
line that has only ignored files, and its reason is `it has no test reports`.

### Which entries passed
An element such as `<failure>`, `<error>` or `<skipped>` gives an entry's outcome, if it's directly
in the `<testcase>`. If none does, its `status` attribute does, in any letter case. If that means a
pass, `result` is read the same way:

| `status` or `result` | Outcome |
|-|-|
| missing, empty, `run`, `pass`, `passed`, `ok`, `success`, `completed` | Passed. |
| `notrun`, `disabled`, `ignored`, `skip`, `skipped` | Skipped. |
| `fail`, `failed`, `failure` | Failed. |
| `error` | Failed, and written as an error. |
| any other word, such as `timedout` | Failed, and written as an error with the message `status: timedout` or `result: timedout`. |

A `<testcase>` that has no `name` attribute, and would count as a pass, is no test. That's how
CPython's runner lists a test whose subtest failed, so the report is damaged. The reason is
`it lists a test with no name`, unless there's another. That entry still counts toward its suite's
declared total.

### Which entries are the same test
Entries with the same `classname` and `name` are attempts at one test, whatever reports and suites
they're in. With no `classname`, the innermost suite is the class. `Cart` inside the suite `shop` is
the class `shop.Cart`, if any report has that class. A test's *host* is the innermost `hostname`
around it.

If one report lists a class and name under different suites or hosts, such as `chromium` and
`firefox`, those are different tests, in every report. A suite or host that `--separate` names tells
tests apart even if they're in different reports.

A merged baseline knows where each test was first listed. When a test gains a namesake, as when a
browser is added, or `--separate` first names its suite or host, it's expected where the unmerged
baseline would expect it. Shards and hosts don't tell tests apart just because their reports were
merged. A merged report that's among this run's reports always goes by its own suites.

### Reports from `node --test`
A *Node entry* is one whose `classname` is `test`. Its class is the names of all the `<testsuite>`
elements around it, as in `Cart > when empty`, or empty if there are none. That's its class in the
summary, for `--removed` and in the merged report. A hostname or the name of a `<testsuites>` is no
part of it, so a retry on another machine matches. Those two still tell tests apart if one report
lists several, or by `--separate`.

Node entries with one class and name are one test, even if they came from different test files. That
runner never lists a rerun in the same report, so if one of them failed, another's pass in that
report doesn't count. A pass in another report makes the test flaky.

A Node entry with a `<skipped type="todo">` is skipped, whatever else it holds, and is written as an
ordinary skip.

A report that has a Node entry and lists no failed attempt is damaged if a comment directly in its
root says `fail N` or `cancelled N`, with N above 0. A to-do's failure doesn't count as listed.

### Setup failures
When a class's setup fails, runners list a test that no retry will list as passing. A *setup
failure* is a test with a class and a failed attempt, whose name is empty, `(the suite itself)`,
`initializationError`, `executionError` or `classMethod`, unless the baseline lists it with no
failed attempt. Other tests are *ordinary*. A class under suites that tell tests apart, such as
`firefox > shop.Cart`, is a class of its own.

A setup failure is *clearable* if the baseline expects an ordinary test of its class, after
`--removed`. It then gains a pass, which makes it flaky, from each whole report that has both:
- no failed attempt at any setup failure of that class;
- a result for each of that class's ordinary tests, whether listed in this run or expected, with a
  pass among them.

A setup failure never counts as new. One in the baseline is neither expected nor listed as removed.

### Planning the retry
`--retry FILE` writes a plan with every verdict. It always has these keys, and a null name means the
whole class. The summary lists the same under `To retry`, `Stuck` and `To discard`.

```json
{"verdict": "failed",
 "retry": [{"worker": 1, "suites": ["firefox"], "class": "shop.Cart", "name": null}],
 "stuck": [{"suites": [], "class": "shard-2", "name": "(the suite itself)"}],
 "discard": ["cut.xml"]}
```

- If the baseline has any test, each of this run's reports that isn't whole is *discardable*.
- A test is *due* if it's called failed or never ran, or would be without the discardable reports'
  attempts. `--fail-on-flaky` doesn't change that.
- The plan *discards* a discardable report: the next merge should omit it. Nothing is deleted. But
  it keeps one that has a failed attempt at a due test, unless that test also failed in a whole
  report.
- A due setup failure is *stuck* if it isn't clearable. Otherwise its class is retried whole. So is
  a class whose ordinary tests, one or more, are all due.
- Other due tests are retried singly. Tests with no class always are.

All of a class's retries go to one worker, and each test with no class goes by itself. Each such
batch weighs the sum of the ordinary tests that it reruns. A test weighs its time in the baseline if
it's there, else in this run, but at least 1 ms. The heaviest batch goes first, to the worker with
least weight so far. Ties go by the merged report's order, and to the lowest worker. Retries are
ordered by worker and then, like the stuck, as in the merged report. Discards are in the order read.

A report that was kept for a failure is discarded by a later plan, once that test has passed or
failed in a whole report.

This loop retries up to three times, and stops if anything is stuck. `./rerun` is your own script.
It runs each worker's retries, and writes a report for each worker in the folder that it's given.

```sh
merge() {
  code=0
  out/merge-reports reports --baseline last-good.xml --out merged.xml \
    --retry plan.json --workers 4 || code=$?
}

merge
for round in 1 2 3; do
  case $code in 1 | 3) ;; *) break ;; esac
  jq -e '.stuck == [] and .retry + .discard != []' plan.json > /dev/null || break
  jq -r '.discard[]' plan.json | while IFS= read -r report; do
    mv "$report" "$(mktemp -d discarded-XXXXXX)"
  done
  mkdir -p "reports/retry-$round"
  ./rerun plan.json "reports/retry-$round" || true
  merge
done
exit $code
```

### The merged report
It has a suite for each class, with totals counted afresh. Further failed attempts are Maven
Surefire's `<flakyFailure>` and `<rerunFailure>`, or their `Error` forms. Each test that never ran
and each damaged report is a `<testcase>` with an `<error>`, so that any viewer shows it. Failures
keep their details and output. Properties, the output of passing attempts, and output that's given
for a whole suite are dropped.

A damaged report that a merged report lists is still a damaged report when that's merged again or is
a baseline, and is never a test. The summary and the merged report give each damaged report's name
once, with the first reason, taking the reports in order and then the baselines.

A Node test has the attribute `exact="true"`, and so does any other whose class might be misread. It
says that the `classname` is the whole class, for when the report is merged again or is a baseline.

If a test was first listed under a host or suites that aren't around it here, it has an attribute
such as `listed-in="ci-1/chromium"`, for when the report is a baseline. That *origin* has the host
and all the suites around its class, each percent-encoded. It's kept when the report is merged
again.

## Limits
### What can pass a bad run
A namesake's pass can make a real failure look flaky. `--fail-on-flaky` stops these from passing:
- Browsers in separate reports are one test without `--separate`. A merged report forgets that
  option, so give it to every merge. A test under an inner `hostname`, such as `localhost`, escapes
  a `--separate` that names the outer one.
- Two tests with one name in one suite of a report are taken for reruns, in either order, unless
  both are Node entries. Names that differ only in white space at an end, or in a terminal code, are
  one name.
- Node namesakes in different shards look like a retry, so give each test file its own `describe`.
  Rust gives the top-level tests of every file in tests/ the class `integration`, so give them
  different names.
- With no `classname`, outer suites don't tell tests apart across reports. So a pass of
  `Orders > when empty > is valid` cancels a failure of `Cart > when empty > is valid`. Have the
  runner write a `classname`, or use `--separate Cart --separate Orders`.
- A real test that's named like a setup failure is taken for one if it's new, or was flaky in the
  baseline. The rest of its class can then clear its failure.

These can pass even under `--fail-on-flaky`:
- A copy of the baseline among the reports, or a hard link to it, is read as part of this run. Its
  passes cancel failures, and hide tests that never ran. The same goes for a `--baseline` pattern
  that matches folders, or files in different folders. Begin each run with the reports' folders
  empty.
- Without a baseline that has tests, a worker's results can be lost unnoticed. Its subfolder may be
  empty, or hold only another format such as NUnit's, a .xml.gz or .xml.tmp file, or a dangling
  link. Naming each worker's folder catches those, but not a report that's only `<testsuites/>`.
- A test that's newly skipped is listed, but doesn't stop a pass. A missing test isn't noticed if
  it's named like a setup failure and was flaky in the baseline. Nor is a missing `Utils > t` if
  there's a new `web.Utils > t`, even from another package.
- `--removed ''`, as from an unset shell variable, excuses every test with no class. And
  `--removed 'Cart > x'` excuses both the test `x` and a class `Cart > x`.
- A merged baseline keeps only the first place of a test. If two browsers were merged without
  `--separate`, a later run that tells them apart expects only the first.
- The next merge knows nothing of a discarded report. A flaky test can become a plain pass, two
  browsers' tests can become one, and a new test in the part that was lost is never planned. If that
  matters, rerun the whole shard.
- A `<failure>` that's wrapped in another element doesn't count, and nor does CPython's
  `UNEXPECTED_SUCCESS`. Beside a `<skipped>`, even `status="failed"` is a skip.
- Declared totals are only partly checked. One listed failure, even a flaky try, is enough for any
  number that are declared, and a listed rerun counts toward `tests`.

### What can stop a good run
Some good files count as damaged, or can't be read:
- `cargo test` counts an ignored test without listing it, as some runners do with subtests. It also
  writes a root element for each test program, and for doc tests.
- XML 1.1, UTF-16, an entity that the file defines, and some ways to declare ISO-8859-1, such as
  `latin-1`, can't be read. So such a file is damage even if it has no tests.
- In a folder, phpunit.xml, macOS's `._a.xml` and any link that leads out are damage. A link to
  itself gives no verdict.
- An input that's given as `<(...)` is denied, with exit code 2. Save it to a file first.
- Go reads only 10,000 levels of nesting. If a report is within a few levels of that, and nearly all
  of its suites tell its tests apart, its merged report is deeper still, and is read back as
  damaged.

A retry or a baseline can miss its test:
- If one report has two browsers on two hosts, the hosts tell their tests apart too, even with
  `--separate`. A retry or a later run on another host then has different tests. So does a later run
  in `shard-3`, if one report of the baseline lists a test under both `shard-1` and `shard-2`.
- Suites that `--separate` names count as they're nested, so `firefox > firefox` isn't `firefox`,
  and `linux > firefox` isn't `firefox > linux`.
- Once any report has the class `shop.Cart`, a failure of `Cart` in the suite `shop` isn't canceled
  by a pass of `Cart` in the suite `retry`. If that failure was first merged by itself, a pass of
  `shop.Cart` doesn't cancel it.
- If both `shop.Cart` and `web.Cart` could stand for the baseline's `Cart`, the order of the reports
  decides which does. That can change the verdict, if one has a setup failure.
- A baseline that an earlier version merged lacks its tests' origins, and may have Node tests under
  only their innermost suite. Merge it again from its reports.

No retry clears these:
- pytest and Node list a file that failed to load as a test, which a good retry doesn't list. The
  plan keeps retrying it.
- A suite's own error is stuck if the suite isn't named after its tests' class. So is a setup
  failure on just one of a report's browsers, unless `--separate` names them.

And the options have some gaps:
- `--removed` can't name `firefox > shop.Cart`, or excuse a test that a merged report among the
  reports says never ran. A name's tab or line break has to be given as itself, and not as the
  summary shows it.
- `--separate` can't name an outer Node `describe` that only a merged baseline has.
- Discarding a kept report can take a round with nothing to rerun, so the loop above ends incomplete
  if the pass only comes in its last round.
- If `--retry` is a link to an `--out` that doesn't exist yet, the merged report replaces the plan.

Go by the exit code, since a file that was saved before an exit with 2 can still say "passed". If
the parser's process is killed, the command exits with 101.

### Size
Everything is held in memory. A million tests, with a baseline, took 26 seconds and 2 GB. A
million Node tests, each in a class of its own, took 43 seconds and 2.3 GB. Clearing a setup failure
and planning the retry added about an eighth to that time. Naming thousands of both reports and
baselines takes minutes, so name their folders.

## The proofs and tests in detail
`stet prove --list-claims` prints every claim. src/meaning.stet, src/spelling.stet and
src/results.stet restate the rules for them, apart from the code that they check. The proofs cover
the calls that return, so they don't rule out a panic. That Go's suites and cases fit together is
checked on every call.

| Job | Proved | Only tested |
|-|-|-|
| Finding files | Each file that's read is merged, unless Go says that it has no suite or test. | Which files are found or ignored, and that a missing one is damage. Go's parsing, terminal codes and surrogates. |
| Reading | Each test's `<testcase>` is one entry, in the right place, which fails or passes exactly when the rules say. A suite's own failure adds a failed entry. | Times, messages and output. Whether a failure is an error. The place of a suite's own failure. |
| Damage | A syntax error or a nameless pass is damage. So is declaring too many tests, if no suite has its own failure. A merged report's damage stays damage. | Declared failures, Node's closing comments and each reason. That a whole report isn't called damaged. |
| Nesting a merged baseline anew | No entry, attempt or damage is lost. A class stays, or only gains suites of its origin in front. A Node test keeps its class, and an entry with no origin isn't changed. | Writing and reading origins, which tests move, and under which suites. That two tests never become one. |
| Matching | This run's entries are one test only if they have the same name and full class, and a Node test keeps its own. Nesting splits them only by `--separate` or one report's two places, and those places stay apart. A baseline's test matches only its own class, or a new one that adds a package, and two of its classes never share a match. | That it does find that new class, and that a retry finds the right one of two places. |
| The run | Each test has all of its attempts. Setup failures are cleared, and each verdict is given, exactly when the rules say. No damaged report's name is given twice. | The summary. Which exit code each verdict has, other than 0. |
| The plan | Each due test is retried or stuck, and each retry reruns one. What's stuck or discarded is just what the rules say, so a test that never passed keeps a report in which it failed. The plan changes neither the verdict nor the merged report. | That each attempt names the right report, which those proofs go by. Whole classes, workers, order and JSON. That following the plans works. |
| The merged report | Each test is written once, with the elements that show its status, under the right totals. At least one error is written if there's damage. | That no damaged report is left out. Each test's suite, and the XML's text. That it reads back as the same run. |
| The command | It merges what was read for its operands and baseline, under its options, and saves that run's report. Nothing is merged for a `--separate` that no test has, even in its origin, unless there's damage. | The other refusals, and that a good `--separate` is accepted. That each file is saved where it's asked for. |

Four slow models check whole merges, from XML on, in generated runs. src/model.tests has the
options, nestings, hosts, reruns and cuts, and compares every total. src/node.tests has Node's
rules, and src/matching.tests mixes Node entries with others, in classes that are easily confused.
src/retrying.tests has setup failures, the plan and its workers. src/main.tests and src/command/ run
the whole command, and test/large.py checks the totals of 100,000 tests with a second parser.

# merge-reports
Combines JUnit-style XML reports from parallel workers and reruns into one verdict. It writes one
merged report, and prints a summary that separates real failures, flaky tests and tests that never
ran. It can also plan the retry. The XML is parsed by Go's encoding/xml, in a sandbox with no files
and no network.

## Running it
Build it with `stet release -o out/merge-reports`, which needs Go 1.23 or later and a C compiler.
Ship the whole of out/.

    out/merge-reports example/reports --baseline example/last-good.xml --out merged.xml

```
Failed (2):
  can't open <path> after <n> tries (2)
    shop.Cart > loads (failed in example/reports/shard-1.xml)
    shop.Cart > saves (failed in example/reports/shard-1.xml)

Flaky (1):
  timed out after <n>ms (1)
    shop.Cart > totals (failed in example/reports/shard-1.xml; passed in example/reports/retry.xml)

Never ran (1):
  shop.Orders > refunds

Since the last good run: 0 new tests
FAILED: 5 tests, 1 passed, 1 flaky, 2 failed, 1 never ran
```

Each operand is a report, or a folder with .xml files below it.

| Option | |
|-|-|
| `-o, --out FILE` | Where to write the merged report. Keep a passing run's as the next baseline. |
| `--baseline REPORT` | The last good run, merged or not. Without it, a lost worker may go unnoticed. |
| `--removed NAME` | A class, or a test such as `'shop.Orders > refunds'`, that's no longer expected. |
| `--separate SUITE` | A suite or host, such as `firefox`, that tells tests apart. |
| `--fail-on-flaky` | Fail the run if a test is flaky. |
| `--retry FILE` | Where to write a plan of what to rerun. It can't be `--out`, or be among the reports or the baseline. |
| `--workers N` | How many workers share that plan's retries, from 1, the default, to 1000. |

`--baseline`, `--removed` and `--separate` can be repeated.

**Don't give `--baseline` a pattern,** such as `old/*.xml`, since the shell makes all but its first
match reports of this run. Name the folder, or repeat the option. To catch that slip, a report is
refused if it's the very next argument after `--baseline FILE`, and both are files in one folder.
One after `--baseline=FILE` isn't. A pattern that matches folders, or files in different folders,
isn't caught.

| Exit code | Verdict |
|-|-|
| 0 | Passed, perhaps with flaky tests. |
| 1 | Failed: a test failed and never passed, or was flaky under `--fail-on-flaky`. |
| 2 | None: the command line is wrong, or a file couldn't be read or written. |
| 3 | Incomplete: a report is truncated, damaged or missing, a test never ran, or nothing ran. |

A run that's both failed and incomplete exits with 1.

## Which files are ignored
Build tools leave other XML beside their reports, such as failsafe-summary.xml or coverage.xml. A
file that's found in a folder, even a baseline's, is ignored if it has no `<testsuites>`,
`<testsuite>` or `<testcase>` element at any depth. Those words in a comment or in text don't count.
The summary lists such files under `Ignored files`. They're in no count, merged report or plan, and
the verdict is what it would be without them. Results in another format, such as NUnit's
`<test-case>`, are ignored too, so have each runner write JUnit XML.

These are still damaged reports:
- Such a file, if it's named on the command line.
- A file that has no element at all, or can't be read to its end: one that's empty, cut, malformed or
  not in UTF-8, ASCII or ISO-8859-1. It may be a report whose tests can't be seen.
- A folder on the command line that has only ignored files. Its reason is `it has no test reports`.
  A folder below it needs no report, so name each worker's folder, or give a baseline.

## Which entries passed
An element such as `<failure>`, `<error>` or `<skipped>` gives an entry's outcome. If none does, its
`status` attribute does, in any letter case. If that means a pass, `result` is read the same way:

| `status` or `result` | Outcome |
|-|-|
| missing, empty, `run`, `pass`, `passed`, `ok`, `success`, `completed` | Passed. |
| `notrun`, `disabled`, `ignored`, `skip`, `skipped` | Skipped. |
| `fail`, `failed`, `failure` | Failed. |
| `error` | Failed, and written as an error. |
| any other word, such as `timedout` | Failed, and written as an error with the message `status: timedout` or `result: timedout`. |

A `<testcase>` that has no `name` attribute, and would count as a pass, is no test. That's how
CPython's runner lists a test whose subtest failed, so the report is damaged. The reason is
`it lists a test with no name`, unless there's another. That entry still counts toward its suite's
declared total, and the report's other tests still count.

## Which entries are the same test
Entries with the same `classname` and `name` are attempts at one test, whatever suites they're in.
With no `classname`, the innermost suite is the class. `Cart` inside the suite `shop` is the class
`shop.Cart`, if any report has that class. Node's entries have rules of their own, below.

If one report lists a class and name under different suites or hosts, such as `chromium` and
`firefox`, those are different tests, in every report. **If each browser or platform has its own
report, name its suite with `--separate`, or merge each by itself.** Otherwise a pass on one makes a
failure on another look flaky.

Each `--separate` must be the name of a suite around some test, at any depth, or some test's host,
in a report or a baseline. Otherwise there's no verdict, and `--out` is left as it was. If any
report or baseline is damaged, nothing is refused, since that suite may be what was lost.

A merged baseline knows where each test was listed. When a test gains a namesake, as when a browser
is added, or `--separate` first names its suite or host, it's expected where the unmerged baseline
would expect it. Shards and hosts don't tell tests apart just because their reports were merged.
**If its reports listed that one test in several places, only the first is kept.** So if two browsers'
reports were merged without `--separate`, a later run that tells them apart expects only the first.
A baseline that an earlier version merged doesn't have those places, so merge it again from its
reports. A merged report that's among this run's reports always goes by its own suites.

## Reports from `node --test`
A *Node entry* is one whose `classname` is `test`. Its class is the names of all the `<testsuite>`
elements around it, as in `Cart > when empty`, or empty if there are none. That's its class in the
summary, for `--removed` and in the merged report. A hostname or the name of a `<testsuites>` is no
part of it, so a retry on another machine matches. Those two still tell tests apart if one report
lists several, or by `--separate`. If a baseline has Node tests under only their innermost suite, as
earlier versions wrote them, merge it again from its reports.

Node entries with one class and name are one test, even if they came from different test files. That
runner never lists a rerun in the same report, so if one of them failed, another's pass in that
report doesn't count. A pass in another report makes the test flaky. **Nothing tells such namesakes
in different shards from a retry, so there one's pass hides the other's failure.** Give each test
file a `describe` of its own to keep them apart.

A Node entry with a `<skipped type="todo">` is skipped, whatever else it holds, and is written as an
ordinary skip.

A report that has a Node entry and lists no failed attempt is damaged if a comment directly in its
root says `fail N` or `cancelled N`, with N above 0. A to-do's failure doesn't count as listed. The
report's tests still count.

## Setup failures
When a class's setup fails, runners list a test that no retry will list as passing. A *setup failure*
is a test with a class and a failed attempt, whose name is empty, `(the suite itself)`,
`initializationError`, `executionError` or `classMethod`, unless the baseline lists it with no failed
attempt. Other tests are *ordinary*. A class under suites that tell tests apart, such as
`firefox > shop.Cart`, is a class of its own. A report is *whole* unless it's damaged or lists damage.

A setup failure is *clearable* if the baseline expects an ordinary test of its class, after
`--removed`. It then gains a pass, which makes it flaky, from each whole report that has both:
- no failed attempt at any setup failure of that class;
- a result for each of that class's ordinary tests, whether listed in this run or expected, with a
  pass among them.

A setup failure never counts as new. One in the baseline is neither expected nor listed as removed.

Name each browser's suite with `--separate`, even if they share a report. Otherwise a setup failure
on just one is in `shop.Cart`, while its tests are in `firefox > shop.Cart`, and can't clear it.

## Planning the retry
`--retry FILE` writes a plan with every verdict. It always has these keys, and a null name means the
whole class. The summary lists the same under `To retry`, `Stuck` and `To discard`.

```json
{"verdict": "failed",
 "retry": [{"worker": 1, "suites": ["firefox"], "class": "shop.Cart", "name": null}],
 "stuck": [{"suites": [], "class": "shard-2", "name": "(the suite itself)"}],
 "discard": ["cut.xml"]}
```

- If the baseline has any test, each of this run's reports that isn't whole is *discardable*.
- A test is *due* if it's called failed or never ran, or would be without the discardable reports'
  attempts. `--fail-on-flaky` doesn't change that.
- The plan *discards* a discardable report: the next merge should omit it. Nothing is deleted. But it
  keeps one that has a failed attempt at a due test, unless that test also failed in a whole report.
- A due setup failure is *stuck* if it isn't clearable. Otherwise its class is retried whole. So is a
  class whose ordinary tests, one or more, are all due.
- Other due tests are retried singly. Tests with no class always are.

All of a class's retries go to one worker, and each test with no class goes by itself. Each such
batch weighs the sum of the ordinary tests that it reruns. A test weighs its time in the baseline if
it's there, else in this run, but at least 1 ms. The heaviest batch goes first, to the worker with
least weight so far. Ties go by the merged report's order, and to the lowest worker. Retries are
ordered by worker and then, like the stuck, as in the merged report. Discards are in the order read.

This loop retries up to three times, and stops if anything is stuck. `./rerun` is your own script. It
runs each worker's retries, and writes a report for each worker in the folder that it's given.

```sh
merge() {
  code=0
  out/merge-reports reports --baseline last-good.xml --out merged.xml \
    --retry plan.json --workers 4 || code=$?
}

merge
for round in 1 2 3; do
  case $code in 1 | 3) ;; *) break ;; esac
  jq -e '.stuck == [] and .retry + .discard != []' plan.json > /dev/null || break
  jq -r '.discard[]' plan.json | while IFS= read -r report; do
    mv "$report" "$(mktemp -d discarded-XXXXXX)"
  done
  mkdir -p "reports/retry-$round"
  ./rerun plan.json "reports/retry-$round" || true
  merge
done
exit $code
```

A report that was kept for a failure is discarded by a later plan, once that test has passed or
failed in a whole report. That can take a round with nothing to rerun, so the run is still incomplete
if the pass only comes in the last round. **A later discard can make a flaky test a plain pass,** even
under `--fail-on-flaky`, since the next merge knows nothing of the discarded report's failure.

**A lost test that the baseline lacks can't be planned.** If a new test was in the part of a report
that's lost, nothing names it, so the run can pass without it once that report is discarded. If that
matters, rerun the whole shard of each discarded report.

## What the reports can't show
In these cases the input doesn't say what was meant, and a real failure can look flaky.
`--fail-on-flaky` stops such a failure from passing.

- **A pass that's listed before a failure in one report** is taken for a rerun, unless both are Node
  entries. It may really be another test of the same name. Give the tests of a class different names.
- **With no `classname`, outer suites don't tell tests apart across reports.** A pass of
  `Orders > when empty > is valid` makes a failure of `Cart > when empty > is valid` flaky. Have the
  runner write a `classname`, or name those suites, as in `--separate Cart --separate Orders`.
- **A real test that's named like a setup failure** is taken for one if it's new, or was flaky in the
  baseline. The rest of its class can then clear its failure, and if it was flaky, it isn't missed
  when it doesn't run. Give it another name.
- **A copy of the baseline among the reports,** or a hard link to it, is read as part of this run.
  Its passes also hide tests that never ran, even under `--fail-on-flaky`. Keep the baseline and old
  merged reports out of the reports' folders, and begin each run with those folders empty.

## The merged report
It has a suite for each class, with totals counted afresh. Further failed attempts are Maven
Surefire's `<flakyFailure>` and `<rerunFailure>`, or their `Error` forms. Each test that never ran
and each damaged report is a `<testcase>` with an `<error>`, so that any viewer shows it. Failures
keep their details and output. Properties, the output of passing attempts, and output that's given
for a whole suite are dropped.

A damaged report that a merged report lists is still a damaged report when that's merged again or is
a baseline, and is never a test. The summary and the merged report give each damaged report's name
once, with the first reason, taking the reports in order and then the baselines.

A Node test has the attribute `exact="true"`, and so does any other whose class might be misread. It
says that the `classname` is the whole class, for when the report is merged again or is a baseline.

If a test was first listed under a host or suites that aren't around it here, it has an attribute such
as `listed-in="ci-1/chromium"`, for when the report is a baseline. That *origin* has the host and all
the suites around its class, each percent-encoded. It's kept when the report is merged again.

A report can be nested 10,000 levels deep, which is all that Go reads. If it's within a few levels of
that, and nearly all of its suites tell its tests apart, the merged report is deeper still. That one
is damaged when it's merged again or is a baseline, so it can't cause a pass.

## What's proved
The proofs begin with the suites and cases that Go returns for each file, and end with the elements
and numbers that are handed to the XML writer. They cover the calls that return, so they don't rule
out a panic. src/meaning.stet, src/spelling.stet and src/results.stet restate this page's rules for
them.

Each proof is about one merge, and none covers a retry loop.

Reading a report:
- Each `<testcase>` is one entry, with the name, class and suites that the rules give it. It counts
  as a failure or a pass exactly when they say so. That includes Surefire's reruns, the `status` and
  `result` attributes, to-do tests and the passes of Node namesakes.
- There are two exceptions. A `<testcase>` by which a merged report lists a damaged one stays damage.
  A pass with no `name` attribute is no entry, and its report is damaged.
- An entry with a `<failure>` directly inside it is never a pass, and nor is one whose status or
  result isn't listed above as a pass. A `<failure>` that's wrapped in another element doesn't count.
- A failure that's in a suite, but in none of its tests, adds a failed entry.
- A report that Go couldn't parse to its end is damaged. So is one in which a suite declares more
  tests than it lists, though that proof leaves out any report in which a suite has its own failure.
- Each file that's read is merged, unless Go says that it has no suite or test. A file with an entry
  is always merged.

Nesting a merged baseline's tests anew, by their origins:
- It loses no entry and no damage. Each entry keeps its name and attempts, a Node test keeps its
  class, and an entry with no origin isn't changed. Writing and reading the origins is only tested,
  and so is where the other entries go.

Matching entries to tests, after that, and once `Cart` in the suite `shop` has become `shop.Cart`:
- Two of this run's entries are one test only if they have the same name and class. A Node test
  keeps exactly its own class, in the baseline too.
- Entries with the same name and class are one test however they're nested, unless `--separate`
  names a suite around one, or a single report lists that class and name in two places.
- Entries that one report lists under different suites or hosts are different tests. So are an entry
  that's in a suite named by `--separate` and one that isn't.
- A baseline's test is only matched by one with its name, in its class or in a new one that adds a
  package. Two of the baseline's classes never share a match.

The run:
- Every distinct test appears once, with all of its attempts. Only its own pass cancels an ordinary
  test's failure.
- A setup failure is clearable, and gains a pass from a report, exactly when the rules above say so.
- A test is flaky exactly when it both failed and passed.
- A run fails exactly when a test failed and never passed, or was flaky under `--fail-on-flaky`.
- Otherwise it passes exactly when no report or baseline is damaged or lists damage, some test
  passed, and every test has a result. That includes each ordinary test in the baseline that
  `--removed` doesn't name. A skip counts as a result.
- No damaged report's name is given twice.

The plan, before it's written as JSON:
- Every test that's called failed or never ran is retried, singly or with its class, or is stuck.
- So is every test that's due because a report is discardable.
- A test is stuck exactly when it's a due setup failure that isn't clearable.
- Every retry reruns a due test.
- It discards just the reports that aren't whole and that no due test's failure keeps, and none if the
  baseline has no test.
- If a test failed and never passed, a report in which it failed isn't discarded.
- All of that goes by the report that each attempt names. That it names the right one is only tested.

The merged report and the command:
- Each test is written once, with the elements that show its status.
- Each damaged report is written as an error. It's proved that at least one is, if there are any, and
  only tested that none is left out.
- Every suite, at any depth, is given the totals of the cases that are written beneath it: tests,
  failures, errors, skips, flakes and time.
- The command merges what was read for its operands and `--baseline`, under its options, and saves
  that run's report. The baseline may be nested anew first. A merge exits with 0 only if the run
  passed and the report was saved.
- Any plan is made from that run, and changes neither its merged report nor its verdict.
- Nothing is merged or saved if a `--separate` is no test's suite or host, even in a baseline's
  origins, unless there's damage.

## What's checked at run time
Each case that Go returns has to be in one of its suites, and each suite has to follow its parent.
Go can't return a suite for a file that it says has no suite or test.

## What's only tested
- Finding the files, and parsing them. That includes Go noticing a cut, which is tried at every byte
  of a sample, and that Go drops no test, which is tried in every nesting of three known elements.
- That a missing file, a folder with no reports, or other XML that's named on the command line is a
  damaged report.
- Which files are ignored. That includes Go noticing a test under another root, or a cut before one.
  That ignored files change neither the verdict nor the plan, which is tried on generated folders.
- That a whole report isn't called damaged, and the checks of a report's declared failures, in its
  totals and in Node's closing comments.
- That a baseline's class does find the new one that adds its package, and that a retry finds the
  right one of a test's two places.
- Whether a class is retried whole or test by test, how the workers share the retries, the order of
  the plan's lists, and its JSON. That no test is left failed or due once a plan with nothing stuck
  has been followed, and every retry has passed. NOTES.md has the two cases that take a second retry.
  That an ordinary test's failure fails every round of a retry loop until it passes.
- A test's own time, its messages, and whether it's written as a failure or an error. That each
  failure's details and output are written just once. The class and suites under which a suite's own
  failure is listed.
- Which suite each test is written in, and the text of the XML. test/large.py checks the totals of
  100,000 tests with a second parser.
- That a merged report, as the baseline for the same reports, shows no test as new or never run.
  That's tried on generated reports. So is that, merged again by itself, it gives the same verdict
  and counts, and the same names and reasons for its damaged reports.
- That a merged baseline expects just the tests that its reports would, whatever tells them apart
  later, and so that nesting it anew never makes two tests one. That's tried on generated reports
  that list each test in one place, and spell each class one way.
- Which terminal codes are dropped, and which reason a damaged report is given. That a pair such as
  `&#55357;&#56832;` is read as the character that it spells, and that a lone surrogate is damage.
- That `--out`, `--retry`, `--baseline` and the reports are refused if they overlap, that a wrong
  `--workers` is, and that a good `--separate` isn't. When a report straight after `--baseline FILE`
  is refused. That each file is saved where it's asked for.
- Masking, grouping and the rest of the summary, and which exit code a run gets if it didn't pass.

Four slow models check whole merges, from XML on, in generated runs. src/model.tests has the
options, nestings, hosts, reruns and cuts, and compares every total. src/node.tests has Node's
rules, and src/matching.tests mixes Node entries with others, in classes that are easily confused.
src/retrying.tests has setup failures, the plan and its workers.

Everything is held in memory. A million tests, with a baseline, took 26 seconds and 2 GB. A
million Node tests, each in a class of its own, took 43 seconds and 2.3 GB. Clearing a setup failure
and planning the retry added about an eighth to that time.

# merge-reports
Combines JUnit-style XML reports from parallel workers and reruns into one verdict. It writes one
merged report, and prints a summary that separates real failures, flaky tests and tests that never
ran. The XML is parsed by Go's encoding/xml, in a sandbox with no files and no network.

## Running it
Build it with `stet release -o out/merge-reports`, which needs Go 1.23 or later and a C compiler.
Ship the whole of out/.

    out/merge-reports example/reports --baseline example/last-good.xml --out merged.xml

```
Failed (2):
  can't open <path> after <n> tries (2)
    shop.Cart > loads (failed in example/reports/shard-1.xml)
    shop.Cart > saves (failed in example/reports/shard-1.xml)

Flaky (1):
  timed out after <n>ms (1)
    shop.Cart > totals (failed in example/reports/shard-1.xml; passed in example/reports/retry.xml)

Never ran (1):
  shop.Orders > refunds

Since the last good run: 0 new tests
FAILED: 5 tests, 1 passed, 1 flaky, 2 failed, 1 never ran
```

Each operand is a report, or a folder with .xml files below it.

| Option | |
|-|-|
| `-o, --out FILE` | Where to write the merged report. Keep a passing run's as the next baseline. |
| `--baseline REPORT` | The last good run, merged or not. Without it, a lost worker may go unnoticed. |
| `--removed NAME` | A class, or a test such as `'shop.Orders > refunds'`, that's no longer expected. |
| `--separate SUITE` | A suite or host, such as `firefox`, that tells tests apart. |
| `--fail-on-flaky` | Fail the run if a test is flaky. |

`--baseline`, `--removed` and `--separate` can be repeated.

| Exit code | Verdict |
|-|-|
| 0 | Passed, perhaps with flaky tests. |
| 1 | Failed: a test failed and never passed, or was flaky under `--fail-on-flaky`. |
| 2 | None: the command line is wrong, or a file couldn't be read or written. |
| 3 | Incomplete: a report is truncated, damaged or missing, a test never ran, or nothing ran. |

A run that's both failed and incomplete exits with 1.

## Which entries are the same test
Entries with the same `classname` and `name` are attempts at one test, whatever suites they're in.
With no `classname`, the innermost suite is the class. `Cart` inside the suite `shop` is the class
`shop.Cart`, if any report has that class. Node's entries have rules of their own, below.

If one report lists a class and name under different suites or hosts, such as `chromium` and
`firefox`, those are different tests, in every report. **If each browser or platform has its own
report, name its suite with `--separate`, or merge each by itself.** Otherwise a pass on one makes a
failure on another look flaky.

## Reports from `node --test`
A *Node entry* is one whose `classname` is `test`. Its class is the names of all the `<testsuite>`
elements around it, as in `Cart > when empty`, or empty if there are none. That's its class in the
summary, for `--removed` and in the merged report. A hostname or the name of a `<testsuites>` is no
part of it, so a retry on another machine matches. Those two still tell tests apart if one report
lists several, or by `--separate`. If a baseline has Node tests under only their innermost suite, as
earlier versions wrote them, merge it again from its reports.

Node entries with one class and name are one test, even if they came from different test files. That
runner never lists a rerun in the same report, so if one of them failed, another's pass in that
report doesn't count. A pass in another report makes the test flaky. **Nothing tells such namesakes
in different shards from a retry, so there one's pass hides the other's failure.** Give each test
file a `describe` of its own to keep them apart.

A Node entry with a `<skipped type="todo">` is skipped, whatever else it holds, and is written as an
ordinary skip.

## The merged report
It has a suite for each class, with totals counted afresh. Further failed attempts are Maven
Surefire's `<flakyFailure>` and `<rerunFailure>`, or their `Error` forms. Each test that never ran
and each damaged report is a `<testcase>` with an `<error>`, so that any viewer shows it. Failures
keep their details and output. Properties, and the output of passing attempts, are dropped.

A Node test has the attribute `exact="true"`, and so does any other whose class might be misread. It
says that the `classname` is the whole class, for when the report is merged again or is a baseline.

## What's proved
These hold of the entries that were read, once each has been matched to a test:
- Every distinct test appears once in the merged run, with all of its attempts and no others.
- A test is flaky exactly when it both failed and passed.
- A suite's counts of tests, failures with errors, skips and flakes are those of its tests.
- A report that Go couldn't parse to its end is damaged, and a run with a damaged report or baseline
  never passes.
- A run never passes if a test failed and never passed, or if a test in the baseline has no result
  and wasn't named by `--removed`. A skip counts as a result.
- A merge exits with 0 only if the run passed and the merged report was saved.

## What's only tested
- Finding the files, and parsing them. That includes Go noticing a cut, which is tried at every byte
  of a sample, and the check of a report's declared totals.
- Reading an entry's outcome, and matching entries to tests and to `--removed`. The tests compare
  whole merges with a simple model, on generated runs.
- All the rules for Node entries, since they apply before the proofs begin: their classes, to-do
  tests, and which of their passes count. Those have a model of their own.
- That a merged report, as the baseline for the same reports, shows no test as new or never run.
  That's tried on generated reports.
- Dividing the tests into suites, adding up times and writing the XML. test/large.py checks the
  totals of 100,000 tests with a second parser.
- Masking, grouping and the rest of the summary.

Everything is held in memory. A million tests, with a baseline, took 23 seconds and 1.7 GB. A
million Node tests, each in a class of its own, took 43 seconds and 2 GB.

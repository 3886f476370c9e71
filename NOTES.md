# Notes

## Open questions
Should the gaps in README.md's limits be mended? In three of them, nesting does split one test,
against rule 1: `firefox > firefox` under `--separate`, a retry on another host after a report with
two, and `Cart` from the suite `shop` once it's been merged or another test spells `shop.Cart`. They
stay for now, since mending them would change answers.

## Rules that must always hold
1. Every distinct test appears once, however often it was tried and however it was nested. Node
   tests whose classes or names differ are distinct, however they are divided among reports.
2. A suite's totals equal the tests listed beneath it.
3. A test that both failed and passed is called flaky, and no other test is. A pass that a setup
   failure gains from its class counts.
4. A truncated report can never produce an overall pass.
5. A run never passes while one of its tests failed and never passed. Only its own pass cancels an
   ordinary test's failure, though a setup failure may gain one. A to-do test hasn't failed.
6. An entry whose status or result isn't known to mean a pass never counts as one.
7. An ordinary test from the last good run can't go missing unnoticed.
8. A merged report reads back as its run. Merged again by itself, it gives the same verdict and
   counts, under the same choice of `--fail-on-flaky`. As the baseline for the same reports, it
   shows no test as new, and none as never run unless it already marks it so. README.md gives the
   one limit, for very deep nesting.
9. A plan loses no failure. Every test that's called failed or never ran is retried, singly or with
   its class, or is stuck. If a test failed and never passed, no plan discards every report in which
   it failed.
10. A plan never changes the verdict or the merged report.
11. Ignoring a file changes neither the verdict nor the plan, and a file that lists a test is never
    ignored.

## Other rules
### Files
- A report that's named twice is read twice, so its tries count twice.
- If a report exists but can't be read, there's no verdict, and `--out` is left as it was. So it is
  if the plan can't be saved, since that's saved first.
- A folder on the command line with no `.xml` file is a damaged report. If a folder has only ignored
  files and a link that leads out of it, just the link is damaged.
- A file that's named on the command line isn't ignored where a folder holds it too, by any name.
- A file with no suite or test is ignored even if it has several roots, or text outside them. A
  namespace makes no difference: `<j:testcase>` is a test.
- Ignored files are told apart by name, as damaged reports are. So a folder that's given as both
  `reports` and `./reports` has its ignored files listed under both.
- A baseline and the report after it are in one folder if their paths spell the same one, or lead to
  it. A pipe or a missing file isn't refused for that, and nor is a report after `--`.

### Reading a report
- A terminal code is dropped if it's the escape character, `[`, any digits, `;` or `?`, and one
  ASCII letter. The escape may be raw, `&#27;`, `&#x1b;` or `&#x1B;`. Any other character that XML
  forbids makes the report damaged.
- A reference to a high surrogate, followed at once by one to a low surrogate, is the character that
  they spell, in decimal or hex. Any other is forbidden, even if only a terminal code splits a pair.
  In CDATA or a comment, a reference is only text.
- A report with a test or a suite inside a `<testcase>`, or inside a suite's own failure, is
  damaged, since that test can't be placed.
- A report is also damaged if a suite declares failures and lists none, or has a total that isn't
  a count. Each to-do test may explain one of its `failures`, and one of its `errors` if it holds
  an `<error>`.
- An `<error>` or `<failure>` that's in a suite but in no test is a failed test named
  `(the suite itself)`, and counts as one of those that the suite lists. A Node suite's has only its
  innermost suite as its class, so the tests of a nested suite can't clear it.
- `name=""` is a name. A `<testcase>` with no `name` is no test even if it passed after failed
  tries, or is beside a failed Node namesake. Those tries are dropped with it.
- A skip never cancels a failure or a pass, apart from a to-do's skip in its own Node entry.
- A time that's negative or can't be read counts as zero.

### The baseline
- A test that's missing since the last good run stops a pass, even if it was skipped then.
- A baseline's test that has no match is matched with a new test of the same name whose class only
  adds a package in front, as `shop.Cart` does to `Cart`. That never applies to a Node test. A new
  test stands for only one of the baseline's, which is the one with the longest class.
- A test's origin is its first listing in the order of the arguments, or the baseline's if no report
  lists it. One that came from a merged report is dropped if it would now be another test's, and
  isn't used if it lacks a suite that's around the test.
- `--separate` may name a suite or host that's only in a merged baseline's origins.
- A merged baseline's `Cart` from the suite `shop` only becomes `shop.Cart` by its origin if this
  run lists it there, or more of that origin now tells it apart. Otherwise it's missed as `Cart`.

### Setup failures and the plan
- A setup failure's gained passes take no time, and are listed among its own in the order of the
  reports. A report may clear it though some of the class's tests failed or were skipped there.
- A baseline that has only setup failures, or only tests that `--removed` names, still has tests, so
  the plan discards reports. A damaged baseline is never discarded.
- A plan goes by which tests are setup failures now, and by the passes that they've gained. If a
  discard takes all of one's failures and leaves a pass or a skip, it's ordinary in the next merge.
  Another setup failure of its class then needs its result too, which may take one more plan.
- A flaky test isn't due if the whole reports only skip it. If its pass is then discarded, while its
  failure is in a report that's kept for another's, it's failed and due in the next merge.
- A test that only a discardable report lists is due, even if it passed there and the baseline lacks
  it. If it's a setup failure that isn't clearable, it's stuck.
- A merged report that lists damage is discarded under its own name.
- In the plan, a test with no class has the class `""`.

### The summary and the merged report
- The summary lists a test once, under the message of its first failure in the order of the
  arguments. It shows a message's first 200 bytes, but groups by all of it.
- A masked path ends at punctuation in any language, and at a colon that isn't a drive's, a URL's or
  before a number. Chinese, Japanese, Korean or Thai is only in it straight after a slash.
- Every count that's printed is plain digits, with no separators.
- Several `<failure>` elements in one `<testcase>` are written as that many tries. The test's output
  goes with the first.
- A failed test whose first error has the type `merge-reports.NeverRan` is written as a `<failure>`.
- If a damaged report's name has white space at an end, or a character that XML can't hold, its
  `<error>` in the merged report also holds that name, percent-encoded.
- A merged report that's damaged itself comes before the damaged reports that it lists. One that an
  earlier version listed as a test that never ran has the reason `it was damaged in an earlier run`.

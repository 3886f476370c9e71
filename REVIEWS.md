# Reviews

## 2027-01-06, of commit 1a08dd2
I ran the built program on cut and repeated reports, other XML, links, pipes, odd file names,
overlapping paths, odd times and messages, and README.md's retry loop with failing reruns. The large
inputs were 20,000 reports, 200,000 tries of one test, 5 MB messages, 300 MB of output and nesting
around the limit. In 6,000 generated runs, some of them refused for their `--separate`, the totals
were right by a second parser, no cut report passed, and rules 8 and 10 of NOTES.md held. Nothing
panicked. Every report was handwritten or generated, and none came from a real runner.

### Bugs, worst first
**1. README.md's retry loop passes a test that failed and never passed.** Run the loop as it's given,
with a baseline that has only `Old > t`, and this cut reports/a.xml:

    <testsuite><testcase classname="New" name="t"><failure message="boom"/></testcase>

The first merge fails, and plans to retry `New` and `Old` and to discard a.xml. `Old` passes its
retry. The worker for `New` dies again, and leaves `<testsuite><testcase classname="New" name="t"><fail`.
- Right: no pass. The only result of `New > t` is a failure, and both of its reports are truncated
  (SPEC.md, and rules 4 and 5). README.md warns only of a new test that nothing names, but this one
  was listed as failed, and was planned.
- Seen: the second plan discards the cut retry and reruns nothing. The third merge says
  `PASSED: 1 test, 1 passed`, and the loop exits with 0. merged.xml, the next baseline, lacks `New > t`.

**2. A forbidden character is accepted, and a failure passes as flaky.** Two reports spell emoji as
references to UTF-16 surrogates, which XML forbids:

    <testsuite><testcase classname="shop.Cart" name="shows &#55357;&#56832;"><failure message="boom"/></testcase></testsuite>
    <testsuite><testcase classname="shop.Cart" name="shows &#55357;&#56877;"/></testsuite>

- Right: no pass. NOTES.md says that such a character makes a report damaged, as `&#1;` and
  `&#xFFFE;` do. With the emoji written directly, they're two tests, and one has failed.
- Seen: `PASSED: 1 test, 1 flaky`, exit 0. The one test is `shows` and two U+FFFD characters. A lone
  `&#xD800;` is accepted too.

**3. With a merged baseline, a test that passed "never ran" once it gains a namesake.** old.xml has
a pass of `shop.Cart > t` in the suite `chromium`. Merge it into good.xml. new.xml has the same suite,
and beside it `firefox`, where that test passes too. Merge new.xml with `--baseline good.xml`.
- Right: `PASSED: 2 tests, 2 passed`, with 1 new test. That's what `--baseline old.xml` gives, and
  README.md says that the baseline may be "merged or not".
- Seen: `INCOMPLETE: 3 tests, 2 passed, 1 never ran`, exit 3. The plan retries `shop.Cart`, and another
  pass in `chromium` doesn't mend it. So adding a browser does this to every test that it runs. With
  no `classname`, adding `Orders > when empty > is valid` beside `Cart > when empty > is valid` does
  it too, and so does a first use of `--separate chromium`.

**4. The verdict can depend on the order of the reports.** The baseline has `Cart > t`. a.xml has a
failed `shop.Cart > classMethod`, b.xml a pass of `shop.Cart > t`, and w.xml a pass of `web.Cart > t`.
- Right: one verdict for the same reports, since parallel workers have no order.
- Seen: `a.xml w.xml b.xml` gives `PASSED: 3 tests, 2 passed, 1 flaky`, and `a.xml b.xml w.xml` gives
  `FAILED: 3 tests, 2 passed, 1 failed`.

**5. Some well-formed XML with no tests isn't ignored.** Put any of these in a folder, beside a
passing report:

    <!DOCTYPE c [<!ENTITY v "1">]><c>&v;</c>
    <?xml version='1.1' encoding='UTF-8'?><build/>
    <?xml version="1.0" encoding = "ISO-8859-1"?><c>é</c>      (saved in that encoding)

- Right: it's ignored, and the run passes. It has no suite or test, and isn't "empty, cut, malformed"
  or in an encoding that README.md rules out.
- Seen: it's a damaged report, and the run is `INCOMPLETE`. A whole report in XML 1.1 is damaged too.

**6. Windows paths that begin with two backslashes and have no extension aren't masked.** Two tests
fail with `no \\srv\share\abc` and `no \\srv\share\xyz`.
- Right: one group, `no <path>`, by SPEC.md.
- Seen: two groups, with the paths as given. `\\?\C:\tmp\abc` isn't masked either.

**7. Naming many reports and baselines takes minutes.** Name 3,000 reports of one test each, and
3,000 such files by `--baseline`.
- Right: about 0.2 seconds, which is what naming their two folders takes.
- Seen: the same answer after 130 seconds. With 2,000 of each, it took 58.

### For the owner to decide
Each of these was seen, and follows README.md or NOTES.md, but could hurt a user.

These can pass a run that shouldn't pass:
- **A discard loses more than results.** If only the discarded report listed a new test under both
  `chromium` and `firefox`, the plan retries two tests, and the next merge takes the two workers'
  reports for one flaky test. And under `--fail-on-flaky`, a test that failed in a discarded report
  and passed its retry is a plain pass.
- **Namesakes hide a failure.** That goes for browsers in separate reports without `--separate`, Node
  tests in different shards, tests with no `classname` under different outer suites, a pass before a
  failure in one report, and names that differ only in white space at an end.
- **A lost test can be hidden,** by a new `web.Utils > t` that stands for `Utils > t` from the suite
  `api`, or by a baseline with no tests. The summary mentions neither. A copy of the baseline among
  the reports makes a failure flaky. A test that's newly skipped is listed, but doesn't stop a pass.
- **A worker's results can be ignored.** With no baseline, a run passes though one subfolder has only
  a failed NUnit report, and another only a download's `<Error><Code>NoSuchKey</Code></Error>`.
- **Declared totals are only partly checked.** A suite with `failures="1" errors="1"` that lists one
  failure passes once that's retried. One with `tests="2"` may list two tries of a single test.
- **Some entries that say they failed don't count.** A `<failure>` wrapped in `<failures>` is a pass,
  and so is `result="failed"`. `status="failed"` beside a `<skipped>` is a skip.
- **`--removed ''`,** as from an unset shell variable, excuses every test with no class, such as
  Node's top-level tests.

These can stop a good run:
- **A file that failed to load stays failed.** pytest and Node list it as a test named after the
  file, which a good retry doesn't list. The plan keeps retrying it, and doesn't call it stuck.
- **A retry can become a third test.** One report has `chromium` on the host `ci-1`, and a failure of
  `firefox` on `ci-2`. A pass of `firefox` on `ci-3` doesn't cancel it, even with both `--separate`.
  And a failure of `Cart > t` in the suite `shop` is cancelled by a pass in the suite `retry`, but not
  once any report has another test in the class `shop.Cart`.
- **`--removed 'firefox > shop.Cart'` removes nothing,** though that's "a class of its own" elsewhere.
- **Files that aren't reports still count as damage,** such as other XML in UTF-16, or a build.log
  that's a link out of the folder. A link to itself gives no verdict.
- **The plan can be lost.** If `--retry` is a link to an `--out` that doesn't exist yet, it ends up
  holding the merged report.

## 2027-01-06, a second review, of commit 905d4f8
The code is the same, so I looked where the review above didn't, and its findings aren't repeated.
I tried real reports from Rust 1.95's `cargo test` and CPython 3.11's `python -m test`, merging in
stages, one day's merged report as the next day's baseline, `--separate` in different nestings, slips
on the command line, and about 40 messages for masking. I also tried a full or closed standard
output, killing the command or its parser, eight merges into one file at once, and the released
program through a link. One test in 40,000 suites, 40,000 groups of failures, 20,000 `--removed`, and
3,000 retries of a class of 100,000 tests each took under 3 seconds. A 2.2 GB report took 3 minutes.
Node's, Maven's and pytest's own reports are still untried.

### Bugs, worst first
None of these passed a bad run, but the first group of gaps under the next heading can.

**1. With `--separate`, nesting splits one test in two.** Merge these with `--separate firefox`:

    <testsuites name="firefox"><testsuite name="firefox"><testcase classname="shop.Cart" name="t"><failure message="boom"/></testcase></testsuite></testsuites>
    <testsuite name="firefox"><testcase classname="shop.Cart" name="t"/></testsuite>

- Right: `PASSED: 1 test, 1 flaky`, as it is without the option. Both entries are in `firefox`, and a
  test appears once "however it was nested" (SPEC.md, and rules 1 and 3).
- Seen: `FAILED: 2 tests, 1 passed, 1 failed`, and the failed one is `firefox > firefox > shop.Cart > t`.
  It's the same if the first has `<testsuite name="firefox" hostname="firefox">`, or for
  `linux > firefox` against `firefox > linux` with both named. A baseline that's nested like the
  first report makes the test "never ran".

**2. A retry that matches a report doesn't match its merged report.** a.xml has a failure of
`Cart > t` in the suite `shop`, and b.xml a pass of `shop.Cart > t`. Merge a.xml into first.xml, and
then merge first.xml with b.xml.
- Right: `PASSED: 1 test, 1 flaky`, which is what a.xml and b.xml give (rules 1 and 3).
- Seen: `FAILED: 2 tests, 1 passed, 1 failed`. A late report fares the same. If first.xml says that the
  baseline's `Cart > t` never ran, it still "never ran" beside b.xml, under the same baseline, though
  the unmerged reports pass.

**3. `--removed` doesn't excuse a test that a merged report says never ran.** good.xml has
`shop.Cart > t` and `shop.Cart > u`, and a.xml has only a pass of the first. Merge them into first.xml.
Then merge `first.xml --baseline good.xml --removed 'shop.Cart > u'`.
- Right: `PASSED: 1 test, 1 passed`, with `u` under `Removed`, as with a.xml in place of first.xml.
  README.md says that it's "no longer expected", and no report has an attempt at it.
- Seen: `INCOMPLETE: 2 tests, 1 passed, 1 never ran`, and the plan retries the removed test.

**4. Messages that differ only in a number are in different groups.**
- Right: one group for each of these pairs, by SPEC.md.
- Seen: two for each.

  | Messages | Groups |
  |-|-|
  | `read 9999B` and `read 10000B` | `read <n>B` and `read <n>` |
  | `took 1.5s/2s` and `took 1.5s/2.0s` | `took <n>s/<n>s` and `took <path>` |
  | `at 0X7FFE` and `at 0X7A1B` | `at <n>X<n>FFE` and `at <n>X<n>A<n>B` |
  | `off by +5` and `off by -5` | `off by +<n>` and `off by <n>` |

**5. A path with a space keeps the part that changes.** Two tests fail with
`no C:\Users\Jane Doe\AppData\Local\Temp\tmpabc`, and the same ending in `tmpxyz`.
- Right: one group, by SPEC.md.
- Seen: two, such as `no <path> Doe\AppData\Local\Temp\tmpabc`. Likewise `/var/jenkins/My Job/abc`
  becomes `<path> Job/abc`. `build\tmp\abc` and `C:/abc` aren't masked at all.

**6. A test can't be removed by the name that the summary gives it, if that has a line break or a
tab.** The baseline has `<testcase classname="K" name="a&#10;b"/>`, and the run, which otherwise
passes, lacks it. Copy its line under `Never ran` into `--removed`.
- Right: a pass. `--help` says that the option takes "a test as the summary names it".
- Seen: it still never ran, exit 3. The summary has U+FFFD there, and only the real character works.

**7. A report in ISO-8859-1 is damaged if it calls that `latin-1`.** Python's ElementTree does, given
`encoding='latin-1'`:

    <?xml version='1.0' encoding='latin-1'?><testsuite><testcase name="é"/></testsuite>

- Right: a pass, since NOTES.md allows that encoding.
- Seen: `INCOMPLETE`, because "only UTF-8, ASCII and ISO-8859-1 can be read". `ISO_8859-1` and
  `ISO8859-1` are refused too.

**8. A failure's details are put out of order if they hold markup.** A test has
`<failure>expected <b>1</b> but got <b>2</b></failure>`.
- Right: `expected 1 but got 2`. README.md says that failures keep their details.
- Seen: the merged report has `expected  but got`, and then `1` and `2` on lines of their own. The
  summary's group is `expected but got`.

### For the owner to decide
Each of these was seen, and looks deliberate or isn't ruled out, but could hurt a user.

These can pass a run that shouldn't pass:
- **`--baseline old/*.xml` makes all but the first of those files reports of this run.** With two
  files there, a run with a failed test and a lost one gave `PASSED: 3 tests, 2 passed, 1 flaky`.
  `--baseline old` fails it. Nothing warns of the slip.
- **A run that CPython's runner failed can pass.** It writes a test with a failed `subTest` as a bare
  `<testcase />`, which counts as a pass with no name. Once the report's one other failure passed a
  retry, the run passed. A baseline that has the test stops that. An unexpected success, written as
  `<outcome>UNEXPECTED_SUCCESS</outcome>`, is a plain pass.
- **Rust gives the top-level tests of every file in tests/ the class `integration`.** So a pass of
  `works` in orders.rs made a failure of `works` in cart.rs flaky. Every suite is named `test`, so
  `--separate` has nothing to go by.
- **A `--separate` can be accepted, and miss some of its tests.** With `--separate linux --separate mac`
  for two reports' hosts, a test in an inner suite with `hostname="localhost"` is in neither, so its
  pass on one cancels its failure on the other. And a merged report doesn't keep the option: two
  browsers that were each merged with it are one flaky test if they're then merged without it.
- **Some lost results leave no trace without a baseline.** A folder passes with a cut b.xml.tmp, a
  failed c.xml.gz and a dangling link named shard-3, and none is listed as ignored. A worker's named
  folder that has only `<testsuites/>` doesn't stop a pass either.
- **`--removed 'Cart > x'` excuses both the test `x` of `Cart`, and the whole class `Cart > x`.**
- **Names that differ only in a terminal code are one test,** so one's pass hides the other's failure.

These can stop a good run:
- **`cargo test` rarely gets a pass.** One `#[ignore]` test makes its report damaged, since it's
  counted in `tests` and `skipped` but isn't listed. And for a library, its output has one root for
  the unit tests and another for the doc tests.
- **A baseline can tie a test to the machines or shards of its day.** If one of its reports has
  `chromium` on `ci-1` and `firefox` on `ci-2`, the same passes on `ci-3` and `ci-4` are two new tests
  and two that never ran, even with both `--separate`. So too if it lists a test under `shard-1` and
  `shard-2`, and today it's in `shard-3`.
- **A suite's own error is stuck if the suite isn't named after its tests' class,** as with
  `Cart tests` around `shop.Cart`.
- **phpunit.xml, and the `._a.xml` that macOS puts beside a.xml, are damaged reports** in a folder.

These can mislead:
- **Unrelated failures share a group.** Rust's panics are all under `assert`, since the message is in
  `<system-out>`. With Go's `message="Failed"`, a test goes by the first line that it logged.
- **Exit code 2 can leave a file that says "passed".** The plan does if `--out` can't be written, and
  the merged report does if the summary can't be.
- **If the parser's process is killed,** the command panics and exits with 101, which README.md
  doesn't list. `--out` is left as it was.

# Reviews

## 2027-01-06, of commit 1a08dd2
I ran the built program on cut and repeated reports, other XML, links, pipes, odd file names,
overlapping paths, odd times and messages, and README.md's retry loop with failing reruns. The large
inputs were 20,000 reports, 200,000 tries of one test, 5 MB messages, 300 MB of output and nesting
around the limit. In 6,000 generated runs, some of them refused for their `--separate`, the totals
were right by a second parser, no cut report passed, and rules 8 and 10 of NOTES.md held. Nothing
panicked. Every report was handwritten or generated, and none came from a real runner.

### Bugs, worst first
**1. README.md's retry loop passes a test that failed and never passed.** Run the loop as it's given,
with a baseline that has only `Old > t`, and this cut reports/a.xml:

    <testsuite><testcase classname="New" name="t"><failure message="boom"/></testcase>

The first merge fails, and plans to retry `New` and `Old` and to discard a.xml. `Old` passes its
retry. The worker for `New` dies again, and leaves `<testsuite><testcase classname="New" name="t"><fail`.
- Right: no pass. The only result of `New > t` is a failure, and both of its reports are truncated
  (SPEC.md, and rules 4 and 5). README.md warns only of a new test that nothing names, but this one
  was listed as failed, and was planned.
- Seen: the second plan discards the cut retry and reruns nothing. The third merge says
  `PASSED: 1 test, 1 passed`, and the loop exits with 0. merged.xml, the next baseline, lacks `New > t`.

**2. A forbidden character is accepted, and a failure passes as flaky.** Two reports spell emoji as
references to UTF-16 surrogates, which XML forbids:

    <testsuite><testcase classname="shop.Cart" name="shows &#55357;&#56832;"><failure message="boom"/></testcase></testsuite>
    <testsuite><testcase classname="shop.Cart" name="shows &#55357;&#56877;"/></testsuite>

- Right: no pass. NOTES.md says that such a character makes a report damaged, as `&#1;` and
  `&#xFFFE;` do. With the emoji written directly, they're two tests, and one has failed.
- Seen: `PASSED: 1 test, 1 flaky`, exit 0. The one test is `shows` and two U+FFFD characters. A lone
  `&#xD800;` is accepted too.

**3. With a merged baseline, a test that passed "never ran" once it gains a namesake.** old.xml has
a pass of `shop.Cart > t` in the suite `chromium`. Merge it into good.xml. new.xml has the same suite,
and beside it `firefox`, where that test passes too. Merge new.xml with `--baseline good.xml`.
- Right: `PASSED: 2 tests, 2 passed`, with 1 new test. That's what `--baseline old.xml` gives, and
  README.md says that the baseline may be "merged or not".
- Seen: `INCOMPLETE: 3 tests, 2 passed, 1 never ran`, exit 3. The plan retries `shop.Cart`, and another
  pass in `chromium` doesn't mend it. So adding a browser does this to every test that it runs. With
  no `classname`, adding `Orders > when empty > is valid` beside `Cart > when empty > is valid` does
  it too, and so does a first use of `--separate chromium`.

**4. The verdict can depend on the order of the reports.** The baseline has `Cart > t`. a.xml has a
failed `shop.Cart > classMethod`, b.xml a pass of `shop.Cart > t`, and w.xml a pass of `web.Cart > t`.
- Right: one verdict for the same reports, since parallel workers have no order.
- Seen: `a.xml w.xml b.xml` gives `PASSED: 3 tests, 2 passed, 1 flaky`, and `a.xml b.xml w.xml` gives
  `FAILED: 3 tests, 2 passed, 1 failed`.

**5. Some well-formed XML with no tests isn't ignored.** Put any of these in a folder, beside a
passing report:

    <!DOCTYPE c [<!ENTITY v "1">]><c>&v;</c>
    <?xml version='1.1' encoding='UTF-8'?><build/>
    <?xml version="1.0" encoding = "ISO-8859-1"?><c>é</c>      (saved in that encoding)

- Right: it's ignored, and the run passes. It has no suite or test, and isn't "empty, cut, malformed"
  or in an encoding that README.md rules out.
- Seen: it's a damaged report, and the run is `INCOMPLETE`. A whole report in XML 1.1 is damaged too.

**6. Windows paths that begin with two backslashes and have no extension aren't masked.** Two tests
fail with `no \\srv\share\abc` and `no \\srv\share\xyz`.
- Right: one group, `no <path>`, by SPEC.md.
- Seen: two groups, with the paths as given. `\\?\C:\tmp\abc` isn't masked either.

**7. Naming many reports and baselines takes minutes.** Name 3,000 reports of one test each, and
3,000 such files by `--baseline`.
- Right: about 0.2 seconds, which is what naming their two folders takes.
- Seen: the same answer after 130 seconds. With 2,000 of each, it took 58.

### For the owner to decide
Each of these was seen, and follows README.md or NOTES.md, but could hurt a user.

These can pass a run that shouldn't pass:
- **A discard loses more than results.** If only the discarded report listed a new test under both
  `chromium` and `firefox`, the plan retries two tests, and the next merge takes the two workers'
  reports for one flaky test. And under `--fail-on-flaky`, a test that failed in a discarded report
  and passed its retry is a plain pass.
- **Namesakes hide a failure.** That goes for browsers in separate reports without `--separate`, Node
  tests in different shards, tests with no `classname` under different outer suites, a pass before a
  failure in one report, and names that differ only in white space at an end.
- **A lost test can be hidden,** by a new `web.Utils > t` that stands for `Utils > t` from the suite
  `api`, or by a baseline with no tests. The summary mentions neither. A copy of the baseline among
  the reports makes a failure flaky. A test that's newly skipped is listed, but doesn't stop a pass.
- **A worker's results can be ignored.** With no baseline, a run passes though one subfolder has only
  a failed NUnit report, and another only a download's `<Error><Code>NoSuchKey</Code></Error>`.
- **Declared totals are only partly checked.** A suite with `failures="1" errors="1"` that lists one
  failure passes once that's retried. One with `tests="2"` may list two tries of a single test.
- **Some entries that say they failed don't count.** A `<failure>` wrapped in `<failures>` is a pass,
  and so is `result="failed"`. `status="failed"` beside a `<skipped>` is a skip.
- **`--removed ''`,** as from an unset shell variable, excuses every test with no class, such as
  Node's top-level tests.

These can stop a good run:
- **A file that failed to load stays failed.** pytest and Node list it as a test named after the
  file, which a good retry doesn't list. The plan keeps retrying it, and doesn't call it stuck.
- **A retry can become a third test.** One report has `chromium` on the host `ci-1`, and a failure of
  `firefox` on `ci-2`. A pass of `firefox` on `ci-3` doesn't cancel it, even with both `--separate`.
  And a failure of `Cart > t` in the suite `shop` is cancelled by a pass in the suite `retry`, but not
  once any report has another test in the class `shop.Cart`.
- **`--removed 'firefox > shop.Cart'` removes nothing,** though that's "a class of its own" elsewhere.
- **Files that aren't reports still count as damage,** such as other XML in UTF-16, or a build.log
  that's a link out of the folder. A link to itself gives no verdict.
- **The plan can be lost.** If `--retry` is a link to an `--out` that doesn't exist yet, it ends up
  holding the merged report.

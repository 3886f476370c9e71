# Notes

## Open questions
SPEC.md doesn't settle these. Each has the answer that the program gives today.

- **Does a flaky test fail the run?** No, since that's what the retries are for, unless
  `--fail-on-flaky` is given.
- **Are entries with one class and name, under different suites in different reports, one test?**
  Yes, because nothing tells `shard-1` and `retry` from `chromium` and `firefox`. They're kept
  apart if any one report lists both, or if `--separate` names them.
- **Are two entries with one name, in the same suite of one report, one test?** Yes, since many
  runners record a rerun that way. So two tests that share a name can look like one flaky test.
- **Does a test that's missing since the last good run stop a pass?** Yes, even if it was skipped
  then. A test that was deleted or renamed on purpose has to be named with `--removed`.
- **Does a test that ran in the last good run and is skipped now stop a pass?** No, since a skip
  isn't silent. The summary lists it as newly skipped.
- **Is a well-formed report truncated if it declares more tests than it lists?** Yes, as the safer
  answer. A runner that counts subtests without listing them can't get a pass.

## Rules that must always hold
1. Every distinct test appears once, however often it was tried and however it was nested.
2. A suite's totals equal the tests listed beneath it.
3. A test that both failed and passed is called flaky, and no other test is.
4. A truncated report can never produce an overall pass.
5. A run never passes while one of its tests failed and never passed.
6. A test from the last good run can't go missing unnoticed.

## Other rules
- Reports may be in UTF-8, ASCII or ISO-8859-1. Terminal color codes in them are dropped. Any other
  character that XML forbids makes the report damaged.
- A report that's nested deeper than Go's encoding/xml allows, 10,000 levels, is damaged.
- A file with several root elements is damaged, since a cut between two of them wouldn't show.
- A report is also damaged if a suite declares failures and lists none, or has a total that isn't
  a count.
- An `<error>` or `<failure>` directly in a suite is a failed test named `(the suite itself)`.
  No rerun lists it as passing, so the run fails until that report is left out.
- The classname `test`, which Node's runner gives to everything, counts as none.
- A `status` attribute, such as `notrun` or `failed`, gives the outcome if no element does.
- A skip never cancels a failure or a pass.
- A time that's negative or can't be read counts as zero.
- A report that doesn't exist is damaged. If one can't be read for another reason, there's no
  verdict, and `--out` is left as it was.
- The summary lists a test once, under the message of its first failure in the order of the
  arguments. It shows a message's first 200 bytes, but groups by all of it.
- A folder with no `.xml` file is a damaged report, and so is a link that leads out of a folder.
- `--out`, `--baseline` and the reports mustn't overlap, or old results would count as attempts.
- A baseline's test that has no match is matched with a new test of the same name whose class only
  adds a package in front, as `shop.Cart` does to `Cart`.

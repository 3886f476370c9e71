// Gives each text in a made-up report a mark of its own, and counts the marks in the merged report.
import ./merged
import ./samples { run_of, suite }

table Tag       | spelling: Str {
  failure       | "failure"
  error         | "error"
  rerun_failure | "rerunFailure"
  rerun_error   | "rerunError"
  flaky_failure | "flakyFailure"
  flaky_error   | "flakyError"
  skipped       | "skipped"
  stdout        | "system-out"
  stderr        | "system-err"
}

type Name = adds | saves
type Status = run | failed | error | notrun

data Listing { name: Name, status: Status, tags: List<Tag> }

fn new_mark(edit marks: List<Text>) -> Text {
  mark = "[{marks.size}]"
  marks.push(mark)
  mark
}

fn xml_of(listing: Listing, edit marks: List<Text>) -> Text {
  var body = ""
  for tag in listing.tags {
    var content = new_mark(edit marks)
    if tag is not :skipped | :stdout | :stderr {
      content += "<system-out>{new_mark(edit marks)}</system-out>"
      content += "<system-err>{new_mark(edit marks)}</system-err>"
    }

    body += "<{tag.spelling}>{content}</{tag.spelling}>"
  }

  "<testcase name='{listing.name.name}' status='{listing.status.name}'>{body}</testcase>"
}

test "no text is written twice" (listings: List<Listing>) {
  var marks = List<Text>(), cases = ""
  for listing in listings { cases += xml_of(listing, edit marks) }

  xml = merged.xml(run_of([suite("Cart", cases)]))
  expect marks.filter(mark => xml.count(mark) > 1) == []
}

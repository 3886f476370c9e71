// Gives each text in a made-up report a mark of its own, and counts the marks in the merged report.
import ./merged
import ./samples { run_of, suite }

// `ends_failed` is for an element that says the last try failed.
table Tag       | spelling: Str  | is_failure: Bool | ends_failed: Bool {
  failure       | "failure"      | true             | true
  error         | "error"        | true             | true
  rerun_failure | "rerunFailure" | true             | true
  rerun_error   | "rerunError"   | true             | true
  flaky_failure | "flakyFailure" | true             | false
  flaky_error   | "flakyError"   | true             | false
  skipped       | "skipped"      | false            | false
  stdout        | "system-out"   | false            | false
  stderr        | "system-err"   | false            | false
}

type Name = adds | saves
type Status = run | failed | error | aborted | notrun

// An element's text is in these, from the innermost out.
type Holder = trace | stdout | stderr | unknown

data Element { tag: Tag, texts: List<List<Holder>> }
data Listing { name: Name, status: Status, elements: List<Element> }

table tag_of(holder: Holder) -> Str {
  :trace   => "stackTrace"
  :stdout  => "system-out"
  :stderr  => "system-err"
  :unknown => "actual"
}

fn has_ended_failed(listing: Listing) -> Bool {
  tags = listing.elements.map(element => element.tag)
  tags.any(tag => tag.ends_failed)
    or (listing.status is :failed | :error | :aborted and not tags.has(:skipped))
}

// Each mark, and whether it belongs to a failure.
type Marks = Map<Text, Bool>

fn marked_text(holders: [Holder], is_of_failure: Bool, edit marks: Marks) -> Text {
  var text = "[{marks.size}]"
  marks[text] = is_of_failure
  for holder in holders { text = "<{tag_of(holder)}>{text}</{tag_of(holder)}>" }
  text
}

fn xml_of(listing: Listing, edit marks: Marks) -> Text {
  var body = ""
  for Element { tag, texts } in listing.elements {
    is_of_failure = tag.is_failure or (tag is :stdout | :stderr and has_ended_failed(listing))
    body += "<{tag.spelling}>"
    for holders in [[]] + texts { body += marked_text(holders, is_of_failure, edit marks) }
    body += "</{tag.spelling}>"
  }

  "<testcase name='{listing.name.name}' status='{listing.status.name}'>{body}</testcase>"
}

test "every failure's details and output are written, and no text twice" (listings: List<Listing>) {
  var marks: Marks = Map(), cases = ""
  for listing in listings { cases += xml_of(listing, edit marks) }

  xml = merged.xml(run_of([suite("Cart", cases)]))
  for mark, is_of_failure in marks {
    if is_of_failure { expect xml.count(mark) == 1 } else { expect xml.count(mark) <= 1 }
  }
}

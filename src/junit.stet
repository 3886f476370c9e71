// Parses JUnit-style XML with Go's encoding/xml. junit.go answers the port, once cleaning/ has
// prepared the text. It only says what the file holds, and leaves what that means to reports.stet.
// A missing attribute is an empty text.

// If there's a `syntax_error`, the lists hold what came before it.
pub data Document {
  suites: List<Suite>,
  cases: List<Case>,
  comments: List<Text>,  // Only those that are directly in the root.
  syntax_error: Text?,
  // It was read to its end and has elements, but no suite or case at any depth.
  is_other_xml: Bool,
}
  where (every index, suite in suites {
    if suite.parent is some(parent) { parent < index }
  })
    and (every case in cases { case.suite < suites.size })
    and (not is_other_xml or suites.is_empty())

// A <testsuites> or <testsuite>. `parent` is the index of an earlier suite.
pub data Suite {
  tag: Text,
  parent: Size?,
  name: Text,
  hostname: Text,
  tests: Text,
  failures: Text,
  errors: Text,
  children: List<Child>,  // Its own <error> and <failure> elements.
}

// A <testcase> that was read up to its end tag. `suite` is the index of the suite that holds it.
pub data Case {
  suite: Size,
  class_name: Text,
  name: Text,
  has_name: Bool,  // Whether it has that attribute, even an empty one.
  status: Text,
  result: Text,
  time: Text,
  exact: Text,  // Only a merged report has this attribute, or the next.
  listed_in: Text,
  children: List<Child>,
}

// An element such as <failure>, <skipped> or <system-out>. `text` has all the text inside it, apart
// from any output of its own, such as Maven Surefire writes for a rerun.
pub data Child { tag: Text, kind: Text, message: Text, text: Text, stdout: Text, stderr: Text }

pub port Junit {
  parse(xml: [u8]) readonly -> Document
}

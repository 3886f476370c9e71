// These tests call the real Go code, in its sandbox.

const sample = """
  <?xml version="1.0" encoding="UTF-8"?>
  <!-- a comment -->
  <testsuites name="all" tests="2">
    <testsuite name="cart" failures="1" errors="0">
      <properties><property name="os" value="linux"/></properties>
      <testcase classname="Cart" name=" adds &amp; removes " time="0.5"/>
      <testcase name="totals" status="run">
        <failure type="Assert" message="wrong"><![CDATA[1 < 2]]></failure>
      </testcase>
    </testsuite>
  </testsuites>
  """

fn syntax_error(xml: [u8]) -> Text? { Junit.parse(xml).syntax_error }

test "suites, cases and their children are read" {
  document = Junit.parse(sample)
  expect document.syntax_error is none
  expect document.suites.map(suite => "{suite.name} {suite.tests}/{suite.failures}/{suite.errors}")
    == ["all 2//", "cart /1/0"]
  expect document.suites.map(suite => suite.parent) == [none, 0]

  [adds, totals] = document.cases else panic("there are two cases")
  expect adds.suite == 1 and adds.class_name == "Cart" and adds.name == "adds & removes"
  expect adds.time == "0.5" and adds.children.is_empty()
  expect totals.status == "run"
  expect totals.children == [
    Child {
      tag: "failure",
      kind: "Assert",
      message: "wrong",
      text: "1 < 2",
      stdout: "",
      stderr: "",
    },
  ]
}

test "an empty name is still a name, but one in a namespace isn't" {
  cases = ["", "j:name='t'", "name=''", "name=' '"].map(attribute => "<testcase {attribute}/>")
  expect Junit.parse("<testsuite>{cases.join("")}</testsuite>").cases.map(case => case.has_name)
    == [false, false, true, true]
}

test "a report that's cut at any byte has a syntax error" {
  for size in 0..sample.size { expect syntax_error(sample.bytes[..size]) is not none }
}

test "the cases before a cut are kept, and one that was cut isn't" {
  document = Junit.parse(`<testsuite><testcase name="a"/><testcase name="b"><fail`)
  expect document.cases.map(case => case.name) == ["a"]
  expect document.syntax_error == "XML syntax error on line 1: unexpected EOF"
}

test "a case inside an unknown element is still found" {
  document = Junit.parse(`<testsuite><group><testcase name="a"/></group></testsuite>`)
  expect document.cases.map(case => case.name) == ["a"] and document.syntax_error is none
}

test "anything but one whole suite is refused" {
  expect syntax_error("") == "it ends before any test suite begins"
  expect syntax_error("<html/>") == "its root is <html>, not a test suite"
  expect syntax_error("<testsuite/><testsuite/>") == "it has more than one root element"
  expect syntax_error("<testsuite/>Killed") == "it has text outside its root element"
  expect syntax_error("<testsuite><testcase><testcase/></testcase></testsuite>")
    == "it has a <testcase> inside a <testcase>"

  // A crash can leave zeros where part of a file should be.
  expect syntax_error("<testsuite>\0\0\0</testsuite>") is not none
}

test "a test that's hidden deeper inside a case is refused too, and not dropped" {
  tag = each("testcase", "testsuite")
  hidden = "<steps><step><{tag}><failure/></{tag}></step></steps>"
  expect syntax_error("<testsuite><testcase>{hidden}</testcase></testsuite>")
    == "it has a <{tag}> inside a <testcase>"
}

test "so is one in a rerun's trace or output, or in a suite's own failure" {
  hidden = "<testcase><failure/></testcase>"
  holder = each("stackTrace", "system-out", "system-err")
  rerun = "<flakyFailure><{holder}>{hidden}</{holder}></flakyFailure>"
  expect syntax_error("<testsuite><testcase>{rerun}</testcase></testsuite>")
    == "it has a <testcase> inside a <testcase>"
  expect syntax_error("<testsuite><error>{hidden}</error></testsuite>")
    == "it has a <testcase> inside a suite's own failure"
}

const holders: List<Text> = [
  "testsuite", "testcase", "failure", "error", "flakyFailure", "skipped", "stackTrace",
  "system-out", "system-err", "properties",
]

test "wherever a test is, either it's returned or the report is refused" {
  var nestings: List<Text> = ["<testcase name='sought'/>"]
  for _ in 0..3 {
    nestings = nestings.flat_map(inner => holders.map(tag => "<{tag}>{inner}</{tag}>"))
    dropped = nestings.first_where(nesting => {
      document = Junit.parse("<testsuites>{nesting}</testsuites>")
      document.syntax_error is none and not document.cases.any(case => case.name == "sought")
    })

    expect dropped == none
  }
}

fn suite_name(xml: [u8]) -> Text {
  document = Junit.parse(xml)
  if document.syntax_error is some(reason) { panic("it didn't parse: {reason}") }
  document.suites[0].name
}

test "a byte-order mark is skipped, and Latin-1 is decoded" {
  expect suite_name("\u{feff}<testsuite name='café'/>") == "café"

  declaration = `<?xml version="1.0" encoding="ISO-8859-1"?>`
  expect suite_name(concat([declaration, "<testsuite name='caf", [0xe9], "'/>"])) == "café"
}

test "other encodings and invalid UTF-8 are refused" {
  expect syntax_error(`<?xml version="1.0" encoding="Shift_JIS"?><testsuite/>`) is not none
  expect syntax_error(concat(["<testsuite name='caf", [0xe9], "'/>"])) is not none
}

test "a comment that isn't UTF-8 does no harm" {
  document = Junit.parse(concat(["<testsuite><!--caf", [0xe9], "--></testsuite>"]))
  expect document.syntax_error is none and document.comments == ["caf\u{fffd}"]
}

test "color codes are dropped" {
  expect suite_name("<testsuite name='\x1b[1;31mred&#27;[0m'/>") == "red"
}

const letters = "abcdefghijklmnopqrstuvwxyzABCDEFGHIJKLMNOPQRSTUVWXYZ"

test "a terminal code is dropped if it ends in a letter, and any other escape is refused" {
  escape = each("\x1b", "&#27;", "&#x1b;", "&#x1B;")
  parameters = each("", "2", "?25", "0123456789;;?")
  for byte in u8(0)..=255 {
    last = Char(byte)
    code = "{escape}[{parameters}{last}"
    document =
      Junit.parse("<testsuite name='a{code}.'><error>b{code}.</error><testcase/></testsuite>")
    if letters.bytes.has(byte) {
      expect document.syntax_error is none and document.cases.size == 1
      expect document.suites[0].name == "a." and document.suites[0].children[0].text == "b."
    } else {
      expect document.syntax_error is not none
    }

    expect syntax_error("<testsuite>{escape}{last}.</testsuite>") is not none
  }
}

// These are the ends of each range of code points that XML treats differently.
table Code      | number: Int {
  control       | 0x1
  letter        | 0x41
  before_high   | 0xd7ff
  first_high    | 0xd800
  last_high     | 0xdbff
  first_low     | 0xdc00
  last_low      | 0xdfff
  after_low     | 0xe000
  replacement   | 0xfffd
  non_character | 0xfffe
  emoji         | 0x1f600
  too_large     | 0x11_0000
}

type Radix = decimal | padded | hex | upper_hex

data Reference { code: Code, radix: Radix }

fn Reference.xml(self) -> Text {
  match @radix {
    :decimal => "&#{@code.number};"
    :padded => "&#{@code.number.zero_pad(30)};"
    :hex => "&#x{@code.number.hex(1)};"
    :upper_hex => "&#x{@code.number.hex(30).upper_ascii()};"
  }
}

// Reads the numbers as UTF-16 does, and returns none if XML forbids what they spell.
fn spelled_by(numbers: [Int]) -> Text? {
  (number, size) = match numbers {
    [] => return ""
    [high, low, ..] if high is 0xd800..=0xdbff and low is 0xdc00..=0xdfff =>
      (0x1_0000 + (high - 0xd800) * 0x400 + (low - 0xdc00), 2)
    [first, ..] => (first, 1)
  }

  if number < 0x20 or number == 0xfffe { return none }
  "{try Char.of(u32(number))}{try spelled_by(numbers[size..])}"
}

// Each of these holds references as mere text, or looks as if it began something that does.
table Preamble | xml: Str {
  nothing      | ""
  latin1       | "<?xml version='1.0' encoding='ISO-8859-1'?>"
  comment      | "<!-- &#xD800; <![CDATA[ -->"
  instruction  | "<?note &#xD800; <!-- ?>"
  doctype      | "<!DOCTYPE a [<!ENTITY b '> &#xD800; <![CDATA['>]>"
}

fn expect_read_as_spelled(references: [Reference], preamble: Preamble) {
  xml = references.map(each => each.xml()).join("")
  spelled = spelled_by(references.map(each => each.code.number))
  before = "<testcase name='a'><error><![CDATA[{xml}]]></error></testcase>"
  for (name, text) in [(xml, ""), ("", xml)] {
    case = "<testcase name='{name}'><error>{text}</error></testcase>"
    document = Junit.parse("{preamble.xml}<testsuite>{before}{case}</testsuite>")
    expect (document.syntax_error is none) == (spelled is not none)
    expect document.cases[0].children[0].text == xml
    expect document.cases.get(1).map(each => each.name + each.children[0].text) == spelled
  }
}

test "references are read as just what they spell, or else are refused" (
  references: List<Reference>,
  preamble: Preamble,
) {
  expect_read_as_spelled(references, preamble)
}

// A drawn list seldom has a pair, and nothing that's forbidden.
test "so is every pair of them" {
  (preamble, radix) = (each(Preamble.all), each(Radix.all))
  for first in Code.all {
    for second in Code.all {
      pair = [Reference { code: first, radix }, Reference { code: second, radix: :hex }]
      expect_read_as_spelled(pair, preamble)
    }
  }
}

test "surrogates with anything between them are no pair" {
  between = each(" ", "<!---->", "<![CDATA[]]>", "\x1b[0m", "&#27;[0m")
  expect syntax_error("<testsuite>\n&#55357;{between}&#56832;</testsuite>")
    == "XML syntax error on line 2: illegal character code U+D83D"
}

test "a lone surrogate is refused wherever another forbidden character is" {
  lone = each("&#xDC00;", "&#xDC\x1b[0m00;")
  expect syntax_error("<testsuite unused='{lone}'/>") is not none
  expect syntax_error("<testsuite/>{lone}") is not none
  expect not is_other_xml("<coverage>{lone}</coverage>") and not is_other_xml("<coverage/>{lone}")
}

test "the first lone surrogate is the reason, even if it only shows once a code is dropped" {
  expect syntax_error("<testsuite>&#xDC\x1b[0m00;\n&#xD800;</testsuite>")
    == "XML syntax error on line 1: illegal character code U+DC00"
}

fn is_other_xml(xml: [u8]) -> Bool { Junit.parse(xml).is_other_xml }

test "a file is other XML if none of its elements is a suite or a test" {
  expect is_other_xml(
    each(
      "<coverage/>",
      "\u{feff}<?xml version='1.0'?><!DOCTYPE coverage SYSTEM 'c.dtd'><coverage><a/></coverage>\n",
      "<a><!-- <testsuite> --><![CDATA[<testcase/>]]>&lt;testsuites/><?b <testcase/>?></a>",
      "<a testcase='testsuite'><testcases/><error/><failure/></a>",
      "<a/>and<b/>",
    )
  )
}

test "a suite or a test is noticed wherever it is" {
  element = "<{each("", "j:")}{each("testsuites", "testsuite", "testcase")}/>"
  expect not is_other_xml(
    each(
      element,
      "<results><run/><run>{element}</run></results>",
      "{"<a>".repeat(10_001)}{element}{"</a>".repeat(10_001)}",
      "<coverage/>{element}",
      "Starting{element}",
    )
  )
}

test "a report that's cut at any byte isn't other XML, even inside another root" {
  xml: Text = each(sample, "<results><about>all</about><run><testcase/></run></results>")
  for size in 0..=xml.size { expect not is_other_xml(xml.bytes[..size]) }
}

test "nor is a file that can't be read, since it may hide a test" {
  hidden = "<testcase name='t'/>"
  expect not is_other_xml(
    each(
      "<results>&{hidden}</results>",
      "<results>\0\0\0</results>",
      "<?xml version='1.0' encoding='Shift_JIS'?><testsuite>{hidden}</testsuite>",
      "<!DOCTYPE results [<!ENTITY all \"{hidden}\">]><results>&all;</results>",
      "Killed",
    )
  )

  var utf16: List<u8> = [0xff, 0xfe]
  for byte in hidden.bytes { utf16.put_le16(byte) }
  expect not is_other_xml(utf16)
}

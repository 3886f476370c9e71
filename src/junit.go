// The Go side of junit.stet. stet adds its types and a main function to this package.
package main

import (
	"bytes"
	"encoding/xml"
	"errors"
	"fmt"
	"io"
	"slices"
	"strings"

	"glue/src/cleaning"
)

// Parse reads as much of a report as it can, and says what stopped it if that isn't all.
func Parse(source []byte) Document {
	var document Document
	if err := readDocument(newDecoder(source), &document); err != nil {
		message := strings.ToValidUTF8(err.Error(), "\uFFFD")
		document.SyntaxError = &message
	}
	document.IsOtherXML = len(document.Suites) == 0 && isOtherXML(newDecoder(source))
	return document
}

// isOtherXML reports whether a file has elements, and none is a suite or a test. That's only known
// if it can be read to its end. A file with no element may be a report that was cut before its root.
func isOtherXML(decoder *xml.Decoder) bool {
	hasElement := false
	for {
		token, err := decoder.Token()
		if err != nil {
			return err == io.EOF && hasElement
		}
		if element, ok := token.(xml.StartElement); ok {
			if isSuiteOrCase(element.Name) {
				return false
			}
			hasElement = true
		}
	}
}

func newDecoder(source []byte) *xml.Decoder {
	decoder := xml.NewDecoder(cleaning.NewReader(source))
	decoder.CharsetReader = cleaning.ToUTF8
	return decoder
}

// readDocument accepts exactly one root element. Reports that were joined end to end are refused,
// since nothing would show that such a file was cut between two of them.
func readDocument(decoder *xml.Decoder, document *Document) error {
	for {
		token, err := decoder.Token()
		hasRoot := len(document.Suites) > 0
		switch {
		case err == io.EOF && hasRoot:
			return nil
		case err == io.EOF:
			return errors.New("it ends before any test suite begins")
		case err != nil:
			return err
		}

		switch token := token.(type) {
		case xml.StartElement:
			if hasRoot {
				return errors.New("it has more than one root element")
			}
			if !isSuite(token.Name) {
				return fmt.Errorf("its root is <%s>, not a test suite", token.Name.Local)
			}
			if err := readRoot(decoder, token, document); err != nil {
				return err
			}
		case xml.CharData:
			if len(bytes.TrimSpace(token)) > 0 {
				return errors.New("it has text outside its root element")
			}
		}
	}
}

// readRoot reads up to the root's end tag. It looks inside elements that it doesn't know, so that
// no test is missed.
func readRoot(decoder *xml.Decoder, root xml.StartElement, document *Document) error {
	// For each open element, the innermost suite at that point.
	open := []Int{addSuite(document, root, nil)}
	for len(open) > 0 {
		token, err := decoder.Token()
		if err != nil {
			return err
		}

		suite := open[len(open)-1]
		switch token := token.(type) {
		case xml.EndElement:
			open = open[:len(open)-1]
		case xml.Comment:
			if len(open) == 1 {
				// The decoder doesn't check a comment's encoding.
				document.Comments = append(document.Comments, strings.ToValidUTF8(string(token), "\uFFFD"))
			}
		case xml.StartElement:
			switch tag := token.Name.Local; {
			case isSuite(token.Name):
				open = append(open, addSuite(document, token, &suite))
			case tag == "testcase":
				err = readCase(decoder, token, suite, document)
			case tag == "error" || tag == "failure":
				err = readSuiteChild(decoder, token, &document.Suites[suite])
			default:
				open = append(open, suite)
			}
		}
		if err != nil {
			return err
		}
	}
	return nil
}

func isSuite(name xml.Name) bool { return name.Local == "testsuites" || name.Local == "testsuite" }

func isSuiteOrCase(name xml.Name) bool { return isSuite(name) || name.Local == "testcase" }

func addSuite(document *Document, element xml.StartElement, parent *Int) Int {
	document.Suites = append(document.Suites, Suite{
		Tag:      element.Name.Local,
		Parent:   parent,
		Name:     attribute(element, "name"),
		Hostname: attribute(element, "hostname"),
		Tests:    attribute(element, "tests"),
		Failures: attribute(element, "failures"),
		Errors:   attribute(element, "errors"),
	})
	return len(document.Suites) - 1
}

func readCase(decoder *xml.Decoder, start xml.StartElement, suite Int, document *Document) error {
	element, err := readWhole(decoder, start, "a <testcase>")
	if err != nil {
		return err
	}

	testCase := Case{
		Suite:     suite,
		ClassName: attribute(start, "classname"),
		Name:      attribute(start, "name"),
		HasName:   hasAttribute(start, "name"),
		Status:    attribute(start, "status"),
		Result:    attribute(start, "result"),
		Time:      attribute(start, "time"),
		Exact:     attribute(start, "exact"),
		ListedIn:  attribute(start, "listed-in"),
	}
	for _, child := range element.Children {
		testCase.Children = append(testCase.Children, child.toChild())
	}
	document.Cases = append(document.Cases, testCase)
	return nil
}

func readSuiteChild(decoder *xml.Decoder, start xml.StartElement, suite *Suite) error {
	element, err := readWhole(decoder, start, "a suite's own failure")
	if err != nil {
		return err
	}
	suite.Children = append(suite.Children, element.toChild())
	return nil
}

// No element gets a field of its own, since the decoder would skip whatever was inside that one.
type xmlElement struct {
	XMLName  xml.Name
	Kind     string       `xml:"type,attr"`
	Message  string       `xml:"message,attr"`
	Text     string       `xml:",chardata"`
	Children []xmlElement `xml:",any"`
}

// readWhole reads an element up to its end tag. It refuses one with a test or a suite inside it.
func readWhole(decoder *xml.Decoder, start xml.StartElement, label string) (xmlElement, error) {
	var element xmlElement
	if err := decoder.DecodeElement(&element, &start); err != nil {
		return element, err
	}
	if tag := element.testTagInside(); tag != "" {
		return element, fmt.Errorf("it has a <%s> inside %s", tag, label)
	}
	return element, nil
}

// testTagInside returns the tag of the first test or suite at any depth, or "".
func (element xmlElement) testTagInside() string {
	for _, child := range element.Children {
		if isSuiteOrCase(child.XMLName) {
			return child.XMLName.Local
		}
		if tag := child.testTagInside(); tag != "" {
			return tag
		}
	}
	return ""
}

func (element xmlElement) toChild() Child {
	text := appendText(nil, element.Text)
	var stdout, stderr []string
	isOutput := element.XMLName.Local == "system-out" || element.XMLName.Local == "system-err"
	for _, child := range element.Children {
		switch {
		case child.XMLName.Local == "system-out" && !isOutput:
			stdout = child.appendTexts(stdout)
		case child.XMLName.Local == "system-err" && !isOutput:
			stderr = child.appendTexts(stderr)
		default:
			text = child.appendTexts(text)
		}
	}
	return Child{
		Tag:     element.XMLName.Local,
		Kind:    element.Kind,
		Message: element.Message,
		Text:    strings.Join(text, "\n"),
		Stdout:  strings.Join(stdout, "\n"),
		Stderr:  strings.Join(stderr, "\n"),
	}
}

// appendTexts appends an element's own text, and then that of each element inside it.
func (element xmlElement) appendTexts(texts []string) []string {
	texts = appendText(texts, element.Text)
	for _, child := range element.Children {
		texts = child.appendTexts(texts)
	}
	return texts
}

func appendText(texts []string, text string) []string {
	if text = strings.TrimSpace(text); text != "" {
		return append(texts, text)
	}
	return texts
}

func hasAttribute(element xml.StartElement, name string) bool {
	return slices.ContainsFunc(element.Attr, func(each xml.Attr) bool {
		return each.Name == xml.Name{Local: name}
	})
}

func attribute(element xml.StartElement, name string) string {
	for _, each := range element.Attr {
		if each.Name == (xml.Name{Local: name}) {
			return strings.TrimSpace(each.Value)
		}
	}
	return ""
}

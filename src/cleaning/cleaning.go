// Package cleaning prepares a report's text for encoding/xml, which would refuse or misread some of
// what runners write.
package cleaning

import (
	"bytes"
	"cmp"
	"encoding/xml"
	"errors"
	"fmt"
	"io"
	"regexp"
	"strconv"
	"strings"
	"unicode"
	"unicode/utf16"
)

// NewReader reads source without its byte-order mark or terminal codes, and with each pair of
// surrogates joined. It fails when it gets to a surrogate that's in no pair.
func NewReader(source []byte) io.Reader {
	source = bytes.TrimPrefix(source, []byte("\uFEFF"))

	// Dropping a terminal code mustn't make a pair of two surrogates, or spell one that goes unseen.
	source, firstPassErr := joinSurrogates(source)
	source, secondPassErr := joinSurrogates(dropTerminalCodes(source))

	// The second pass only gets the text before the first one's error. So any error of its own comes
	// earlier in the file, and is where the text now ends.
	return readerOf(source, cmp.Or(secondPassErr, firstPassErr))
}

// XML forbids the escape character, but runners copy terminal output into their reports anyway.
var terminalCode = regexp.MustCompile(`(?:\x1b|&#27;|&#x1[bB];)\[[0-9;?]*[A-Za-z]`)

// dropTerminalCodes looks for an escape first, since the pattern is slow and few reports have one.
func dropTerminalCodes(source []byte) []byte {
	for _, escape := range []string{"\x1b", "&#27;", "&#x1b;", "&#x1B;"} {
		if bytes.Contains(source, []byte(escape)) {
			return terminalCode.ReplaceAll(source, nil)
		}
	}
	return source
}

// This matches every reference to a surrogate, and few others.
var likelySurrogate = regexp.MustCompile(`&#(?:x0*[dD][89a-fA-F]|0*5[5-7]\d{3};)`)

// joinSurrogates rewrites each pair of references to surrogates as one to the character that they
// spell. The decoder would read any surrogate as U+FFFD, and so take two names for one. If there's
// one that's in no pair, it returns what came before that, and an error.
func joinSurrogates(source []byte) ([]byte, error) {
	if !likelySurrogate.Match(source) {
		return source, nil
	}

	joined := make([]byte, 0, len(source))
	for len(source) > 0 {
		code, size := leadingReference(source)
		if !utf16.IsSurrogate(code) {
			size = sizeToSkip(source)
			joined, source = append(joined, source[:size]...), source[size:]
			continue
		}

		low, lowSize := leadingReference(source[size:])
		char := utf16.DecodeRune(code, low)
		if char == unicode.ReplacementChar {
			line := 1 + bytes.Count(joined, []byte("\n"))
			return joined, &xml.SyntaxError{Msg: fmt.Sprintf("illegal character code %U", code), Line: line}
		}
		joined, source = fmt.Appendf(joined, "&#%d;", char), source[size+lowSize:]
	}
	return joined, nil
}

var reference = regexp.MustCompile(`^&#(?:x([[:xdigit:]]+)|(\d+));`)

// leadingReference returns the code and the size of the reference that begins text, or zeros.
func leadingReference(text []byte) (rune, int) {
	if !bytes.HasPrefix(text, []byte("&#")) {
		return 0, 0
	}
	match := reference.FindSubmatch(text)
	if match == nil {
		return 0, 0
	}
	digits, base := match[2], 10
	if match[1] != nil {
		digits, base = match[1], 16
	}
	code, err := strconv.ParseInt(string(digits), base, 32)
	if err != nil {
		return 0, 0
	}
	return rune(code), len(match[0])
}

// sizeToSkip says how far it is to the next place where a reference could begin. There's none in
// CDATA, a comment, a doctype or an instruction, so a decoder finds the end of that. Any error in it
// is left for the real one.
func sizeToSkip(text []byte) int {
	if bytes.HasPrefix(text, []byte("<!")) || bytes.HasPrefix(text, []byte("<?")) {
		decoder := xml.NewDecoder(bytes.NewReader(text))
		_, _ = decoder.RawToken()
		return int(decoder.InputOffset())
	}
	if at := bytes.IndexAny(text[1:], "<&"); at >= 0 {
		return at + 1
	}
	return len(text)
}

// readerOf reads text, and then fails if there's an error, so that what came before it still counts.
func readerOf(text []byte, err error) io.Reader {
	if err == nil {
		return bytes.NewReader(text)
	}
	return io.MultiReader(bytes.NewReader(text), failingReader{err})
}

type failingReader struct{ err error }

func (reader failingReader) Read([]byte) (int, error) { return 0, reader.err }

// ToUTF8 is a CharsetReader, for a file that declares its encoding.
func ToUTF8(charset string, input io.Reader) (io.Reader, error) {
	switch strings.ToLower(charset) {
	case "utf8", "ascii", "us-ascii":
		return input, nil
	case "iso-8859-1", "latin1":
		latin1, err := io.ReadAll(input)
		var text bytes.Buffer
		for _, code := range latin1 {
			text.WriteRune(rune(code))
		}
		return readerOf(text.Bytes(), err), nil
	}
	return nil, errors.New("only UTF-8, ASCII and ISO-8859-1 can be read")
}

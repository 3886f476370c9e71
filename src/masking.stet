// Masks the parts of a failure's message that change from run to run.
import unicode

const digit = ascii_set("0123456789")
const hex_digit = ascii_set("0123456789abcdefABCDEF")

// Paths become <path>, numbers and ids become <n>, and each run of white space becomes one space.
pub fn mask(message: Str) -> Text { message.words().map(word => mask_word(word)).join(" ") }

fn mask_word(word: Str) -> Text {
  var out = "", copied = 0, at = 0
  while word.bytes.decode_char(at) is some((_, char_size)) {
    run = path_like_prefix(word[at..])
    (path, _) = unicode.split_suffix_where(run, char => char == '.')
    if is_path(path) {
      out.add("{mask_numbers(word[copied..at])}<path>")
      copied = at + path.size
    }

    at += max(run.size, char_size)
  }

  out + mask_numbers(word[copied..])
}

// Returns as much of the start of `text` as could be one path.
fn path_like_prefix(text: Str) -> Str {
  var may_be_unspaced = false
  for (at, char) in unicode.char_indices(text) {
    is_included = match char {
      ':' => is_path_colon(text.bytes[..at], text.bytes[at + 1..])
      '/' | '\\' | '.' | '_' | '-' | '~' | '@' | '%' | '+' => true
      _ if char.is_space() or unicode.is_punctuation_or_symbol(char) => false
      else => may_be_unspaced or not is_unspaced(char)
    }

    if not is_included { return text[..at] }
    may_be_unspaced = char is '/' | '\\' or is_unspaced(char)
  }

  text
}

// A URL's scheme or a drive comes before such a colon, or else a line or a port comes after it.
fn is_path_colon(before: [u8], after: [u8]) -> Bool {
  match after {
    ['0'..='9', ..] | ['/', '/', ..] => true
    ['/' | '\\', ..] => before is [drive] and drive.is_letter()
    else => false
  }
}

// Chinese, Japanese, Korean and Thai words can touch a path. So their letters are only taken for a
// part of one if they begin the name of a file or a folder in it.
fn is_unspaced(char: Char) -> Bool {
  unicode.char_width(char) == 2 or unicode.script(char) is :thai | :lao | :khmer | :myanmar
}

// A slash alone doesn't make a path, or text/html would be one. Nor does a backslash, which is more
// often an escape.
fn is_path(text: Str) -> Bool {
  path = text.bytes
  last_separator = path.find_last_where(byte => byte is '/' | '\\') else return false
  is_deep = path.count(byte => byte == '/') >= 2
  has_name = text.chars.any(char => unicode.is_letter(char) and (is_deep or not is_unspaced(char)))
  is_rooted = path[0] is '/' | '.' | '~' or path[1..].starts_with(":\\")
  has_extension = path[last_separator..].has('.')
  has_name and (is_rooted or is_deep or has_extension)
}

fn mask_numbers(text: Str) -> Text {
  var out = "", copied = 0, at = 0
  while at < text.size {
    size = number_or_id_size(text.bytes, at) else {
      at += 1
      continue
    }

    out.add("{text[copied..at]}<n>")
    at += size
    copied = at
  }

  out + text[copied..]
}

fn number_or_id_size(text: [u8], at: Size) -> Int? {
  rest = text[at..]
  follows_alphanumeric = at > 0 and is_alphanumeric(text[at - 1])
  if not follows_alphanumeric and id_size(rest) is some(size) { return size }

  // In worker-3, the dash isn't a sign.
  sign = if rest[0] == '-' and not follows_alphanumeric { 1 } else { 0 }
  sign + try number_size(rest[sign..])
}

fn is_alphanumeric(byte: u8) -> Bool { byte.is_letter() or byte.is_digit() }

// A UUID, an address such as 0x7f3a, or a hash. Needing a digit spares words such as "defaced".
fn id_size(text: [u8]) -> Int? {
  if text.size >= 36 and is_uuid(text[..36]) { return 36 }

  start = if text.starts_with("0x") { 2 } else { 0 }
  end = text.skip(start, hex_digit)
  if end < text.size and is_alphanumeric(text[end]) { return none }

  is_address = start == 2 and end > 2
  is_hash = end >= 6
    and text[..end].any(byte => byte.is_letter())
    and text[..end].any(byte => byte.is_digit())
  if is_address or is_hash { end } else { none }
}

fn is_uuid(text: [u8]) -> Bool {
  for at, byte in text {
    is_right = if at is 8 | 13 | 18 | 23 { byte == '-' } else { hex_digit.has(byte) }
    if not is_right { return false }
  }

  true
}

// Digits with whatever joins them, as in 1,234.5 or 10.0.0.7 or 1e-9.
fn number_size(text: [u8]) -> Int? {
  var end = text.skip(0, digit)
  if end == 0 { return none }

  loop {
    rest = text[end..]
    joint = match rest {
      ['e' | 'E', '+' | '-', ..] => 2
      ['.' | ',' | 'e' | 'E', ..] => 1
      else => return end
    }

    next = text.skip(end + joint, digit)
    if next == end + joint { return end }
    end = next
  }
}

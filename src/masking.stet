// Masks the parts of a failure's message that change from run to run.

const digit = ascii_set("0123456789")
const hex_digit = ascii_set("0123456789abcdefABCDEF")
const path_punctuation = ascii_set("/\\._-~@%+:")

// Paths become <path>, numbers and ids become <n>, and each run of white space becomes one space.
pub fn mask(message: Str) -> Text { message.words().map(word => mask_word(word)).join(" ") }

fn mask_word(word: Str) -> Text {
  var out = "", copied = 0, at = 0
  while at < word.size {
    (size, placeholder) = changing_part(word.bytes, at) else {
      at += 1
      continue
    }

    out.add(word[copied..at])
    out.add(placeholder)
    at += size
    copied = at
  }

  out + word[copied..]
}

// Returns the size and the placeholder of the changing part that starts here, if one does.
fn changing_part(word: [u8], at: Size) -> (Int, Text)? {
  rest = word[at..]
  follows_path_byte = at > 0 and is_path_byte(word[at - 1])
  follows_alphanumeric = at > 0 and is_alphanumeric(word[at - 1])
  if not follows_path_byte and path_size(rest) is some(size) { return (size, "<path>") }
  if not follows_alphanumeric and id_size(rest) is some(size) { return (size, "<n>") }

  // In worker-3, the dash isn't a sign.
  sign = if rest[0] == '-' and not follows_alphanumeric { 1 } else { 0 }
  (sign + try number_size(rest[sign..]), "<n>")
}

fn is_alphanumeric(byte: u8) -> Bool { byte.is_letter() or byte.is_digit() }

fn is_path_byte(byte: u8) -> Bool {
  is_alphanumeric(byte) or byte >= 0x80 or path_punctuation.has(byte)
}

// A slash alone doesn't make a path, or text/html would be one. Nor does a backslash, which is more
// often an escape.
fn path_size(text: [u8]) -> Int? {
  var size = text.find_where(byte => not is_path_byte(byte)) else text.size
  while size > 0 and text[size - 1] is '.' | ':' { size -= 1 }

  path = text[..size]
  last_separator = try path.find_last_where(byte => byte is '/' | '\\')
  if not path.any(byte => byte.is_letter() or byte >= 0x80) { return none }

  is_rooted = path[0] is '/' | '.' | '~' or path[1..].starts_with(":\\")
  is_deep = path.count(byte => byte == '/') >= 2
  has_extension = path[last_separator..].has('.')
  if is_rooted or is_deep or has_extension { size } else { none }
}

// A UUID, an address such as 0x7f3a, or a hash. Needing a digit spares words such as "defaced".
fn id_size(text: [u8]) -> Int? {
  if text.size >= 36 and is_uuid(text[..36]) { return 36 }

  start = if text.starts_with("0x") { 2 } else { 0 }
  end = text.skip(start, hex_digit)
  if end < text.size and is_alphanumeric(text[end]) { return none }

  is_address = start == 2 and end > 2
  is_hash = end >= 6
    and text[..end].any(byte => byte.is_letter())
    and text[..end].any(byte => byte.is_digit())
  if is_address or is_hash { end } else { none }
}

fn is_uuid(text: [u8]) -> Bool {
  for at, byte in text {
    is_right = if at is 8 | 13 | 18 | 23 { byte == '-' } else { hex_digit.has(byte) }
    if not is_right { return false }
  }

  true
}

// Digits with whatever joins them, as in 1,234.5 or 10.0.0.7 or 1e-9.
fn number_size(text: [u8]) -> Int? {
  var end = text.skip(0, digit)
  if end == 0 { return none }

  loop {
    rest = text[end..]
    joint = match rest {
      ['e' | 'E', '+' | '-', ..] => 2
      ['.' | ',' | 'e' | 'E', ..] => 1
      else => return end
    }

    next = text.skip(end + joint, digit)
    if next == end + joint { return end }
    end = next
  }
}

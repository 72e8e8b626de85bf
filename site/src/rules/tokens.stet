// Cuts a typed line into its speaker's name, its words and its marks.
import unicode

const longest_name = 24
const longest_pause_label = 6
const marks = ascii_set("[]\{\}()")
const digits = ascii_set("0123456789")

// A variant is one word, so a brace that's closed late can't take talk out of the transcript.
pub type Variant = Text where not it.chars.any(c => c.is_space())

// In walkin'{ING=in}, the variable is ING and the variant is "in".
pub data Tag { variable: Text, variant: Variant, is_uncertain: Bool = false }

pub type Kind =
  | speaker(name: Text)
  | space
  | speech
  | pause(milliseconds: Int)
  | overlap_start(number: Int?)
  | overlap_end
  | note_start
  | note_end
  | tag(Tag)
  | broken_tag

// `start` counts bytes from the beginning of the line.
pub data Token { kind: Kind, start: Size, text: Text }

pub fn Token.end(self) -> Int { @start + @text.size }

// A token that the text begins with, and its size in bytes.
data Found { kind: Kind, size: Int }

// Every character is in just one token, which says where it starts, and is read as what it is.
pub spec fn reads(tokens: [Token], line: [u8]) -> Bool {
  tokens.flat_map(token => token.text.bytes) == line
    and (every token in tokens { token.text.size > 0 and is_spelled(token.kind, token.text) })
    and (every at, token in tokens { at == 0 or token.kind is not :speaker(_) })
    and every at, token in tokens {
      token.start == if at == 0 { 0 } else { tokens[at - 1].start + tokens[at - 1].text.size }
    }
}

// No bracket or brace hides in a word, a name or a pause, and no word hides in a space or a
// bracket. Nor does a name go on past its colon, or a tag past its closing brace.
spec fn is_spelled(kind: Kind, text: [u8]) -> Bool {
  match kind {
    :speaker(_) => has_no_brackets(text) and ends_at(':', text)
    :speech | :pause(_) => has_no_brackets(text)
    :space => is_spaces(text)
    :overlap_start(_) =>
      text == "[" or (text.starts_with("[#") and is_spaces(text[text.skip(2, digits)..]))
    :overlap_end => text == "]"
    :note_start => text == "(("
    :note_end => text == "))"
    :tag(tag) => is_one_tag(text)
      and ends_at('}', text)
      and tag.is_uncertain == has_doubt(text[1..text.size - 1])
    :broken_tag => is_one_tag(text) or text == "}"
  }
}

spec fn has_no_brackets(text: [u8]) -> Bool {
  every byte in text { byte is not '[' | ']' | '{' | '}' }
}

spec fn has_doubt(text: [u8]) -> Bool { text.has('?') or text.contains("？") }

spec fn ends_at(last: u8, text: [u8]) -> Bool { text.find(last) == text.size - 1 }

spec fn is_spaces(text: [u8]) -> Bool {
  is_utf8(text) and every code in utf8_chars(text) {
    any c: Char { Int(c) == code and c.is_space() }
  }
}

spec fn is_one_tag(text: [u8]) -> Bool { text.first() == '{' and not text[1..].has('{') }

pub fn tokenize(line: Str) -> List<Token> {
  claim reads(result, line)

  var tokens = List<Token>(), at: Size = 0
  while at < line.size {
    invariant at == if tokens.last() is some(last) { last.start + last.text.size } else { 0 }

    rest = line[at..]
    found = if at == 0 { read_speaker(rest) else read_token(rest) } else { read_token(rest) }
    tokens.push(Token { kind: found.kind, start: at, text: rest[..found.size] })
    at += found.size
  }

  tokens
}

spec fn begins(found: Found, rest: Str) -> Bool {
  0 < found.size <= rest.size and is_spelled(found.kind, rest.bytes[..found.size])
}

fn read_speaker(line: Str) -> Found? {
  claim if result is some(found) { begins(found, line) }

  (before, some(after)) = line.cut(':') else return none
  if is_spoken_colon(before, after) { return none }
  name = plain_name(before)
  if name.is_empty() or name.char_count() > longest_name { return none }
  if before.bytes.find_in(marks) is not none { return none }
  Found { kind: :speaker(name), size: before.size + 1 }
}

// A colon also draws out a sound, as in "no::", and is part of a time such as 5:30.
fn is_spoken_colon(before: [u8], after: [u8]) -> Bool {
  after.starts_with(":")
    or (before.last() is some('0'..='9') and after is ['0'..='9', '0'..='9', ..])
}

// Names that look the same have to be the same, whichever spaces and apostrophes were typed in
// them.
fn plain_name(name: Str) -> Text { unicode.words(name).join(" ").replace("’", "'") }

// The bytes of the spaces that the text begins with. Pasted text often has no-break ones.
fn spaces_size(text: Str) -> Size {
  claim result <= text.size and is_spaces(text.bytes[..result])

  var spaces = ""
  for c in text.chars {
    invariant spaces.bytes + _rest.bytes == text.bytes and is_spaces(spaces)

    if not c.is_space() { break }
    proof utf8_push(spaces, Int(c))
    spaces.push_char(c)
  }

  spaces.size
}

// A word goes on until a space or a mark.
fn word_size(text: Str) -> Int {
  var end = 1
  while end < text.size and not marks.has(text[end]) {
    if text.is_boundary(end) and spaces_size(text[end..]) > 0 { break }
    end += 1
  }

  end
}

fn read_token(rest: Str) -> Found {
  claim begins(result, rest) and result.kind is not :speaker(_)

  spaces = spaces_size(rest)
  if spaces > 0 { return Found { kind: :space, size: spaces } }
  match rest[0] {
    '[' => read_numbered_start(rest) else Found { kind: :overlap_start(none), size: 1 }
    ']' => Found { kind: :overlap_end, size: 1 }
    '{' => read_tag(rest)
    '}' => Found { kind: :broken_tag, size: 1 }
    '(' if rest.starts_with("((") => Found { kind: :note_start, size: 2 }
    // Of just three, the first is inside the note, as in "((laughs (softly)))".
    ')' if rest.starts_with(")))") and not rest.starts_with("))))") => Found {
      kind: :speech,
      size: 1,
    }
    ')' if rest.starts_with("))") => Found { kind: :note_end, size: 2 }
    '(' => read_pause(rest) else Found { kind: :speech, size: 1 }
    ')' => Found { kind: :speech, size: 1 }
    else => Found { kind: :speech, size: word_size(rest) }
  }
}

// Reads "[#2 ". The # keeps a number that was spoken, as in "[3 dollars]", from being swallowed.
fn read_numbered_start(rest: Str) -> Found? {
  claim if result is some(found) { begins(found, rest) }

  if not rest.starts_with("[#") { return none }
  end = rest.bytes.skip(2, digits)
  number = try rest[2..end].to_int()
  Found { kind: :overlap_start(number), size: end + spaces_size(rest[end..]) }
}

// Reads "(0.8)", or "(.)" for a pause that's too short to time.
fn read_pause(rest: Str) -> Found? {
  proved require rest.starts_with("(")
  claim if result is some(found) { begins(found, rest) }

  (inside, some(_)) = rest[1..].first_bytes(longest_pause_label + 1).cut(')') else return none
  if not inside.bytes.all(byte => byte.is_digit() or byte is '.' | ',') { return none }
  seconds = if inside == "." { 0.0 } else { try inside.replace(",", ".").to_float() }
  Found { kind: :pause(try (seconds * 1000.0).round().to_int()), size: inside.size + 2 }
}

fn read_tag(rest: Str) -> Found {
  proved require rest.starts_with("\{")
  claim begins(result, rest)

  (up_to_next_tag, _) = rest[1..].cut('{')
  (inside, some(_)) = up_to_next_tag.cut('}') else return Found { kind: :broken_tag, size: 1 }
  tag = parse_tag(inside) else return Found { kind: :broken_tag, size: inside.size + 2 }
  Found { kind: :tag(tag), size: inside.size + 2 }
}

// A question mark anywhere in a tag makes it uncertain, so a misplaced one can't inflate a count.
// A variant keeps its case, since phonetic alphabets tell N from n.
fn parse_tag(inside: Str) -> Tag? {
  claim if result is some(tag) { tag.is_uncertain == has_doubt(inside) }

  is_uncertain = inside.has('?') or inside.contains("？")
  plain = unicode.nfc(inside.replace("?", "").replace("？", ""))
  (before, some(after)) = plain.cut('=') else return none
  (variable, variant) = (plain_name(before), try Variant.of(plain_name(after)))
  if variable.is_empty() or variant.has('=') { return none }
  if variant.is_empty() and not is_uncertain { return none }
  Tag { variable: unicode.upper(variable), variant, is_uncertain }
}

// The tag as it would be typed.
pub fn Tag.typed(self) -> Text {
  doubt = if @is_uncertain { "?" } else { "" }
  "\{{@variable}={@variant}{doubt}\}"
}

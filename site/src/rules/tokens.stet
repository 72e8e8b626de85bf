// Cuts a typed line into its speaker's name, its words and its marks.
import unicode

const longest_name = 24
const longest_pause_label = 6
const marks = ascii_set("[]\{\}()")
const blanks = ascii_set(" \t")
const digits = ascii_set("0123456789")
const word_enders = ascii_set("[]\{\}() \t")

// In walkin'{ING=in}, the variable is ING and the variant is "in".
pub data Tag { variable: Text, variant: Text, is_uncertain: Bool = false }

pub type Kind =
  | speaker(name: Text)
  | space
  | speech
  | pause(milliseconds: Int)
  | overlap_start(number: Int?)
  | overlap_end
  | note_start
  | note_end
  | tag(Tag)
  | broken_tag

// `start` counts bytes from the beginning of the line.
pub data Token { kind: Kind, start: Size, text: Text }

pub fn Token.end(self) -> Int { @start + @text.size }

// A token that the text begins with, and its size in bytes.
data Found { kind: Kind, size: Int }

pub fn tokenize(line: Str) -> List<Token> {
  // Every character is in just one token, so nothing that was typed goes unread.
  claim result.flat_map(token => token.text.bytes) == line.bytes

  var tokens = List<Token>(), at: Size = 0
  while at < line.size {
    rest = line[at..]
    found = if at == 0 { read_speaker(rest) else read_token(rest) } else { read_token(rest) }
    tokens.push(Token { kind: found.kind, start: at, text: rest[..found.size] })
    at += found.size
  }

  tokens
}

fn read_speaker(line: Str) -> Found? {
  (before, some(_)) = line.cut(':') else return none
  name = without_tabs(unicode.trim(before))
  if name.is_empty() or name.char_count() > longest_name { return none }
  if name.bytes.find_in(marks) is not none { return none }
  Found { kind: :speaker(name), size: before.size + 1 }
}

// A tab has no set width, so it would push what follows out of its column.
pub fn without_tabs(text: Str) -> Text { text.replace("\t", " ") }

fn read_token(rest: Str) -> Found {
  match rest[0] {
    ' ' | '\t' => Found { kind: :space, size: rest.bytes.skip(0, blanks) }
    '[' => read_numbered_start(rest) else Found { kind: :overlap_start(none), size: 1 }
    ']' => Found { kind: :overlap_end, size: 1 }
    '{' => read_tag(rest)
    '}' => Found { kind: :broken_tag, size: 1 }
    '(' if rest.starts_with("((") => Found { kind: :note_start, size: 2 }
    ')' if rest.starts_with("))") => Found { kind: :note_end, size: 2 }
    '(' => read_pause(rest) else Found { kind: :speech, size: 1 }
    ')' => Found { kind: :speech, size: 1 }
    else => Found { kind: :speech, size: rest.bytes.find_in_or_end(word_enders) }
  }
}

// Reads "[#2 ". The # keeps a number that was spoken, as in "[3 dollars]", from being swallowed.
fn read_numbered_start(rest: Str) -> Found? {
  if not rest.starts_with("[#") { return none }
  end = rest.bytes.skip(2, digits)
  number = try rest[2..end].to_int()
  Found { kind: :overlap_start(number), size: rest.bytes.skip(end, blanks) }
}

// Reads "(0.8)", or "(.)" for a pause that's too short to time.
fn read_pause(rest: Str) -> Found? {
  (inside, some(_)) = rest[1..].first_bytes(longest_pause_label + 1).cut(')') else return none
  if not inside.bytes.all(byte => byte.is_digit() or byte is '.' | ',') { return none }
  seconds = if inside == "." { 0.0 } else { try inside.replace(",", ".").to_float() }
  Found { kind: :pause(try (seconds * 1000.0).round().to_int()), size: inside.size + 2 }
}

fn read_tag(rest: Str) -> Found {
  (up_to_next_tag, _) = rest[1..].cut('{')
  (inside, some(_)) = up_to_next_tag.cut('}') else return Found { kind: :broken_tag, size: 1 }
  tag = parse_tag(inside) else return Found { kind: :broken_tag, size: inside.size + 2 }
  Found { kind: :tag(tag), size: inside.size + 2 }
}

// A question mark anywhere in a tag makes it uncertain, so a misplaced one can't inflate a count.
// A variant keeps its case, since phonetic alphabets tell N from n.
fn parse_tag(inside: Str) -> Tag? {
  is_uncertain = inside.has('?')
  plain = unicode.nfc(inside.replace("?", ""))
  (before, some(after)) = plain.cut('=') else return none
  (variable, variant) = (unicode.trim(before), unicode.trim(after))
  if variable.is_empty() or variant.has('=') { return none }
  if variant.is_empty() and not is_uncertain { return none }
  Tag { variable: unicode.upper(variable), variant, is_uncertain }
}

// The tag as it would be typed.
pub fn Tag.typed(self) -> Text {
  doubt = if @is_uncertain { "?" } else { "" }
  "\{{@variable}={@variant}{doubt}\}"
}

// Reads a test file strictly: one space between values, LF after every line, and each number in its
// one plain spelling.

// Both count from 1.
pub data Position { line: Int, column: Int }

// What is wrong with a file. `offset` counts bytes from its start.
pub data Fault { offset: Size, kind: FaultKind, message: Text }

pub type FaultKind =
  | stray_space
  | stray_character
  | missing_value
  | missing_newline
  | extra_input
  | malformed_number
  | oversized_number
  | impossible_size
  | out_of_range
  | broken_promise
  | bad_character
  | unknown_option

// The fault at `offset`, if the character there is one that no file may have.
pub fn stray_character_at(file: [u8], offset: Size) -> Fault? {
  if file.get(offset) is none | some('\n' | ' '..='~') { return none }
  here = Reader { file, offset }
  here.fault(:stray_character, "a visible ASCII character, a space or a line break")
}

// A column counts bytes. Any byte outside ASCII is a fault, so up to a file's first fault that's
// the same as counting characters.
pub fn position_of(file: [u8], offset: Size) -> Position {
  require offset <= file.size
  claim is_position(file, offset, result.line, result.column)

  before = file[..offset]
  line_start = if before.find_last('\n') is some(at) { at + 1 } else { 0 }
  Position { line: 1 + before.count(byte => byte == '\n'), column: offset - line_start + 1 }
}

// The column is the distance from the nearest line break, or else from the start of the file.
pub spec fn is_position(file: [u8], offset: Int, line: Int, column: Int) -> Bool {
  1 <= column <= offset + 1 <= file.size + 1
    and line == 1 + file[..offset].count(byte => byte == '\n')
    and (column == offset + 1 or file[offset - column] == '\n')
    and every at in offset + 1 - column..offset { file[at] != '\n' }
}

pub type Reader {
  pub readonly file: [u8],
  pub readonly offset: Size = 0,
  pub readonly end_of_last_value: Size = 0,
} where offset <= file.size

pub fn Reader.new(file: [u8]) -> Reader { Reader { file } }

// A value, and where it starts.
pub data Token { offset: Size, value: Int }

const visible = ascii_set_where(c => c is '!'..='~')

// Where the value after `from` has to start, or none if the space before it is missing.
pub spec fn value_start(file: [u8], from: Int) -> Int? {
  if from == 0 or file.get(from - 1) == '\n' { return from }
  if file.get(from) == ' ' { from + 1 } else { none }
}

// The whole run of visible characters at `start`.
pub spec fn word_at(file: [u8], start: Int) -> [u8] {
  if 0 <= start <= file.size { file[start..file.skip(start, visible)] } else { [] }
}

// Whether the bytes before `end` have no stray space or character. If `is_numeric`, each value
// there also has to be a number that's neither misspelled nor oversized.
pub spec fn is_tidy(file: [u8], end: Int, is_numeric: Bool) -> Bool {
  end <= file.size and every at in 0..end { is_in_place(file, at, is_numeric) }
}

pub spec fn is_in_place(file: [u8], at: Int, is_numeric: Bool) -> Bool {
  is_after_word = file.get(at - 1) is some('!'..='~')
  match file.get(at) {
    some('\n') => file.get(at - 1) != ' '
    some(' ') => is_after_word
    some('!'..='~') => is_after_word or not is_numeric or is_number(word_at(file, at))
    else => false
  }
}

pub spec fn is_number(word: [u8]) -> Bool {
  any number: Int { word == signed_decimal(number) }
}

// This stays true until the first fault.
pub spec fn Reader.is_tidy(self, is_numeric: Bool) -> Bool {
  is_tidy(@file, @offset, is_numeric)
    and @file.get(@offset - 1) != ' '
    and @end_of_last_value <= @offset
}

// Reads the next number on this line. `name` is what a fault calls it.
pub fn Reader.number(edit self, name: Str) -> Token {
  claim @file == old @file

  // The number is the one that its bytes spell, and nothing else is passed over.
  claim if succeeds {
    value_start(@file, old @offset) == result.offset
      and word_at(@file, result.offset) == signed_decimal(result.value)
      and @offset == result.offset + signed_decimal(result.value).size
      and @end_of_last_value == @offset
  }

  // No number is refused if it fits in 64 bits, and is spelled and spaced as it should be.
  claim every number: Int {
    if value_start(@file, old @offset) is some(start)
        and word_at(@file, start) == signed_decimal(number) {
      succeeds
    }
  }

  // A bad value is at fault at its first character, and a missing space where it should be.
  claim if fails fault {
    fault.offset == (value_start(@file, old @offset) else old @offset)
  }

  claim every is_numeric: Bool {
    if (old self).is_tidy(is_numeric) {
      if fails fault { is_tidy(@file, fault.offset, is_numeric) } else { @is_tidy(is_numeric) }
    }
  }

  offset = @skip_value(name)
  text = @file[offset..@offset]
  if not is_plain_number(text) {
    message = "{name} must be an integer with no leading zero or plus sign, but is {excerpt(text)}"
    fail Fault { offset, kind: :malformed_number, message }
  }

  value = text.to_int() else {
    message = "{name} doesn't fit in a signed 64-bit integer: {excerpt(text)}"
    fail Fault { offset, kind: :oversized_number, message }
  }

  Token { offset, value }
}

fn is_plain_number(text: [u8]) -> Bool {
  claim if result {
    parsed_int(text) is some(number) and text == signed_decimal(number)
  }

  digits = text.strip_prefix("-") else text
  proof one_decimal(digits)
  first = digits.first() else return false
  digits.all(byte => byte.is_digit()) and (first != '0' or text.size == 1)
}

// Moves past the next word on this line, and returns where it starts.
pub fn Reader.word(edit self, name: Str) -> Size {
  claim @file == old @file

  // A word is read just when there's one in its place, and then all of it is.
  claim succeeds
    == (value_start(@file, old @offset) is some(start) and word_at(@file, start).size > 0)
  claim if fails fault {
    fault.offset == (value_start(@file, old @offset) else old @offset)
  }

  claim if succeeds {
    value_start(@file, old @offset) == result
      and @offset == result + word_at(@file, result).size
      and @end_of_last_value == @offset
  }

  claim every is_numeric: Bool {
    if (old self).is_tidy(is_numeric) {
      (if fails fault { is_tidy(@file, fault.offset, is_numeric) })
        and if succeeds {
          is_tidy(@file, result, is_numeric)
            and if not is_numeric or is_number(word_at(@file, result)) { @is_tidy(is_numeric) }
        }
    }
  }

  @skip_value(name)
}

pub fn Reader.end_line(edit self) {
  claim @file == old @file and @end_of_last_value == old @end_of_last_value
  claim every is_numeric: Bool {
    if (old self).is_tidy(is_numeric) { @is_tidy(is_numeric) }
  }

  claim succeeds == (@file.get(old @offset) == '\n')
  claim if fails fault { fault.offset == old @offset } else { @offset == old @offset + 1 }

  match @file.get(@offset) {
    some('\n') => @offset += 1
    none => fail @fault(:missing_newline, "the end of the line")
    else => fail @surplus("the end of the line")
  }
}

pub fn Reader.end_file(self) {
  claim succeeds == (@offset == @file.size)
  claim if fails fault { fault.offset == @offset }

  if @offset < @file.size { fail @surplus("the end of the file") }
}

// Moves past the next value, and the space before it unless it's the first on its line. Returns
// where the value starts.
fn Reader.skip_value(edit self, name: Str) -> Size {
  if not @is_at_line_start() {
    if @file.get(@offset) != some(' ') { fail @shortfall("a space and then {name}") }
    @offset += 1
  }

  start = @offset
  @offset = @file.skip(start, visible)
  if @offset == start { fail @shortfall(name) }
  @end_of_last_value = @offset
  start
}

fn Reader.is_at_line_start(self) -> Bool { @offset == 0 or @file[@offset - 1] == '\n' }

// The fault where a value should come next, and doesn't.
fn Reader.shortfall(self, expected: Str) -> Fault {
  match @file.get(@offset) {
    none | some('\n') => @fault(:missing_value, expected)
    some(' ') => @fault(:stray_space, expected)
    else => @fault(:stray_character, expected)
  }
}

// The fault where a line or the file should end, and doesn't.
fn Reader.surplus(self, expected: Str) -> Fault {
  match @file[@offset..] {
    [' ', '!'..='~', ..] => {
      message = "expected {expected}, but found another value"
      Fault { offset: @offset, kind: :extra_input, message }
    }
    [' ', ..] => @fault(:stray_space, expected)
    ['\n' | '!'..='~', ..] => @fault(:extra_input, expected)
    else => @fault(:stray_character, expected)
  }
}

fn Reader.fault(self, kind: FaultKind, expected: Str) -> Fault {
  message = "expected {expected}, but found {describe_start(@file[@offset..])}"
  Fault { offset: @offset, kind, message }
}

// Names what an editor wouldn't show.
fn describe_start(rest: [u8]) -> Text {
  match rest {
    [] => "the end of the file"
    ['\n', ..] => "a line break"
    ['\r', ..] => "a carriage return (lines must end with LF alone)"
    ['\t', ..] => "a tab"
    [' ', ..] => "a space"
    ['!'..='~', ..] => excerpt(rest[..rest.skip(0, visible)])
    [0xef, 0xbb, 0xbf, ..] => "a byte order mark"
    [0xe3, 0x80, 0x80, ..] => "a full-width space"
    [byte, ..] => "the byte 0x{Int(byte).hex(2)}"
  }
}

const excerpt_bytes = 32

pub fn excerpt(text: [u8]) -> Text {
  ellipsis = if text.size > excerpt_bytes { "..." } else { "" }
  "'{text.first_items(excerpt_bytes).utf8_lossy()}{ellipsis}'"
}

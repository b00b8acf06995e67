// Reads a file that should be one line of two numbers.
fn read_pair(file: [u8]) -> (Int, Int) {
  var input = Reader(file)
  pair = (input.number("A").value, input.number("B").value)
  input.end_line()
  input.end_file()
  pair
}

test "any two numbers read back" (a: Int, b: Int) { expect read_pair("{a} {b}\n") == (a, b) }

test "a number is oversized from one past either end of 64 bits" {
  expect read_pair("-9223372036854775808 9223372036854775807\n")
    == (Int.min_value(), Int.max_value())
  number = each("9223372036854775808", "-9223372036854775809", "18446744073709551617")
  expect read_pair("1 {number}\n") fails Fault { offset: 2, kind: :oversized_number, .. }
}

test "a fault quotes only the start of a long value" {
  _ = read_pair("1 {"9".repeat(5_000)}\n") catch fault {
    expect fault.message == "B doesn't fit in a signed 64-bit integer: '{"9".repeat(32)}...'"
    return
  }

  expect false
}

test "a number has one spelling" {
  number = each("01", "00", "-0", "-01", "+1", "-", "--1", "1.0", "1e5", "1,000", "x")
  expect read_pair("1 {number}\n") fails Fault { offset: 2, kind: :malformed_number, .. }
}

test "stray spaces and characters are found where they are" {
  expect read_pair(" 1 2\n") fails Fault { offset: 0, kind: :stray_space, .. }
  expect read_pair("1  2\n") fails Fault { offset: 2, kind: :stray_space, .. }
  expect read_pair("1 2 \n") fails Fault { offset: 3, kind: :stray_space, .. }
  expect read_pair("1 2\n ") fails Fault { offset: 4, kind: :stray_space, .. }
  expect read_pair("1\t2\n") fails Fault { offset: 1, kind: :stray_character, .. }
  expect read_pair("1 2\r\n") fails Fault { offset: 3, kind: :stray_character, .. }
  expect read_pair("1\u{3000}2\n") fails Fault { offset: 1, kind: :stray_character, .. }
  expect read_pair("\u{feff}1 2\n") fails Fault {
    offset: 0,
    kind: :stray_character,
    message: "expected A, but found a byte order mark",
  }
}

test "a file has neither too little nor too much" {
  expect read_pair("") fails Fault { offset: 0, kind: :missing_value, .. }
  expect read_pair("1\n2\n") fails Fault { offset: 1, kind: :missing_value, .. }
  expect read_pair("1 \n") fails Fault { offset: 2, kind: :missing_value, .. }
  expect read_pair("1 2") fails Fault { offset: 3, kind: :missing_newline, .. }
  expect read_pair("1 2 3\n") fails Fault { offset: 3, kind: :extra_input, .. }
  expect read_pair("1 2\n\n") fails Fault { offset: 4, kind: :extra_input, .. }
  expect read_pair("1 2\n3\n") fails Fault { offset: 4, kind: :extra_input, .. }
}

test "every short file that's accepted is just how its numbers print" {
  alphabet = "01- \n"
  for size in 0..=6 {
    for code in 0..5.pow(size) {
      file = List.filled_by(size, at => alphabet[code / 5.pow(at) % 5])
      (a, b) = read_pair(file) catch _ { continue }
      expect file.utf8_lossy() == "{a} {b}\n"
    }
  }
}

expect position_of("", 0) == Position { line: 1, column: 1 }
expect position_of("12\n345\n", 2) == Position { line: 1, column: 3 }
expect position_of("12\n345\n", 4) == Position { line: 2, column: 2 }
expect position_of("12\n345\n", 7) == Position { line: 3, column: 1 }

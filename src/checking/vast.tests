// Limits whose powers pass 128 bits. powers.tests draws more of them.
import ./notation { message_for, summary, verdict_on }

test "a huge power keeps a valid test out of its own subtask, and no other" {
  format = "line N K; 1 <= N, K <= 10^18; subtask brute; K^N <= 10^6; end; subtask two; K == 2; end"
  expect summary(format, each("6 10", "1000 1")) == "accepted brute"
  expect summary(format, "127 2") == "accepted two"
  expect summary(format, "1000000000000000000 1000") == "accepted"
}

test "a huge power breaks a main limit in the usual place, unless it's negative" {
  format = "line N K; K^N <= 10^6"
  expect summary(format, each("127 2", "200 -2", "127 2 ")) == "1:5 out_of_range"
  expect summary(format, "201 -2") == "accepted"
}

test "a huge power can be joined to other numbers" {
  format = "line N K; 0 <= K <= 2^N - 1; subtask s; K * 2^N <= 10^7; end"
  expect summary(format, "200 5") == "accepted"
  expect summary(format, each("200 0", "3 7")) == "accepted s"
  expect summary(format, "3 8") == "1:3 out_of_range"
}

test "two huge powers aren't guessed at" {
  format = "line N K; 2^N <= 3^K"
  expect verdict_on(format, each("200 200", "1000001 1000000")) is not :rejected(_)
  expect verdict_on(format, each("400 200", "2000000 1000000")) is not :accepted(_)
}

test "a huge power is exact where the longest line's other numbers cancel it" {
  (format, least) = ("line A N; 2^N - A{"*A".repeat(243)} == 0", Int.min_value())
  expect summary(format, "{least} {63 * 244}") == "accepted"
  expect summary(format, "{least} {each(63 * 244 - 1, 63 * 244 + 1, Int.max_value())}")
    == "1:22 out_of_range"
}

test "a power that's known by a bound settles only what's clear of that bound" {
  // With five terms, 2^999 is known to be at least 2^640.
  format = "line N; 2^N + 5 - 2^639 * 2"
  expect message_for("{format} <= 0", "999")?.ends_with("is at least 5") == true
  expect summary("{format} <= {each(5, 6, 100)}", "999") == "undecided"
}

test "a negative exponent still has no value, and 0^0 is 1" {
  expect summary("line N K; K^N <= 10^6", "-1 2") == "undecided"
  expect summary("line N K; K^N == 1", "0 0") == "accepted"
}

test "a fault's message gives a side's value only if it's short" {
  expect message_for("line N; 2^N <= 9", "127") == "expected 2^N <= 9, but 2^N is over 10^38"
  expect message_for("line N; -2^N > N", "999")
    == "expected -2^N > N, but -2^N is under -10^38 and N is 999"
  expect message_for("line N; min(2^N, 7) <= 5", "999")
    == "expected min(2^N, 7) <= 5, but min(2^N, 7) is 7"
}

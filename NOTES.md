# Notes
There are no open questions about the spec.

## Rules that must always hold
1. A file that breaks one of the format's promises is never accepted, and one that keeps them all is
   never rejected.
2. A rejected file is reported with the line and column of its first fault, even if that's a stray
   space or an oversized number, or is inside a word.
3. A test belongs to exactly those subtasks whose limits it meets.
4. An extreme, written or implied, is reported as untested exactly when no accepted test reaches it.
5. Changing a format rechecks every stored test, and nobody is shown a verdict from the old format.
6. Contestants never see a hidden test, or learn that it's there.
7. Only a problem's setters and testers can change it or its tests.
8. A limit that's judged gets the answer that exact arithmetic gives.
9. While `CLUB_KEY` is set, nobody starts a problem without it. The key is in no reply or log.
10. No condition, sum or extreme ever uses a value from an option that the line didn't take.
11. What a setter is told that a test alone covers is exactly what coverage loses if just that test
    is deleted.
12. Once someone is told that a test is stored or deleted, no upload that arrived earlier undoes it.
13. Once a file has missed a subtask, that subtask uses none of its remaining work, and can't leave it
    undecided.

## Other rules

### Which fault is first
The fault with the earliest place is reported, whichever condition is written first. Lines and columns
count from 1. README.md gives the places of faults in words, and these are the others:

| What's wrong | Its place |
|-|-|
| A value | Its first character |
| A line that's short of values | Where it ends. One space after its last value isn't stray |
| A condition on several values | The one that's read last |
| An edge with one end in an option, and the other before it | The later end, for both |
| A condition on a whole list or repeat, such as `connected`, a sum or `W[1] == "a"` | Just after its last value, even if a sum passed its limit long before. If it's empty, just after the last value before it |
| `chars(W[K], "a-z")` | The bad character |
| `permutation(X)`, for an option's X, whose length is how many lines take the option | A value that's repeated, below 1 or above the repeat's size. For any other that's too large, just after the repeat's last value |

Faults in the same column come in the order that the file is read up to them. So a condition on a word's
end comes before one on its list, an inner list's before an outer one's, and each of those before a stray
space. But an empty list's comes after a fault at the end of an earlier line. Of two conditions that are
broken at the same character, or at the end of the same word or list, the one that's written first is
reported. A stray character comes before any condition, though not before a negative size.

A fault comes before one with an earlier place in just these cases:
- It's inside a list or a repeat, if only on a blank line, and the other is a condition on the whole of
  that. That condition is then passed over, even if an earlier blank line is wrong too.
- It's found before the K of `chars(W[K], "a-z")` is read, unless it's on a blank line and K needs no
  further value.
- It's on a blank line, and the check stops before it finds the other, because a size is negative or
  can't be worked out, or the work runs out.

A condition that can't be worked out isn't a fault, so the check goes on, and may still reject the file.
But after an entry that can't be worked out, a promise passes over the rest of that list.

### Files
- An input is only words and whole numbers, so a format can't describe decimals.
- An empty list takes no space, but its line still needs its LF. A negative size is a fault.
- A fault's message gives a value past 128 bits as "over 10^38" or "under -10^38".
- A check is undecided after a fixed amount of work, which is several seconds' worth, or about nine
  million entries over all of its structural promises, apart from `increasing` and `nondecreasing`.
  Work that a subtask took before it was missed isn't given back, so many costly subtasks that are
  missed late can still be too much.

### Formats
- A name, even a counter's, is declared once, and can be any but `line`, `repeat`, `as`, `subtask` and
  `end`.
- Only `subtask` changes what a condition means, and not being inside a `repeat`.
- A chain compares only neighbors, so `A != B != C` lets A equal C.
- Division rounds down, so `-7 % 2` is 1. `0^0` is 1.
- A number's digits have to be below 2^63, so the least value is written `-2^63`. A fixed expression past
  128 bits, such as `10^40`, is allowed just where a limit's huge power is.
- A comma that touches two numbers is reported at the first digit of the one before it. The comma in
  `N != 1,-2` touches a minus sign, and is allowed.
- Two fixed numbers, or two quoted words, on one side of any sign but `!=` are a mistake.
- A quoted word is compared only with a word from the file, so `"a" == "a"`, `len("a")` and
  `distinct(W, "a")` are mistakes.
- In a set, a dash straight after a range is a mistake unless it's last, as in `"a-c-e"`. A first or
  last dash can be one end of a range, as in `"+--"`.
- A tag without quotes is written as a file's number is, so `01`, `-0` and `1_000` are mistakes.
- An option's `as` name has a value on every line of its block. So it can be indexed, be in a later
  line's size, and be mixed with any option's values.
- With the counter `i` of the repeat around its block, an option's `X[i]` is just X.
- A format has at most 64 KiB, 500 bytes on a line, 16 nested repeats, 1,000 conditions, and 100
  subtasks with names of up to 40 characters.

### Subtasks and extremes
- Subtasks are independent, so a test may be in several, or none. A limit on an empty list's values is
  met.
- Rejected and undecided files are stored and rechecked, but are in no subtask, and reach no extreme.
- A subtask's extreme is reached only by a test in that subtask. The main limits are reported once,
  and not for each subtask.
- `M <= min(a, b)` declares two maximums, and `max(a, b) <= M` two minimums. Each is judged by
  itself, so `max(X, N) <= 5` limits N even if no line takes X's option.
- An extreme is reached only by meeting it exactly. So any test whose K equals N reaches `K <= N`, however
  small N is, and `2 * N <= 9` stays untested.
- An option's values and its `as` name imply extremes as other bare names do. `K == 5`, `A[i] <= 5`,
  `len(W[i]) <= 5` and a bound past 128 bits neither imply one nor take one's place, and a bound that a
  circle such as `A < B < A` tightens for ever isn't one.
- Implied extremes are listed in the order that the limits between bare names and fixed numbers first
  name their values, with each value's minimum before its maximum.

### The service
- Contestants may read a published problem's format, comments and all. A hidden test, or an unpublished
  problem, gets 404 for them.
- Rule 6 doesn't cover the server's load. A sample's recheck never queues behind those of tests that
  were hidden when the format changed, but they share processors and a disk.
- A file that replaces a test is hidden, even if the old one wasn't.
- A test's name has up to 100 letters, digits, dots, dashes and underscores, and no dot first. Any other
  gets 404.
- A request has arrived once the server has read all of it and begun on it. Deleting a test whose first
  upload is still being checked gets 404, so it overtakes nothing, and that upload is stored.
- A write that repeats an `idempotency-key` gets its first reply, with the verdict and `only_here` as
  they were then. That's a receipt, and doesn't count against rules 5, 11 and 12.
- `POST /problems` with a malformed body or title gets 400, whatever its key. A repeated one needs the
  current `CLUB_KEY` to get its receipt.
- Only a problem's setters can delete it, even if they started it without the club's current key.
- A setter can put any member on their staff, and a tester can't leave.
- A problem has at most 1,000 tests and 200 staff. A member may start 1,000 problems, and store 20 GiB.
- Accounts can't be deleted.

# Notes

## Open questions
The spec is a short brief. These are the guesses that the owner is likeliest to want changed.
- **Should deleting a test that isn't stored yet stop its first upload?** That deletion gets 404, so it
  overtakes nothing, and the upload is stored once it's checked.
- **Is `N != 1,-2` a comma between two numbers?** It touches a minus sign, and can't be splitting a
  number, so it's allowed.
- **Should a file get back the work that a subtask took before it was missed?** It doesn't, since a check
  could then take 100 times as long. So many costly subtasks that are missed late can still be too much.

## Rules that must always hold
1. A file that breaks one of the format's promises is never accepted, and one that keeps them all is
   never rejected.
2. A rejected file is reported with the line and column of its first fault, even if that's a stray
   space or an oversized number, or is inside a word.
3. A test belongs to exactly those subtasks whose limits it meets.
4. An extreme, written or implied, is reported as untested exactly when no accepted test reaches it.
5. Changing a format rechecks every stored test, and nobody is shown a verdict from the old format.
6. Contestants never see a hidden test, or learn that it's there.
7. Only a problem's setters and testers can change it or its tests.
8. A limit that's judged gets the answer that exact arithmetic gives.
9. While `CLUB_KEY` is set, nobody starts a problem without it. The key is in no reply or log.
10. No condition, sum or extreme ever uses a value from an option that the line didn't take.
11. Words and options change no verdict or extreme of a format that has neither, whether it's stored
    or new, and make no such format a mistake.
12. What a setter is told that a test alone covers is exactly what coverage loses if just that test
    is deleted.
13. Once someone is told that a test is stored or deleted, no upload that arrived earlier undoes it.
14. Once a file has missed a subtask, that subtask uses none of its remaining work, and can't leave it
    undecided.

## Other rules
- A contestant is anyone who is signed in and isn't a setter or a tester of that problem.
- Contestants may read a published problem's format, comments and all.
- A write that repeats an `idempotency-key` gets its first reply, with the verdict and `only_here` as
  they were then. That's a receipt, and doesn't count against rules 5, 12 and 13.
- A request has arrived once the server has read all of it and begun on it.
- `POST /problems` with a malformed body or title gets 400, whatever its key.
- A repeated `POST /problems` needs the current key to get its receipt.
- Setting or changing `CLUB_KEY` does nothing to the problems that are already there. Only
  their setters can delete them.
- A setter can put any member on their staff, and a tester can't leave.
- Rule 6 doesn't cover the server's load. A sample's recheck never queues behind those of tests that
  were hidden when the format changed, but they share processors and a disk.
- An input is only words, and whole numbers that fit in 64 signed bits. A format can't describe
  decimals.
- Lines and columns count from 1. A bad value is reported at its first character, except that `chars`
  is broken at the first character outside its set, and a condition whose last-read part is a `len` or
  a `count` just after that word. The earliest place wins, whichever condition is written first.
- On a line that's short of values, one space after the last isn't stray. The fault is the missing
  value, in the next column.
- A condition that can't be worked out isn't a fault, so a later fault still rejects the file.
- A condition on several values is broken at the one that's read last. If two are broken at the same
  character, or at the end of the same word or list, the one that's written first is reported. A
  word's end comes before its list's, an inner list's before an outer one's, and each of those before
  a stray space in the same column.
- A negative size isn't a condition, so it comes before a stray character in its column.
- A condition on a whole list, such as `connected`, a sum or `A[1] == 0`, is broken just after the
  list's last value, so any other fault in the list comes first. That's so even if `sum(N) <= 10^5`
  was passed many cases earlier.
- `W[1] == "a"` and `len(W[1]) == 3` are broken just after the list too, but `chars(W[K], "a-z")` at
  its character. If K is read after the list, any fault that's found before K is reported instead,
  unless it's on a blank line and K needs no further value.
- If X is an option's value, the length for `permutation(X)` is how many lines take the option. A value
  that's repeated, below 1 or above the repeat's size is at fault itself. Any other that's too large
  breaks it just after the repeat's last value.
- A condition on the whole of an empty list is broken just after the last value before that list. That
  comes before a fault on a blank line between them, but after one in the same column, at the end of
  an earlier line than the list's.
- A blank line inside a repeat is part of that repeat, so its fault comes before a condition on the whole
  repeat, even if an earlier blank line is wrong too.
- A fault on a blank line stands if the check can't go on to the next value, because a size is negative
  or can't be worked out, or the work runs out.
- An empty list takes no space, but its line still needs its LF. A negative size is a fault.
- Division rounds down, so `-7 % 2` is 1. `0^0` is 1.
- A fixed number past 128 bits, such as `10^40`, is allowed wherever a limit's huge power is. Anywhere
  else it's a mistake.
- A fault's message gives a value past 128 bits as "over 10^38" or "under -10^38".
- The digits of a number in a format have to be below 2^63, so the least value is written `-2^63`.
- A chain compares only neighbors, so `A != B != C` lets A equal C.
- A name, even a counter's, is declared once in a format. Only `subtask` changes what a condition
  means, and not being inside a `repeat`.
- A comma that touches two numbers is reported at the first digit of the one before it.
- Two fixed numbers, or two quoted words, on one side of any sign but `!=` are a mistake.
- A quoted word is compared only with a word from the file, so `"a" == "a"`, `len("a")` and
  `distinct(W, "a")` are mistakes.
- In a set, a dash straight after a range is a mistake unless it's last, as in `"a-c-e"`. A first or
  last dash can be one end of a range, as in `"+--"`.
- A tag without quotes is written as a file's number is, so `01`, `-0` and `1_000` are mistakes.
- An option's `as` name has a value on every line of its block. So it can be indexed, be in a later
  line's size, and be mixed with any option's values.
- With the counter `i` of the repeat around its block, an option's `X[i]` is just X.
- If an edge has one end in an option and the other before it, both are judged at the later one.
- A stored format keeps its meaning, even if a comma in it would be refused in a new one.
- Subtasks are independent, so a test may be in several, or none. A limit on an empty list's values is
  met.
- Rejected and undecided files are stored and rechecked, but are in no subtask, and reach no extreme.
- `M <= min(a, b)` declares two maximums, and `max(a, b) <= M` two minimums. Each is judged by
  itself, so `max(X, N) <= 5` limits N even if no line takes X's option.
- A bound that no value can equal, as in `2 * N <= 9`, stays untested.
- `K <= N` is reached by any accepted test in which K equals N, however small N is.
- Implied extremes are listed in the order that the limits between bare names and fixed numbers first
  name their values, with each value's minimum before its maximum.
- `K == 5`, `A[i] <= 5`, `len(W[i]) <= 5` and a bound past 128 bits neither imply an extreme nor take
  one's place.
- A chain through an option's value implies extremes too, and an option's `as` name is a bare name.
- A bound that a circle such as `A < B < A` tightens for ever isn't an extreme.
- A format that was saved before there were implied extremes lists none, and its tests keep their
  verdicts, until it's saved again.
- A subtask's extreme is reached only by a test in that subtask. The main limits are reported once,
  and not for each subtask.
- A file that replaces a test is hidden, even if the old one wasn't.
- A hidden test, or an unpublished problem, gets 404 for a contestant who asks to see it.
- A test's name has up to 100 letters, digits, dots, dashes and underscores, and no dot first.
- A format has at most 64 KiB, 500 bytes on a line, 16 nested repeats, 1,000 conditions, and 100
  subtasks with names of up to 40 characters.
- A check is undecided after a fixed amount of work, which is several seconds' worth, or about nine
  million entries over all of its structural promises, apart from `increasing` and `nondecreasing`.
- A problem has at most 1,000 tests and 200 staff. A member may start 1,000 problems, and store 20 GiB.
- Accounts can't be deleted.

# Reviews

## 2027-01-08, at bdd10ca
A `;` separates a format's lines, and a `/` a file's. Each file ends with LF.

### What was tried
All of this was on the built server, and went as documented, apart from what's listed below.
- About 60 formats by hand: the ends of 64 bits, stray bytes, empty lists, graphs, huge powers, sets of
  characters, options, commas, Hangul, CRLF and the deepest expressions.
- `only_here` against really deleting the test, 540 times, after uploads had raced with new formats.
- A stranger, a contestant, a tester and a dismissed one, repeated writes, odd names, uploads cut
  short, paging, and `CLUB_KEY`.
- Files of up to 32 MiB, 16 at once, a kill during their rechecks, 1,005 racing uploads to a problem
  with 100 subtasks, and data that was saved by the build at 1cd009a.

### Bugs
**1. A number with a comma before its last four digits is silently split in two, if it's in an
expression with a name.** Korean counts in groups of four, so a setter may write a million as `100,0000`.

| Format | File | Without the comma | What the program did |
|-|-|-|-|
| `line N M; M >= 1,0000 * N` | `2 50` | Rejected at 1:3 | Accepted it |
| `line N M; subtask s; M <= 100,0000 / N; end` | `2 50` | In `s` | Accepted it in no subtask |
| `line N M; N <= 10,0000 - M` | `5 5` | Accepted | Rejected it: "expected N <= 0000 - M" |

Each format was saved with 200. The right answer is 422, since NOTES.md makes a comma inside a number a
mistake. `M * N <= 100,0000` and `M <= 1,000,000 / N` do get 422. In the first two rows, neither reply
warns the setter.

### Gaps, for the owner to decide
README.md or NOTES.md allows each of these, but it could hurt a user. Each was seen.
- **Under a format that was saved before there were implied extremes, a needed test looks safe to
  delete.** With `line N K; 1 <= K <= N <= 100` and the tests `1 1`, `100 1` and `100 100`, the last has
  empty lists. Once the same format is saved again, it alone has `K <= 100`. No reply says that a format
  is such an old one. Its old verdicts stay too: with `K^N <= 10^6` in a subtask, a stored `200 2` is
  undecided, while the same bytes are now accepted.
- **A subtask's limits imply no extremes, with the same result.** Add `subtask s; N <= 10; end` to that
  format, with the tests `1 1`, `10 1`, `10 10` and `100 100`. `10 10` has empty lists, though it's the
  only test in `s` whose K is over 1.
- **A valid file can run out of work on subtasks that it has already missed.** A path of 10^6 vertices
  (14 MB), with `simple` and `connected`, is accepted with seven subtasks such as `N <= 10; tree(N, U, V)`,
  and undecided with eight. So is a 4,000 by 4,000 table of numbers with 15 subtasks that each limit N and
  the values. An undecided test counts for nothing in coverage.
- **After an entry that can't be worked out, a promise passes over the rest of its list.** Under
  `line N; line A[N]; line B[N]; distinct(A[B])`, `3/1 2 3/1 1 4` is rejected, but `3/1 2 3/4 1 1` is
  undecided, though it has the same repeat. README.md allows that, while NOTES.md says that "a later fault
  still rejects the file", as it does for a limit.
- **A dash between operators makes a range.** `chars(S, "0-9*+-/()")` accepts `1,2.3`, with no warning.
- **A graph can't be promised over adjacency lists.** `line N; repeat N as i; line K A[K]; end;
  connected(N, i, A)` is saved, but is about each line alone, so it rejects the path `3/1 2/2 1 3/1 2`.
- **`CLUB_KEY` doesn't shut out a stranger who already has a problem.** They could still upload, and
  make a club member a tester, who couldn't leave. Wrong keys aren't slowed either: 2,000 took 0.6 s.
  With no key set, a stranger's ten slow problems held up a recheck for 31 s.
- **Already settled by the owner:** a contestant reads a published format's comments, and an upload that
  repeats its `idempotency-key` is told "accepted" after a new format has rejected the file.

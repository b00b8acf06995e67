# Reviews
The bugs in these two reviews have since been fixed, and so has the gap about subtasks that a file has
already missed. The owner has settled the other gaps as built.

## 2027-01-08, at bdd10ca
A `;` separates a format's lines, and a `/` a file's. Each file ends with LF.

### What was tried
All of this was on the built server, and went as documented, apart from what's listed below.
- About 60 formats by hand: the ends of 64 bits, stray bytes, empty lists, graphs, huge powers, sets of
  characters, options, commas, Hangul, CRLF and the deepest expressions.
- `only_here` against really deleting the test, 540 times, after uploads had raced with new formats.
- A stranger, a contestant, a tester and a dismissed one, repeated writes, odd names, uploads cut
  short, paging, and `CLUB_KEY`.
- Files of up to 32 MiB, 16 at once, a kill during their rechecks, 1,005 racing uploads to a problem
  with 100 subtasks, and data that was saved by the build at 1cd009a.

### Bugs
**1. A number with a comma before its last four digits is silently split in two, if it's in an
expression with a name.** Korean counts in groups of four, so a setter may write a million as `100,0000`.

| Format | File | Without the comma | What the program did |
|-|-|-|-|
| `line N M; M >= 1,0000 * N` | `2 50` | Rejected at 1:3 | Accepted it |
| `line N M; subtask s; M <= 100,0000 / N; end` | `2 50` | In `s` | Accepted it in no subtask |
| `line N M; N <= 10,0000 - M` | `5 5` | Accepted | Rejected it: "expected N <= 0000 - M" |

Each format was saved with 200. The right answer is 422, since NOTES.md makes a comma inside a number a
mistake. `M * N <= 100,0000` and `M <= 1,000,000 / N` do get 422. In the first two rows, neither reply
warns the setter.

### Gaps, for the owner to decide
README.md or NOTES.md allows each of these, but it could hurt a user. Each was seen.
- **Under a format that was saved before there were implied extremes, a needed test looks safe to
  delete.** With `line N K; 1 <= K <= N <= 100` and the tests `1 1`, `100 1` and `100 100`, the last has
  empty lists. Once the same format is saved again, it alone has `K <= 100`. No reply says that a format
  is such an old one. Its old verdicts stay too: with `K^N <= 10^6` in a subtask, a stored `200 2` is
  undecided, while the same bytes are now accepted.
- **A subtask's limits imply no extremes, with the same result.** Add `subtask s; N <= 10; end` to that
  format, with the tests `1 1`, `10 1`, `10 10` and `100 100`. `10 10` has empty lists, though it's the
  only test in `s` whose K is over 1.
- **A valid file can run out of work on subtasks that it has already missed.** A path of 10^6 vertices
  (14 MB), with `simple` and `connected`, is accepted with seven subtasks such as `N <= 10; tree(N, U, V)`,
  and undecided with eight. So is a 4,000 by 4,000 table of numbers with 15 subtasks that each limit N and
  the values. An undecided test counts for nothing in coverage.
- **After an entry that can't be worked out, a promise passes over the rest of its list.** Under
  `line N; line A[N]; line B[N]; distinct(A[B])`, `3/1 2 3/1 1 4` is rejected, but `3/1 2 3/4 1 1` is
  undecided, though it has the same repeat. README.md allows that, while NOTES.md says that "a later fault
  still rejects the file", as it does for a limit.
- **A dash between operators makes a range.** `chars(S, "0-9*+-/()")` accepts `1,2.3`, with no warning.
- **A graph can't be promised over adjacency lists.** `line N; repeat N as i; line K A[K]; end;
  connected(N, i, A)` is saved, but is about each line alone, so it rejects the path `3/1 2/2 1 3/1 2`.
- **`CLUB_KEY` doesn't shut out a stranger who already has a problem.** They could still upload, and
  make a club member a tester, who couldn't leave. Wrong keys aren't slowed either: 2,000 took 0.6 s.
  With no key set, a stranger's ten slow problems held up a recheck for 31 s.
- **Already settled by the owner:** a contestant reads a published format's comments, and an upload that
  repeats its `idempotency-key` is told "accepted" after a new format has rejected the file.

## 2027-01-08, a second review, at 9dd9b75
Formats and files are written as above.

### What was tried
All of this was on the built server, and went as documented, apart from what's listed below.
- The parser, which the slow validator shares: 30,000 drawn limits against Python's parser and
  arithmetic, and 20,000 odd or damaged formats, in search of a panic. About 60 more were tried by hand.
- Changes while an upload is being checked: its tester dismissed, its test unhidden, replaced or
  deleted, and its problem deleted.
- Tests made to defeat hashing, 4 million tiny trees, 6 million different words, and 32 MiB of binary.
- 3 GB of tests in one problem, rechecked, read back and deleted. 20 kills while tests were being
  replaced, failed disk writes, store files cut short, a linked data folder, and two servers on one.
- Odd members' and tests' names, HTTP headers, a key reused for other bytes, and logging out.

### Bugs
**1. An upload that its sender has canceled overwrites the file that they send next.** The format is
`line N M; repeat M; line U V; end; simple(N, U, V); connected(N, U, V)`. wrong.in is a path of
2,000,000 vertices with an extra blank line (30 MB). With `api` as in README.md:

```sh
api -m 0.3 -T wrong.in $PROBLEM/tests/a             # curl gives up after sending it, as on Ctrl-C
printf '2 1\n1 2\n' | api -T - $PROBLEM/tests/a     # 201, accepted
sleep 5; api $PROBLEM/tests/a                       # "bytes":29777799, rejected at 2000001:1
```

The test should be the second file, since it was sent last, and is the only one that the setter was told
is stored. Instead it was lost about a second later, with no warning, five times out of five. If the
first file is valid too, the test stays `accepted`, so the verdict doesn't give the swap away. Likewise,
a test that's deleted with 204 after the canceled upload comes back. The second request has to come while
the first file is still being checked, which took 1 to 3 s for the graphs that were tried.

**2. A fault on a blank line hides an earlier one about a whole list.** This is minor, since the file is
still rejected, and for a real fault.

| Format | File | First fault | What the program reported |
|-|-|-|-|
| `line N M; line A[N]; line B[M]; sum(B) >= 1` | `0 0/ /` | 1:4, `out_of_range` | 2:1, `stray_space` |
| The same | `0 0` | 1:4, `out_of_range` | 2:1, `missing_newline` |
| `line T; repeat T; line N; line P[N - 1]; end; sum(N) <= 3` | `2/3/1 1/1` | 4:2, `out_of_range` | 5:1, `missing_newline` |

NOTES.md puts such a fault just after the last value, and says that the earliest place wins. With its
blank lines mended, each file is indeed rejected at the earlier place. For the last row alone, "any other
fault in the list comes first" could be read as allowing what was reported.

**The first review's bug is still there,** and needs no name in the number's expression.
`line N; N != 1,0000` is saved, accepts `10000`, and rejects `1` and `0`.

### Gaps, for the owner to decide
- **Coverage can say that nothing is untested though a value is never large.** Under
  `line N K; 2 <= N <= 100; 1 <= K <= N - 1`, the tests `2 1` and `100 1` reach every extreme, and
  `100 99` has empty `only_here` lists. With `K < N` in its place, those two leave `K <= 99` untested.
  It's the same with `M <= N * (N - 1) / 2`, and with `K <= len(S)` beside `len(S) == N`.
- **An implied minimum may not be one.** With `1 <= N`, and `1 <= U < V <= N` on a graph's edges,
  `2 <= N` is listed as N's untested minimum, while `1 0` is accepted.
- **A subtask can leave the smallest valid test undecided.** `A[1] < A[2]` in a subtask does that to a
  list of one value, so the test counts for nothing, and `1 <= N` stays untested.
- **A Hangul name can be two tests.** `예제.in` in composed letters, and in the decomposed ones that
  macOS often gives, each got 201. So a corrected file can leave the old one beside it.
- **A `PUT` always replaces the whole thing, and nothing keeps the old one.** A resumed upload
  (`curl -C 4 -T`) stores just the file's tail, `If-None-Match: *` and `If-Match` are ignored, and an
  empty body is saved as the format with 200.

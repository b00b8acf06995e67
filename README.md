# Contest Input Format Checker

This is an HTTP service that checks a programming contest's test files, so that no test breaks its
own problem's promises. A setter describes the problem's input as a *format*, and testers submit files.
The service finds the first fault in each bad file, and sorts the good ones into *subtasks*, which are
the easier tiers with tighter limits. It also reports which *extremes*, or declared minimums and
maximums, no test reaches, and what each test alone covers.

## Checking your first tests

Build the service and start it. It listens on 127.0.0.1:8080, and keeps its data in data/.

```sh
stet build && tmp/main
```

Then run this in another terminal, with curl 7.82 or later. It signs up, starts a problem, saves the
problem's format, submits a good file and a bad one, and asks what is still untested.

```sh
URL=http://127.0.0.1:8080
field() { sed -E "s/.*\"$1\":\"([^\"]*)\".*/\1/"; }
TOKEN=$(curl -s $URL/join --json '{"name":"minji","password":"a long password"}' | field token)
api() { curl -s -w '\n' -H "Authorization: Bearer $TOKEN" "$@"; }
PROBLEM=$URL/problems/$(api $URL/problems --json '{"title":"순열 정렬"}' | field id)

api -T - $PROBLEM/format <<'END'
line N
line P[N]
1 <= N <= 1000
permutation(P)
subtask sorted
  increasing(P)
end
END

printf '1\n1\n' | api -T - $PROBLEM/tests/01.in
printf '3\n2 1 2\n' | api -T - $PROBLEM/tests/02.in
api $PROBLEM/coverage
```

It prints these four replies. The first file is accepted, the second is rejected where it repeats a
value, and no test has the largest N.

```json
{"revision":1}
{"name":"01.in","bytes":4,"is_hidden":true,"verdict":{"status":"accepted","subtasks":["sorted"]},"only_here":{"extremes":[{"limit":"1 <= N","kind":"minimum","of":"N","tests":1}],"subtasks":[{"name":"sorted","tests":1}],"options":[]}}
{"name":"02.in","bytes":8,"is_hidden":true,"verdict":{"status":"rejected","line":2,"column":5,"fault":"broken_promise","message":"expected permutation(P), but 2 appears twice"}}
{"revision":1,"tests":{"accepted":1,"rejected":1,"undecided":0,"pending":0},"subtasks":[{"name":"sorted","tests":1}],"untested":[{"limit":"N <= 1000","kind":"maximum","of":"N","tests":0}],"reached":[{"limit":"1 <= N","kind":"minimum","of":"N","tests":1}],"options":[]}
```

Send a file with `curl -T`, since `-d` drops its line breaks. To run the example again, use `/login` in
place of `/join`.

Set `HOST`, `PORT` and `DATA` to change where the service listens and keeps its data, and `HOSTS` to the
names that it's reached by. **Set `CLUB_KEY` before the service is public,** to a long random text that
only the club knows. Starting a problem then takes that text. Without it, anyone who signs up can start
problems, whose rechecks can hold up the club's. The service won't start if it's set but empty.

## Formats

A format has one statement on each line, and `#` starts a comment. Names may be in Hangul. Some
statements give the file's layout, and the others are conditions on its values.

```
line N M          # 도시와 도로의 수
repeat M
  line U V
end

2 <= N <= 10^5
N - 1 <= M <= 200_000
1 <= U, V <= N
connected(N, U, V)

subtask small
  N <= 1000
end
subtask tree
  tree(N, U, V)
end
```

| Layout | Reads |
|-|-|
| `line N M` | A line of two integers |
| `line K A[K]` | An integer, and then a list of that many on the same line |
| `repeat M` … `end` | The lines inside, M times. Repeats can be nested |
| `A[N as i]`, `repeat M as i` | The same, with a counter that starts at 1 |
| `line S:word W[N]:word` | A word, and then a list of words |
| `choose` … `end` | One line, by whichever of the `line`s inside has its tag |

Files are read strictly. There's one space between values, every line ends with LF, and nothing
follows the last line. A number fits in 64 signed bits, and isn't spelled `+1`, `01` or `-0`.

| Condition | Holds if |
|-|-|
| `1 <= U, V <= N` | It's true of every U and V. The signs are `<=`, `<`, `>=`, `>`, `==` and `!=` |
| `permutation(P)` | The list has each number from 1 to its length |
| `distinct(A)`, `distinct(X, Y)` | No value, or no pair, appears twice |
| `increasing(A)`, `nondecreasing(A)` | It's in that order. For the reverse, write `increasing(-A)` |
| `connected(N, U, V)` | The undirected edges join all of the vertices 1 to N |
| `tree(N, U, V)` | They do so with no cycle |
| `simple(N, U, V)` | They're between vertices 1 to N, with no loop or repeated edge |
| `chars(S, "a-z.#")` | Every character of the word is in that set |

A comma separates values, and never conditions, so `N <= 100, M <= 200` is refused. Several values
can stand between two signs only in a range that starts from a fixed number. Write any other range
on two lines, as in `-N <= X, Y` and `X, Y <= N`.

**A comma that touches a number on each side is a mistake,** whatever their lengths, as in `100,000`,
`1,0000` or `N != 1,2`. Write a long number as `100_000` or `1_0000`. A comma with a space beside it
still separates values, as in `N != 1, 2`. Comments, quotes and names that end in a digit, as in
`max(X1,2)`, aren't affected, and a format that's already stored keeps its meaning.

Sizes, bounds and arguments are expressions, with `+ - * / % ^`, `min(a, b)`, `max(a, b)`, `sum(a)`,
and `K[i]` for an element of a list that has already ended. So `permutation(P + 1)` counts from 0,
and `tree(N, P, i + 1)` checks the parents in `line P[N - 1 as i]`.

Arithmetic is exact, and has 128 bits. **A limit may go past that,** as `K^N <= 10^6` and
`K <= 2^N - 1` do. It's judged as in mathematics, however large its power, so long as:
- just one of its powers passes 128 bits, and
- whatever passes 128 bits goes only into `+`, `-`, `*`, `min` and `max`.

So `2^N % 7 == 1` and `sum(2^A) <= 10^6` leave a large test undecided, and `2^N <= 3^K` may. No
answer is ever guessed.

**A sum or a structural promise covers the innermost list or repeat around its values.** If
`repeat T` holds `line N` and `line A[N]`, then `sum(N)` is over all of the cases, while `sum(A)` and
`distinct(A)` are about each case by itself.

Conditions between `subtask NAME` and `end` decide who is in that subtask, and reject no file. Each
inequality declares an extreme, and an accepted test reaches it by meeting it with nothing to spare.

**Main limits also imply extremes.** `1 <= L < R <= 100` implies `L <= 99` and `2 <= R`, which are
listed after the written ones, with `"implied":true`. They come from following `<=`, `<`, `>=` and `>`
between bare names, other than counters, to a fixed number. A value gets its tightest minimum and
maximum, unless a written one is as tight. An accepted test reaches one by having that value equal to
that number, and no verdict depends on it. A format that an earlier release saved lists them only
once it's saved again.

### Words and grids

A word is one or more characters from `!` to `~`, and a grid is a word inside a repeat.

```
line N M
repeat N
  line G:word
end
len(G) == M
chars(G, ".#SE")
sum(count(G, "S")) == 1
```

- `len(S)`, and `count(S, "aeiou")` for its characters in that set, go wherever a number does. For
  implied extremes, `len(S)` counts as a bare name.
- `==` and `!=` compare a word with another, or with a quoted one, and case matters. `distinct` takes
  words, also in pairs with numbers. `W[i]` works as for numbers. Any other use of a word is refused.
- Quotes hold one or more of a word's characters. The only escapes are `\"` and `\\`, and `#` starts
  no comment there. In a set, `a-z` is a range, and a dash that's first or last is itself.

`chars` is broken at the first character outside its set, as `bad_character`. A condition whose
last-read part is a `len` or a `count` is broken just after that word. A `stray_character`, such as a
tab or a Hangul letter, ends a word, and comes before any condition that's broken in the same column.

### Query lines

```
line N Q
repeat Q
  choose
    line 1 I X as update
    line "sum" L R as ask
  end
end
1 <= I <= N
1 <= L <= R <= N
sum(ask) >= 1
subtask static
  update == 0
end
```

Each `line` in a `choose` is an option, and begins with a tag, which is an integer or a quoted word.
The file's line takes the one whose tag is spelled exactly like its first value. If there's none, the
fault is `unknown_option`.

- The name after `as` is 1 on a line that takes that option, and 0 on one that takes another.
- A condition on an option's other values is judged only on the lines that take it. A sum or a promise
  over the repeat around the block covers just those lines.
- Those values can't be indexed across lines, be in a later line's size, or be mixed with another
  option's or with anything that's read after their line. Their sums are ordinary numbers.
- Coverage lists every option, as in `{"line":5,"tag":"sum","tests":0}`, with its line in the format and
  how many accepted tests take it.

## Routes

All but the first two rows need a token. Whoever starts a problem is its first setter. A problem's
setters and testers are its staff, and everyone else is a contestant, who can see it only once it's
published. A test is hidden until a setter says otherwise.

| Route | Who | What |
|-|-|-|
| `POST /join`, `POST /login` | Anyone | Takes `name` and `password`, and returns a `token` |
| `GET /healthz` | Anyone | Whether the service is up |
| `POST /logout` | Members | Ends the session |
| `POST /problems` | Members | Takes a `title`, and `club_key` if `CLUB_KEY` is set. A missing or wrong key gets 403 |
| `GET /problems`, `GET /published` | Members | The problems that you work on, or all published ones. Pass `next` as `?from=` for more |
| `GET /problems/:id`, `GET …/format` | Staff, contestants | The problem, and its format's text |
| `PATCH /problems/:id` | Setters | Takes `title` or `is_published` |
| `DELETE /problems/:id` | Setters | Deletes a problem that has no tests left |
| `PUT …/format` | Setters | Saves the body as the format, and rechecks every test. A mistake gets 422, with its `line` and `column` |
| `GET …/staff` | Staff | Their names and roles |
| `PUT`, `DELETE …/staff/:name` | Setters | Takes a `role`, which is `setter` or `tester` |
| `PUT`, `DELETE …/tests/:name` | Staff | Checks and stores the body, of up to 32 MiB. A tester can replace or delete only their own hidden tests |
| `PATCH …/tests/:name` | Setters | Takes `is_hidden` |
| `GET …/tests`, `…/tests/:name`, `…/tests/:name/input` | Staff, contestants | Verdicts, `only_here`, and a test's bytes. Contestants get no hidden ones, and no `only_here` |
| `GET …/coverage` | Staff | The `untested` and `reached` extremes, and how many tests each of the `subtasks` and `options` has |

Uploads and deletions of one test take effect in the order that they arrived whole. If a later one
succeeds first, as it may while a large file is being checked, the earlier one changes nothing and
gets 409, as `overtaken`. Hanging up doesn't stop an upload that has arrived.

A verdict's `status` is one of these:
- `accepted`, with its `subtasks`.
- `rejected`, with the `line`, `column`, `fault` and `message` of its first fault.
- `pending`, while it waits for a recheck, or for the problem's first format.
- `undecided`, if the format can't be worked out for this file. It may divide by zero, index outside
  a list, have a negative exponent, pass 128 bits where that isn't allowed, or take too much work.
  The `message` says which. A subtask takes no more work once the file has missed it.

### What a test alone covers

Wherever the staff are shown an accepted test, it has `only_here` beside its `verdict`. That's in the
list, by name, and in the replies to `PUT` and `PATCH`.

```json
"only_here":{
  "extremes":[{"limit":"K <= N","kind":"maximum","of":"K","tests":1}],
  "subtasks":[{"name":"small","tests":1}],
  "options":[]
}
```

It has what coverage would lose if just that test were deleted: the `extremes`, written or implied,
that no other test reaches, the `subtasks` that have no other, and the `options` that no other takes.
Entries are written and ordered as in coverage. Only accepted tests count, so the lists aren't final
while some are pending. Contestants don't get them, since they would give hidden tests away.

**Two tests with empty lists may not both be safe to delete.** They may be the only two that reach
some extreme. So delete one, and read the list again before you delete the next.

## Limits to know about

- **A needed test can have empty `only_here` lists.** Neither a limit such as `K <= N - 1` nor a
  subtask's limits imply extremes, so coverage may not notice that K is never large. `K < N` does imply one.
- **An implied minimum may not be a true one where a list can be empty.** `1 <= U < V <= N` on a graph's
  edges implies `2 <= N`, though a graph with one vertex and no edges is accepted.
- **A graph can't be promised over adjacency lists.** A promise covers just the innermost list, so it
  would be about each vertex's line alone.
- **A subtask can leave a small file undecided.** Its `A[1] < A[2]` does that to a list of one value,
  unless that subtask also has `N >= 2`.
- **Test names are compared byte for byte.** `예제.in` in composed letters, and in the decomposed ones
  that macOS often gives, are two tests.
- **A `PUT` always replaces the whole test or format.** A resumed upload stores just the file's tail.

## What is proved

The proofs are about calls that return, and they take the store and the other libraries on trust.
`stet prove` checks them.

**These hold for the whole check of any file, under any format.**
- An accepted file has no stray space or character. If the format has no words, even as tags, the file
  has no misspelled or oversized number either.
- A rejected file has none of those before the line and column that are reported.
- A broken condition is never what's reported at a stray character.

**These hold for single steps of that check, so long as each is handed the right values.**
- A number that's read is the one that its bytes spell, and any that fits in 64 bits and is properly
  written is read. A bad one is at fault at its first character.
- A place in the file is turned into the right line and column.
- A word is read whole. Its characters in a set are counted right, and the first one outside the set
  is found.
- A line takes only the option whose tag is its whole first value, and is at fault there if none is.
- Arithmetic is exact. It fails only where a step has no answer, or none that fits in 128 bits.
- A limit whose every step has an answer within 128 bits is judged, if the check gets that far.
- A limit that's judged is met just when it's true in mathematics, however large its sides, and
  reached just when there's nothing to spare. It's a fault just when it's false and is outside any
  subtask. One that isn't judged is neither met nor a fault.
- Each of the seven structural promises is found to hold just when its definition does.
- Going by how each condition was judged, an accepted file meets all of the main ones, is in exactly
  the subtasks whose conditions it meets, and is credited with exactly the extremes that it reached there.
- Given a list of accepted verdicts, coverage lists each extreme, subtask and option once, with its number
  of tests. A test's `only_here` is exactly what that coverage loses without it, in the same order.

**These hold for what the service saves and reads.**
- On every route and job, only a problem's setters change it or its staff, or unhide a test. Only its
  staff change its tests, apart from a recheck, which changes just a verdict.
- A changed format gets a later revision, a new verdict is stored only under the current one, and a route
  can read only a verdict that's stored under the current one. But a write that repeats an
  `idempotency-key` gets its first reply again, with the verdict as it was then.
- A test's bytes change only when the test is replaced or deleted, and a deleted test leaves none.
- A test is stored or deleted only under a later arrival number than the one that's remembered for it.
- An extreme is untested exactly when no stored test's current verdict reaches it.
- Someone on the staff who is let in gets every test, and a contestant gets just the unhidden ones. No
  hidden test makes any difference to a contestant's list of tests, to what they're told of one test, or
  to whether and how a download is refused.
- The check of the club's key passes just when no key is set or the very same text is given.

## What is only tested

`stet test --scripts` runs the tests.

**It isn't proved that a file is accepted just when it keeps its format, or that the reported fault is its
first.** That rests on these things, which are only tested.
- A format is read as it's meant, and the right extremes are implied.
- Lines and lists have the declared layout, and words are compared by their spelling.
- Each condition is judged at the right places and on the right values, and its result counts toward
  the verdict. So a broken promise or `chars` outside a subtask rejects the file.
- A limit with a single huge power is judged, unless the check runs out of work.
- Nothing uses a value from an option that wasn't taken, and the options that were are recorded.
- A subtask takes no more work once it's missed, and the others still get all that they need.

The tests compare the checker and the coverage report's extremes with a slow validator, on 4,000 drawn
formats, 6,000 limits with large powers, 6,000 formats with chains of limits, and 2,000 with many blank
lines. That validator shares the parser, which has examples of its own. A second one, written by hand for
one problem, shares nothing. Recording a test's options has only examples.

**These things about the service are only tested too.**
- Valid requests succeed, and handlers send what the proved functions return.
- A test's bytes come back as they were sent, the stored verdict is the checker's for those bytes, and
  rechecks finish despite races and crashes.
- Coverage's numbers and `only_here` count the right verdicts, such as a new file's and not the one that it
  replaced.
- Requests are numbered as they arrive, a number is remembered for as long as it matters, and only a
  successful write to the same test overtakes another.
- A tester can change only their own hidden tests, an unpublished problem is kept to its staff, and no other
  reply hints at a hidden test. Nothing shows that the server's timing can't.
- No route starts a problem without the check of the club's key, the setting is read properly, and the key
  is in no reply, log or file.
- A problem keeps a setter, the quotas hold, and a new format queues at least as many rechecks as there are
  tests. The service also checks these three on every change.

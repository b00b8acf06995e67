# Notes

## Open questions
The spec is a short brief. These are the guesses that the owner is likeliest to want changed.
- **Who is a contestant?** Here it's anyone who is signed in and isn't a setter or a tester of that
  problem. Anyone may sign up, and start a problem of their own.
- **Are numbers always whole?** Here they are, and they fit in 64 signed bits.
- **Where is the fault when no one value is to blame,** as in a graph that isn't connected, or a sum
  that's too large? Here it's at the end of the list or the block that the promise is about.
- **When is a bound that depends on the input reached?** Here `K <= N` is reached by any accepted
  test in which K equals N, however small N is.

## Rules that must always hold
1. A file that breaks one of the format's promises is never accepted, and one that keeps them all is
   never rejected.
2. A rejected file is reported with the line and column of its first fault, even if that's a stray
   space or an oversized number.
3. A test belongs to exactly those subtasks whose limits it meets.
4. A minimum or a maximum is reported as untested exactly when no accepted test reaches it.
5. Changing a format rechecks every stored test, and nobody is shown a verdict from the old format.
6. Contestants never see a hidden test, or learn that it's there.
7. Only a problem's setters and testers can change it or its tests.

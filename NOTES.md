# Notes

## Open questions about the spec
- **When is a step that changes its own operand refused?** In `add(balance[i], balance[j])` only a run can tell whether `i` is `j`. Refusing every such step would rule out transfers and running totals. So a step that names the same place twice is refused when the procedure is built, and any other is refused by the run in which an operand, an index or an argument of a `call` in them really does change.
- **What does "may change" mean for a branch?** It's decided once, when the procedure is built, from the places that are named. Two items of a list count as different only if their indexes always differ: two constants, or one expression plus two different constants. An expression with a `call` doesn't count, since equal functions can give different results.
- **Is the event on the tape?** No. A simulation keeps its events anyway, so it passes the same event to `backward`.

## Rules that must always hold
1. Running forward and then backward restores my state exactly, and leaves the tape as it was, so a tape that began empty ends empty.
2. Swaps, additions and my own invertible steps put nothing on the tape.
3. A branch choice is saved only when the branch may change what its condition reads.
4. A step that I declare invertible is refused if it changes its own operand.
5. A forward run that fails changes neither my state nor the tape.
6. Running forward does what the same handler would do if I wrote it as plain code.

## Other rules
- `add` and `subtract` refuse an F64, since rounding destroys information. Write `set(x, x.plus(y))`.
- `set` always saves, even if its new value would give the old one, as in `set(x, x.plus(1))`.
- A custom step's targets count as each other's operands, so naming one twice is refused when it's built, and so is any run in which two are one cell, even if the step would leave it as it is. A cell may be swapped with itself.
- Ranged and narrow integers, such as `Size` and `u8`, are among the types that a step can't name.
- A record's `where` is tested at each write of a cell, even halfway through a swap, and breaking it panics. So does a panic in the user's own function. Neither is rolled back.
- A while loop has no limit on its passes.

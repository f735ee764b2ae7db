# Notes

## Rules that must always hold
1. Running forward and then backward restores my state exactly, and leaves the tape as it was, so a tape that began empty ends empty.
2. Swaps, additions and my own invertible steps put nothing on the tape.
3. A branch choice is saved only when the branch may change what its condition reads.
4. A step that I declare invertible is refused if it changes its own operand.
5. A forward run that fails changes neither my state nor the tape.
6. Running forward does what the same handler would do if I wrote it as plain code.
7. A swap, a custom step or a move whose targets all lie within one field of a record, at any depth, never shows that record's `where` a half-done step: going forward, going backward, or taking back a run that fails.
8. A move never loses, duplicates or alters an item, and keeps the others in order.
9. Neither a move nor an insertion ever puts its item on the tape.
10. No step copies the list that it changes, and work at a list's end doesn't get slower as the list grows. Nor does a swap, anywhere in the list.
11. After a swap that succeeds, each place holds exactly what the other held, and nothing else has changed.
12. A field that no step names never stops my program from being built or released, except as README.md says.
13. An index saves the same whether I write a constant as one number or as arithmetic on constants.

## Other rules
- An invertible step that names one of its targets in an operand or an index is refused when it's built, and so is a custom step that names one target twice. Otherwise a run is only refused for its operands if one of their values really changes, or if two of a custom step's targets are one cell, even one that stays as it is. So with `i` equal to `j`, `add(items[i], items[j] / 10)` is accepted at 15 and refused at 19, though `add(x, x / 10)` is always refused. `swap(running, queue[running.slot])` is built, since its index only names a field of a target.
- What a step "may change" is decided once, when the procedure is built, from the places that are named. Two items of a list count as different only if their indexes always differ: two constants, or one expression plus two different totals of constants. An expression with a `call` doesn't count, since equal functions can give different results. Writing a cell or swapping a record doesn't change the size of a list that holds it.
- Adding, subtracting, multiplying, dividing or taking a remainder of two constant Ints is printed as its value. If that overflows or divides by zero, it isn't a constant, and is a Fault of the run that reaches it. A `call` is never a constant.
- `set` always saves, even if its new value would give the old one, as in `set(x, x.plus(1))`.
- A step can't name a narrow integer such as `u8`, a type that narrows another by a `where`, such as `Size`, or the items of a slice, and a tuple's parts have no names.
- When a step's targets aren't all within one field of a record, that record's `where` is tested after each write, in the order that the targets are listed, and in the opposite order going backward. A move's two writes are taking the item out and putting it in. A swap of records writes each one whole, so their own `where` never sees a part. The panic that this can cause is an accepted exception to rule 6, since generic code can't edit two fields in one write, and building the record anew would copy its other fields and ask more of the user's types.
- A move's second list is the one that its indexes named before the step, so moving `nodes[0]` into `nodes[1].children` puts it in what was the second node.
- Two types of item, or of record in a swap, are the same only if they're one type in Stet. Records that only have the same fields differ, and so do a list and an array.
- A tuple or a skipped field, at any depth, counts as something that steps can't name, so it stops a list from being changed or a record from being swapped. A list inside an item that holds such things can still be changed.
- The expressions of a new record are worked out in the order that its type declares its fields, after the position. A copy whose index is out of range is only noticed after all of them.
- List steps and swaps go through an item or a record by recursion, so one that's nested deeply enough runs out of stack and panics. 100,000 levels fit.
- A while loop has no limit on its passes. Going backward, it leaves a negative count on the tape. The tape has no check word, so if runs are undone in the wrong order, a loop can take any other entry for its count or its bound.
- Targets of one custom step that differ only in the function of a `call`, as `items[call(f(_, k), [i])]` does for each `k`, are compared pair by pair when it's built, since functions have no order or hash. Pass `k` as an argument instead.
- A step is copied once for each level that it's nested in, so an else-if chain of thousands takes seconds to build. A flat list of `when`s doesn't.
- `for_each` calls its body twice to find an id for its counter, so each level of nested counted loops doubles the time to build the steps: 5 s for 24 levels. `repeat_while` with a counter in the state has no such cost.

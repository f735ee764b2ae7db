# Notes

## Open questions about the spec
None.

## Rules that must always hold
1. Running forward and then backward restores my state exactly, and leaves the tape as it was, so a tape that began empty ends empty.
2. Swaps, additions and my own invertible steps put nothing on the tape.
3. A branch choice is saved only when the branch may change what its condition reads.
4. A step that I declare invertible is refused if it changes its own operand.
5. A forward run that fails changes neither my state nor the tape.
6. Running forward does what the same handler would do if I wrote it as plain code.
7. A swap, a custom step or a move whose targets all lie within one field of a record, at any depth, never shows that record's `where` a half-done step: going forward, going backward, or taking back a run that fails.
8. A move never loses, duplicates or alters an item, and keeps the others in order.
9. Neither a move nor an insertion ever puts its item on the tape.
10. No step copies the list that it changes, and work at a list's end doesn't get slower as the list grows. Nor does a swap, anywhere in the list.
11. After a swap that succeeds, each place holds exactly what the other held, and nothing else has changed.
12. A field that no step names never stops my program from being built or released, except as README.md says.
13. An index saves the same whether I write a constant as one number or as arithmetic on constants.

## Other rules
- An invertible step that names one of its targets in an operand or an index is refused when the procedure is built. Any other is refused by the run in which the value of an operand, an index or an argument of a `call` in them really does change. So with `i` equal to `j`, `add(items[i], items[j] / 10)` is accepted at 15 and refused at 19, though `add(x, x / 10)` is always refused.
- What a step "may change" is decided once, when the procedure is built, from the places that are named. Two items of a list count as different only if their indexes always differ: two constants, or one expression plus two different totals of constants. An expression with a `call` doesn't count, since equal functions can give different results.
- Adding, subtracting, multiplying, dividing or taking a remainder of two constant Ints gives a constant, in what's saved, in what's refused and in how it's printed. One that overflows or divides by zero doesn't, and is a Fault of the run that reaches it. A `call` is never a constant.
- An insertion, a removal or a move may change its lists' sizes and everything inside their items, and nothing else. A swap of two records may change everything inside them, but not the size of a list that holds one. Writing a cell changes no list's size.
- The event isn't on the tape, so `backward` has to be given the same one.
- `add` and `subtract` refuse an F64, since rounding destroys information. Write `set(x, x.plus(y))`.
- `set` always saves, even if its new value would give the old one, as in `set(x, x.plus(1))`.
- A custom step's targets count as each other's operands, so naming one twice is refused when it's built, and so is any run in which two are one cell, even if the step would leave it as it is. A cell or a record may be swapped with itself.
- A step can't name a narrow integer such as `u8`, a type that narrows another by a `where`, such as `Size`, or the items of a slice, and a tuple's parts have no names.
- A step whose targets aren't all within one field of a record tests that record's `where` after each cell, in the order that they're listed, and in the opposite order going backward. So `swap(a, b)` panics under `where a + b == 100`, which is an accepted exception to rule 6. Generic code can't edit two fields in one write, and building the record anew would copy its other fields and ask more of the user's types.
- A move whose lists aren't both within one field of a record is like that swap. The record's `where` is tested once the item is out, and again once it's in.
- So is a swap of two records that aren't both within one field of a record around them. Its `where` is tested once the first place holds the second record, and again at the end. The two records' own `where` only sees them whole.
- Swapping a record with one that lies inside it is an `out_of_range` Fault.
- A swap's index may read a field of one of its own records, as in `swap(running, queue[running.slot])`. The step is built, and only a run that really changes the index is a `changes_own_operand` Fault.
- A move's second list is the one that its indexes named before the step, so moving `nodes[0]` into `nodes[1].children` puts it in what was the second node. Moving an item into itself is an `out_of_range` Fault.
- Two types of item, or of record in a swap, are the same only if they're one type in Stet. Records that only have the same fields differ, and so do a list and an array.
- A list can't be changed if its items hold a tuple, a field that's skipped, or anything else that steps can't name, at any depth. A list inside one of those items still can. The same goes for swapping a record that holds one of those.
- An item, or a record in a swap, can only be or hold an array if that's one of Ints, Bools or F64s. Without std's `arrays`, which isn't in the kit, no other can be built.
- The expressions of a new record are worked out in the order that its type declares its fields, after the position. A copy whose index is out of range is only noticed after all of them.
- Inserting, removing or moving an item, or swapping a record, goes through every value in it, so it takes time in proportion to the item's own size. That's done by recursion, so an item that's nested deeply enough runs out of stack and panics. 100,000 levels fit.
- A step whose finished result breaks a record's `where` panics, even if it also changed its own operand. So does a panic in the user's own function. Neither is rolled back.
- A while loop has no limit on its passes. Going backward, a negative count of passes is a Mismatch, and that entry stays on the tape.
- The tape has no check word, so other mistakes may go unnoticed. If runs are undone in the wrong order, a loop can take another step's entry for its count or its bound, and then undo too little, or go on for years.
- Targets of one custom step that differ only in the function of a `call`, as `items[call(f(_, k), [i])]` does for each `k`, are compared pair by pair when it's built, since functions have no order or hash. Pass `k` as an argument instead.
- A step is copied once for each level that it's nested in, so an else-if chain of thousands takes seconds to build. A flat list of `when`s doesn't.
- `for_each` calls its body twice to find an id for its counter, so each level of nested counted loops doubles the time to build the steps: 5 s for 24 levels. `repeat_while` with a counter in the state has no such cost.

# reversible
This package lets a Stet program undo its own work without keeping copies of its state. It's for a program such as a simulation, which may have to take back millions of events. You build each event's handler from small steps, and the package can then run that handler forward or backward. It saves only the information that a step destroys. An addition saves nothing, since a subtraction undoes it, while an overwrite has to save enough to get the old value back.

## Build a procedure, run it and undo it
Add the package to your project with `stet add DIR sim/reversible`, where DIR is this folder.

1. Declare two records. The *state* is what your handler changes, and the *event* is what it's told, which it can only read.
2. List the handler's *steps*, and give them to `Procedure.new`. That checks them against your records, and gives you a *procedure*, which you can run any number of times.
3. Call `forward` to run the procedure. It puts whatever it has to save on a *tape*, which is a stack of bits that you keep.
4. Call `backward` with the same event to undo that run. It takes those bits off the tape, and restores the state.

This program takes two orders in a shop, and then undoes them both.
```stet
import sim/reversible { Procedure, Tape, add, event, set, state, subtract, when }

data Shop { stock: List<Int>, missed: Int = 0, last_item: Int = 0 }
data Order { item: Int, count: Int }

fn main() {
  stock = state("stock").at(event("item"))
  count = event("count")
  sell = Procedure<Shop, Order>.new([
    when(stock.is_at_least(count), [subtract(stock, count)], otherwise: [add(state("missed"), 1)]),
    set(state("last_item"), event("item")),
  ])

  var shop = Shop { stock: [5, 2] }, tape = Tape.new()
  orders = [Order { item: 1, count: 2 }, Order { item: 1, count: 1 }]

  for order in orders { sell.forward(edit shop, order, edit tape) }
  Console.print("{shop.stock}, {shop.missed} missed, {tape.size_in_bits()} bits")

  for order in reverse orders { sell.backward(edit shop, order, edit tape) }
  Console.print("{shop.stock}, {shop.missed} missed, {tape.size_in_bits()} bits")
}
```
It prints `[5, 0], 1 missed, 10 bits`, and then `[5, 2], 0 missed, 0 bits`.

One tape serves any number of runs and procedures. Undo the runs newest first, and don't change the state in between except by procedures. The tape doesn't hold the events, so you have to give `backward` the one that `forward` had. To forget old history, start a new tape now and then, and drop the oldest.

A larger example, demo/main.stet, is a bank with a random number generator that runs backward. It takes about 100 ns to run or undo an event, and saves 1.4 bytes for each. Build it with `stet build demo/main.stet -o tmp/demo`, and run `tmp/demo 10000000`.

## Steps
A *cell* is one Int, Bool or F64, at any depth in the state. A step's *targets* are the places that it changes, and its *operands* are the values that it works from. So `subtract(stock, count)` has the target `stock` and the operand `count`.

The steps in the table's first two rows are *invertible*, which means that they can be undone from their result and their operands. Such a step mustn't change its own operands, which include the indexes in its targets and the arguments of any `call`. `add` and `subtract` only take Ints, since rounding destroys information. For an F64, write `set(x, x.plus(y))`.

| Step | What it saves |
|-|-|
| `add(target, amount)`, `subtract(target, amount)`, `swap(a, b)`, `toggle(flag)` | Nothing |
| `invertible(targets, operands, forward, backward)`, a *custom step* with two functions of your own on Ints | Nothing |
| `set(target, value)` | A bit for a Bool. For a number, the difference from the old value, in 1 to 70 bits. If it may change its own index, that too |
| `insert(list, position, item)`, `move(list, position, other_list, position)` | A position or a list's index, only if the step may change what it reads. Never the item |
| `remove(list, position)` | The same, and each value in the item and the size of each list in it: a bit for a Bool, and 1 to 70 for a number |
| `sequence(steps)` | Nothing of its own |
| `when(condition, steps, otherwise: steps)` | One bit, only if the steps may change what the condition reads |
| `for_each(start, end, i => steps)` | A bound, only if the steps may change what it reads |
| `repeat_while(condition, steps)` | The number of passes |

## Expressions
An *expression* names a place or works out a value. `state("name")` and `event("name")` name the fields of your two records, and `.field("name")`, `.at(index)` and `.size()` go further into records, lists and arrays. Steps work on the Ints, Bools and F64s that they find there. Fields of other types can be in the state, within the limits below, but can't be named. A record with private fields needs the line `pub Shop is Cells { may read, edit }`.

An expression has `plus`, `minus`, `times`, `divided_by`, `remainder`, `to_float`, `equals`, `differs_from`, `is_below`, `is_at_most`, `is_above`, `is_at_least`, `and_also`, `or_else` and `is_false`. For anything else, `call(function, arguments)` runs your own function on Ints. `constant(value)` makes an expression of a plain value. Arithmetic on constant Ints counts as its value, so `i.plus(constant(8).times(2))` saves and is refused just as `i.plus(16)` is.

## Lists
Three steps change which items a list has: `insert`, `move` and `remove`.
```stet
waiting = state("stations").at(event("station")).field("queue")
job = record([("id", state("next_id")), ("is_urgent", constant(true)), ("route", event("route"))])

arrive = insert(waiting, the_end, job)
pass_on = move(waiting, 0, state("finished"), the_end)
drain = repeat_while(waiting.size().is_above(0), [remove(waiting, the_end)])
```
A position is an Int or `the_end`, which is the last item when taking and after the last when putting, and is never saved. A move's second position is where the item ends up. Every position, index and value is worked out before the step changes anything. A step counts as changing its lists' sizes and everything inside their items, and nothing else.

Items can be Ints, Bools, F64s, arrays of those, and nested records and lists of all of them. A new one is an expression's value, a copy of a record, list or array such as `event("job")`, or a `record` with one of those for each field. A record with private fields that's part of an item needs `pub Job is ListItem { may read, build }` as well as its line for `Cells`.

**An item can't be or hold an array of records, lists or arrays,** such as `[Point; 2]` or `[[Int; 3]; 3]`, since this package can't build one. Those steps are refused, so use a List there. The rest of the state can have any array, and steps can work inside it.

No step copies the list that it changes. It takes time for each value in the item, and for shifting the later items.

## Swapping records
`swap` takes two cells, or two whole records of one type from anywhere in the state.
```stet
take_over = swap(state("machine").field("running"), state("queue").at(event("position")))
```
The records may hold whatever a list's item may, with the same limit on arrays and the same lines for private fields, and their lists may differ in size. The swap saves nothing, and counts as changing everything inside the two. It takes time for each value in them, however long the lists that hold them are. A cell or a record that's swapped with itself stays as it is.

## Failures
`Procedure.new` fails with a `Refusal` in these cases:
- A name or a type is wrong, or a `record` has a field that's missing, unknown or given twice.
- A step writes to the event.
- A while loop can't end, because none of its steps can change its condition.
- An invertible step names its target as an operand, as `add(x, x)` does.
- A step changes a list whose items hold anything that steps can't name or build, such as text, or swaps records that do.
- A step changes an array's size, swaps two bare lists or arrays, or overwrites a whole record.

`forward` fails with a `Fault`, and changes nothing, in these cases:
- An index or a position is out of range, or a step takes from an empty list.
- Arithmetic overflows or divides an Int by zero.
- A step moves an item into itself, or swaps a record with one inside it. Both are `out_of_range`.
- A new record breaks its own `where`.
- An invertible step turns out to change its own operand or index, as `add(items.at(i), items.at(j))` can when `i` is `j`.
- Two targets of a custom step turn out to be one cell, or your backward function doesn't undo your forward one.

`backward` fails with a `Mismatch` if it notices that the state, the event or the tape isn't what `forward` left, as when a while loop finds a negative count of passes, or a list step an impossible position, size or item. It can't always notice, and may have undone part of the run. After such a mistake it may also undo too little, loop for a very long time, or panic in your own function or `where`.

A panic in your own function, or from your record's `where`, isn't rolled back.

## Records with a `where`
If all of a step's targets lie within one field of a record, at any depth, that record's `where` only sees the values before and after the whole step. So you can swap or move the stops of `data Tour { stops: List<Int> } where stops.sum() == 6`. A step whose finished result breaks a `where` panics, even if it also changed its own operand.

Any other record's `where` is tested after each of its cells is written. So `swap(a, b)` panics under `where a + b == 100`, though plain code can swap them, and so does a move from `a` to `b` under `where a.size + b.size == 10`, or a swap of two records under `where a.id != b.id`. Keep such cells, lists or records together in one field, and give the step no target outside it:
```stet
data Units { free: Int, busy: Int }
data Pool { units: Units } where units.free + units.busy == 10
```

## Limits on the state
A state has to own its data, so it can't hold a borrow, a `check` or a `must finish` value. A record with a `secret` field has to skip it, as below, before steps can name its others. Apart from those, these are the only known ways for a field that no step names to stop your program.

**A `unique` or `shared` record whose fields are all `pub` doesn't compile,** if it's in the state or the event, or in their records, tuples, lists or arrays. Stet treats it as any other record, and then refuses to let a package edit its parts. Any one of these gets round that:
- Make one of its fields `pub readonly` or private.
- Hold it in an optional, a Box, a Map, or a private field of a record that has no line for `Cells`.
- Skip the field that holds it, as in `Office is Cells { skip permits }`.

The other three only stop `stet prove` and `stet release`, and only if your program has a claim of its own. Stet then proves a law for each record in your state, which says that changing one cell changes nothing else.

**One record can have up to 150 fields.** That proof takes longer for each. At 175 it fails, and no count in between was tried. On four cores, a first release takes 40 s for 60 Ints, two minutes for 100, and four minutes and 6 GB for 150. Records of other types of field, or with a `where`, were only tried up to 60. For more, group the fields in smaller records: ten records of 30 are released in a minute. A list or an array counts as one field, and a program with no claim builds with 1,000.

**A record's `where` can't read a field that its line for `Cells` skips.** The proof can't see that field. Don't skip it, since steps leave alone what they don't name.

**A field or an item can't be of a function type if your program never stores such a function,** as with a list of hooks that's always empty. Stet's prover can't follow that. Store one, or hold the function in an optional or a private field.

## What's proved, checked and tested
A rule that's *proved* holds for any steps and any values. One that's *checked on each run* is tested by the package as it runs, and a run that would break it fails. One that's *only tested* has held for the inputs that the tests tried.

### The rules that must always hold
These are numbered as they are in NOTES.md. Each says where its own proof stops, and the next section gives the limits that all the proofs share.

1. **Running forward and then backward restores the state and the tape exactly.** This is proved, and so is that `backward` finds no mismatch. For a custom step the proof relies on a check, since each forward run tries your backward function on its result.

2. **Swaps, additions and custom steps put nothing on the tape.** This is proved, for subtractions and toggles too.

3. **A branch's choice is saved only when the branch may change what its condition reads.** This is proved, where "may change" goes by the places that are named, as NOTES.md says. It's also proved that an index without a `call` counts as different from itself plus a plain number other than zero. Beyond that, it's only tested that "may change" isn't needlessly cautious, by comparing it with brute force.

4. **An invertible step is refused if it changes its own operand.** This is checked on each run, unless the step's places can never coincide. It's proved that a step that gets through, checked or not, has changed no operand or index, and that a custom step's targets were different cells. The check of a `call`'s arguments is only tested, and so is the refusal by `Procedure.new`.

5. **A forward run that fails changes neither the state nor the tape.** This is proved for every `Fault`. It doesn't cover a panic.

6. **Running forward does what the same handler would do as plain code.** This is only tested, by comparing random handlers with a plain model. That includes the values that steps write, which item a list step takes, where it puts one, and that a run only fails when it should. The proofs would hold of a package that refused every run.

7. **A record's `where` never sees a step half done within one of its fields.** This is only tested. Swaps, custom steps and moves are run, undone and taken back under rules that a half-done step would break.

8. **A move never loses, duplicates or alters an item, and keeps the others in order.** It's proved that the other items keep their order, and that no other cell changes, nor any size but those of the move's lists. That the moved item arrives the same is proved within a list of lists, for any type of item, and is only tested elsewhere.

9. **Neither a move nor an insertion puts its item on the tape.** It's proved that each adds at most 70 bits for each position or index that it saves, and nothing if it saves none.

10. **No step copies the list that it changes, and neither work at a list's end nor a swap gets slower as the list grows.** This is only tested. Scripts undo five million events on a million accounts, and queue, move, swap and remove a million jobs.

11. **After a swap, each place holds what the other held, and nothing else has changed.** For two records this is proved of every cell and every list's size. That other fields, such as text, are untouched is proved only for one sample type of state, once the two places have been found. For two cells, that each gets the other's value is only tested.

12. **A field that no step names never stops a program from being built or released,** within the limits above. This is only tested, by scripts that release sample programs.

13. **An index saves the same whether a constant is one number or arithmetic on constants.** This is only tested, by comparing random arithmetic with its value.

### Where all the proofs stop
- They're about the steps that `Procedure.new` has compiled. It's proved that compiling loses no step, adds none, and keeps each the same sort, such as an overwrite or a branch. That they say just what you wrote is only tested. So the proofs would still hold if it took a name for the wrong field or exchanged two additions, or if `sequence` left a step out.
- They say nothing of a call that panics or never ends, in either direction. Each run checks that every place it uses is in the state's type, and that every value, item or record that it stores has the right type, and panics if not. That `Procedure.new` rules those panics out is only tested.
- They rest on a law about your types, which says that changing a cell, an item or a record changes nothing else, and can be undone. That's proved for Ints, Bools, F64s, lists and arrays. Records are proved one type at a time, and this package only does that for the samples in proved.stet, some of which have a `where`. To have the round trip proved for your own types and functions, write a function like that file's `run_is_undone` for them.

### Other things that are proved
- A loop's bound, and an index or a position of an overwrite or a list step, follow rule 3 as a choice does. Each is saved exactly when its step may change what it reads, and whatever isn't saved has kept its value.
- An insertion or a removal keeps the other items in order, and changes no other cell, and no size but its list's.
- A bit or a number that's put on the tape comes back the same, and leaves the tape as it was. A bit or a zero takes 1 bit, and no number takes more than 70.
- Nothing but an overflow stops the arithmetic of an addition, a subtraction, a swap or a toggle.

### Other things that are only tested
- A removal's item takes the room on the tape that the table of steps gives.
- Your function in a `call` only gets the arguments that plain code would give it.
- Each `Refusal`, `Fault` and `Mismatch` is reported as "Failures" says.
- `Procedure.new` checks steps that are nested 2,000 deep in a few seconds at most, and a custom step or a branch on 100,000 cells in about a second.

## For the next programmer
A user's steps are kept as *statements*. `Procedure.new` compiles those into *actions*, which say what has to be saved, and a *machine* runs the actions in either direction.

| Where | What it holds |
|-|-|
| The top folder | It has what a user can name. reversible.stet is the interface, with its parts steps.stet and expressions.stet, and problems.stet has the failures. cells.stet, packing.stet and tape.stet have to stay here, since only their own folder and those below it can use their `internal` names. proved.stet has the laws about several calls. |
| planning/ | It compiles statements (syntax.stet) into actions (plan.stet). scope.stet checks names and types, and footprint.stet, with its part crowds.stet, answers "may this change?". |
| running/ | It has machine.stet, with a part for each sort of step. terms.stet works out an expression's value. |
| state/ | It reaches into the user's types. It has the parts of cells.stet and packing.stet, the kinds of cell (words.stet), the names of types, and the storing of several cells as one write (batches.stet). |
| specs/ | It only defines words for claims, and never runs. rewinding.stet says what going backward gives, with a `before_` function for each sort of step. meaning.stet gives an expression's value, and outline.stet says what compiling keeps. |
| proofs/ | It has the longer lemmas. sparing.stet shows why a value that isn't saved stays the same. Stet writes proofs/found/, which has to be committed. |
| tests/, test/, slow/ | They have the tests that see the package as a user does, the scripts that the gate runs, and the one that it doesn't. |

Each step is made in steps.stet and planned by `compile` in planning/plan.stet. The rest of its code is here:

| Step | In running/ | In specs/ and proofs/ |
|-|-|-|
| `set` | overwrites.stet | |
| `add`, `subtract`, `toggle`, `invertible`, and `swap` on cells | updates.stet, changes.stet, operand_checks.stet | specs/updates.stet |
| `swap` on records | record_swaps.stet, operand_checks.stet | specs/record_swaps.stet |
| `insert`, `remove`, `move` | list_steps.stet, list_sites.stet | specs/list_steps.stet, proofs/list_steps.stet |
| `when` | branches.stet | |
| `for_each`, `repeat_while` | loops.stet | |

A change has to pass `stet prove --thorough` and then `stet test --thorough --scripts`. Those don't cover the widest records, whose proofs a small edit can break. So also run `sh slow/wider.sh` from this folder after you change cells.stet, packing.stet, tape.stet, anything in state/, or a word in specs/ that their claims use, and after you move to a new version of Stet. It takes about ten minutes.

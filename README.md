# reversible
Composes reversible steps, branches and loops over your own state into procedures that can run backward. It sees what each step reads and writes, and saves only what the step destroys, so a simulation can undo millions of events without copying its state.

Add it to a project with `stet add DIR sim/reversible`, where DIR is this folder.

```stet
import sim/reversible { Procedure, Tape, add, event, set, state, subtract, when }

data Shop { stock: List<Int>, missed: Int = 0, last_item: Int = 0 }
data Order { item: Int, count: Int }

fn main() {
  stock = state("stock").at(event("item"))
  count = event("count")
  sell = Procedure<Shop, Order>.new([
    when(stock.is_at_least(count), [subtract(stock, count)], otherwise: [add(state("missed"), 1)]),
    set(state("last_item"), event("item")),
  ])

  var shop = Shop { stock: [5, 2] }, tape = Tape.new()
  orders = [Order { item: 1, count: 2 }, Order { item: 1, count: 1 }]

  for order in orders { sell.forward(edit shop, order, edit tape) }
  Console.print("{shop.stock}, {shop.missed} missed, {tape.size_in_bits()} bits")

  for order in reverse orders { sell.backward(edit shop, order, edit tape) }
  Console.print("{shop.stock}, {shop.missed} missed, {tape.size_in_bits()} bits")
}
```
It prints `[5, 0], 1 missed, 10 bits`, and then `[5, 2], 0 missed, 0 bits`.

One tape serves any number of runs and procedures. Undo them newest first, each with its own event, and don't change the state in between except by procedures. To forget old history, start a new tape now and then, and drop the oldest.

demo/main.stet is a bank with a random number generator that runs backward. It takes about 100 ns to run or undo an event, and saves 1.4 bytes for each. Build it with `stet build demo/main.stet -o tmp/demo`, and run `tmp/demo 10000000`.

## Steps
| Step | What it saves |
|-|-|
| `add(target, amount)`, `subtract(target, amount)`, `swap(a, b)`, `toggle(flag)` | Nothing |
| `invertible(targets, operands, forward, backward)`, with two functions of your own on Ints | Nothing |
| `set(target, value)` | A bit for a Bool. For a number, the difference from the old value, in 1 to 70 bits. If it may change its own index, that too |
| `insert(list, position, item)`, `move(list, position, other_list, position)` | A position or a list's index, only if the step may change what it reads. Never the item |
| `remove(list, position)` | The same, and each value in the item and the size of each list in it: a bit for a Bool, and 1 to 70 for a number |
| `sequence(steps)` | Nothing of its own |
| `when(condition, steps, otherwise: steps)` | One bit, only if the steps may change what the condition reads |
| `for_each(start, end, i => steps)` | A bound, only if the steps may change what it reads |
| `repeat_while(condition, steps)` | The number of passes |

## Expressions
The state and the event are your own records. `state("name")` and `event("name")` name their fields, and `.field("name")`, `.at(index)` and `.size()` go further into records, lists and arrays. Steps work on the Ints, Bools and F64s that they find there. Fields of other types can be in the state, within the limits below, but can't be named. A record with private fields needs the line `pub Shop is Cells { may read, edit }`.

An expression has `plus`, `minus`, `times`, `divided_by`, `remainder`, `to_float`, `equals`, `differs_from`, `is_below`, `is_at_most`, `is_above`, `is_at_least`, `and_also`, `or_else` and `is_false`. For anything else, `call(function, arguments)` runs your own function on Ints. `constant(value)` makes an expression of a plain value. Arithmetic on constant Ints counts as its value, so `i.plus(constant(8).times(2))` saves and is refused just as `i.plus(16)` is.

## Lists
```stet
waiting = state("stations").at(event("station")).field("queue")
job = record([("id", state("next_id")), ("is_urgent", constant(true)), ("route", event("route"))])

arrive = insert(waiting, the_end, job)
pass_on = move(waiting, 0, state("finished"), the_end)
drain = repeat_while(waiting.size().is_above(0), [remove(waiting, the_end)])
```
A position is an Int or `the_end`, which is the last item when taking and after the last when putting, and is never saved. A move's second position is where the item ends up. Every position, index and value is worked out before the step changes anything. A step counts as changing its lists' sizes and everything inside their items.

Items can be Ints, Bools, F64s, arrays of those, and nested records and lists of all of them. A new one is an expression's value, a copy of a record, list or array such as `event("job")`, or a `record` with one of those for each field. A record with private fields that's part of an item needs `pub Job is ListItem { may read, build }` as well as its line for `Cells`.

**An item can't be or hold an array of records, lists or arrays,** such as `[Point; 2]` or `[[Int; 3]; 3]`, since this package can't build one. Those steps are refused, so use a List there. The rest of the state can have any array, and steps can work inside it.

No step copies the list that it changes. It takes time for each value in the item, and for shifting the later items.

## Swapping records
```stet
take_over = swap(state("machine").field("running"), state("queue").at(event("position")))
```
`swap` also takes two whole records of one type, from anywhere in the state. They may hold whatever a list's item may, with the same limit on arrays and the same lines for private fields, and their lists may differ in size. It saves nothing, and counts as changing everything inside the two. It takes time for each value in them, however long the lists that hold them are. A record that's swapped with itself stays as it is.

## Failures
- `Procedure.new` fails with a `Refusal` for a wrong name or type, a write to the event, a while loop that can't end, or an invertible step that names its target as an operand, as `add(x, x)` does. It also refuses to change an array's size, or a list whose items hold anything that steps can't name or build, such as text, and a `record` with a field that's missing, unknown or given twice. Nor can you swap records that hold such things, swap two bare lists or arrays, or overwrite a whole record.
- `forward` fails with a `Fault`, and changes nothing, for an index or a position that's out of range, an overflow or a division by zero, taking from an empty list, moving an item into itself, swapping a record with one inside it, or a new record that breaks its own `where`. So it does if an invertible step turns out to change its own operand, as `add(items.at(i), items.at(j))` can when `i` is `j`, if a swap changes one of its own indexes, if two targets of a custom step turn out to be one cell, or if your backward function doesn't undo your forward one.
- `backward` fails with a `Mismatch` if it notices that the state, the event or the tape isn't what `forward` left, as when a while loop finds a negative count of passes, or a list step an impossible position, size or item. It can't always notice, and may have undone part of the run. After such a mistake it may also loop for a very long time, or panic in your own function or `where`.
- A panic in your own function, or from your record's `where`, isn't rolled back.

## Records with a `where`
If all of a step's targets lie within one field of a record, at any depth, that record's `where` only sees the values before and after the whole step. So you can swap or move the stops of `data Tour { stops: List<Int> } where stops.sum() == 6`. A step whose finished result breaks a `where` panics.

Any other record's `where` is tested after each of its cells is written. So `swap(a, b)` panics under `where a + b == 100`, though plain code can swap them, and so does a move from `a` to `b` under `where a.size + b.size == 10`, or a swap of two records under `where a.id != b.id`. Keep such cells, lists or records together in one field, and give the step no target outside it:
```stet
data Units { free: Int, busy: Int }
data Pool { units: Units } where units.free + units.busy == 10
```

## Limits on the state
A state has to own its data, so it can't hold a borrow, a `check` or a `must finish` value. A record with a `secret` field has to skip it, as below, before steps can name its others. Apart from those, these are the only known ways for a field that no step names to stop your program.

**A `unique` or `shared` record whose fields are all `pub` doesn't compile,** if it's in the state or the event, or in their records, tuples, lists or arrays. Stet treats it as any other record, and then refuses to let a package edit its parts. Any one of these gets round that:
- Make one of its fields `pub readonly` or private.
- Hold it in an optional, a Box, a Map, or a private field of a record that has no line for `Cells`.
- Skip the field that holds it, as in `Office is Cells { skip permits }`.

The other three only stop `stet prove` and `stet release`, and only if your program has a claim of its own. Stet then proves this package's law about cells for each record in your state.

**One record can have up to 150 fields.** That proof takes longer for each. At 175 it fails, and no count in between was tried. On four cores, a first release takes 40 s for 60 Ints, two minutes for 100, and four minutes and 6 GB for 150. Records of other types of field, or with a `where`, were only tried up to 60. For more, group the fields in smaller records: ten records of 30 are released in a minute. A list or an array counts as one field, and a program with no claim builds with 1,000.

**A record's `where` can't read a field that its line for `Cells` skips.** The proof can't see that field. Don't skip it, since steps leave alone what they don't name.

**A field or an item can't be of a function type if your program never stores such a function,** as with a list of hooks that's always empty. Stet's prover can't follow that. Store one, or hold the function in an optional or a private field.

## What's proved, checked and tested
**Proved,** for any steps and any values, but not for every type of record. See "Where the proofs stop", below.
- After a forward run that succeeds, `backward` finds no mismatch, and restores the state and the tape exactly. A forward run that fails has changed neither. Both are `run_is_undone`, in proved.stet.
- Compiling your steps loses none and adds none, however many there are and however deep. Each stays the same sort of step, such as an overwrite, a move or a branch.
- Swaps, additions, toggles and custom steps put nothing on the tape.
- After a swap of two records that succeeds, each place holds the values and the lists that the other held. Every cell (an Int, a Bool or an F64) and every list's size outside the two is the same. That other fields, such as text, are untouched is proved only for one sample type of state, once the two places have been found.
- An insertion or a move adds at most 70 bits to the tape for each position or index that it saves, and nothing else.
- An insertion, a removal or a move keeps the other items in order, and changes no other cell, and no size but its lists'. That a moved item arrives the same is proved within a list of lists, for any type of item.
- A choice, a loop's bound, or an index or a position of an overwrite or a list step is saved exactly when its step may change what it reads. Whatever isn't saved has kept its value. "May change" goes by the places that are named, as NOTES.md says. An index without a `call` counts as different from itself plus a plain number other than zero.
- An invertible step that's accepted has changed none of its operands or its targets' indexes, and a custom step's targets were different cells.
- A bit or a number that's put on the tape comes back the same, and leaves the tape exactly as it was. A bit or a zero takes 1 bit, and no number takes more than 70.
- An addition or a subtraction can overflow. Nothing else stops the arithmetic of those, a swap or a toggle.

**Checked on every forward run,** which those proofs rely on:
- A custom step's backward function undoes its forward one. An invertible step whose places might coincide leaves its operands as they were, and such a custom step's targets are different cells. If not, the run is a `Fault`.
- Each path leads to a cell, and each value that's stored or saved is of that cell's kind. An item that's inserted or moved has nothing left over once it's built. A swapped record can be built in its new place, with nothing left over. An array that's built is one of Ints, Bools or F64s. If not, the run panics. That `Procedure.new` rules this out is only tested.

**Where the proofs stop:**
- They're about the steps that `Procedure.new` has compiled. That those say just what you wrote is only tested. So the proofs would still hold if it took a name for the wrong field or exchanged two additions, or if `sequence` left a step out.
- They say nothing of a call that panics or never ends, in either direction.
- They rest on a law about your types: changing a cell, an item or a record changes nothing else, and can be undone. That's proved for Ints, Bools, F64s, lists and arrays. Records are proved one type at a time, and this package only does that for the samples in proved.stet, some of which have a `where`. To have the round trip proved for your own types and functions, write a function like `run_is_undone` for them.

**Only tested:**
- Forward does what plain code would, and only fails when it should. That includes the values that steps write, even in a swap of two cells, and which item a list step takes or puts, and where. The proofs would hold of a package that refused every run. Random handlers on nested Ints, Bools, floats and lists are compared with a plain model, and so is every move and every swap in a small tree, lists of 1,000 steps are run in each kind of branch and loop, and scripts undo five million events on a million accounts, and queue, move, swap and remove a million jobs.
- A `where` never sees a step half done within one field. Random swaps and custom steps are run, undone and taken back under rules that allow only the values before and after, and so are moves and swaps of records under rules that need every item.
- What a removal's item costs on the tape.
- Your functions in a `call` only get the arguments that plain code would give them. A step that changes one of those is refused.
- The rule for which places differ isn't needlessly cautious for constants, or for an index plus any number of constants. What's saved and refused is compared with brute force, for pairs of nested places. Drawn arithmetic on constants is compared with its value, in each part of an index.
- A program is released whatever its state's other fields and rules are, within the limits above. Scripts release samples, and slow/wider.sh has the wide ones that take minutes.
- Each `Refusal`, which `Fault` a run reports, and when `backward` reports a `Mismatch` after a mistake of yours.
- `Procedure.new` checks steps that are nested 2,000 deep in a few seconds at most, and a custom step or a branch on 100,000 cells in about a second.

meaning.stet, frames.stet, batches.stet, splices.stet, swapping.stet, fields.stet, outline.stet and rewinding.stet define the words that the claims use. proofs/sparing.stet shows why a term that isn't saved keeps its value, and proofs/splicing.stet why a list step finds its way back.

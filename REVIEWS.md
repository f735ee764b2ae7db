# Reviews

## 2027-01-08, at 2eac8f3
Two bugs. Neither loses data or restores a wrong state.

### What I tried
All from programs that import the package. These showed nothing wrong:
- 10,000 random handlers, about 80,000 runs, against a plain model of my own. They mix overwrites, additions, swaps, list steps, branches and loops on trees and arrays of records, with indexes that read the state. Each run was undone, or checked to have changed nothing.
- 1,500 more, without loops, undone with the wrong state, event or tape. None panicked.
- Items that hold some 30 types of field, such as optionals, distinct types, and private or skipped fields. Swaps of types that only share a name, or differ in a type argument.
- The highest and lowest Ints as positions and bounds, NaN, empty steps, an event that borrows, one procedure in four tasks, and a tree 100,000 deep.
- Swaps and list steps in queues of 10,000 and 1,000,000 jobs, under a `where`. Only shifting gets slower, and no more than in plain code.

I also built, proved and released importing programs with many shapes of state, and compared ways of writing one index.

### Bugs
**1. A program can't be released if its state has 60 fields and it has any claim of its own.** The input is a new tool that has added the package, with this main.stet. It has no `where`, no list and no swap.
```stet
import sim/reversible { Procedure, Tape, add, state }

pub data S { n: Int = 0, f0: Int = 0, f1: Int = 0 }  // And so on, up to f58.
pub data E { i: Int = 0 }

pub fn twice(number: u8) -> Int {
  claim result >= 0

  Int(number) * 2
}

fn main() {
  var s = S {}, tape = Tape.new()
  p = Procedure<S, E>.new([add(state("n"), 1)])
  p.forward(edit s, E {}, edit tape)
  p.backward(edit s, E {}, edit tape)
  Console.print("{s.n}")
}
```
- Right answer: it's released. README.md gave no limit on fields, the list ticket says that "today's programs work unchanged", and this one is released in seconds with the package as it was before that ticket (f22cca7).
- What it did: `stet prove` gave up after two minutes, and `stet release` ended with "FAILED: 2 claims aren't proved", both of them the package's.
- With 100 fields, `stet prove` fails after five and a half minutes. With 40 it passes in 69 s, against 5 s at f22cca7. Even with no claim, 400 fields take 57 s to build, against 0.8 s.

**2. A choice is saved needlessly if an index's constants are added to each other first.** With `xs = state("xs")`, `i = event("i")` and `width = constant(8)`, run `when(xs.at(i).is_above(0), [add(xs.at(i.plus(width.plus(1))), 1)])` on 1,000 ones, with `i` at 0.
- Right answer: 0 bits, as `i.plus(width).plus(1)` and `i.plus(9)` give. Item `i + (8 + 1)` is never item `i`. SPEC.md saves a choice "only when the branch may change what its condition reads", and README.md says that this isn't needlessly cautious "for an index plus any number of constants".
- What it did: saved 1 bit, and so does `width.plus(1).plus(i)`. A `repeat_while` on `xs[i] > 1` with that body is built too, though it can't end once it has begun, and it's refused with the other spellings.

### Known gaps, for the owner to decide
README.md or NOTES.md gives each of these, and I saw each happen.
1. **A `where` can stop a release.** Take the program above, with a small state that has a list of jobs under `where id >= 0`, the list ticket's own rule. `stet release` fails on a claim inside the package. It passes without the `where`, or without the unrelated claim. Is it acceptable that a user has to give up one or the other?
2. **The ticket's take-over panics under a rule that covers both places.** With `data Press { running: Job, queue: List<Job> } where queue.all(job => job.id != running.id)`, swapping running job 9 with queued job 1 panics with "not a valid Press", though the rule holds before and after. So does a move from `a` to `b` under `where a.size + b.size == 2`. You accepted that limit for two cells. Does it stand for whole records?
3. **A step that changes its own operand can panic before it's refused.** On [5, 2] under `where xs.all(x => x > 0)`, `subtract(xs[i], xs[j])` with both indexes 0 panics on the `where`. Should it be a `changes_own_operand` Fault, which changes nothing?
4. **Undoing with the wrong event can lose an item silently.** Insert 7 into [4, 9] at the event's position 1, and undo that with position 0. It succeeds, and leaves [7, 9]. That follows from your choice to keep the event off the tape.
5. **Swapping a record that's nested a million deep runs out of stack,** and panics.

## 2027-01-08, a second review, at 8816c6e
Three more bugs. None loses data or restores a wrong state. The code hasn't changed since the first review, so its findings stand.

### What I tried
All from programs that import the package, where the first review didn't look. These showed nothing wrong:
- 1,500 random handlers, 18,000 runs, against a plain model of my own. They mix custom steps, a `call` in an index, overwrites, insertions and removals, with arithmetic and comparisons on Ints, floats and Bools. I compared each result bit for bit, and the tape's exact size, except in 143 runs that stored a NaN. Every run was undone, or checked to have changed nothing.
- Steps on arrays of 200,000 records, with and without a `where`, and functions that hold a table of a million Ints. No run got slower with the size.
- A flat list of a million steps, and a sum of 16,000 terms.
- Empty records as items, skipped fields between named ones, a state that holds a Tape or a Procedure, an event that's a variant, and a Procedure that's a constant.
- README.md's example, the demo, one handler called from Python, and README.md's advice to prove the round trip for your own types, which worked for a tree, a queue of jobs and a custom step.

I also released programs with one other type of field each, and timed steps and conditions that name many places.

### Bugs
**1. A program can't be released if its state has one `Size`, `u8` or `Duration` field and it has any claim of its own.** The input is the first review's program, with this state. No step names `c`.
```stet
pub data S { n: Int = 0, c: Size = 0 }
```
- Right answer: it's released, as it is if `c` is an Int, a Text or an F32. README.md says that "fields of other types can be in the state", and only warns of a record with a `where` or with many fields. This has neither. With the package as it was before the ticket that mended swaps (aa5d6f5), all three are released in seconds.
- What it did: `stet release` ended with "FAILED: the claim at deps/sim.reversible/cells.stet:45 isn't proved", for `Cells.store_all<Size>`. `stet prove --thorough` fails too.
- It's the same for a `u64`, an `i32`, an `Int where 0 <= it <= 999`, and a list of Moments or of a `Decimal(2)` type. So a simulation's clock or its money is enough to stop a release. It's released if the state's line for `Cells` skips the `Size`, and a Duration in the event does no harm.

**2. Building one custom step over a large grid takes minutes.** The state is `data S { xs: List<Int>, ys: List<Int> }`, and `flip` reverses its targets. Give `Procedure.new` this one step:
```stet
xs = List.filled_by(100_000, k => state("xs").at(k))
step = invertible(xs, [], flip, flip)
```
- Right answer: a second or so. Listing the cells is the only way to give a whole list to your own function, README.md and NOTES.md give no limit on targets, and 100,000 additions to those same cells are built in 0.15 s.
- What it did: took 205 s, and then ran and undid the step in 9 ms. A grid of 256 by 256 takes 72 s, and 10,000 cells take 1.5 s.
- A wide branch is slow in the same way. With `ys` made like `xs`, and a `total` that sums its arguments, `when(call(total, xs).is_above(0), ys.map(y => add(y, 1)))` takes 93 s to build.

**3. A state can't hold a `unique` or `shared` record whose fields are all `pub`, though no step names it.** The input is `Procedure<S, E>.new([add(state("n"), 1)])`, with:
```stet
unique type Permit { pub number: Int }
data S { n: Int, permits: List<Permit> = [] }
```
- Right answer: it adds 1 to `n`, as it does if `number` is private or `pub readonly`, since "fields of other types can be in the state".
- What it did: the program doesn't compile, with "`Permit` can't be built or changed by its parts". It does if the state's line for `Cells` skips the field, but README.md doesn't say so.

### Known gaps, for the owner to decide
One more that NOTES.md gives, and that I saw happen.
1. **Undoing runs in the wrong order can still succeed, with a wrong state.** From x = 0 and y = 500, run "while x < 3, add 1 to x", then set y to 0, and undo the loop first. It reports success, and leaves x at -497. That's the mistake that your mending ticket reported, but with y going down instead of up, so only one of the two is caught. It follows from your choice to give the tape no check word. Does that stand?

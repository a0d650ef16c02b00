# envplan

When a nested function uses variables from the functions around it, a compiler has to store them where that function can reach them. envplan decides how. You give it a description of the functions and their variables. It prints a plan, which says where each variable goes, how each function reaches it, and how many bytes a run would allocate.

The plan and this page use these words:
- A function *captures* the outside variables that it, or a function inside it, reads or assigns. The function that declares a variable is its *owner*.
- A function's *outside callees* are the functions outside it that it, or one inside it, calls. It *needs* what it captures and all that its outside callees need.
- A function *escapes* if it may outlive the call that created it, as a callback often does.
- A *record* is a piece of memory with a *slot* for each variable or pointer in it. Each record is either an environment or a cell, and the function that builds it is its *maker*.
- An *environment* is the record that a function is handed when it's called, through which it reaches all that it needs. Several functions may share one, and they are its *users*.
- A *cell* is a record that stores variables in one place, so that environments can point to them instead of each having a copy.

## Planning a description

This description is examples/counter.txt. It says that `make_counter` is called 10 times in a run, has variables of 8 and 4 bytes, and creates two functions that escape.

    fn make_counter calls 10 {
      var count 8
      var step 4
      fn next calls 500 escapes {
        reads step
        assigns count
      }
      fn peek calls 20 escapes {
        reads count
      }
    }

To build the program and plan that description, run these commands in the project's top folder.

    stet build -o tmp/envplan
    tmp/envplan examples/counter.txt

The second one prints this plan.

    variables
      make_counter.count: 8 bytes, changing, boxed in cell1
      make_counter.step: 4 bytes, constant, copied

    layouts
      cell1: 8 bytes on the heap, made by make_counter
        +0 make_counter.count
      env1: 16 bytes on the heap, made by make_counter
        +0 pointer to cell1
        +8 copy of make_counter.step

    paths
      make_counter: no environment
        make_counter.count at cell1+0
        make_counter.step is local
      next: uses env1
        make_counter.count at [env+0]+0
        make_counter.step at env+8
      peek: uses cell1
        make_counter.count at env+0

    estimate
      cell1: 10 x 16 = 160 bytes
      env1: 10 x 24 = 240 bytes
      heap bytes: 400
      heap allocations: 20
      stack bytes: 0
      extra loads: 500

Since `count` changes and both functions capture it, it goes in a cell. The environment of `next` has a pointer to that cell and a copy of `step`. `peek` needs nothing but the cell, so it uses the cell as its environment. There are more descriptions in examples/, each beside its plan. For direct calls, start with parser.txt.

The program reads standard input if you name no file, or name `-`. It has two options:
- `--load-cost BYTES` says how many allocated bytes are as bad as one extra load of a pointer. The default is 4, and a higher cost favors copies over cells.
- `--by-value` passes an environment of 8 bytes or fewer *by value*: its bytes take the place of a pointer to it, so it needs no allocation.

It exits with 1 for a mistake in the description, 2 for a wrong option or unreadable input, and 3 if output was lost.

### Writing a description

There's one statement on each line, with spaces between its words. `#` begins a comment, which ends with its line. A line ends at a line feed (LF), a carriage return (CR), or a CR followed by an LF. One description may mix all three, and its last line needs no end.

| Statement | Meaning |
|-|-|
| `fn NAME [calls COUNT] [escapes] {` | This begins a function, which `}` ends. No two have the same name, and none is named `escapes`. No other word is reserved. COUNT is its calls in a whole run, 1 by default. `escapes` marks it as escaping. |
| `var NAME BYTES` | This declares a variable. From this line to the end of its function, it hides any outer one of that name. |
| `reads NAME...` | The function reads these variables. |
| `assigns NAME...` | The function changes them, and may read them too. A variable that nothing assigns is constant. |
| `calls NAME...` | The function calls these functions directly. It may name any function at the top, its own children, or a child of any function around it, including itself and those written later. Variables never hide functions, repeats change nothing, and call counts stay as written. |

The program trusts the description, and **gives no warning of these two slips:**
- **A missing `escapes` makes the plan unsafe.** You have to mark a function that an escaping one keeps in a variable, or its environment stays in a frame that has finished. A helper needs no mark just for being called by an escaping function.
- **A `var` only counts from its own line.** Above that line, the name still means any outer variable. So a compiler for a language that hoists variables has to write them first in their function.

Only the first mistake in a description is reported, with its line, and then no plan is printed. A callee that doesn't exist or is out of reach is reported only if there's no other kind of mistake.

### Reading a plan

`variables` says what was decided for each variable. One that's *not captured* stays a local. So does a constant that's *copied* into environments. A variable in a cell is *boxed* if the cell is on the heap, and otherwise *lent from the frame*. A changing variable with no cell is *moved into* the one environment that holds it.

`layouts` gives the offset of each slot in each record. Each call of a function gives its variables their first values, and builds the records that it makes, once, in the order printed. So if a variable only gets its value after a function that captures it is created, the description has to list it under `assigns`.

`paths` gives the address of each variable that a function captures or declares, even one that it only passes on to a function inside it. `env` is the record that the function uses, and brackets load a pointer, so `[env+8]+0` is offset 0 of the record that `env+8` points to. No path goes through more than one pointer.

After a function's variables comes a line for each function that it calls itself, in the order of their `fn` lines, such as `calls peek with [env+8]`. The last word is the environment to hand over, and is the first of these that fits:
- `nothing`, if the callee has none
- `env`, if it's the caller's own
- a record's name, such as `env2` or `cell1`, if the caller makes it
- `[env+8]`, the pointer at that offset

`estimate` multiplies each record's bytes by the calls of its maker, and adds up a whole run. A heap allocation has an 8-byte header. Frames aren't counted, so a cell that's lent from one is free. A call makes one *extra load* for each pointer that it reads or assigns through or hands over, however often it does.

## What's proved, checked and tested

In short, every plan is checked for safety before it's printed, by a check that is itself proved. The estimate is proved to be exact. That a plan is cheap is only tested.

All the proofs share these gaps:
- They start from the parsed description, and end at the plan and its estimate. Reading the options and statements, and printing the text, are only tested, apart from finding where a line ends.
- They trust the description, and don't know what a variable holds. If an `escapes`, an `assigns` or a `calls` is missing, the plan may be unsafe, with no warning.
- They know a record only by its name in the plan, such as `env1`, though each call of its maker builds a new one. That a function gets the one from the right call, as in a recursion, is only tested.
- They don't show that every description gets a plan, since the program could stop with a panic.

### What's proved for every input

- A line is cut at its first CR or LF, and exactly one line end is skipped after it. Counting the lines and dropping their comments are only tested.
- The planner finds exactly the variables that each function captures.
- The planner never takes a function to need a variable that it doesn't. That it finds all that a function needs through its callees is only tested.
- Packing a record drops none of its variables or pointers, and adds none. A record's slots are aligned, lie inside it and never overlap.
- The estimate is exactly what the plan's records, paths and call counts add up to: each record's bytes, and all four totals. src/costs.stet defines them. A total beyond 2^127, which would take billions of slots, would stop the program and not wrap.
- With `--by-value`, a record is by value exactly if it has 8 bytes or fewer, isn't a cell, and has no variable moved into it. The option changes nothing else in the plan, raises no total, and leaves the extra loads the same. Without it, no record is by value. src/savings.stet defines the comparison.

### What's checked on every run

The check is proved to pass only plans that keep these rules, which src/guarantees.stet defines, and it's proved that only such a plan is given to the printer. A plan that failed it would be a bug, and would stop the program. In these rules, an environment's value counts as a pointer to it.
- Every outside variable that a function captures has exactly one path, which leads to it.
- Every direct call hands over the record that its callee uses, or nothing if that has none.
- A variable's owner has the right path to it. Either the variable is a local, and records hold only copies of it, or it's stored once, in a record that its owner makes. A variable that nothing captures is a local.
- Every path to a changing variable ends at the storage that its owner uses.
- No chain of pointers from a function's environment leads to a stack frame that the function can outlive.
- No such chain leads to a variable that the function doesn't need.
- Each slot has its variable's size, or 8 bytes for a pointer.
- A record that's by value is an environment of 8 bytes or fewer, no variable is stored in it, and no path takes its value for an address.
- The plan can be built. A function's creator has its environment, a record's maker has the values and pointers that go in it, and a record comes after those that it points to. Only constants are copied, and a cell holds no copies or pointers.

From those rules alone, src/consequences.stet proves a few more. For example, variables in a record never overlap at their real sizes, and neither an escaping function nor one inside it reaches the frame of a function around the escaping one.

### What's only tested

- **The description is read correctly.** On random descriptions, the parser is compared with a slow reader that shares no code with it.
- **The planner's plans always pass the check.** That's tried on random programs, and on 132,096 small ones that cover each way to nest three functions in a fourth.
- **The printed text is right.** A toy machine runs random programs from their printed plans, with and without `--by-value`. It also runs damaged plans that still pass the check, to test that the check asks enough.
- **The plan follows the rules under "How it decides".** Bundling is tested on examples, and sharing, pointers, order and the heap on random programs too.
- **The plan is cheap.** The check would pass a plan that boxed every captured variable. So on small programs, tests try every other way to copy or box the same bundles, and for children to share with their parents.
- **Time and memory grow as described below.** The scripts in test/ try large descriptions. Those that measure memory are skipped without GNU time.

A plan isn't always the cheapest there is, since another bundling or sharing may take fewer bytes. Another sharing may even take fewer allocations, in three cases that the tests leave out: if it changes the bundles, if it keeps another helper off the heap, or if it changes the boxing of a constant that's used by functions that can't share.

## How it decides

1. **It decides who shares.** Siblings that need exactly the same variables share an environment. So do a parent and its child, unless that would take more heap allocations. That counts the environments of all the functions that could share with them, and a cell for variables that only those need, but no other cell. Children keep apart from their parent if their environment has to point to a sibling's.
2. **It bundles the variables.** An environment holds what any of its users captures. Variables that exactly the same environments hold are kept together as a *bundle*, since whoever needs one needs them all.
3. **It copies or boxes each bundle.** A bundle goes into each of its environments, or into one cell that they point to, whichever costs less. It has to be a cell if a variable changes and several environments hold it. A function that needs only one cell uses that as its environment.
4. **It adds pointers for the callees.** An environment also points to the environment of each of its users' outside callees, but never to itself or twice to one record. Those pointers follow the other slots that are aligned to 8, in the order that their records are printed. An environment that would hold just one pointer isn't made, and its users use the record that it would point to.

A record that isn't by value is on the heap exactly if an escaping function can reach it, by any chain of pointers and environments' values.

The cost in step 3 is the bytes allocated, padding aside, plus `--load-cost` bytes for each extra load. With `--load-cost 0`, only bytes count. The estimate does include padding, so a choice that costs less can still print more bytes. If 17 escaping functions each need a word of their own and the same 9-byte constant, copies are chosen and take 544 bytes, where a cell would take 432.

Cells are printed first. Environments follow in the order of their first users, except that those which one points to are moved up in front of it, in that same order. An environment's first user is the first function, in the order of the `fn` lines, that the plan says uses it, even in place of a lone pointer.

Pointers take 8 bytes, and records are whole 8-byte words, of which only the last is padded. A variable is aligned to the largest of 8, 4, 2 and 1 that divides its size.

### What sharing can cost

Sharing counts only the allocations that step 1 names, with no search over the whole program, and puts them before bytes. That can cost a lot:
- **One call more or fewer can take a plan from about 1,000 allocations to about 21,000.** Say that `top` has 1,000 calls and 20 constants of 64 bytes. Inside it is `f`, inside that an escaping `g`, and inside that a function to read each constant. If `f` has 1,000 calls, the plan takes 1,000 allocations. If it has 999, `g` keeps apart to save one, every constant is boxed, and the plan takes 20,999. One call more can do the same, if sharing then takes 20 helpers to the heap.
- **Saving one allocation can take 200 times the heap bytes.** The plan for examples/costly_sharing.txt takes 1,000 allocations and 4,112,000 heap bytes, where a cell for the counter alone would take 1,001 and 20,112.

### Direct calls

These choices are also made with no search over the whole program:
- **A helper is weighed as if it escaped** whenever an environment on the heap points to its own, even if that one is only there for a sibling or a child of the caller.
- **Sharing doesn't count other helpers.** When a parent's environment moves to the heap for a child, the environments that it points to go too. They're only counted if they could share with it. So sharing can take more allocations in all than keeping apart would.
- **Sharing can change the bundles,** since functions that need the same variables may capture different ones. That isn't weighed.
- **Children that only call cost nothing apart,** if they capture nothing and their outside callees could all share one environment, since they'd just use that.
- **Children that call a sibling with fewer needs keep apart** from their parent, even if that sibling turns out to use a cell. A sibling that needs nothing doesn't count.
- **Copying or boxing counts the callers too.** If a cell would take the place of callees' environments, a caller needs just one pointer and one load for all of them and its own use of the cell.

### Environments by value

Whoever would hold or be handed a pointer to an environment that's by value gets its bytes in that word. It's neither on the heap nor on the stack, even if an escaping function reaches it. A slot that holds one takes 8 bytes, and is printed as `value of env1`. Paths and `calls` lines read as usual, but for its users `env` stands for the word itself, so `env+4` is offset 4 in that word. Such an environment adds nothing to the heap bytes, heap allocations or stack bytes, and extra loads are counted as if its value were a pointer.

Two kinds of record stay where they are, however small. One is a cell, even if a function uses it as its environment. The other is an environment that a changing variable is moved into, even one of 0 bytes. By value, the variable's owner and each call of its users would have their own copy, and would miss each other's assignments.

Sharing, bundling and boxing are decided as they are without the option, and don't weigh this saving. So a constant of one word may still be boxed, where copies by value would have cost less. There are examples in examples/by_value/.

## Time and memory

Over a few dozen variables, time and memory grow about in step with the input and the output, however the functions nest and call each other. The output itself can be far larger than the input, as in a deep nest where each level's environment points to the helpers of all the levels above it.

| Description | Seconds | MB |
|-|-:|-:|
| 300,000 helpers over 50 variables, half of which call five at random | 3 | 140 |
| A ring of 100,000 helpers over 17 variables, which each call another of their own | 1.2 | 140 |
| A nest of 20,000 steps over 17 variables, which each call a different helper | 0.2 | 30 |
| 30,000 helpers with a variable each, which each call five and all reach each other | 0.3 | 25 |
| 10,000 helpers with a variable each, which each call the one before | 0.2 | 35 |
| The same, if each calls the 20 before | 0.5 | 50 |

One limit remains with more variables. Each function's needs are worked out, though they aren't printed. Variables are taken in blocks of 64, in the order of their declarations, and a function takes 16 bytes or so for each block that it needs any of. Each call takes a step for each of its callee's blocks. So three shapes grow with the square of their size:
- In a chain whose helpers each add a variable of their own, 30,000 helpers take 1.6 seconds and 270 MB, and 60,000 take 7 seconds and 1 GB. It's worse if other variables are declared between theirs, since that takes more blocks.
- Helpers with a variable each that all reach each other grow that way only in time, since a cycle keeps one set of needs. A cycle of 300,000 takes 6 seconds.
- If a nest's innermost function calls as many helpers as there are levels, each with a variable of its own, each level takes a step for each variable. So 20,000 levels take 9 seconds and 180 MB.

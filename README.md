# envplan

Lays out the captured variables of nested functions. It decides what to copy, what needs a shared cell and which environments can be shared, and prints the layouts, an access path for every variable, the environment for every direct call and the bytes that a run would allocate.

    stet build -o tmp/envplan
    tmp/envplan examples/server.txt
    tmp/envplan --load-cost 1000 < examples/server.txt
    tmp/envplan --by-value examples/by_value/open.txt

It exits with 1 for a mistake in the description, 2 for a wrong option or unreadable input, and 3 if output was lost.

## The description

    fn serve calls 10 {
      var config 256
      var hits 8
      var port 2
      fn handle calls 5000 escapes {
        var request 64
        var id 4
        reads port
        assigns hits
        fn each_header calls 40000 {
          reads request
        }
        fn on_done calls 4900 escapes {
          reads config id
        }
        fn on_error calls 100 escapes {
          reads config id
        }
      }
      fn stats calls 20 escapes {
        reads hits
      }
    }

There's one statement on each line, with spaces between its words. `#` begins a comment, which ends with its line. A line ends at a line feed (LF), a carriage return (CR), or a CR followed by an LF. One description may mix all three, and its last line needs no end.

| Statement | Meaning |
|-|-|
| `fn NAME [calls COUNT] [escapes] {` | Begins a function, which `}` ends. No two have the same name, and none is named `escapes`. No other word is reserved. COUNT is its calls in a whole run, 1 by default. `escapes` says that it may outlive the call that created it, as it does if an escaping function keeps it in a variable. |
| `var NAME BYTES` | Declares a variable. From this line to the end of its function, it hides any outer one of that name. |
| `reads NAME...` | The function reads these variables. |
| `assigns NAME...` | The function changes them, and may read them too. A variable that nothing assigns is constant. |
| `calls NAME...` | The function calls these functions directly. It may name any function at the top, its own children, or a child of any function around it, including itself and those written later. Variables never hide functions, repeats change nothing, and call counts stay as written. |

A `var` counts from its own line. Above that line, the name still means any outer variable, with no warning. So a compiler for a language that hoists variables has to write them first in their function.

Only the first mistake in a description is reported, with its line, and then no plan is printed. A callee that doesn't exist or is out of reach is reported only if there's no other kind of mistake. A helper needs no `escapes` for being called by an escaping function. One that's kept in a variable still does.

## The plan

    variables
      serve.config: 256 bytes, constant, boxed in cell1
      serve.hits: 8 bytes, changing, boxed in cell2
      serve.port: 2 bytes, constant, copied
      handle.request: 64 bytes, constant, lent from the frame in cell3
      handle.id: 4 bytes, constant, copied

    layouts
      cell1: 256 bytes on the heap, made by serve
        +0 serve.config
      cell2: 8 bytes on the heap, made by serve
        +0 serve.hits
      cell3: 64 bytes on the stack, made by handle
        +0 handle.request
      env1: 24 bytes on the heap, made by serve
        +0 pointer to cell1
        +8 pointer to cell2
        +16 copy of serve.port
      env2: 16 bytes on the heap, made by handle
        +0 pointer to cell1
        +8 copy of handle.id

    paths
      serve: no environment
        serve.config at cell1+0
        serve.hits at cell2+0
        serve.port is local
      handle: uses env1
        serve.config at [env+0]+0
        serve.hits at [env+8]+0
        serve.port at env+16
        handle.request at cell3+0
        handle.id is local
      each_header: uses cell3
        handle.request at env+0
      on_done: uses env2
        serve.config at [env+0]+0
        handle.id at env+8
      on_error: uses env2
        serve.config at [env+0]+0
        handle.id at env+8
      stats: uses cell2
        serve.hits at env+0

    estimate
      cell1: 10 x 264 = 2640 bytes
      cell2: 10 x 16 = 160 bytes
      cell3: 5000 x 0 = 0 bytes
      env1: 10 x 32 = 320 bytes
      env2: 5000 x 24 = 120000 bytes
      heap bytes: 123120
      heap allocations: 5030
      stack bytes: 0
      extra loads: 10000

Each call of a function gives its variables their first values, and builds the records that it makes, once, in the order printed. So if a variable only gets its value after a closure is created, the description has to list it under `assigns`.

A path is an address. `env` is the record that the function uses, and brackets load a pointer, so `[env+8]+0` is offset 0 of the record that `env+8` points to. No path goes through more than one pointer. A function also has paths for what it only passes on, as `handle` does for `config`.

After a function's variables comes a line for each function that it calls itself, in the order of their `fn` lines, such as `calls peek with [env+8]`. The last word is the environment to hand over, and is the first of these that fits:
- `nothing`, if the callee has none
- `env`, if it's the caller's own
- a record's name, such as `env2` or `cell1`, if the caller makes it
- `[env+8]`, the pointer at that offset

examples/ has descriptions with direct calls, each beside its plan. Start with parser.txt.

### Environments by value

With `--by-value`, an environment of 8 bytes or fewer is *by value*: whoever would hold a pointer to it, or be handed one, gets its bytes in that word. It's neither on the heap nor on the stack, even if an escaping function reaches it.

    layouts
      env1: 8 bytes by value, made by open
        +0 copy of open.log
      env2: 24 bytes on the heap, made by open
        +0 copy of open.name
        +16 value of env1

A `value of` slot takes 8 bytes, and holds the environment's bytes and not their address. Paths and `calls` lines read as usual, but for its users `env` stands for the word itself, so `env+4` is offset 4 in that word. Such an environment adds nothing to the heap bytes, heap allocations or stack bytes, and extra loads are counted as if its value were a pointer.

Two kinds of record stay where they are, however small:
- A cell, even if a function uses it as its environment.
- An environment that a changing variable is *moved into*, even one of 0 bytes. By value, the variable's owner and each call of its users would have their own copy, and would miss each other's assignments.

Sharing, bundling and boxing are decided as they are without the option, and don't weigh this saving. So a constant of one word may still be boxed, where copies by value would have cost less. Records keep their names, order and offsets, and every other record stays where it was. examples/by_value/ has more plans.

## How it decides

A function *captures* the outside variables that it, or a function inside it, reads or assigns, and has paths to just those and its own. Its *outside callees* are the functions outside it that it, or one inside it, calls. It *needs* what it captures and all that its outside callees need, through chains and cycles.

1. **Sharing.** Siblings that need exactly the same variables share an environment. So do a parent and its child, unless that would take more heap allocations. That counts the environments of all the functions that could share with them, and a cell for variables that only those need, but no other cell. Children keep apart from their parent if their environment has to point to a sibling's.
2. **Bundling.** An environment holds what any of its users captures. Variables that exactly the same environments hold are kept together, since whoever needs one needs them all.
3. **Copying or boxing.** A bundle goes into each of its environments, or into one cell that they point to, whichever costs less. It has to be a cell if a variable changes and several environments hold it. The cell is *boxed* if it's on the heap, and otherwise *lent from the frame*. A function that needs only one cell uses that as its environment. A changing variable with no cell is *moved into* its one environment.
4. **Pointing to callees.** An environment also points to the environment of each of its users' outside callees, but never to itself or twice to one record. Those pointers follow the other slots that are aligned to 8, in the order that their records are printed. An environment that would hold just one pointer isn't made, and its users use the record that it would point to.

A record that isn't by value is on the heap exactly if an escaping function can reach it, by any chain of pointers and environments' values.

The cost is the bytes allocated, padding aside, plus `--load-cost` bytes (4 by default) for each extra load. A call makes one extra load for each pointer that it reads or assigns through or hands over, however often it does. With `--load-cost 0`, only bytes count. The estimate does include padding, so a choice that costs less can still print more bytes. If 17 closures each need a word of their own and the same 9-byte constant, copies are chosen and take 544 bytes, where a cell would take 432.

Pointers take 8 bytes, records are whole 8-byte words, and a heap allocation has an 8-byte header. A variable is aligned to the largest of 8, 4, 2 and 1 that divides its size. Frames aren't counted, so a cell that's lent from one is free.

Sharing counts only the allocations that step 1 names, with no search over the whole program, and puts them before bytes. That can cost a lot:
- **One call more or fewer can take a plan from about 1,000 allocations to about 21,000.** Say that `top` has 1,000 calls and 20 constants of 64 bytes. Inside it is `f`, inside that an escaping `g`, and inside that a function to read each constant. If `f` has 1,000 calls, the plan takes 1,000 allocations. If it has 999, `g` keeps apart to save one, every constant is boxed, and the plan takes 20,999. One call more can do the same, if sharing then takes 20 helpers to the heap.
- **Saving one allocation can take 200 times the heap bytes.** Say that `top` has 1,000 calls, a constant of 4,096 bytes and a counter. Its child is called once, and creates an escaping function that needs both. The plan takes 1,000 allocations and 4,112,000 heap bytes, where a cell for the counter alone would take 1,001 and 20,112.

Direct calls leave these choices, which are made with no search over the whole program:
- **Order.** Cells are printed first. Environments follow in the order of their first users, except that those which one points to are moved up in front of it, in that same order. An environment's first user is the first function, in the order of the `fn` lines, that the plan says uses it, even in place of a lone pointer.
- **A helper is weighed as if it escaped** whenever an environment on the heap points to its own, even if that one is only there for a sibling or a child of the caller.
- **Sharing doesn't count other helpers.** When a parent's environment moves to the heap for a child, the environments that it points to go too. They're only counted if they could share with it. So sharing can take more allocations in all than keeping apart would.
- **Children that only call cost nothing apart,** if they capture nothing and their outside callees could all share one environment, since they'd just use that.
- **Children that call a sibling with fewer needs keep apart** from their parent, even if that sibling turns out to use a cell. A sibling that needs nothing doesn't count.
- **Copying or boxing counts the callers too.** If a cell would take the place of callees' environments, a caller needs just one pointer and one load for all of them and its own use of the cell.

## Time and memory

Over a few dozen variables, time and memory grow about in step with the input and the output, however the functions nest and call each other. The output itself can be far larger than the input, as in a deep nest where each level's environment points to the helpers of all the levels above it.

| Description | Seconds | MB |
|-|-:|-:|
| 300,000 helpers over 50 variables, half of which call five at random | 3 | 140 |
| A ring of 100,000 helpers over 17 variables, which each call another of their own | 1.2 | 140 |
| A nest of 20,000 steps over 17 variables, which each call a different helper | 0.2 | 30 |
| 30,000 helpers with a variable each, which each call five and all reach each other | 0.3 | 25 |
| 10,000 helpers with a variable each, which each call the one before | 0.2 | 35 |
| The same, if each calls the 20 before | 0.5 | 50 |

One limit remains with more variables. Each function's needs are worked out, though they aren't printed. Variables are taken in blocks of 64, in the order of their declarations, and a function takes 16 bytes or so for each block that it needs any of. Each call takes a step for each of its callee's blocks. So these grow with the square of their size:
- A chain whose helpers each add a variable of their own. 30,000 take 1.6 seconds and 270 MB, and 60,000 take 7 seconds and 1 GB. It's worse if other variables are declared between theirs, since that takes more blocks.
- Helpers with a variable each that all reach each other, but only in time, since a cycle keeps one set of needs. 300,000 take 6 seconds.
- A nest whose innermost function calls as many helpers as there are levels, each with a variable of its own. Each level takes a step for each variable, so 20,000 take 9 seconds and 180 MB.

## What's proved, checked and tested

All the proofs share these gaps:
- They start from the parsed description, and end at the plan and its estimate. Reading the options and statements, and printing the text, are only tested, apart from finding where a line ends.
- They trust the description, and don't know what a variable holds. If an `escapes`, an `assigns` or a `calls` is missing, the plan may be unsafe, with no warning.
- They know a record only by its name in the plan, such as `env1`, though each call of its maker builds a new one. That a function gets the one from the right call, as in a recursion, is only tested.
- They don't show that every description gets a plan, since the program could stop with a panic.

**Proved** for every input:
- A line is cut at its first CR or LF, and exactly one line end is skipped after it. Counting the lines and dropping their comments are only tested.
- The planner finds exactly the variables that each function captures: the outside ones that it, or a function inside it, reads or assigns.
- The planner never takes a function to need a variable that it doesn't. That it finds all that a function needs through its callees is only tested.
- Packing a record drops none of its variables or pointers, and adds none. A record's slots are aligned, lie inside it and never overlap.
- The estimate is exactly what the plan's records, paths and call counts add up to: each record's bytes, and all four totals. src/costs.stet defines them. A total beyond 2^127, which would take billions of slots, would stop the program and not wrap.
- With `--by-value`, a record is by value exactly if it has 8 bytes or fewer, isn't a cell, and has no variable moved into it. The option changes nothing else in the plan, raises no total, and leaves the extra loads the same. Without it, no record is by value. src/savings.stet defines the comparison.

**Checked on every run,** before anything is printed. The check is proved to pass only plans that keep these rules, which src/guarantees.stet defines, and it's proved that only such a plan is given to the printer. A plan that failed it would be a bug, and would stop the program. In these rules, an environment's value counts as a pointer to it.
- Every outside variable that a function captures has exactly one path, which leads to it.
- Every direct call hands over the record that its callee uses, or nothing if that has none.
- The function that declares a variable, its *owner*, has the right path to it. Either the variable is a local, and records hold only copies of it, or it's stored once, in a record that its owner makes. A variable that nothing captures is a local.
- Every path to a changing variable ends at the storage that its owner uses.
- No chain of pointers from a function's environment leads to a stack frame that the function can outlive.
- No such chain leads to a variable that the function doesn't need.
- Each slot has its variable's size, or 8 bytes for a pointer.
- A record that's by value is an environment of 8 bytes or fewer, no variable is stored in it, and no path takes its value for an address.
- The plan can be built. A closure's creator has its environment, a record's maker has the values and pointers that go in it, and a record comes after those that it points to. Only constants are copied, and a cell holds no copies or pointers.

From those rules alone, src/consequences.stet proves that:
- Variables in a record never overlap, at their real sizes.
- A function that captures a changing variable has a path to its owner's storage, which is never by value.
- Every record that a function reaches from its environment is made by a function around it.
- Neither an escaping function nor one inside it reaches the frame of a function around the escaping one.
- All that a callee reaches from its environment is by value, on the heap, in its caller's frame, or in a frame that its caller never outlives.

**Only tested:**
- Reading the description. On random ones, which hide names, declare variables late and have several functions at the top, the parser is compared with a slow reader that shares no code with it. That includes which functions a `calls` may name.
  - Line ends and comments change neither what's read nor a mistake and its line, on random descriptions.
  - A `fn` line that has the word `escapes` is either refused or marks its function, by trying each order of a name, a count and the keywords.
- That the planner's plans always pass the check, on random programs and on 30,720 small ones that cover each way to nest three functions in a fourth. Another 101,376 add each choice of one or two direct calls among the three.
- The printed text. Random programs, with sizes and counts up to their limits, are run on a toy machine that has only the printed plan and the slow reader's result. The printed decisions and estimate are compared with the printed layouts and paths.
  - The machine makes the direct calls too, and checks that each hands over the very block that its callee was created with, even in a recursion.
  - With `--by-value`, the machine copies an environment's word each time that it's stored or handed over. The text differs from that without the option only in the totals and the lines about those environments.
  - Siblings share just if they need the same variables. An environment has just the pointers that the rules give it, once each, with its callees' in order, and is never one pointer alone.
  - The records are in the documented order.
- That the rules above ask enough. Plans are damaged at random, and the toy machine runs each one that still passes the check.
- That a plan is cheap. The rules above are about safety, and would pass a plan that boxed every captured variable.
  - Only the last word of a record is padded, and a record is on the heap only if an escaping function can reach it.
  - No other way to copy or box the same bundles costs less, by trying them all on small programs.
  - No other way for children to share with their parents takes fewer heap allocations, by trying them all on small programs, and the order of the functions changes no total. That comparison leaves out:
    - A constant that's used by functions that can't share, since a change in sharing can change whether it's boxed.
    - A sharing that changes the bundles, or keeps another helper off the heap.
- Which children have to keep apart, and which environments point to which. The planner never lists a function's outside callees, so its answers are compared with slow lists of them, on random programs.
- Which variables are bundled, on examples.
- Time and memory, by the scripts in test/, on large descriptions and on random patterns of calls, side by side and nested. Measuring memory takes GNU time, and without it those scripts are skipped.

A plan isn't always the cheapest there is. Another bundling or sharing may take fewer bytes, and in the cases that are left out above, fewer allocations.

# Reviews

## 2027-01-08, at 946226c

I found no unsafe plan, wrong path, wrong estimate or panic. There are two bugs: one in speed and memory, and a small one in the order of records.

### What I tried
- About 238,000 random descriptions of up to 40 functions, with hidden names, direct calls, recursion, and sizes, counts and load costs from 0 to their limits. Each was planned with and without `--by-value`, and again with its siblings shuffled. A separate checker, written from README.md, judged the printed paths, shared storage, heap or stack, variables kept alive, handovers, order and estimate. Only the order was ever wrong (bug 2). It didn't search for cheaper plans.
- Keywords and record names as names, numbers just past their limits, byte-order marks, control bytes, UTF-16, empty input, examples/server.txt cut at every byte, a link, a pipe, a plan fed back in, wrong options and a full disk. All were read or refused as they should be.
- A nest of a million functions with calls, and one function that calls 200,000 helpers. Each takes under 2 seconds.

### Bugs

**1. Helpers that each call several others can take minutes, or many gigabytes.** This 3 MB description is one module of 30,000 helpers, as a bundler might write. Each reads one variable and calls five helpers.

    awk -v n=30000 'BEGIN { print "fn top {"
      for (i = 0; i < n; i++) {
        print "var v" i " 8\nfn h" i " {\nreads v" i
        for (j = 0; j < 5; j++) print "calls h" (i * 7 ^ j + j + 1) % n
        print "}" }
      print "}" }' | tmp/main > /dev/null

It should take seconds: the helpers all share, and the plan is one record and 9 MB of text. It took **257 s and 4.1 GB**. With `n=10000` it took 15 s.

In this one, each of 10,000 helpers calls the `k` before it.

    awk -v k=20 'BEGIN { print "fn top {"
      for (i = 0; i < 10000; i++) {
        print "var v" i " 8\nfn h" i " {\nreads v" i
        for (j = 1; j <= k && j <= i; j++) print "calls h" (i - j)
        print "}" }
      print "}" }' | tmp/main > /dev/null

| k | Input | Output | Time | Memory |
|-|-|-|-|-|
| 1 | 0.5 MB | 3 MB | 2 s | 0.5 GB |
| 5 | 1 MB | 5 MB | 6 s | 1.8 GB |
| 20 | 3 MB | 14 MB | 21 s | **6.4 GB** |

README.md says that time and memory go with the input, the output and the lists of needs. Those lists are the same for every `k`, so all three should take about 0.5 GB. It does warn that a chain grows with the square of its length, but its figure would put 30,000 helpers at 27 s. Both cases need thousands of variables in one function: 8,642 helpers over 1,000 variables take about a second.

**2. Environments aren't always in the order that README.md gives.** The plan is still safe, and costs the same.

    fn top {
      var a 8
      var b 8
      fn both escapes {
        calls get_b
        fn inner {
          calls get_a
        }
      }
      fn get_b {
        reads b
      }
      fn get_a {
        reads a
      }
    }

Environments "follow in the order of their first users", and those that one points to go in front of it "in that same order". `inner` uses the environment with `a`, and comes before `get_b`, so that one should be `env1`, and be at `+0` of `env3`. The program prints `inner: uses env2` and `get_b: uses env1`, with the pointers in that order. 44 of the random descriptions had their order wrong.

### For the owner to decide
README.md or NOTES.md names each of these, so they aren't counted as bugs. I tried each, and each could hurt. Here `;` stands for a line end.
- **Sharing can multiply the allocations.** `top` has 1,000 calls, 20 words, and a helper to read each. Its child `f` calls all the helpers, and has an escaping child that reads all 20 words itself. If `f` has 999 calls, the plan takes 999 allocations and 167,832 heap bytes. If it has 1,000, the child shares, and the plan takes 21,000 and 488,000. Should the helpers that go to the heap be counted?
- **`--by-value` can leave a one-word constant on the heap,** which is the case that it was asked for. `fn top calls 1000 {; var x 8; var y 8; fn f calls 2000 {; reads y; fn g escapes {; reads x; }; }; }` boxes `x` 1,000 times, where copies would allocate nothing. The ticket asks for boxing as before.
- **`--by-value` leaves a one-word counter on the heap,** though the ticket has no such exception. It's the open question in NOTES.md. I think that the program is right, since a copy would lose assignments.
- **A missing `escapes` gets an unsafe plan, with no warning.** In `fn top {; var n 8; var kept 8; fn helper {; assigns n; }; fn out escapes {; reads kept; }; }`, `n` stays in the frame even if `kept` holds `helper`. An earlier ticket accepted this.
- **A `var` only counts from its own line.** In `fn top {; var x 8; fn mid {; fn g escapes {; assigns x; }; var x 8; reads x; }; }`, `g` assigns `top.x` and `mid` reads `mid.x`, with no warning. A compiler for a language that hoists its variables has to write them first.
- **Leaving padding out can cost bytes.** The case in NOTES.md does take 544 bytes, where it says a cell would take 432. An earlier ticket accepted this too.

## 2027-01-08, second review, at 9545c06

I looked where the first review didn't: for cheaper plans, and at large descriptions with few variables. I found no wrong plan. There are two more bugs, both in memory and speed.

### What I tried
- About 225,000 random descriptions of up to 9 functions, three quarters of them with direct calls. A separate model, written from README.md, tried every way to share and to box. The four printed totals were always those of the cheapest boxing for some sharing, and shuffling the siblings never changed them.
- In 438 of those, another sharing took fewer allocations. Those that I shrank and read all came from gaps that README.md or NOTES.md names. Another 179,000, with larger sizes and counts, looked for the worst of those gaps.
- Modules of up to 300,000 functions over 17 or 50 variables, as rings, nests and random calls.
- Closed, read-only and non-blocking streams, a slow pipe, appending the plan to its own input, odd file names, repeated options, other ways to write a number, and a mistake on line 4,400,000,001. All were read or refused as they should be.

### Bugs
README.md says that time and memory "grow about in step with the input and the output", apart from the lists of needs. In both bugs they grow with the square of the input, though no list is long. The first review's bug 1 needed thousands of variables, and these need only 17.

**1. Many helpers that call each other, and also call small helpers, take gigabytes.** This is a ring of 100,000 helpers over 17 variables. Each also calls a leaf, which reads a few of them.

    awk -v n=100000 -v ring=1 'BEGIN { print "fn top {"
      for (b = 0; b < 17; b++) print "var v" b " 8"
      for (i = 1; i <= n; i++) {
        print "fn leaf" i " {"
        for (b = 0; b < 17; b++) if (int(i / 2 ^ b) % 2) print "reads v" b
        print "}\nfn h" i " {\ncalls leaf" i (ring ? " h" (i % n + 1) : "") "\n}" }
      print "}" }' | tmp/main > /dev/null

| n | ring | Input | Output | Time | Memory |
|-|-|-|-|-|-|
| 100,000 | 0 | 12 MB | 52 MB | 0.9 s | 0.12 GB |
| 50,000 | 1 | 6 MB | 28 MB | 2 s | 2.6 GB |
| 100,000 | 1 | 13 MB | 59 MB | 6 s | **10.1 GB** |

It should take about as much with the ring as without it, since the input and output are nearly the same size. An ordinary module shows it too. I gave each function 1 to 4 of 50 variables to read, and had every second one call five others at random. 100,000 functions took 1.1 GB, and 300,000 took 12 s and **7.9 GB**, where README.md gives about a second for that many.

**2. A deep nest whose levels call different helpers takes gigabytes, from 2 MB of input.** This is a long function in continuation-passing style: each step is inside the one before it, and calls one helper.

    awk -v n=20000 -v nest=1 'BEGIN { print "fn top {"
      for (b = 0; b < 17; b++) print "var v" b " 8"
      for (i = 1; i <= n; i++) {
        print "fn leaf" i " {"
        for (b = 0; b < 17; b++) if (int(i / 2 ^ b) % 2) print "reads v" b
        print "}" }
      for (i = 1; i <= n; i++) print "fn step" i " escapes {\ncalls leaf" i (nest ? "" : "\n}")
      for (i = 0; i <= n * nest; i++) print "}" }' | tmp/main > /dev/null

| n | nest | Input | Output | Time | Memory |
|-|-|-|-|-|-|
| 20,000 | 0 | 2.4 MB | 9 MB | 0.2 s | 0.02 GB |
| 5,000 | 1 | 0.5 MB | 2 MB | 1.5 s | 0.5 GB |
| 10,000 | 1 | 1.1 MB | 5 MB | 7 s | 2.1 GB |
| 20,000 | 1 | 2.4 MB | 10 MB | 28 s | **8.4 GB** |

It should take under a second nested, as it does side by side. NOTES.md says that nothing limits the depth of nesting, but at this rate 40,000 steps would take over 30 GB. I didn't run that.

### For the owner to decide
README.md or NOTES.md names both of these, so they aren't counted as bugs. Here `;` stands for a line end.
- **One call fewer can multiply the allocations, with no direct calls at all.** `top` has 1,000 calls and 20 constants of 64 bytes. Inside it is `f`, inside that an escaping `g`, and inside that a function to read each constant. If `f` has 1,000 calls, the plan takes 1,000 allocations and 1,288,000 heap bytes. If it has 999, `g` keeps apart to save one allocation, every constant is boxed, and the plan takes 20,999 and 1,607,832. Should sharing count those cells?
- **Saving one allocation can take 200 times the heap bytes.** `fn top calls 1000 {; var big 4096; var n 8; fn f {; fn g escapes {; reads big; assigns n; }; }; }` takes 1,000 allocations and 4,112,000 heap bytes, though `g` is only created once. A cell for `n` alone, with `g` kept apart, would take 1,001 and 20,112, and leave `f`'s copy of `big` on the stack. Should bytes count when the allocations are so close?

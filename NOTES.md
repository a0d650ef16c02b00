# Notes

## Open questions
None.

## Rules that always hold
1. A function has an access path to each outside variable that it, or a function inside it, reads or assigns, and to each variable that it declares. The path leads to that variable.
2. Functions that capture the same changing variable reach the same storage, and so does the function that declares it.
3. No escaping function refers to a finished stack frame, and nor does a function inside one. An escaping function is taken to outlive every function around it, though that may box a variable that could have stayed in an outer frame.
4. An environment keeps no variable alive that its user cannot need, even if that user doesn't escape. A function needs the outside variables that it, or a function inside it, reads or assigns, and all that its outside callees need. Those are the functions outside it that it, or one inside it, calls.
5. The slots of a record have the sizes of their variables, or 8 bytes for a pointer or an environment's value. They're aligned, lie inside it and never overlap.
6. The estimate is exactly what the printed layouts and the call counts add up to.
7. A plan can be built in the order printed: each function has the values and pointers for the records that it makes, and the environments for the closures that it creates. No record points to itself, or twice to one record.
8. A description gets the same plan, or the same mistake on the same line, whichever line ends it's written with.
9. A comment never hides anything beyond its own line.
10. Every direct call hands over the very record that its callee uses, or its bytes if it's by value, and nothing that the callee reaches from it is in a finished frame.
11. A record that isn't by value is on the heap exactly if an escaping function can reach it, by any chain of pointers and environments' values.
12. The rules for direct calls change neither the plan nor a mistake's line for a description that has no `calls` statement.
13. A record is by value exactly if `--by-value` is given, and it's an environment of 8 bytes or fewer that no changing variable is moved into, not even one of 0 bytes. A cell never is.
14. `--by-value` changes nothing in a plan but which records are by value and what those cost. No total is higher with it than without it.
15. Cells are printed first. Environments follow in the order of their first users, except that those which one points to are moved up in front of it, in that same order. The first user is the first function, by `fn` lines, that the plan says uses it, even in place of a lone pointer.
16. Over a few dozen variables, time and memory grow about in step with the input and the output, however the functions nest and call each other. README.md gives the limit that remains with more variables.
17. Every plan, however large, is checked in full before it's printed.

## Other rules
- A size is from 0 to 2^32 - 1, as is `--load-cost`, and a count is from 0 to 2^64 - 1, so that totals are exact. Nothing limits the depth of nesting.
- A name has ASCII letters, digits, `_` and `$`, with no digit first.
- A line whose first two words are `fn escapes` is refused for lacking a name, whatever follows them. A variable may be named `escapes`.
- There may be any number of functions at the top, but no variables there: globals need no capturing, so they're left out.
- `escapes` is trusted as written, so the description has to mark a function that an escaping one keeps in a variable. If it doesn't, that function's environment stays in a frame that has finished, with no warning.
- Call counts aren't checked against each other, since a profile may begin after a parent has returned.
- A loop body that has new variables on each pass is described as a function.
- The choice between copies and a cell leaves padding out. If 17 closures each need a word of their own and the same 9-byte constant, copies are chosen and take 544 bytes, where a cell would take 432.
- With direct calls, functions that need the same variables may capture different ones, so sharing can change the bundles. That isn't weighed.
- If copies and a cell cost the same, the copies win.
- If a function could share with its parent or with its children, but not both, and each takes as many allocations, it shares with its children.
- Only the first mistake in a description is reported, with its line, and then no plan is printed. A bad callee only counts if there's no other kind of mistake, and of several on one line, the first is named.
- LF, CR LF and a CR alone each count as one line end in a mistake's line number. So LF CR is two, and so is CR CR LF.

# Notes

README.md says what the words here mean.

## Rules that always hold
1. A function has an access path to each variable that it captures or declares. The path leads to that variable.
2. Functions that capture the same changing variable reach the same storage, and so does the function that declares it.
3. No escaping function refers to a finished stack frame, and nor does a function inside one, or the callee of a direct call. An escaping function is taken to outlive every function around it, though that may box a variable that could have stayed in an outer frame.
4. An environment keeps no variable alive that its user cannot need, even if that user doesn't escape.
5. Every direct call hands over the very record that its callee uses, or its bytes if it's by value.
6. The slots of a record have the sizes of their variables, or 8 bytes for a pointer or an environment's value. They're aligned, lie inside it and never overlap.
7. A record that isn't by value is on the heap exactly if an escaping function can reach it, by any chain of pointers and environments' values.
8. A record is by value exactly if `--by-value` is given, and it's an environment of 8 bytes or fewer that no changing variable is moved into, not even one of 0 bytes. A cell never is. The option changes nothing in a plan but which records are by value and what those cost, and it raises no total.
9. Cells are printed first. Environments follow in the order of their first users, except that those which one points to are moved up in front of it, in that same order. A plan can be built in that order: each function has the values and pointers for the records that it makes, and the environments for the closures that it creates. No record points to itself, or twice to one record.
10. The estimate is exactly what the printed layouts and the call counts add up to.
11. Every plan, however large, is checked in full before it's printed.
12. LF, CR LF and a CR alone each count as one line end, so LF CR is two, and so is CR CR LF. A comment never hides anything beyond its own line. A description gets the same plan, or the same mistake on the same line, whichever line ends it's written with.
13. Over a few dozen variables, time and memory grow about in step with the input and the output, however the functions nest and call each other. README.md gives the limit that remains with more variables.

## Other rules
- A size is from 0 to 2^32 - 1, as is `--load-cost`, and a count is from 0 to 2^64 - 1, so that totals are exact. Nothing limits the depth of nesting.
- A name has ASCII letters, digits, `_` and `$`, with no digit first.
- A byte-order mark at the start of a description is skipped.
- A line whose first two words are `fn escapes` is refused for lacking a name, whatever follows them. A variable may be named `escapes`.
- There may be any number of functions at the top, even none, but no variables there: globals need no capturing, so they're left out.
- Call counts aren't checked against each other, since a profile may begin after a parent has returned.
- A loop body that has new variables on each pass is described as a function.
- If copies and a cell cost the same, the copies win.
- If a function could share with its parent or with its children, but not both, and each takes as many allocations, it shares with its children.
- Of several bad callees on one line, the first is named.

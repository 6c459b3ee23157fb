# Notes

There are no open questions about the spec.

## Rules that must always hold
1. Every product that remains keeps each of its totals within the stated tolerance, with or without `--blend`.
2. No removed process's name, identifier or company is in the shared file, as written or respelled in the ways that README.md gives.
3. Every folded figure that comes from just one confidential supplier gets a warning, and a file written with `--strict` has no exposed figure.
4. Amounts in incompatible units are never added.
5. `fold` never replaces its input, or any other model that has a confidential process.
6. A fold that's refused or interrupted leaves no partial or unchecked output. An interrupted save may leave a hidden temporary file of checked bytes, which the next save removes.
7. An error says that the reduced model was saved only if it was.
8. A damaged file is refused with a message, and never crashes the command.
9. A title changes no figure.

## Other rules

### Amounts and loops
- A process may not consume a negative amount.
- An amount too small for a double, below about 5e-324 as written or once converted, counts as zero.
- `pack` and `show` accept incompatible units and runaway loops, since they add nothing up. `fold` and `totals` refuse them anywhere in the model, even in a process that nobody buys from.
- A loop that keeps no more than 1e-12 of what it makes counts as consuming all of it. If that's a loop of up to 32 processes inside a large one, the error names one of its own processes.
- For the tolerance, one process's lines for a substance are added up first, so only a net credit counts as an emission. For a total below 1e-200, the tolerance is relative to 1e-200.

### The reduced model
- Each amount is in the unit of its product or substance, repeats are added up, zeros are dropped and lists are in table order. That goes for untouched processes too, so that they look no different.
- Units and substances that it doesn't use are dropped.
- A loop that passed through a confidential process may leave a product consuming some of itself.

### Warnings
- A public process is never part of a supplier, whoever runs it.
- A figure may reach the customer through one supplier by several routes, each of which passes through a different process of that supplier.
- An amount of zero doesn't count as a second supplier. Nor do other suppliers whose shares together come to no more than 1e-12 of all that the suppliers add to the figure, with credits counted as emissions, as when they cancel out. With `--blend`, that counts each line of the public products that they consume, and the fold is refused as too large if that sum overflows.
- If all of a figure passes through several suppliers, the warning names the one that's in front of the others, or else the first in the model. But if it only shows once a credit in front of them has cancelled the other suppliers, the warning names the one furthest back, and not those who resell its product.
- With `--max-share`, a part has to pass the limit by over 1e-12 of the sum of the parts, so that rounding can't turn a tie, such as 0.1 + 0.2 against 0.3, into a warning.
- Below 100, `--max-share` refuses a fold as too large if the inputs behind one unit of a directly bought product overflow, however little of it is bought.
- `--blend` takes the public products' totals from the original model. A warning that it keeps replaces any other for that figure.
- A fold that's refused for any reason but `--strict` gives that reason, and no warnings.

### Names and titles
- Only strings are searched for names, since a very short identifier may appear in a number's bytes by chance. The command never rewords a public name by itself.
- A name with no letter or digit has no words, but is still refused where a string contains it.
- An alphabet's own marks, such as Hindi vowel signs, are part of a word. A symbol that stands for letters, such as `Ⓐ` or `№`, counts as those letters, but `™` and `℠` only end a word, as `®` does.
- The control characters that a name or a title may not have include tabs, line and paragraph separators, and marks that change the direction of text.
- A title that looks like an option has to be written as `--title=-draft-`, so that a forgotten TEXT can't swallow `--strict`.

### Saving
- `fold` looks at its output before it reads its input, and again as it saves. A full model that's saved there in between is kept too, unless it lands in the instant before the rename, or replaces a file of a megabyte or more that's no model, which `fold` doesn't read to the end.

# Notes

## Open questions about the spec
1. **What is "just one confidential supplier"?** A supplier is taken to be one confidential process, since the file doesn't say who owns what. A figure gets a warning if only one confidential recipe lists it, and also if all of it reaches the customer through one direct supplier, whose footprint it then gives away. A figure to which one supplier gives 99% and another 1% gets none. Should it?
2. **When does a name "survive"?** Here, whenever any string of the new file contains it, even inside a longer word, so a confidential `oil` clashes with a public `Boiler`. That errs toward refusing. The command never rewords a public name by itself.
3. **May a process consume a negative amount,** as some models do for a by-product? Here it may not. A credit is written as a negative emission.

## Rules that must always hold
1. Every product that remains keeps each of its totals, within the stated tolerance.
2. No removed process's name or identifier is in the file that I share.
3. I'm warned about every folded figure that comes from just one confidential supplier.
4. Amounts in incompatible units are never added.
5. A fold that's refused or interrupted leaves no partial or unchecked file, and my original is never overwritten.
6. A damaged file is refused with a message, and never crashes the command.

# Notes

## Open questions about the spec
- Is a damaged model, or one of a later version, an output that `fold` "can't read to find out"? For now it is: a file that begins with `SFPM` and can't be decoded may be a full model, so `fold` leaves it alone and exits with 2, even if it was only a shared one.
- Should `--blend` also keep the warning that an emission comes *through* just one supplier, if only that supplier's footprint comes back? The ticket keeps "from just one", and leaves any other second share to `--max-share`, so for now it doesn't. A smelter whose mine also emits a little SF6 then passes `--blend --strict`, unless `--max-share` is given.

## Rules that must always hold
1. Every product that remains keeps each of its totals, within the stated tolerance.
2. No removed process's name or identifier is in the file that I share, as written or respelled in the ways that README.md gives.
3. I'm warned about every folded figure that comes from just one confidential supplier.
4. Amounts in incompatible units are never added.
5. A fold that's refused or interrupted leaves no partial or unchecked output, and my original is never overwritten. An interrupted save may leave a hidden temporary file of checked bytes, which the next save removes.
6. A damaged file is refused with a message, and never crashes the command.
7. An error says that the reduced model was saved only if it was.
8. A file written with `--strict` has no exposed figure.
9. Blending keeps every remaining product's totals, within the tolerance.
10. No confidential process's company is named in the file that I share.
11. A title changes no figure.
12. Without a title, `pack` and `fold` write the same layout as they did before there were titles. A figure's last digits may differ.
13. `fold` never replaces a model that has a confidential process.

## Other rules
- A process may not consume a negative amount. A credit is written as a negative emission.
- A supplier is all the confidential processes that have exactly the same company, or one that has none. A public process is never part of a supplier, whoever runs it.
- A figure gets a warning if only one supplier's recipes list it, and also if all of it reaches the customer through one supplier, direct or not, whose footprint it then gives away. Each route may pass through a different process of that supplier.
- If all of a figure passes through several suppliers, the warning names the one that's in front of the others, or else the first in the model. But if it only shows once a credit in front of them has cancelled the other suppliers, the warning names the one furthest back, and not those who resell its product.
- With `--max-share`, a figure also gets a warning if one supplier's part is more than that share of all the parts, signs ignored, either by whose recipe lists it or by whom the customer bought from. A part has to pass the limit by over 1e-12 of that sum, so that rounding can't turn a tie, such as 0.1 + 0.2 against 0.3, into a warning.
- Below 100, `--max-share` refuses a fold as too large if the inputs behind one unit of a directly bought product overflow, however little of it is bought.
- `--blend` replaces the public products that an exposed process's suppliers consume with their totals in the original model. Those count as listed by the supplier that consumed them, and the process is judged again. A warning that blending keeps replaces any other for that figure.
- `--strict` prints the warnings and refuses the fold if there are any. A fold that's refused for another reason gives that reason, and no warnings.
- `fold` looks at its output before it reads its input, and again as it saves. A full model that's saved there in between is kept too, unless it lands in the instant before the rename, or replaces a file of a megabyte or more that's no model, which `fold` doesn't read to the end.
- Only strings are searched for names, since a very short identifier may appear in a number's bytes by chance. The command never rewords a public name by itself.
- The reduced model's title is searched like any other string, whether it was carried over or given by `--title`, so one that names a removed process, its identifier or its company refuses the fold. A title that `--title` replaces isn't in the new file, so it isn't searched.
- A title's control characters are the same as a name's, and include tabs, line and paragraph separators, and marks that change the direction of text.
- A title that looks like an option has to be written as `--title=-draft-`, so that a forgotten TEXT can't swallow `--strict`.
- A name with no letter or digit has no words, but is still refused where a string contains it.
- An alphabet's own marks, such as Hindi vowel signs, are part of a word. A symbol that stands for letters, such as `Ⓐ` or `№`, counts as those letters, but `™` and `℠` only end a word, as `®` does.
- The search's tables take up to a kilobyte for each byte of the confidential names, identifiers and companies, and the fold is refused if they'd pass 4 GB. That's several hundred thousand short names, or about 100,000 long ones in mixed alphabets.
- The search is slow where a string nearly matches long names at hundreds of places. 5,000 public names like `ab ab ab …`, of 1,000 bytes each, take about 3 seconds against `abab…a`.
- The options and companies cost more where every product reaches thousands of confidential processes. With 2,000 of them in one loop, they take about 2.5 to 3 times as long. If that loop is a single ring, with 700 companies scattered along it, a fold of one substance takes 5 seconds in place of 1. Companies and credits together take half as long again.
- `--blend` takes longer where many emissions come from just one supplier, and the suppliers are in one loop with the public products. With 20,000 processes that each emit 5 of 100 substances, tracing what comes back takes the fold from 12 seconds to 17, or to 21 if only the suppliers emit them.
- A customer's own share of a figure doesn't count as a second supplier, and nor does an amount of zero. Nor do other suppliers whose shares together come to no more than 1e-12 of all that the suppliers add to the figure, with credits counted as emissions, as when they cancel out. With `--blend`, that counts each line of the public products that they consume, and the fold is refused as too large if that sum overflows.
- In the reduced model, each amount is in the unit of its product or substance, repeats are added up, zeros are dropped and lists are in table order. That goes for untouched processes too, so that they look no different.
- Units and substances that the reduced model doesn't use are dropped.
- A loop that passed through a confidential process may leave a product consuming some of itself.
- `pack` and `show` accept incompatible units and runaway loops, since they add nothing up. `fold` and `totals` refuse them anywhere in the model, even in a process that nobody buys from.
- A loop that keeps no more than 1e-12 of what it makes counts as consuming all of it. A loop of more than 5,000 processes is also refused if it doesn't settle in 20,000 rounds, which happens when it gives back more than about 99.8% each round. Loops of up to 32 processes inside it are solved directly, and don't count toward that. If one of those consumes all that it makes, the error names one of its own processes.
- For the tolerance, one process's lines for a substance are added up first, so only a net credit counts as an emission. For a total below 1e-200, the tolerance is relative to 1e-200.
- An amount too small for a double, below about 5e-324 as written or once converted, counts as zero.

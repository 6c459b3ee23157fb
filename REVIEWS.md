# Reviews

## 2027-01-09, at 60c04cc
Two bugs, and neither is in the titles or gives a wrong total.

**What I tried**
- 10,000 random models with loops, credits, companies, `--max-share` and `--blend`, against a calculation in exact fractions. Every figure agreed. The warnings differed only where amounts cancel out exactly.
- About 50 odd titles and `title` lines, and about 70 respellings of a removed name in a title, in ten or so alphabets.
- A titled file cut short at every byte, and 4,000 with changed bytes and a correct checksum. None crashed.
- Outputs reached through links, full and closed streams, and the command piped into itself.
- Models of 4,000 and 20,000 processes, and each gap that README.md names.

### Bug 1: one small recycling loop makes a large fold take seven minutes
**Input.** Take the listing that test/large.sh makes, with 100 substances in place of 5. Add these lines at its end, so that the last product uses a little cooling water, of which 99% goes round again. Then `pack` and `fold` it, with no options.

    uses 1 g water
    process water kg "Cooled water"
      uses 1 g public-1
      uses 1 kg warm
    process warm kg "Warm water"
      uses 0.99 kg water

**Right answer.** About 11 seconds, which is what README.md gives for this size. It takes 10.7 without those lines. It also takes 10.7, and gives `water` the same totals, if `warm` is left out and `water` uses 0.99 kg of itself. The spec asks for loops, and recycled water, solvents and pallets are ordinary ones.

**What it did.** It took 422 seconds, though the totals were kept. A similar model took 33 seconds at 90%, and 197 at 98%. Neither README.md nor NOTES.md mentions this cost.

### Bug 2: `--strict` writes an indirect supplier's exact footprint, if a reseller's credit cancels another supplier
**Input.** `pack` this, and `fold` it with `--strict`.

    unit kg mass 1
    substance CO2 kg
    process chair kg Chair
      uses 1 kg s1
      uses 1 kg s2
    confidential process s1 kg Haulier
      emits 1 kg CO2
    confidential process s2 kg Reseller
      uses 1 kg s3
      emits -1 kg CO2
    confidential process s3 kg Mill
      uses 1 kg s4
      emits 2 kg CO2
    confidential process s4 kg Mine
      emits 3 kg CO2

**Right answer.** A warning that the chair's CO2 comes through just one supplier, Mill, and exit 1 (rules 3 and 8). The folded 5 kg is exactly Mill's footprint. NOTES.md says that a supplier counts "direct or not", and that others whose shares cancel out are no second supplier. README.md's exception doesn't apply, since it needs a confidential supplier in common. The command does warn if Mill lists all 5 kg itself, or if the chair buys from Mill directly.

**What it did.** It wrote `emits 5 kg CO2`, with 0 warnings and exit 0. This needs an exact cancellation, so it will be rare.

### Known gaps, for the owner to decide
README.md or NOTES.md names each of these, or its rule allows it. I saw each one. These pass `--strict`:
- **Mostly an indirect supplier's footprint.** Two resellers add 0.01 kg each to a mill whose 10 kg is half its own and half its mine's. The shared 20.02 kg is 99.9% the mill's, and passes even `--max-share 50`.
- **Blending can be undone.** With three substances, a blended product's 2 kg of SF6 and 5 kg of mercury gave back its hidden inputs exactly: 2 kg of power, and one supplier's 3 kg of fuel.
- **Subtraction.** Two products that differ by 1 kg from one supplier are shared as 7 and 10 kg, which gives away its 3 kg.
- **One company spelled in two ways** counts as two suppliers. Besides `Acme` and `ACME`, that goes for `Müller` typed with one character for the `ü` or with two, which look the same, so rereading the listing won't find it.
- **A figure split 99% to 1%,** without `--max-share`.
- **The two rarer figures** of README.md's "Before you share a file".
- **A name that a reader would know.** `Acme Steel` is removed, and `Frames by Acme`, `Acme/SteelFrame` or `Acme%20Steel` stays. So do `Mueller Stahl` for `Müller Stahl`, and `A and B Steel` for `A&B Steel`. Where a language runs its words together, one added space is enough: `来自宝山 钢铁的钢` stays for `宝山钢铁`, and `삼성 전자의 부품` for `삼성전자`.

These refuse a sound model:
- **A tight loop inside a large one.** With 0.999 kg in place of 0.99, a model like bug 1's is refused after 20 seconds. The error names `public-0`, so it doesn't lead to the water.
- **Short identifiers.** A confidential process `2` clashes with `CO2`, and `2026` with the title `Seating, 2026`.

## 2027-01-09, second review, at 6828b07
Four new bugs, all small or rare, and none gives a wrong total. The code hasn't changed, so the two above are still open.

**What I tried,** where the first review didn't look
- 1,500 random models of 60 to 220 processes in loops, with amounts across up to 80 orders of magnitude, against a calculation in 40 digits. Every total agreed, and exactly the runaway ones were refused. Loops of 5,400 that give back 99.7% folded too.
- `--blend` with offset public products, and with loops through the customer.
- 5,200 pairs of names that differ by one letter's case or accent, or by a space, dash or invisible character, and about 60 other respellings.
- Listings with byte order marks, other line endings and encodings, and odd quotes and numbers. About 35 odd command lines.
- Four folds to one output at once, signals during the save, a limit on file size, and the output's permissions.
- A chain of 200,000 suppliers, a customer of 100,000, 100,000 small loops, and 200,000 substances in one recipe. Each took under 2 seconds.

### Bug 3: `--blend --strict` writes one supplier's figure, if the other buys a fully offset product
**Input.** `pack` this, and `fold` it with `--blend --strict`.

    unit kg mass 1
    unit g mass 0.001
    unit kWh energy 1
    substance CO2 kg
    process chair kg Chair
      uses 1 kg s1
      uses 1 kg s2
    process power kWh "Offset power"
      emits 700 g CO2
      emits -0.7 kg CO2
    confidential process s1 kg Dyer
      emits 0.05 kg CO2
    confidential process s2 kg Smelter
      uses 1000 kWh power

**Right answer.** A warning that the chair's CO2 comes from just one supplier, Dyer, and exit 1 (rules 3 and 8). The power emits nothing on balance, and NOTES.md says that shares which cancel out are no second supplier. The command does warn if `700 g` is written as `0.7 kg`, if the credit is a process of its own, or if a confidential process has those two lines.

**What it did.** It wrote `emits 0.050000000000111025 kg CO2`, which is Dyer's figure, with 0 warnings and exit 0. Lines of 0.1, 0.2 and -0.3 kg do the same, with 100 kWh and 0.002 kg from Dyer. `--max-share 99` catches it.

### Bug 4: Ctrl-C during the save leaves a partial file
**Input.** Fold any model with a large output to `out/o`, and send SIGINT or SIGTERM as soon as a second file appears in `out/`. Mine had one supplier with 200,000 substances, and an output of 5 MB.

**Right answer.** Only the old `o` is there. Rule 5 says that an interrupted fold "leaves no partial or unchecked file".

**What it did.** The old `o` was intact, but a hidden `.o.af63e24c8601f6be.saving~` stayed beside it with the first 2 MB, in all 16 tries. The harm is small: the moment is brief, the bytes had passed the checks, `show` refuses the file, and the next save to `o` removes it. The owner may prefer to reword the rule.

### Bug 5: a longer number counts as a match, unless its digits are 0 to 9
**Input.** `pack` and `fold` this, in which the digits are the full-width ones of a Japanese keyboard.

    unit kg mass 1
    process p kg 工場１２
    confidential process s1 kg 工場１

**Right answer.** Exit 0, as it gives for `工場12` and `工場1`. README.md says "A longer number is never a match", and that words are letters and digits "in any alphabet".

**What it did.** It exited with 1: `the confidential "工場１" would survive in "工場１２"`. Arabic and Hindi digits do the same, as in `مصنع ١` and `مصنع ١٢`.

### Bug 6: a removed name survives in another case, if it has a rare letter
**Input.** A confidential process named `Meꞌphaa Coffee`, whose `ꞌ` is the letter U+A78C, and a public one named `MEꞋPHAA COFFEE`, with its capital, U+A78B.

**Right answer.** Exit 1 (rule 2), since README.md says that the search ignores case.

**What it did.** It wrote the name to the shared file, with exit 0. So it does with `ɑ` and `Ɑ`, and with whole alphabets such as Cherokee, Coptic and Osage. The everyday Latin, Greek and Cyrillic letters all held.

### More gaps, for the owner to decide
The written rules allow each of these. I saw each one.
- **A loop through the customer lets `--blend` turn one supplier into two.** A pallet buys 1 kg each from a haulier and a smelter. The smelter emits 3 kg of SF6, and nothing else in the model emits any. The haulier uses 0.001 kg of pallet. `--strict` refuses that, but `--blend --strict` writes 3.003 kg of SF6 with no warning, since the smelter's own SF6 comes round again and counts as the haulier's. `--max-share 99` catches it. This one seems the likeliest to hurt.
- **Swapped arguments destroy the full model.** After a fold, `fold shared.sfp full.sfp` replaces the file that has the confidential processes, and exits with 0.
- **A footnote mark counts as a digit.** `Acme Plant 2` is removed, and `Frame from ACME Plant 2¹` stays, as if it were plant 21. With `Acme` in place of `ACME`, it's refused.
- **A listing whose lines end in a lone carriage return** packs as an empty model, with exit 0, if it begins with a comment.
- **Models cost more than README.md's figures suggest** in two ordinary shapes. One like test/large.sh's, but with 1,000 substances of which each process emits 5, is a file of 3 MB, and takes 127 seconds and 1.9 GB. With 100, it takes 15 seconds. And test/trial.sh's model with 100 substances goes from 12 seconds to 55, and 2.5 GB, if each supplier also buys from two others at random. Its shared file is then 200 MB.

# Reviews

## 2027-01-09, at 60c04cc
Two bugs, and neither is in the titles or gives a wrong total.

**What I tried**
- 10,000 random models with loops, credits, companies, `--max-share` and `--blend`, against a calculation in exact fractions. Every figure agreed. The warnings differed only where amounts cancel out exactly.
- About 50 odd titles and `title` lines, and about 70 respellings of a removed name in a title, in ten or so alphabets.
- A titled file cut short at every byte, and 4,000 with changed bytes and a correct checksum. None crashed.
- Outputs reached through links, full and closed streams, and the command piped into itself.
- Models of 4,000 and 20,000 processes, and each gap that README.md names.

### Bug 1: one small recycling loop makes a large fold take seven minutes
**Input.** Take the listing that test/large.sh makes, with 100 substances in place of 5. Add these lines at its end, so that the last product uses a little cooling water, of which 99% goes round again. Then `pack` and `fold` it, with no options.

    uses 1 g water
    process water kg "Cooled water"
      uses 1 g public-1
      uses 1 kg warm
    process warm kg "Warm water"
      uses 0.99 kg water

**Right answer.** About 11 seconds, which is what README.md gives for this size. It takes 10.7 without those lines. It also takes 10.7, and gives `water` the same totals, if `warm` is left out and `water` uses 0.99 kg of itself. The spec asks for loops, and recycled water, solvents and pallets are ordinary ones.

**What it did.** It took 422 seconds, though the totals were kept. A similar model took 33 seconds at 90%, and 197 at 98%. Neither README.md nor NOTES.md mentions this cost.

### Bug 2: `--strict` writes an indirect supplier's exact footprint, if a reseller's credit cancels another supplier
**Input.** `pack` this, and `fold` it with `--strict`.

    unit kg mass 1
    substance CO2 kg
    process chair kg Chair
      uses 1 kg s1
      uses 1 kg s2
    confidential process s1 kg Haulier
      emits 1 kg CO2
    confidential process s2 kg Reseller
      uses 1 kg s3
      emits -1 kg CO2
    confidential process s3 kg Mill
      uses 1 kg s4
      emits 2 kg CO2
    confidential process s4 kg Mine
      emits 3 kg CO2

**Right answer.** A warning that the chair's CO2 comes through just one supplier, Mill, and exit 1 (rules 3 and 8). The folded 5 kg is exactly Mill's footprint. NOTES.md says that a supplier counts "direct or not", and that others whose shares cancel out are no second supplier. README.md's exception doesn't apply, since it needs a confidential supplier in common. The command does warn if Mill lists all 5 kg itself, or if the chair buys from Mill directly.

**What it did.** It wrote `emits 5 kg CO2`, with 0 warnings and exit 0. This needs an exact cancellation, so it will be rare.

### Known gaps, for the owner to decide
README.md or NOTES.md names each of these, or its rule allows it. I saw each one. These pass `--strict`:
- **Mostly an indirect supplier's footprint.** Two resellers add 0.01 kg each to a mill whose 10 kg is half its own and half its mine's. The shared 20.02 kg is 99.9% the mill's, and passes even `--max-share 50`.
- **Blending can be undone.** With three substances, a blended product's 2 kg of SF6 and 5 kg of mercury gave back its hidden inputs exactly: 2 kg of power, and one supplier's 3 kg of fuel.
- **Subtraction.** Two products that differ by 1 kg from one supplier are shared as 7 and 10 kg, which gives away its 3 kg.
- **One company spelled in two ways** counts as two suppliers. Besides `Acme` and `ACME`, that goes for `Müller` typed with one character for the `ü` or with two, which look the same, so rereading the listing won't find it.
- **A figure split 99% to 1%,** without `--max-share`.
- **The two rarer figures** of README.md's "Before you share a file".
- **A name that a reader would know.** `Acme Steel` is removed, and `Frames by Acme`, `Acme/SteelFrame` or `Acme%20Steel` stays. So do `Mueller Stahl` for `Müller Stahl`, and `A and B Steel` for `A&B Steel`. Where a language runs its words together, one added space is enough: `来自宝山 钢铁的钢` stays for `宝山钢铁`, and `삼성 전자의 부품` for `삼성전자`.

These refuse a sound model:
- **A tight loop inside a large one.** With 0.999 kg in place of 0.99, a model like bug 1's is refused after 20 seconds. The error names `public-0`, so it doesn't lead to the water.
- **Short identifiers.** A confidential process `2` clashes with `CO2`, and `2026` with the title `Seating, 2026`.

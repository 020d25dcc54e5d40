# Notes

## Rules that must always hold
README.md's known limits say where a misreading still breaks one.

1. A value that I measured is never changed, wherever it stands in a line, a pair or a table. `--decimals` never rounds or pads one, or flags its decimals.
2. An ion's atoms are my compound's atoms, adjusted exactly as its label says.
3. A measurement outside tolerance is always flagged. Every value that an analysis's words or a table's headings call found is compared with theory. If any measurement can't be checked, I'm told so.
4. My ion label is never changed, even when another would fit.
5. Only formulas, calculated values and a table's mass errors change, and a column only if everything in its heading is known for its role. The rest of my paper stays, byte for byte, even after a crash.
6. A line or a row is corrected only from its own compound and ion. It's left alone if it could be about either of two compounds, as when it names another as `Name (2)`. Only a row's compound cell outranks what its other cells name.
7. A solvent's formula, or one part of a formula, is never taken for my compound's. One that's two or more carbons out is replaced only on my pin, or on measurements that fit.
8. A hydrate's analysis is never corrected to the dry compound's.
9. A wrong formula or calculated value is corrected, unless I'm told that its line wasn't checked.
10. Every flag is in the report, and a run with a flag never exits with 0.
11. A second run with the same options corrects nothing.
12. Without `--decimals`, every mass keeps its number of decimals.

## Other rules
### Which compound is meant
- A compound doesn't change the subject after an abbreviation such as "vs." or "cf.", or in a sentence that opens with "As" or a small letter.
- A heading has `#`, an underline or an `<h2>`-style tag. A paragraph that only ends like a title, as `**Rutin (2)**` does, puts the rest of another compound's section in doubt.
- A number by itself can end a name if it's one digit, or two after a word like "saponin" or "alkaloid". A longer one is taken for a peak, with its intensity.
- A declaration is one neutral formula. Solvents and salts go after a dot in the analysis, as in `·HCl·0.5H2O`, where they're counted and never changed. If a compound's declarations disagree, or one can't be read, all its lines are flagged and left.

### Formulas and labels
- Only formulas in a calculation, in a formula column or after "molecular formula" are corrected.
- A formula with the right atoms keeps the author's order. A wrong one is rewritten in Hill order, with the same kind of subscript.
- A line's formula and calculated value follow its label, even when its measurement is flagged. The label's charge is taken as written, and isn't checked against what was added or lost.
- For a formula that's two or more carbons out, isotopes count as carbons and solvates don't. A mass line doesn't vouch for a molecular formula in the same sentence, since each is an entry of its own.
- A wrong formula with at most eight carbons may be a solvent, so its line is flagged and left unless it's the compound's own, or the words introduce it: it has no round brackets, and follows "for", "calcd", "elemental analysis" or "molecular formula" (even with "of **4** was" between), or has carbon and comes before "requires".
- A formula before the words of a paired analysis is corrected only if it opens the analysis, since it may otherwise be a solvent. One in the middle of them, as in `found (calcd for C15H10O7)`, gets the analysis flagged and left.
- A formula with an isotope that neither the declaration nor the label has is flagged and left. Write `[M + H - Br + ⁸¹Br]+`.
- Me, Et, Pr, Bu, Ph, Ac, Ts, ACN, FA, TFA and DMSO are groups and solvents, and never elements. `HAc` is acetic acid after a solvate's dot too, but only by itself, so `NHAc` keeps its acetyl group.

### Numbers
- Numbers have a decimal point, no commas, raised dots or spaces, and at most 12 decimals. Any other gets its line flagged and left. Masses go up to about 9 million, and brackets nest 64 deep.
- A calculated value with no decimals is flagged and left, since it may be a nominal mass or a compound's number.
- With `--decimals 3`, a mass is flagged and left if just a space parts it from a whole number of up to three digits, since `303.050 12` would read as one number.
- A measurement is compared with the unrounded theory, and the edge of a tolerance is inside it. No allowance is made for the measurement's own rounding, so 325.03 is flagged against 325.0319.
- An intensity that opens a bracket may have a percent sign, and the bracket may be square. The mass before it needs two digits, so the 100 in `Figure 3 (100 [M+H]+)` is a measurement.

### Doubts about a value after "calcd"
- A value after "calcd" is flagged and left if a "found" with no value of its own comes after it in its clause, as in `303.0502 [M+H]+ (found)`. So is one that may be the next peak, after `; m/z` or "and" in a line that has its measurement. After `calcd m/z` or `calcd for C15H11O7, m/z` in such a line, it's the calculated value.
- A wrong value after "calcd" is flagged and left if its line has no measurement and its clause goes on with words or another value. Even in a line whose measurement is marked, so is one with a word right after it, as in `10.5 DBE`, unless it's within 2 of that measurement.
- Words after a value include "was determined", "respectively", "for compound 1" and a comment's, but not "and", a pin, a tag or a footnote's mark. A bracket around just the value isn't the calculation's, so words after it count. A clause also ends at a table's pipe, the next "calcd", or a comma before another label and its value.
- Several calculated masses after a run of ions are flagged and left even with no bracket around them. A bracket that has whole lines, each with its own measurement, is read line by line.

### Analyses and hydrates
- A wrong percentage is flagged and left if it may be another quantity, as in `calculated P = 0.03` or `Rf 0.35`. To be corrected, its analysis needs carbon, a formula or "Anal.", and its element has to be C, H, N, O, S, P, a halogen or in that formula. A table's percentages count as an analysis even with no carbon, formula or "Anal."
- An element with no readable value at the end of an analysis, even `N, n.d.`, is flagged. The values before it are still checked, unless they're in pairs.
- In an analysis, an element's percentage includes its isotopes, so H includes D.
- "Hydrated" names a hydrate too, and "dehydrated" and "anhydrate" don't. For this, a sentence goes on past "Anal." and any full stop before a small letter, a digit or punctuation, and a row of a table that's read is one sentence.
- An analysis with no formula of its own is flagged and left if a formula in its sentence has bracketed water or a solvate after a dot. So are found percentages with no calculation beside them, if their compound has a solvate anywhere. The flag for a hydrate with no dot comes before the one for a possible solvate.
- A molecular formula with bracketed water loses it, unless its sentence has a percentage.

### Tables
- A table's header is the line above a row of dashes, in a pipe table or one of Pandoc's. There "theory", "required" and "expected" mean calculated too, and "experiment" means measured.
- A pipe table ends at its last line with a pipe before a blank line, a heading, or another header of calculated and measured values that has dashes under it. Its outer pipes are optional, `\|` is no border, and it may be quoted with `>`.
- A second header is flagged even if it only repeats the first, or the first isn't read. It isn't looked for in Pandoc's tables or one of shifts. Declarations and labels under it still count.
- A table isn't read if a heading of values has two elements, an isotope or a solvate, or has both words without pairing percentages. Nor is a table of percentages with an "ion formula".
- A label that can't be read, such as `M+Na`, still makes its column the ion column, and counts as a second ion in a heading.
- A "ppm" column that isn't the error has no role, even if it says "found" or has an ion's label in a cell.
- A cell may have its unit (`Da`, `amu`, `u`, `%` or `ppm`), and comments at either end. An intensity, a footnote's letter or half a pair can't be read.
- A compound cell may also be like `Compound 2`, `2a` or `S1`. A dash there can't be read. Nor can an empty one in the first row, or under a row whose compound is unknown or whose cells don't match.
- A row whose pin and compound cell disagree is flagged and left.
- In a column with no role, a number is bare unless it has a label, "calcd" or "found", so `m/z 153.0182` gets no flag.

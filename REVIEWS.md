# Reviews
Since these reviews, bugs 1, 2, 11, 12 and 15 have been fixed, within the limits that README.md gives. Bug 13 is fixed only for a table that has calculated and measured values in its header. The others stand.

## 2027-01-08, at 07e8ed4
I ran the built program on about 160 handwritten lines and tables, and found the ten bugs below. All are in how the manuscript is read.

These showed no fault:
- 150,000 randomly damaged lines and tables, run twice, with each `--decimals` and without it. There was no panic, and no correction on a second run.
- Bad values of `--decimals`, a byte-order mark, CRLF, a symbolic link, a pipe, an empty file, bad UTF-8, a table of masses cut short, the same paper twice in one file, and six runs at once.
- 100,000 lines, rows or coordinates, and one sentence of 50,000 mass lines. Each took under 2 seconds.

To repeat a case, put it after this opening and a blank line, and run `tmp/main paper.md --masses example/masses.csv`. Rule numbers are those of NOTES.md.

    Compound 1 = C15H10O7
    Compound 2 = C15H10O6
    Compound 3 = C17H23NO3
    Compound 4 = C15H9BrO7

    ## Quercetin (1)

    m/z 303.0502 [M+H]+ (calcd for C15H11O7, 303.0499).

### Bugs, worst first
**1. A measured NMR shift is overwritten, with exit code 0.**

    | Compound | Ion | Calcd | Found | Chemical shifts δ (ppm) |
    |-|-|-|-|-|
    | 1 | [M+H]+ | 303.0949 | 303.0502 | 12.48 |

- Right: only the mass changes. Measurements never do (SPEC.md, rule 1), and a column that names a shift isn't the error (README.md).
- Got: also `corrected error in ppm: 12.48 -> 0.99`, and no flag. The same happens under `δ 5-OH (ppm)`, `δ NH (ppm)`, `δ H6 (ppm)`, `δ C4 (ppm)`, `δ(OCH3) (ppm)`, `δF (ppm)` and `³¹P δ (ppm)`. With `--decimals 4`, a right mass such as `303.050` sets it off too.

**2. A column of another quantity is overwritten with a mass, a percentage or the compound's formula.**

    | Compound | Ion | Observed m/z | Calculated content (mg/g) |
    |-|-|-|-|
    | 1 | [M+H]+ | 303.0502 | 12.48 |

- Right: the content stays, since it's a laboratory result (rules 1 and 5). README.md's table of roles allows this reading, but no owner could want the result.
- Got: `12.48 -> 303.05`, no flag, exit code 0. The same happens under `Expected RT (min)`, `Calcd DBE` and `Calcd logP`.
- Beside a right mass, `C7H5O4` under `Fragment formula` and `H2O` under `Formula of neutral loss` each become `C15H10O7`, with exit code 0.
- These are overwritten too, though their measurements get a flag: `C–C calcd (Å) | C–C exp (Å)` (`1.362 -> 59.610`), `mp calcd (°C) | mp found (°C)` (`310.5 -> 59.6`), and `CCS calcd (Å²) | CCS measured (Å²)` beside an ion (`165.2 -> 303.0`).

**3. A right calculation is rewritten for the ion in the sentence before it.**

    ESIMS m/z 303 [M+H]+. Calcd for C15H10O7Na: 325.0319, [M+Na]+; found 325.0321.

- Right: no change. The second sentence has its own label, and is right for it (rule 2).
- Got: `Calcd for C15H11O7: 303.0499, [M+Na]+; found 325.0321`, no flag, exit code 0.
- After the same first sentence, the analysis `Calcd for C15H10O7 (302.24 g/mol): C, 59.61; H, 3.34. Found: C, 59.50; H, 3.40.` gets `C15H11O7 (303.05 g/mol)`. In `Calcd for C15H10O7: 59.61 C, 3.34 H. Found: 59.50 C, 3.40 H.`, the carbon becomes `303.05 C`. Both are flagged as "not checked", but are changed all the same.

**4. A right formula that's written as a sum is made wrong.**

    m/z 325.0321 [M+Na]+ (calcd 325.0319 for C15H10O7 + Na).

- Right: no change, or flagged and left, as it is when the formula comes before the mass (rules 2 and 10).
- Got: `C15H10NaO7 + Na`, which has two sodiums, with no flag and exit code 0. Under their own labels, `C15H10O7 + H` becomes `C15H11O7 + H`, `C15H10O7 − H` becomes `C15H9O7 − H`, and `C15H11O7 - H2O` becomes `C15H9O6 - H2O`.

**5. Compound 2's right values are replaced by compound 1's.**

    | Compound no. | Formula | Ion | Calcd | Found |
    |-|-|-|-|-|
    | 2 | C15H10O6 | [M+H]+ | 287.0550 | n.d. |

    Kaempferol (2) gave these data:
    - molecular formula C15H10O6

- Right: each is checked as compound 2's, or flagged and left (rules 6 and 17).
- Got: both formulas become `C15H10O7` and the mass `303.0499`, with no flag and exit code 0. With a measurement there's a flag, but the values are still replaced. The same happens under `Compounds`, `Cpd` and `Compd. No.`, and in the paragraph after `**Kaempferol (2).** Yellow powder.`

**6. A hydrate's right analysis is made the dry compound's.**

    Compound 1·2H2O, Anal. Calcd: C, 53.26; H, 4.17. Found: C, 53.11; H, 4.20.

    | Compound | C calcd (dihydrate) | C found |
    |-|-|-|
    | 1 | 53.26 | 53.11 |

- Right: no change, or flagged and left (rule 14).
- Got: `53.26 -> 59.61` in both, and `4.17 -> 3.34`, and then the good measurements are flagged. The same happens after `**1**·2H2O:`, and in a row with `·2H2O` under `Solvate`.

**7. A bad measurement passes in silence if a full stop is typed for the semicolon before it.**

    Compound 4: Anal. Calcd for C15H9BrO7: C, 47.27; H, 2.38; Br, 20.96. Found: C, 47.20; H, 2.40. Br, 14.40.

- Right: a flag, since bromine is 6.56 points out (SPEC.md, rule 3).
- Got: no flag, exit code 0. Nor is there one for a last value whose symbol is mistyped, as `CI` for `Cl`, or a Cyrillic `Н` for `H`.

**8. A table of calculated and found percentages passes in silence.**

    | Compound | 1 | 2 |
    |-|-|-|
    | C calcd | 55.61 | 62.94 |
    | C found | 50.10 | 62.90 |

- Right: at least a flag that it wasn't read (rule 15). Compound 1's theory is 59.61, so both its values are far out. README.md lets such a table be passed over, but the rule doesn't.
- Got: no flag, exit code 0. Columns headed `Calcd C (%)` and `Found C (%)` pass too: in an HTML table, in a grid table with no `===` rule, below an empty header row, or beside a `δH (ppm)` column.

**9. A calculation's wrong formula is neither corrected nor flagged.**

    m/z 303.0502 [M+H]+ (calcd 303.0499, for C15H11O6).
    HRMS for C15H11O6 ([M+H]+): calcd 303.0499, found 303.0502.
    HRMS for C15H11O6 [M+H]+ m/z calcd 303.0499, found 303.0502.
    HRMS for C15H11O6: calcd 303.0499 [M+H]+, found 303.0502.
    HRMS [M+H]+ calcd 303.0499, found 303.0502 for C15H11O6.
    Anal. for C15H10O6: Found: C, 59.50; H, 3.40. Calcd: C, 59.61; H, 3.34.

- Right: each `O6` becomes `O7`, or its line is flagged as not checked (rule 11).
- Got: each counts as an entry, with no correction and no flag, and the exit code is 0.

**10. A 2:1 salt gets false flags, and following their advice spoils it.** This is atropine sulfate monohydrate, and every value is right:

    Compound 3 sulfate: Anal. Calcd for (C17H23NO3)2·H2SO4·H2O: C, 58.77; H, 7.25; N, 4.03. Found: C, 58.70; H, 7.20; N, 4.00.

- Right: it passes, or is just flagged as not checked. The brackets hold exactly compound 3.
- Got: three false flags, such as `found C 58.70 is 8.341 points above 50.359`, and a fourth that asks for a pin. With the pin, `(C17H23NO3)2` becomes `C17H23NO3`, and the percentages become 50.36, 6.71 and 3.45.

### Named gaps that could hurt, for the owner to decide
README.md or NOTES.md gives each of these, and I saw each happen. Should they be flagged and left instead?

Right text is overwritten, with no flag:
- In compound 1's section, `Kaempferol (2, 5 mg) had the molecular formula C15H10O6` gets `C15H10O7`. So do `Kaempferol 2`, and `Its methyl ether` with `C16H12O7`.
- In `303.0502 [M+H]+, 325.0321 [M+Na]+ (calcd for C15H11O7, 303.0499)`, the bracket becomes the sodium ion's, though it's exactly right for the first ion.
- `The [M+Na]+ ion had the molecular formula C15H10O7Na` loses its Na.
- A neutral mass under `Calcd M` becomes the ion's.
- A shift under a plain `δ (ppm)`, or a value under `Standard deviation (ppm)`, is recalculated as the error.

Right text is overwritten, and only the measurement that no longer fits is flagged:
- A hydrate's analysis becomes the dry compound's if the water is given only in a table's caption or the sentence before, as in `Yellow needles, C15H10O7·2H2O. Anal. Calcd: …`.
- So does that of a salt or solvate with no dot, as in `Compound 3 hydrochloride: Anal. Calcd for C17H24ClNO3` or `C15H10O7(CH3OH)`.
- A `No.` column of row numbers outranks `Kaempferol (2)` under `Compound`.
- `[M+Na]+` under `Other adducts` outranks the heading `Calcd [M+H]+`.
- In `[M+AcN+H]+` and `[M+Ac-H]-`, `Ac` is taken for acetyl, where the author means acetonitrile and acetic acid.

Something wrong is left or written, with no flag:
- An error goes stale when its mass is corrected, in prose or under `Found − calcd (ppm)`. A wrong error beside a right mass is never checked.
- `--decimals 2` turns the error of 325.0321 against 325.0319 from 0.6 into 6.5 ppm.
- A miscopied `C15H11O6` under `[M+H]+ formula` becomes the neutral `C15H10O7`.
- `Found: 305.05` passes if it's in the paragraph after `[M+H]+ calcd 303.05`.

## 2027-01-08, at 9c8094e
The code is as it was for the review above, so its bugs stand. I tried about 230 lines and tables of other kinds: values before their words, abbreviations, markup, comments, headings, and tables with a second header. That found ten more bugs, numbered on from those. To repeat one, use the same opening and command.

These showed no fault:
- 5,000 random compounds with nested brackets, groups, isotopes, every style of subscript, multiple charges and fractional solvates. Each corrected mass, weight and carbon percentage matched exact arithmetic done outside the program.
- Eleven ordinary lines, broken at each space by a line end, CRLF or a no-break space. The result was the same, except that a line end inside a solvate gets its analysis flagged and left.
- Tables of masses with reordered, extra, repeated or empty columns, or decimal commas, and extreme tolerances and `--ion` labels. Each was read rightly or refused. A manuscript keeps its permissions.
- Long sequences, an SVG, a 5 MB embedded image and 2,000 different labels. Each took under a second, and none was changed.

### Bugs, worst first
**11. A measurement is overwritten if each value comes before its words.**

    HRMS m/z 303.0499 calcd for C15H11O7 [M+H]+, 303.0902 by experiment.

    Anal. C, 59.61; H, 3.34 calcd for C15H10O7; C, 59.50; H, 3.40 by experiment.

- Right: the measurements stay (SPEC.md, rule 1), and the mass, which is 133 ppm out, gets a flag. README.md says that a wrong value before "by experiment" is flagged and left.
- Got: `303.0902 -> 303.0499`, `59.50 -> 59.61` and `3.40 -> 3.34`, with no flag and exit code 0. So the paper now reports perfect results. The mass is also overwritten before `detected`, `obtained`, `(actual)`, `experimentally observed` and `(ESI, found)`. NOTES.md's exception for a value "within 2 of the line's measurement" allows some of these, but rule 1 doesn't.

**12. Rows under a second header are corrected by the first, even their measurements.**

    | Compound | Ion | Calcd | Found |
    |-|-|-|-|
    | 1 | [M+H]+ | 303.0499 | 303.0502 |
    | Compound | Ion | Found | Calcd |
    | 2 | [M+H]+ | 287.0552 | 287.0550 |

- Right: no change. A table ends at "another header of calculated and measured values" (NOTES.md), and no measured cell ever changes (rule 16).
- Got: the measured `287.0552` becomes `287.0550`. The only flag says that the second header's "Compound" cell can't be read.
- Right values are also spoiled when the second header keeps the order. With `Calcd [M+Na]+` below `Calcd [M+H]+`, `309.0370` becomes `287.0550`. With `H calcd` below `C calcd`, `3.34` becomes `59.61`.

**13. A table that isn't read ignores its `Compound` column, but is still corrected.**

    | Compound | Molecular formula | Remarks |
    |-|-|-|
    | 2 | C15H10O6 | [M+H]+ calcd 287.0550 |

- Right: no change, since the row is compound 2's and is right (rule 17). Unlike in bug 5, the heading and the cell are just as README.md asks.
- Got: `287.0550 -> 303.0499`, no flag, exit code 0. A cell with `molecular formula C15H10O6` gets `C15H10O7`. With a measurement in the cell there's a flag, but the calculation is still replaced.

**14. A hidden declaration, or a pin, takes over the rest of its paragraph.**

    <!-- Compound 2 = C15H10O6 -->
    Quercetin had the molecular formula C15H10O7.

    <!-- compound 2 --> Kaempferol had the molecular formula C15H10O6. Quercetin had the molecular formula C15H10O7.

- Right: quercetin's formula stays, or is flagged and left (rule 6). It's in compound 1's section. README.md says to declare a compound "anywhere", and that a pin is for its sentence and may go at the start.
- Got: in both paragraphs, `C15H10O7 -> C15H10O6`, with no flag and exit code 0. With the pin before its full stop, the next sentence is flagged and left.

**15. A measurement that's far out passes in silence after a full stop that ends no sentence.**

    HRMS [M+H]+ calcd. 303.0499, expt. 303.0902.

    HRMS [M+H]+ 303.0499 (theor.), 303.0902 (found).

    HRMS [M+H]+ calcd 303.0499, found 303. 9902.

- Right: a flag for each (SPEC.md, rule 3). `expt 303.0902`, with no stop, gets one.
- Got: no flag, exit code 0. The same happens after `meas.` and `det.`, and with `found 303.O902` (a letter O), though NOTES.md says that any malformed number is flagged.
- A wrong calculation passes too (rule 11), in `m/z 303.0502 [M+H]+ (cal. for C15H11O6, 303.0949)` and with `(theor. 303.0949)`.

**16. A solvate's right analysis is made the dry compound's, though it's written with a dot.**

    | Compound | Formula | C calcd | C found |
    |-|-|-|-|
    | 1 | C15H10O7·2H2O | | 53.11 |
    | | | 53.26 | |

    Anal. (C15H10O7·0.1 hexane) Calcd: C, 60.28; H, 3.70. Found: C, 60.00; H, 3.60.

- Right: no change, or flagged and left (rule 14, and NOTES.md on a sentence with a solvate after a dot).
- Got: `53.26 -> 59.61`, `60.28 -> 59.61` and `3.70 -> 3.34`, with no flag and exit code 0. It also happens with `·2 water` and `·dioxane`, and in a second row for a duplicate analysis. There the good measurements are then flagged.

**17. A compound's number is cut short, or its heading is missed, so it gets compound 1's formula.**

    Compound 1′ = C16H12O7

    Compound **1**′ had the molecular formula C16H12O7.

    <a id="k"></a><h2>Kaempferol (2)</h2>

    The molecular formula C15H10O6 was assigned.

- Right: no change. After "compound", `1′` is a number of its own (README.md), and an `<h2>` tag makes a heading (NOTES.md).
- Got: both become `C15H10O7`, with no flag and exit code 0. So do the formulas of `Compound **1**a`, `**1**-Me` and `1<sub>a</sub>`, and those under `<H2>`, or an underlined heading with an anchor on the line above.
- The reverse happens too. In compound 2's section, a comment `# as for compound 1` in a fenced code block, or a wrapped line that starts `#3 also held compound 1`, gives the rest of the section to compound 1.

**18. An analysis that says what was calculated and found passes in silence.**

    Compound 4: Anal. (C15H9BrO7) C, H; Br: calcd, 20.96; found, 14.40.

    Anal. for C15H10O7: carbon, calcd 55.61, found 50.10; hydrogen, calcd 3.34, found 4.40.

- Right: each is checked or flagged (rule 9). The first is the usual short way to report the one element that failed, and it does get a flag if that element is C.
- Got: no entry, no flag, exit code 0. The same happens with `O: calcd, 37.05; found, 31.10`.

**19. A right formula that's split gets its atoms twice.**

    The molecular formula C15&nbsp;H10&nbsp;O7 was assigned.

- Right: flagged and left, as README.md says of a split formula (rule 10).
- Got: `C15H10O7&nbsp;H10&nbsp;O7`, no flag, exit code 0. A soft hyphen or a word joiner before `O7` gives what prints as `C15H10O7O7`. `C15H10O 7` becomes `C15H10O7 7`, and `C15H10O$_{7}$` and `C15H10O⁷` get a second 7 too.

**20. A line with no label is rewritten for the next line's ion.**

    HRMS calcd for C15H11O7+ 303.0499, found 303.0502; [M+Na]+ calcd 325.0319, found 325.0321.

- Right: the first half is flagged as having no label, and left. The second half is whole, and passes. Bug 3 is the same in the other direction.
- Got: `calcd for C15H10NaO7+ 325.0319, found 303.0502`, and then both good measurements are flagged.

### Gaps that could hurt, for the owner to decide
I saw each of these. They follow README.md or NOTES.md, or an owner might accept them.

Something wrong passes, with no flag:
- Tables of masses pass in silence, as bug 8's percentages do, despite rule 15. That happens with `Calcd m/z | Found m/z` in a second header row, with `Calcd | Found | δ (ppm)` and no ion, with tabs for borders and no ion, and in rows that a blank line parts from their table.
- A wrong formula passes in `The molecular formula of quercetin (1) was C15H10O6`, and after "was confirmed as" or "was determined by HRESIMS to be". It's corrected after "of **1** was".
- A low-resolution mass passes if its label is `\[M \+ H\]+`, `[M&nbsp;+&nbsp;H]+` or `[**1** + H]+`.

Right text is overwritten, with no flag:
- The error in `(calcd for C15H11O7, 0.0003 Da)` becomes `303.0499 Da`, and `(calcd for H2O, 18.0106)` after `[M+H-H2O]+` becomes the ion's calculation.
- An error gets the wrong sign under `Error (calcd − found) (ppm)`, and can get a minus under `Absolute error (ppm)`.
- `calcd for molecular formula C15H10O7` gets the ion's formula, though README.md says that those words mean the neutral compound's.

Right text is overwritten, and only the measurement is flagged:
- `382.9586 [M+H]+ (calcd 382.9584 for 81Br)` gets the mass for ⁷⁹Br, and `[M+35Cl]-` is given 35 chlorines.
- `Compound 1-d3` is taken for compound 1.

False flags: a 500 KB image that's embedded as base64 got three, and a 5 MB one got 48, so such a paper can't exit with 0.

# Notes

## Open questions
- **How is a composition declared?** The spec doesn't say. Here it's `Compound 1 = C15H10O7`, anywhere in the manuscript, so that a miscopied formula can't be taken for the declaration.
- **Which ions are "listed"?** Here, every label that the manuscript has anywhere, and any given by `--ion`.
- **What is the tolerance?** Here, 5 ppm for a mass, 0.5 for a low-resolution mass and 0.4 points for a percentage. Each has an option.
- **Does an ion's mass count its electrons?** Here it does. Many papers leave them out, so there is `--ignore-electrons`.

## Rules that must always hold
1. A value that I measured is never changed.
2. An ion's atoms are my compound's atoms, adjusted exactly as its label says.
3. A measurement outside tolerance is always flagged. If one can't be checked, I'm told so.
4. My ion label is never switched, even when another would fit.
5. Only formulas and calculated values change. The rest of my paper stays, byte for byte, even after a crash.
6. A line that could be about either of two compounds is left alone.
